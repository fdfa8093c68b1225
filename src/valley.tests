import unicode

fn mistakes_in(text: Str) -> List<(Int?, Text)> {
  _ = parse(text) catch e {
    return e.mistakes.map(mistake => (mistake.line, mistake.message))
  }

  []
}

const sample = """
  link Ridge bazaar 90%
  serves ridge Tal, Kot
  site Ridge
  site bazaar
  gateway bazaar
  serves bazaar tal
  note ridge Take a ladder.
  """

test "lines can come in any order, and names in any case" {
  valley = parse(sample)
  expect valley.sites
    == [SiteDetails { name: "bazaar" }, SiteDetails { name: "Ridge", notes: ["Take a ladder."] }]
  expect valley.gateways == [0] and valley.mesh.are_linked(0, 1)
  expect valley.villages
    == [Village { name: "Kot", sites: [1] }, Village { name: "Tal", sites: [1, 0] }]
}

test "a file from a Windows editor is read" {
  expect parse("\u{feff}site a\r\ngateway a\r\n").name(0) == "a"
}

test "every line that can't be read is reported" {
  expect mistakes_in("site a b\n\ngateway a\nlink a\n").map(mistake => mistake.0) == [1, 4]
}

test "every line that contradicts another is reported, in order" {
  text = """
    site a
    site b
    link a c 90%
    link a b 90%
    link B a 80%
    link a A 80%
    site B
    serves d Tal
    """
  expect mistakes_in(text) == [
    (3, "there's no site named \"c\""),
    (5, "\"B\" and \"a\" are already linked: one line covers both directions"),
    (6, "\"a\" can't link to itself"),
    (7, "there's already a site named \"b\""),
    (8, "there's no site named \"d\""),
    (none, "no site has the internet: add a line like \"gateway bazaar\""),
  ]
}

test "a damaged file is read or refused, and never crashes" (position: u16, new_byte: u8?) {
  var input = copy sample.bytes
  index = Int(position) % input.size
  if new_byte is some(byte) { input[index] = byte } else { input.truncate(index) }
  _ = mistakes_in(input.utf8_lossy())
}

test "a line isn't swallowed by one that ends with a lone carriage return" {
  first = each("# New in May", "serves a Tal", "note a Ask Pema.")
  expect mistakes_in("site a\ngateway a\n{first}\rserves a Kot\n").map(mistake => mistake.0) == [3]
}

fn chars_where(is_wanted: fn(Char) -> Bool) -> List<Char> {
  List.filled_by(0x110000, code => code).filter_map(code => Char.of(u32(code))).filter(is_wanted)
}

// Asks Unicode's tables, and not the parser: any whitespace but a space or a tab ends a line.
fn line_breaks() -> List<Text> {
  chars_where(c => c.is_space() and c != '\t' and unicode.category(c) is not :space_separator)
    .map(c => "{c}")
}

test "whatever ends a line, the file is read as it looks, or else refused" {
  lines =
    sample.lines() + ["# A comment", "link ridge pass 80% # in May", "site pass", "serves pass Lek"]
  expected = parse(lines.join("\n"))
  endings = line_breaks()
  expect endings.size == 7
  for ending in endings {
    for at in 1..lines.size {
      read = parse(lines[..at].join("\n") + ending + lines[at..].join("\n")) catch _ { continue }
      expect read == expected
    }

    // Next to an ordinary ending it hides nothing.
    expect parse(lines.join(ending + "\n" + ending)) == expected
  }
}

fn invisible_chars() -> List<Char> {
  chars_where(c => unicode.is_default_ignorable(c) and not c.is_unsafe_to_print())
}

test "an invisible character never changes which site or village a line means" {
  known = sample + "\nserves ridge Upper Tal\n"
  line =
    each("serves _bazaar _Upper Tal", "serves ba_zaar Upper _ T_al", "serves bazaar_ Upper Tal _")
  expected = parse(known + line.replace("_", ""))
  for c in invisible_chars() { expect parse(known + line.replace("_", "{c}")) == expected }
}

test "an invisible character never makes a new name" {
  line = each("site _", "site ridge_", "site inter_net", "serves ridge _", "serves ridge Kot, _ _")
  for c in invisible_chars() {
    expect mistakes_in(sample + "\n" + line.replace("_", "{c}")).map(mistake => mistake.0) == [8]
  }
}

table Piece | text: Str | is_letter: Bool = false {
  latin     | "Tal"     | true
  nepali    | "वडा"     | true
  tibetan   | "དགོན"     | true
  chinese   | "吉"      | true
  number    | "2"
  numeral   | "३"
  vowel     | "\u{93e}"
  dash      | "-"
  open      | "("
  close     | ")"
  stop      | "."
  danda     | "।"
  space     | " "
  joiner    | "\u{200d}"
}

// Goes by the pieces that a reader would see, and not by the parser's idea of the text.
fn is_whole_name(pieces: [Piece]) -> Bool {
  seen = pieces.filter(piece => piece is not :space | :joiner)
  seen.any(piece => piece.is_letter)
    and seen.count(piece => piece is :open) == seen.count(piece => piece is :close)
    and seen[seen.size - 1] is not :stop | :danda
}

fn spelled(pieces: [Piece]) -> Text { pieces.map(piece => piece.text).join("") }

test "a list of villages is accepted exactly when each is a whole name" (
  first: List<Piece>,
  second: List<Piece>,
) {
  names: List<List<Piece>> = each([first], [first + [:latin], [Piece.nepali] + second])
  list = names.map(name => spelled(name)).join(each(",", "\u{60c}"))
  lines = mistakes_in("{sample}\nserves ridge {list}").map(mistake => mistake.0)
  expect lines == List.filled(names.count(name => not is_whole_name(name)), some(8))
}

test "an invisible character never hides a slip in a village's name" {
  name = each("2_", "Tal._", "Tal। _")
  for c in invisible_chars() {
    expect mistakes_in(sample + "\nserves ridge " + name.replace("_", "{c}"))
        .map(mistake => mistake.0)
      == [8]
  }
}

test "brackets, numbers and a full stop can all be part of a village's name" {
  name = each("Tal (upper)", "Ward #3", "Ward No. 4", "वडा ३", "དགོན་པ།")
  expect parse("{sample}\nserves ridge {name}").villages.any(village => village.name == name)
}
