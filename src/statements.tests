test "each kind of line is read" {
  expect parse("site ridge-2") == :site("ridge-2")
  expect parse("  Gateway\tbazaar ") == :gateway("bazaar")
  expect parse("link a b 1%") == :link("a", "b", 1)
  expect parse("link a b 100%") == :link("a", "b", 100)
  expect parse("serves a Upper  Tal ,Ward #3") == :serves("a", ["Upper Tal", "Ward #3"])
  expect parse("note a Ask Pema, at the mill.") == :note("a", "Ask Pema, at the mill.")
}

test "comments and blank lines are skipped" {
  expect parse(each("", " \t", "# site a", " #site a")) is none
  expect parse("link a b 90% # measured in May") == :link("a", "b", 90)
}

test "names can be in Nepali or Tibetan" {
  name = each("डाँडा", "गुम्बा२", "दर्\u{200d}या", "དགོན་པ")
  expect parse("site {name}") == :site(name)
}

test "a site's name can't be a path, an option or the internet" {
  expect parse("site " + each("../a", "a/b", "a\\b", ".", "-a", "a,b", "Internet")) fails BadLine {
    ..,
  }
}

test "a quality has to be a percentage" {
  word = each("0%", "101%", "90", "1", "0.9", "-5%", "97.5%", "%", "99999999999999999999%")
  expect parse("link a b {word}") fails BadLine {
    messages: ["a link's quality is a whole number from 1% to 100%, not \"{word}\""],
  }
}

test "a malformed line is refused" {
  expect parse("site upper ridge") fails BadLine {
    messages: ["expected a line like \"site ridge\""],
  }

  expect parse(
    each("site", "gateway a b", "link a b", "serves a", "note a", "sight a")
  ) fails BadLine { .. }
  expect parse(each("serves a Tal,", "serves a Tal, , Kot", "note a \u{1b}[2J")) fails BadLine {
    ..,
  }
}

test "a remark doesn't become part of a village's name" {
  expect parse("serves a Tal" + each(" #seasonal, ask Pema", " ## old", "# May")) fails BadLine {
    ..,
  }
}

fn messages_for(line: Str) -> List<Text> {
  _ = parse(line) catch e { return e.messages }
  []
}

test "each village with a slip in its name is listed, in order" {
  expect messages_for("serves a Tal., Kot, 2, (Lek").map(message => message.cut(' ').0)
    == [`"Tal."`, `"2"`, `"(Lek"`]
}

test "a missing name or a remark is the only mistake that's given for its line" {
  expect messages_for("serves a 2, Tal #old,") == ["a village's name is missing beside a comma"]
  expect messages_for("serves a 2, Tal #old, Kot #new") == [
    `"Tal #old" can't name a village: put a comment on its own line, and use # only before a number`,
  ]
}

table Piece | text: Str {
  name      | "Tal"
  number    | "३"
  space     | " "
  hash      | "#"
  lone_hash | " # "
  comma     | ","
}

fn without_spaces(text: Str) -> Text { text.replace(" ", "") }

test "a note or a list of villages is read whole, or else refused" (pieces: List<Piece>) {
  text = "Kot" + pieces.map(piece => piece.text).join("")
  keyword = each("note", "serves")
  statement = parse("{keyword} a {text}") catch _ {
    expect text.has('#') or (keyword == "serves" and text.has(','))
    return
  }

  match statement {
    some(:note(_, note)) => expect without_spaces(note) == without_spaces(text)
    some(:serves(_, names)) => {
      expect without_spaces(names.join(",")) == without_spaces(text)

      // Any other # could be the start of a remark.
      for name in names { expect name.count("#") == name.count("#३") }
    }
    else => expect false
  }
}

table Script | village: Str  | comma: Char {
  latin      | "Upper Tal"   | ','
  nepali     | "माथिल्लो ताल" | ','
  newa       | "𑐫𑐮"          | '\u{1144d}'
  urdu       | "ہنزہ"        | '\u{60c}'
  chinese    | "吉隆"        | '\u{ff0c}'
  tibetan    | "དགོན་པ།"      | '\u{3001}'
}

test "a list of villages in any mix of scripts is read back as it was written" (
  first: Script,
  rest: List<Script>,
) {
  gap = each("", " ", "\u{3000}")
  line =
    "serves a {first.village}" + rest.map(next => "{gap}{next.comma}{gap}{next.village}").join("")
  expect parse(line) == :serves("a", ([first] + rest).map(script => Text(script.village)))
}
