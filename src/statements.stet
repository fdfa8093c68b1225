// Reads one line of a valley's file.
import unicode
import ./mesh { Quality }
import ./spelling { as_seen, internet, is_line_break, name_key }

pub type Statement =
  | site(name: Text)
  | gateway(site: Text)
  | link(a: Text, b: Text, quality: Quality)
  | serves(site: Text, villages: List<Text>)
  | note(site: Text, text: Text)

// There are several messages only if several of a line's villages have a slip in their names.
pub data BadLine { messages: List<Text> }

fn BadLine.new(take message: Text) -> BadLine { BadLine { messages: [message] } }

table Keyword | example: Str {
  site        | "site ridge"
  gateway     | "gateway bazaar"
  link        | "link bazaar ridge 90%"
  serves      | "serves ridge Upper Tal, Lower Tal"
  note        | "note ridge The key is at the tea house."
}

// Returns none for a line that has nothing but a comment or spaces.
pub fn parse(line: Str) -> Statement? {
  // An editor shows what follows as a line of its own, so not even a comment may swallow it.
  if unicode.trim(line).chars.any(is_line_break) {
    fail BadLine("this line has an unusual line break in it: end each line with LF or CR LF")
  }

  words = words_before_comment(line)
  first = try words.first()
  if words.any(word => word.chars.any(c => c.is_unsafe_to_print())) {
    fail BadLine("this line has a control character or a text direction mark")
  }

  keyword = Keyword.from_name(first.lower_ascii())
    else fail BadLine("a line starts with site, gateway, link, serves or note, not \"{first}\"")

  // Only the writer knows whether "Ward # 3" is a name, or a name and a comment.
  if keyword is :serves | :note and unicode.words(line).has("#") {
    fail BadLine(
      "a # that stands alone is unclear here: put a comment on its own line, or leave out the space, as in \"Ward #3\""
    )
  }

  match (keyword, words[1..]) {
    (:site, [name]) => :site(new_site_name(name))
    (:gateway, [site]) => :gateway(site)
    (:link, [a, b, quality]) => :link(a, b, parse_quality(quality))
    (:serves, [site, _, ..]) => :serves(site, village_names(words[2..].join(" ")))
    (:note, [site, _, ..]) => :note(site, words[2..].join(" "))
    else => fail BadLine("expected a line like \"{keyword.example}\"")
  }
}

// Within a line, only a # that stands alone starts a comment, so that "Ward #3" can be a name.
fn words_before_comment(line: Str) -> List<Str> {
  var words = unicode.words(line)
  if words.first() is some(first) and first.starts_with("#") { return [] }
  if words.find_where(word => word == "#") is some(comment) { words.truncate(comment) }
  words
}

// A site's name becomes the name of its files, and a single word in the settings.
fn new_site_name(name: Str) -> Text {
  if name.starts_with("-") or name_key(name).is_empty() or not name.chars.all(is_name_char) {
    fail BadLine(
      "\"{name}\" can't name a site: use letters, digits, _ and -, and don't start with -"
    )
  }

  if name_key(name) == internet {
    fail BadLine("\"{name}\" can't name a site, since it's what the gateways lead to")
  }

  name
}

// Devanagari and Tibetan write vowels as marks, and Nepali spells some words with a joiner.
fn is_name_char(c: Char) -> Bool {
  unicode.is_letter(c)
    or unicode.is_digit(c)
    or unicode.category(c) is :nonspacing_mark | :spacing_mark
    or c is '-' | '_' | '\u{200c}' | '\u{200d}' | '\u{0f0b}'
}

// The % sign is required, or someone who meant 1 out of 1 would get the worst possible link.
fn parse_quality(word: Str) -> Quality {
  if word.strip_suffix("%")?.parse_digits(10) is some(number)
      and Quality.of(number) is some(quality) {
    return quality
  }

  fail BadLine("a link's quality is a whole number from 1% to 100%, not \"{word}\"")
}

// A missing name or a remark means that the list wasn't split as its writer meant, so it's the only
// mistake that's given. Otherwise each name is judged by itself.
fn village_names(list: Str) -> List<Text> {
  names: List<Text> = unicode.split_where(list, is_comma).map(name => Text(name.trim()))
  if names.any(name => name_key(name).is_empty()) {
    fail BadLine("a village's name is missing beside a comma")
  }

  if names.first_where(name => has_remark(name)) is some(name) {
    fail BadLine(
      "\"{name}\" can't name a village: put a comment on its own line, and use # only before a number"
    )
  }

  slips = names.filter_map(name => slip_in_village(name))
  if not slips.is_empty() { fail BadLine { messages: slips } }
  names
}

// A stray comma or full stop makes a village that doesn't exist, and so a wrong card. If this name
// shows such a slip, says how to mend it.
fn slip_in_village(name: Str) -> Text? {
  seen = as_seen(name)
  refusal = "\"{name}\" can't name a village"
  if not seen.chars.any(unicode.is_letter) {
    return "{refusal}, since it has no letter: write each name in full, as in \"Ward 1, Ward 2\""
  }

  if seen.count("(") != seen.count(")") {
    return "{refusal}, since its ( and ) don't pair up: write each name in full, as in \"Tal (upper), Tal (lower)\""
  }

  stop = try [".", "।"].first_where(mark => seen.ends_with(mark))
  "{refusal}: write it without the \"{stop}\" at its end"
}

// Besides ASCII's, these are the commas of Urdu, Chinese (which has two) and Newa.
fn is_comma(c: Char) -> Bool { c is ',' | '\u{60c}' | '\u{3001}' | '\u{ff0c}' | '\u{1144d}' }

// "Ward #3" is a name, but "Tal #seasonal" is a name with a remark.
fn has_remark(name: Str) -> Bool {
  name.split('#')
    .list()[1..]
    .any(rest => not (rest.chars.first() is some(c) and unicode.is_digit(c)))
}
