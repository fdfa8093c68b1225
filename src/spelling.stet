// How names and lines are spelled, both in a valley's file and in the settings.
import unicode

// The name of the destination that any gateway provides.
pub const internet = "internet"

pub fn is_line_break(c: Char) -> Bool { c is '\n'..='\r' | '\u{85}' | '\u{2028}' | '\u{2029}' }

// Two names mean the same site or village if they have the same key. It leaves out case, and the
// characters that can't be seen, such as the joiners that some keyboards add.
pub fn name_key(name: Str) -> Text { unicode.name_key(as_seen(name)) }

// Leaves out invisible characters, and puts one space between words.
pub fn as_seen(name: Str) -> Text {
  visible = unicode.split_where(name, unicode.is_default_ignorable).join("")
  unicode.words(visible).join(" ")
}
