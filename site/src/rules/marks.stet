// People write marks such as "n/a" for what they don't know. If one were taken at its word, all who
// have it would be one person, or share a home, or be ruled out of the area that they're from.
import unicode

pub fn is_mark(typed: Str) -> Bool {
  // Nearly every code has a digit, so this keeps a long sheet quick to read.
  if typed.bytes.any(byte => byte.is_digit()) { return false }
  var letters = ""
  for char in typed.chars {
    is_ignored = char.is_space()
      or unicode.is_punctuation_or_symbol(char)
      or unicode.is_default_ignorable(char)
    if not is_ignored { letters.push_char(char) }
  }

  letters.upper_ascii() is "" | "NA" | "NULL" | "NONE" | "UNKNOWN" | "NOTKNOWN" | "NOTRECORDED"
}
