// Tidies and compares the text that people type.
import unicode

// Returns what was typed, trimmed, or none if it was left blank.
pub fn filled(typed: Str) -> Text? {
  trimmed = unicode.trim(typed)
  if trimmed.is_empty() { none } else { trimmed }
}

// Names are the same if they differ only in capitals, or in the kind or number of their spaces.
//
// A key that an older page saved still has its spaces as they were typed. So each collection of
// keys that's saved has a type of its own, whose `from_stand_in` keys them again as the book is
// read. One key can't do that for itself, since two of a collection's may turn out to be one.
pub fn name_key(name: Str) -> Text {
  // Splitting a name is slow, and a view compares one for each participant.
  if is_single_spaced(name) { return unicode.name_key(name) }
  unicode.name_key(unicode.words(name.replace("\u{200b}", " ")).join(" "))
}

// The two that aren't white space to Unicode are spaces of no width.
fn is_single_spaced(name: Str) -> Bool {
  var is_after_space = false
  for char in name.chars {
    if char == ' ' and is_after_space { return false }
    if char != ' ' and (char.is_space() or char is '\u{200b}' | '\u{feff}') { return false }
    is_after_space = char == ' '
  }

  true
}

pub fn is_same_name(a: Str, b: Str) -> Bool { name_key(a) == name_key(b) }
