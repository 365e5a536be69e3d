// The short texts that people type.
import unicode

pub type Name = Text where is_name(it), "must have 1 to 100 characters, and not be blank"

pub fn is_name(text: Str) -> Bool { text.char_count() <= 100 and not is_blank(text) }

// It has only spaces and invisible characters, if any.
pub fn is_blank(text: Str) -> Bool { text.chars.all(char => is_space(char) or is_invisible(char)) }

// U+2800 is a Braille cell with no dots.
pub fn is_space(char: Char) -> Bool { char.is_space() or char == '\u{2800}' }

// That includes control characters, but not NUL, so that it stays in a name and is refused.
pub fn is_invisible(char: Char) -> Bool {
  unicode.is_default_ignorable(char)
    or (char is '\u{1}'..='\u{1f}' | '\u{7f}'..='\u{9f}' and not char.is_space())
}

// A place on the car, such as "front" or "rear-seats". It has only one spelling.
pub type Position = Text where is_position(it), "must have 1 to 40 of a-z, 0-9, - and _"

fn is_position(text: Str) -> Bool {
  1 <= text.size <= 40 and text.bytes.all(byte => byte is 'a'..='z' | '0'..='9' | '-' | '_')
}

// A part's position, or the two on either side of a join.
pub type Subject = List<Position> where 1 <= it.size <= 2, "must have one position or two"

// Returns the first name that comes a second time.
pub fn first_repeat(names: [Text]) -> Text? {
  claim (result is none) == every at, name in names {
    every earlier in 0..at { names[earlier] != name }
  }

  var seen = Set<Text>()
  for name in names {
    if not seen.add(name) { return name }
  }

  none
}

expect first_repeat(["a", "b", "c", "b", "a"]) == "b"
expect first_repeat(["a", "b"]) is none
expect not is_name(" \u{a0}") and is_name("é".repeat(100)) and not is_name("e".repeat(101))
expect is_position("rear-seats") and not is_position("Roof") and not is_position("")
