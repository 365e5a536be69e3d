// Finishes, and the names that proposals give them.
import json { Json }
import sql { Row }
import unicode
import ./names

// Two finishes are the same only if both fields are. The color is "#rrggbb", in lower case.
pub data Finish is Json, Row { color: Text, texture: Text }

// Where a named finish is used, and which proposal it came from.
pub data FinishUse is Json {
  name: Text,
  proposal_id: Int?,
  position: Text,
  surface: Text,
  color: Text,
  texture: Text,
}

pub fn FinishUse.has_same_finish(self, other: FinishUse) -> Bool {
  @color == other.color and @texture == other.texture
}

// Names that differ only in case, in invisible characters or in the spaces around their words are
// one name. Each is converted as it comes in. But older builds converted less, so a name that was
// saved has to be converted again before it's compared.
pub fn canonical_name(typed: Str) -> Text {
  var visible = ""
  for char in typed.chars {
    if not names.is_invisible(char) {
      visible.push_char(if names.is_space(char) { ' ' } else { char })
    }
  }

  unicode.nfc(with_plain_i(unicode.name_key(unicode.words(visible).join(" "))))
}

const dot_above = '\u{307}'

// Turkish pairs i with İ and ı with I, and other languages pair i with I, so all four are one
// letter. In lower case, İ is an i and a dot, which may have an accent below the i between them.
fn with_plain_i(take lower: Text) -> Text {
  if not lower.contains("ı") and not lower.contains("{dot_above}") { return lower }
  var plain = "", is_after_i = false
  for char in unicode.nfd(lower.replace("ı", "i")).chars {
    if is_after_i and char == dot_above { continue }
    is_after_i = char == 'i' or (is_after_i and sorts_before_dot(char))
    plain.push_char(char)
  }

  plain
}

// Accents that don't compete for the dot's place are put ahead of it, however they were typed.
fn sorts_before_dot(char: Char) -> Bool { unicode.nfd("{dot_above}{char}") == "{char}{dot_above}" }

// A name that's being given to a finish. It can grow as it's converted, as "ß" does to "ss", and
// what's shown has to be short enough for a client to send back.
pub type NewName = Text
  where names.is_name(it) and names.is_name(canonical_name(it)),
    "must have 1 to 100 characters, also in lower case, and not be blank"

// A name that picks out a saved finish. Older builds only limited a name as it was typed, and each
// of its 100 characters can become up to four. They also took a name that's all invisible.
pub type SavedName = Text
  where it.char_count() <= 400 and not unicode.trim(it).is_empty(),
    "must have 1 to 400 characters, and not be blank"

expect canonical_name(" Midnight Blue ") == "midnight blue"
expect canonical_name("CRE\u{300}ME") == "crème"
