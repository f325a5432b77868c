// When a name is blank, and when two names are the same.
//
// There are two ways to compare names. `look_of` is for a name that's typed, and catches more of
// the spellings that one member may be given. `key_of` is for a day that's read, and catches fewer.
// Earlier releases saved days with names that only look alike, and those days still have to open.
import unicode

pub fn is_filled(name: Str) -> Bool { not unicode.trim(name).is_empty() }

// A page draws any run of spaces as one, and some characters not at all.
pub fn as_shown(text: Str) -> Text {
  var visible = ""
  for character in text.chars {
    if not unicode.is_default_ignorable(character) { visible.push_char(character) }
  }

  unicode.words(visible).join(" ")
}

// No day has two names with the same key, which ignores capitals and the space at either end. It's
// optional only so that a claim may call it, since name_key isn't proved to return.
pub fn key_of(name: Str) -> Text? { unicode.name_key(name) }

// Two names are one member's just when they have the same look. Keyboards differ in their
// apostrophes, and Turkish in its capital of i. In a key, İ is an i and then a combining dot.
pub fn look_of(name: Str) -> Text? {
  as_shown(try key_of(name))
    .replace("‘", "'")
    .replace("’", "'")
    .replace("ı", "i")
    .replace("i\u{307}", "i")
}
