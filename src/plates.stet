// Number plates, and how far apart two readings of one can be.
import unicode

// Gates differ in case and in how they group a plate's characters, so neither is compared.
pub fn normalize(as_read: Str) -> Text {
  var plate = ""
  for character in unicode.upper(as_read).chars {
    if not is_separator(character) { plate.push_char(character) }
  }

  plate
}

fn is_separator(character: Char) -> Bool {
  character.is_space() or character is '-' | '.' | '·' | '–'
}
