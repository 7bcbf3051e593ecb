// Tidies a plate, in two steps. Its control characters go as its cell is read, so that they can't
// hide that it's blank, or what it begins with. Whoever parses the cell then normalizes it.
import unicode

// A camera may pad a plate with these.
pub fn without_controls(cell: Str) -> Text {
  var plate = ""
  for character in cell.chars {
    if character is not '\u{0}'..='\u{1f}' | '\u{7f}'..='\u{9f}' { plate.push_char(character) }
  }

  plate
}

// Gates differ in case, in how they group a plate's characters and in how they encode an accent, so
// none of those is compared. The plate has to be without its control characters already.
pub fn normalize(as_read: Str) -> Text {
  var plate = ""
  for character in unicode.upper(as_read).chars {
    if not is_separator(character) { plate.push_char(character) }
  }

  unicode.nfc(plate)
}

fn is_separator(character: Char) -> Bool {
  character.is_space()
    or unicode.is_default_ignorable(character)
    or unicode.category(character) == :dash_punctuation
    or character is '−' | '⁻' | '₋' | '⁓'  // Unicode files these dashes under other categories.
    or character is '.' | '．' | '·' | '•' | '∙' | '⋅' | '‧' | '・' | '･'
}
