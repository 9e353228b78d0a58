// What a new name is checked for: whether it would be taken for another, and whether it's legible.
import calls
import unicode
import ../share/shown

// Names that read the same on a screen have the same key. A browser draws any run of spaces as one,
// and pasted text can bring characters that it doesn't draw at all.
pub fn key(name: Str) -> Text {
  var drawn = ""
  for letter in name.chars {
    if is_blank(letter) {
      drawn.push(' ')
    } else if not is_undrawn(letter) {
      drawn.push_char(letter)
    }
  }

  unicode.name_key(unicode.words(drawn).join(" "))
}

// Besides the spaces, there are the empty Braille cell, Hangul's fillers, the blank hieroglyphs and
// music's null notehead.
fn is_blank(letter: Char) -> Bool {
  letter.is_space()
    or shown.ends_paragraph(letter)
    or letter is '\u{2800}' | '\u{115f}' | '\u{1160}' | '\u{3164}' | '\u{ffa0}' | '\u{13441}'
      | '\u{13442}' | '\u{1d159}'
}

// The last four mark an annotation, or where a picture was.
fn is_undrawn(letter: Char) -> Bool {
  unicode.is_default_ignorable(letter)
    or unicode.category(letter) is :control
    or letter is '\u{fff9}'..='\u{fffc}'
}

// A name that overrides the direction of writing could be drawn as another, whatever its key.
pub fn is_legible(name: Str) -> Bool {
  not key(name).is_empty() and not name.chars.any(shown.overrides_direction)
}

pub fn check_legible(name: Str) {
  if not is_legible(name) {
    fail calls.invalid(
      "Enter a name that can be seen, with no characters that override the direction of writing."
    )
  }
}
