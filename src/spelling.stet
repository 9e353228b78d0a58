// Whether two names would be taken for each other.
import unicode
import ../share/typed

// Names that read the same on a screen have the same key. A browser draws any run of spaces as one,
// and pasted text can bring characters that it doesn't draw at all.
pub fn key(name: Str) -> Text {
  var drawn = ""
  for letter in name.chars {
    if not unicode.is_default_ignorable(letter) { drawn.push_char(letter) }
  }

  unicode.name_key(unicode.words(drawn).join(" "))
}

// A name that overrides the direction of writing could be drawn as another, whatever its key.
pub fn is_legible(name: Str) -> Bool {
  not key(name).is_empty() and not name.chars.any(typed.overrides_direction)
}
