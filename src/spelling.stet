// Whether two names would be taken for each other.
import unicode

// Names that read the same on a screen have the same key. A browser draws any run of spaces as one,
// and pasted text can bring characters that it doesn't draw at all.
pub fn key(name: Str) -> Text {
  var drawn = ""
  for letter in name.chars {
    if not unicode.is_default_ignorable(letter) { drawn.push_char(letter) }
  }

  unicode.name_key(unicode.words(drawn).join(" "))
}
