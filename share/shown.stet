// Turns text as it's saved into text as it's shown, so that it disturbs nothing around it. That may
// add or drop unseen characters, so compare, shorten and edit the saved text, and show it last.
import unicode

// No real letter or emoji is made of more characters than this.
const longest_letter = 10

// A note or a reason, ready to show. No style can break a line inside a letter, and some characters
// join up into one letter without end. So this puts zero-width spaces in any that's too long.
pub fn breakable(text: Str) -> Text {
  var shown = ""
  for letter in unicode.graphemes(text) {
    var count = 0
    for piece in letter.chars {
      if count > 0 and count % longest_letter == 0 { shown.add("\u{200b}") }
      shown.push_char(piece)
      count += 1
    }
  }

  shown
}

expect breakable("Côl 👩🏽‍❤️‍💋‍👨🏿 한국") == "Côl 👩🏽‍❤️‍💋‍👨🏿 한국"

// A name, ready to go in a line of text. It reads in the direction of its first letter, and keeps
// its place. Otherwise a browser would swap two Hebrew names that have only an arrow between them.
pub fn name(text: Str) -> Text {
  var shown = ""
  for letter in text.chars {
    if overrides_direction(letter) or is_direction_mark(letter) { continue }
    shown.push_char(if ends_paragraph(letter) { ' ' } else { letter })
  }

  shown = breakable(shown)

  // Unicode's isolates do what <bdi> does, and work in a dialog's question or the drawing too.
  if shown.chars.any(is_right_to_left) { "\u{2068}{shown}\u{2069}" } else { shown }
}

expect name("The Notch – Eagle Col") == "The Notch – Eagle Col"

// An earlier release may have saved a name that would end its isolate, and reverse what follows.
expect name("ערד\u{2069}\u{202e}") == "\u{2068}ערד\u{2069}" and name("\u{202e}nnA") == "nnA"

// Unicode's embeddings, overrides and isolates, and the characters that end them.
pub fn overrides_direction(letter: Char) -> Bool {
  letter is '\u{202a}'..='\u{202e}' | '\u{2066}'..='\u{2069}'
}

// These can't be seen, but can change the order of a name's words.
fn is_direction_mark(letter: Char) -> Bool { letter is '\u{200e}' | '\u{200f}' | '\u{61c}' }

// A paragraph's end would end the isolate too, so it's shown as a space.
pub fn ends_paragraph(letter: Char) -> Bool {
  letter is '\n' | '\r' | '\u{1c}'..='\u{1e}' | '\u{85}' | '\u{2028}' | '\u{2029}'
}

// Unicode keeps these blocks for the scripts that are written from right to left.
fn is_right_to_left(letter: Char) -> Bool {
  letter is '\u{590}'..='\u{8ff}' | '\u{fb1d}'..='\u{fdff}' | '\u{fe70}'..='\u{fefe}'
    | '\u{10800}'..='\u{10fff}' | '\u{1e800}'..='\u{1efff}'
}
