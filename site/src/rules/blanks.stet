// Whether a reader would see anything of a text. Every rule about blanks asks this.
import unicode

// Str.is_blank isn't enough, since pasted text brings soft hyphens and direction marks with it.
pub fn shows_nothing(text: Str) -> Bool {
  for char in text.chars {
    if leaves_ink(char) { return false }
  }

  true
}

const empty_braille_cell = '\u{2800}'

// It's what is left when a picture is pasted as text.
const missing_object = '\u{fffc}'

fn leaves_ink(char: Char) -> Bool {
  not (char.is_space()
    or unicode.is_default_ignorable(char)
    or unicode.category(char) is :control | :format
    or char == empty_braille_cell
    or char == missing_object)
}
