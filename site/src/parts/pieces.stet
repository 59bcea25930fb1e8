// Draws a line that has words that the adviser entered, which may run from right to left.

// Each piece takes its direction from its own first letter, and can't reorder the others.
pub view Pieces(pieces: [Text]) {
  line = pieces.join("")

  // Most lines have nothing to reorder, and are much quicker to draw whole.
  if is_left_to_right(line) {
    {line}
  } else {
    for i, piece in pieces key i { <bdi>{with_marks_paired(piece)}</bdi> }
  }
}

// It knows only dashes, quotation marks and the scripts that come before Hebrew in Unicode.
fn is_left_to_right(text: Str) -> Bool {
  for char in text.chars {
    if char is not '\u{0}'..='\u{58f}' | '\u{2010}'..='\u{2027}' { return false }
  }

  true
}

// A <bdi> works as a pair of these marks does, so half of a pasted pair would break out of it.
fn with_marks_paired(text: Str) -> Text {
  var paired = "", open = 0
  for char in text.chars {
    match char {
      '\u{2066}'..='\u{2068}' => open += 1
      '\u{2069}' if open == 0 => continue
      '\u{2069}' => open -= 1
      else => {}
    }

    paired.push_char(char)
  }

  paired + "\u{2069}".repeat(open)
}

expect is_left_to_right("“Zoë’s diary” – Ω")
expect not is_left_to_right(each("a א", "a أ", "\u{200f}", "\u{202e}", "\u{2067}", "\u{1e900}"))
expect with_marks_paired("a \u{2067}b\u{2069} c") == "a \u{2067}b\u{2069} c"
expect with_marks_paired("a\u{2069} \u{2066}b\u{2068}") == "a \u{2066}b\u{2068}\u{2069}\u{2069}"
