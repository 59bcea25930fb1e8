// Draws a line that has words that the adviser entered, which may run from right to left.

// Each piece takes its direction from its own first letter, and can't reorder the others.
pub view Pieces(pieces: [Text]) {
  for i, piece in pieces key i { <bdi>{with_marks_paired(piece)}</bdi> }
}

// A <bdi> works as a pair of these marks does, so half of a pasted pair would break out of it.
fn with_marks_paired(text: Str) -> Text {
  var paired = "", open = 0
  for char in text.chars {
    match char {
      '\u{2066}'..='\u{2068}' => open += 1
      '\u{2069}' if open == 0 => continue
      '\u{2069}' => open -= 1
      else => {}
    }

    paired.push_char(char)
  }

  paired + "\u{2069}".repeat(open)
}

expect with_marks_paired("a \u{2067}b\u{2069} c") == "a \u{2067}b\u{2069} c"
expect with_marks_paired("a\u{2069} \u{2066}b\u{2068}") == "a \u{2066}b\u{2068}\u{2069}\u{2069}"
