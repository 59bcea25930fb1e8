// Spaces, controls, joiners, direction marks, fillers, variation selectors and tags.
const unseen: List<(Int, Int)> = [
  (0x00, 0x20), (0x7f, 0xa0), (0xad, 0xad), (0x34f, 0x34f), (0x61c, 0x61c), (0x115f, 0x1160),
  (0x180b, 0x180f), (0x2000, 0x200f), (0x2028, 0x202f), (0x205f, 0x206f), (0x2800, 0x2800),
  (0x3000, 0x3000), (0x3164, 0x3164), (0xfe00, 0xfe0f), (0xfeff, 0xfeff), (0xffa0, 0xffa0),
  (0xfff9, 0xfffc), (0xe0000, 0xe01ef),
]

fn every_unseen_char() -> Text {
  var text = ""
  for (first, last) in unseen {
    for code in first..=last { text.push_char(Char(code)) }
  }

  text
}

test "no run of unseen characters shows anything" {
  expect shows_nothing("") and shows_nothing(every_unseen_char())
}

test "one letter, figure or sign among them does, in any script" {
  seen = each("a", "7", "?", "✓", "é", "ש", "字", "🙂")
  expect not shows_nothing(every_unseen_char() + seen + every_unseen_char())
}
