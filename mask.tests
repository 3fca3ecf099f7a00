test "the first word with a hole is found on both sides of a word's edge" {
  var marks = Marks(130)
  expect Mask(marks).first_word_with_hole() == 3
  for (position, word) in [(128, 2), (127, 1), (64, 1), (63, 0)] {
    _ = marks.add(position)
    expect Mask(marks).first_word_with_hole() == word
  }
}

test "a word can start at any position, and has no holes past the end" (size: u8, start: u8) {
  var marks = Marks(size)
  _ = marks.add_where(position => position % 7 < 3)
  expect Mask(marks).word_from(start)
    == masks.bitmask_x64(bit => start + bit < size and (start + bit) % 7 < 3)
}
