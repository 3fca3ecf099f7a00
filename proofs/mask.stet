part of mask

pub proof fn packing_packs(mask: u8) { claim packs(packing[mask], mask, 8) }

pub proof fn sums_words(words: [u64], marks: Marks, first: Int, end: Int) {
  require are_words(words, marks), 0 <= first <= end <= words.size
  claim marks.holes_before(end * word_bits)
    == marks.holes_before(first * word_bits) + words[first..end].sum(word => word.count_ones())

  if end > first {
    sums_words(words, marks, first, end - 1)
    counts_holes(marks, words[end - 1], (end - 1) * word_bits, word_bits)
  }
}

proof fn byte_adds_offsets(
  before: [u8],
  after: [u8],
  marks: Marks,
  word: u64,
  index: Size,
  byte: Int,
) {
  spec first = index * word_bits + byte * 8
  spec found = marks.holes_before(first)
  spec dead = u8.wrap(word >> (byte * 8))

  require 0 <= byte < 8, marks.shows_holes(word, index * word_bits, word_bits)
  require has_offsets(before, marks, first), found + batch <= after.size, after.size == before.size
  require every k in 0..found { after[k] == before[k] }
  require every k in 0..batch {
    after[found + k] == packing[dead][k] | u8(index % section_words * word_bits + byte * 8)
  }

  claim has_offsets(after, marks, first + 8)
  claim marks.holes_before(first + 8) == found + dead.count_ones()

  prove every k in 0..8 { has_bit(dead, k) == has_bit(word, byte * 8 + k) } by bits
  counts_holes(marks, dead, first, 8)
  packing_packs(dead)
  places_below(marks, first)
  prove every k in 0..8 {
    if marks.is_hole(first + k) {
      after[marks.holes_before(first + k)] == (first + k) % section_size
    }
  } by {
    prove packing[dead][ones_below(dead, k)] == k
    prove u8(k) | u8(index % section_words * word_bits + byte * 8)
      == index % section_words * word_bits + byte * 8 + k
  }
}
