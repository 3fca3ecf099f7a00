// The removal mask that drives one sweep. It has a bit for each entry, and a set bit is a hole.
import masks
import ./marks { Marks }

pub const word_bits = 64

pub type Mask { pub readonly words: List<u64>, pub readonly size: Size, pub readonly holes: Size }
  claim @words.size == @size.ceil_div(word_bits)
  claim @holes == @words.sum(word => word.count_ones())

  // The bits past `size` in the last word are clear.
  claim if @size % word_bits != 0 { (@words[@size / word_bits] >> (@size % word_bits)) == 0 }

pub simd fn Mask.new(marks: Marks) -> Mask {
  claim result.size == marks.size()
  tested claim result.holes == marks.holes
  tested claim every position in 0..marks.size() { result.has(position) == marks.has(position) }

  flags = marks.flags
  whole_words = flags.size / word_bits
  var words = List.filled(flags.size.ceil_div(word_bits), u64(0))
  for index in 0..whole_words {
    words[index] = masks.bitmask_x64(bit => flags[index * word_bits + bit] != 0)
  }

  for bit, flag in flags[whole_words * word_bits..] { words[whole_words] |= u64(flag != 0) << bit }

  holes = words.sum(word => word.count_ones())
  Mask { words, size: flags.size, holes }
}

pub fn Mask.has(self, position: Int) -> Bool {
  require 0 <= position < @size

  ((@words[position / word_bits] >> (position % word_bits)) & 1) == 1
}

// Returns the first word that has a hole, or the number of words if none does. A sweep moves
// nothing before it.
pub fn Mask.first_word_with_hole(self) -> Size {
  @words.find_where(word => word != 0) else @words.size
}

// Returns the marks of the 64 positions from `start` on. There are no holes past the end.
pub inline fn Mask.word_from(self, start: Size) -> u64 {
  (index, shift) = (start / word_bits, start % word_bits)
  low = @words.get(index) else 0
  high = @words.get(index + 1) else 0
  (low >> shift) | (high <<% 1 <<% (word_bits - 1 - shift))
}
