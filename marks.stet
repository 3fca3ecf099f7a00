// The removal mask, which has a bit for each entry of a pool. A set bit is a hole.

import masks

pub const word_bits = 64

pub type Marks { pub readonly words: List<u64>, pub readonly size: Size, pub readonly holes: Size }
  claim @words.size == @size.ceil_div(word_bits)
  claim @holes == @words.sum(word => word.count_ones())

  // The bits past `size` in the last word are clear.
  claim if @size % word_bits != 0 { (@words[@size / word_bits] >> (@size % word_bits)) == 0 }

pub fn Marks.new(size: Size) -> Marks {
  claim result.size == size and result.holes == 0
  claim every position in 0..size { not result.has(position) }

  Marks { words: List.filled(size.ceil_div(word_bits), u64(0)), size, holes: 0 }
}

pub fn Marks.has(self, position: Int) -> Bool {
  require 0 <= position < @size

  (@words[position / word_bits] & bit_for(position)) != 0
}

// Makes a hole, and returns false if there was one already.
pub fn Marks.add(edit self, position: Int) -> Bool {
  require 0 <= position < @size
  claim result == not (old self).has(position)
  claim @size == old @size and @holes == old @holes + Int(result)
  claim every other in 0..@size { @has(other) == (other == position or (old self).has(other)) }

  is_new = not @has(position)
  @words[position / word_bits] |= bit_for(position)
  @holes += Int(is_new)
  is_new
}

// Makes a hole at each position that passes the test, and returns how many of them are new.
pub simd fn Marks.add_where(edit self, is_hole: fn(Int) -> Bool) -> Size {
  claim @size == old @size and @holes == old @holes + result

  before = @holes
  whole_words = @size / word_bits
  for index in 0..whole_words {
    @add_word(index, masks.bitmask_x64(bit => is_hole(index * word_bits + bit)))
  }

  for position in whole_words * word_bits..@size {
    if is_hole(position) { _ = @add(position) }
  }

  @holes - before
}

inline fn Marks.add_word(edit self, index: Size, found: u64) {
  require index < @size / word_bits
  claim @size == old @size and @holes >= old @holes

  @holes += (found & ~@words[index]).count_ones()
  @words[index] |= found
}

// Covers some more entries, none of which is a hole.
pub fn Marks.grow_by(edit self, count: Size) {
  @size += count
  @words.grow_to(@size.ceil_div(word_bits), 0)
}

// Returns the first word that has a hole, or the number of words if none does. A sweep moves
// nothing before it.
pub fn Marks.first_word_with_hole(self) -> Size {
  @words.find_where(word => word != 0) else @words.size
}

// Returns the marks of the 64 positions from `start` on. There are no holes past the end.
pub inline fn Marks.word_from(self, start: Size) -> u64 {
  (index, shift) = (start / word_bits, start % word_bits)
  low = @words.get(index) else 0
  high = @words.get(index + 1) else 0
  (low >> shift) | (high <<% 1 <<% (word_bits - 1 - shift))
}

fn bit_for(position: Size) -> u64 { u64(1) << (position % word_bits) }
