// The removal mask, which has a bit for each entry of a pool. A set bit is a hole.

import masks

pub const word_bits = 64

// The bits past `size` in the last word are always clear.
pub type Marks { pub readonly words: List<u64>, pub readonly size: Size, pub readonly holes: Size }
  claim @words.size == @size.ceil_div(word_bits)

pub fn Marks.new(size: Size) -> Marks {
  claim result.size == size and result.holes == 0
  claim every position in 0..size { not result.has(position) }

  Marks { words: List.filled(size.ceil_div(word_bits), u64(0)), size, holes: 0 }
}

pub fn Marks.has(self, position: Int) -> Bool {
  require 0 <= position < @size

  (@words[position / word_bits] & bit_for(position)) != 0
}

// Makes a hole, and returns false if there was one already.
pub fn Marks.add(edit self, position: Int) -> Bool {
  require 0 <= position < @size

  is_new = not @has(position)
  @words[position / word_bits] |= bit_for(position)
  @holes += Int(is_new)
  is_new
}

// Makes a hole at each position that passes the test, and returns how many of them are new.
pub simd fn Marks.add_where(edit self, is_hole: fn(Int) -> Bool) -> Size {
  var added: Size = 0
  whole_words = @size / word_bits
  for index in 0..whole_words {
    found = masks.bitmask_x64(bit => is_hole(index * word_bits + bit))
    added += (found & ~@words[index]).count_ones()
    @words[index] |= found
  }

  @holes += added
  for position in whole_words * word_bits..@size {
    if is_hole(position) { added += Int(@add(position)) }
  }

  added
}

// Covers some more entries, none of which is a hole.
pub fn Marks.grow_by(edit self, count: Size) {
  @size += count
  @words.grow_to(@size.ceil_div(word_bits), 0)
}

// Returns the first word that has a hole, or the number of words if none does. A sweep moves
// nothing before it.
pub fn Marks.first_word_with_hole(self) -> Size {
  @words.find_where(word => word != 0) else @words.size
}

fn bit_for(position: Size) -> u64 { u64(1) << (position % word_bits) }
