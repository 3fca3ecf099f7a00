// The removal mask that drives one sweep. It has a bit for each entry, and a set bit is a hole.
import masks
import ./marks { Marks }

pub const word_bits = 64

// A section is as many entries as a byte can number.
pub const section_words = 4
pub const section_size = section_words * word_bits

// Offsets are written and read this many at a time.
pub const batch = 8

pub type Mask {
  pub readonly words: List<u64>,
  pub readonly size: Size,
  pub readonly holes: Size,

  // Each hole's position in its section, and then a batch of zeros. They're found once, so that no
  // list has to branch on the bits.
  pub readonly offsets: List<u8>,
}
  claim @words.size == @size.ceil_div(word_bits)
  claim @holes == @words.sum(word => word.count_ones())

  tested claim @offsets == plain_offsets(@words) + List.filled(batch, u8(0))

  // The bits past `size` in the last word are clear.
  claim if @size % word_bits != 0 { (@words[@size / word_bits] >> (@size % word_bits)) == 0 }

pub simd fn Mask.new(marks: Marks) -> Mask {
  claim result.size == marks.size()
  tested claim result.holes == marks.holes
  tested claim every position in 0..marks.size() { result.has(position) == marks.has(position) }

  flags = marks.flags
  whole_words = flags.size / word_bits
  var words = List.filled(flags.size.ceil_div(word_bits), u64(0))
  for index in 0..whole_words {
    words[index] = masks.bitmask_x64(bit => flags[index * word_bits + bit] != 0)
  }

  for bit, flag in flags[whole_words * word_bits..] { words[whole_words] |= u64(flag != 0) << bit }

  holes = words.sum(word => word.count_ones())
  Mask { words, size: flags.size, holes, offsets: hole_offsets(words, holes) }
}

simd fn hole_offsets(words: [u64], holes: Size) -> List<u8> {
  var offsets = List.filled(holes + batch, u8(0)), found: Size = 0
  for index, word in words {
    if word == 0 { continue }
    for byte in 0..8 {
      dead = u8.wrap(word >> (byte * 8))
      start = u8(index % section_words * word_bits + byte * 8)
      edit next = offsets[found..found + batch]
      for k in 0..batch { next[k] = packing[dead][k] | start }
      found += dead.count_ones()
    }
  }

  offsets[holes..].fill(0)
  offsets
}

spec fn plain_offsets(words: [u64]) -> [u8] {
  range_list(0, words.size * word_bits)
    .filter(at => ((words[at / word_bits] >> (at % word_bits)) & 1) == 1)
    .map(at => u8(at % section_size))
}

pub fn Mask.has(self, position: Int) -> Bool {
  require 0 <= position < @size

  ((@words[position / word_bits] >> (position % word_bits)) & 1) == 1
}

// Returns the first word that has a hole, or the number of words if none does. A sweep moves
// nothing before it.
pub fn Mask.first_word_with_hole(self) -> Size {
  @words.find_where(word => word != 0) else @words.size
}

// Returns the marks of the 64 positions from `start` on. There are no holes past the end.
pub inline fn Mask.word_from(self, start: Size) -> u64 {
  (index, shift) = (start / word_bits, start % word_bits)
  low = @words.get(index) else 0
  high = @words.get(index + 1) else 0
  (low >> shift) | (high <<% 1 <<% (word_bits - 1 - shift))
}

// For each mask of eight lanes, the shuffle that packs its set lanes at the front.
pub const packing: [[u8; 8]; 256] = packing_table()

fn packing_table() -> [[u8; 8]; 256] {
  var shuffles = [[u8(0); 8]; 256]
  for mask in 0..256 {
    var packed = 0
    for lane in 0..8 {
      if ((mask >> lane) & 1) == 1 {
        shuffles[mask][packed] = u8(lane)
        packed += 1
      }
    }
  }

  shuffles
}
