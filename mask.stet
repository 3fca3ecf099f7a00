// The removal mask that drives one sweep. It has a bit for each entry, and a set bit is a hole.
import masks
import ./bits { counts_a_byte, ones_below }
import ./marks { Marks, counts_all_holes, counts_grow, counts_holes, holes_fit, places_below }

part proofs/mask

pub const word_bits = 64

// A section is as many entries as a byte can number.
pub const section_words = 4
pub const section_size = section_words * word_bits

// Offsets are written and read this many at a time.
pub const batch = 8

pub type Mask {
  pub readonly words: List<u64>,
  pub readonly size: Size,
  pub readonly holes: Size,

  // Each hole's position in its section, and then a batch of zeros. They're found once, so that no
  // list has to branch on the bits.
  pub readonly offsets: List<u8>,

  // The marks that it was made from. Claims about a sweep are stated in terms of these.
  pub readonly marks: ProofOnly<Marks>,
}
  claim @size == @marks.size() and @holes == @marks.holes
  claim @words.size == @size.ceil_div(word_bits)
  claim @holes == @words.sum(word => word.count_ones())
  claim are_words(@words, @marks)
  claim are_offsets(@offsets, @marks)

  // The bits past `size` in the last word are clear.
  claim if @size % word_bits != 0 { (@words[@size / word_bits] >> (@size % word_bits)) == 0 }

pub simd fn Mask.new(marks: Marks) -> Mask {
  claim identical(result.marks, marks)
  claim result.size == marks.size() and result.holes == marks.holes
  claim every position in 0..marks.size() { result.has(position) == marks.has(position) }

  flags = marks.flags
  whole_words = flags.size / word_bits
  var words = List.filled(flags.size.ceil_div(word_bits), u64(0))
  for index in 0..whole_words {
    invariant are_words(words[..index], marks)

    words[index] = masks.bitmask_x64(bit => flags[index * word_bits + bit] != 0)
  }

  for bit, flag in flags[whole_words * word_bits..] {
    invariant whole_words == words.size or every k in 0..word_bits {
      has_bit(words[whole_words], k) == (k < bit and marks.is_hole(whole_words * word_bits + k))
    }

    words[whole_words] |= u64(flag != 0) << bit
  }

  proof sums_words(words, marks, 0, words.size)
  proof counts_all_holes(marks, words.size * word_bits)
  holes = words.sum(word => word.count_ones())
  offsets = hole_offsets(words, holes, proof_only(marks))
  Mask { words, size: flags.size, holes, offsets, marks: proof_only(marks) }
}

simd fn hole_offsets(words: [u64], holes: Size, marks: ProofOnly<Marks>) -> List<u8> {
  proved require words.size == marks.size().ceil_div(word_bits), are_words(words, marks)
  proved require holes == marks.holes
  claim are_offsets(result, marks)

  var offsets = List.filled(holes + batch, u8(0)), found: Size = 0
  for index, word in words {
    invariant found == marks.holes_before(index * word_bits)

    if word == 0 { continue }
    for byte in 0..8 {
      invariant found == marks.holes_before(index * word_bits + byte * 8)

      spec before = offsets
      dead = u8.wrap(word >> (byte * 8))
      start = u8(index % section_words * word_bits + byte * 8)
      proof holes_fit(marks, index * word_bits + byte * 8)
      edit next = offsets[found..found + batch]
      for k in 0..batch { next[k] = packing[dead][k] | start }
      proof byte_adds_offsets(before, offsets, marks, word, index, byte)
      found += dead.count_ones()
    }
  }

  proof places_below(marks, words.size * word_bits)
  offsets[holes..].fill(0)
  offsets
}

pub spec fn are_words(words: [u64], marks: Marks) -> Bool {
  every index in 0..words.size {
    marks.shows_holes(words[index], index * word_bits, word_bits)
  }
}

spec fn are_offsets(offsets: [u8], marks: Marks) -> Bool {
  offsets.size == marks.holes + batch
    and has_offsets(offsets, marks, marks.size())
    and every spare in marks.holes..offsets.size { offsets[spare] == 0 }
}

// Whether the holes before `end` have their offsets listed, in order.
pub spec fn has_offsets(offsets: [u8], marks: Marks, end: Int) -> Bool {
  every at in 0..end {
    if marks.is_hole(at) {
      marks.holes_before(at) < offsets.size and offsets[marks.holes_before(at)] == at % section_size
    }
  }
}

pub fn Mask.has(self, position: Int) -> Bool {
  require 0 <= position < @size

  ((@words[position / word_bits] >> (position % word_bits)) & 1) == 1
}

// Returns the first word that has a hole, or the number of words if none does. A sweep moves
// nothing before it.
pub fn Mask.first_word_with_hole(self) -> Size {
  claim result <= @words.size and @marks.holes_before(result * word_bits) == 0
  claim result == @words.size or @words[result] != 0

  proof sums_words(@words, @marks, 0, @words.find_where(word => word != 0) else @words.size)
  @words.find_where(word => word != 0) else @words.size
}

// Returns the marks of the 64 positions from `start` on. There are no holes past the end.
pub inline fn Mask.word_from(self, start: Size) -> u64 {
  claim @marks.shows_holes(result, start, word_bits)

  (index, shift) = (start / word_bits, start % word_bits)
  low = @words.get(index) else 0
  high = @words.get(index + 1) else 0
  (low >> shift) | (high <<% 1 <<% (word_bits - 1 - shift))
}

// For each mask of eight lanes, the shuffle that packs its set lanes at the front.
pub const packing: [[u8; 8]; 256] = packing_table()

fn packing_table() -> [[u8; 8]; 256] {
  claim every mask in 0..256 { packs(result[mask], u8(mask), 8) }

  var shuffles = [[u8(0); 8]; 256]
  for mask in 0..256 {
    var packed = 0
    for lane in 0..8 {
      invariant packed == ones_below(u8(mask), lane) and packs(shuffles[mask], u8(mask), lane)
      invariant every k in 0..lane {
        if has_bit(u8(mask), k) { ones_below(u8(mask), k) < packed }
      }

      if ((mask >> lane) & 1) == 1 {
        shuffles[mask][packed] = u8(lane)
        packed += 1
      }
    }
  }

  shuffles
}

// Whether a shuffle packs those of the first few lanes that are set in the mask.
pub spec fn packs(shuffle: [u8; 8], mask: u8, lanes: Int) -> Bool {
  every lane in 0..min(lanes, 8) {
    if has_bit(mask, lane) { shuffle[ones_below(mask, lane)] == lane }
  }
}
