// Where one sweep sends each position.
import ./bits { rank }
import ./marks { Marks, counts_all_holes, counts_holes, holes_fit, places_below }
import ./mask { Mask, section_size, word_bits }
import ./outcomes { Fate, NoSuchPosition }

pub type Moves {
  pub readonly mask: Mask,

  // How many holes come before each of the mask's words. A plain sweep has no use for these, so
  // they aren't in the mask.
  earlier_holes: List<Size>,

  // The position of each hole, in order.
  pub readonly removed: List<Size>,
}
  claim @earlier_holes.size == @mask.words.size and are_counts(@earlier_holes, @mask.marks)
  claim @removed.size == @mask.holes and lists_holes(@removed, @mask.marks, @mask.size)

pub simd fn Moves.new(take mask: Mask) -> Moves {
  claim identical(result.mask, mask)
  claim never panics
  claim terminates

  var earlier_holes = List<Size>.filled(mask.words.size, 0)
  var removed = List<Size>.filled(mask.holes, 0)
  var found: Size = 0
  for index, word in mask.words {
    invariant found == mask.marks.holes_before(index * word_bits)
    invariant lists_holes(removed, mask.marks, index * word_bits)

    proof counts_holes(mask.marks, word, index * word_bits, word_bits)
    proof holes_fit(mask.marks, (index + 1) * word_bits)
    proof places_below(mask.marks, index * word_bits)
    proof places_below(mask.marks, (index + 1) * word_bits)
    earlier_holes[index] = found
    section_start = (index * word_bits).round_down(section_size)
    for hole in found..found + word.count_ones() {
      removed[hole] = section_start + mask.offsets[hole]
    }

    found += word.count_ones()
  }

  Moves { mask, earlier_holes, removed }
}

// Whether this was a position in the pool.
pub inline fn Moves.had(self, position: Int) -> Bool { 0 <= position < @mask.size }

pub inline fn Moves.holes_before(self, position: Int) -> Size {
  proved require @had(position)
  claim result == @mask.marks.holes_before(position)

  index = position / word_bits
  proof counts_holes(@mask.marks, @mask.words[index], index * word_bits, word_bits)
  @earlier_holes[index] + rank(@mask.words[index], position % word_bits)
}

pub fn Moves.fate(self, position: Int) -> Fate fails NoSuchPosition {
  if not @had(position) { fail NoSuchPosition { position, size: @mask.size } }
  holes = @holes_before(position)
  if @mask.has(position) { :removed(holes) } else { :kept(position - holes) }
}

pub spec fn is_fate(fate: Fate, marks: Marks, position: Int) -> Bool {
  match fate {
    :kept(at) => not marks.is_hole(position) and at == marks.survivors_before(position)
    :removed(place) => marks.is_hole(position) and place == marks.holes_before(position)
  }
}

spec fn are_counts(earlier_holes: [Size], marks: Marks) -> Bool {
  every index, count in earlier_holes { count == marks.holes_before(index * word_bits) }
}

// Whether each hole before `end` has its position at its place.
pub spec fn lists_holes(positions: [Size], marks: Marks, end: Int) -> Bool {
  every at in 0..end {
    if marks.is_hole(at) { positions.get(marks.holes_before(at)) == at }
  }
}
