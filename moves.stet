// Where one sweep sends each position.
import ./bits { rank }
import ./mask { Mask, section_size, word_bits }

// A survivor has a new position, and a removed entry has a place among the removed ones.
pub type Fate = kept(Size) | removed(Size)

// The pool had `size` entries before the sweep, and none of them was at `position`.
pub data NoSuchPosition { position: Int, size: Size }

NoSuchPosition is Shown {
  fn text(self) -> Text {
    "there was no position {@position} in a pool of {@size.with_noun("entry", "entries")}"
  }
}

pub type Moves {
  pub readonly mask: Mask,

  // How many holes come before each of the mask's words. A plain sweep has no use for these, so
  // they aren't in the mask.
  earlier_holes: List<Size>,

  // The position of each hole, in order.
  pub readonly removed: List<Size>,
}

pub simd fn Moves.new(take mask: Mask) -> Moves {
  var earlier_holes = List<Size>.filled(mask.words.size, 0)
  var removed = List<Size>.filled(mask.holes, 0)
  var found: Size = 0
  for index, word in mask.words {
    earlier_holes[index] = found
    section_start = (index * word_bits).round_down(section_size)
    for hole in found..found + word.count_ones() {
      removed[hole] = section_start + mask.offsets[hole]
    }

    found += word.count_ones()
  }

  Moves { mask, earlier_holes, removed }
}

// Whether this was a position in the pool.
pub inline fn Moves.had(self, position: Int) -> Bool { 0 <= position < @mask.size }

pub inline fn Moves.holes_before(self, position: Int) -> Size {
  require @had(position)

  index = position / word_bits
  @earlier_holes[index] + rank(@mask.words[index], position % word_bits)
}

pub fn Moves.fate(self, position: Int) -> Fate fails NoSuchPosition {
  if not @had(position) { fail NoSuchPosition { position, size: @mask.size } }
  holes = @holes_before(position)
  if @mask.has(position) { :removed(holes) } else { :kept(position - holes) }
}
