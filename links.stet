// Rewrites lists of positions after a sweep.
import ./marks { Marks }
import ./moves { Moves }
import ./outcomes { BadLink, LostIsPosition }

// The types that a link can have.
pub trait Link: Plain + Copy {
  else "A link is an Int or a u32."

  internal as_int(self) -> Int uses nothing

  // Returns the link that's this many positions earlier.
  internal moved_back(self, steps: Size) -> Self uses nothing
    require steps <= @as_int()
    claim result.as_int() == @as_int() - steps
}

Int is Link {
  fn as_int(self) -> Int {
    claim result == self

    self
  }

  fn moved_back(self, steps: Size) -> Int { self - steps }
}

u32 is Link {
  fn as_int(self) -> Int {
    claim result == self

    Int(self)
  }

  fn moved_back(self, steps: Size) -> u32 { u32(Int(self) - steps) }
}

// Returns the indices of the links that it changed to `lost`.
pub simd fn relink<T: Link>(edit links: [T], lost: T, moves: Moves) -> List<Size>
    fails LostIsPosition | BadLink {
  claim succeeds == can_relink(old links, lost, moves.mask.size)
  claim if fails { identical(links, old links) }
  claim if succeeds {
    are_relinked(old links, lost, moves.mask.marks, links, links.size)
  }

  claim if succeeds { are_cut(old links, moves.mask.marks, result, links.size) }

  if moves.had(lost.as_int()) { fail LostIsPosition { lost: lost.as_int() } }
  if links.find_where(link => link.as_int() != lost.as_int() and not moves.had(link.as_int()))
      is some(index) {
    fail BadLink { index, value: links[index].as_int() }
  }

  var cut = List<Size>()
  for index, edit link in links {
    invariant are_relinked(old links, lost, moves.mask.marks, links, index)
    invariant are_cut(old links, moves.mask.marks, cut, index)

    position = link.as_int()
    if not moves.had(position) { continue }
    if moves.mask.has(position) {
      link = lost
      cut.push(index)
    } else {
      link = link.moved_back(moves.holes_before(position))
    }
  }

  cut
}

// Whether `lost` isn't a position in a pool of this size, and each link is one or the other.
pub spec fn can_relink<T: Link>(links: [T], lost: T, size: Int) -> Bool {
  not (0 <= lost.as_int() < size)
    and every link in links { link.as_int() == lost.as_int() or 0 <= link.as_int() < size }
}

// Whether the links before `end` have followed a sweep, and the others are as they were.
pub spec fn are_relinked<T: Link>(
  before: [T],
  lost: T,
  marks: Marks,
  after: [T],
  end: Int,
) -> Bool {
  after.size == before.size and every index, link in before {
    if index >= end or link.as_int() == lost.as_int() {
      after[index].as_int() == link.as_int()
    } else {
      after[index].as_int() == (marks.moved(link.as_int()) else lost.as_int())
    }
  }
}

// Whether these are just the indices before `end` of the links that lead to holes, in order.
pub spec fn are_cut<T: Link>(links: [T], marks: Marks, cut: [Size], end: Int) -> Bool {
  (every j in 0..cut.size {
    every i in 0..j { cut[i] < cut[j] }
  })
    and (every index in cut { index < end })
    and every index, link in links {
      cut.has(index) == (index < end and marks.is_hole(link.as_int()))
    }
}
