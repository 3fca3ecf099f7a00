// Rewrites lists of positions after a sweep.
import ./moves { Moves }

// The types that a link can have.
pub trait Link: Plain + Copy {
  else "A link is an Int or a u32."

  internal as_int(self) -> Int uses nothing

  // Returns the link that's this many positions earlier.
  internal moved_back(self, steps: Size) -> Self uses nothing
    require steps <= @as_int()
}

Int is Link {
  fn as_int(self) -> Int { self }

  fn moved_back(self, steps: Size) -> Int { self - steps }
}

u32 is Link {
  fn as_int(self) -> Int { Int(self) }

  fn moved_back(self, steps: Size) -> u32 { u32(Int(self) - steps) }
}

// The value that was to mean "lost" was a position, so a link that has it could mean either.
pub data LostIsPosition { lost: Int }

LostIsPosition is Shown {
  fn text(self) -> Text {
    "{@lost} can't mean a lost link, since it was a position in the pool"
  }
}

// The link at `index` is the first that's neither lost nor a position from before the sweep.
pub data BadLink { index: Size, value: Int }

BadLink is Shown {
  fn text(self) -> Text {
    "link {@index} is {@value}, which is neither lost nor a position that was in the pool"
  }
}

// Returns the indices of the links that it changed to `lost`.
pub simd fn relink<T: Link>(edit links: [T], lost: T, moves: Moves) -> List<Size>
    fails LostIsPosition | BadLink {
  if moves.had(lost.as_int()) { fail LostIsPosition { lost: lost.as_int() } }
  if links.find_where(link => link.as_int() != lost.as_int() and not moves.had(link.as_int()))
      is some(index) {
    fail BadLink { index, value: links[index].as_int() }
  }

  var cut = List<Size>()
  for index, edit link in links {
    position = link.as_int()
    if not moves.had(position) { continue }
    if moves.mask.has(position) {
      link = lost
      cut.push(index)
    } else {
      link = link.moved_back(moves.holes_before(position))
    }
  }

  cut
}
