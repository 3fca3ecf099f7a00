// Lets what a caller keeps outside a pool follow a sweep.
import ./dense_pool { Handle }
import ./links as linking { Link, are_cut, are_relinked, can_relink }
import ./lists { Lists, check_size, is_swept }
import ./marks { Marks }
import ./moves { Moves, is_fate, lists_holes }
import ./outcomes { BadLink, Fate, LostIsPosition, NoSuchPosition, WrongSize }
import ./threads { squeeze_all }

// A handle that was taken to a removed entry, and that entry's place among the removed ones.
pub data DeadHandle<L> { handle: Handle<L>, place: Size }

// What one sweep did. It shares nothing with its pool, so it stays true whatever happens there, and
// using it doesn't change it.
pub type Report<L> { moves: Moves, dead: List<DeadHandle<L>> }

internal fn Report.new(take moves: Moves, take dead: List<DeadHandle<L>>) -> Report<L> {
  Report { moves, dead }
}

pub fn Report.size_before(self) -> Size {
  claim result == @marks().size()

  @moves.mask.size
}

pub fn Report.size_after(self) -> Size {
  claim never panics
  claim result == @marks().size() - @marks().holes

  @size_before() - @moves.mask.holes
}

// Returns the positions that the removed entries had, in order.
pub fn Report.removed_positions(self) -> [Size] {
  claim result.size == @marks().holes and lists_holes(result, @marks(), @size_before())

  @moves.removed
}

// Returns the handle of each removed entry that one was ever taken to, in the order of their
// places.
pub fn Report.dead_handles(self) -> [DeadHandle<L>] { @dead }

// Returns where the entry at an old position went, in constant time.
pub fn Report.fate(self, position: Int) -> Fate fails NoSuchPosition {
  claim never panics
  claim terminates
  claim succeeds == (0 <= position < @size_before())
  claim if succeeds { is_fate(result, @marks(), position) }

  @moves.fate(position)
}

// Sweeps lists that weren't registered just as if they had been, and returns the removed items. It
// fails, and changes nothing, if one isn't the size that the pool was before the sweep.
pub fn Report.squeeze<L, Outside: Lists>(self, edit lists: Outside) -> Outside fails WrongSize {
  claim never panics
  claim terminates
  claim succeeds == (old lists).has_size(@size_before())
  claim if succeeds {
    is_swept(old lists, @marks(), lists, result)
  } else {
    identical(lists, old lists)
  }

  check_size(lists, @size_before())
  removed = squeeze_all(edit lists, @moves.mask)
  prove (old lists).joins_splits(@marks(), lists, removed)
  removed
}

// Rewrites links, which are positions from before the sweep or else `lost`. One that led to a
// removed entry becomes `lost`, and the result has the indices of those, in ascending order. It
// fails, and changes nothing, if `lost` was itself a position, or if a link is neither.
pub fn Report.relink<L, T: Link>(self, edit links: [T], lost: T) -> List<Size>
    fails LostIsPosition | BadLink {
  claim never panics
  claim terminates
  claim succeeds == can_relink(old links, lost, @size_before())
  claim if fails { identical(links, old links) }
  claim (fails LostIsPosition { .. }) == (0 <= lost.as_int() < @size_before())
  claim if fails BadLink { index, value } {
    links.get(index) is some(link)
      and link.as_int() == value
      and can_relink(links[..index], lost, @size_before())
      and not can_relink(links[..index + 1], lost, @size_before())
  }

  claim if succeeds { are_relinked(old links, lost, @marks(), links, links.size) }
  claim if succeeds { are_cut(old links, @marks(), result, links.size) }

  linking.relink(edit links, lost, @moves)
}

// The marks that the sweep went by.
internal spec fn Report.marks(self) -> Marks { @moves.mask.marks }
