// Lets what a caller keeps outside a pool follow a sweep.
import ./dense_pool { Handle }
import ./links as linking { BadLink, Link, LostIsPosition }
import ./lists { Lists, WrongSize, check_size }
import ./moves { Fate, Moves, NoSuchPosition }
import ./threads { squeeze_all }

// A handle that was taken to a removed entry, and that entry's place among the removed ones.
pub data DeadHandle<L> { handle: Handle<L>, place: Size }

// What one sweep did. It shares nothing with its pool, so it stays true whatever happens there, and
// using it doesn't change it.
pub type Report<L> { moves: Moves, dead: List<DeadHandle<L>> }

internal fn Report.new(take moves: Moves, take dead: List<DeadHandle<L>>) -> Report<L> {
  Report { moves, dead }
}

pub fn Report.size_before(self) -> Size { @moves.mask.size }

pub fn Report.size_after(self) -> Size { @size_before() - @moves.mask.holes }

// Returns the positions that the removed entries had, in order.
pub fn Report.removed_positions(self) -> [Size] { @moves.removed }

// Returns the handle of each removed entry that one was ever taken to, in the order of their
// places.
pub fn Report.dead_handles(self) -> [DeadHandle<L>] { @dead }

// Returns where the entry at an old position went, in constant time.
pub fn Report.fate(self, position: Int) -> Fate fails NoSuchPosition { @moves.fate(position) }

// Sweeps lists that weren't registered just as if they had been, and returns the removed items. It
// fails, and changes nothing, if one isn't the size that the pool was before the sweep.
pub fn Report.squeeze<L, Outside: Lists>(self, edit lists: Outside) -> Outside fails WrongSize {
  check_size(lists, @size_before())
  squeeze_all(edit lists, @moves.mask)
}

// Rewrites links, which are positions from before the sweep or else `lost`. One that led to a
// removed entry becomes `lost`, and the result has the indices of those, in ascending order. It
// fails, and changes nothing, if `lost` was itself a position, or if a link is neither.
pub fn Report.relink<L, T: Link>(self, edit links: [T], lost: T) -> List<Size>
    fails LostIsPosition | BadLink {
  linking.relink(edit links, lost, @moves)
}
