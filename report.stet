// Lets what a caller keeps outside a pool follow a sweep.
import ./moves { Fate, Moves, NoSuchPosition }

// What one sweep did. It shares nothing with its pool, so it stays true whatever happens there, and
// using it doesn't change it.
pub type Report<L> { moves: Moves }

internal fn Report.new(take moves: Moves) -> Report<L> { Report { moves } }

pub fn Report.size_before(self) -> Size { @moves.mask.size }

pub fn Report.size_after(self) -> Size { @size_before() - @moves.mask.holes }

// Returns the positions that the removed entries had, in order.
pub fn Report.removed_positions(self) -> [Size] { @moves.removed }

// Returns where the entry at an old position went, in constant time.
pub fn Report.fate(self, position: Int) -> Fate fails NoSuchPosition { @moves.fate(position) }
