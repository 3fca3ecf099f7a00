// Which entries of a pool are holes.
import masks
import ./bits { counts_all_ones, ones_below }

part proofs/marks

const row_size = 64

// A mark takes a byte and not a bit, because the compiler can then vectorize a caller's loop that
// skips the holes, which makes it three times as fast. The byte is 0 or 1, and isn't a Bool, since
// fewer loops over Bools are vectorized well.
pub type Marks { pub readonly flags: List<u8>, pub readonly holes: Size }
  claim @holes == @flags.count(flag => flag != 0)

pub fn Marks.new(size: Size) -> Marks {
  claim result.size() == size and result.holes == 0
  claim every position in 0..size { not result.has(position) }

  Marks { flags: List.filled(size, u8(0)), holes: 0 }
}

pub fn Marks.size(self) -> Size { @flags.size }

pub fn Marks.has(self, position: Int) -> Bool {
  require 0 <= position < @size()

  @flags[position] != 0
}

// Makes a hole, and returns false if there was one already.
pub fn Marks.add(edit self, position: Int) -> Bool {
  require 0 <= position < @size()
  claim result == not (old self).has(position)
  claim @size() == old @size() and @holes == old @holes + Int(result)
  claim every other in 0..@size() { @has(other) == (other == position or (old self).has(other)) }

  is_new = not @has(position)
  @flags[position] = 1
  @holes += Int(is_new)
  is_new
}

// Makes a hole at each position that passes the test, and returns how many of them are new.
pub simd fn Marks.add_where(edit self, is_dead: fn(Int) -> Bool) -> Size {
  claim @size() == old @size() and @holes == old @holes + result
  claim every at in 0..@size() { @has(at) == ((old self).has(at) or is_dead(at)) }

  before = @holes
  whole_rows = @size() / row_size
  for index in 0..whole_rows {
    invariant every at in 0..@size() {
      @has(at) == ((old self).has(at) or (at < index * row_size and is_dead(at)))
    }

    start = index * row_size
    var found = [u8(0); row_size]
    for k in 0..row_size { found[k] = u8(is_dead(start + k)) }
    @add_row(start, found)
  }

  for position in whole_rows * row_size..@size() {
    if is_dead(position) { _ = @add(position) }
  }

  @holes - before
}

inline fn Marks.add_row(edit self, start: Size, found: [u8; row_size]) {
  require start + row_size <= @size()
  claim @size() == old @size() and @holes >= old @holes
  claim every at in 0..@size() {
    @has(at) == ((old self).has(at) or (start <= at < start + row_size and found[at - start] != 0))
  }

  fresh = masks.bitmask_x64(k => (found[k] != 0) & (@flags[start + k] == 0))

  // For the proof, `left` is the new holes that are still to be flagged, and the flags from `k` on
  // are as they were.
  spec var left = fresh
  for k in 0..row_size {
    invariant left == if k == row_size { 0 } else { fresh >> k }

    invariant @flags.count(flag => flag != 0) + left.count_ones() == @holes + fresh.count_ones()

    prove ((left & 1) == 1) == (found[k] != 0 and @flags[start + k] == 0)
    prove left.count_ones() == (left >> 1).count_ones() + Int(left & 1) by bits
    @flags[start + k] |= found[k]
    spec left = left >> 1
  }

  @holes += fresh.count_ones()
}

// Covers some more entries, none of which is a hole.
pub fn Marks.grow_by(edit self, count: Size) {
  claim @size() == old @size() + count and @holes == old @holes
  claim every at in 0..@size() { @has(at) == (at < old @size() and (old self).has(at)) }

  @flags.grow_by(count, 0)
}

// Follows a sweep, which leaves fewer entries and no holes.
pub fn Marks.follow_sweep(edit self) {
  claim @size() == old @size() - old @holes and @holes == 0

  @flags.truncate(@size() - @holes)
  @flags.fill(0)
  @holes = 0
}

pub fn Marks.trim(edit self) {
  claim identical(self, old self)

  @flags.shrink_to_fit()
}

// Like `has`, but for any position. There are no holes outside the pool.
pub spec fn Marks.is_hole(self, at: Int) -> Bool { 0 <= at < @flags.size and @flags[at] != 0 }

// This is also where a sweep puts a hole among the removed entries.
pub spec fn Marks.holes_before(self, at: Int) -> Int {
  claim 0 <= result <= max(at, 0)

  if at <= 0 { 0 } else { @holes_before(at - 1) + Int(@is_hole(at - 1)) }
}

// This is also where a sweep leaves a survivor.
pub spec fn Marks.survivors_before(self, at: Int) -> Int { at - @holes_before(at) }

// Where a sweep leaves the entry at a position, or none if it removes it or there's no position.
pub spec fn Marks.moved(self, position: Int?) -> Int? {
  if position is some(at) and not @is_hole(at) { @survivors_before(at) } else { none }
}

// Whether a word's low bits are set for just the holes among `count` positions from `start` on.
pub spec fn Marks.shows_holes(self, word: u64, start: Int, count: Int) -> Bool {
  every k in 0..count { has_bit(word, k) == @is_hole(start + k) }
}
