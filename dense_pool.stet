// Removes dead entries from parallel lists in bulk.
//
// An entry is the items at one position of all the lists. Marking an entry makes it a hole, and
// moves nothing. A sweep closes all of the holes at once, and returns the entries that were there.

pub module

import clock { random_id }
import ./handles { HandleTable, Ticket }
import ./links
import ./lists as parallel { check_size, common_size, is_joined, is_swept }
import ./marks { Marks, survivors_fit }
import ./mask { Mask }
import ./moves { Moves }
import ./outcomes
import ./report
import ./share
import ./threads { squeeze_all }

// What a pool can hold: a List, or a `data` record or tuple whose fields are all Lists or more such
// records. There's nothing to declare.
pub trait Lists = parallel.Lists

// What a report can rewrite as a link: an Int or a u32.
pub trait Link = links.Link

pub type BadLink = outcomes.BadLink
pub type DeadHandle<L> = report.DeadHandle<L>
pub type Fate = outcomes.Fate
pub type LostIsPosition = outcomes.LostIsPosition
pub type NoSuchPosition = outcomes.NoSuchPosition
pub type Report<L> = report.Report<L>
pub type Share = share.Share
pub type TooManyHandles = outcomes.TooManyHandles
pub type WrongSize = outcomes.WrongSize

// Follows one entry as sweeps move it. It can be copied, compared, used as a key and kept in the
// pool's own lists. The L keeps it from pools of another type, and it's gone in any pool that was
// made separately. A copy of a pool counts as the same pool, but a handle that's taken after the
// copy is only good in the one that gave it.
pub type Handle<L> { pool_number: Int, ticket: Ticket }
Handle is Equal

// Read and change the items of `lists` in place, but leave adding, removing and reordering them to
// the pool. A hole's items stay in the lists until it's swept.
pub type Pool<L: Lists> {
  pub lists: L,
  pub max_holes: Share,
  number: Int,  // Tells this pool's handles from other pools'.
  marks: Marks,
  handles: HandleTable,
}
  claim every pub method {
    @number == old @number and @handles.max_slots == old @handles.max_slots
  }

  // The pool goes on recognizing a handle, and once it's gone, it never finds anything again.
  claim every pub method {
    every ticket: Ticket {
      if is_recognized(old @handles, old @marks, ticket) {
        is_recognized(@handles, @marks, ticket)
          and if is_gone(old @handles, old @marks, ticket) { is_gone(@handles, @marks, ticket) }
      }
    }
  }

  // A handle counts as taken from `handle_at` until its entry is swept out, and at no other time.
  claim every pub method except [handle_at] {
    every ticket: Ticket {
      @handles.is_taken(ticket)
        == ((old @handles).is_taken(ticket) and @handles.find(ticket) is not none)
    }
  }

// Registers the lists, which all have to be the same size. They may be empty. `sweep_if_due`
// lets holes build up until they're more than `max_holes` of all the entries. It draws a random
// number, which only serves to tell this pool's handles from other pools'.
pub fn Pool.new(take lists: L, max_holes: Share) -> Pool<L> fails WrongSize uses Random.bytes {
  // It ends if the draw does, since the rest is `Pool.numbered`, which is proved to. Keep any other
  // work there.
  claim never panics
  claim every size: Size {
    if lists.has_size(size) { succeeds }
  }

  claim if succeeds { result.is_new(lists, max_holes) }

  // Two pools get the same number by a chance of at most one in four billion.
  claim if succeeds {
    last random_id(choices) returned drawn and choices >= 4_000_000_000 and result.number == drawn
  }

  // `Random.below` is faster, but repeats its numbers in a caller's tests with generated inputs.
  Pool.numbered(lists, max_holes, random_id(Int.max_value()))
}

// Like `Pool(…)`, for a program that has no access to randomness. Give each pool a different
// number, since two that have the same one mistake each other's handles for their own.
pub fn Pool.numbered(take lists: L, max_holes: Share, number: Int) -> Pool<L> fails WrongSize {
  claim never panics
  claim terminates
  claim every size: Size {
    if lists.has_size(size) { succeeds }
  }

  claim if succeeds { result.is_new(lists, max_holes) and result.number == number }

  marks = Marks(common_size(lists))
  Pool { lists, max_holes, number, marks, handles: HandleTable() }
}

// Returns the size of each list, which counts the holes.
pub fn Pool.size(self) -> Size { @marks.size() }

// Returns how many entries are marked and not yet swept.
pub fn Pool.hole_count(self) -> Size { @marks.holes }

pub fn Pool.live_count(self) -> Size { @size() - @hole_count() }

// Adds entries after the others, and returns the position of the first. It fails, and changes
// nothing, if the new lists differ in size or one of the pool's was resized.
pub fn Pool.append(edit self, take entries: L) -> ignorable Size fails WrongSize {
  spec size = old @size()

  claim never panics
  claim terminates
  claim if fails { identical(self, old self) }
  claim every count: Size {
    if (old @lists).has_size(size) and entries.has_size(count) { succeeds }
  }

  claim if succeeds {
    result == size
      and (old @lists).has_size(size)
      and @size() >= size
      and entries.has_size(@size() - size)
      and is_joined(old @lists, size, entries, @size() - size, @lists)
  }

  claim @hole_count() == old @hole_count() and @max_holes == old @max_holes
  claim every at in 0..@size() { @is_marked(at) == (at < size and (old self).is_marked(at)) }
  claim @keeps_handles_of(old self)

  first = @size()
  check_size(@lists, first)
  count = common_size(entries)
  @lists.take_from(edit entries)
  @marks.grow_by(count)
  first
}

pub fn Pool.is_marked(self, position: Int) -> Bool {
  require 0 <= position < @size()

  @marks.has(position)
}

// Marks an entry for removal. Returns false if it was already marked.
pub fn Pool.mark(edit self, position: Int) -> ignorable Bool {
  require 0 <= position < @size()
  claim never panics
  claim terminates
  claim result == not (old self).is_marked(position)
  claim @differs_only_in_marks(old self) and @hole_count() == old @hole_count() + Int(result)
  claim every at in 0..@size() {
    @is_marked(at) == ((old self).is_marked(at) or at == position)
  }

  @marks.add(position)
}

// Marks each entry for which `is_dead(lists, position)` is true, and returns how many of those
// weren't marked already. It's much faster than a loop of `mark`, since it doesn't branch on the
// answers. For the same reason, it asks about the holes too.
pub fn Pool.mark_where(edit self, is_dead: fn(L, Int) -> Bool) -> ignorable Size {
  claim @differs_only_in_marks(old self) and @hole_count() == old @hole_count() + result
  claim every at in 0..@size() {
    @is_marked(at) == ((old self).is_marked(at) or is_dead(@lists, at))
  }

  @marks.add_where(position => is_dead(@lists, position))
}

// Returns a handle to the entry at this position. An entry's handles are all equal, and they need
// no releasing. It fails, and changes nothing, only if the table of handles is full, which takes
// billions of entries.
pub fn Pool.handle_at(edit self, position: Int) -> Handle<L> fails TooManyHandles {
  require 0 <= position < @size()
  claim never panics
  claim terminates
  claim succeeds == (old @handles).has_room_for(position)

  // However the pool has been used, it doesn't run out of handles early.
  claim if position < @handles.max_slots - (old @handles).worn_slots() { succeeds }

  claim if fails { identical(self, old self) }
  claim if succeeds {
    @recognizes(result)
      and @find(result) == if @is_marked(position) { none } else { some(position) }
  }

  claim every other: Handle<L> {
    if succeeds and @find(other) == position { other == result }
  }

  claim every other: Handle<L> {
    if succeeds {
      @is_taken(other) == ((old self).is_taken(other) or other == result)
    }
  }

  claim identical(self, Pool { ..old self, handles: @handles }) and @keeps_handles_of(old self)

  Handle { pool_number: @number, ticket: @handles.ticket_for(position) }
}

// Returns the position of a handle's entry, which is good until the next sweep. Returns none from
// the moment that the entry is marked, and ever after, and for a handle from a separate pool.
pub fn Pool.find(self, handle: Handle<L>) -> Size? {
  claim never panics
  claim terminates
  claim if result is some(position) { position < @size() and not @is_marked(position) }
  claim if @recognizes(handle) { (result is none) == is_gone(@handles, @marks, handle.ticket) }
  claim if handle.pool_number != @number { result is none }

  if handle.pool_number != @number { return none }
  position = try @handles.find(handle.ticket)

  // Only a handle from a copy, or from another pool with this number, can lead past the end.
  if position < @size() and not @marks.has(position) { position } else { none }
}

// Marks a handle's entry for removal. Returns false if it was already gone.
pub fn Pool.mark_handle(edit self, handle: Handle<L>) -> ignorable Bool {
  spec found = (old self).find(handle)

  claim never panics
  claim terminates
  claim result == (found is not none)
  claim result or identical(self, old self)
  claim @differs_only_in_marks(old self) and @hole_count() == old @hole_count() + Int(result)
  claim every at in 0..@size() { @is_marked(at) == ((old self).is_marked(at) or found == at) }

  @find(handle) is some(position) and @mark(position)
}

// Sweeps if the holes exceed `max_holes`, and then returns the removed entries. Call it once a
// step, at a point where entries may move. Even if no sweep is due, it fails as `sweep` does, and
// changes nothing, if a list was resized.
pub fn Pool.sweep_if_due(edit self) -> L? fails WrongSize {
  claim never panics
  claim terminates
  claim succeeds == (old @lists).has_size(old @size())
  claim if succeeds { @is_swept_if_due(old self, result) } else { identical(self, old self) }

  check_size(@lists, @size())
  if @is_sweep_due() { @sweep() } else { none }
}

// Like `sweep_if_due`, but a sweep also returns its report.
pub fn Pool.sweep_if_due_with_report(edit self) -> (L, Report<L>)? fails WrongSize {
  claim never panics
  claim terminates
  claim succeeds == (old @lists).has_size(old @size())
  claim if succeeds { @is_swept_if_due(old self, result?.0) } else { identical(self, old self) }
  claim if succeeds and result is some((_, told)) { (old self).is_reported_by(told) }

  check_size(@lists, @size())
  if @is_sweep_due() { @sweep_with_report() } else { none }
}

fn Pool.is_sweep_due(self) -> Bool { @max_holes.is_exceeded(@hole_count(), @size()) }

// Closes every hole now, and returns the removed entries in the order that they had. It fails, and
// changes nothing, if a list was resized behind the pool's back.
pub fn Pool.sweep(edit self) -> L fails WrongSize {
  claim never panics
  claim terminates
  claim succeeds == (old @lists).has_size(old @size())
  claim if succeeds { @is_swept_from(old self, result) } else { identical(self, old self) }

  check_size(@lists, @size())
  @close_holes(Mask(@marks))
}

// Like `sweep`, but it also returns a report, by which your own lists, links and handles can
// follow.
pub fn Pool.sweep_with_report(edit self) -> (L, Report<L>) fails WrongSize {
  claim never panics
  claim terminates
  claim succeeds == (old @lists).has_size(old @size())
  claim if succeeds {
    @is_swept_from(old self, result.0) and (old self).is_reported_by(result.1)
  }

  claim if fails { identical(self, old self) }

  check_size(@lists, @size())
  moved = Moves(Mask(@marks))
  dead = @dead_handles(moved)
  removed = @close_holes(moved.mask)
  (removed, Report(moved, dead))
}

fn Pool.dead_handles(self, moved: Moves) -> List<DeadHandle<L>> {
  proved require identical(moved.mask.marks, @marks)
  claim @are_dead(result)

  tickets = @handles.dead_tickets(moved)
  dead = tickets.map(each => DeadHandle<L> {
    handle: Handle { pool_number: @number, ticket: each.ticket },
    place: each.place,
  })

  prove every at, each in tickets {
    dead[at].handle == Handle<L> { pool_number: @number, ticket: each.ticket }
  }

  dead
}

fn Pool.close_holes(edit self, mask: Mask) -> L {
  proved require @lists.has_size(@size()), identical(mask.marks, @marks)
  claim @is_swept_from(old self, result)

  removed = squeeze_all(edit @lists, mask)
  prove (old @lists).joins_splits(@marks, @lists, removed)
  proof survivors_fit(@marks)
  @handles.follow_sweep(mask)
  @marks.follow_sweep()
  removed
}

// Frees the spare room in the lists and in the pool's own records, as after a large wave of
// entries. It isn't a sweep, so nothing moves and holes stay. The items keep any room of their own.
pub fn Pool.trim(edit self) {
  claim never panics
  claim terminates
  claim identical(self, Pool { ..old self, handles: @handles })

  // Trimming wears out no slot of the table of handles.
  claim @handles.worn_slots() == (old @handles).worn_slots()

  // It drops every slot after the last that's in use, which is how a wave's slots are given back.
  claim @handles.ends_in_use()

  // Each handle that `handle_at` has returned finds what it did, and no other finds anything new.
  claim every handle: Handle<L> {
    @find(handle) == (old self).find(handle)
      or (@find(handle) is none and not (old self).is_taken(handle))
  }

  @lists.trim()
  @marks.trim()
  @handles.trim()
}

// Whether this pool has just these lists and this share, no holes, and all of its room for handles.
spec fn Pool.is_new(self, lists: L, max_holes: Share) -> Bool {
  identical(@lists, lists)
    and lists.has_size(@size())
    and @max_holes == max_holes
    and @hole_count() == 0
    and @handles.max_slots == (1 << 32) - 1
    and @handles.worn_slots() == 0
    and every handle: Handle<L> { not @is_taken(handle) }
}

spec fn Pool.differs_only_in_marks(self, before: Pool<L>) -> Bool {
  @size() == before.size() and identical(self, Pool { ..before, marks: @marks })
}

// Whether this pool and `removed` are what a sweep makes of an earlier pool. Each entry goes whole
// to one of them, in order, and each handle follows its entry unless that was marked.
pub spec fn Pool.is_swept_from(self, before: Pool<L>, removed: L) -> Bool {
  is_swept(before.lists, before.marks, @lists, removed)
    and @size() == before.live_count()
    and @hole_count() == 0
    and @max_holes == before.max_holes
    and every handle: Handle<L> { @find(handle) == before.marks.moved(before.find(handle)) }
}

// Whether an earlier pool was swept if its holes exceeded its share, and was otherwise left alone.
// It has its own formula, so that it checks `is_sweep_due`.
spec fn Pool.is_swept_if_due(self, before: Pool<L>, removed: L?) -> Bool {
  if before.hole_count() * before.max_holes.whole > before.size() * before.max_holes.parts {
    removed is some(entries) and @is_swept_from(before, entries)
  } else {
    removed is none and identical(self, before)
  }
}

// Whether a report is true of the sweep that this pool would have now.
pub spec fn Pool.is_reported_by(self, told: Report<L>) -> Bool {
  identical(told.marks(), @marks) and @are_dead(told.dead_handles())
}

// Whether these are just the handles that were taken to holes, with their places, in order.
spec fn Pool.are_dead(self, dead: [DeadHandle<L>]) -> Bool {
  (every each in dead {
    @hole_of(each.handle) is some(at) and each.place == @marks.holes_before(at)
  })
    and (every j in 0..dead.size {
      every i in 0..j { dead[i].place < dead[j].place }
    })
    and every handle: Handle<L> {
      if @hole_of(handle) is not none {
        any each in dead { each.handle == handle }
      }
    }
}

// The position of a taken handle's entry, if that's marked.
pub spec fn Pool.hole_of(self, handle: Handle<L>) -> Int? {
  if handle.pool_number == @number { @handles.hole_of(handle.ticket, @marks) } else { none }
}

// Whether `handle_at` has returned a handle, and its entry hasn't been swept out since.
pub spec fn Pool.is_taken(self, handle: Handle<L>) -> Bool {
  handle.pool_number == @number and @handles.is_taken(handle.ticket)
}

// Whether a handle could have come from this pool. It's true of all that `handle_at` has returned,
// even once they're swept out, and of some that it hasn't, such as those of their neighbors.
pub spec fn Pool.recognizes(self, handle: Handle<L>) -> Bool {
  handle.pool_number == @number and is_recognized(@handles, @marks, handle.ticket)
}

// The older name of `recognizes`, which importers' claims may use.
pub spec fn Pool.has_given(self, handle: Handle<L>) -> Bool { @recognizes(handle) }

// Whether each of an earlier pool's handles finds just what it did there.
pub spec fn Pool.keeps_handles_of(self, before: Pool<L>) -> Bool {
  every handle: Handle<L> {
    if before.recognizes(handle) { @recognizes(handle) and @find(handle) == before.find(handle) }
  }
}

// `recognizes`, for a handle's ticket. A block's spare lanes lead past the pool's end, and no
// handle has one until there's an entry.
spec fn is_recognized(table: HandleTable, marks: Marks, ticket: Ticket) -> Bool {
  table.has_made_block_for(ticket) and if table.find(ticket) is some(at) { 0 <= at < marks.size() }
}

spec fn is_gone(table: HandleTable, marks: Marks, ticket: Ticket) -> Bool {
  if table.find(ticket) is some(at) { marks.is_hole(at) }
}
