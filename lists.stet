// Treats a caller's record of parallel lists as one thing. It goes through the record's fields, so
// a list can't be left out of a sweep by accident.
import type_parts { Refused }
import ./marks { Marks }
import ./mask { Mask }
import ./outcomes { WrongSize }
import ./squeeze { Item, is_copied, is_split }

part lists/single, lists/records, lists/rules

// The members do four jobs, but have to stay in one trait. A record whose `is Lists` line skips a
// field would need a line for any other trait too, so its owner's program would stop building.
pub trait Lists: Owned edits, builds {
  else "A pool holds a List, or a `data` record or tuple whose fields are all Lists or such records."

  // Claims. These are never built.

  // Whether every list has this size.
  spec has_size(self, size: Int) -> Bool

  // Whether every list has the item at `at` that `other`'s has at `other_at`.
  spec has_entry(self, at: Int, other: Self, other_at: Int) -> Bool

  // The list that has this number, in a record whose other lists are empty.
  spec only_list(self, number: Int) -> Self

  // Whether each list is split as the marks say, or else is empty in all three.
  spec splits_into(self, marks: Marks, kept: Self, removed: Self) -> Bool

  // A lemma, which has to be a member to hold for any lists: splitting each list sweeps them all.
  spec joins_splits(self, marks: Marks, kept: Self, removed: Self) -> Bool
    claim result
    claim if @has_size(marks.size()) and splits_each(self, marks, kept, removed) {
      is_swept(self, marks, kept, removed)
    }

  // Checks, which come before any list is registered or changed.

  // Stops the build if any record here has a `where`, as lists/rules.stet explains. It does nothing
  // at run time.
  internal refuse_rules()

  // Returns the size of the first list, or none if there are no lists.
  internal first_size(self) -> Size?
    claim result is not none or @has_size(0)
    claim every size: Size {
      if @has_size(size) and result is some(first) { first == size }
    }

  // Returns the first list that doesn't have the expected size.
  internal find_wrong_size(self, expected: Size) -> WrongSize?
    claim (result is none) == @has_size(expected)
    claim if result is some(wrong) { wrong.expected == expected and wrong.size != expected }

  // Whether every list has this size or is empty.
  internal fits(self, size: Size) -> Bool uses nothing
    claim if @has_size(size) or @has_size(0) { result }

  // Changes, which are made to every list.

  // Moves all of `more`'s items to the ends of these lists.
  internal take_from(edit self, edit more: Self)
    claim every size: Size {
      every count: Size {
        if (old self).has_size(size) and (old more).has_size(count) {
          is_joined(old self, size, old more, count, self)
        }
      }
    }

  // Takes the marked entries out of every list that isn't empty, and returns them in lists of
  // their own.
  internal squeeze(edit self, mask: Mask) -> Self uses nothing
    require @fits(mask.size)
    claim splits_each(old self, mask.marks, self, result)

  // Frees every list's spare room.
  internal trim(edit self)
    claim identical(self, old self)

  // Threads. These let threads.stet take each list out, in a record whose other lists are empty.

  // Returns the sum of the items' costs, for the lists that aren't empty.
  internal entry_cost(self) -> Size

  // The lists are numbered from 0, in the order of their fields.
  internal list_count() -> Size

  internal empty() -> Self
    claim result.has_size(0)

  // Swaps the list that has this number with `other`'s, or does nothing if there's no such list.
  // Only call it where `has_several` is true.
  internal swap_list(edit self, edit other: Self, number: Size)
    claim has_taken(old self, old other, number, self)
    claim has_taken(old other, old self, number, other)
    claim every size: Size {
      if (old self).fits(size) and (old other).fits(size) { @fits(size) and other.fits(size) }
    }
}

// Whether `swap_list` may be called on an L, which works around a fault of JavaScript builds.
// There, a call that replaces an `edit` argument hands it back through a global, which keeps it
// from being freed, and `swap_list` would replace a lone list. So its two callers test this first:
// - `squeeze_all` leaves the threads out of the code for a lone list. That takes a constant, since
//   just building them would hand the list back through a global after every sweep.
// - A record's `swap_list` swaps a field itself if that's a lone list.
//
// test/javascript.sh guards both, by weighing a host around large sweeps.
pub const has_several<L: Lists>: Bool = L.list_count() > 1

// Returns the size that all of the lists have.
pub fn common_size<L: Lists>(lists: L) -> Size fails WrongSize {
  claim if succeeds { lists.has_size(result) }
  claim every size: Size {
    if lists.has_size(size) { succeeds }
  }

  size = lists.first_size() else return 0
  check_size(lists, size)
  size
}

// All lists come through here before they're registered or swept, so it also refuses a `where`.
pub fn check_size<L: Lists>(lists: L, expected: Size) fails WrongSize {
  claim succeeds == lists.has_size(expected)

  L.refuse_rules()
  if lists.find_wrong_size(expected) is some(wrong) { fail wrong }
}

// Whether `all` has the `size` entries of `first`, and then the `count` entries of `more`.
pub spec fn is_joined<L: Lists>(first: L, size: Int, more: L, count: Int, all: L) -> Bool {
  all.has_size(size + count)
    and (every at in 0..size { all.has_entry(at, first, at) })
    and every at in 0..count { all.has_entry(size + at, more, at) }
}

// Whether each entry went whole to `kept` or to `removed` as its mark says, next to the last one
// that went there, and they have nothing else.
pub spec fn is_swept<L: Lists>(lists: L, marks: Marks, kept: L, removed: L) -> Bool {
  kept.has_size(marks.size() - marks.holes)
    and removed.has_size(marks.holes)
    and every at in 0..marks.size() {
      if marks.is_hole(at) {
        removed.has_entry(marks.holes_before(at), lists, at)
      } else {
        kept.has_entry(marks.survivors_before(at), lists, at)
      }
    }
}

pub spec fn splits_each<L: Lists>(lists: L, marks: Marks, kept: L, removed: L) -> Bool {
  every number in 0..L.list_count() { splits_list(lists, number, marks, kept, removed) }
}

pub spec fn splits_list<L: Lists>(
  lists: L,
  number: Int,
  marks: Marks,
  kept: L,
  removed: L,
) -> Bool {
  lists.only_list(number).splits_into(marks, kept.only_list(number), removed.only_list(number))
}

// Whether `after` has `giver`'s list of this number, and `before`'s other lists.
pub spec fn has_taken<L: Lists>(before: L, giver: L, number: Int, after: L) -> Bool {
  every each in 0..L.list_count() {
    identical(
      after.only_list(each),
      if each == number { giver.only_list(each) } else { before.only_list(each) },
    )
  }
}
