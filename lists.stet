// Treats a caller's record of parallel lists as one thing. It goes through the record's fields, so
// a list can't be left out of a sweep by accident.
import type_parts { Refused }
import ./marks { Marks }
import ./mask { Mask }
import ./outcomes { WrongSize }
import ./squeeze { Item, is_copied, is_split }

pub trait Lists: Owned edits, builds {
  else "A pool holds a List, or a `data` record or tuple whose fields are all Lists or such records."

  // For claims: whether every list has this size.
  spec has_size(self, size: Int) -> Bool

  // For claims: whether every list has the item at `at` that `other`'s has at `other_at`.
  spec has_entry(self, at: Int, other: Self, other_at: Int) -> Bool

  // For claims: the list that has this number, in a record whose other lists are empty.
  spec only_list(self, number: Int) -> Self

  // For claims: whether each list is split as the marks say, or else is empty in all three.
  spec splits_into(self, marks: Marks, kept: Self, removed: Self) -> Bool

  // A lemma, which has to be a member to hold for any lists: splitting each list sweeps them all.
  spec joins_splits(self, marks: Marks, kept: Self, removed: Self) -> Bool
    claim result
    claim if @has_size(marks.size()) and splits_each(self, marks, kept, removed) {
      is_swept(self, marks, kept, removed)
    }

  // Returns the size of the first list, or none if there are no lists.
  internal first_size(self) -> Size?
    claim result is not none or @has_size(0)
    claim every size: Size {
      if @has_size(size) and result is some(first) { first == size }
    }

  // Returns the first list that doesn't have the expected size.
  internal find_wrong_size(self, expected: Size) -> WrongSize?
    claim (result is none) == @has_size(expected)
    claim if result is some(wrong) { wrong.expected == expected and wrong.size != expected }

  // Whether every list has this size or is empty.
  internal fits(self, size: Size) -> Bool uses nothing
    claim if @has_size(size) or @has_size(0) { result }

  // Moves all of `more`'s items to the ends of these lists.
  internal take_from(edit self, edit more: Self)
    claim every size: Size {
      every count: Size {
        if (old self).has_size(size) and (old more).has_size(count) {
          is_joined(old self, size, old more, count, self)
        }
      }
    }

  // Takes the marked entries out of every list that isn't empty, and returns them in lists of
  // their own.
  internal squeeze(edit self, mask: Mask) -> Self uses nothing
    require @fits(mask.size)
    claim splits_each(old self, mask.marks, self, result)

  // Frees every list's spare room.
  internal trim(edit self)
    claim identical(self, old self)

  // Returns the sum of the items' costs, for the lists that aren't empty.
  internal entry_cost(self) -> Size

  // These three let each list be taken out by itself, in a record whose other lists are empty.
  internal list_count() -> Size

  internal empty() -> Self
    claim result.has_size(0)

  // Swaps the list that has this number with `other`'s, or does nothing if there's no such list.
  internal swap_list(edit self, edit other: Self, number: Size)
    claim has_taken(old self, old other, number, self)
    claim has_taken(old other, old self, number, other)
    claim every size: Size {
      if (old self).fits(size) and (old other).fits(size) { @fits(size) and other.fits(size) }
    }
}

List<T: Item> is Lists {
  spec fn has_size(self, size: Int) -> Bool { @size == size }

  spec fn has_entry(self, at: Int, other: List<T>, other_at: Int) -> Bool {
    is_copied(other, other_at, self, at)
  }

  spec fn only_list(self, number: Int) -> List<T> {
    if number == 0 { self } else { [] }
  }

  spec fn splits_into(self, marks: Marks, kept: List<T>, removed: List<T>) -> Bool {
    if @is_empty() {
      kept.is_empty() and removed.is_empty()
    } else {
      is_split(self, marks, kept, removed)
    }
  }

  spec fn joins_splits(self, marks: Marks, kept: List<T>, removed: List<T>) -> Bool {
    prove @only_list(0).splits_into(marks, kept.only_list(0), removed.only_list(0))
      == @splits_into(marks, kept, removed)

    true
  }

  fn first_size(self) -> Size? { @size }

  fn find_wrong_size(self, expected: Size) -> WrongSize? {
    if @size == expected { none } else { WrongSize { list: "", size: @size, expected } }
  }

  fn fits(self, size: Size) -> Bool { @size == size or @is_empty() }

  fn take_from(edit self, edit more: List<T>) { @append(more.take()) }

  fn squeeze(edit self, mask: Mask) -> List<T> {
    if @is_empty() { [] } else { T.squeeze(edit self, mask) }
  }

  fn trim(edit self) { @shrink_to_fit() }

  fn entry_cost(self) -> Size {
    if @is_empty() { 0 } else { T.cost }
  }

  fn list_count() -> Size { 1 }

  fn empty() -> List<T> { [] }

  fn swap_list(edit self, edit other: List<T>, number: Size) {
    if number == 0 { swap(edit self, edit other) }
  }
}

every record of Lists is Lists {
  spec fn has_size(self, size: Int) -> Bool {
    for part in Self {
      if not self[part].has_size(size) { return false }
    }

    true
  }

  spec fn has_entry(self, at: Int, other: Self, other_at: Int) -> Bool {
    for part in Self {
      if not self[part].has_entry(at, other[part], other_at) { return false }
    }

    true
  }

  spec fn only_list(self, number: Int) -> Self {
    var only = self, first = 0
    for part<F> in Self {
      only[part] = self[part].only_list(number - first)
      first += F.list_count()
    }

    only
  }

  spec fn splits_into(self, marks: Marks, kept: Self, removed: Self) -> Bool {
    for part in Self {
      if not self[part].splits_into(marks, kept[part], removed[part]) { return false }
    }

    true
  }

  spec fn joins_splits(self, marks: Marks, kept: Self, removed: Self) -> Bool {
    claim if @has_size(marks.size()) and splits_each(self, marks, kept, removed) {
      is_swept(self, marks, kept, removed)
    }

    if not (@has_size(marks.size()) and splits_each(self, marks, kept, removed)) { return true }

    var first = 0
    for part<F> in Self {
      prove every number in 0..F.list_count() {
        splits_list(self[part], number, marks, kept[part], removed[part])
      } by {
        prove splits_list(self, first + number, marks, kept, removed)
      }

      prove self[part].joins_splits(marks, kept[part], removed[part])
      prove is_swept(self[part], marks, kept[part], removed[part])
      first += F.list_count()
    }

    true
  }

  fn first_size(self) -> Size? {
    for part in Self {
      if self[part].first_size() is some(size) { return size }
    }

    none
  }

  fn find_wrong_size(self, expected: Size) -> WrongSize? {
    _ = has_no_rules<Self>  // Lists' sizes are checked before they're registered or changed.
    for part in Self {
      if self[part].find_wrong_size(expected) is some(wrong) {
        field: Text = if part.name.is_empty() { "{part.index}" } else { part.name }
        list = if wrong.list.is_empty() { field } else { "{field}.{wrong.list}" }
        return WrongSize { ..wrong, list }
      }
    }

    none
  }

  fn fits(self, size: Size) -> Bool {
    for part in Self {
      if not self[part].fits(size) { return false }
    }

    true
  }

  fn take_from(edit self, edit more: Self) {
    for part in Self { self[part].take_from(edit more[part]) }
  }

  fn squeeze(edit self, mask: Mask) -> Self {
    Self { for part => self[part].squeeze(mask) } catch _ { panic("has_no_rules refuses rules") }
  }

  fn trim(edit self) {
    for part in Self { self[part].trim() }
  }

  fn entry_cost(self) -> Size {
    var cost: Size = 0
    for part in Self { cost += self[part].entry_cost() }
    cost
  }

  fn list_count() -> Size {
    var count: Size = 0
    for _<F> in Self { count += F.list_count() }
    count
  }

  fn empty() -> Self {
    Self { for _<F> => F.empty() } catch _ { panic("has_no_rules refuses rules") }
  }

  fn swap_list(edit self, edit other: Self, number: Size) {
    var first = 0
    for part<F> in Self {
      // A list is swapped here, and not by a call. In JavaScript, a call that replaces its `edit`
      // arguments hands them back through globals, which would keep the list from being freed.
      if F.list_count() == 1 {
        if number == first { swap(edit self[part], edit other[part]) }
      } else if number >= first {
        self[part].swap_list(edit other[part], number - first)
      }

      first += F.list_count()
    }
  }
}

// The lists change one at a time, so a rule such as `where x.size == y.size` would panic partway
// through an append or a sweep. Naming this constant turns that into an error when the program is
// built.
const has_no_rules<R: record of Lists>: Bool = refuse_rules<R>()

fn refuse_rules<R: record of Lists>() -> Bool fails Refused {
  if R.facts.rules.is_empty() { return true }
  fail Refused {
    message: "{R.facts.name} can't have a `where` in a pool. The pool keeps the lists the same size, and a rule about one item can go on that item's type.",
  }
}

// Returns the size that all of the lists have.
pub fn common_size<L: Lists>(lists: L) -> Size fails WrongSize {
  claim if succeeds { lists.has_size(result) }
  claim every size: Size {
    if lists.has_size(size) { succeeds }
  }

  size = lists.first_size() else return 0
  check_size(lists, size)
  size
}

pub fn check_size<L: Lists>(lists: L, expected: Size) fails WrongSize {
  claim succeeds == lists.has_size(expected)

  if lists.find_wrong_size(expected) is some(wrong) { fail wrong }
}

// Whether `all` has the `size` entries of `first`, and then the `count` entries of `more`.
pub spec fn is_joined<L: Lists>(first: L, size: Int, more: L, count: Int, all: L) -> Bool {
  all.has_size(size + count)
    and (every at in 0..size { all.has_entry(at, first, at) })
    and every at in 0..count { all.has_entry(size + at, more, at) }
}

// Whether each entry went whole to `kept` or to `removed` as its mark says, next to the last one
// that went there, and they have nothing else.
pub spec fn is_swept<L: Lists>(lists: L, marks: Marks, kept: L, removed: L) -> Bool {
  kept.has_size(marks.size() - marks.holes)
    and removed.has_size(marks.holes)
    and every at in 0..marks.size() {
      if marks.is_hole(at) {
        removed.has_entry(marks.holes_before(at), lists, at)
      } else {
        kept.has_entry(marks.survivors_before(at), lists, at)
      }
    }
}

pub spec fn splits_each<L: Lists>(lists: L, marks: Marks, kept: L, removed: L) -> Bool {
  every number in 0..L.list_count() { splits_list(lists, number, marks, kept, removed) }
}

pub spec fn splits_list<L: Lists>(
  lists: L,
  number: Int,
  marks: Marks,
  kept: L,
  removed: L,
) -> Bool {
  lists.only_list(number).splits_into(marks, kept.only_list(number), removed.only_list(number))
}

// Whether `after` has `giver`'s list of this number, and `before`'s other lists.
pub spec fn has_taken<L: Lists>(before: L, giver: L, number: Int, after: L) -> Bool {
  every each in 0..L.list_count() {
    identical(
      after.only_list(each),
      if each == number { giver.only_list(each) } else { before.only_list(each) },
    )
  }
}
