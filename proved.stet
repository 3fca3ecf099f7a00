// The rules as a user would put them, across several calls. These use only the pool's public calls
// and the lists' own items, so they also check the definitions that the other claims are stated in.
import ./dense_pool {
  BadLink, Handle, LostIsPosition, NoSuchPosition, Pool, Share, TooManyHandles, WrongSize,
}

// It has nested lists, and an item for each way of squeezing one.
pub data Ships { name: List<Text>, position: (List<F32>, List<F64>), is_docked: List<Bool> }

// A handle finds its own entry, with all of its values, after more are added, marked and swept. It
// says "gone" just when that entry was marked.
pub fn follows_its_entry(
  take pool: Pool<Ships>,
  held: Size,
  take born: Ships,
  dead: Size,
) -> ProofOnly<Bool> fails TooManyHandles | WrongSize {
  require held < pool.size(), dead < pool.size()
  claim if succeeds { result }

  spec before = pool
  handle = pool.handle_at(held)
  pool.append(born)
  pool.mark(dead)
  _ = pool.sweep_if_due()
  proof_only(
    match pool.find(handle) {
      some(at) => not before.is_marked(held)
        and dead != held
        and is_same_ship(before.lists, held, pool.lists, at)
      none => before.is_marked(held) or dead == held
    }
  )
}

// A marked entry's handle is gone for good, whichever entry gets its position or its slot.
pub fn stays_gone(take pool: Pool<Ships>, held: Size, take born: Ships) -> Bool
    fails TooManyHandles | WrongSize {
  require held < pool.size()
  claim if succeeds { result }

  handle = pool.handle_at(held)
  pool.mark_handle(handle)
  _ = pool.sweep()
  pool.append(born)
  if pool.size() == 0 { return pool.find(handle) is none }
  _ = pool.handle_at(pool.size() - 1)
  pool.find(handle) is none and not pool.mark_handle(handle)
}

// A handle is gone in a pool that has another number, after entries there are marked, added and
// swept. It changes nothing there, and isn't equal to that pool's handle.
pub fn is_gone_elsewhere(
  take ours: Ships,
  our_number: Int,
  held: Size,
  take theirs: Ships,
  their_number: Int,
  take born: Ships,
  dead: Size,
  chosen: Size,
) -> ProofOnly<Bool> fails TooManyHandles | WrongSize {
  require our_number != their_number, held < ours.name.size, dead < theirs.name.size
  claim if succeeds { result }

  var pool = Pool.numbered(ours, Share.percent(10), our_number)
  var other = Pool.numbered(theirs, Share.percent(10), their_number)
  handle = pool.handle_at(held)
  other.mark_handle(other.handle_at(dead))
  other.append(born)
  _ = other.sweep_if_due()
  is_distinct = chosen >= other.size() or other.handle_at(chosen) != handle

  spec before = other
  is_gone = other.find(handle) is none and not other.mark_handle(handle)
  proof_only(is_gone and is_distinct and identical(other, before))
}

// A pool takes any lists of one size, and no others.
pub fn refuses_only_uneven_lists(take ships: Ships) -> Bool {
  claim result

  size = ships.name.size
  was_even = is_even(ships)
  pool = Pool(ships, Share.percent(10)) catch _ { return not was_even }
  was_even and pool.size() == size
}

// The first three laws would hold of a pool that refused every call. This one says that ordinary
// use is never refused.
pub fn is_never_refused(take ships: Ships, held: u32, take born: Ships)
    fails TooManyHandles | WrongSize {
  require held < ships.name.size, held < u32.max_value()
  claim if is_even(ships) and is_even(born) { succeeds }

  var pool = Pool(ships, Share.percent(10))
  handle = pool.handle_at(held)
  pool.append(born)
  pool.mark_handle(handle)
  _ = pool.sweep_if_due()
  _ = pool.sweep()
}

// `mark_where` can't claim this for itself, since the caller's test might crash or hang.
pub fn marks_without_crashing(edit pool: Pool<Ships>) -> Size {
  claim never panics
  claim terminates

  pool.mark_where((ships, at) => ships.is_docked.get(at) == true)
  pool.live_count()
}

// An entry and its outside items both end up where the report says, and lists of the right size are
// never refused.
pub fn outside_items_follow(
  take pool: Pool<Ships>,
  take outside: Ships,
  at: Size,
) -> ProofOnly<Bool> fails NoSuchPosition | WrongSize {
  require at < pool.size()
  claim if succeeds { result }
  claim if are_sized(old pool.lists, old pool.size()) and are_sized(old outside, old pool.size()) {
    succeeds
  }

  spec (before, was_outside) = (pool, outside)
  (removed, report) = pool.sweep_with_report()
  dropped = report.squeeze(edit outside)
  fate = report.fate(at)
  proof_only(
    match fate {
      :kept(to) => not before.is_marked(at)
        and is_same_ship(before.lists, at, pool.lists, to)
        and is_same_ship(was_outside, at, outside, to)
      :removed(place) => before.is_marked(at)
        and report.removed_positions().get(place) == at
        and is_same_ship(before.lists, at, removed, place)
        and is_same_ship(was_outside, at, dropped, place)
    }
  )
}

// A link leads to the same entry as before, or else that was marked, and the link is lost and
// listed.
pub fn link_follows(
  take pool: Pool<Ships>,
  take links: List<Int>,
  lost: Int,
  index: Size,
) -> ProofOnly<Bool> fails BadLink | LostIsPosition | WrongSize {
  require index < links.size
  claim if succeeds { result }

  spec (before, was) = (pool, links[index])
  (_, report) = pool.sweep_with_report()
  cut = report.relink(edit links, lost)

  proof_only(
    if was == lost {
      links[index] == lost and not cut.has(index)
    } else if before.is_marked(was) {
      links[index] == lost and cut.has(index)
    } else {
      links[index] != lost
        and is_same_ship(before.lists, was, pool.lists, links[index])
        and not cut.has(index)
    }
  )
}

// A handle comes back, with its own entry's place, just when that entry is removed. No other handle
// does if no other was taken, and none comes back twice.
pub fn only_my_handle_comes_back(
  take ships: Ships,
  held: Size,
  take born: Ships,
  dead: Size,
) -> ProofOnly<Bool> fails TooManyHandles | WrongSize {
  require held < ships.name.size, dead < ships.name.size
  claim if succeeds { result }

  var pool = Pool.numbered(ships, Share.percent(10), 1)
  handle = pool.handle_at(held)
  pool.append(born)
  pool.mark(dead)
  spec before = pool
  (removed, report) = pool.sweep_with_report()
  gone = report.dead_handles()
  prove every each in gone { each.handle == handle and each.place == gone[0].place }
  prove gone.size < 2 or gone[0].place < gone[1].place
  prove before.hole_of(handle) == if dead == held { some(held) } else { none }
  prove gone.size == Int(dead == held)
  proof_only(
    if dead == held {
      gone.size == 1
        and gone[0].handle == handle
        and is_same_ship(before.lists, held, removed, gone[0].place)
    } else {
      gone.is_empty()
    }
  )
}

// Trimming changes no entry, mark or count, and the handle that I took is still its entry's handle.
pub fn trimming_changes_nothing(take pool: Pool<Ships>, held: Size) -> ProofOnly<Bool>
    fails TooManyHandles {
  require held < pool.size()
  claim if succeeds { result }

  handle = pool.handle_at(held)
  spec before = pool
  pool.trim()
  spec trimmed = pool
  again = pool.handle_at(held)
  proof_only(
    identical(trimmed.lists, before.lists)
      and (trimmed.size(), trimmed.hole_count()) == (before.size(), before.hole_count())
      and (every at in 0..before.size() { trimmed.is_marked(at) == before.is_marked(at) })
      and trimmed.find(handle) == before.find(handle)
      and again == handle
  )
}

// A dead handle finds none of the entries that get handles when a trimmed pool grows again.
pub fn stays_gone_after_a_trim(
  take pool: Pool<Ships>,
  held: Size,
  take born: Ships,
  chosen: Size,
) -> Bool fails TooManyHandles | WrongSize {
  require held < pool.size()
  claim if succeeds { result }

  handle = pool.handle_at(held)
  pool.mark_handle(handle)
  _ = pool.sweep()
  pool.trim()
  pool.append(born)
  if chosen < pool.size() { _ = pool.handle_at(chosen) }
  pool.find(handle) is none
}

// Importers' claims can still call `recognizes` by its older name.
pub fn keeps_older_name(pool: Pool<Ships>, handle: Handle<Ships>) -> ProofOnly<Bool> {
  claim result

  proof_only(pool.has_given(handle) == pool.recognizes(handle))
}

fn is_even(ships: Ships) -> Bool {
  size = ships.name.size
  ships.position.0.size == size and ships.position.1.size == size and ships.is_docked.size == size
}

spec fn are_sized(ships: Ships, size: Int) -> Bool { is_even(ships) and ships.name.size == size }

spec fn is_same_ship(a: Ships, at: Int, b: Ships, to: Int) -> Bool {
  is_same(a.name, at, b.name, to)
    and is_same(a.position.0, at, b.position.0, to)
    and is_same(a.position.1, at, b.position.1, to)
    and is_same(a.is_docked, at, b.is_docked, to)
}

spec fn is_same<T: Exact>(a: [T], at: Int, b: [T], to: Int) -> Bool {
  0 <= at < a.size and 0 <= to < b.size and identical(a[at], b[to])
}
