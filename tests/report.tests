// A sweep's report, as a user sees it.
import dense_pool { BadLink, Handle, LostIsPosition, NoSuchPosition, Pool, Report, WrongSize }
import ./ships { Ships, five_ships, fleet, quarter }

fn without_hawk_and_tern() -> (Ships, Report<Ships>) {
  var pool = Pool(five_ships(), quarter)
  pool.mark(3)
  pool.mark(1)
  pool.sweep_with_report()
}

test "a report says where each position went" {
  (removed, report) = without_hawk_and_tern()
  expect removed.name == ["Hawk", "Tern"]
  expect (report.size_before(), report.size_after()) == (5, 3)
  expect report.removed_positions() == [1, 3] and report.dead_handles().is_empty()
  expect List.filled_by(5, at => report.fate(at))
    == [:kept(0), :removed(0), :kept(1), :removed(1), :kept(2)]
}

test "a position that wasn't in the pool is refused" {
  (_, report) = without_hawk_and_tern()
  position = each(5, -1, 63, 64, Int.min_value(), Int.max_value())
  expected = NoSuchPosition { position, size: 5 }
  expect report.fate(position) fails expected
  expect "{expected}" == "there was no position {position} in a pool of 5 entries"
}

test "only a sweep gives a report, and each report stays true of its own sweep" {
  var pool = Pool(fleet(8), quarter)
  pool.mark(2)
  pool.mark(5)
  expect pool.sweep_if_due_with_report() is none

  pool.mark(7)
  (_, first) = pool.sweep_if_due_with_report() else panic("three holes in eight are too many")
  expect first.fate(6) == :kept(4)

  pool.append(fleet(3))
  pool.mark(0)
  (_, second) = pool.sweep_with_report()
  expect second.fate(4) == :kept(3) and first.fate(6) == :kept(4)

  (_, third) = pool.sweep_with_report()
  expect (third.size_before(), third.size_after()) == (7, 7)
    and third.removed_positions().is_empty()
  for at in 0..7 { expect third.fate(at) == :kept(at) }
}

type Color = red | green | blue | gray | pink
data Looks { color: List<Color>, weight: List<u16> }

fn five_looks() -> Looks {
  Looks { color: Color.all.list(), weight: [10, 20, 30, 40, 50] }
}

test "a report squeezes outside lists, and refuses them once they're too short" {
  (_, report) = without_hawk_and_tern()
  var looks = five_looks()
  expect report.squeeze(edit looks) == Looks { color: [:green, :gray], weight: [20, 40] }
  squeezed = Looks { color: [:red, :blue, :pink], weight: [10, 30, 50] }
  expect looks == squeezed
  expect report.squeeze(edit looks) fails WrongSize { list: "color", size: 3, expected: 5 }
  expect looks == squeezed
}

test "one outside list of the wrong size leaves them all as they were" {
  (_, report) = without_hawk_and_tern()
  size = each(4, 0, 6)
  before = Looks { ..five_looks(), weight: List.filled(size, u16(10)) }
  var looks = copy before
  expect report.squeeze(edit looks) fails WrongSize { list: "weight", size, expected: 5 }
  expect looks == before
}

test "links follow their entries, and those that are newly lost are listed" {
  (_, report) = without_hawk_and_tern()
  var links: List<Int> = [4, 1, -1, 0, 3, 4, 2]
  expect report.relink(edit links, -1) == [1, 4] and links == [2, -1, -1, 0, -1, 2, 1]

  lost: u32 = 4_294_967_295
  var narrow: List<u32> = [4, 1, lost, 0, 3, 4, 2]
  expect report.relink(edit narrow, lost) == [1, 4] and narrow == [2, lost, lost, 0, lost, 2, 1]

  var empty = List<Int>()
  expect report.relink(edit empty, -1).is_empty()
}

test "the first link that's neither lost nor a position is refused, and none is changed" {
  (_, report) = without_hawk_and_tern()
  var links: List<Int> = [4, 1, 5, -2]
  expect report.relink(edit links, -1) fails BadLink { index: 2, value: 5 }
  expect links == [4, 1, 5, -2]
  expect "{BadLink { index: 2, value: 5 }}"
    == "link 2 is 5, which is neither lost nor a position that was in the pool"
}

test "the lost value can be anything but a position from before the sweep" {
  (_, report) = without_hawk_and_tern()
  var links: List<Int> = [4, 1]
  expect report.relink(edit links, 4) fails LostIsPosition { lost: 4 }
  expect links == [4, 1]
  expect report.relink(edit links, 5) == [1] and links == [2, 5]
  expect "{LostIsPosition { lost: 4 }}"
    == "4 can't mean a lost link, since it was a position in the pool"
}

test "a bad lost value is refused ahead of a bad link, and even if there are no links" {
  (_, report) = without_hawk_and_tern()
  var links = List.filled(each(0, 1), 99)
  expect report.relink(edit links, 0) fails LostIsPosition { lost: 0 }
}

test "links and lost values can be at the ends of their type" {
  (_, report) = without_hawk_and_tern()
  lost = each(Int.min_value(), Int.max_value())
  var links: List<Int> = [lost, 3, 4]
  expect report.relink(edit links, ~lost) fails BadLink { index: 0, value: lost }
  expect report.relink(edit links, lost) == [1] and links == [lost, lost, 2]
}

test "an empty pool had no positions, so even 0 can mean lost" {
  var pool = Pool(fleet(0), quarter), links: List<u32> = [0, 0]
  (_, report) = pool.sweep_with_report()
  expect report.relink(edit links, 0).is_empty() and links == [0, 0]
  expect report.relink(edit links, 1) fails BadLink { index: 0, value: 0 }
}

data Convoy { name: List<Text>, escorts: List<Int> }

test "a report can rewrite one of its own pool's lists" {
  var pool = Pool(Convoy { name: five_ships().name, escorts: [-1, 0, 1, 2, 2] }, quarter)
  pool.mark(1)
  (removed, report) = pool.sweep_with_report()
  expect report.relink(edit pool.lists.escorts, -1) == [1]
  expect pool.lists.escorts == [-1, -1, 1, 1] and removed.escorts == [0]
}

fn sweep_for_dead(edit pool: Pool<Ships>) -> List<(Handle<Ships>, Int)> {
  (_, report) = pool.sweep_with_report()
  report.dead_handles().map(dead => (dead.handle, Int(dead.place)))
}

test "a report gives each handle that was taken to a removed entry, once, and no others" {
  var pool = Pool(five_ships(), quarter)
  (hawk, again, wren) = (pool.handle_at(1), pool.handle_at(1), pool.handle_at(4))
  for at in [0, 1, 3] { pool.mark(at) }
  tern = pool.handle_at(3)
  expect sweep_for_dead(edit pool) == [(hawk, 1), (tern, 2)] and again == hawk
  expect pool.find(wren) == 1

  pool.mark(0)
  pool.mark(1)
  expect sweep_for_dead(edit pool) == [(wren, 1)]

  pool.append(fleet(200))
  held = pool.handle_at(70)
  pool.mark_where((_, _) => true)
  expect sweep_for_dead(edit pool) == [(held, 70)]
}

test "handles that a plain sweep killed aren't reported, even when their slots are reused" {
  var pool = Pool(fleet(128), quarter)
  for at in 0..128 { pool.mark_handle(pool.handle_at(at)) }
  _ = pool.sweep()

  pool.append(fleet(128))
  held = pool.handle_at(100)
  pool.mark_where((_, _) => true)
  expect sweep_for_dead(edit pool) == [(held, 100)]
}
