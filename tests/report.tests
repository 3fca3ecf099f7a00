// A sweep's report, as a user sees it.
import dense_pool { NoSuchPosition, Pool, Report, Share, WrongSize }

data Ships { name: List<Text>, escorts: List<Int> }

const quarter = Share.percent(25)

fn five_ships() -> Pool<Ships> {
  Pool(Ships { name: ["Gull", "Hawk", "Kite", "Tern", "Wren"], escorts: [-1, 0, 1, 2, 2] }, quarter)
}

fn fleet(count: Size) -> Ships {
  Ships { name: List.filled_by(count, n => "ship {n}"), escorts: List.filled(count, -1) }
}

fn without_hawk_and_tern() -> (Ships, Report<Ships>) {
  var pool = five_ships()
  pool.mark(3)
  pool.mark(1)
  pool.sweep_with_report()
}

test "a report says where each position went" {
  (removed, report) = without_hawk_and_tern()
  expect removed.name == ["Hawk", "Tern"]
  expect (report.size_before(), report.size_after()) == (5, 3)
  expect report.removed_positions() == [1, 3]
  expect List.filled_by(5, at => report.fate(at))
    == [:kept(0), :removed(0), :kept(1), :removed(1), :kept(2)]
}

test "a position that wasn't in the pool is refused" {
  (_, report) = without_hawk_and_tern()
  position = each(5, -1, 63, 64, Int.min_value(), Int.max_value())
  expected = NoSuchPosition { position, size: 5 }
  expect report.fate(position) fails expected
  expect "{expected}" == "there was no position {position} in a pool of 5 entries"
}

test "only a sweep gives a report, and each report stays true of its own sweep" {
  var pool = Pool(fleet(8), quarter)
  pool.mark(2)
  pool.mark(5)
  expect pool.sweep_if_due_with_report() is none

  pool.mark(7)
  (_, first) = pool.sweep_if_due_with_report() else panic("three holes in eight are too many")
  expect first.fate(6) == :kept(4)

  pool.append(fleet(3))
  pool.mark(0)
  (_, second) = pool.sweep_with_report()
  expect second.fate(4) == :kept(3) and first.fate(6) == :kept(4)

  (_, third) = pool.sweep_with_report()
  expect (third.size_before(), third.size_after()) == (7, 7)
    and third.removed_positions().is_empty()
  for at in 0..7 { expect third.fate(at) == :kept(at) }
}

test "both forms refuse a resized list as the plain ones do, whether or not a sweep is due" {
  var pool = five_ships()
  dead = each(0, 1, 2)
  pool.mark_where((_, at) => at < dead)
  pool.lists.escorts.pop()
  expected = WrongSize { list: "escorts", size: 4, expected: 5 }
  expect pool.sweep_with_report() fails expected
  expect pool.sweep_if_due_with_report() fails expected
  expect pool.hole_count() == dead and pool.lists.name == five_ships().lists.name
}
