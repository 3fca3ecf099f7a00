// Trimming, as a user sees it.
import dense_pool { DeadHandle, Pool, WrongSize }
import sim
import ./ships { five_ships, quarter, ships }

test "trimming leaves the holes where they are, for the next sweep" {
  var pool = Pool(five_ships(), quarter)
  pool.mark(1)
  pool.mark(3)
  pool.trim()
  expect (pool.size(), pool.hole_count()) == (5, 2) and pool.is_marked(1) and pool.is_marked(3)
  expect pool.sweep_if_due() == ships(["Hawk", "Tern"])
  expect pool.lists == ships(["Gull", "Kite", "Wren"])
}

test "an empty pool can be trimmed twice, and then grows" {
  var pool = Pool(ships([]), quarter)
  pool.trim()
  pool.trim()
  expect pool.size() == 0
  expect pool.append(five_ships()) == 0 and pool.size() == 5
}

test "trimming accepts a list of the wrong size, and leaves it for a sweep to refuse" {
  var pool = Pool(five_ships(), quarter)
  pool.lists.fuel.push(6)
  pool.trim()
  expect pool.lists.fuel == [9, 9, 9, 9, 9, 6]
  expect pool.sweep_if_due() fails WrongSize { list: "fuel", size: 6, expected: 5 }
}

test "the last entry's handle outlasts a trim and an append" {
  var pool = Pool(List.filled_by(100_000, n => n), quarter)
  last = pool.handle_at(99_999)
  pool.mark_where((numbers, at) => numbers[at] % 1000 != 0 and at != 99_999)
  _ = pool.sweep()
  pool.trim()
  expect pool.size() == 101 and pool.find(last) == 100
  expect pool.append([7, 8, 9]) == 101 and pool.find(last) == 100
}

fn has_room(edit numbers: List<Int>) -> Bool { sim.bytes_allocated(() => numbers.push(0)) == 0 }

data Trails { place: (List<Int>, List<Int>), trail: List<List<Int>> }

test "a sweep keeps spare room, and trimming frees it in nested lists but not inside items" {
  numbers = List.filled(100, 0)
  var pool = Pool(Trails { place: (numbers, numbers), trail: numbers.map(n => [n]) }, quarter)
  pool.lists.trail[0].reserve(100)
  pool.mark_where((_, at) => at >= 50)
  _ = pool.sweep()
  trims = each(false, true)
  if trims { pool.trim() }
  expect has_room(edit pool.lists.place.0) == not trims
  expect has_room(edit pool.lists.place.1) == not trims
  expect has_room(edit pool.lists.trail[0])
}

test "a handle to a hole is still reported by the sweep that follows a trim" {
  var pool = Pool(List.filled(200, 0), quarter)
  pool.mark(199)
  hole = pool.handle_at(199)
  pool.trim()
  expect pool.find(hole) is none and pool.handle_at(199) == hole
  (_, report) = pool.sweep_with_report()
  expect report.dead_handles().map(dead => dead.handle) == [hole]
}

test "a report and a dead handle stay true after their pool is emptied, trimmed and filled again" {
  var pool = Pool(ships(["Gull", "Hawk", "Kite"]), quarter)
  hawk = pool.handle_at(1)
  pool.mark_where((_, _) => true)
  (_, report) = pool.sweep_with_report()
  pool.trim()
  pool.append(ships(["Tern", "Wren", "Skua"]))
  wren = pool.handle_at(1)
  expect report.dead_handles() == [DeadHandle { handle: hawk, place: 1 }]
  expect report.fate(2) == :removed(2)
  expect pool.find(hawk) is none and hawk != wren and pool.find(wren) == 1
}
