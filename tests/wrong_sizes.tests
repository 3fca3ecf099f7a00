// Lists that have the wrong size, which a pool has to notice and refuse.
import dense_pool { Pool, Share, WrongSize }
import ./ships { Patrol, five_ships, half, patrol, quarter, ships }

test "lists of different sizes can't be registered, and the failure names the list" {
  var lists = patrol()
  lists.position.y.pop()
  expect Pool(lists, half) fails WrongSize { list: "position.y", size: 3, expected: 4 }
  expect Pool<(List<Int>, List<Int>)>(([], [1]), half) fails WrongSize {
    list: "1",
    size: 1,
    expected: 0,
  }

  expect "{WrongSize { list: "age", size: 1, expected: 2 }}"
    == "the list age has 1 item, and should have 2"
}

test "an append changes nothing if its lists or the pool's differ in size" {
  var pool = Pool(patrol(), half)
  fresh = copy pool
  expect pool.append(Patrol { ..patrol(), fuel: [] }) fails WrongSize {
    list: "fuel",
    size: 0,
    expected: 4,
  }

  expect pool == fresh

  pool.lists.name.pop()
  before = copy pool
  expect pool.append(patrol()) fails WrongSize { list: "name", size: 3, expected: 4 }
  expect pool == before
}

test "a sweep changes nothing if a list was resized, and works once that's put right" {
  var pool = Pool(patrol(), half)
  pool.mark(1)
  pool.lists.fuel.push(50)
  before = copy pool
  expect pool.sweep() fails WrongSize { list: "fuel", size: 5, expected: 4 }
  expect pool == before
  pool.lists.fuel.pop()
  expect pool.sweep().name == ["Hawk"]
}

// The claims say when the two calls fail, but not with what.
test "sweep_if_due refuses what sweep would, with the same error, whether or not it's due" {
  var pool = Pool(patrol(), half)
  dead = each(0, 2, 3)
  pool.mark_where((_, at) => at < dead)
  pool.lists.name = List.filled(each(0, 3, 4, 5), "Skua")
  pool.lists.position.y = List.filled(each(0, 3, 4, 5), F32(0))
  pool.lists.fuel = List.filled(each(0, 3, 4, 5), u8(0))
  var before = copy pool
  _ = pool.sweep_if_due() catch wrong {
    expect pool == before
    expect before.sweep() fails wrong
    return
  }

  expect before.sweep() succeeds
}

test "sweep_if_due tells me of a ship that I pushed onto an empty pool's lists" {
  var pool = Pool(ships([]), quarter)
  pool.lists.name.push("Gull")
  pool.lists.fuel.push(0)
  expect pool.sweep_if_due() fails WrongSize { list: "name", size: 1, expected: 0 }

  pool.lists.name.pop()
  pool.lists.fuel.pop()
  expect pool.sweep_if_due() is none
}

test "sweep_if_due tells me of a short list when no sweep is due, and changes nothing" {
  var pool = Pool(ships(["Gull", "Hawk", "Kite"]), Share.percent(100))
  pool.mark(0)
  fuel = pool.lists.fuel.pop() else panic("there are three ships")
  expect pool.sweep_if_due() fails WrongSize { list: "fuel", size: 2, expected: 3 }
  expect pool.hole_count() == 1 and pool.lists.name == ["Gull", "Hawk", "Kite"]

  pool.lists.fuel.push(fuel)
  expect pool.sweep_if_due() is none
}

test "the sweeps that give a report refuse a resized list too, whether or not one is due" {
  var pool = Pool(five_ships(), quarter)
  dead = each(0, 1, 2)
  pool.mark_where((_, at) => at < dead)
  pool.lists.fuel.pop()
  expected = WrongSize { list: "fuel", size: 4, expected: 5 }
  expect pool.sweep_with_report() fails expected
  expect pool.sweep_if_due_with_report() fails expected
  expect pool.hole_count() == dead and pool.lists.name == five_ships().name
}

test "a pool that's a single list has no name to give for it" {
  var pool = Pool<List<Text>>(["Gull", "Hawk"], quarter)
  pool.lists.push("Kite")
  expected = WrongSize { list: "", size: 3, expected: 2 }
  expect pool.sweep_if_due() fails expected
  expect "{expected}" == "the list has 3 items, and should have 2"
}
