import bytes
import ./tests/ships { Axes, Patrol, fleet, half, patrol, quarter }

test "a sweep takes the marked entries out of every list, and returns them in order" {
  var pool = Pool(patrol(), half)
  expect pool.mark(2) and pool.mark(0) and not pool.mark(2)
  expect pool.is_marked(0) and not pool.is_marked(1) and pool.lists == patrol()
  expect (pool.size(), pool.hole_count(), pool.live_count()) == (4, 2, 2)
  expect pool.sweep() == Patrol {
    name: ["Gull", "Kite"],
    position: Axes { x: [1.0, 3.0], y: [5.0, 7.0] },
    fuel: [10, 30],
  }

  expect pool.lists == Patrol {
    name: ["Hawk", "Tern"],
    position: Axes { x: [2.0, 4.0], y: [6.0, 8.0] },
    fuel: [20, 40],
  }

  expect (pool.size(), pool.hole_count(), pool.live_count()) == (2, 0, 2)
}

test "a sweep with no holes removes nothing" {
  var pool = Pool(patrol(), half)
  expect pool.sweep() == Patrol { name: [], position: Axes { x: [], y: [] }, fuel: [] }
  expect pool.lists == patrol()
}

test "a pool can hold one list, or a tuple of lists" {
  var single = Pool<List<Int>>([7, 8], half)
  var pair = Pool<(List<Int>, List<Bool>)>(([7, 8], [true, false]), half)
  single.mark(0)
  pair.mark(0)
  expect single.sweep() == [7] and single.lists == [8]
  expect pair.sweep() == ([7], [true]) and pair.lists == ([8], [false])
}

test "appended entries go after the others, holes included" {
  var pool = Pool(patrol(), half)
  pool.mark(3)
  expect pool.append(patrol()) == 4
  expect (pool.size(), pool.hole_count()) == (8, 1)
  expect pool.sweep().name == ["Tern"]
  expect pool.lists.fuel == [10, 20, 30, 10, 20, 30, 40]
}

test "mark_where can read several lists, and counts only the new holes" {
  var pool = Pool(patrol(), half)
  pool.mark(0)
  expect pool.mark_where((lists, at) => lists.fuel[at] < 15 or lists.position.x[at] > 3.5) == 1
  expect pool.sweep().name == ["Gull", "Tern"]
}

test "an automatic sweep waits until the holes exceed the share" {
  var pool = Pool(patrol(), half)
  for position in 0..2 {
    pool.mark(position)
    expect pool.sweep_if_due() is none and pool.lists == patrol()
  }

  pool.mark(3)
  expect pool.sweep_if_due() is some(removed) and removed.name == ["Gull", "Hawk", "Tern"]
  expect pool.lists.name == ["Kite"] and pool.sweep_if_due() is none
}

test "new entries dilute the holes, and the share can be changed" {
  var pool = Pool(patrol(), half)
  pool.mark_where((_, position) => position < 3)
  pool.append(patrol())
  expect pool.sweep_if_due() is none
  pool.max_holes = Share(1, 3)
  expect pool.sweep_if_due() is not none
}

test "a pool that's all holes doesn't exceed a share of 100%, but exceeds one of 99%" {
  var pool = Pool<List<Text>>(["Gull", "Hawk"], Share.percent(100))
  pool.mark_where((_, _) => true)
  expect pool.append([]) == 2
  expect pool.sweep_if_due() is none
  expect (pool.hole_count(), pool.live_count()) == (2, 0)

  pool.max_holes = Share.percent(99)
  expect pool.sweep_if_due() is some(removed) and removed == ["Gull", "Hawk"]
  expect pool.size() == 0
}

test "a handle follows its entry, and reports it gone once it's marked" {
  var pool = Pool(patrol(), half)
  (gull, kite) = (pool.handle_at(0), pool.handle_at(2))
  expect pool.mark_handle(gull) and not pool.mark_handle(gull)
  expect pool.find(gull) is none and pool.find(kite) == 2
  expect pool.sweep().name == ["Gull"]
  expect pool.find(gull) is none and pool.find(kite) == 1 and pool.handle_at(1) == kite
}

test "a handle doesn't find the entry that takes its position and its slot" {
  var pool = Pool(patrol(), half)
  gull = pool.handle_at(0)
  pool.mark(0)
  _ = pool.sweep()
  hawk = pool.handle_at(0)
  expect pool.find(gull) is none and not pool.mark_handle(gull)
  expect pool.find(hawk) == 0 and pool.hole_count() == 0
}

test "a handle to a hole reports it gone" {
  var pool = Pool(patrol(), half)
  pool.mark(1)
  hawk = pool.handle_at(1)
  expect pool.find(hawk) is none
  _ = pool.sweep()
  expect pool.find(hawk) is none
}

test "a handle takes at most 16 bytes" {
  var pool = Pool(fleet(1), quarter)
  limit = bytes.memory_size(List.filled(1000, [u8(0); 16])) else panic("bytes can be measured")
  expect bytes.memory_size(List.filled(1000, pool.handle_at(0))) is some(size) and size <= limit
}

data Chasers { target: List<Handle<Chasers>?> }

test "entries can hold handles to each other" {
  var pool = Pool(Chasers { target: [none, none, none] }, half)
  pool.lists.target[1] = pool.handle_at(2)
  pool.mark(0)
  _ = pool.sweep()
  expect pool.lists.target[0] is some(target) and pool.find(target) == 1
}

// The claims on mark_where don't cover a test that changes something, such as a random generator.
test "mark_where asks about each entry once, in order, and marks by those answers" {
  size = each(0, 1, 63, 64, 65, 200)
  var pool = Pool(List.filled(size, 0), half), asked = List<Int>()
  count = pool.mark_where((_, position) => {
    asked.push(position)
    asked.size % 3 == 0
  })

  expect asked == List.filled_by(size, at => at) and count == size / 3
  expect asked.all(at => pool.is_marked(at) == (at % 3 == 2))
}

// The real limit takes billions of entries to reach.
fn pool_of_two_blocks() -> Pool<List<Int>> {
  Pool { ..Pool(List.filled_by(300, id => id), half), handles: HandleTable(max_slots: 2) }
}

test "a handle that the table has no room for is refused, and that changes nothing" {
  var pool = pool_of_two_blocks()
  first = pool.handle_at(each(0, 63, 64, 127))
  before = copy pool
  expect pool.handle_at(each(128, 299)) fails TooManyHandles {}
  expect pool == before and pool.find(first) is not none
  expect pool.find(pool.handle_at(127)) == 127
}

test "a full table has room again once a sweep empties a block" {
  var pool = pool_of_two_blocks()
  (first, last) = (pool.handle_at(0), pool.handle_at(127))
  pool.mark_where((ids, at) => ids[at] < 63)
  _ = pool.sweep()
  expect pool.handle_at(65) fails TooManyHandles {}

  pool.mark(0)
  _ = pool.sweep()
  expect pool.find(pool.handle_at(127)) == 127
    and pool.find(last) == 63
    and pool.find(first) is none
  expect pool.handle_at(128) fails TooManyHandles {}
}
