// Mistakes that a caller can make, and that a pool has to notice.
import bytes
import dense_pool { Handle, Pool, Share, WrongSize }
import ./ships { Ships, fleet, quarter, ships }

test "last level's handle doesn't find or mark one of this level's ships" {
  var pool = Pool(ships(["Gull", "Hawk"]), quarter)
  hawk = pool.handle_at(1)
  pool = Pool(ships(["Kite", "Tern"]), quarter)
  tern = pool.handle_at(1)
  expect pool.find(hawk) is none and not pool.mark_handle(hawk) and hawk != tern
  expect pool.find(tern) == 1 and pool.hole_count() == 0
}

data Level { pool: Pool<Ships>, held: List<Handle<Ships>> }

fn new_level() -> Level {
  var pool = Pool(fleet(200), quarter)
  held = List.filled_by(200, at => pool.handle_at(at))
  Level { pool, held }
}

fn Level.play(edit self) {
  @pool.mark_where((_, at) => at % 2 == 0)
  _ = @pool.sweep()
  first = @pool.append(fleet(100))
  for at in first..@pool.size() { @held.push(@pool.handle_at(at)) }
}

fn Level.finds_none_of(self, other: Level) -> Bool {
  other.held.all(handle => @pool.find(handle) is none)
}

test "pools that had the same lists and the same calls find none of each other's handles" {
  var one = new_level(), other = new_level()
  expect one.finds_none_of(other) and other.finds_none_of(one)

  one.play()
  other.play()
  expect one.held.size == 300 and other.held.size == 300
  expect one.finds_none_of(other) and other.finds_none_of(one)
  expect one.pool.find(one.held[199]) == 99 and other.pool.find(other.held[199]) == 99
}

test "a copy counts as the same pool, so a handle that was taken before it works in both" {
  var original = Pool(ships(["Gull", "Hawk", "Kite"]), quarter)
  kite = original.handle_at(2)
  var copied = copy original
  copied.mark(0)
  _ = copied.sweep()
  expect copied.find(kite) == 1 and original.find(kite) == 2
}

test "numbered pools are told apart just when their numbers differ" {
  numbers = [0, 1, 2, -1, 1 << 32, Int.min_value(), Int.max_value()]
  (first, second) = (each(numbers), each(numbers))
  var one = Pool.numbered(ships(["Gull", "Hawk"]), quarter, first)
  var other = Pool.numbered(ships(["Gull", "Hawk"]), quarter, second)
  (mine, theirs) = (one.handle_at(0), other.handle_at(0))
  expected = if first == second { some(0) } else { none }
  expect one.find(mine) == 0 and other.find(theirs) == 0
  expect one.find(theirs) == expected and other.find(mine) == expected
  expect (mine == theirs) == (first == second)
}

test "a handle takes at most 16 bytes" {
  var pool = Pool(fleet(1), quarter)
  limit = bytes.memory_size(List.filled(1000, [u8(0); 16])) else panic("bytes can be measured")
  expect bytes.memory_size(List.filled(1000, pool.handle_at(0))) is some(size) and size <= limit
}

test "sweep_if_due tells me of a ship that I pushed onto an empty pool's lists" {
  var pool = Pool(ships([]), quarter)
  pool.lists.name.push("Gull")
  pool.lists.fuel.push(0)
  expect pool.sweep_if_due() fails WrongSize { list: "name", size: 1, expected: 0 }

  pool.lists.name.pop()
  pool.lists.fuel.pop()
  expect pool.sweep_if_due() is none
}

test "sweep_if_due tells me of a short list when no sweep is due, and changes nothing" {
  var pool = Pool(ships(["Gull", "Hawk", "Kite"]), Share.percent(100))
  pool.mark(0)
  fuel = pool.lists.fuel.pop() else panic("there are three ships")
  expect pool.sweep_if_due() fails WrongSize { list: "fuel", size: 2, expected: 3 }
  expect pool.hole_count() == 1 and pool.lists.name == ["Gull", "Hawk", "Kite"]

  pool.lists.fuel.push(fuel)
  expect pool.sweep_if_due() is none
}

test "a pool that's a single list has no name to give for it" {
  var pool = Pool<List<Text>>(["Gull", "Hawk"], quarter)
  pool.lists.push("Kite")
  expected = WrongSize { list: "", size: 3, expected: 2 }
  expect pool.sweep_if_due() fails expected
  expect "{expected}" == "the list has 3 items, and should have 2"
}
