// Handles that meet a pool that was made separately, or a copy of their own.
import dense_pool { DeadHandle, Handle, Pool }
import ./ships { Ships, five_ships, fleet, half, patrol, quarter, ships }

test "last level's handle doesn't find or mark one of this level's ships" {
  var pool = Pool(ships(["Gull", "Hawk"]), quarter)
  hawk = pool.handle_at(1)
  pool = Pool(ships(["Kite", "Tern"]), quarter)
  tern = pool.handle_at(1)
  expect pool.find(hawk) is none and not pool.mark_handle(hawk) and hawk != tern
  expect pool.find(tern) == 1 and pool.hole_count() == 0
}

data Level { pool: Pool<Ships>, held: List<Handle<Ships>> }

fn new_level() -> Level {
  var pool = Pool(fleet(200), quarter)
  held = List.filled_by(200, at => pool.handle_at(at))
  Level { pool, held }
}

fn Level.play(edit self) {
  @pool.mark_where((_, at) => at % 2 == 0)
  _ = @pool.sweep()
  first = @pool.append(fleet(100))
  for at in first..@pool.size() { @held.push(@pool.handle_at(at)) }
}

fn Level.finds_none_of(self, other: Level) -> Bool {
  other.held.all(handle => @pool.find(handle) is none)
}

test "pools that had the same lists and the same calls find none of each other's handles" {
  var one = new_level(), other = new_level()
  expect one.finds_none_of(other) and other.finds_none_of(one)

  one.play()
  other.play()
  expect one.held.size == 300 and other.held.size == 300
  expect one.finds_none_of(other) and other.finds_none_of(one)
  expect one.pool.find(one.held[199]) == 99 and other.pool.find(other.held[199]) == 99
}

test "numbered pools are told apart just when their numbers differ" {
  numbers = [0, 1, 2, -1, 1 << 32, Int.min_value(), Int.max_value()]
  (first, second) = (each(numbers), each(numbers))
  var one = Pool.numbered(ships(["Gull", "Hawk"]), quarter, first)
  var other = Pool.numbered(ships(["Gull", "Hawk"]), quarter, second)
  (mine, theirs) = (one.handle_at(0), other.handle_at(0))
  expected = if first == second { some(0) } else { none }
  expect one.find(mine) == 0 and other.find(theirs) == 0
  expect one.find(theirs) == expected and other.find(mine) == expected
  expect (mine == theirs) == (first == second)
}

test "a copy counts as the same pool, so a handle that was taken before it works in both" {
  var original = Pool(ships(["Gull", "Hawk", "Kite"]), quarter)
  kite = original.handle_at(2)
  var copied = copy original
  copied.mark(0)
  _ = copied.sweep()
  expect copied.find(kite) == 1 and original.find(kite) == 2
}

test "a handle from a longer copy finds nothing past this pool's end" {
  var pool = Pool(patrol(), half), longer = copy pool
  _ = pool.handle_at(0)
  expect pool.find(longer.handle_at(longer.append(patrol()))) is none
}

test "a handle that was taken before a copy is reported by both pools, and a later one by its own" {
  var original = Pool(five_ships(), quarter)
  hawk = original.handle_at(1)
  var copied = copy original
  tern = copied.handle_at(3)
  original.mark_where((_, _) => true)
  copied.mark_where((_, _) => true)
  expect original.sweep_with_report().1.dead_handles() == [DeadHandle { handle: hawk, place: 1 }]
  expect copied.sweep_with_report().1.dead_handles()
    == [DeadHandle { handle: hawk, place: 1 }, DeadHandle { handle: tern, place: 3 }]
}
