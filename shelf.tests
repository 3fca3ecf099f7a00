import random

// Returns the generations that come back from a trimmed shelf, in the order that they went on.
fn after_trim(generations: [Generation]) -> List<Generation> {
  var shelf = Shelf()
  for generation in generations { shelf.push(generation) }
  shelf.trim()
  expect shelf.worn == generations.count(each => each == last_generation)
  expect shelf.runs.size <= max(max_runs, 2 * shelf.worn + 1)
  back = generations.map(_ => shelf.pop()).reversed()
  expect shelf.is_empty() and shelf.worn == 0
  back
}

test "a shelf with few runs gives back just what it was given" (generations: List<Generation>) {
  some_twice = generations.first_items(max_runs).flat_map(each => List.filled(each % 2 + 1, each))
  expect after_trim(some_twice) == some_twice
}

test "joining runs lowers no generation, and wears out no slot" {
  var rng = random.new(1)
  lowest = each(1, last_generation - 2)
  before = List.filled_by(3000, _ => Generation(lowest + rng.below(3)))
  for at, generation in after_trim(before) {
    expect generation >= before[at]
    expect (generation == last_generation) == (before[at] == last_generation)
  }
}

test "a busy slot doesn't age its neighbors when runs are joined" {
  var before = List.filled_by(3000, at => Generation(1 + at % 3))
  busy = each(0, 1500, 2999)
  before[busy] = last_generation - 1
  for at, generation in after_trim(before) { expect at == busy or generation <= 3 }
}
