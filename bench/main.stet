// Times a sweep of five lists against the plain way to do the same job, which is a `retain` on
// each list that also saves what it drops.
import dense_pool { Pool, Share }
import random
import ./common { Particles, particles, print_row }

const rounds = 21
const column_width = 14

fn plain_squeeze<T: Plain>(edit items: List<T>, is_dead: [Bool]) -> List<T> {
  var removed = List<T>(), next = 0
  items.retain(item => {
    is_live = not is_dead[next]
    next += 1
    if not is_live { removed.push(item) }
    is_live
  })

  removed
}

fn plain_sweep(edit lists: Particles, is_dead: [Bool]) -> Particles {
  Particles {
    x: plain_squeeze(edit lists.x, is_dead),
    y: plain_squeeze(edit lists.y, is_dead),
    age: plain_squeeze(edit lists.age, is_dead),
    color: plain_squeeze(edit lists.color, is_dead),
    id: plain_squeeze(edit lists.id, is_dead),
  }
}

// Returns the median time of `time_once`, which gets new holes each round, so that the processor
// can't learn where they are.
fn median_micros<E>(size: Size, percent: Int, time_once: fn([Bool]) -> Duration fails E) -> Int
    fails E {
  var rng = random.new(1), times = List<Int>()
  for _ in 0..rounds {
    times.push(time_once(List.filled_by(size, _ => rng.below(100) < percent)).micros())
  }

  times.sorted()[rounds / 2]
}

fn time_plain(is_dead: [Bool]) -> Duration {
  var lists = particles(is_dead.size)
  start = Clock.monotonic()
  removed = plain_sweep(edit lists, is_dead)
  elapsed = Clock.monotonic() - start
  check(lists, removed, is_dead)
  elapsed
}

fn time_pool(is_dead: [Bool], has_handle: fn(Int) -> Bool) -> Duration {
  var pool = Pool(particles(is_dead.size), Share.percent(0))
  for position in 0..pool.size() {
    if has_handle(position) { _ = pool.handle_at(position) }
  }

  start = Clock.monotonic()
  pool.mark_where((_, position) => is_dead[position])
  removed = pool.sweep()
  elapsed = Clock.monotonic() - start
  check(pool.lists, removed, is_dead)
  elapsed
}

// Reading the answers also stops the compiler from dropping the work.
fn check(kept: Particles, removed: Particles, is_dead: [Bool]) {
  var expected = particles(is_dead.size)
  if plain_sweep(edit expected, is_dead) != removed or expected != kept { panic("a wrong answer") }
}

fn main() {
  Console.print("Microseconds to mark and sweep five lists, of 19 bytes an entry in all")
  print_row(["entries", "dead", "plain", "pool", "1% handles", "all handles"], column_width)
  for size in [10_000, 100_000, 1_000_000] {
    for percent in [1, 10, 50] {
      times = [
        median_micros(size, percent, time_plain),
        median_micros(size, percent, is_dead => time_pool(is_dead, _ => false)),
        median_micros(size, percent, is_dead => time_pool(is_dead, at => at % 100 == 0)),
        median_micros(size, percent, is_dead => time_pool(is_dead, _ => true)),
      ]

      print_row(
        [size.with_commas(), "{percent}%"].list() + times.map(time => time.with_commas()),
        column_width,
      )
    }
  }
}
