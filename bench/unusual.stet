// Loads that are unlike the particles', to see that tuning for those doesn't slow others down.
import dense_pool { Handle, Pool, Share }
import random

data Things { id: List<Int>, size: List<F32>, name: List<Text> }

fn things(first_id: Int, count: Size) -> Things {
  Things {
    id: List.filled_by(count, n => first_id + n),
    size: List.filled(count, F32(1)),
    name: List.filled(count, "a name that's too long to fit inline"),
  }
}

// One entry comes and one goes in each step, and each step sweeps.
fn tiny() -> Int {
  var pool = Pool(things(0, 20), Share.percent(0)), total = 0
  for step in 0..1_000_000 {
    handle = pool.handle_at(pool.append(things(step, 1)))
    pool.mark(step * 7 % 20)
    total += pool.sweep().id.sum() + (pool.find(handle) else 0)
  }

  total
}

// A fifth of the entries die at random, or all but one in 50, and others take their place.
fn texts(dead_percent: Int) -> Int {
  var pool = Pool(things(0, 0), Share.percent(0)), rng = random.new(1), total = 0
  for step in 0..50 {
    pool.append(things(step, 200_000 - pool.size()))
    pool.mark_where((_, _) => rng.below(100) < dead_percent)
    total += pool.sweep().id.sum()
  }

  total
}

// One entry in 64 lives for ever and has a handle, and the rest die at once.
fn stragglers() -> Int {
  var pool = Pool<List<Int>>([], Share.percent(10)), held = List<Handle<List<Int>>>(), total = 0
  for _ in 0..1000 {
    first = pool.append(List.filled_by(6400, n => n % 64))
    for n in 0..6400 by 64 { held.push(pool.handle_at(first + n)) }
    pool.mark_where((ids, at) => ids[at] != 0)
    _ = pool.sweep_if_due()
    total += held.sum(handle => pool.find(handle) else 0)
  }

  total
}

// Handles are asked for, and looked up, at random in a pool that has been swept.
fn scattered_handles() -> Int {
  var pool = Pool(List.filled(1_000_000, u8(0)), Share.percent(0)), rng = random.new(1)
  _ = pool.handle_at(pool.size() - 1)
  pool.mark_where((_, _) => rng.below(2) == 0)
  _ = pool.sweep()
  held = List.filled_by(5_000_000, _ => pool.handle_at(rng.below(pool.size())))
  held.sum(handle => pool.find(handle) else 0)
}

fn time<E>(name: Str, load: fn() -> Int fails E) fails E {
  start = Clock.monotonic()
  Console.print("{name}: {load()}")
  Log.line("{name} took {(Clock.monotonic() - start).ms()} ms")
}

fn main() {
  time("tiny", tiny)
  time("some texts", () => texts(20))
  time("most texts", () => texts(98))
  time("stragglers", stragglers)
  time("scattered handles", scattered_handles)
}
