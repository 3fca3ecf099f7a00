// Waves of five million entries. test/memory.sh measures what the pools here hold.
import dense_pool { Handle, Pool, Share }

data Sparks { x: List<F32>, y: List<F32>, z: List<F32>, id: List<Int> }

const wave_size = 5_000_000
const batch_size = 5000

fn sparks(first_id: Int, count: Size) -> Sparks {
  floats = List.filled(count, F32(1))
  Sparks { x: floats, y: floats, z: floats, id: List.filled_by(count, n => first_id + n) }
}

fn pool_of(size: Size) -> Pool<Sparks> { Pool.numbered(sparks(0, size), Share.percent(25), 1) }

fn add_with_handles(edit pool: Pool<Sparks>, batches: Size) {
  for _ in 0..batches {
    first = pool.append(sparks(pool.size(), batch_size))
    for at in first..pool.size() { _ = pool.handle_at(at) }
  }
}

fn sweep_out(edit pool: Pool<Sparks>, first: Int, end: Int) {
  pool.mark_where((_, at) => first <= at < end)
  _ = pool.sweep()
}

type Wave =
  | plain
  | ragged  // Some of it dies as it grows, so its slots aren't all used equally often.
  | last_remains
  | last_dies_later  // It's trimmed while the last one remains.

fn pass_wave(edit pool: Pool<Sparks>, wave: Wave) {
  size = pool.size()
  for _ in 0..4 {
    add_with_handles(edit pool, wave_size / batch_size / 4)
    if wave is :ragged {
      pool.mark_where((_, at) => at >= size and at / 128 % 3 == 0)
      _ = pool.sweep()
    }
  }

  if wave is :last_remains | :last_dies_later { sweep_out(edit pool, size, pool.size() - 1) }
  if wave is :last_dies_later { pool.trim() }
  if wave is not :last_remains { sweep_out(edit pool, size, pool.size()) }
}

test "the first entries and their handles outlast a wave and a trim" {
  var pool = pool_of(1000)
  held = List.filled_by(1000, at => pool.handle_at(at))
  pass_wave(edit pool, :plain)
  pool.trim()
  expect pool.size() == 1000 and pool.lists == sparks(0, 1000)
  for id, handle in held { expect pool.find(handle) == id }
}

test "entries that had no handles before a wave can have them after a trim" {
  var pool = pool_of(1000)
  pass_wave(edit pool, :plain)
  pool.trim()
  expect pool.find(pool.handle_at(999)) == 999
}

type Stage = before | swept | trimmed

// `stet eval --cost` gives the most heap that this holds. With enough ballast, that's at the end,
// when it holds only the ballast and the pool.
fn weigh(size: Size, handles: Size, wave: Wave, stage: Stage, ballast: Size) -> Int {
  var pool = pool_of(size)
  for at in 0..handles { _ = pool.handle_at(at) }
  if stage is not :before { pass_wave(edit pool, wave) }
  if stage is :trimmed { pool.trim() }
  List.filled(ballast, u8(0)).size + pool.size()
}

type Visit = no_wave | bare_wave | held_wave  // A held wave has a handle to each entry.

// Ten entries come at each step, with handles, and die 100 steps later. Their ids count from 0. A
// wave comes at step 200, and dies at step 203. `keep` is given the handles that come ten at a
// step.
fn play(steps: Size, trim_every: Size, visit: Visit, keep: fn(Handle<Sparks>)) -> Pool<Sparks> {
  var pool = pool_of(0)
  for step in 1..=steps {
    first = pool.append(sparks((step - 1) * 10, 10))
    for at in first..pool.size() { keep(pool.handle_at(at)) }
    if step == 200 and visit is not :no_wave {
      start = pool.append(sparks(-wave_size, wave_size))
      if visit is :held_wave {
        for at in start..pool.size() { _ = pool.handle_at(at) }
      }
    }

    pool.mark_where((lists, at) => {
      if lists.id[at] < 0 { step == 203 } else { lists.id[at] < (step - 100) * 10 }
    })

    _ = pool.sweep_if_due()
    if step % trim_every == 0 { pool.trim() }
  }

  pool
}

test "in a game with a wave and trims, only the last 100 steps' handles find entries" {
  var held = List<Handle<Sparks>>()
  pool = play(6000, 600, each(:bare_wave, :held_wave), handle => held.push(handle))
  expect held.size == 60_000
  for id, handle in held {
    expect pool.find(handle).map(at => pool.lists.id[at])
      == if id < 59_000 { none } else { some(id) }
  }
}

// Like `weigh`, for the pool that a game ends with.
fn weigh_game(steps: Size, trim_every: Size, visit: Visit, ballast: Size) -> Int {
  pool = play(steps, trim_every, visit, _ => {})
  List.filled(ballast, u8(0)).size + pool.size()
}
