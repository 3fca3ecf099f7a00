// Times trimming a pool of 1,000 entries after a wave of five million, all with handles.
import dense_pool { Pool, Share }

data Sparks { x: List<F32>, y: List<F32>, z: List<F32>, id: List<Int> }

const rounds = 21

fn add_with_handles(edit pool: Pool<Sparks>, count: Size) {
  floats = List.filled(count, F32(1))
  first = pool.append(Sparks { x: floats, y: floats, z: floats, id: List.filled(count, 0) })
  for at in first..pool.size() { _ = pool.handle_at(at) }
}

fn time_trim(edit pool: Pool<Sparks>) -> Duration {
  start = Clock.monotonic()
  pool.trim()
  Clock.monotonic() - start
}

fn main() {
  var pool = Pool(Sparks { x: [], y: [], z: [], id: [] }, Share.percent(25))
  add_with_handles(edit pool, 1000)
  var after_wave = List<Duration>(), again = List<Duration>()
  for _ in 0..rounds {
    for _ in 0..1000 { add_with_handles(edit pool, 5000) }
    pool.mark_where((_, at) => at >= 1000)
    _ = pool.sweep()
    after_wave.push(time_trim(edit pool))
    again.push(time_trim(edit pool))
  }

  Console.print("Median times of a trim, which leaves {pool.size()} entries")
  Console.print("after the wave: {after_wave.sorted()[rounds / 2]}")
  Console.print("once more: {again.sorted()[rounds / 2]}")
}
