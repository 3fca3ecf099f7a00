// Times a report, and each use of it, in a pool of a million entries in five lists.
import dense_pool { Pool, Share }
import random
import ./common { Particles, particles, print_row }

type Job = sweep | with_report | squeeze | near_links | random_links | random_u32s | fates

const size = 1_000_000
const rounds = 21
const column_width = 13

// An earlier sweep has left gaps in the blocks of handles, as it would have in a game.
fn marked_pool(percent: Int, handles: Size, edit rng: random.Rng) -> Pool<Particles> {
  var pool = Pool(particles(size), Share.percent(0))
  pool.append(particles(size))
  for n in 0..2 * handles { _ = pool.handle_at(n * size / handles) }
  pool.mark_where((_, at) => at % 4 is 1 | 2)
  _ = pool.sweep()
  pool.mark_where((_, _) => rng.below(100) < percent)
  pool
}

// The sum of the answers stops the compiler from dropping the work.
data Times { micros: List<List<Int>> = Job.all.map(_ => []), answers: Int = 0 }

fn Times.time<R, E>(edit self, job: Job, work: fn() -> R fails E) -> R fails E {
  start = Clock.monotonic()
  answer = work()
  @micros[Int(job)].push((Clock.monotonic() - start).micros())
  answer
}

fn Times.run_round(edit self, percent: Int, handles: Size, edit rng: random.Rng) {
  var plain = marked_pool(percent, handles, edit rng)
  @answers += @time(:sweep, () => plain.sweep()).id.sum()

  var pool = marked_pool(percent, handles, edit rng)
  (removed, report) = @time(:with_report, () => pool.sweep_with_report())
  @answers += removed.id.sum() + report.dead_handles().sum(dead => dead.place)

  var outside = particles(size)
  @answers += @time(:squeeze, () => report.squeeze(edit outside)).id.sum()

  var near = List.filled_by(size, at => at)
  @answers += @time(:near_links, () => report.relink(edit near, -1)).sum() + near.sum()

  var far = List.filled_by(size, _ => Int(rng.below(size))), narrow = far.map(link => u32(link))
  @answers += @time(:fates, () => far.count(link => report.fate(link) is :kept(0..=499_999)))
  @answers += @time(:random_links, () => report.relink(edit far, -1)).sum() + far.sum()
  @answers += @time(:random_u32s, () => report.relink(edit narrow, u32.max_value())).sum()
  @answers += narrow.sum(link => Int(link))
}

fn main() {
  Console.print("Median microseconds in a pool of a million, with a million links")
  headings: List<Text> = ["dead", "handles"]
  print_row(headings + Job.all.map(job => "{job.name}"), column_width)
  var rng = random.new(1), answers = 0
  for percent in [1, 10, 50] {
    for handles in [0, 200_000, size] {
      var times = Times {}
      for _ in 0..rounds { times.run_round(percent, handles, edit rng) }
      medians = times.micros.map(micros => micros.sorted()[rounds / 2].with_commas())
      print_row(["{percent}%", handles.with_commas()].list() + medians, column_width)
      answers += times.answers
    }
  }

  Console.print("checksum {answers}")
}
