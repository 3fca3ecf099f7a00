// Remembers the generations of the slots that trimming takes off the end of a table of handles. A
// slot that came back with a lower one would bring dead handles back to life.
//
// A wave leaves its neighboring slots with the same generation, so they're kept in runs. Keeping
// just the highest generation would be simpler, but one busy slot would then wear out all the rest.

part proofs/shelf

// Tells a slot's present block from its earlier ones. It never wraps, since a slot that reaches the
// last generation is worn out, and isn't used again. That takes some 67 million blocks.
pub type Generation = u32 where it <= last_generation
pub const last_generation = (1 << 26) - 1

// A trimmed shelf takes 8 KB at most, unless it has hundreds of worn slots.
const max_runs = 1024

// No two runs waste more than 2^58 generations by joining.
const waste_bits = 58

type Run { count: u32, generation: Generation } where count > 0

// A stack of slots. The one on top is the first past the table's end.
pub type Shelf { runs: List<Run> = [], pub readonly worn: Size = 0 }
  claim spread(@runs).size <= u32.max_value()
  claim @worn == count_worn(spread(@runs))

pub fn Shelf.new() -> Shelf {
  claim result.generations().size == 0 and result.worn == 0

  Shelf {}
}

pub fn Shelf.is_empty(self) -> Bool {
  claim result == (@generations().size == 0)
  claim if result { @worn == 0 }

  @runs.is_empty()
}

pub fn Shelf.push(edit self, generation: Generation) {
  proved require @generations().size < u32.max_value()
  claim @generations() == old @generations() + [generation]
  claim @worn == old @worn + Int(generation == last_generation)

  add_run(edit @runs, Run { count: 1, generation }, max_waste: 0)
  @worn += Int(generation == last_generation)
}

pub fn Shelf.pop(edit self) -> Generation {
  proved require @generations().size > 0
  claim old @generations() == @generations() + [result]
  claim @worn == old @worn - Int(result == last_generation)

  top = @runs.remove(@runs.size - 1)
  if top.count > 1 { @runs.push(Run { ..top, count: top.count - 1 }) }
  @worn -= Int(top.generation == last_generation)
  top.generation
}

// Frees spare room. If there are too many runs, it joins the neighbors that waste least by it.
pub fn Shelf.trim(edit self) {
  claim are_raised(old @generations(), @generations()) and @worn == old @worn
  claim @runs.size <= max(max_runs, 2 * @worn + 1)

  for bits in 0..waste_bits + 1 {
    // Each pass only raises generations, and the last would join all of the runs that can be.
    invariant are_raised(old @generations(), spread(@runs))
    invariant bits <= waste_bits or @runs.size <= max(max_runs, 2 * count_worn(spread(@runs)) + 1)

    if @runs.size > max_runs { @runs = join_runs(@runs, max_waste: 1 << bits) }
  }

  @runs.shrink_to_fit()
}

fn join_runs(runs: [Run], max_waste: Int) -> List<Run> {
  proved require spread(runs).size <= u32.max_value()
  claim are_raised(spread(runs), spread(result))
  claim if max_waste >= 1 << waste_bits { result.size <= 2 * count_worn(spread(result)) + 1 }

  var joined = List<Run>()
  for at, run in runs {
    invariant are_raised(spread(runs[..at]), spread(joined))
    invariant max_waste < 1 << waste_bits or alternate(joined)

    proof prefix_fits(runs, at + 1)
    add_run(edit joined, run, max_waste)
  }

  proof alternate_runs_are_few(joined)
  joined
}

// Two runs that are joined both get the higher generation, which is safe, but skips some.
fn add_run(edit runs: List<Run>, run: Run, max_waste: Int) {
  proved require spread(runs).size + run.count <= u32.max_value()
  claim are_raised(spread(old runs) + run.generations(), spread(runs))
  claim if max_waste == 0 { spread(runs) == spread(old runs) + run.generations() }
  claim if max_waste >= 1 << waste_bits and alternate(old runs) { alternate(runs) }

  if edit runs.last() is some(top) and top.can_join(run, max_waste) {
    top = Run { count: top.count + run.count, generation: max(top.generation, run.generation) }
  } else {
    runs.push(run)
  }
}

fn Run.can_join(self, other: Run, max_waste: Int) -> Bool {
  lower = if @generation < other.generation { self } else { other }
  waste = Int(lower.count) * (Int(@generation) - Int(other.generation)).abs()
  waste <= max_waste and (@generation == last_generation) == (other.generation == last_generation)
}

// Each slot's generation, from the bottom of the stack to the top.
pub spec fn Shelf.generations(self) -> [Int] { spread(@runs) }

spec fn spread(runs: [Run]) -> [Int] {
  top = runs.last() else return []
  spread(runs[..runs.size - 1]) + top.generations()
}

spec fn Run.generations(self) -> [Int] {
  claim result.size == @count and every each in result { each == @generation }

  range_list(0, @count).map(_ => Int(@generation))
}

spec fn count_worn(generations: [Int]) -> Int { generations.count(each => each == last_generation) }

// Whether no slot's generation has fallen, and just the same ones are worn out.
pub spec fn are_raised(before: [Int], after: [Int]) -> Bool {
  after.size == before.size and every at in 0..before.size {
    before[at] <= after[at] and (before[at] == last_generation) == (after[at] == last_generation)
  }
}
