part of shelf

// Whether worn runs and others take turns, as they do once all that can be joined have been.
spec fn alternate(runs: [Run]) -> Bool {
  every at in 1..runs.size {
    (runs[at - 1].generation == last_generation) != (runs[at].generation == last_generation)
  }
}

proof fn alternate_runs_are_few(runs: [Run]) {
  claim if alternate(runs) {
    runs.size
      <= 2 * count_worn(spread(runs))
        + Int(runs.last() is some(top) and top.generation != last_generation)
  }

  if runs.size > 0 { alternate_runs_are_few(runs[..runs.size - 1]) }
}

proof fn prefix_fits(runs: [Run], end: Int) {
  require 0 <= end <= runs.size
  claim spread(runs[..end]).size <= spread(runs).size

  if end < runs.size { prefix_fits(runs[..runs.size - 1], end) }
}
