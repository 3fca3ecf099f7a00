// Shares a large sweep among the cores, a list to each. One core can't read memory fast enough.
import ./lists { Lists }
import ./mask { Mask, word_bits }

// A sweep that costs less than this, or about 150 us, ends before other threads could be of help.
const worth_threads = 700_000

// Only one of a job's lists has any items.
type Job<L: Lists> { number: Size, lists: L, removed: L }

// Takes the marked entries out of every list, and returns them in lists of their own.
pub fn squeeze_all<L: Lists>(edit lists: L, mask: Mask) -> L {
  to_move = mask.size - mask.first_word_with_hole() * word_bits
  if L.list_count() > 1 and to_move > worth_threads / max(lists.entry_cost(), 1) {
    squeeze_on_threads(edit lists, mask)
  } else {
    lists.squeeze(mask)
  }
}

fn squeeze_on_threads<L: Lists>(edit lists: L, mask: Mask) -> L {
  var jobs = List.filled_by(L.list_count(), number => {
    var one = L.empty()
    one.swap_list(edit lists, number)
    Job { number, lists: one, removed: L.empty() }
  })

  jobs.sort_by(job => -job.lists.entry_cost())  // A long job that started late would end last.
  jobs.parallel_each((_, edit job) => { job.removed = job.lists.squeeze(mask) })

  var removed = L.empty()
  for edit job in jobs {
    lists.swap_list(edit job.lists, job.number)
    removed.swap_list(edit job.removed, job.number)
  }

  removed
}
