// Shares a large sweep among the cores, a list to each. One core can't read memory fast enough.
import ./lists { Lists, has_several, is_swept, splits_each, splits_list }
import ./mask { Mask, word_bits }

// A sweep that costs less than this, or about 150 us, ends before other threads could be of help.
const worth_threads = 700_000

// Only one of a job's lists has any items.
type Job<L: Lists> { number: Size, lists: L, removed: L }

// Takes the marked entries out of every list, and returns them in lists of their own.
pub fn squeeze_all<L: Lists>(edit lists: L, mask: Mask) -> L {
  require lists.fits(mask.size)
  claim splits_each(old lists, mask.marks, lists, result)

  to_move = mask.size - mask.first_word_with_hole() * word_bits

  // A lone list has nothing to share, and mustn't reach `swap_list`. See `has_several`.
  if has_several<L> and to_move > worth_threads / max(lists.entry_cost(), 1) {
    squeeze_on_threads(edit lists, mask)
  } else {
    lists.squeeze(mask)
  }
}

fn squeeze_on_threads<L: Lists>(edit lists: L, mask: Mask) -> L {
  require lists.fits(mask.size)
  claim splits_each(old lists, mask.marks, lists, result)

  var jobs = List<Job<L>>()
  for number in 0..L.list_count() {
    invariant lists.fits(mask.size) and every job in jobs { job.lists.fits(mask.size) }
    invariant jobs.size == number
      and every at, job in jobs { job.number == at and job.has_list_of(old lists) }
    invariant every later in number..L.list_count() {
      identical(lists.only_list(later), (old lists).only_list(later))
    }

    var one = L.empty()
    one.swap_list(edit lists, number)
    jobs.push(Job { number, lists: one, removed: L.empty() })
  }

  jobs.sort_by(job => -job.lists.entry_cost())  // A long job that started late would end last.
  spec sorted = jobs

  jobs.parallel_each((done, edit job) => {
    invariant every at in 0..done {
      jobs[at].number == sorted[at].number and jobs[at].has_split(old lists, mask)
    }

    job.removed = job.lists.squeeze(mask)
  })

  var removed = L.empty()
  for done, edit job in jobs {
    invariant every at in 0..done {
      splits_list(old lists, sorted[at].number, mask.marks, lists, removed)
    }

    lists.swap_list(edit job.lists, job.number)
    removed.swap_list(edit job.removed, job.number)
  }

  removed
}

spec fn Job.has_list_of(self, lists: L) -> Bool {
  @number < L.list_count() and identical(@lists.only_list(@number), lists.only_list(@number))
}

spec fn Job.has_split(self, lists: L, mask: Mask) -> Bool {
  splits_list(lists, @number, mask.marks, @lists, @removed)
}
