// A library that passes each of the pool's failures on. test/hosts.sh builds it for every host.
import dense_pool {
  BadLink, Fate, LostIsPosition, NoSuchPosition, Pool, Report, Share, TooManyHandles, WrongSize,
}

data Ships { x: List<Int>, y: List<Int> }

fn pool_of(take x: List<Int>, take y: List<Int>) -> Pool<Ships> {
  Pool.numbered(Ships { x, y }, Share.percent(25), 1)
}

// The report of a sweep that removes the first of two entries.
fn report() -> Report<Ships> {
  {
    var pool = pool_of([1, 2], [3, 4])
    pool.mark(0)
    pool.sweep_with_report().1
  } catch e {
    panic("{e}")
  }
}

export fn make_pool(x: List<Int>, y: List<Int>) -> Size fails WrongSize { pool_of(x, y).size() }

export fn fate(position: Int) -> Fate fails NoSuchPosition { report().fate(position) }

export fn relink(take links: List<Int>, lost: Int) -> List<Int> fails BadLink | LostIsPosition {
  _ = report().relink(edit links, lost)
  links
}

export fn take_handle() -> Size? fails TooManyHandles | WrongSize {
  var pool = pool_of([1], [2])
  handle = pool.handle_at(0)
  pool.find(handle)
}
