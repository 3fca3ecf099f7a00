// The mistakes that are a panic, and not a failure.
import dense_pool { Pool, Share }
import sim
import tasks
import ./ships { quarter, ships }

type Call = mark | is_marked | handle_at | percent | fraction

fn call_with(call: Call, number: u32) {
  var pool = Pool.numbered(ships(["Gull", "Hawk"]), quarter, 1)
  match call {
    :mark => pool.mark(number)
    :is_marked => _ = pool.is_marked(number)
    :handle_at => _ = pool.handle_at(number)
    :percent => _ = Share.percent(number)
    :fraction => _ = Share(0, number)
  }
}

fn is_panic(call: Call, number: u32) -> Bool {
  sim.allow_panics(1)
  tasks.isolated(() => call_with(call, number)) catch tasks.StopReport(stop) {
    return stop.reason is :panic
  }

  false
}

test "a position that's past the pool's end is a panic" {
  call: Call = each(:mark, :is_marked, :handle_at)
  expect is_panic(call, 2) and not is_panic(call, 1)
}

test "a share that's over 100%, or out of 0, is a panic" {
  expect is_panic(:percent, 101) and not is_panic(:percent, 100)
  expect is_panic(:fraction, 0) and not is_panic(:fraction, 1)
}
