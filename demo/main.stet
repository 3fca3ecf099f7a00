// A fountain throws up 5,000 sparks a step, and each dies when it lands. A camera follows the
// fastest of the first burst.
import dense_pool { Pool, Share }
import random

// The parallel lists. Each spark has one item in each of them.
data Sparks { height: List<F32>, speed: List<F32>, age: List<u16> }

fn burst(count: Size, edit rng: random.Rng) -> Sparks {
  Sparks {
    height: List.filled(count, F32(0)),
    speed: List.filled_by(count, _ => F32(1.0 + 5.0 * rng.float())),
    age: List.filled(count, u16(0)),
  }
}

// Moving the holes too is cheaper than testing for them, and does no harm.
fn fly(edit sparks: Sparks) {
  for at in 0..sparks.height.size {
    sparks.height[at] += sparks.speed[at]
    sparks.speed[at] -= 1.0
    sparks.age[at] += 1
  }
}

fn main() {
  var rng = random.new(7), pool = Pool(burst(5000, edit rng), Share.percent(20))
  fastest = pool.lists.speed.find_max_by(speed => speed) else panic("a burst has sparks")
  followed = pool.handle_at(fastest)
  for step in 1..=14 {
    fly(edit pool.lists)
    landed = pool.mark_where((sparks, at) => sparks.height[at] < 0.0)

    // The pool decides whether this step's holes are worth a sweep.
    if pool.sweep_if_due() is some(removed) {
      oldest = removed.age.max() else panic("an automatic sweep removes something")
      Console.print("  swept {removed.age.size} sparks, the oldest launched {oldest} steps ago")
    }

    camera = match pool.find(followed) {
      some(at) => "is at position {at}, height {pool.lists.height[at].to_fixed(1)}"
      none => "is gone"
    }

    Console.print("step {step}: {landed} landed, {pool.live_count()} in the air, ours {camera}")
    pool.append(burst(5000, edit rng))
  }
}
