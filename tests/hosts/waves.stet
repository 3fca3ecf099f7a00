// A library whose pools pass large waves. test/javascript.sh weighs its host around each one.
import dense_pool { Lists, Pool, Share }

data Sparks { x: List<F32>, y: List<F32> }
data Names { first: List<Text>, last: List<Text> }

pub type Shape = floats | one_list | texts
pub type Sweep = plain | with_report

const first_size = 1000

fn floats(count: Size) -> List<F32> { List.filled(count, F32(1)) }

fn texts(prefix: Str, count: Size) -> List<Text> { List.filled_by(count, n => "{prefix}{n}") }

fn sparks(count: Size) -> Sparks { Sparks { x: floats(count), y: floats(count) } }

fn names(count: Size) -> Names { Names { first: texts("f", count), last: texts("l", count) } }

fn pool_of<L: Lists>(take lists: L) -> Pool<L> { Pool.numbered(lists, Share.percent(25), 1) }

pub type Game { floats: Pool<Sparks>, one_list: Pool<List<F32>>, texts: Pool<Names> }

export fn Game.new() -> Game {
  Game {
    floats: pool_of(sparks(first_size)),
    one_list: pool_of(floats(first_size)),
    texts: pool_of(names(first_size)),
  } catch e {
    panic("{e}")
  }
}

// Returns how many entries the wave's pool is left with.
export fn Game.pass_wave(edit self, shape: Shape, sweep: Sweep, count: Size) -> Size {
  {
    match shape {
      :floats => pass_wave(edit @floats, sparks(count), sweep)
      :one_list => pass_wave(edit @one_list, floats(count), sweep)
      :texts => pass_wave(edit @texts, names(count), sweep)
    }
  } catch e {
    panic("{e}")
  }
}

fn pass_wave<L: Lists>(edit pool: Pool<L>, take wave: L, sweep: Sweep) -> Size {
  first = pool.append(wave)
  pool.mark_where((_, at) => at >= first)
  match sweep {
    :plain => _ = pool.sweep()
    :with_report => {
      for at in first..pool.size() { _ = pool.handle_at(at) }
      _ = pool.sweep_with_report()
    }
  }

  pool.trim()
  pool.size()
}
