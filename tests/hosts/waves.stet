// A library whose pools pass large waves. test/javascript.sh weighs its host around each one.
import dense_pool { Lists, Pool, Share }

data Sparks { x: List<F32>, y: List<F32> }
data Names { first: List<Text>, last: List<Text> }
data Flags { is_lit: List<Bool> }
data Ships { flags: Flags, place: (List<F64>, List<Sparks?>), id: List<u64> }

pub type Shape = floats | one_list | texts | one_field | nested

// What a wave is put through, once it's marked.
pub type Route =
  | plain
  | if_due
  | with_report
  | outside    // A report sweeps it out of lists and links that the pool doesn't hold.
  | abandoned  // It goes on to another pool, which sweeps out one entry and is then dropped.

const first_size = 1000

fn floats(count: Size) -> List<F32> { List.filled(count, F32(1)) }

fn texts(prefix: Str, count: Size) -> List<Text> { List.filled_by(count, n => "{prefix}{n}") }

fn sparks(count: Size) -> Sparks { Sparks { x: floats(count), y: floats(count) } }

fn names(count: Size) -> Names { Names { first: texts("f", count), last: texts("l", count) } }

fn flags(count: Size) -> Flags { Flags { is_lit: List.filled(count, true) } }

fn ships(count: Size) -> Ships {
  place = (List.filled(count, 0.5), List<Sparks?>.filled(count, none))
  Ships { flags: flags(count), place, id: List.filled(count, u64(7)) }
}

fn pool_of<L: Lists>(take lists: L) -> Pool<L> { Pool.numbered(lists, Share.percent(25), 1) }

pub type Game {
  floats: Pool<Sparks>,
  one_list: Pool<List<F32>>,
  texts: Pool<Names>,
  one_field: Pool<Flags>,
  nested: Pool<Ships>,
}

export fn Game.new() -> Game {
  Game {
    floats: pool_of(sparks(first_size)),
    one_list: pool_of(floats(first_size)),
    texts: pool_of(names(first_size)),
    one_field: pool_of(flags(first_size)),
    nested: pool_of(ships(first_size)),
  } catch e {
    panic("{e}")
  }
}

export fn Game.sizes(self) -> List<Size> {
  [@floats.size(), @one_list.size(), @texts.size(), @one_field.size(), @nested.size()]
}

export fn Game.pass_wave(edit self, shape: Shape, route: Route, count: Size) {
  {
    match shape {
      :floats => pass_wave(edit @floats, sparks, route, count)
      :one_list => pass_wave(edit @one_list, floats, route, count)
      :texts => pass_wave(edit @texts, names, route, count)
      :one_field => pass_wave(edit @one_field, flags, route, count)
      :nested => pass_wave(edit @nested, ships, route, count)
    }
  } catch e {
    panic("{e}")
  }
}

// Don't assign to `pool` here. JavaScript would then hand it back through a global, and so free
// whatever the package had left there.
fn pass_wave<L: Lists>(edit pool: Pool<L>, make: fn(Size) -> L, route: Route, count: Size) {
  first = pool.append(make(count))
  pool.mark_where((_, at) => at >= first)
  match route {
    :plain => _ = pool.sweep()
    :if_due => _ = pool.sweep_if_due()
    :with_report => {
      for at in first..pool.size() { _ = pool.handle_at(at) }
      _ = pool.sweep_with_report()
    }
    :outside => {
      var lists = make(pool.size()), links = List.filled_by(pool.size(), at => u32(at))
      (_, report) = pool.sweep_if_due_with_report() else panic("most of the pool is holes")
      _ = report.squeeze(edit lists)
      _ = report.relink(edit links, u32.max_value())
    }
    :abandoned => {
      var other = pool_of(pool.sweep())
      other.mark(0)
      _ = other.sweep()
    }
  }

  pool.trim()
}
