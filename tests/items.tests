// A pool has to take any type that can be copied, whoever declared it and whatever it hides.
import dense_pool { Handle, Lists, Pool, Share }
import ./private_items { PrivateItems, private_items }

type Hidden { secret: Int }
data Range { low: Int, high: Int } where low <= high
data Blank {}
data Pair<T> { first: T, second: T }
data Mixed { hidden: Hidden, handle: Handle<List<Int>>?, shared: Frozen<Text> }
data Tree { size: Int, children: List<Tree> }
type Shape = dot | circle(F32) | named(Text)
type Meters = distinct Int

data Oddities {
  private_items: PrivateItems,
  records: (List<Hidden>, List<Range>, List<Blank>, List<Pair<u8>>, List<Pair<Text>>),
  holders: (List<Mixed>, List<Tree>, List<Box<Int>>, List<Frozen<Text>>, List<Map<Int, Int>>),
  others: (List<Shape>, List<Int?>, List<[F32; 3]>, List<Meters>, List<Duration>, List<i128>),
}

fn oddities(ids: [Int]) -> Oddities {
  Oddities {
    private_items: private_items(ids),
    records: (
      ids.map(id => Hidden { secret: id }),
      ids.map(id => Range { low: id, high: id + 1 }),
      ids.map(_ => Blank {}),
      ids.map(id => Pair { first: u8.wrap(id), second: u8(7) }),
      ids.map(id => Pair<Text> { first: "{id}", second: "" }),
    ),
    holders: (
      ids.map(id => Mixed {
        hidden: Hidden { secret: id },
        handle: none,
        shared: Frozen.of("{id}"),
      }),
      ids.map(id => Tree { size: id, children: [Tree { size: -id, children: [] }] }),
      ids.map(id => Box.of(id)),
      ids.map(id => Frozen.of("{id}")),
      ids.map(id => Map.of_pairs([(id, id)])),
    ),
    others: (
      ids.map(id => if id % 2 == 0 { Shape.circle(F32(id)) } else { Shape.named("{id}") }),
      ids.map(id => some(id)),
      ids.map(id => [F32(id); 3]),
      ids.map(id => Meters(id)),
      ids.map(id => Duration.from_ms(id)),
      ids.map(id => i128(id)),
    ),
  }
}

// A caller's own generic code knows nothing of the lists but their trait.
fn sweep_thirds<L: Lists>(edit pool: Pool<L>) -> L {
  pool.mark_where((_, position) => position % 3 == 0)
  pool.sweep()
}

test "items of unusual types are swept like any others" {
  ids = List.filled_by(300, id => id)
  var pool = Pool(oddities(ids), Share.percent(0))
  expect sweep_thirds(edit pool) == oddities(ids.filter(id => id % 3 == 0))
  expect pool.lists == oddities(ids.filter(id => id % 3 != 0))
}

test "a report squeezes them too, though its own pool holds something else" {
  ids = List.filled_by(300, id => id)
  var pool = Pool(ids, Share.percent(0)), outside = oddities(ids)
  pool.mark_where((_, position) => position % 3 == 0)
  (removed, report) = pool.sweep_with_report()
  expect report.squeeze(edit outside) == oddities(removed) and outside == oddities(pool.lists)
}
