// Sweeps up to a million entries of every kind of item, for test/large.sh. The other tests run
// vector code a lane at a time, so this is the one that tries the processor's real shuffles, and
// real threads.
import dense_pool { Handle, Pool, Report, Share }
import random

data Point { x: F32, y: F32, z: F32 }

data Everything {
  id: List<Int>,
  bytes: (List<u8>, List<i8>, List<Bool>),
  shorts: (List<u16>, List<i16>),
  words: (List<u32>, List<i32>, List<F32>),
  longs: (List<u64>, List<F64>),
  others: (List<Point>, List<Text>),
  sharers: (List<Frozen<Text>>, List<Frozen<Text>>),
}

// Every value of an entry comes from its id, and uses all the bits of its type.
fn entries(ids: [Int]) -> Everything {
  bits = ids.map(id => u64(id) *% 0x9e37_79b9_7f4a_7c15)
  names = ids.first_items(1).map(_ => Frozen.of("one count for both lists")).repeat(ids.size)
  Everything {
    id: ids.list(),
    bytes: (bits.map(n => u8.wrap(n)), bits.map(n => i8.wrap(n >> 8)), bits.map(n => n >> 63 == 1)),
    shorts: (bits.map(n => u16.wrap(n)), bits.map(n => i16.wrap(n >> 16))),
    words: (bits.map(n => u32.wrap(n)), bits.map(n => i32.wrap(n >> 32)), bits.map(n => F32(n))),
    longs: (bits, bits.map(n => F64(n))),
    others: (ids.map(id => Point { x: F32(id), y: 0.5, z: F32(-id) }), ids.map(id => "{id}")),
    sharers: (names, names),
  }
}

fn insist(is_true: Bool, rule: Str) {
  if not is_true { panic("broken: {rule}") }
}

// Each round fills the pool up to this size, and then sweeps some of it.
fn run_rounds(size: Size, edit rng: random.Rng, trims: Bool = false) {
  var pool = Pool(entries([]), Share.percent(0))
  var ids = List<Int>(), next_id = 0, held = List<(Handle<Everything>, Int)>()
  for dead_percent in [1, 50, 99, 10, 100, 0] {
    born = List.filled_by(size - ids.size, n => next_id + n)
    first = pool.append(entries(born))
    for n in 0..born.size by 3 { held.push((pool.handle_at(first + n), born[n])) }
    ids.extend(born)
    next_id += born.size

    is_dead = List.filled_by(next_id, _ => rng.below(100) < dead_percent)
    pool.mark_where((lists, position) => is_dead[lists.id[position]])
    insist(pool.sweep() == entries(ids.filter(id => is_dead[id])), "the dead are returned")
    ids.retain(id => not is_dead[id])
    if trims { pool.trim() }
    insist(pool.lists == entries(ids), "survivors keep their order and values")

    var position_of = List<Int?>.filled(next_id, none)
    for position, id in ids { position_of[id] = position }
    insist(held.all(((handle, id)) => pool.find(handle) == position_of[id]), "handles follow")
  }
}

// The same rounds with reports. The pool has only the ids, and everything else is outside it.
fn follow_rounds(size: Size, edit rng: random.Rng) {
  var pool = Pool<List<Int>>([], Share.percent(0))
  var next_id = 0, held = Map<Int, Handle<List<Int>>>()
  for dead_percent in [1, 50, 99, 10, 100, 0] {
    born = List.filled_by(size - pool.size(), n => next_id + n)
    first = pool.append(born)
    for n in 0..born.size by 3 { held[born[n]] = pool.handle_at(first + n) }
    next_id += born.size
    before = copy pool.lists
    var outside = entries(before)

    pool.mark_where((_, _) => rng.below(100) < dead_percent)
    (removed, report) = pool.sweep_with_report()
    insist(report.removed_positions().map(at => before[at]) == removed, "the positions are right")
    insist(report.squeeze(edit outside) == entries(removed), "outside items are returned")
    insist(outside == entries(pool.lists), "outside items stay beside their entries")

    dead = report.dead_handles().map(each => (removed[each.place], each.handle))
    insist(
      dead == removed.filter_map(id => held.get(id).map(handle => (id, handle))),
      "handles die",
    )
    check_links(report, before, pool.lists, edit rng)
  }
}

// Both lists of ids are ascending, since each new entry has a higher id than any before it.
fn check_links(report: Report<List<Int>>, before: [Int], after: [Int], edit rng: random.Rng) {
  var links = List.filled_by(before.size, _ => rng.below(before.size + 1) - 1)
  var narrow = links.map(link => u32.wrap(link)), expected = List<Int>(), cut = List<Size>()
  for index, link in links {
    at = if link == -1 { -1 } else { after.partition_point(id => id < before[link]) }
    is_cut = link != -1 and after.get(at) != before[link]
    expected.push(if is_cut { -1 } else { at })
    if is_cut { cut.push(index) }
  }

  insist(report.relink(edit links, -1) == cut and links == expected, "links follow")
  insist(report.relink(edit narrow, u32.max_value()) == cut, "narrow links are cut")
  insist(narrow == expected.map(link => u32.wrap(link)), "narrow links follow")
}

fn follow_every_third() {
  numbers = List.filled_by(1_000_000, n => n)
  var pool = Pool(numbers, Share.percent(0)), outside = copy numbers, links = copy numbers
  pool.mark_where((_, position) => position % 3 == 0)
  (_, report) = pool.sweep_with_report()
  insist((report.size_before(), report.size_after()) == (1_000_000, 666_666), "the sizes")

  _ = report.squeeze(edit outside)
  insist(outside[..4] == [1, 2, 4, 5] and outside.last() == 999_998, "the outside list")
  insist(report.relink(edit links, -1).size == 333_334, "the count of indices")
  insist(links[..5] == [-1, 0, 1, -1, 2], "the first links")
  insist(links.last_items(3) == [666_664, 666_665, -1], "the last links")
}

fn main() {
  var rng = random.new(1)
  run_rounds(1_000_003, edit rng)
  follow_rounds(1_000_003, edit rng)
  follow_every_third()

  // A list can end anywhere in a row, a word or a section.
  for size in 0..=520 {
    run_rounds(size, edit rng)
    follow_rounds(size, edit rng)
  }

  for size in [0, 1, 64, 65, 520, 1_000_003] { run_rounds(size, edit rng, trims: true) }
}
