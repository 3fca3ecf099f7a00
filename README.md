# dense_pool

A Stet package that removes dead entries from parallel lists in bulk. You register your lists, mark the entries that die, and hold handles to the ones that you care about. When enough holes have built up, the pool closes them all with SIMD shuffles, returns the removed entries and updates the handles. Survivors keep their order.

Add it to a project with `stet add PATH/TO/THIS/FOLDER games/dense_pool`. `Pool(…)` draws a random number to tell pools apart, so write `may use Random` below the package's entry in your package.stet. A program that only calls `Pool.numbered` needs no grant.

```stet
import games/dense_pool { Pool, Share }

// Each field is one of the parallel lists. The pool finds them by itself.
data Ships { name: List<Text>, fuel: List<u16> }

fn main() {
  ships = Ships { name: ["Gull", "Hawk", "Kite", "Tern"], fuel: [1, 9, 1, 5] }
  var pool = Pool(ships, max_holes: Share.percent(25))
  gull = pool.handle_at(0)
  tern = pool.handle_at(3)

  // One step of the game.
  for edit fuel in pool.lists.fuel { fuel = fuel.saturating_sub(1) }
  pool.mark_where((lists, at) => lists.fuel[at] == 0)
  if pool.sweep_if_due() is some(sunk) { Console.print("sunk: {sunk.name.join(", ")}") }

  if pool.find(tern) is some(at) { Console.print("{pool.lists.name[at]} is now at {at}") }
  if pool.find(gull) is none { Console.print("Gull is gone") }
}
```
```text
sunk: Gull, Kite
Tern is now at 1
Gull is gone
```

demo/main.stet is a larger example, a fountain of sparks: `stet build demo/main.stet -o tmp/demo && tmp/demo`.

## Calls

| Call | What it does |
|-|-|
| `Pool(lists, max_holes)` | Registers a List, or a `data` record or tuple of them, which may nest. The share is `Share.percent(25)`, or a fraction such as `Share(1, 200)`, and `pool.max_holes` can be changed later. |
| `Pool.numbered(lists, max_holes, number)` | The same without randomness. The number is any Int that none of your other pools has had. |
| `lists` | Your lists, to read and change in place. |
| `append(entries)` | Adds entries at the end, and returns the position of the first. |
| `mark(position)`, `mark_handle(handle)` | Marks one entry for removal, which makes it a *hole*. Nothing moves yet. |
| `mark_where((lists, position) => …)` | Marks every entry that passes a test. This is the fast way to mark. |
| `sweep_if_due()` | Sweeps if the holes are more than `max_holes` of all entries, and returns the removed entries, or else none. It checks the lists' sizes either way. Call it once a step. |
| `sweep()` | Sweeps now, and returns the removed entries. |
| `sweep_if_due_with_report()`, `sweep_with_report()` | The same two, but a sweep returns `(removed, report)`. See [Following a sweep](#following-a-sweep). |
| `trim()` | Frees the spare room that sweeps keep. See [Giving memory back](#giving-memory-back). |
| `handle_at(position)` | Returns a handle to an entry. There's nothing to release. |
| `find(handle)` | Returns the entry's position, which is good until the next sweep, or none once it has been marked, or if the handle is a separate pool's. |
| `size()`, `live_count()`, `hole_count()`, `is_marked(position)` | `size()` counts the holes too. |

- **Holes stay in the lists until a sweep.** A loop that mustn't see them, such as drawing, skips those for which `is_marked` is true. `mark_where` runs its test on them too.
- **Leave adding, removing and reordering to the pool.** If a list has the wrong size, `Pool(…)`, `append`, `sweep` and every `sweep_if_due`, with or without a report, fail with `WrongSize`, which names it. No other call checks, and `mark_where` doesn't see items that you pushed yourself. The pool can't tell at all if you sort a list.
- **A handle is gone in a pool that was made separately,** such as the next level's, and equals none of that pool's handles. Each pool has a number for this, and nothing else depends on it. That has three limits.
  - `Pool(…)` draws the number, so two pools are mistaken for each other by a chance of 1 in 2^63 - 1. If you provide `Random` yourself, it mustn't repeat its draws, as it would if each level began with the same seed.
  - Pools from `Pool.numbered` are always told apart if their numbers differ. Keeping them different is your job.
  - A copy counts as the same pool, and a handle that was taken before the copy works in both. One that's taken afterwards is only good in the one that gave it, so it may find a stranger if you go back to an older copy.
- **A library of yours can pass any of the pool's failures on to its host,** with their fields, in Python, Rust, Go, C, JavaScript or Wasm. A `Share` or a `Fate` can cross too.

## Following a sweep

A sweep's *report* lets what you keep outside the pool follow it: lists that you didn't register, *links*, which are entries' positions, and whatever you've filed under handles.

**Applying each report to your lists and links once, in order, is your job.** The pool doesn't know of them. If you skip a report, repeat one, or use a sweep that gives none, links can lead to the wrong entries and nothing need fail. When you append entries, add to your outside lists too.

```stet
import games/dense_pool { Pool, Share }

// Each spring joins two knots, by their positions.
data Springs { left: List<Int>, right: List<Int> }

const lost = -1

fn main() {
  var knots = Pool<List<Text>>(["A", "B", "C", "D"], Share.percent(10))
  var springs = Pool(Springs { left: [0, 1, 2, 3], right: [1, 2, 3, 0] }, Share.percent(0))
  var colors: List<Text> = ["red", "green", "blue", "gray"]  // The renderer's own list.
  var sounds = Map.of_pairs([(knots.handle_at(1), "creak")])

  knots.mark(1)
  if knots.sweep_if_due_with_report() is some((removed, report)) {
    _ = report.squeeze(edit colors)

    // Cut the springs that have lost an end.
    for index in report.relink(edit springs.lists.left, lost) { springs.mark(index) }
    for index in report.relink(edit springs.lists.right, lost) { springs.mark(index) }
    _ = springs.sweep()

    for dead in report.dead_handles() {
      if sounds.swap_remove(dead.handle) is some(sound) {
        Console.print("{removed[dead.place]}'s {sound} stops")
      }
    }
  }

  for at, left in springs.lists.left {
    right = springs.lists.right[at]
    Console.print("{colors[left]} {knots.lists[left]} pulls {colors[right]} {knots.lists[right]}")
  }
}
```
```text
B's creak stops
blue C pulls gray D
gray D pulls red A
```

| Call on a report | What it does |
|-|-|
| `size_before()`, `size_after()` | The pool's sizes on each side of the sweep. |
| `removed_positions()` | The removed entries' old positions, in order. An index here is an entry's *place* among the removed ones. |
| `fate(position)` | Returns `:kept(new_position)` or `:removed(place)`, in constant time. It fails with `NoSuchPosition` if that wasn't in the pool. |
| `squeeze(edit lists)` | Sweeps anything that a pool could hold, as if you'd registered it, and returns the removed items. It fails with `WrongSize` unless each list has `size_before()` items. |
| `relink(edit links, lost)` | Rewrites a list of Ints or u32s, which may be one of a pool's own. A link to a removed entry becomes `lost`, and it returns the indices of those, ascending. Links that were lost already stay so, and aren't listed. It fails with `LostIsPosition` if `lost` was a position before the sweep, or else with `BadLink`, which has the `index` and `value` of the first link that's neither. |
| `dead_handles()` | A `handle` and a `place` for each removed entry that you ever took a handle to, even after marking it, in order of place. |

A report stays true whatever happens to the pool, and you can use it any number of times. A call that fails changes nothing. Links among the removed entries are returned as they were.

## Giving memory back

Sweeps keep their spare room, since new entries usually need it. `trim()` frees it, in every registered list and in the pool's own records of marks and handles. It isn't a sweep, so nothing moves and holes stay. A text or a list inside an item keeps its room. You can trim at any time, even if a list has the wrong size.

**After a wave has been swept out entirely, a trimmed pool holds at most 64 KB more than it did before the wave,** within the limit below. That's so in a JavaScript build too, once the host has collected its garbage. The table has what a pool of 1,000 entries holds, with three lists of F32s, one of Ints and a handle to each entry. The wave is five million more, all with handles. test/memory.sh prints these.

| When | Bytes |
|-|-:|
| Before the wave | 21,640 |
| After it's swept out | 134,283,264 |
| After a trim | 21,648 |
| After a trim, if the wave's last entry remains | 2,538,053 |

- **Entries that were appended while the wave was in the pool, and at most the next 64, may keep its memory until they've been swept out.** After that, the next trim gives it back, though you've gone on taking handles, and whether or not you trimmed before. The pool then holds at most 64 KB more than it would have with no wave.
- **What they keep is up to 40 bytes for each block that the pool had at its peak,** or about 3 MB for a wave of five million. A block tracks 64 neighboring entries, less those that have been swept out, and blocks cover every entry up to the last that has a handle. Each has a *slot* in a table, which its handles name, so the table can't shrink past a slot that's in use. A new block takes the lowest slot that's free.
- **Entries that are scattered all through a wave count as part of it,** since each keeps one of its blocks in use. If over 1,500 of those outlast the rest, the wave is in the pool until they've been swept out too.
- **Besides that,** a trimmed pool keeps a byte an entry, and up to 8 KB by which dead handles stay gone when the table grows again. A slot wears out after some 67 million blocks. If over 500 have, each may take 16 bytes more, even beyond the 64 KB.
- **Trimming after that wave takes about 0.6 ms,** and 5 microseconds if there's nothing to free (bench/trim.stet). It moves each list that has spare room, and holds both allocations meanwhile. The next append moves them again, so trim after a wave and not on every step.

## Speed

Lists of Bools and of the built-in numbers up to 64 bits are shuffled, eight items at a time, or four if they're 64-bit. Items of any other type that can be copied, such as records, texts and ranged numbers, are handled one at a time. So for the fastest sweep, keep a position as `x`, `y` and `z` lists, and not as one list of records.

- **Survivors are moved, but removed items are copied,** with all that they own. A sweep that removes 1 GB of texts or nested lists needs another 1 GB while it runs. Keep a large item in a `Frozen`, which copies only a pointer.
- **A large sweep uses several cores,** with a list to each. That starts at about 200,000 entries in four lists of F32s, or fewer in more lists. `STET_CORES=1` keeps it on one. Since it may use threads, a native program gets Stet's full runtime, which adds 1 MB and allocates a little more slowly. For the same reason, an item can't hold a `shared` type that isn't locked.
- **Handles are cheap.** One takes 16 bytes, and a sweep updates them 64 entries at a time. Apart from your lists, a pool takes a byte an entry, and about a byte more once it has handles. If long-lived entries are scattered thinly among short-lived ones, that can rise to 36 bytes.
- **`Pool(…)` asks the system for its number,** which takes about 0.4 microseconds. `Pool.numbered` doesn't.
- **A plain loop that skips the holes can be vectorized,** if it does simple arithmetic on the lists at `at` and begins with `if pool.is_marked(at) { continue }`.

The times below are from four cores of a 2 GHz Xeon with AVX-512. With AVX2 alone, they're up to about a fifth more. To run a benchmark, use `stet build bench/main.stet -o tmp/bench && tmp/bench`.

bench/particles.stet runs 5,000 steps of a game with 200,000 particles in eleven lists, in 2.2 s. It then runs 300 steps of a million that all have handles, in 0.8 s and 90 MB. Half of that time is the caller's own walk over the lists. bench/unusual.stet times a tiny pool, texts and scattered handles.

bench/main.stet marks and sweeps five lists (two F32s, a u16, a u8 and an Int), and compares that with a `retain` on each. These are microseconds.

| Entries | Dead | `retain` | Pool | With handles to all |
|-:|-:|-:|-:|-:|
| 100,000 | 1% | 430 | 110 | 130 |
| 100,000 | 10% | 900 | 130 | 150 |
| 100,000 | 50% | 2,700 | 200 | 220 |
| 1,000,000 | 10% | 9,500 | 1,000 | 1,100 |

bench/report.stet times reports in a pool of a million, with the same five lists. These are milliseconds, on a busier machine than the table above had.

| Dead | Handles | `sweep` | `sweep_with_report` | `squeeze` of five lists | `relink` of a million |
|-:|-:|-:|-:|-:|-:|
| 1% | 0 | 1.1 | 1.3 | 0.8 | 5 |
| 10% | 0 | 1.2 | 1.7 | 1.0 | 6 |
| 10% | 200,000 | 1.7 | 3.1 | 0.9 | 7 |
| 10% | 1,000,000 | 1.8 | 4.2 | 0.9 | 6 |
| 50% | 1,000,000 | 2.4 | 9.2 | 1.5 | 13 |

A report keeps a quarter of a byte for each entry, 9 bytes for each removed one and 24 for each dead handle.

## What's proved, and what's tested

**Proved**
- **A sweep.** Survivors keep their order and their values in every list. The marked entries, and no others, come back once each, in order and with their values. That covers the mask, the shuffles, the swaps, records of lists and the sharing among cores.
- **Handles.** A new handle finds its own entry, and is the only one that does. Appends and other handles leave it alone, and a sweep moves it with its entry. It says "gone" from the moment that its entry is marked, never before, and ever after, whoever gets its slot.
- **Separate pools.** A handle finds nothing and changes nothing in a pool that has another number, and equals none of its handles. A pool's number never changes. It's the one that you gave, or one that `Pool(…)` drew from at least four billion choices.
- **Marking.** `mark`, `mark_handle` and `mark_where` mark just the entries that you chose, count the new holes and change nothing else. The count of holes always equals the number of marks.
- **`append`** puts the new entries after the others, unmarked, and leaves the others as they were.
- **`sweep_if_due`** sweeps when the holes exceed your share, unless it refuses the lists' sizes, and otherwise changes nothing. The comparison is exact.
- **Refusals.** `Pool(…)` and `Pool.numbered` refuse just those lists that differ in size. So do `append`, `sweep` and `sweep_if_due`, which also refuse lists that aren't the pool's size, whether or not a sweep is due. `handle_at` fails just when the table of handles has no room. A call that fails changes nothing.
- **A sweep with a report** sweeps or refuses just when the plain form would, and all of the above holds of it too.
- **Moves.** A report's sizes, removed positions and fates are those of its sweep, and `fate` refuses just the positions that weren't in the pool.
- **Outside lists** are split just as the pool's own were, so each item stays beside its entry. They're refused just when one has the wrong size, and are then unchanged.
- **Links.** After `relink`, each link leads to the same entry as before, or is lost if that entry was removed. A lost link stays lost. The indices that it returns are just those of the newly lost links, ascending. It fails just when `lost` was a position, or else a link is bad, and it names the first bad link. A failure changes nothing.
- **Dead handles.** A report has just the handles that `handle_at` returned for the entries that its sweep removed, once each, with their places and in that order.
- **Handles don't run out early,** unless billions of slots wear out. `handle_at` succeeds at the first 2^32 - 1 positions, less one for each worn-out slot in the table of handles. Trimming wears out no slot, though it may shorten a slot's life. How long a slot lasts is only tested.
- **Trimming** changes no entry, position, mark or count. Each handle that you took finds what it did, a dead one stays gone when the pool grows again, and an entry's new handles equal its old ones. `trim` can't fail.
- **Slots.** A new block leaves no empty slot below its own, apart from worn-out ones, and a trim drops every slot after the last that's in use. How many bytes that frees is only tested.
- **No crash or hang.** Given a position inside the pool, and enough memory, the calls end without a panic, even with resized lists or another pool's handle. A report's `fate`, `squeeze` and `relink` do so for any position, lists or links. `mark_where` and `Pool(…)` have limits, which are below.

The claims are on the calls in dense_pool.stet and report.stet, and proved.stet has some that span several calls. `stet prove --list-claims` lists them.

**Where the proofs stop**
- The calls are proved type by type, here for the records and items in proved.stet, tests/large.stet, the demo and the benchmarks. Those have every type that's shuffled.
- To have a rule proved for your own types, claim that rule on a function of yours that calls the pool. Only what your claim depends on is proved, so `claim never panics` rules out crashes, and not wrong answers. It may need `stet prove --thorough`. A program that says `must not panic` can't be released with this package.
- `mark_where` runs a test of yours, and is proved just with the tests that this project gives it. Which entries it marks is proved only for a test that changes nothing and uses no port, so not for one that draws random numbers. That it can't crash or hang is proved only for the test in proved.stet.
- The proofs can't stop you from reordering `lists` yourself, from giving two pools one number, from using a handle in a copy that was made before you took it, or from skipping or repeating a report.
- They assume std's claims, and that threads and vector instructions give a plain loop's results.
- They assume that the random draw in `Pool(…)` ends and doesn't panic, and can't say that it's fair. The rest of `Pool(…)` is `Pool.numbered`, which is proved to end. Use that to claim `terminates` of a function of yours that makes a pool.

**Only tested**
- Two calls of `Pool(…)` draw different numbers.
- A handle takes 16 bytes at most, and `Pool.numbered` needs no grant.
- `WrongSize` names the right list, and gives its size. `sweep_if_due` gives the same one as `sweep`.
- `mark_where` asks about each entry once, in order, and marks by the answers even if the test changes something.
- `NoSuchPosition` and `LostIsPosition` give the value that was refused.
- All that's said of the memory that `trim` frees and keeps, since a proof can't see spare room. test/memory.sh weighs pools around waves of five million, to the byte, and games that go on taking handles. test/javascript.sh weighs a JavaScript host, which no proof covers.
- A library can pass the failures on. test/hosts.sh builds one for all six hosts, and gets each failure in each, except `TooManyHandles`, which is only built.
- A slot wears out slowly, by one of its 67 million uses for each block that it holds. Frequent trims age only the slots that are used, and a busy slot doesn't age its neighbors.
- A program that makes a pool of a record with a `where` doesn't build, even if that's nested. Nor does one that sweeps items of a `shared` type.

The tests also compare the pool and its reports with a plain list of rows on generated steps, and the shuffles with a plain loop on every mask of a row. They try two pools with each other's handles after each generated step. They reach `TooManyHandles` with a table of one or two blocks. test/large.sh takes a million entries of every item type, and then every size up to 520, through the real vector instructions and threads, with and without AVX-512. It does the same with reports. `fate` has no loop, but no claim is about its time.

**Checked at run time**
- Passing a position outside the pool, or making a share that's over 100% or out of 0, is a panic.
- The position that a handle finds is checked to be inside the pool on every call. Only a handle from a copy, or from another pool with the same number, could fail that, and it's reported gone.
