# dense_pool

Games and simulations often keep their objects in parallel lists, with the positions in one list, the ages in another, and so on. When thousands of objects die in each step, removing them one at a time is slow, and it changes the positions of the rest. This Stet package removes them in bulk, keeps the survivors in order, and lets you keep track of the ones that you care about.

You give your lists to a *pool*. An *entry* is the items at one position in all of the lists. When an entry dies you *mark* it, which makes it a *hole* and moves nothing. Once there are enough holes, a *sweep* closes them all and returns the removed entries. A *handle* finds its entry wherever sweeps have moved it, or tells you that it's gone.

## Getting started

These commands make a project that can use the package. The last one lets the pool draw a random number, by which it tells its own handles from other pools'.

```sh
stet new game tool empty
cd game
stet add PATH/TO/THIS/FOLDER games/dense_pool
echo '  may use Random' >> package.stet
```

Put this in src/main.stet, and run it with `stet run src/main.stet`. It prints the three lines that follow it.

```stet
import games/dense_pool { Pool, Share }

// Each field is one of the parallel lists. The pool finds them by itself.
data Ships { name: List<Text>, fuel: List<u16> }

fn main() {
  ships = Ships { name: ["Gull", "Hawk", "Kite", "Tern"], fuel: [1, 9, 1, 5] }
  var pool = Pool(ships, max_holes: Share.percent(25))
  gull = pool.handle_at(0)
  tern = pool.handle_at(3)

  // One step of the game.
  for edit fuel in pool.lists.fuel { fuel = fuel.saturating_sub(1) }
  pool.mark_where((lists, at) => lists.fuel[at] == 0)
  if pool.sweep_if_due() is some(sunk) { Console.print("sunk: {sunk.name.join(", ")}") }

  if pool.find(tern) is some(at) { Console.print("{pool.lists.name[at]} is now at {at}") }
  if pool.find(gull) is none { Console.print("Gull is gone") }
}
```
```text
sunk: Gull, Kite
Tern is now at 1
Gull is gone
```

A game calls `sweep_if_due` once in each step, as this one does. For a larger example, run `stet run demo/main.stet` in this folder.

A sweep can also give a *report*, by which [your other lists and links can follow it](#following-a-sweep), and `trim` [gives memory back](#giving-memory-back) after a large wave of entries.

## What is proved, and what is only tested

These rules are proved, for the kinds of lists that this project uses. [Where the proofs stop](#where-the-proofs-stop) says what that means for your own.

- Survivors keep their order and their values in every list. The marked entries, and no others, come back from a sweep once each, in order and with their values.
- A handle finds its own entry until that's marked. From then on it says that the entry is gone, and it never finds another. In a pool that has another number, it finds nothing and changes nothing.
- Marking affects just the entries that you chose, and the count of holes is always right. `append` puts new entries after the others, and leaves the others alone.
- `sweep_if_due` sweeps when the holes exceed the share that you chose, unless a list has the wrong size. Otherwise it changes nothing.
- Making a pool, appending and sweeping are refused just when a list has the wrong size. A call that fails changes nothing.
- A sweep with a report keeps all of those rules. The report says truly where each entry went, and has just the handles that you took to the removed entries. After you apply it, each outside item is beside its entry, and each link leads to the same entry as before, or is lost and listed if that was removed.
- A report refuses just a position that wasn't in the pool, outside lists of the wrong size, a `lost` value that was a position, or a bad link, and it names the first such link.
- Trimming changes no entry, position, mark or count, and each handle that you took finds what it did before.
- No call on a pool or a report crashes or hangs, given enough memory and a position inside the pool. A report can be given any position. `mark_where` and `Pool(…)` have limits here, which are [below](#where-the-proofs-stop).

These are only tested.

- Two calls of `Pool(…)` draw different numbers, and `Pool.numbered` needs no grant.
- `WrongSize` names the right list and gives its size, and `sweep_if_due` gives the same one as `sweep`. `NoSuchPosition` and `LostIsPosition` give the value that was refused.
- `mark_where` asks about each entry once, in order, and marks by the answers even if your test changes something.
- All that's said here of memory is measured and not proved, and so is the size of a handle.
- A pool leaves alone a field that you tell it to skip, and a program that gives it a record that it can't hold doesn't build.
- A library can pass the pool's failures on to its host in each of six languages. For `TooManyHandles`, it's only tested that the library builds.

That handles don't run out early is [partly proved](#how-it-works).

## Using a pool

| Call | What it does |
|-|-|
| `Pool(lists, max_holes)` | Makes a pool of a List, or of a `data` record or tuple of them, which may nest. `max_holes` is a share, such as `Share.percent(25)` or the fraction `Share(1, 200)`. You can change `pool.max_holes` later. |
| `Pool.numbered(lists, max_holes, number)` | Does the same without randomness, so it needs no grant. The number is any Int that none of your other pools has had. |
| `lists` | Holds your lists, for you to read and change in place. |
| `append(entries)` | Adds entries at the end, and returns the position of the first. |
| `mark(position)`, `mark_handle(handle)` | Marks one entry for removal. Marking never starts a sweep. |
| `mark_where((lists, position) => …)` | Marks every entry that passes a test. This is the fast way to mark. |
| `sweep_if_due()` | Sweeps if the holes are more than `max_holes` of all entries, holes included. It returns the removed entries, or none if it didn't sweep. |
| `sweep()` | Sweeps now, and returns the removed entries. |
| `sweep_if_due_with_report()`, `sweep_with_report()` | Do the same as those two, but a sweep returns `(removed, report)`. |
| `trim()` | Frees the spare room that sweeps keep. |
| `handle_at(position)` | Returns a handle to an entry, which you never have to release. It fails with `TooManyHandles` only if the pool has [run out](#how-it-works), which takes billions of entries. |
| `find(handle)` | Returns the entry's position, which is good until the next sweep. It returns none from the moment that the entry is marked. |
| `size()`, `live_count()`, `hole_count()`, `is_marked(position)` | Tell you about the entries and holes. `size()` counts the holes too. |

### Limits

- **Holes stay in the lists until a sweep.** A loop that mustn't see them, such as one that draws, should skip those for which `is_marked` is true. `mark_where` runs its test on them too.
- **Leave adding, removing and reordering to the pool.** If a list has the wrong size, making a pool, `append` and all four sweeping calls fail with `WrongSize`, which names the list, even if no sweep is due. No other call checks, and `mark_where` doesn't see items that you pushed yourself. If you sort or otherwise reorder a list, nothing fails, and handles find the wrong entries.
- **A position outside the pool is a panic.** So is a share that's over 100%, or out of 0.
- **Every field of your record is swept,** unless you skip it, as in `Ships is Lists { skip title }`, for which you import `Lists`. The pool leaves a skipped field alone, even in a trim, and the removed entries have its default.
- **Your record can't have a `where`,** even if it's nested, since the pool changes its lists one at a time. Nor can one that a report sweeps. Items can be of any type that can be copied, but can't hold a `shared` type that isn't locked. A program that breaks these rules doesn't build.
- **Removed items are copied,** with all that they own. A sweep that removes 1 GB of texts needs another 1 GB while it runs. Keep a large item in a `Frozen`, which copies only a pointer.
- **A handle is gone in a pool that was made separately,** such as the next level's, and equals none of its handles. That depends on the pools having different numbers, which affect nothing else. `Pool(…)` draws the same one twice by a chance of 1 in 2^63 - 1. If you provide `Random` yourself, it mustn't repeat its draws, as it would if each level began with the same seed. With `Pool.numbered`, keeping the numbers different is your job.
- **A copy counts as the same pool.** A handle that was taken before the copy works in both. One that's taken afterwards is only good in the pool that gave it, so it may find the wrong entry if you go back to an older copy.

A library of yours can pass any of the pool's failures on, with their fields, to a host in Python, Rust, Go, C, JavaScript or Wasm. A `Share` or a `Fate` can cross too.

## Following a sweep

You may keep things outside the pool that depend on where its entries are, such as other parallel lists, whatever you've filed under handles, and *links*, which are stored positions. A sweep's report brings them up to date.

**Applying each report to your lists and links once, in order, is your job.** If you skip a report, repeat one, or use a sweep that gives none, links can lead to the wrong entries and nothing need fail. When you append entries, add to your outside lists too.

```stet
import games/dense_pool { Pool, Share }

// Each spring joins two knots, by their positions.
data Springs { left: List<Int>, right: List<Int> }

const lost = -1

fn main() {
  var knots = Pool<List<Text>>(["A", "B", "C", "D"], Share.percent(10))
  var springs = Pool(Springs { left: [0, 1, 2, 3], right: [1, 2, 3, 0] }, Share.percent(0))
  var colors: List<Text> = ["red", "green", "blue", "gray"]  // The renderer's own list.
  var sounds = Map.of_pairs([(knots.handle_at(1), "creak")])

  knots.mark(1)
  if knots.sweep_if_due_with_report() is some((removed, report)) {
    _ = report.squeeze(edit colors)

    // Cut the springs that have lost an end.
    for index in report.relink(edit springs.lists.left, lost) { springs.mark(index) }
    for index in report.relink(edit springs.lists.right, lost) { springs.mark(index) }
    _ = springs.sweep()

    for dead in report.dead_handles() {
      if sounds.swap_remove(dead.handle) is some(sound) {
        Console.print("{removed[dead.place]}'s {sound} stops")
      }
    }
  }

  for at, left in springs.lists.left {
    right = springs.lists.right[at]
    Console.print("{colors[left]} {knots.lists[left]} pulls {colors[right]} {knots.lists[right]}")
  }
}
```
```text
B's creak stops
blue C pulls gray D
gray D pulls red A
```

| Call on a report | What it does |
|-|-|
| `size_before()`, `size_after()` | Return the pool's sizes on each side of the sweep. |
| `removed_positions()` | Returns the removed entries' old positions, in order. An index here is an entry's *place* among the removed ones. |
| `fate(position)` | Returns `:kept(new_position)` or `:removed(place)`, in constant time. It fails with `NoSuchPosition` if that position wasn't in the pool. |
| `squeeze(edit lists)` | Sweeps anything that a pool could hold, as if it had been in this one, and returns the removed items. It fails with `WrongSize` unless each list has `size_before()` items. |
| `relink(edit links, lost)` | Rewrites a list of Ints or u32s, which may be one of a pool's own. A link to a removed entry becomes `lost`, and the indices of those are returned in ascending order. Links that were lost already stay so, and aren't listed. It fails with `LostIsPosition` if `lost` was a position before the sweep, even if there are no links. Otherwise it fails with `BadLink` for the first link that's neither lost nor such a position. |
| `dead_handles()` | Returns a `handle` and a `place` for each removed entry that you ever took a handle to, even after marking it. They're in order of place. |

A report stays true whatever happens to the pool, and you can use it any number of times. Links among the removed entries are returned as they were.

## Giving memory back

A sweep keeps the lists' spare room, since new entries usually need it. `trim()` frees that room, and the pool's own, but not the room inside an item such as a text. No entry changes its position, and holes stay. You can trim at any time, even if a list has the wrong size.

Trim after a large wave of entries has died, and not in every step. A trim copies each list that has spare room, and holds both copies meanwhile, and the next append copies them again.

**After a wave has been swept out entirely, a trimmed pool holds at most 64 KB more than it did before the wave.** If the game has gone on, that's 64 KB more than it would have held with no wave. It's so in JavaScript too, once the host has collected its garbage. There are three limits.

- Entries that were appended while the wave was in the pool, and at most the next 64, may keep some of its memory, which is about 3 MB for a wave of five million. Once they've been swept out, the next trim gives it back, even if you've gone on taking handles or have trimmed before.
- Entries that are scattered all through a wave count as part of it. If over 1,500 of those outlast the rest, the wave is in the pool until they've been swept out too.
- After very long use, a pool may also keep a few bytes for each of its [worn-out slots](#how-it-works).

## Where the proofs stop

- The calls are proved type by type, here for the records and items in proved.stet, tests/large.stet, the demo and the benchmarks. Those have Bools, every built-in number up to 64 bits, texts and records.
- To have a rule proved for your own types, claim it on a function of yours that calls the pool. Only what your claim depends on is proved, so `claim never panics` rules out crashes, and not wrong answers.
- **Your own `claim never panics` may not be proved, even with `stet prove --thorough`.** In an importing project, one wasn't for a function that takes a handle, calls `sweep_if_due` and trims. A program that says `must not panic` can't be released with this package.
- `mark_where` is proved just with the tests that this project gives it. Which entries it marks is proved only for a test that changes nothing and uses no port, so not for one that draws random numbers. That it can't crash or hang is proved only for the test in proved.stet.
- The random draw in `Pool(…)` is assumed to end and not to panic, and no proof says that it's fair. To claim `terminates` of a function that makes a pool, use `Pool.numbered`.
- No claim is about time, so that `fate` takes constant time isn't proved, though it has no loop.
- The proofs assume std's claims, and that threads and vector instructions give a plain loop's results.
- They can't stop you from reordering `lists`, giving two pools one number, using a handle in a copy that was made before you took it, or skipping or repeating a report.

The claims are on the calls in dense_pool.stet and report.stet, and proved.stet has some that span several calls. `stet prove --list-claims` lists them.

`stet test --scripts` runs the tests. They compare the pool and its reports with a plain list of rows on generated steps. The scripts in test/ take a million entries of every item type through the real vector instructions and threads, weigh native and JavaScript pools around large waves, and run this page's examples.

## How it works

**Sweeps.** Lists of Bools and of the built-in numbers up to 64 bits are squeezed by SIMD shuffles, eight items at a time, or four if they're 64-bit. Other items, such as records, texts and ranged numbers, are moved one at a time. So for the fastest sweep, keep a position as `x`, `y` and `z` lists, and not as one list of records. A plain loop of your own can be vectorized too, if it does simple arithmetic on the lists at `at` and begins with `if pool.is_marked(at) { continue }`.

**Threads.** A large sweep uses several cores, with a list to each. That starts at about 200,000 entries in four lists of F32s, or fewer in more lists. `STET_CORES=1` keeps it on one. Since it may use threads, a native program gets Stet's full runtime, which adds 1 MB and allocates a little more slowly.

**Handles.** The pool tracks entries in *blocks* of up to 64 neighbors, which cover every entry up to the last that has a handle. Each block has a *slot* in a table, which its handles name, so a trim can't shrink the table past a slot that's in use. It's proved that a new block takes the lowest vacant slot, and that a trim drops every slot after the last that's in use. `find` checks on every call that its answer is inside the pool. Only a handle from a copy, or from another pool with the same number, could fail that, and it's reported gone.

**Running out of handles.** A slot wears out after it has held some 67 million blocks, and isn't used again. It's proved that `handle_at` succeeds at the first 2^32 - 1 positions, less one for each worn-out slot, and that trimming wears out no slot, though it may shorten a slot's life. How long a slot lasts is only tested, and so is that frequent trims and busy slots don't age the others.

**Memory.** A handle takes 16 bytes. Apart from your lists, a pool takes a byte an entry, and about a byte more once it has handles. If long-lived entries are scattered thinly among short-lived ones, that can rise to 36 bytes. A report keeps a quarter of a byte for each entry, 9 bytes for each removed one and 24 for each dead handle.

An entry that outlasts a wave can keep up to 40 bytes for each block that the pool had at its peak. A trimmed pool also keeps up to 8 KB, by which dead handles stay gone when the table grows again. If over 500 slots have worn out, each may take 16 bytes more, even beyond the 64 KB.

test/memory.sh prints the figures below. The pool has 1,000 entries, with three lists of F32s, one of Ints and a handle to each entry. The wave is five million more, all with handles.

| When | Bytes |
|-|-:|
| Before the wave | 21,640 |
| After it's swept out | 134,283,264 |
| After a trim | 21,648 |
| After a trim, if the wave's last entry remains | 2,538,053 |

## Timings

These are from four cores of a 2 GHz Xeon with AVX-512. With AVX2 alone, they're up to about a fifth more. To run a benchmark, use `stet build bench/main.stet -o tmp/bench && tmp/bench`.

bench/main.stet marks and sweeps five lists (two F32s, a u16, a u8 and an Int), and compares that with a `retain` on each. These are microseconds.

| Entries | Dead | `retain` | Pool | With handles to all |
|-:|-:|-:|-:|-:|
| 100,000 | 1% | 430 | 110 | 130 |
| 100,000 | 10% | 900 | 130 | 150 |
| 100,000 | 50% | 2,700 | 200 | 220 |
| 1,000,000 | 10% | 9,500 | 1,000 | 1,100 |

bench/report.stet times reports in a pool of a million, with the same five lists. These are milliseconds, on a busier machine than the table above had.

| Dead | Handles | `sweep` | `sweep_with_report` | `squeeze` of five lists | `relink` of a million |
|-:|-:|-:|-:|-:|-:|
| 1% | 0 | 1.1 | 1.3 | 0.8 | 5 |
| 10% | 0 | 1.2 | 1.7 | 1.0 | 6 |
| 10% | 200,000 | 1.7 | 3.1 | 0.9 | 7 |
| 10% | 1,000,000 | 1.8 | 4.2 | 0.9 | 6 |
| 50% | 1,000,000 | 2.4 | 9.2 | 1.5 | 13 |

bench/particles.stet runs 5,000 steps of a game with 200,000 particles in eleven lists, in 2.2 s. It then runs 300 steps of a million that all have handles, in 0.8 s and 90 MB. Half of that time is the caller's own walk over the lists. bench/unusual.stet times a tiny pool, texts and scattered handles.

bench/trim.stet trims a pool of 1,000 entries after a wave of five million, in about 0.6 ms. A trim with nothing to free takes 5 microseconds in that small pool, but longer in a larger one. In a pool of a million with a handle at its end, it takes about 0.5 ms.

`Pool(…)` asks the system for its number, which takes about 0.4 microseconds.
