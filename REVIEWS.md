# Reviews

## 2027-01-07, at a9a9a12

One small bug. No call lost an entry or gave a wrong answer, outside the limits that README.md names.

**Tried,** from a separate project that imports the package:
- 3,000 random runs of 300 steps against a plain model, and 12 with batches of up to 800,000. They mixed appends, handles, marks, sweeps with reports, links, copies and trims. They ran as native code, with and without AVX-512, and on one core.
- Five ragged waves in a row, with trims during them, in pools of 0 to 100,000 entries. Each pool ended under 8 KB above where it began.
- NaNs, negative zero, items of 4 KB and of no size, an item nested a million deep, a record with no lists, a skipped field, and large sweeps from several tasks and cores at once.
- Five million entries appended singly, with their handles in a Map (0.6 s), thinly scattered handles, and repeated trims. A trim with nothing to free takes 0.5 ms in a pool of a million with a handle at its end, so README.md's 5 microseconds is just for the small pool.

### Bug: a record with a `where` builds if it's never swept, and `append` then panics

```stet
import games/dense_pool { Pool, Share }

data Ships { x: List<Int>, y: List<Int> } where x.size == y.size

fn main() {
  var pool = Pool(Ships { x: [], y: [] }, Share.percent(25))
  pool.append(Ships { x: [1], y: [2] })
  Console.print("{pool.size()}")
}
```

- **Right answer:** the build is refused, since README.md says that a record with a `where` doesn't build. Or else it prints 1, since both records are valid, and no call may crash (NOTES.md, rule 7).
- **What it did:** it built, and then exited with 101: `stopped: Where at …/lists.stet:237 (not a valid Ships)`.
- It's minor, since it only hits a program that doesn't sweep yet. One that does is refused with a clear message.

### For the owner to decide

README.md allows each of these, but they could hurt a user.

1. **A game that goes on taking handles can keep a wave's 2.8 MB through many trims.** Ten entries were born each step, each with a handle, and lived 100 steps. `sweep_if_due` ran each step, at 25%, and `trim` every 600 steps. A wave of five million came at step 200, and died at step 203. After the tenth trim, at step 6,000, the pool held 2,837,572 bytes, against 25,648 with no wave. Every entry that had seen the wave was dead by step 303, so README.md's "Trim again when those entries are gone" didn't help. The memory was back by step 12,000, or by step 6,000 with a trim every 100 steps. Should the 64 KB hold once those entries are gone?
2. **Copies of a pool accept each other's later handles.** Copy a pool of Gull, append Hawk and take its handle. Go back to the copy, append Kite and take a handle to Gull. Hawk's handle now finds Kite. It's easy to copy a pool without meaning to: of the two from `List.filled(2, Pool(…))`, one's handle marked the other's entry. SPEC.md makes no exception for copies.
3. **Sorting `lists` goes unnoticed.** After sorting a pool of Tern and Gull, Tern's handle found Gull, and `sweep_if_due` didn't object.
4. **Applying a report twice goes unnoticed.** In a pool of 0 to 3, with 0 swept out, a link to entry 2 led to entry 1 after a second `relink`, which listed nothing.

### What's called proved

Two slips, each made in a scratch copy, showed where README.md said too much.
- Making each slot of handles wear out after two uses left all 279 claims proved. Two tests caught it. So "Handles don't run out early" is only partly proved.
- With `sweep_if_due` sweeping just when it shouldn't, a caller's `claim never panics` about it was still proved. So that claim doesn't get the other rules proved for the caller's types.

## 2027-01-07, a second review, at a7cbbdb

One bug, in JavaScript builds only. Again no call lost an entry or gave a wrong answer, outside the limits that README.md names. The code hasn't changed since the review above, so its bug is still open.

**Tried,** where that review didn't look:
- JavaScript and Wasm: the package's tests (85 pass in each), a million handles through sweeps with reports and trims, and the memory around waves. A second wave after a trim didn't grow Wasm's memory.
- A library for Python that makes large sweeps after a `fork`, and from six threads at once. A release of the package, and of a program that imports it.
- Large sweeps in a canceled task, past a deadline and in an isolated task, and with one `Frozen` shared by four lists on four threads.
- Records of 96 lists, and ones that are generic or have defaults or private fields. A pool as a constant, and as an item. Items of 16 MB, stored functions and the pool's own handles. A list with a `where`, a record with a claim and a nested record with a `where` are refused when a program that sweeps is built.
- Native memory after a small wave in a pool of five million, and after a wave in which thinly scattered older entries died. Neither ended more than 8 bytes up.

### Bug: in a JavaScript build, a trim doesn't give back all of a large wave's memory

```stet
import games/dense_pool { Pool, Share, WrongSize }

data Sparks { x: List<F32>, y: List<F32> }
pub type Game { pool: Pool<Sparks> }

fn sparks(n: Size) -> Sparks { Sparks { x: List.filled(n, F32(1)), y: List.filled(n, F32(2)) } }

export fn Game.new() -> Game fails WrongSize { Game { pool: Pool(sparks(1000), Share.percent(25)) } }

export fn Game.wave(edit self, count: Size) fails WrongSize {
  @pool.append(sparks(count))
  @pool.mark_where((_, at) => at >= 1000)
  _ = @pool.sweep()
  @pool.trim()
}
```

Build that with `--lib js`. In node 20 with `--expose-gc`, make a `Game`, call `wave(5000000)`, run `gc()` a few times with pauses, and read `process.memoryUsage()`.

- **Right answer:** at most 64 KB more than before the wave. The wave is swept out entirely, and the caller has dropped the removed entries. README.md and NOTES.md make no exception for JavaScript.
- **What it did:** `arrayBuffers` went from 26,915 bytes to 20,026,947, in a release too. That's one whole list of the wave. It was the same after 10,000 more waves of 100, and the 20 MB outlasted `free()` of the Game.
- With two lists of short texts, `heapUsed` went from 4 MB to 337 MB, and stayed there in the same way. A wave of 300,000 of those left 20 MB.
- With the F32s, a wave of 300,000 left nothing, and one of 400,000 left 1.6 MB. It doesn't add up, since each large wave's share replaces the last one's. A pool that's a single List kept 20 MB too, but later small waves freed it. Truncating and shrinking a list with no pool left nothing.

### For the owner to decide

1. **A library for Python, Rust or Go can't pass `WrongSize` on.** The example above doesn't build for Python: "`Game.new` can't be exported to Python. It fails with a type that isn't pub, or that's in a private module." Rust and Go refuse such exports too, while C, JavaScript and Wasm accept them. Catching the failure in each export works. Should it be exportable?
2. **Levels that start from the same seed mistake each other's handles.** I made a pool of Gull and one of Kite, each under its own `Random` with the seed 7, and took a handle in each. Gull's handle then marked Kite, which was swept out. README.md warns of this, but games often fix a seed for replays, and nothing fails.
3. **One sweep without a report misleads links silently.** In a pool of A to D with a link to B, `sweep_if_due` removed A, and `sweep_with_report` then removed D. `relink` with that report succeeded and listed nothing, and the link led to C. README.md warns of this too.
