# Reviews

## 2027-01-07, at a9a9a12

One small bug. No call lost an entry or gave a wrong answer, outside the limits that README.md names.

**Tried,** from a separate project that imports the package:
- 3,000 random runs of 300 steps against a plain model, and 12 with batches of up to 800,000. They mixed appends, handles, marks, sweeps with reports, links, copies and trims. They ran as native code, with and without AVX-512, and on one core.
- Five ragged waves in a row, with trims during them, in pools of 0 to 100,000 entries. Each pool ended under 8 KB above where it began.
- NaNs, negative zero, items of 4 KB and of no size, an item nested a million deep, a record with no lists, a skipped field, and large sweeps from several tasks and cores at once.
- Five million entries appended singly, with their handles in a Map (0.6 s), thinly scattered handles, and repeated trims. A trim with nothing to free takes 0.5 ms in a pool of a million with a handle at its end, so README.md's 5 microseconds is just for the small pool.

### Bug: a record with a `where` builds if it's never swept, and `append` then panics

```stet
import games/dense_pool { Pool, Share }

data Ships { x: List<Int>, y: List<Int> } where x.size == y.size

fn main() {
  var pool = Pool(Ships { x: [], y: [] }, Share.percent(25))
  pool.append(Ships { x: [1], y: [2] })
  Console.print("{pool.size()}")
}
```

- **Right answer:** the build is refused, since README.md says that a record with a `where` doesn't build. Or else it prints 1, since both records are valid, and no call may crash (NOTES.md, rule 7).
- **What it did:** it built, and then exited with 101: `stopped: Where at …/lists.stet:237 (not a valid Ships)`.
- It's minor, since it only hits a program that doesn't sweep yet. One that does is refused with a clear message.

### For the owner to decide

README.md allows each of these, but they could hurt a user.

1. **A game that goes on taking handles can keep a wave's 2.8 MB through many trims.** Ten entries were born each step, each with a handle, and lived 100 steps. `sweep_if_due` ran each step, at 25%, and `trim` every 600 steps. A wave of five million came at step 200, and died at step 203. After the tenth trim, at step 6,000, the pool held 2,837,572 bytes, against 25,648 with no wave. Every entry that had seen the wave was dead by step 303, so README.md's "Trim again when those entries are gone" didn't help. The memory was back by step 12,000, or by step 6,000 with a trim every 100 steps. Should the 64 KB hold once those entries are gone?
2. **Copies of a pool accept each other's later handles.** Copy a pool of Gull, append Hawk and take its handle. Go back to the copy, append Kite and take a handle to Gull. Hawk's handle now finds Kite. It's easy to copy a pool without meaning to: of the two from `List.filled(2, Pool(…))`, one's handle marked the other's entry. SPEC.md makes no exception for copies.
3. **Sorting `lists` goes unnoticed.** After sorting a pool of Tern and Gull, Tern's handle found Gull, and `sweep_if_due` didn't object.
4. **Applying a report twice goes unnoticed.** In a pool of 0 to 3, with 0 swept out, a link to entry 2 led to entry 1 after a second `relink`, which listed nothing.

### What's called proved

Two slips, each made in a scratch copy, showed where README.md said too much.
- Making each slot of handles wear out after two uses left all 279 claims proved. Two tests caught it. So "Handles don't run out early" is only partly proved.
- With `sweep_if_due` sweeping just when it shouldn't, a caller's `claim never panics` about it was still proved. So that claim doesn't get the other rules proved for the caller's types.
