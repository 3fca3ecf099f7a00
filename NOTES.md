# Notes

## Open question
Do other entries that are scattered all through a wave count as part of it? I've taken it that they do. Say one entry in every 64 of a wave's run is an ordinary one, and they outlast the wave. They hold all of its slots, so entries that come before they're gone get higher ones, and keep the wave's 2.5 MB until they've been swept out too. That's more than "the next 64". It takes over 1,500 such entries to pass 64 KB. Ruling it out needs a table of handles with gaps, which would slow `find`.

## Rules that must always hold
1. Survivors keep their order, and each keeps all of its own values, in every list.
2. Every entry that I mark comes back from a sweep exactly once, with its own values, and no other entry does.
3. My handle finds its original entry, or tells me that it's gone. It never finds another entry, even after its slot is reused, or in a pool that was made separately. README.md gives the limits for pools that have the same number, and for copies.
4. In its own pool, my handle never says "gone" of an entry that I haven't marked.
5. An automatic sweep happens when holes exceed the share that I chose, and only then.
6. Lists of different sizes are refused when I register, append to or sweep them, and the refusal changes nothing.
7. No call crashes or hangs if I give it a position inside the pool, and I don't run out of handles before I have billions of entries.
8. If my lists aren't the pool's size, the next `sweep_if_due`, in either form, tells me so, and changes nothing.
9. After I apply a report, each outside item is still beside its own entry, and each link leads to the same entry as before, or is lost because that entry was removed.
10. A report gives back exactly the handles that I took to the entries that its sweep removed, once each.
11. No use of a report crashes or hangs, and a refusal changes nothing.
12. Trimming changes no entry, position, mark or count.
13. Trimming never crashes or hangs.

## Other rules that a user would notice
- An automatic sweep runs only in `sweep_if_due` and `sweep_if_due_with_report`. Marking never sweeps, since that would move entries under the caller's loop.
- The share is of all entries, holes included, and exactly the share doesn't exceed it. So a share of 0 sweeps at the first hole, and a share of 100% never sweeps by itself.
- A marked entry is gone at once, so what a handle reports doesn't depend on when the pool sweeps.
- `lists` is open, and reordering it is the caller's mistake. After a sort, or a `swap_remove` and a `push`, handles find the wrong entries and nothing fails.
- Removed items are copied, and large sweeps use threads.
- Removed entries come back in the order that they had in the pool, not the order in which they were marked.
- Marking an entry twice is harmless, and counts once. A mark can't be undone.
- All handles to one entry are equal. A handle to an entry that's already marked reports it gone.
- Randomness only tells pools apart. No position, count or removed entry depends on the draw.
- Handles are tracked in blocks of up to 64 neighboring entries, and a pool can have 2^32 - 1 blocks. `handle_at` then fails with `TooManyHandles`, and changes nothing.
- The lists are registered when the pool is made, and no list can be added later.
- Every field of the record is swept, unless the caller's own `is Lists` line says to `skip` it.
- A record of lists can't have a `where`, even if it's nested, since the pool changes its lists one at a time. A program that makes a pool of one, or has a report sweep one, doesn't build.
- A sweep doesn't give the lists' spare memory back, since new entries usually need it. Only `trim` does.
- `trim` frees the spare room of every registered list and of the pool's own records, but not the room inside an item, or in a field that's skipped. It's never refused, even if a list has the wrong size.
- After a wave has been swept out entirely, a trimmed pool holds at most 64 KB more than it did before the wave. That's so in JavaScript too, and if the game has gone on, it's 64 KB more than with no wave. Only entries that were appended while the wave was in the pool, and at most the next 64, may keep its memory until they've been swept out.
- The rules on handles hold however often I trim. Rule 7 outranks the 64 KB: the pool remembers just which slots of handles are worn out, though thousands of those could take more.
- A sweep with a report sweeps or refuses exactly when the plain form would. Only a sweep gives a report, even one with no holes.
- A report stays true of its own sweep, whatever happens to the pool, and can be used any number of times.
- A report finds where any old position went in constant time, and refuses a position that wasn't in the pool.
- A report refuses outside lists that aren't the size that the pool was before its sweep.
- A lost value that was a position before the sweep is refused before any link is looked at, so even if there are no links. Otherwise the first link that's neither lost nor such a position is refused.
- The indices that `relink` returns are ascending, and leave out links that were lost already.
- A handle counts as taken once `handle_at` has returned it, even if its entry was already marked or I didn't keep it. One that was taken before a pool was copied is in the reports of both copies.
- A plain sweep's dead handles aren't saved for a later report.
