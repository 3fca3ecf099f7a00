# Notes

## Rules that must always hold
1. Survivors keep their order, and each keeps all of its own values, in every list.
2. Every entry that I mark comes back from a sweep exactly once, with its own values, and no other entry does.
3. In its own pool, my handle finds its original entry until I mark that, and then tells me that it's gone. It never finds another entry, even after its slot is reused, or in a pool that was made separately. README.md gives the limits for pools that have the same number, and for copies.
4. I don't run out of handles before I have billions of entries. That outranks README.md's 64 KB for a trimmed pool, which remembers just which slots are worn out, though thousands of those could take more.
5. An automatic sweep happens when holes exceed the share that I chose, and only then.
6. Lists of different sizes are refused when I register, append to or sweep them. If they aren't the pool's size, the next `sweep_if_due`, in either form, tells me so, whether or not a sweep is due.
7. A refusal, by the pool or by a report, changes nothing.
8. No call crashes or hangs, provided that any position that I give the pool is inside it. A report can be given any position.
9. After I apply a report, each outside item is still beside its own entry, and each link leads to the same entry as before, or is lost because that entry was removed.
10. A report gives back exactly the handles that I took to the entries that its sweep removed, once each.
11. Trimming changes no entry, position, mark or count.

## Other rules that a user would notice
- The lists are registered when the pool is made, and no list can be added later.
- Marking an entry twice is harmless, and counts once. A mark can't be undone.
- Holes that are exactly the share don't exceed it. So a share of 0 sweeps at the first hole, and a share of 100% never sweeps by itself.
- Removed entries come back in the order that they had in the pool, not the order in which they were marked.
- All handles to one entry are equal. A handle that's taken to a marked entry reports it gone.
- A pool can have 2^32 - 1 blocks of handles. `handle_at` then fails with `TooManyHandles`.
- A sweep with a report gives one even if there are no holes.
- A handle counts as taken once `handle_at` has returned it, even if I didn't keep it. One that was taken before a pool was copied is in the reports of both copies.
- A plain sweep's dead handles aren't saved for a later report.
