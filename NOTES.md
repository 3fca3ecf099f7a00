# Notes

## Open questions about the spec
- **When does an automatic sweep run?** The spec says that the package decides when, but not in which call. A sweep in the middle of marking would move entries under the caller's loop. So marking never sweeps: the caller calls `sweep_if_due` once a step, and the pool decides there.
- **A share of what?** It's taken as holes over all entries, holes included. Exactly the share is not "exceeding" it, so a share of 0 sweeps at the first hole, and a share of 100% never sweeps by itself.
- **Is a marked entry gone before it's swept?** It's taken to be, so that what a handle reports doesn't depend on when the pool chooses to sweep.

## Rules that must always hold
1. Survivors keep their order, and each keeps all of its own values, in every list.
2. Every entry that I mark comes back from a sweep exactly once, with its own values, and no other entry does.
3. My handle finds its original entry, or tells me that it's gone. It never finds another entry, even after its slot is reused.
4. My handle never says "gone" of an entry that I haven't marked.
5. An automatic sweep happens when holes exceed the share that I chose, and only then.
6. Lists of different sizes are refused, and the refusal changes nothing.
