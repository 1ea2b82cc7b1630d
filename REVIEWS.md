# Reviews

## 2027-01-06, at c261748: no bug found
I tried it from programs that add it as a package:
- 12 million random steps against a model of my own. Most were updates of one group, among nested
  checkpoints, rollbacks, releases and attempts. Every value and list agreed after every step.
- Drags of 5 and 10 million steps, with a checkpoint and its release, or a failed attempt that adds
  and joins, at each step. They took under a second, and no more memory.
- A million Int keys that differ only in their high bits, a million pairs as keys, a million adds
  that were each rolled back at table sizes near a power of two, and attempts 10,000 deep.
- Optional, empty, recursive and record keys, and values that are none, NaN, `()` or can't be
  copied. `stet release` passed for those programs. A merge and a change that fail on other sets.
- README.md's example, and updates without `may use Random`.

### For the owner to decide
README.md or NOTES.md names each of these gaps, so I don't count them as bugs. I saw each one.
1. **A drag that leaves a checkpoint open at each step still takes 3 GB.** Open P. Then 20,000
   times, open Q, update a, roll back to Q, and update a to a list that's one item longer. It's easy
   to take that rollback for the end of Q. Releasing Q at each step keeps the memory flat. This is
   NOTES.md's open question. Dragging two groups by turns takes 3 GB too, as the ticket allows.
2. **An attempt can say that it wasn't undone when it was.** Hand a closure to `attempt` through a
   generic helper that declares just `fails E`. The closure updates a from 1 to 99, and passes on an
   inner attempt's `LostCheckpoint`. The helper fails with "its changes weren't undone", but a is 1.
3. **A stale checkpoint opens again if you put a copy back.** Open P, copy the sets, release P and
   assign the copy to your variable: `is_open(P)` is true. That follows from the rule for copies,
   but NOTES.md's rule 4 says "never" with no exception.
4. **A copy that was made inside an attempt goes on keeping old values,** with no checkpoint that
   its owner can see. Updating two groups by turns, one of them as in 1, took 3 GB. After
   `release_all` it took 1 MB.
5. **In a user's test that has parameters, unrelated sets accept each other's checkpoints,** unless
   the test asks for `FakeRandom`. Both stamps were 0 on the first try.
