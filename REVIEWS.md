# Reviews

## 2027-01-06, at c261748: no bug found
I tried it from programs that add it as a package:
- 12 million random steps against a model of my own. Most were updates of one group, among nested
  checkpoints, rollbacks, releases and attempts. Every value and list agreed after every step.
- Drags of 5 and 10 million steps, with a checkpoint and its release, or a failed attempt that adds
  and joins, at each step. They took under a second, and no more memory.
- A million Int keys that differ only in their high bits, a million pairs as keys, a million adds
  that were each rolled back at table sizes near a power of two, and attempts 10,000 deep.
- Optional, empty, recursive and record keys, and values that are none, NaN, `()` or can't be
  copied. `stet release` passed for those programs. A merge and a change that fail on other sets.
- README.md's example, and updates without `may use Random`.

### For the owner to decide
README.md or NOTES.md names each of these gaps, so I don't count them as bugs. I saw each one.
1. **A drag that leaves a checkpoint open at each step still takes 3 GB.** Open P. Then 20,000
   times, open Q, update a, roll back to Q, and update a to a list that's one item longer. It's easy
   to take that rollback for the end of Q. Releasing Q at each step keeps the memory flat. This is
   NOTES.md's open question. Dragging two groups by turns takes 3 GB too, as the ticket allows.
2. **An attempt can say that it wasn't undone when it was.** Hand a closure to `attempt` through a
   generic helper that declares just `fails E`. The closure updates a from 1 to 99, and passes on an
   inner attempt's `LostCheckpoint`. The helper fails with "its changes weren't undone", but a is 1.
3. **A stale checkpoint opens again if you put a copy back.** Open P, copy the sets, release P and
   assign the copy to your variable: `is_open(P)` is true. That follows from the rule for copies,
   but NOTES.md's rule 4 says "never" with no exception.
4. **A copy that was made inside an attempt goes on keeping old values,** with no checkpoint that
   its owner can see. Updating two groups by turns, one of them as in 1, took 3 GB. After
   `release_all` it took 1 MB.
5. **In a user's test that has parameters, unrelated sets accept each other's checkpoints,** unless
   the test asks for `FakeRandom`. Both stamps were 0 on the first try.

## 2027-01-06, at 876c6d4: one bug, in what a copy costs
I found no wrong answer. I looked where the review above didn't, from programs that add the package:
- Known answers on 200,000 keys, joined and rolled back three times, for 11 kinds of key. They
  included long texts that differ only in the middle, nested lists, i128s, Decimals and Frozen trees.
- Representatives and values passed straight back into `add`, `union` and `update`, and a Frozen
  value a million deep that was rolled back, released and dropped.
- Sets built as a constant, merges that count or print, `return` and `try` in an attempt, a canceled
  attempt, and copies with open checkpoints in eight tasks and in `tasks.isolated`.
- 300,000 random steps against a model, through a Python build, with empty, NUL and Unicode keys.
  JavaScript and WebAssembly builds compile, but I didn't run them.
- The time and memory of a copy after a rollback.

### Bug: a copy still pays for keys that were rolled back
**Input.** A large import is undone, and the user then keeps copies, as snapshots or as a search's
best answer:

```stet
var sets = DisjointSets<Int, Int>.new()
for key in 0..3 { sets.add(key, 1) }

start = sets.checkpoint()
for key in 3..1_000_003 { sets.add(key, 1) }
sets.roll_back(start)
sets.release(start)

var kept = List<DisjointSets<Int, Int>>()
for _ in 0..400 {
  sets.update(0, value => value + 1)
  kept.push(copy sets)
}
```

**The right answer.** The sets have three keys and no checkpoint, so a copy should cost about what
it does if those keys were never added. No page gives the cost of a copy, but README.md offers
copies and a million keys, and doesn't warn that undone keys go on costing anything.

**What it did.** Each copy of the three keys took 8 MB. The last column is the same program with no
keys added after the checkpoint.

| Keys rolled back | Copies | Took | Without them |
|-|-|-|-|
| 1,000,000 | 400, all kept | 3.2 GB | under 1 MB |
| 100,000 | 3,000, all kept | 3 GB | 1 MB |
| 1,000,000 | 200,000, each replacing the last (`best = copy sets`) | 148 s | 27 ms |

A failed attempt that added the keys does the same. `release_all` doesn't help, and a copy of a copy
is just as large.

### For the owner to decide
The five gaps above are still open. README.md names one more, that the proofs don't rule out a panic:

6. **A program that says `must not panic` can't be released if it calls `union`.** `stet prove`
   refuses it, because `union` "may panic". I saw no panic at run time.
