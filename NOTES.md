# Notes

## Open questions
- **Should a checkpoint from another `DisjointSets` be refused?** SPEC.md only speaks of stale ones.
  Telling two values apart takes a random number, and so a port that every user would have to grant.
  For now the compiler refuses a checkpoint whose key or value type differs, and one from sets of
  the same types is taken for this value's checkpoint of the same number, if that's open.

## Rules that must always hold
1. Two keys are together exactly when a chain of unions that haven't been rolled back connects them.
2. A group's size is the number of its keys, and its value is the merge of their values, each used
   once. If the merge is associative and commutative, the order of the unions doesn't matter.
3. Rolling back gives me exactly the keys, groups and values that I had at the checkpoint.
4. A stale checkpoint is refused, and never becomes usable again.
5. A call that's refused, a merge that fails and a union of keys that are already together change
   nothing.
6. A lookup takes logarithmic time, and a rollback costs only as much as the changes that it undoes.

## Other rules
- `UnknownKey` says whether a union's first or second key is unknown. If both are, it's the first.
- If an attempt's closure releases or rolls back to a checkpoint from before the attempt, the sets
  stay as the closure left them, and `attempt` fails with `StaleCheckpoint`, whatever the closure
  returned or failed with.
- A copy of the sets has the checkpoints that were open when it was made. Those that either opens
  afterward belong to that one alone.
