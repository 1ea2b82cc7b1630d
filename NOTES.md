# Notes

## Open questions
- **Is it all right that `checkpoint` and `attempt` need the grant `may use Random`?** A copy of the
  sets is the same value as the original, so only something from outside can make their next
  checkpoints differ. Without a random stamp, one's checkpoint would silently roll the other back.
  The price is that code which may use no ports can't roll back at all. The other ways are to forbid
  copies, or to drop the rule about them below.
- **Should `attempt` have a failure of its own, for when it couldn't roll back?** Today that's
  `StaleCheckpoint`, which it also passes on from a closure that it did undo. So a caller can't tell
  from that failure whether the changes stayed. A new type would say so, but would break callers
  that match on the failure.

## Rules that must always hold
1. Two keys are together exactly when a chain of unions that haven't been rolled back connects them.
2. A group's size is the number of its keys, and its value is the merge of their values, each used
   once. If the merge is associative and commutative, the order of the unions doesn't matter.
3. Rolling back gives me exactly the keys, groups and values that I had at the checkpoint.
4. A stale checkpoint is refused, and never becomes usable again.
5. A call that's refused, a merge that fails and a union of keys that are already together change
   nothing.
6. A lookup takes logarithmic time, and a rollback costs only as much as the changes that it undoes.
7. After `release_all`, my groups are as they were, no earlier checkpoint ever works on those sets
   again, and they hold no replaced value.

## Other rules
- `UnknownKey` says whether a union's first or second key is unknown. If both are, it's the first.
- If an attempt's closure releases or rolls back to a checkpoint from before the attempt, the sets
  stay as the closure left them, and `attempt` fails with `StaleCheckpoint`, whatever the closure
  returned or failed with.
- The same goes if the closure leaves other sets in place of the ones that it was given, unless
  they're a copy that was made inside this attempt.
- If the closure fails with a `StaleCheckpoint` of its own, as by using one that was already stale,
  the attempt is undone as for any other failure.
- A copy of the sets has the checkpoints that were open when it was made. Those that either opens
  afterward belong to that one alone. Other sets refuse them with `StaleCheckpoint`.
