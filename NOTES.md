# Notes

## Open questions
- **Is it all right that a generic helper has to name the package's failures?** If a helper takes a
  closure that `fails E` and hands it to `attempt`, Stet lets no code in `attempt` see that the
  failure is an inner attempt's `LostCheckpoint`. So it's passed on as it is, though the work was
  undone. Rule 8 still holds. README.md says how to declare the closure so that this can't happen.

## Rules that must always hold
1. Two keys are together exactly when a chain of unions that haven't been rolled back connects them.
2. A group's size is the number of its keys, and its value is the merge of their values, each used
   once. If the merge is associative and commutative, the order of the unions doesn't matter.
3. Rolling back gives me exactly the keys, groups and values that I had at the checkpoint.
4. A stale checkpoint is refused, and never becomes usable again.
5. A call that's refused, a merge that fails and a union of keys that are already together change
   nothing.
6. A lookup takes logarithmic time, and a rollback costs only as much as the changes that it undoes.
7. After `release_all`, my groups are as they were, no earlier checkpoint ever works on those sets
   again, and they hold no replaced value.
8. If `attempt` fails with anything but `LostCheckpoint`, my keys, groups and values are exactly as
   they were before that call, however attempts are nested.
9. No call but `checkpoint` and `attempt` needs `may use Random`.

## Other rules
- `UnknownKey` says whether a union's first or second key is unknown. If both are, it's the first.
- If an attempt's closure leaves other sets in place of the ones that it was given, they stay, and
  `attempt` fails with `LostCheckpoint`. The exception is a copy that was made inside this attempt
  and still has its checkpoint.
- A copy of the sets has the checkpoints that were open when it was made. Those that either opens
  afterward belong to that one alone. Other sets refuse them with `StaleCheckpoint`.
