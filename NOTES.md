# Notes

## Rules that must always hold
1. Two keys are together exactly when a chain of unions that haven't been rolled back connects them.
2. A group's size is the number of its keys, and its value is the merge of their values, each used
   once. An updated value stands in for those of the keys that the group had then. If the merge is
   associative and commutative, the order of the unions between two updates doesn't matter.
3. An update is given its group's present value, in a run too, and changes nothing but that value.
4. A call that's refused, a merge or an update that fails, and a union of keys that are already
   together change nothing.
5. `members` gives exactly the keys that are together with mine, and the members of all the `groups`
   are every key, once.
6. A group that `changed_since` leaves out has just the keys and the value that it had at the
   checkpoint.
7. Rolling back gives me exactly the keys, groups, values and lists that I had at the checkpoint. An
   attempt that fails with anything but `LostCheckpoint` gives me those from before it, however
   attempts are nested.
8. A stale checkpoint is refused, and no call on those sets opens it again. `release_all` makes every
   earlier checkpoint stale, and leaves my groups as they were.
9. A copy has its own checkpoints: those that were open when it was made, and those that it opens.
   Closing one in the original leaves it open in the copy, so it works again if I assign the copy to
   my variable. Sets refuse any checkpoint that isn't their own with `StaleCheckpoint`.
10. Calls stay cheap, amortized, however often I add and undo:
    - A lookup takes logarithmic time, and a union and its undoing stay cheap however large both
      groups are. The cost of `members` doesn't depend on the keys outside the group.
    - A rollback costs only as much as the changes that it undoes, and `changed_since` about a lookup
      for each. A run of updates is one change, and its steps take no longer as it goes on.
    - What a copy costs doesn't grow with the number of keys that were added and then undone.
11. With no checkpoint open, as after `release_all`, the sets hold no replaced value. A run takes no
    more memory as it goes on. It keeps the value from before it, and at most one for each checkpoint
    that was opened during it and is still open.
12. No call but `checkpoint` and `attempt` needs `may use Random`.
13. A program that says `must not panic` can be released, if it has Int or Text keys, Int values and
    closures that can't panic. Other programs don't have to prove that, or to allow an opt-out.
14. A broken internal rule never becomes a failure or a default.

## Other rules
- `UnknownKey` says whether a union's first or second key is unknown. If both are, it's the first.
- If an attempt's closure leaves other sets in place of the ones that it was given, they stay, and
  `attempt` fails with `LostCheckpoint`. The exception is a copy that was made inside this attempt
  and still has its checkpoint.
