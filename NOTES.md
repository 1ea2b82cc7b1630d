# Notes

## Open questions
- May `roll_back` allocate? To keep rule 16, it sometimes moves the keys to a smaller hash table. So
  a function that calls it can't say `claim never allocates` or `claim never frees`. I took rule 16
  to matter more than releasing such a program.

## Rules that must always hold
1. Two keys are together exactly when a chain of unions that haven't been rolled back connects them.
2. A group's size is the number of its keys, and its value is the merge of their values, each used
   once. An updated value stands in for those of the keys that the group had then. If the merge is
   associative and commutative, the order of the unions between two updates doesn't matter.
3. Rolling back gives me exactly the keys, groups, values and lists that I had at the checkpoint,
   whatever I updated in between.
4. A stale checkpoint is refused, and no call on those sets opens it again. A copy has its own
   checkpoints, so if I assign one to my variable, those that are open in the copy work again.
5. A call that's refused, a merge or an update that fails, and a union of keys that are already
   together change nothing.
6. A lookup takes logarithmic time, and a rollback costs only as much as the changes that it undoes,
   amortized, however often I add and undo.
7. After `release_all`, my groups are as they were, every earlier checkpoint is stale on those sets,
   and they hold no replaced value. A copy from before it keeps its own checkpoints, as in rule 4.
8. If `attempt` fails with anything but `LostCheckpoint`, my keys, groups and values are exactly as
   they were before that call, however attempts are nested.
9. No call but `checkpoint` and `attempt` needs `may use Random`.
10. An update changes its group's value and nothing else. With no checkpoint open, the old value
    isn't kept.
11. `members` gives exactly the keys that are together with mine, and the members of all the `groups`
    are every key, once.
12. A group that `changed_since` leaves out has just the keys and the value that it had at the
    checkpoint.
13. The cost of `members` doesn't depend on the keys outside the group, and `changed_since` costs
    about a lookup for each change. A union and its undoing stay cheap however large both groups are.
14. A run of updates of one group takes no more memory, and no more time for each step, the longer
    that it goes on. It keeps the value from before it, and at most one for each checkpoint that was
    opened during it and is still open. For the costs in rules 6 and 13, it's one change.
15. Each update in a run is given the value that the one before it left.
16. What a copy costs doesn't grow with the number of keys that were added and then undone.
17. A program that says `must not panic` can be released, if it has Int or Text keys, Int values and
    closures that can't panic. Other programs don't have to prove that, or to allow an opt-out.
18. A broken internal rule never becomes a failure or a default.

## Other rules
- An add, a union or an update that has been undone no longer ends a run.
- `UnknownKey` says whether a union's first or second key is unknown. If both are, it's the first.
- If an attempt's closure leaves other sets in place of the ones that it was given, they stay, and
  `attempt` fails with `LostCheckpoint`. The exception is a copy that was made inside this attempt
  and still has its checkpoint.
- A copy of the sets has the checkpoints that were open when it was made. Those that either opens
  afterward belong to that one alone. Other sets refuse them with `StaleCheckpoint`.
