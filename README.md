# disjoint
This Stet package keeps keys in groups, which are known as disjoint sets or union-find. Each key starts out alone, with a value. A union joins two groups and merges their values, and you can roll back to an earlier checkpoint at any time.

A type checker can use it to try a unification and abandon it. A circuit editor can use it to track connected pins and their total load, with undo.

## Getting started
In an empty folder, make a project and add the package to it:

```sh
stet new . tool empty
stet add PATH_TO_THIS_FOLDER local/disjoint
```

The calls `checkpoint` and `attempt` need random numbers. To allow that, put `may use Random` below the package's entry at the end of package.stet. Leave the entry's hash as `stet add` wrote it:

```text
package local/disjoint sha384:…
  may use Random
```

Then replace src/main.stet with this program. It wires up a circuit, where a group's value is its load in milliamps.

```stet
import local/disjoint { DisjointSets }

data Overloaded {}

// A merge can refuse a union by failing.
fn add_loads(first: Int, second: Int) -> Int {
  if first + second > 500 { fail Overloaded {} }
  first + second
}

fn show(label: Str, nets: DisjointSets<Text, Int>) {
  pins = nets.members("supply") else panic("it was added")
  load = nets.value("supply") else panic("it was added")
  Console.print("{label}: {pins.join(", ")} ({load} mA)")
}

fn main() {
  var nets = DisjointSets<Text, Int>.new()
  nets.add("supply", 0)
  nets.add("led", 20)
  nets.add("fan", 150)
  nets.add("motor", 800)
  nets.union("supply", "led", add_loads)
  show("wired", nets)

  // A checkpoint lets you undo what follows it. Release it when you've finished.
  start = nets.checkpoint()
  nets.union("led", "fan", add_loads)
  show("with the fan", nets)
  nets.roll_back(start)
  nets.release(start)
  show("rolled back", nets)

  // An attempt undoes itself if it fails. The motor is too much, so the fan comes off too.
  nets.attempt((edit trial) => {
    trial.union("supply", "fan", add_loads)
    trial.union("supply", "motor", add_loads)
    show("all connected", trial)
  }) catch Overloaded(_) {
    show("overloaded, and undone", nets)
  }
}
```

Run it with `stet run`, and it prints:

```text
wired: supply, led (20 mA)
with the fan: supply, led, fan (170 mA)
rolled back: supply, led (20 mA)
overloaded, and undone: supply, led (20 mA)
```

demo/main.stet has another example, with a type checker that picks an overload.

## The calls
A key can be of any type that can be hashed and copied. A value doesn't have to be one that can be copied.

| Call | What it does |
|-|-|
| `add(key, value)` | Adds a key in a group of its own. Fails with `DuplicateKey` if it's there already. |
| `union(a, b, merge)` | Joins two groups, whose value becomes `merge(a's value, b's value)`, and returns true. If the keys are together already, it returns false and doesn't call `merge`. Fails with `UnknownKey`, or with `merge`'s own failure, and then changes nothing. |
| `update(key, change)` | Makes the group's value `change(its value)`, which later unions then merge. Fails with `MissingKey`, or with `change`'s own failure, and then changes nothing. |
| `are_together(a, b)`, `has(key)` | Are false for a key that hasn't been added. |
| `value(key)`, `group_size(key)` | Return the group's value or its number of keys, or none for an unknown key. |
| `representative(key)` | Returns the key that stands for the group, or none. It stays the same until that group is joined to another, or a rollback changes it. |
| `members(key)` | Returns the group's keys in the order they were added, or none for an unknown key. |
| `groups()` | Returns each group's representative, in the order that the groups' earliest keys were added. |
| `key_count()`, `group_count()` | Count the keys and the groups. |
| `checkpoint()` | Opens a checkpoint, inside any that are open. |
| `changed_since(checkpoint)` | Returns the present representative of each group that has changed, in the order of their earliest changes. A change is an add, a union that joined two groups or an update, even to the same value, that hasn't been undone. |
| `roll_back(checkpoint)` | Restores the keys, groups and values. The checkpoint stays open, and those inside it become stale. |
| `release(checkpoint)` | Keeps the changes. The checkpoint and those inside it become stale. An outer one can still undo the changes. |
| `release_all()` | Keeps the changes, and makes every open checkpoint of these sets stale, even one that you have no name for. It drops the values that were kept for rolling back. |
| `is_open(checkpoint)` | Is false once it's stale. `changed_since`, `roll_back` and `release` then fail with `StaleCheckpoint`. |
| `attempt((edit trial) => …)` | Runs the closure inside a checkpoint of its own, and rolls back if the closure fails. Fails with `LostCheckpoint` if that checkpoint isn't open at the end, and then the sets stay as the closure left them. Any other failure means that it was undone. |

The lists from `members`, `groups` and `changed_since` are yours to keep, so you can go through one while you update, join or roll back.

## Costs
A lookup, an update or a union hashes its keys and follows at most log2(group size) links for each. A checkpoint takes constant time, and a rollback takes constant time for each change that it undoes. Those times are amortized, and leave out `merge`, `change` and dropping values.

`members` takes n log n time for a group of n keys, however many other keys there are. `groups` costs a lookup for each key, and `changed_since` one for each change that counts.

While a checkpoint is open, each union keeps the two values that it replaced, and each update or run of updates keeps one, so release checkpoints that you've finished with. The package never copies a value, but `merge` and `change` only read their arguments, so hold large parts that the new value shares in a `Frozen`.

test/scale.stet prints timings. With a million Int keys, one machine took about 50 ns for a union, 120 ns for a random lookup in the deepest possible tree, and 10 ns to undo a union. It took 400 ns to join two groups of four, update them, list the change and its members, and roll back. test/long_run.stet took about 50 ns for each of a million updates in a run, with its `changed_since`.

## Limits and rare cases
Like a Set, the sets hold at most 2^32 - 1 keys.

### A run of updates
A run is two or more updates of one group in a row, through any of its keys, as when a slider is dragged. An add, a union that joins two groups or an update of another group ends it, unless that's undone. Nothing else does, so you can read the sets between the steps, or make each step in an attempt.

A run keeps only the value from before its first update, and drops each later one as soon as the next update replaces it. If you open a checkpoint in the middle of a run, the run also keeps the value that the group had there, until that checkpoint is stale. Rolling back to it leaves it open, so if you open one at each step, release it too. For `changed_since` and a rollback, a run costs as much as one change, and it's listed in the place of its first update. Updates that go back and forth between two groups each keep a value.

### Copies
A checkpoint belongs to the sets that opened it, and to copies of them that are made while it's open. Other sets refuse it as stale. They tell by a random stamp, so the chance of a mistake is about 1 in 2^63. If you assign a copy to your variable, the checkpoints that are open in it work again, even those that you've since released in the original.

A copy takes time and memory in proportion to what the sets hold now: their keys, their values, and what their open checkpoints keep. However many keys were added and then undone, it takes at most about twice the memory that it would have without them. For that, a rollback shrinks the hash table once more than half of its keys have gone. The sets that were rolled back keep the rest of their room for later adds, and a copy doesn't get it.

A copy that you make inside an attempt has that attempt's checkpoint, which never closes by itself, so the copy goes on keeping replaced values. To stop that, call `release_all` on the copy.

### An attempt that loses its checkpoint
An attempt loses its checkpoint if the closure calls `release_all`, or releases or rolls back to a checkpoint from before the attempt. An attempt that's undone passes on its closure's failure, except that a `LostCheckpoint`, as from an inner attempt, becomes a `StaleCheckpoint`. A plain `catch e` works around nested attempts, and so does a catch by type, such as `catch Mismatch(e)`.

If a generic function of yours hands its closure on to `attempt`, declare that closure with `fails LostCheckpoint | StaleCheckpoint | E`. With just `fails E`, `attempt` can't see what the failure is, so it passes on an inner attempt's `LostCheckpoint` even though it has undone the work.

### Your own claims and tests
Your program can say `must not panic` and make any of these calls, if it has Int or Text keys, Int values, and closures that can't panic. With other types, your release tries the same proofs. If it's refused, write `must only panic explicitly` instead.

Since `roll_back` may shrink the hash table, a function that calls it, even through `attempt`, can't say `claim never allocates` or `claim never frees`.

If you call `checkpoint` or `attempt` on several sets in a test that has parameters, give it `with Random = FakeRandom.new()`, from `clock`. Otherwise Stet generates the stamps, and they may be equal.

## What's proved
In short, the answers are proved: which keys are together, what value each group has, and that a rollback restores them. So are the limits on a lookup's links and on the values that a run keeps. The proofs cover only some types, which are given under "Where the proofs stop". Other types, and real time and memory, are only tested.

### Groups and values
- A new key is alone with its value. A union joins its two groups and no others, so keys are together exactly when a chain of unions connects them.
- A union calls `merge` once if its keys are in two groups, with their values in the order of the keys, and otherwise never. The joined group gets its result, and other groups keep their values.
- If `merge` is associative and commutative, the same unions give every key the same value, in any order, either way round and however often each is repeated. This is proved for any merge of Ints that always returns, starting from any sets, with no other calls between the unions.
- An update calls `change` once with its group's value, or fails with `MissingKey` and never calls it if the key is unknown. That group gets the result, and the keys, groups, sizes, representatives and other values stay.
- A group's size is the number of its keys. Its keys share a representative that's one of them, and that stays while keys are added, values are updated, other groups are joined, and checkpoints are opened and released.
- `key_count` and `group_count` are the numbers of keys and of groups.
- A refused `add`, `union`, `update`, `roll_back` or `release`, a failed `merge` or `change`, and a union of keys that are already together leave the keys, groups and values as they were.

### Lists
- `members` gives exactly the keys that are together with yours, each once, in the order they were added.
- `groups` gives each group's representative once, in the order of their earliest keys. Each key is among the members of just one of them.
- `changed_since` is refused exactly when its checkpoint is stale. Otherwise it gives each changed group's present representative once, in the order of their earliest changes.
- An add, a union that joined two groups and an update each count as a change until they're undone. A run counts once, in the place of its first update. A call that failed and a union of keys that were together don't count. The changes inside an inner checkpoint still count after it's released, and so do those of an attempt that succeeded.
- A group that `changed_since` leaves out has just the keys and the value that it had at the checkpoint.

### Checkpoints and attempts
- Rolling back restores the keys, groups, values, representatives, counts and all three lists that there were at the checkpoint, whatever was added, joined, updated, attempted, released or rolled back in between.
- `release_all` leaves the keys, groups, values and representatives as they were, and no earlier checkpoint ever opens again. The sets then keep no replaced value through any adds, unions, updates, rollbacks and releases, until you open another checkpoint. With none open, it changes nothing.
- A rollback or a release is refused exactly when its checkpoint is stale. Each makes just the checkpoints stale that the table says, and no call opens a stale one again.
- `attempt` fails with `LostCheckpoint` exactly when its own checkpoint isn't open at the end of the closure. The sets then stay as the closure left them.
- Otherwise, an attempt whose closure succeeds keeps its changes and returns its result. One whose closure fails is undone, and fails with the same type of failure, or with `StaleCheckpoint` in place of `LostCheckpoint`. Either way, the checkpoints that are open afterward are just those that were before. That holds however deeply attempts are nested.
- Even if the closure puts other sets in place of yours, any failure but `LostCheckpoint` means that yours are back as they were, provided that the random stamps differ.
- A copy has the checkpoints that were open. If it and the original then each open one, the other refuses it, provided that the two random stamps differ.

### Work and kept values
- For each key that they're given, `union`, `update`, `are_together`, `value`, `group_size`, `representative` and `members` read at most log2(group size) + 1 links on the way to its root, counting the root's link to itself. `groups` reads at most log2(number of keys) + 1 for each key, and `changed_since` as many for each change. No other call reads any, apart from what your closures do.
- A rollback undoes each change since the checkpoint once.
- However long a run is, it keeps at most the value from before it, and one more for each checkpoint that was opened during it and is still open. Between its updates there may be refused calls, unions of keys that are together, checkpoints and releases. Each of those calls and updates may be in an attempt of its own, whether that succeeds or fails.

### Panics
- No call panics, unless your closure does or the sets run out of memory, as they do at the limit on keys. A release proves this for each program that says `must not panic`. test/no_panics.sh releases one that makes every call, in any order.

### Where the proofs stop
They're checked for Int and Text keys with Int values, and the laws about several calls for Text keys. Those laws are in proved.stet and order.stet. How often `merge` and `change` are called, and which calls count as changes, are proved for one sample function, a subtraction that can fail. Apart from the one about panics, the proofs are about calls that return.

The laws about checkpoints cover the calls in the table. They don't cover assigning other sets to your variable, except where they say so. The laws also leave out a `LostCheckpoint` that's hidden in a generic function's `E`, as described above.

## What's only tested
- The calls work with other types of key and value.
- `attempt` calls its closure just once, and passes on the very failure that it gave.
- A checkpoint is refused by unrelated sets, and by a copy from before it was opened that you've gone back to.
- `release_all` on a copy leaves the original alone, and really frees the memory. test/best_answer.stet measures it.
- An update really frees the old value when no checkpoint is open. test/many_updates.stet measures it.
- A run really frees the values that it drops, and its steps take no longer as it goes on. test/long_run.stet measures the memory, and takes a million steps, which wouldn't finish if they slowed down.
- A copy doesn't pay for keys that were undone. tests/copy_costs.tests counts its bytes after random steps, and test/cheap_copies.stet times it after a million keys.
- Adding and undoing stay cheap as the hash table shrinks and grows. test/cheap_rollbacks.stet times them.
- Hashing, undoing, gathering and sorting `members`, and all else but following links take the times given under Costs. test/scale.stet makes each call on a million keys, where one that took linear time wouldn't finish.

tests/model.tests compares the package with a slow model on random steps, which include nested attempts, and copying and swapping the sets.

## What's checked at run time
The package checks its indexes, its arithmetic, the limit on keys, and that each group has a value. Those checks stay even where they're proved never to fail.
