// Disjoint sets (union-find) that keep a merged value for each group, and can roll back to a
// checkpoint.

// This has no `must` line about panics. The indexes are only in range because of claims, so each
// user's release would have to prove those again for its own types and merges, and some can't. A
// user who wants that proof writes `must not panic` in their own program.
pub module

import ./counter { Counter }
import ./forest { log2 }
import ./groups { Change, Groups, State, kept_group_agrees }
import ./node { Node }

pub type DisjointSets<K: Key + Copy, V: Owned> {
  groups: Groups<K, V>,
  // The changes since the oldest open checkpoint. It's empty if none is open. A run of updates of
  // one group is one change, with the value from before its first update.
  log: List<Change<V>>,
  // The open checkpoints, oldest first.
  marks: List<Mark>,
  // The values from the middle of runs that open checkpoints need, oldest first.
  waypoints: List<Waypoint<K, V>>,
  // A rollback doesn't restore this, so no id is used twice.
  next_id: Counter,
  // What the groups were before each change in the log.
  past: ProofOnly<List<State<K, V>>>,
}
  claim is_history(@past, @log, @groups.state())
  claim every mark in @marks { mark.log_size <= @log.size and mark.id < @next_id.value() }
  claim every inner in 0..@marks.size {
    every outer in 0..inner {
      @marks[outer].log_size <= @marks[inner].log_size
        and @marks[outer].waypoint_count <= @marks[inner].waypoint_count
        and @marks[outer].id < @marks[inner].id
    }
  }
  claim if @marks.is_empty() { @log.is_empty() }
  claim every waypoint in @waypoints { waypoint.is_in_history(@past, @log, @groups.state()) }
  claim are_in_step(@marks, @waypoints)
  // A run is a single change, and each value from the middle of one has its own open checkpoint.
  claim every at in 1..@log.size {
    not (@log[at] is :updated(root, _) and @log[at - 1].is_update_of(root))
  }
  claim every at in 0..@waypoints.size {
    any mark in @marks { mark.waypoint_count == at and mark.splits_run(@waypoints) }
  }
  // A checkpoint that has been given out never comes to stand for another state. It can only become
  // stale, and then it stays so. `attempt` is left out since its closure could do anything.
  claim every pub method except [attempt] { @keeps_checkpoints_of(old self) }
  // Only the lookups walk a tree, and each has its own limit.
  claim every pub method except [
    union,
    update,
    are_together,
    group_size,
    value,
    representative,
    members,
    groups,
    changed_since,
    attempt,
  ] { Node.parent never called }

// The id tells a checkpoint from the others of these sets. A copy of the sets goes on to use the
// same ids, so it takes the stamp, which is random, to tell it from those of other sets.
type Mark { id: i128, stamp: Int, log_size: Size, waypoint_count: Size }

// The first update after a checkpoint that was opened in the middle of a run, which is the last of
// the first `log_size` changes. It's kept out of the log, so that closing the checkpoint can drop
// it without moving any later change.
type Waypoint<K: Key + Copy, V: Owned> {
  log_size: Size,
  update: Change<V>,
  earlier: ProofOnly<State<K, V>>,
}

// Whether a run that began before this checkpoint went on after it. If so, its waypoint is the
// first one since it was opened. Checkpoints with no change between them share one.
fn Mark.splits_run<K: Key + Copy, V: Owned>(self, waypoints: [Waypoint<K, V>]) -> Bool {
  waypoints.get(@waypoint_count) is some(waypoint) and waypoint.log_size == @log_size
}

// How many of the waypoints this checkpoint and those outside it need.
fn Mark.waypoints_needed<K: Key + Copy, V: Owned>(self, waypoints: [Waypoint<K, V>]) -> Size {
  @waypoint_count + Int(@splits_run(waypoints))
}

// Where in the log the changes since this checkpoint begin. A run that it splits is one of them.
fn Mark.first_change<K: Key + Copy, V: Owned>(self, waypoints: [Waypoint<K, V>]) -> Int {
  @log_size - Int(@splits_run(waypoints))
}

// Names a state that the sets can return to. It's open until it's released, by itself or by
// `release_all`, or until an earlier checkpoint is released or rolled back to. Then it's stale.
//
// It belongs to the sets that opened it, and to copies of them that are made while it's open. Other
// sets refuse it as stale.
pub type Checkpoint<K, V> { depth: Size, id: i128, internal stamp: Int }

pub data StaleCheckpoint {}

StaleCheckpoint is Shown {
  fn text(self) -> Text { "the checkpoint is no longer open" }
}

// An attempt had no state to return to, so the sets are as its work left them.
pub data LostCheckpoint {}

LostCheckpoint is Shown {
  fn text(self) -> Text {
    "the attempt's checkpoint was closed, so its changes weren't undone"
  }
}

pub data DuplicateKey {}

DuplicateKey is Shown {
  fn text(self) -> Text { "the key has already been added" }
}

// Says which of a union's keys hasn't been added. If neither has, it's the first.
pub type UnknownKey = first | second

UnknownKey is Shown {
  fn text(self) -> Text { "the union's {@name} key hasn't been added" }
}

pub data MissingKey {}

MissingKey is Shown {
  fn text(self) -> Text { "the key hasn't been added" }
}

pub fn DisjointSets.new() -> DisjointSets<K, V> {
  claim every key: K { not result.state().has(key) }
  claim result.key_count() == 0 and result.group_count() == 0
  claim every checkpoint: Checkpoint<K, V> { not result.is_open(checkpoint) }

  DisjointSets {
    groups: Groups.new(),
    log: [],
    marks: [],
    waypoints: [],
    next_id: Counter.new(),
    past: proof_only([]),
  }
}

// Adds a key in a group of its own.
pub fn DisjointSets.add(edit self, take key: K, take value: V) fails DuplicateKey {
  spec was = (old self).state()

  claim fails == was.has(key)
  claim if fails { identical(@state(), was) }
  claim @marks == old @marks
  claim @key_count() == (old self).key_count() + Int(succeeds)
  claim @group_count() == (old self).group_count() + Int(succeeds)

  // The key is alone with its value, and the other keys are as they were.
  claim if succeeds {
    identical(@state().value(key), some(value)) and every a: K {
      (a == key or identical(@state().value(a), was.value(a))) and every b: K {
        @state().are_together(a, b) == (was.are_together(a, b) or (a == key and b == key))
      }
    }
  }

  claim every other: K {
    other == key or identical(@state().representative(other), was.representative(other))
  }

  if not @groups.add(key, value) { fail DuplicateKey {} }
  if not @marks.is_empty() {
    @log.push(:added(u32(@groups.keys.size - 1)))
    @past = proof_only(@past + [was])
  }
}

// Joins the groups of two keys, and returns true. `merge` gets the value of the first key's group
// and then that of the second's, and returns the joined group's. It can refuse the union by
// failing, and then nothing changes.
//
// If the keys are already together, this returns false and doesn't call `merge`.
pub fn DisjointSets.union<K, V, E>(
  edit self,
  first: K,
  second: K,
  merge: fn(V, V) -> V fails E,
) -> ignorable Bool fails UnknownKey | E {
  spec was = (old self).state()

  claim (fails UnknownKey) == not (was.has(first) and was.has(second))
  claim if fails UnknownKey(which) { (which is :first) == not was.has(first) }
  claim if was.are_together(first, second) { succeeds }
  claim if succeeds { result == not was.are_together(first, second) }
  claim if fails or not result { identical(self, old self) }
  claim @marks == old @marks
  claim @key_count() == (old self).key_count()
  claim @group_count() == (old self).group_count() - Int(succeeds and result)

  // The two groups become one, and no other keys are joined or parted.
  claim if succeeds {
    every a: K {
      every b: K {
        @state().are_together(a, b)
          == (was.are_together(a, b)
            or (was.is_with_either(a, first, second) and was.is_with_either(b, first, second)))
      }
    }
  }

  // That group has the merged value, and the others keep theirs.
  claim if succeeds and result {
    was.value(first) is some(a) and was.value(second) is some(b) and every key: K {
      identical(
        @state().value(key),
        if was.is_with_either(key, first, second) { some(merge(a, b)) } else { was.value(key) },
      )
    }
  }

  // The other groups keep their representatives too.
  claim every key: K {
    was.is_with_either(key, first, second)
      or identical(@state().representative(key), was.representative(key))
  }

  claim Node.parent.calls.size <= was.lookup_limit(first) + was.lookup_limit(second) except [merge]

  first_root = @groups.root(first) else fail UnknownKey.first
  second_root = @groups.root(second) else fail UnknownKey.second
  if first_root == second_root { return false }

  merged = merge(@groups.value(first_root), @groups.value(second_root))
  change = @groups.join(first_root, second_root, merged)
  if not @marks.is_empty() {
    @log.push(change)
    @past = proof_only(@past + [was])
  }

  true
}

// Replaces the value of the key's group. `change` gets the present value and returns the new one.
// It can refuse the update by failing, and then nothing changes.
//
// Updates of one group in a row are a single change. It keeps the value from before them, and the
// one that the group had at any open checkpoint between them.
//
// `change` lists MissingKey so that a caller's `catch` still compiles if it updates other sets.
pub fn DisjointSets.update<K, V, E>(edit self, key: K, change: fn(V) -> V fails MissingKey | E)
    fails MissingKey | E {
  spec was = (old self).state()

  claim if not was.has(key) { fails MissingKey }
  claim if fails { identical(self, old self) }
  claim @marks == old @marks

  // The keys, groups, sizes and representatives all come from these two.
  claim identical(@state().keys, was.keys) and identical(@state().forest, was.forest)

  // The key's group has the new value, and the others keep theirs.
  claim if succeeds {
    was.value(key) is some(value) and every other: K {
      identical(
        @state().value(other),
        if was.are_together(key, other) { some(change(value)) } else { was.value(other) },
      )
    }
  }

  claim Node.parent.calls.size <= was.lookup_limit(key) except [change]

  root = @groups.root(key) else fail MissingKey {}
  value = change(@groups.value(root))
  updated = @groups.set_value(root, value)
  newest = @marks.last() else return

  // A run drops the value that it replaces, unless the group had that at a checkpoint.
  is_in_run = @log.last() is some(latest) and latest.is_update_of(root)
  if not is_in_run {
    @log.push(updated)
    @past = proof_only(@past + [was])
  } else if newest.log_size == @log.size and not newest.splits_run(@waypoints) {
    @waypoints.push(Waypoint { log_size: @log.size, update: updated, earlier: proof_only(was) })
  }
}

pub fn DisjointSets.has(self, key: K) -> Bool {
  claim result == @state().has(key)

  @groups.keys.has(key)
}

// A key that hasn't been added is in no group, so it isn't together with any key, even itself.
pub fn DisjointSets.are_together(self, first: K, second: K) -> Bool {
  claim result == @state().are_together(first, second)
  claim Node.parent.calls.size <= @state().lookup_limit(first) + @state().lookup_limit(second)

  @groups.root(first) is some(root) and @groups.root(second) == root
}

// Returns the number of keys in the key's group.
pub fn DisjointSets.group_size(self, key: K) -> Size? {
  claim (result is not none) == @state().has(key)
  claim Node.parent.calls.size <= @state().lookup_limit(key)
  claim if result is some(size) { size == @state().group_size(key) }

  @groups.group_size(try @groups.root(key))
}

// Returns the value of the key's group, without copying it.
pub fn DisjointSets.value(self, key: K) -> read V? {
  from self
  claim (result is not none) == @state().has(key)
  claim Node.parent.calls.size <= @state().lookup_limit(key)
  claim if result is some(found) { identical(some(found), @state().value(key)) }

  @groups.value(try @groups.root(key))
}

// Returns the key that stands for this key's group. It's the same for all of the group's keys,
// until the group changes.
pub fn DisjointSets.representative(self, key: K) -> read K? {
  from self
  claim (result is not none) == @state().has(key)
  claim Node.parent.calls.size <= @state().lookup_limit(key)
  claim if result is some(found) {
    @state().are_together(key, found) and identical(some(found), @state().representative(key))
  }

  @groups.keys.key_at(try @groups.root(key))
}

// Returns the keys of this key's group, in the order they were added.
pub fn DisjointSets.members(self, key: K) -> List<K>? {
  claim (result is not none) == @state().has(key)
  claim if result is some(found) {
    identical(found, @state().members(key)) and found.all_distinct(member => member)
  }

  claim Node.parent.calls.size <= @state().lookup_limit(key)

  @groups.members(try @groups.root(key))
}

// Returns each group's representative, in the order that the groups' earliest keys were added.
pub fn DisjointSets.groups(self) -> List<K> {
  claim identical(result, @state().groups()) and result.all_distinct(key => key)
  claim Node.parent.calls.size <= @key_count() * (log2(@key_count()) + 1)

  @groups.representatives()
}

pub fn DisjointSets.key_count(self) -> Size {
  claim result == @state().keys.size

  @groups.keys.size
}

pub fn DisjointSets.group_count(self) -> Size {
  // Each group has just one key that stands for it.
  claim result == @state().keys.count(key => @state().representative(key) == key)

  @groups.group_count()
}

// Opens a checkpoint, inside any that are open already. While one is open, each change takes a
// little memory and keeps the values that it replaced, so release it when you've finished.
pub fn DisjointSets.checkpoint(edit self) -> Checkpoint<K, V> uses Random {
  claim identical(@state(), (old self).state()) and identical(@saved(result), some(@state()))
  claim @has_given(result) and not (old self).has_given(result)
  claim identical(@log_before(result), old @log)
  claim identical(@waypoints_before(result), old @waypoints)
  claim result.depth == old @marks.size
  claim every other: Checkpoint<K, V> {
    @is_open(other) == ((old self).is_open(other) or other == result)
  }

  // Its stamp is a new draw from 2^63 - 1 numbers.
  claim any Random.below(count) returned drawn { count == (1 << 63) - 1 and result.stamp == drawn }

  id = @next_id.value()
  stamp = Random.below(Int.max_value())
  checkpoint = Checkpoint<K, V> { depth: @marks.size, id, stamp }
  @marks.push(Mark { id, stamp, log_size: @log.size, waypoint_count: @waypoints.size })
  @next_id.increment()
  checkpoint
}

pub fn DisjointSets.is_open(self, checkpoint: Checkpoint<K, V>) -> Bool {
  @marks.get(checkpoint.depth) is some(mark)
    and mark.id == checkpoint.id
    and mark.stamp == checkpoint.stamp
}

// Returns the present representative of each group that an add, a union or an update has changed
// since the checkpoint, in the order of their earliest changes. Those that were undone don't count.
pub fn DisjointSets.changed_since(self, checkpoint: Checkpoint<K, V>) -> List<K>
    fails StaleCheckpoint {
  spec now = @state()
  spec nodes = @changes(checkpoint).map(change => change.node)

  claim fails == not @is_open(checkpoint)
  claim if succeeds {
    identical(result, now.groups_of(nodes)) and result.all_distinct(key => key)
  }

  // A group that's left out has just the keys and the value that it had at the checkpoint.
  claim if succeeds and @saved(checkpoint) is some(then) {
    every key: K {
      if now.representative(key) is some(group) and not result.has(group) {
        now.agrees_on(then, key)
      }
    }
  }

  claim Node.parent.calls.size <= nodes.size * (log2(@key_count()) + 1)

  if not @is_open(checkpoint) { fail StaleCheckpoint {} }

  mark = @marks[checkpoint.depth]
  first = mark.first_change(@waypoints)
  spec earlier = @state_at_mark(mark)
  proof history_keeps_keys(@past, @log, now, first)
  proof history_keeps_keys(@past, @log, now, mark.log_size)
  prove identical(earlier.keys, state_at(@past, now, mark.log_size).keys)
  prove nodes == @log[first..].map(change => change.node())
  prove every key: K {
    if now.root(key) is some(root) and not now.roots_of(nodes).has(root) {
      now.agrees_on(earlier, key)
    }
  } by {
    if now.root(key) is some(root) {
      prove every at in first..@log.size {
        now.roots_of(nodes)[at - first] == now.forest.roots[@log[at].node()]
      }

      history_keeps_group(@past, @log, now, mark.log_size, root)
      prove now.keeps_group(earlier, root)
    }

    kept_group_agrees(now, earlier, key)
  }

  @groups.changed_by(@log[first..])
}

// Restores the keys, groups and values to what they were at the checkpoint. It stays open, so that
// you can try something else from there, and those inside it become stale.
pub fn DisjointSets.roll_back(edit self, checkpoint: Checkpoint<K, V>) fails StaleCheckpoint {
  claim fails == not (old self).is_open(checkpoint)
  claim if fails { identical(self, old self) }
  claim if succeeds { identical(some(@state()), (old self).saved(checkpoint)) }
  claim if succeeds { identical(@log, (old self).log_before(checkpoint)) }
  claim if succeeds {
    identical(@waypoints, (old self).waypoints_before(checkpoint))
  }

  claim if succeeds {
    every other: Checkpoint<K, V> {
      @is_open(other) == ((old self).is_open(other) and other.id <= checkpoint.id)
    }
  }

  // It undoes each change since the checkpoint once, and does no other undoing.
  claim if succeeds {
    Groups.undo.calls.size == (old self).changes(checkpoint).size
  }

  if not @is_open(checkpoint) { fail StaleCheckpoint {} }

  mark = @marks[checkpoint.depth]
  @marks.truncate(checkpoint.depth + 1)
  while @log.size > mark.log_size {
    invariant mark.log_size <= @log.size <= old @log.size
      and identical(@past, (old @past)[..@log.size])
    invariant identical(@log, (old @log)[..@log.size])
    invariant Groups.undo.calls.size == old @log.size - @log.size

    // Each undo leads back to the state that the groups had when the log was this long.
    invariant identical(@groups.state(), state_at(old @past, (old self).state(), @log.size))

    change = @log.pop() else panic("the log has more than log_size changes")
    @groups.undo(change, proof_only(@past[@log.size]))
    @past = proof_only(@past[..@log.size])
  }

  // A run that began before the checkpoint stays in the log, and only goes back to its waypoint.
  @waypoints.truncate(mark.waypoints_needed(@waypoints))
  if mark.splits_run(@waypoints) {
    Waypoint { update, earlier, .. } = @waypoints.pop() else panic("the mark has a waypoint")
    @groups.undo(update, earlier)
  }

  @groups.shrink_if_sparse()
}

// Keeps the changes since the checkpoint, and makes it and those inside it stale. Rolling back to
// an earlier checkpoint still undoes those changes.
pub fn DisjointSets.release(edit self, checkpoint: Checkpoint<K, V>) fails StaleCheckpoint {
  claim fails == not (old self).is_open(checkpoint)
  claim if fails { identical(self, old self) }
  claim identical(@state(), (old self).state())
  claim if succeeds {
    every other: Checkpoint<K, V> {
      @is_open(other) == ((old self).is_open(other) and other.id < checkpoint.id)
    }
  }

  claim every outer: Checkpoint<K, V> {
    if @is_open(outer) { @changes(outer) == (old self).changes(outer) }
  }

  if not @is_open(checkpoint) { fail StaleCheckpoint {} }

  @marks.truncate(checkpoint.depth)
  if @marks.last() is some(outer) {
    @waypoints.truncate(outer.waypoints_needed(@waypoints))
  } else {
    @log.clear()
    @waypoints.clear()
    @past = proof_only([])
  }
}

// Keeps the changes, makes every open checkpoint stale, and drops the values that were kept for
// rolling back. Call it on a copy that was made inside an attempt, which has that attempt's
// checkpoint and no name to release it by.
pub fn DisjointSets.release_all(edit self) {
  claim identical(@state(), (old self).state())
  claim every checkpoint: Checkpoint<K, V> { not @is_open(checkpoint) }
  claim not @has_history()
  claim if old @marks.is_empty() { identical(self, old self) }

  // `clear` would keep the lists' room, which is all that a plain value takes.
  @marks = []
  @log = []
  @waypoints = []
  @past = proof_only([])
}

// Runs `work`, and keeps its changes if it succeeds. If it fails, they're rolled back and its
// failure is passed on. Either way, no checkpoint that it opened is left open.
//
// If `work` calls `release_all`, releases or rolls back to a checkpoint from before the attempt, or
// leaves other sets in place of these, there's no state to return to. The sets then stay as it left
// them, checkpoints and all, and this fails with LostCheckpoint.
//
// Any other failure means that the work was undone. So if that work failed with a LostCheckpoint,
// as from an inner attempt, this fails with StaleCheckpoint instead. It can't see one that a
// generic caller passes as E, so such a caller should list the same failures as `work` does.
pub fn DisjointSets.attempt<K, V, R, E>(
  edit self,
  work: fn(edit DisjointSets<K, V>) -> R fails LostCheckpoint | StaleCheckpoint | E,
) -> ignorable R fails LostCheckpoint | StaleCheckpoint | E uses Random {
  spec was = old self

  // It opens one checkpoint of its own, and runs the work once, on the sets as they were.
  claim DisjointSets.checkpoint.calls.size == 1 except [work]
  claim run_work.calls.size == 1 except [work]
  claim before run_work<K, V, R>(trial, _) {
    identical(trial.state(), was.state())
      and any DisjointSets<K, V>.checkpoint(_) returned own {
        identical(trial.saved(own), some(was.state()))
      }
  } except [work]

  // Work that succeeds has its changes and its result kept.
  claim every DisjointSets<K, V>.checkpoint(_) returned own {
    every run_work<K, V, R>(left, _) returned outcome {
      if left.is_open(own) {
        succeeds
          and identical(result, outcome)
          and identical(@state(), left.state())
          and every outer: Checkpoint<K, V> {
            if @is_open(outer) { @changes(outer) == left.changes(outer) }
          }
      } else {
        fails LostCheckpoint and identical(self, left)
      }
    }
  } except [work]

  // Work that fails is undone. `attempt_jobs`, in proved.stet, says which failure is passed on.
  claim every DisjointSets<K, V>.checkpoint(_) returned own {
    every run_work<K, V, R>(left, _) failed _ {
      if left.is_open(own) {
        fails and not fails LostCheckpoint and identical(some(@state()), left.saved(own))
      } else {
        fails LostCheckpoint and identical(self, left)
      }
    }
  } except [work]

  // Its own checkpoint is closed, with all that the work opened.
  claim if not fails LostCheckpoint { @marks.size == was.marks.size }

  claim Node.parent never called except [work]

  start = @checkpoint()
  outcome = run_work(edit self, work) catch failure {
    if not @is_open(start) { fail LostCheckpoint {} }
    @roll_back(start)
    @release(start)
    match failure {
      LostCheckpoint(_) => fail StaleCheckpoint {}
      else => fail failure
    }
  }

  if not @is_open(start) { fail LostCheckpoint {} }
  @release(start)
  outcome
}

// Claims can name this function's calls, but not those of a parameter. In them, `left` is the sets
// as the work left them.
fn run_work<K: Key + Copy, V: Owned, R, E>(
  edit trial: DisjointSets<K, V>,
  work: fn(edit DisjointSets<K, V>) -> R fails LostCheckpoint | StaleCheckpoint | E,
) -> R fails LostCheckpoint | StaleCheckpoint | E {
  work(edit trial)
}

// The keys, groups and values.
internal spec fn DisjointSets.state(self) -> State<K, V> { @groups.state() }

// Whether the checkpoint is old enough to have come from these sets.
internal spec fn DisjointSets.has_given(self, checkpoint: Checkpoint<K, V>) -> Bool {
  checkpoint.id < @next_id.value()
}

// Whether anything is kept for rolling back. If not, the sets hold just one value for each group.
internal spec fn DisjointSets.has_history(self) -> Bool {
  not (@marks.is_empty() and @log.is_empty() and @waypoints.is_empty())
}

internal spec fn DisjointSets.has_history_of(self, other: DisjointSets<K, V>) -> Bool {
  @marks == other.marks and identical(@log, other.log) and identical(@waypoints, other.waypoints)
}

internal spec fn DisjointSets.log_size(self) -> Int { @log.size }

// The same, leaving out a run of this key's group that's still going on.
internal spec fn DisjointSets.log_size_without_run(self, key: K) -> Int {
  @log.size - Int(
    @log.last() is some(latest) and @state().root(key) is some(root) and latest.is_update_of(root)
  )
}

// Whether any open checkpoint has this stamp.
internal spec fn DisjointSets.has_stamp(self, stamp: Int) -> Bool {
  @marks.any(mark => mark.stamp == stamp)
}

internal spec fn DisjointSets.keeps_checkpoints_of(self, earlier: DisjointSets<K, V>) -> Bool {
  @next_id.value() >= earlier.next_id.value()
    and (every depth, mark in @marks {
      mark.id >= earlier.next_id.value() or earlier.marks.get(depth) == mark
    })
    and every checkpoint: Checkpoint<K, V> {
      if earlier.has_given(checkpoint) and @is_open(checkpoint) {
        earlier.is_open(checkpoint)
          and identical(@saved(checkpoint), earlier.saved(checkpoint))
          and identical(@log_before(checkpoint), earlier.log_before(checkpoint))
          and identical(@waypoints_before(checkpoint), earlier.waypoints_before(checkpoint))
      }
    }
}

// The groups that rolling back to a checkpoint would restore, or none if it's stale.
internal spec fn DisjointSets.saved(self, checkpoint: Checkpoint<K, V>) -> State<K, V>? {
  if @is_open(checkpoint) { @state_at_mark(@marks[checkpoint.depth]) } else { none }
}

spec fn DisjointSets.state_at_mark(self, mark: Mark) -> State<K, V> {
  if mark.splits_run(@waypoints) {
    @waypoints[mark.waypoint_count].earlier
  } else {
    state_at(@past, @state(), mark.log_size)
  }
}

// The log that rolling back to a checkpoint would leave.
spec fn DisjointSets.log_before(self, checkpoint: Checkpoint<K, V>) -> [Change<V>] {
  if not @is_open(checkpoint) { return [] }
  @log[..@marks[checkpoint.depth].log_size]
}

// The waypoints that rolling back to a checkpoint would leave.
spec fn DisjointSets.waypoints_before(self, checkpoint: Checkpoint<K, V>) -> [Waypoint<K, V>] {
  if not @is_open(checkpoint) { return [] }
  @waypoints[..@marks[checkpoint.depth].waypoint_count]
}

// A node of the group that a change was made in, and whether it's an update or a run of them.
internal data Counted { node: u32, is_update: Bool }

// The changes since the checkpoint that haven't been undone, oldest first. `count_a_step`, in
// proved.stet, says what each call does to these.
internal spec fn DisjointSets.changes(self, checkpoint: Checkpoint<K, V>) -> [Counted] {
  if not @is_open(checkpoint) { return [] }
  @log[@marks[checkpoint.depth].first_change(@waypoints)..].map(change => Counted {
    node: change.node(),
    is_update: change is :updated(_, _),
  })
}

// Whether undoing the waypoint's update leads from the end of its run back to `earlier`.
spec fn Waypoint.is_in_history(
  self,
  past: [State<K, V>],
  log: [Change<V>],
  now: State<K, V>,
) -> Bool {
  0 < @log_size <= log.size
    and @update is :updated(root, _)
    and log[@log_size - 1].is_update_of(root)
    and state_at(past, now, @log_size).follows(@earlier, @update)
}

// Whether the marks and the waypoints agree on which came first.
spec fn are_in_step<K: Key + Copy, V: Owned>(marks: [Mark], waypoints: [Waypoint<K, V>]) -> Bool {
  every mark in marks {
    mark.waypoint_count <= waypoints.size and every at, waypoint in waypoints {
      if at < mark.waypoint_count {
        waypoint.log_size <= mark.log_size
      } else {
        waypoint.log_size >= mark.log_size
      }
    }
  }
}

// The groups as they were when the log had this size.
spec fn state_at<K: Key + Copy, V: Owned>(
  past: [State<K, V>],
  now: State<K, V>,
  log_size: Int,
) -> State<K, V> {
  if 0 <= log_size < past.size { past[log_size] } else { now }
}

// Whether each change in the log leads from one state to the next, and the last of them to `now`.
spec fn is_history<K: Key + Copy, V: Owned>(
  past: [State<K, V>],
  log: [Change<V>],
  now: State<K, V>,
) -> Bool {
  past.size == log.size
    and every at, change in log { state_at(past, now, at + 1).follows(past[at], change) }
}

// No change removes or moves a key, so each change's node is still there.
proof fn history_keeps_keys<K: Key + Copy, V: Owned>(
  past: [State<K, V>],
  log: [Change<V>],
  now: State<K, V>,
  start: Int,
) {
  require is_history(past, log, now), 0 <= start <= log.size
  decreases log.size - start
  claim state_at(past, now, start).keys.size <= now.keys.size
  claim every node, key in state_at(past, now, start).keys { identical(now.keys[node], key) }
  claim every at in start..log.size { log[at].node() < now.keys.size }

  if start < log.size { history_keeps_keys(past, log, now, start + 1) }
}

// A group that has none of the later changes' nodes is as it was before them.
proof fn history_keeps_group<K: Key + Copy, V: Owned>(
  past: [State<K, V>],
  log: [Change<V>],
  now: State<K, V>,
  start: Int,
  root: u32,
) {
  require is_history(past, log, now), 0 <= start <= log.size, now.forest.is_root(root)
  require now.keys.size == now.forest.roots.size
  require every at in start..log.size { now.forest.roots.get(log[at].node()) != root }
  decreases log.size - start
  claim now.keeps_group(state_at(past, now, start), root)

  if start < log.size {
    history_keeps_group(past, log, now, start + 1, root)
    prove state_at(past, now, start + 1).follows(past[start], log[start])
  }
}
