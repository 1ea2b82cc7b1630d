// Disjoint sets (union-find) that keep a merged value for each group, and can roll back to a
// checkpoint.

// This has no `must` line about panics. The indexes are only in range because of claims, so each
// user's release would have to prove those again for its own types and merges, and some can't. A
// user who wants that proof writes `must not panic` in their own program.
pub module

part disjoint_spec

import ./forest { log2 }
import ./groups { Change, Groups, State }
import ./history { Counted, History, Waypoint, changes_are_in_range, unchanged_groups_agree }
import ./node { Node }

pub type DisjointSets<K: Key + Copy, V: Owned> { groups: Groups<K, V>, history: History<K, V> }
  claim @history.leads_to(@groups.state())
  // A checkpoint that has been given out never comes to stand for another state. It can only become
  // stale, and then it stays so. `attempt` is left out since its closure could do anything.
  claim every pub method except [attempt] { @keeps_checkpoints_of(old self) }
  // Only the lookups walk a tree, and each has its own limit.
  claim every pub method except [
    union,
    update,
    are_together,
    group_size,
    value,
    representative,
    members,
    groups,
    changed_since,
    attempt,
  ] { Node.parent never called }

// Names a state that the sets can return to. It's open until it's released, by itself or by
// `release_all`, or until an earlier checkpoint is released or rolled back to. Then it's stale.
//
// It belongs to the sets that opened it, and to copies of them that are made while it's open. Other
// sets refuse it as stale.
pub type Checkpoint<K, V> { depth: Size, id: i128, internal stamp: Int }

pub data StaleCheckpoint {}

StaleCheckpoint is Shown {
  fn text(self) -> Text { "the checkpoint is no longer open" }
}

// An attempt had no state to return to, so the sets are as its work left them.
pub data LostCheckpoint {}

LostCheckpoint is Shown {
  fn text(self) -> Text {
    "the attempt's checkpoint was closed, so its changes weren't undone"
  }
}

pub data DuplicateKey {}

DuplicateKey is Shown {
  fn text(self) -> Text { "the key has already been added" }
}

// Says which of a union's keys hasn't been added. If neither has, it's the first.
pub type UnknownKey = first | second

UnknownKey is Shown {
  fn text(self) -> Text { "the union's {@name} key hasn't been added" }
}

pub data MissingKey {}

MissingKey is Shown {
  fn text(self) -> Text { "the key hasn't been added" }
}

pub fn DisjointSets.new() -> DisjointSets<K, V> {
  claim every key: K { not result.state().has(key) }
  claim result.key_count() == 0 and result.group_count() == 0
  claim every checkpoint: Checkpoint<K, V> { not result.is_open(checkpoint) }

  DisjointSets { groups: Groups.new(), history: History.new() }
}

// Adds a key in a group of its own.
pub fn DisjointSets.add(edit self, take key: K, take value: V) fails DuplicateKey {
  spec was = (old self).state()

  claim fails == was.has(key)
  claim if fails { identical(@state(), was) }
  claim @history.marks == old @history.marks
  claim @key_count() == (old self).key_count() + Int(succeeds)
  claim @group_count() == (old self).group_count() + Int(succeeds)

  // The key is alone with its value, and the other keys are as they were.
  claim if succeeds {
    identical(@state().value(key), some(value)) and every a: K {
      (a == key or identical(@state().value(a), was.value(a))) and every b: K {
        @state().are_together(a, b) == (was.are_together(a, b) or (a == key and b == key))
      }
    }
  }

  claim every other: K {
    other == key or identical(@state().representative(other), was.representative(other))
  }

  if not @groups.add(key, value) { fail DuplicateKey {} }
  @history.record(:added(u32(@groups.keys.size - 1)), proof_only(was))
}

// Joins the groups of two keys, and returns true. `merge` gets the value of the first key's group
// and then that of the second's, and returns the joined group's. It can refuse the union by
// failing, and then nothing changes.
//
// If the keys are already together, this returns false and doesn't call `merge`.
pub fn DisjointSets.union<K, V, E>(
  edit self,
  first: K,
  second: K,
  merge: fn(V, V) -> V fails E,
) -> ignorable Bool fails UnknownKey | E {
  spec was = (old self).state()

  claim (fails UnknownKey) == not (was.has(first) and was.has(second))
  claim if fails UnknownKey(which) { (which is :first) == not was.has(first) }
  claim if was.are_together(first, second) { succeeds }
  claim if succeeds { result == not was.are_together(first, second) }
  claim if fails or not result { identical(self, old self) }
  claim @history.marks == old @history.marks
  claim @key_count() == (old self).key_count()
  claim @group_count() == (old self).group_count() - Int(succeeds and result)

  // The two groups become one, and no other keys are joined or parted.
  claim if succeeds {
    every a: K {
      every b: K {
        @state().are_together(a, b)
          == (was.are_together(a, b)
            or (was.is_with_either(a, first, second) and was.is_with_either(b, first, second)))
      }
    }
  }

  // That group has the merged value, and the others keep theirs.
  claim if succeeds and result {
    was.value(first) is some(a) and was.value(second) is some(b) and every key: K {
      identical(
        @state().value(key),
        if was.is_with_either(key, first, second) { some(merge(a, b)) } else { was.value(key) },
      )
    }
  }

  // The other groups keep their representatives too.
  claim every key: K {
    was.is_with_either(key, first, second)
      or identical(@state().representative(key), was.representative(key))
  }

  claim Node.parent.calls.size <= was.lookup_limit(first) + was.lookup_limit(second) except [merge]

  first_root = @groups.root(first) else fail UnknownKey.first
  second_root = @groups.root(second) else fail UnknownKey.second
  if first_root == second_root { return false }

  merged = merge(@groups.value(first_root), @groups.value(second_root))
  @history.record(@groups.join(first_root, second_root, merged), proof_only(was))
  true
}

// Replaces the value of the key's group. `change` gets the present value and returns the new one.
// It can refuse the update by failing, and then nothing changes.
//
// Updates of one group in a row are a single change. It keeps the value from before them, and the
// one that the group had at any open checkpoint between them.
//
// `change` lists MissingKey so that a caller's `catch` still compiles if it updates other sets.
pub fn DisjointSets.update<K, V, E>(edit self, key: K, change: fn(V) -> V fails MissingKey | E)
    fails MissingKey | E {
  spec was = (old self).state()

  claim if not was.has(key) { fails MissingKey }
  claim if fails { identical(self, old self) }
  claim @history.marks == old @history.marks

  // The keys, groups, sizes and representatives all come from these two.
  claim identical(@state().keys, was.keys) and identical(@state().forest, was.forest)

  // The key's group has the new value, and the others keep theirs.
  claim if succeeds {
    was.value(key) is some(value) and every other: K {
      identical(
        @state().value(other),
        if was.are_together(key, other) { some(change(value)) } else { was.value(other) },
      )
    }
  }

  claim Node.parent.calls.size <= was.lookup_limit(key) except [change]

  root = @groups.root(key) else fail MissingKey {}
  value = change(@groups.value(root))
  @history.record(@groups.set_value(root, value), proof_only(was))
}

pub fn DisjointSets.has(self, key: K) -> Bool {
  claim result == @state().has(key)

  @groups.keys.has(key)
}

// A key that hasn't been added is in no group, so it isn't together with any key, even itself.
pub fn DisjointSets.are_together(self, first: K, second: K) -> Bool {
  claim result == @state().are_together(first, second)
  claim Node.parent.calls.size <= @state().lookup_limit(first) + @state().lookup_limit(second)

  @groups.root(first) is some(root) and @groups.root(second) == root
}

// Returns the number of keys in the key's group.
pub fn DisjointSets.group_size(self, key: K) -> Size? {
  claim (result is not none) == @state().has(key)
  claim Node.parent.calls.size <= @state().lookup_limit(key)
  claim if result is some(size) { size == @state().group_size(key) }

  @groups.group_size(try @groups.root(key))
}

// Returns the value of the key's group, without copying it.
pub fn DisjointSets.value(self, key: K) -> read V? {
  from self
  claim (result is not none) == @state().has(key)
  claim Node.parent.calls.size <= @state().lookup_limit(key)
  claim if result is some(found) { identical(some(found), @state().value(key)) }

  @groups.value(try @groups.root(key))
}

// Returns the key that stands for this key's group. It's the same for all of the group's keys,
// until the group changes.
pub fn DisjointSets.representative(self, key: K) -> read K? {
  from self
  claim (result is not none) == @state().has(key)
  claim Node.parent.calls.size <= @state().lookup_limit(key)
  claim if result is some(found) {
    @state().are_together(key, found) and identical(some(found), @state().representative(key))
  }

  @groups.keys.key_at(try @groups.root(key))
}

// Returns the keys of this key's group, in the order they were added.
pub fn DisjointSets.members(self, key: K) -> List<K>? {
  claim (result is not none) == @state().has(key)
  claim if result is some(found) {
    identical(found, @state().members(key)) and found.all_distinct(member => member)
  }

  claim Node.parent.calls.size <= @state().lookup_limit(key)

  @groups.members(try @groups.root(key))
}

// Returns each group's representative, in the order that the groups' earliest keys were added.
pub fn DisjointSets.groups(self) -> List<K> {
  claim identical(result, @state().groups()) and result.all_distinct(key => key)
  claim Node.parent.calls.size <= @key_count() * (log2(@key_count()) + 1)

  @groups.representatives()
}

pub fn DisjointSets.key_count(self) -> Size {
  claim result == @state().keys.size

  @groups.keys.size
}

pub fn DisjointSets.group_count(self) -> Size {
  // Each group has just one key that stands for it.
  claim result == @state().keys.count(key => @state().representative(key) == key)

  @groups.group_count()
}

// Opens a checkpoint, inside any that are open already. While one is open, each change takes a
// little memory and keeps the values that it replaced, so release it when you've finished.
pub fn DisjointSets.checkpoint(edit self) -> Checkpoint<K, V> uses Random {
  claim identical(@state(), (old self).state()) and identical(@saved(result), some(@state()))
  claim @has_given(result) and not (old self).has_given(result)
  claim identical(@log_before(result), old @history.log)
  claim identical(@waypoints_before(result), old @history.waypoints)
  claim result.depth == old @history.marks.size
  claim every other: Checkpoint<K, V> {
    @is_open(other) == ((old self).is_open(other) or other == result)
  }

  // Its stamp is a new draw from 2^63 - 1 numbers.
  claim any Random.below(count) returned drawn { count == (1 << 63) - 1 and result.stamp == drawn }

  stamp = Random.below(Int.max_value())
  (depth, id) = @history.open(stamp)
  Checkpoint { depth, id, stamp }
}

pub fn DisjointSets.is_open(self, checkpoint: Checkpoint<K, V>) -> Bool {
  @history.is_open(checkpoint.depth, checkpoint.id, checkpoint.stamp)
}

// Returns the present representative of each group that an add, a union or an update has changed
// since the checkpoint, in the order of their earliest changes. Those that were undone don't count.
pub fn DisjointSets.changed_since(self, checkpoint: Checkpoint<K, V>) -> List<K>
    fails StaleCheckpoint {
  spec now = @state()
  spec nodes = @changes(checkpoint).map(change => change.node)

  claim fails == not @is_open(checkpoint)
  claim if succeeds {
    identical(result, now.groups_of(nodes)) and result.all_distinct(key => key)
  }

  // A group that's left out has just the keys and the value that it had at the checkpoint.
  claim if succeeds and @saved(checkpoint) is some(then) {
    every key: K {
      if now.representative(key) is some(group) and not result.has(group) {
        now.agrees_on(then, key)
      }
    }
  }

  claim Node.parent.calls.size <= nodes.size * (log2(@key_count()) + 1)

  if not @is_open(checkpoint) { fail StaleCheckpoint {} }

  proof changes_are_in_range(@history, now, checkpoint.depth)
  proof unchanged_groups_agree(@history, @groups, checkpoint.depth, nodes)
  changes = @history.log_since(checkpoint.depth)
  prove nodes == changes.map(change => change.node())
  @groups.changed_by(changes)
}

// Restores the keys, groups and values to what they were at the checkpoint. It stays open, so that
// you can try something else from there, and those inside it become stale.
pub fn DisjointSets.roll_back(edit self, checkpoint: Checkpoint<K, V>) fails StaleCheckpoint {
  claim fails == not (old self).is_open(checkpoint)
  claim if fails { identical(self, old self) }
  claim if succeeds { identical(some(@state()), (old self).saved(checkpoint)) }
  claim if succeeds { identical(@history.log, (old self).log_before(checkpoint)) }
  claim if succeeds {
    identical(@history.waypoints, (old self).waypoints_before(checkpoint))
  }

  claim if succeeds {
    every other: Checkpoint<K, V> {
      @is_open(other) == ((old self).is_open(other) and other.id <= checkpoint.id)
    }
  }

  // It undoes each change since the checkpoint once, and does no other undoing.
  claim if succeeds {
    Groups.undo.calls.size == (old self).changes(checkpoint).size
  }

  if not @is_open(checkpoint) { fail StaleCheckpoint {} }

  @history.roll_back(checkpoint.depth, edit @groups, proof_only((old self).state()))
}

// Keeps the changes since the checkpoint, and makes it and those inside it stale. Rolling back to
// an earlier checkpoint still undoes those changes.
pub fn DisjointSets.release(edit self, checkpoint: Checkpoint<K, V>) fails StaleCheckpoint {
  claim fails == not (old self).is_open(checkpoint)
  claim if fails { identical(self, old self) }
  claim identical(@state(), (old self).state())
  claim if succeeds {
    every other: Checkpoint<K, V> {
      @is_open(other) == ((old self).is_open(other) and other.id < checkpoint.id)
    }
  }

  claim every outer: Checkpoint<K, V> {
    if @is_open(outer) { @changes(outer) == (old self).changes(outer) }
  }

  if not @is_open(checkpoint) { fail StaleCheckpoint {} }
  @history.release(checkpoint.depth)
}

// Keeps the changes, makes every open checkpoint stale, and drops the values that were kept for
// rolling back. Call it on a copy that was made inside an attempt, which has that attempt's
// checkpoint and no name to release it by.
pub fn DisjointSets.release_all(edit self) {
  claim identical(@state(), (old self).state())
  claim every checkpoint: Checkpoint<K, V> { not @is_open(checkpoint) }
  claim not @has_history()
  claim if old @history.marks.is_empty() { identical(self, old self) }

  @history.release_all()
}

// Runs `work`, and keeps its changes if it succeeds. If it fails, they're rolled back and its
// failure is passed on. Either way, no checkpoint that it opened is left open.
//
// If `work` calls `release_all`, releases or rolls back to a checkpoint from before the attempt, or
// leaves other sets in place of these, there's no state to return to. The sets then stay as it left
// them, checkpoints and all, and this fails with LostCheckpoint.
//
// Any other failure means that the work was undone. So if that work failed with a LostCheckpoint,
// as from an inner attempt, this fails with StaleCheckpoint instead. It can't see one that a
// generic caller passes as E, so such a caller should list the same failures as `work` does.
pub fn DisjointSets.attempt<K, V, R, E>(
  edit self,
  work: fn(edit DisjointSets<K, V>) -> R fails LostCheckpoint | StaleCheckpoint | E,
) -> ignorable R fails LostCheckpoint | StaleCheckpoint | E uses Random {
  spec was = old self

  // It opens one checkpoint of its own, and runs the work once, on the sets as they were.
  claim DisjointSets.checkpoint.calls.size == 1 except [work]
  claim run_work.calls.size == 1 except [work]
  claim before run_work<K, V, R>(trial, _) {
    identical(trial.state(), was.state())
      and any DisjointSets<K, V>.checkpoint(_) returned own {
        identical(trial.saved(own), some(was.state()))
      }
  } except [work]

  // Work that succeeds has its changes and its result kept.
  claim every DisjointSets<K, V>.checkpoint(_) returned own {
    every run_work<K, V, R>(left, _) returned outcome {
      if left.is_open(own) {
        succeeds
          and identical(result, outcome)
          and identical(@state(), left.state())
          and every outer: Checkpoint<K, V> {
            if @is_open(outer) { @changes(outer) == left.changes(outer) }
          }
      } else {
        fails LostCheckpoint and identical(self, left)
      }
    }
  } except [work]

  // Work that fails is undone. `attempt_jobs`, in proved.stet, says which failure is passed on.
  claim every DisjointSets<K, V>.checkpoint(_) returned own {
    every run_work<K, V, R>(left, _) failed _ {
      if left.is_open(own) {
        fails and not fails LostCheckpoint and identical(some(@state()), left.saved(own))
      } else {
        fails LostCheckpoint and identical(self, left)
      }
    }
  } except [work]

  // Its own checkpoint is closed, with all that the work opened.
  claim if not fails LostCheckpoint { @history.marks.size == was.history.marks.size }

  claim Node.parent never called except [work]

  start = @checkpoint()
  outcome = run_work(edit self, work) catch failure {
    if not @is_open(start) { fail LostCheckpoint {} }
    @roll_back(start)
    @release(start)
    match failure {
      LostCheckpoint(_) => fail StaleCheckpoint {}
      else => fail failure
    }
  }

  if not @is_open(start) { fail LostCheckpoint {} }
  @release(start)
  outcome
}

// Claims can name this function's calls, but not those of a parameter. In them, `left` is the sets
// as the work left them.
fn run_work<K: Key + Copy, V: Owned, R, E>(
  edit trial: DisjointSets<K, V>,
  work: fn(edit DisjointSets<K, V>) -> R fails LostCheckpoint | StaleCheckpoint | E,
) -> R fails LostCheckpoint | StaleCheckpoint | E {
  work(edit trial)
}
