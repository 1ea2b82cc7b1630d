// Laws about several calls: what they answer, and how much they keep for rolling back. This file is
// only here for its proofs, and the package's users can't import it.
//
// Each section has one subject, and each law is followed by the helpers that only it uses.
import ./disjoint { Checkpoint, DisjointSets, LostCheckpoint, MissingKey, StaleCheckpoint }
import ./forest { without_repeats }
import ./groups { State }
import ./history { Counted }
import ./order  // This has a release prove the law about the order of unions too.

// ---- The calls that the laws make ----

pub type Sets = DisjointSets<Text, Int>

pub type Step =
  | add(Text, Int)
  | union(Text, Text)
  | update(Text, Int)
  | checkpoint
  | roll_back(Checkpoint<Text, Int>)
  | release(Checkpoint<Text, Int>)
  | release_all

// How an attempt's work ends. It returns, fails in its own way, or passes on a StaleCheckpoint or
// a LostCheckpoint.
pub type Ending = returned(Int) | abandoned | stale | lost

// A step, or an attempt at more jobs.
pub type Job = step(Step) | attempt(List<Job>, Ending)

pub data Overflow {}
pub data Abandoned {}

// It's a merge that can fail, and whose arguments can't be swapped.
fn difference(first: Int, second: Int) -> Int { first.checked_sub(second) else fail Overflow {} }

fn end_with(ending: Ending) -> Int {
  match ending {
    :returned(outcome) => outcome
    :abandoned => fail Abandoned {}
    :stale => fail StaleCheckpoint {}
    :lost => fail LostCheckpoint {}
  }
}

// Takes a step, and carries on if it's refused.
fn take_step(edit sets: Sets, step: Step) {
  {
    match step {
      :add(key, value) => sets.add(key, value)
      :union(first, second) => _ = sets.union(first, second, difference)
      :update(key, amount) => sets.update(key, value => difference(value, amount))
      :checkpoint => _ = sets.checkpoint()
      :roll_back(checkpoint) => sets.roll_back(checkpoint)
      :release(checkpoint) => sets.release(checkpoint)
      :release_all => sets.release_all()
    }
  } catch _ {}
}

fn do_jobs(edit sets: Sets, jobs: [Job]) {
  claim sets.keeps_checkpoints_of(old sets)

  for job in jobs {
    match job {
      :step(step) => take_step(edit sets, step)
      :attempt(inner, ending) => _ = attempt_jobs(edit sets, inner, ending) catch _ {}
    }
  }
}

// ---- Groups and values ----

// A union calls its merge once if the keys are in two groups, with their values in the keys' order,
// and otherwise never. A function can't count the calls of its own parameter, so this is here.
pub fn union_once(edit sets: Sets, first: Text, second: Text) {
  spec was = (old sets).state()
  spec are_apart = was.has(first) and was.has(second) and not was.are_together(first, second)

  claim difference.calls.size == if are_apart { 1 } else { 0 }
  claim before difference(a, b) { was.value(first) == a and was.value(second) == b }
  claim if are_apart { succeeds == (difference returned _) }

  sets.union(first, second, difference)
}

// Keys are together exactly when a chain of unions connects them. The ends of each union are
// together, and so are those of a chain, by the lemma below. And if no chain leads from one key to
// another, take as `side` all that a chain does reach. No union crosses it, so no group does.
pub fn union_all(edit sets: Sets, pairs: [(Text, Text)], side: Set<Text>) {
  claim if succeeds {
    every pair in pairs { sets.state().are_together(pair.0, pair.1) }
  }

  claim if no_group_crosses(old sets, side) and no_pair_crosses(pairs, side) {
    no_group_crosses(sets, side)
  }

  for at, (first, second) in pairs {
    invariant every pair in pairs[..at] { sets.state().are_together(pair.0, pair.1) }
    invariant if no_group_crosses(old sets, side) and no_pair_crosses(pairs, side) {
      no_group_crosses(sets, side)
    }

    sets.union(first, second, difference)
  }
}

spec fn no_pair_crosses(pairs: [(Text, Text)], side: Set<Text>) -> Bool {
  every pair in pairs { side.has(pair.0) == side.has(pair.1) }
}

spec fn no_group_crosses(sets: Sets, side: Set<Text>) -> Bool {
  every a: Text {
    every b: Text {
      if sets.state().are_together(a, b) { side.has(a) == side.has(b) }
    }
  }
}

pub proof fn together_is_an_equivalence(sets: Sets, a: Text, b: Text, c: Text) {
  claim sets.are_together(a, a) == sets.has(a)
  claim sets.are_together(a, b) == sets.are_together(b, a)
  claim if sets.are_together(a, b) and sets.are_together(b, c) { sets.are_together(a, c) }
}

// A group has one value and one representative.
pub proof fn a_group_agrees(sets: Sets, a: Text, b: Text) {
  claim if sets.are_together(a, b) { sets.value(a) == sets.value(b) }
  claim if sets.has(a) {
    sets.are_together(a, b) == (sets.representative(a) == sets.representative(b))
  }
}

// An update calls its change once, with the group's value, or never if the key is unknown. However
// it ends, only that group's value can be different.
pub fn update_once(edit sets: Sets, key: Text, amount: Int) {
  spec was = old sets

  claim difference.calls.size == Int(was.has(key))
  claim before difference(value, _) { was.state().value(key) == value }
  claim succeeds == (difference returned _)
  claim (fails MissingKey(_)) == not was.has(key)
  claim sets.key_count() == was.key_count() and sets.group_count() == was.group_count()
  claim every a: Text {
    (was.are_together(key, a) or sets.value(a) == was.value(a))
      and sets.group_size(a) == was.group_size(a)
      and sets.representative(a) == was.representative(a)
      and every b: Text { sets.are_together(a, b) == was.are_together(a, b) }
  }

  sets.update(key, value => difference(value, amount))
}

// A group keeps its representative through any steps that leave the group alone.
pub fn change_other_groups(edit sets: Sets, key: Text, steps: [Step]) {
  spec was = (old sets).state()
  spec is_left_alone = was.has(key) and every step in steps { leaves_alone(step, was, key) }

  claim if is_left_alone { sets.representative(key) == (old sets).representative(key) }

  for step in steps {
    invariant if is_left_alone {
      sets.state().representative(key) == was.representative(key) and every other: Text {
        sets.state().are_together(key, other) == was.are_together(key, other)
      }
    }

    take_step(edit sets, step)
  }
}

// A rollback may undo the union that made the group. `change_and_roll_back` says what it restores.
spec fn leaves_alone(step: Step, state: State<Text, Int>, key: Text) -> Bool {
  match step {
    :add(_, _) | :update(_, _) | :checkpoint | :release(_) | :release_all => true
    :union(first, second) =>
      not state.is_with_either(key, first, second) or state.are_together(first, second)
    :roll_back(_) => false
  }
}

// ---- Lists ----

// `members` gives exactly the keys that are together with mine, each once.
pub proof fn members_are_together(sets: Sets, key: Text, other: Text) {
  claim if sets.members(key) is some(members) {
    members.has(other) == sets.are_together(key, other) and members.all_distinct(member => member)
  }
}

// Each key is among the members of just one of the `groups`, which are all representatives.
pub proof fn groups_have_each_key_once(sets: Sets, key: Text) {
  spec groups = sets.groups()

  claim groups.all_distinct(group => group)
  claim if sets.representative(key) is some(own) { groups.has(own) }
  claim every group in groups {
    sets.representative(group) == group
      and sets.state().members(group).has(key) == (sets.representative(key) == group)
  }

  spec state = sets.state()
  spec roots = without_repeats(state.forest.roots)
  prove every node, other in state.keys { state.root(other) == state.forest.roots[node] }
  prove every at, root in roots {
    state.forest.is_root(root) and groups[at] == state.keys[root]
  }
}

// These are the changes that `changed_since` counts. An add, a union that joins two groups and a
// run of updates each count once, for their key's group, until a rollback takes them back.
pub fn count_a_step(edit sets: Sets, checkpoint: Checkpoint<Text, Int>, step: Step) {
  spec was = old sets
  spec before = was.changes(checkpoint)

  claim if was.is_open(checkpoint) and step is :add(key, _) {
    sets.changes(checkpoint) == before + change_at(sets, key, step, not was.has(key))
  }

  claim if was.is_open(checkpoint) and step is :union(key, _) | :update(key, _) {
    sets.changes(checkpoint)
      == followed_by(before, change_at(sets, key, step, difference returned _))
  }

  claim if sets.is_open(checkpoint) and step is :roll_back(inner) {
    before == followed_by(sets.changes(checkpoint), was.changes(inner))
  }

  // A checkpoint that the step opens starts with no changes.
  claim if sets.is_open(checkpoint) and step is :checkpoint | :release(_) {
    sets.changes(checkpoint) == before
  }

  take_step(edit sets, step)
}

spec fn change_at(sets: Sets, key: Text, step: Step, does_count: Bool) -> [Counted] {
  if does_count and sets.state().root(key) is some(node) {
    [Counted { node, is_update: step is :update(_, _) }]
  } else {
    []
  }
}

// Updates of one group that meet where the lists do are a run, which counts in the first one's
// place.
spec fn followed_by(earlier: [Counted], later: [Counted]) -> [Counted] {
  is_run = earlier.last() is some(last) and last.is_update and later.first() == last
  if is_run { earlier + later[1..] } else { earlier + later }
}

// ---- Checkpoints ----

// Whatever is done after a checkpoint, a rollback to it that isn't refused restores every answer.
pub fn change_and_roll_back(edit sets: Sets, jobs: [Job]) {
  claim if succeeds { identical(sets.state(), (old sets).state()) }
  claim if succeeds {
    sets.key_count() == (old sets).key_count()
      and sets.group_count() == (old sets).group_count()
      and sets.groups() == (old sets).groups()
  }

  claim if succeeds {
    every key: Text {
      sets.has(key) == (old sets).has(key)
        and sets.value(key) == (old sets).value(key)
        and sets.group_size(key) == (old sets).group_size(key)
        and sets.representative(key) == (old sets).representative(key)
        and sets.members(key) == (old sets).members(key)
        and every other: Text {
          sets.are_together(key, other) == (old sets).are_together(key, other)
        }
    }
  }

  claim every outer: Checkpoint<Text, Int> {
    if succeeds and (old sets).is_open(outer) {
      sets.changed_since(outer) == (old sets).changed_since(outer)
        and sets.changes(outer) == (old sets).changes(outer)
    }
  }

  start = sets.checkpoint()
  do_jobs(edit sets, jobs)
  sets.roll_back(start)
}

// A stale checkpoint never opens again.
pub fn change_after_stale(edit sets: Sets, checkpoint: Checkpoint<Text, Int>, jobs: [Job]) {
  claim if is_stale(old sets, checkpoint) { not sets.is_open(checkpoint) }

  do_jobs(edit sets, jobs)
}

spec fn is_stale(sets: Sets, checkpoint: Checkpoint<Text, Int>) -> Bool {
  sets.has_given(checkpoint) and not sets.is_open(checkpoint)
}

// No checkpoint from before a `release_all` ever opens again.
pub fn change_after_release_all(edit sets: Sets, checkpoint: Checkpoint<Text, Int>, jobs: [Job]) {
  claim if (old sets).has_given(checkpoint) { not sets.is_open(checkpoint) }

  sets.release_all()
  do_jobs(edit sets, jobs)
}

// Any sets can be freed, wherever they came from. They then keep no replaced value until another
// checkpoint is opened.
pub fn free_and_change(edit sets: Sets, steps: [Step]) {
  claim if not steps.any(step => step is :checkpoint) { not sets.has_history() }

  sets.release_all()
  for step in steps { take_step(edit sets, step) }
}

pub data Copied {
  duplicate: Sets,
  of_original: Checkpoint<Text, Int>,
  of_duplicate: Checkpoint<Text, Int>,
}

// A copy has the checkpoints that were open. If each then opens one, the other refuses it, unless
// they happen to draw the same stamp.
pub fn copy_and_open_on_each(edit original: Sets) -> Copied {
  claim every checkpoint: Checkpoint<Text, Int> {
    if (old original).is_open(checkpoint) {
      original.is_open(checkpoint) and result.duplicate.is_open(checkpoint)
    }
  }

  claim original.is_open(result.of_original) and result.duplicate.is_open(result.of_duplicate)
  claim if result.of_original.stamp != result.of_duplicate.stamp {
    not original.is_open(result.of_duplicate) and not result.duplicate.is_open(result.of_original)
  }

  var duplicate = copy original
  (of_original, of_duplicate) = (original.checkpoint(), duplicate.checkpoint())
  Copied { duplicate, of_original, of_duplicate }
}

// ---- Attempts ----

// All that a closure can do is to leave some sets behind, and return or fail. This one may leave
// any at all, so that `attempt`'s own claims are proved for whatever a closure does.
pub fn attempt_anything(edit sets: Sets, left: Sets, ending: Ending) -> Int {
  // Any failure but LostCheckpoint means that the sets are as they were. Only sets that had guessed
  // a random stamp could pass for those that the attempt began with.
  claim if fails and not fails LostCheckpoint(_) {
    identical(sets.state(), (old sets).state())
      or any Random.below(count) returned drawn { count == (1 << 63) - 1 and left.has_stamp(drawn) }
  }

  // Any other ending keeps what the closure left.
  claim if succeeds { identical(sets.state(), left.state()) }
  claim if fails LostCheckpoint(_) { identical(sets, left) }

  sets.attempt((edit trial) => {
    trial = left
    end_with(ending)
  })
}

// An attempt whose work makes any of the calls, and then ends in any way.
pub fn attempt_jobs(edit sets: Sets, jobs: [Job], ending: Ending) -> Int {
  claim sets.keeps_checkpoints_of(old sets)
  claim if fails and not fails LostCheckpoint(_) { identical(sets.state(), (old sets).state()) }
  claim if fails and not fails LostCheckpoint(_) { sets.has_history_of(old sets) }
  claim if fails and not fails LostCheckpoint(_) {
    every checkpoint: Checkpoint<Text, Int> {
      sets.changes(checkpoint) == (old sets).changes(checkpoint)
    }
  }

  // Unless it's lost, it ends as its work did, except that it turns a LostCheckpoint into a
  // StaleCheckpoint.
  claim if succeeds { ending == :returned(result) }
  claim if fails Abandoned(_) { ending is :abandoned }
  claim if fails StaleCheckpoint(_) { ending is :stale | :lost }

  // The checkpoints that are open afterward are just those that were before.
  claim if not fails LostCheckpoint(_) {
    every checkpoint: Checkpoint<Text, Int> {
      sets.is_open(checkpoint) == (old sets).is_open(checkpoint)
    }
  }

  sets.attempt((edit trial) => {
    do_jobs(edit trial, jobs)
    end_with(ending)
  })
}

// ---- Runs of updates ----

// However long a run is, it adds at most one change to the log. Each step is made directly, or
// else in an attempt that ends in any way.
pub fn make_a_run(edit sets: Sets, key: Text, steps: [(Step, Ending?)]) {
  spec was = old sets
  spec is_one_run = every (step, _) in steps { stays_in_run(step, was.state(), key) }

  claim if is_one_run { sets.log_size() <= was.log_size() + 1 }

  for (step, attempt_ending) in steps {
    invariant if is_one_run { is_same_run(sets, was, key) }

    if attempt_ending is some(ending) {
      _ = attempt_run_step(edit sets, key, step, ending) catch _ {}
    } else {
      take_run_step(edit sets, key, step)
    }
  }
}

fn take_run_step(edit sets: Sets, key: Text, step: Step) {
  claim if stays_in_run(step, (old sets).state(), key) { is_same_run(sets, old sets, key) }
  claim sets.keeps_checkpoints_of(old sets)

  take_step(edit sets, step)
}

fn attempt_run_step(edit sets: Sets, key: Text, step: Step, ending: Ending) -> Int {
  claim if stays_in_run(step, (old sets).state(), key) { is_same_run(sets, old sets, key) }

  sets.attempt((edit trial) => {
    take_run_step(edit trial, key, step)
    end_with(ending)
  })
}

// Whether the step is an update of this key's group, or else one that doesn't end a run.
spec fn stays_in_run(step: Step, state: State<Text, Int>, key: Text) -> Bool {
  match step {
    :update(other, _) => state.are_together(key, other) or not state.has(other)
    :add(other, _) => state.has(other)
    :union(first, second) =>
      state.are_together(first, second) or not (state.has(first) and state.has(second))
    :checkpoint | :release(_) | :release_all => true
    :roll_back(_) => false
  }
}

// Whether the groups are the same, and the log has grown by at most a run of this key's group.
spec fn is_same_run(sets: Sets, earlier: Sets, key: Text) -> Bool {
  identical(sets.state().keys, earlier.state().keys)
    and identical(sets.state().forest, earlier.state().forest)
    and sets.log_size_without_run(key) <= earlier.log_size_without_run(key)
}
