// Compares the package with a slow model that's written from SPEC.md's words. The model lists the
// unions that stand, searches them for chains, and copies itself for a checkpoint.
import clock { FakeRandom }
import disjoint {
  Checkpoint, DisjointSets, DuplicateKey, LostCheckpoint, MissingKey, StaleCheckpoint, UnknownKey,
}
import random
import /test/support/merges { Refused }

// A test with parameters would otherwise get generated stamps, such as 0 twice, and nothing can
// tell apart two sets that draw the same one.
with Random = FakeRandom.new()

data Union { first: Int, second: Int }

data World {
  // Its keys are in the order they were added.
  values: Map<Int, Text> = Map(),
  unions: List<Union> = [],
  // Each key's representative, as the package gave it when the key's group last changed.
  representatives: Map<Int, Int> = Map(),
  // A key for each change that stands, oldest first. Each update of a run is here, since counting
  // them as one, in the place of the first, mustn't change any answer.
  changes: List<Int> = [],
}

// The keys that a chain of unions leads to from this one.
fn World.group(self, key: Int) -> Set<Int> {
  var reached = Set.of([key]), waiting: List<Int> = [key]
  while waiting.pop() is some(at) {
    for union in @unions {
      if union.first == at and reached.add(union.second) { waiting.push(union.second) }
      if union.second == at and reached.add(union.first) { waiting.push(union.first) }
    }
  }

  reached
}

// The representatives of these keys' groups, each where its group first comes up.
fn World.groups_of(self, keys: [Int]) -> List<Int> {
  var found = List<Int>()
  for key in keys { found.push_unique(@representatives[key]) }
  found
}

// It's neither associative nor commutative, so a value shows exactly which merges made it.
fn paired(first: Text, second: Text) -> Text { "({first} {second})" }

// How an attempt ends, or its work. The last three are the types that it can fail with.
type Ending = kept | refused | stale | lost

type Step =
  | add(u8)
  | union(u8, u8)
  | refused_union(u8, u8)
  | update(u8)
  | refused_update(u8)
  | checkpoint
  | roll_back(u8)
  | release(u8)
  | release_all
  | attempt(List<Step>, Ending)
  | copy_to_spare
  | swap_with_spare

// Other sets, with their own model. They start out unrelated.
data Spare {
  sets: DisjointSets<Int, Text> = DisjointSets.new(),
  world: World = World {},
  saved: List<World?> = [],
}

// `saved` has an entry for each of `checkpoints`, which is none once that one is stale. An attempt
// has an entry in both, but there's no checkpoint to name it by.
type Trial {
  key_limit: Int,
  sets: DisjointSets<Int, Text> = DisjointSets.new(),
  checkpoints: List<Checkpoint<Int, Text>?> = [],
  world: World = World {},
  saved: List<World?> = [],
  spare: Spare = Spare {},
  add_count: Int = 0,
  merge_count: Int = 0,
  change_count: Int = 0,
}

fn Trial.add(edit self, key: Int) {
  @add_count += 1
  value = "{@add_count}"
  if @world.values.has(key) {
    expect @sets.add(key, value) fails DuplicateKey {}
  } else {
    @sets.add(key, value)
    @world.values[key] = value
    @world.representatives[key] = key
    @world.changes.push(key)
  }
}

// Makes a union, and counts the calls of its merge.
fn Trial.try_union(edit self, first: Int, second: Int, is_refused: Bool) -> Bool {
  @sets.union(first, second, (a, b) => {
    @merge_count += 1
    if is_refused { fail Refused {} }
    paired(a, b)
  })
}

fn Trial.union(edit self, first: Int, second: Int, is_refused: Bool) {
  @merge_count = 0
  if not @world.values.has(first) {
    expect @try_union(first, second, is_refused) fails UnknownKey.first
    expect @merge_count == 0
  } else if not @world.values.has(second) {
    expect @try_union(first, second, is_refused) fails UnknownKey.second
    expect @merge_count == 0
  } else if @world.group(first).has(second) {
    expect not @try_union(first, second, is_refused)
    expect @merge_count == 0
    @world.unions.push(Union { first, second })
  } else if is_refused {
    expect @try_union(first, second, is_refused) fails Refused {}
    expect @merge_count == 1
  } else {
    expect @try_union(first, second, is_refused)
    expect @merge_count == 1
    merged = paired(@world.values[first], @world.values[second])
    @world.unions.push(Union { first, second })
    @world.changes.push(first)
    representative = copy @sets.representative(first) else panic("the key was added")
    for key in @world.group(first) {
      @world.values[key] = merged
      @world.representatives[key] = representative
    }
  }
}

// Makes an update, and counts the calls of its change.
fn Trial.try_update(edit self, key: Int, is_refused: Bool) {
  @sets.update(key, value => {
    @change_count += 1
    if is_refused { fail Refused {} }
    "[{value}]"
  })
}

fn Trial.update(edit self, key: Int, is_refused: Bool) {
  @change_count = 0
  if not @world.values.has(key) {
    expect @try_update(key, is_refused) fails MissingKey {}
  } else if is_refused {
    expect @try_update(key, is_refused) fails Refused {}
  } else {
    @try_update(key, is_refused)
    @world.changes.push(key)
    for member in @world.group(key) { @world.values[member] = "[{@world.values[member]}]" }
  }

  expect @change_count == Int(@world.values.has(key))
}

fn Trial.roll_back(edit self, at: Int) {
  checkpoint = @checkpoints[at] else return
  if @saved[at] is some(world) {
    @sets.roll_back(checkpoint)
    @world = world
    for later in at + 1..@saved.size { @saved[later] = none }
  } else {
    expect @sets.roll_back(checkpoint) fails StaleCheckpoint {}
  }
}

fn Trial.release(edit self, at: Int) {
  checkpoint = @checkpoints[at] else return
  if @saved[at] is none {
    expect @sets.release(checkpoint) fails StaleCheckpoint {}
  } else {
    @sets.release(checkpoint)
    for closed in at..@saved.size { @saved[closed] = none }
  }
}

fn Trial.release_all(edit self) {
  @sets.release_all()
  for edit world in @saved { world = none }
}

fn Trial.attempt(edit self, steps: [Step], work_ending: Ending) {
  at = @saved.size
  @checkpoints.push(none)
  @saved.push(@world)

  // The steps work on @sets, so the attempt's sets are put there while they run.
  var sets = replace(edit @sets, DisjointSets.new())
  ending = sets.attempt((edit trial) => {
    swap(edit trial, edit @sets)
    for step in steps {
      @run(step) catch e { panic("a step failed: {e}") }
    }

    swap(edit trial, edit @sets)
    match work_ending {
      :kept => Ending.kept
      :refused => fail Refused {}
      :stale => fail StaleCheckpoint {}
      :lost => fail LostCheckpoint {}
    }
  }) catch failure {
    match failure {
      Refused(_) => Ending.refused
      StaleCheckpoint(_) => Ending.stale
      LostCheckpoint(_) => Ending.lost
    }
  }

  @sets = sets
  if @saved[at] is some(world) {
    expect ending == if work_ending is :lost { :stale } else { work_ending }
    if work_ending is not :kept { @world = world }
    for closed in at..@saved.size { @saved[closed] = none }
  } else {
    expect ending == :lost
  }
}

fn Trial.swap_with_spare(edit self) {
  swap(edit @sets, edit @spare.sets)
  swap(edit @world, edit @spare.world)
  swap(edit @saved, edit @spare.saved)

  // The checkpoints that were opened while these sets were put aside aren't theirs.
  @saved.grow_to(@checkpoints.size, none)
}

// A step's number picks a key, or counts back from the newest checkpoint, whether or not it's open.
fn Trial.run(edit self, step: Step) {
  (keys, made) = (@key_limit, @checkpoints.size)
  match step {
    :add(key) => @add(Int(key) % keys)
    :union(a, b) => @union(Int(a) % keys, Int(b) % keys, false)
    :refused_union(a, b) => @union(Int(a) % keys, Int(b) % keys, true)
    :update(key) => @update(Int(key) % keys, false)
    :refused_update(key) => @update(Int(key) % keys, true)
    :checkpoint => {
      @checkpoints.push(@sets.checkpoint())
      @saved.push(@world)
    }
    :roll_back(pick) => if made > 0 { @roll_back(made - 1 - Int(pick) % made) }
    :release(pick) => if made > 0 { @release(made - 1 - Int(pick) % made) }
    :release_all => @release_all()
    :attempt(steps, ending) => @attempt(steps, ending)
    :copy_to_spare => @spare = Spare { sets: @sets, world: @world, saved: @saved }
    :swap_with_spare => @swap_with_spare()
  }

  @expect_agreement()
}

fn Trial.expect_agreement(self) {
  var representatives = Set<Int>()
  for key in 0..@key_limit {
    is_known = @world.values.has(key)
    group = if is_known { @world.group(key) } else { Set<Int>() }
    expect @sets.has(key) == is_known
    expect @sets.value(key) == @world.values.get(key)
    expect @sets.group_size(key) == if is_known { some(group.size) } else { none }
    for other in 0..@key_limit { expect @sets.are_together(key, other) == group.has(other) }
    members = @world.values.keys().filter(other => group.has(other))
    expect @sets.members(key) == if is_known { some(members) } else { none }

    expect @sets.representative(key) == @world.representatives.get(key)
    if @sets.representative(key) is some(representative) {
      expect group.has(representative)
      expect group.all(other => @sets.representative(other) == representative)
      representatives.add(representative)
    }
  }

  expect @sets.key_count() == @world.values.size
  expect @sets.group_count() == representatives.size
  expect @sets.groups() == @world.groups_of(@world.values.keys())
  for at, checkpoint in @checkpoints {
    named = checkpoint else continue
    expect @sets.is_open(named) == (@saved[at] is not none)
    if @saved[at] is some(then) {
      expect @sets.changed_since(named) == @world.groups_of(@world.changes[then.changes.size..])
    } else {
      expect @sets.changed_since(named) fails StaleCheckpoint {}
    }
  }
}

test "any steps on a few keys agree with the model" (steps: List<Step>) {
  var trial = Trial { key_limit: 5 }
  for key in 0..3 { trial.add(key) }
  for step in steps { trial.run(step) }
}

test "two abandoned attempts that each swap in other sets agree with the model" {
  var trial = Trial { key_limit: 5 }
  trial.add(0)
  for _ in 0..2 { trial.run(:attempt([:swap_with_spare], :refused)) }
}

fn random_step(edit rng: random.Rng, max_nesting: Int) -> Step {
  (a, b) = (u8(rng.below(20)), u8(rng.below(20)))
  match rng.below(if max_nesting > 0 { 27 } else { 24 }) {
    0..=4 => :add(a)
    5..=12 => :union(a, b)
    13 => :refused_union(a, b)
    14..=16 => :checkpoint
    17 | 18 => :roll_back(a % 6)
    19 => if b < 4 { :release_all } else { :release(a % 3) }
    20..=22 => :update(a)
    23 => :refused_update(a)
    else => :attempt(
      List.filled_by(a % 6, _ => random_step(edit rng, max_nesting - 1)),
      if b % 2 == 0 { :kept } else { Ending.all[1 + b % 3] },
    )
  }
}

// Generated lists are too short to grow deep trees below several checkpoints.
test "a long series of steps on more keys agrees with the model" {
  var rng = random.new(each(0..8)), trial = Trial { key_limit: 20 }
  for _ in 0..360 { trial.run(random_step(edit rng, 3)) }
}

// Most of these are updates of one key, or steps that open and close checkpoints around them.
fn random_run_step(edit rng: random.Rng, max_nesting: Int) -> Step {
  pick = u8(rng.below(4))
  match rng.below(if max_nesting > 0 { 20 } else { 17 }) {
    0..=6 => :update(0)
    7..=10 => :checkpoint
    11 | 12 => :roll_back(pick)
    13 | 14 => :release(pick)
    15 => :update(pick)
    16 => random_step(edit rng, 0)
    else => :attempt(
      List.filled_by(pick, _ => random_run_step(edit rng, max_nesting - 1)),
      if rng.below(2) == 0 { :kept } else { :refused },
    )
  }
}

test "runs of updates with checkpoints in the middle of them agree with the model" {
  var rng = random.new(each(0..40)), trial = Trial { key_limit: 4 }
  for key in 0..3 { trial.add(key) }
  trial.run(:checkpoint)
  for _ in 0..80 { trial.run(random_run_step(edit rng, 2)) }
}

// Key k has the value 10^k, so a digit of a sum says how often that key's value was used.
fn sums_after(unions: [(u8, u8)]) -> List<Int?> {
  var sets = DisjointSets<Int, Int>.new()
  for key in 0..8 { sets.add(key, 10.pow(key)) }
  for (a, b) in unions { sets.union(Int(a) % 8, Int(b) % 8, (x, y) => x + y) }
  List.filled_by(8, key => copy sets.value(key))
}

test "the order of unions doesn't affect a sum" (unions: List<(u8, u8)>, seed: u8) {
  var rng = random.new(seed), reordered = unions.map(((a, b)) => (b, a))
  rng.shuffle(edit reordered)
  expect sums_after(reordered) == sums_after(unions)

  world = World { unions: unions.map(((a, b)) => Union { first: Int(a) % 8, second: Int(b) % 8 }) }
  for key, sum in sums_after(unions) {
    expect sum == world.group(key).keys().sum(member => 10.pow(member))
  }
}

// Each value lists the keys that went into it, in sorted order. Any other associative and
// commutative merge's result could be worked out from that list, so this one stands for them all.
fn lists_after(key_count: Size, unions: [Union]) -> List<List<Int>?> {
  var sets = DisjointSets<Int, List<Int>>.new()
  for key in 0..key_count { sets.add(key, [key]) }
  for union in unions {
    sets.union(union.first, union.second, (a, b) => (a + b).sorted())
  }

  List.filled_by(key_count, key => copy sets.value(key))
}

test "the order of unions doesn't affect a sorted list, in large groups too" (seed: u16) {
  var rng = random.new(seed)
  unions =
    List.filled_by(rng.below(100), _ => Union { first: rng.below(64), second: rng.below(64) })
  var reordered = unions + unions.map(union => Union { first: union.second, second: union.first })
  rng.shuffle(edit reordered)

  lists = lists_after(64, reordered)
  expect lists == lists_after(64, unions)
  world = World { unions }
  for key, list in lists { expect list == world.group(key).keys().sorted() }
}
