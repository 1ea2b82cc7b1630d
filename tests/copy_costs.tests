// What a copy costs depends on what the sets hold, and not on how they came to hold it.
import clock { FakeRandom }
import disjoint { Checkpoint }
import random
import sim
import /test/support/merges { Refused, plus }
import /test/support/numbered { NumberedSets, add_keys }

with Random = FakeRandom.new()

// The first three make a batch of that many calls. A rollback or a release counts back from the
// newest open checkpoint.
type Step =
  | add(u8)
  | union(u8)
  | update(u8)
  | checkpoint
  | roll_back(u8)
  | release(u8)
  | release_all
  | failed_import(u8)
  | become_a_copy

fn bytes_to_copy(sets: NumberedSets) -> Int {
  var duplicate = NumberedSets.new()
  bytes = sim.bytes_allocated(() => { duplicate = copy sets })
  expect duplicate.groups() == sets.groups()
  bytes
}

// `standing` has just the changes that haven't been undone, and the checkpoints that are open.
type Session {
  sets: NumberedSets = NumberedSets.new(),
  open: List<Checkpoint<Int, Int>> = [],
  standing: List<Step> = [],
}

// Where in `standing` this open checkpoint is.
fn Session.place_of(self, depth: Int) -> Int {
  List.filled_by(@standing.size, at => at).filter(at => @standing[at] is :checkpoint)[depth]
}

fn Session.close_from(edit self, depth: Int) {
  while @open.size > depth {
    @open.pop()
    @standing.remove(@place_of(@open.size))
  }
}

fn Session.run(edit self, step: Step) {
  (keys, open) = (@sets.key_count(), @open.size)
  match step {
    :add(count) => add_keys(edit @sets, count)
    :union(count) => for key in 1..min(keys, count) { @sets.union(key, keys - key, plus) }
    :update(count) => for key in 0..min(keys, count) { @sets.update(key, value => value + 1) }
    :checkpoint => @open.push(@sets.checkpoint())
    :roll_back(pick) => if open > 0 {
      depth = open - 1 - Int(pick) % open
      @sets.roll_back(@open[depth])
      @open.truncate(depth + 1)
      @standing.truncate(@place_of(depth) + 1)
    }
    :release(pick) => if open > 0 {
      depth = open - 1 - Int(pick) % open
      @sets.release(@open[depth])
      @close_from(depth)
    }
    :release_all => {
      @sets.release_all()
      @close_from(0)
    }
    :failed_import(count) => @sets.attempt((edit trial) => {
      add_keys(edit trial, count)
      fail Refused {}
    }) catch Refused(_) {}
    :become_a_copy => @sets = copy @sets
  }

  if step is :add(_) | :union(_) | :update(_) | :checkpoint { @standing.push(step) }
}

// Compares the sets with ones that were built directly, with nothing undone or released.
fn Session.expect_cheap_copy(self) {
  var direct = Session {}
  for step in @standing { direct.run(step) }
  expect @sets.groups() == direct.sets.groups()
  expect bytes_to_copy(@sets) <= 2 * bytes_to_copy(direct.sets) + 512
}

test "a copy takes at most about twice what it would if nothing had been undone" (
  steps: List<Step>,
) {
  var session = Session {}
  for step in steps { session.run(step) }
  session.expect_cheap_copy()
}

test "that holds at each step of undoing an import bit by bit, however many keys remain" {
  var rng = random.new(each(0..4)), session = Session {}
  for _ in 0..20 {
    session.run(:checkpoint)
    session.run(:add(u8(rng.below(256))))
  }

  while not session.open.is_empty() {
    for step in [Step.roll_back(0), :release(0)] { session.run(step) }
    session.expect_cheap_copy()
  }
}

test "a copy of a few keys, or of a thousand, doesn't pay for a million that were undone" {
  key_count = each(3, 1000)
  var sets = NumberedSets.new()
  add_keys(edit sets, key_count)
  before = bytes_to_copy(sets)

  start = sets.checkpoint()
  add_keys(edit sets, 1_000_000 - key_count)
  sets.roll_back(start)
  sets.release(start)
  expect 0 < bytes_to_copy(sets) <= 2 * before
}
