// Which checkpoints a copy of the sets has. copy_costs.tests checks its size.
import disjoint { StaleCheckpoint, expect_refused, log_size }
import /test/support/merges { plus }
import ./helpers { Sets, joined, letters, powers_of_two, set_each }

test "a copy has the checkpoints that were open, and closes them by itself" {
  var original = letters("ab")
  start = original.checkpoint()
  original.union("a", "b", joined)
  var duplicate = copy original

  duplicate.roll_back(start)
  duplicate.release(start)
  expect duplicate.value("a") == "a" and not duplicate.is_open(start)
  expect original.value("a") == "ab" and original.is_open(start)
}

test "a checkpoint that's opened after a copy belongs to the sets that opened it" {
  var original = letters("ab")
  var duplicate = copy original
  (of_original, of_duplicate) = (original.checkpoint(), duplicate.checkpoint())
  original.union("a", "b", joined)
  duplicate.union("b", "a", joined)

  expect_refused(edit duplicate, of_original)
  expect_refused(edit original, of_duplicate)
  expect original.is_open(of_original) and duplicate.is_open(of_duplicate)
}

test "release_all on a copy leaves the original alone" {
  var original = powers_of_two(3)
  p = original.checkpoint()
  original.union("a", "b", plus)
  var duplicate = copy original

  duplicate.release_all()
  expect duplicate.roll_back(p) fails StaleCheckpoint {}
  original.roll_back(p)
  expect original.value("a") == 1 and duplicate.value("a") == 3
}

test "a closed checkpoint is open again once a copy that has it is assigned to the variable" {
  does_release_all = each(false, true)
  var sets = Sets.new()
  sets.add("a", 1)
  p = sets.checkpoint()
  sets.update("a", _ => 5)
  backup = copy sets

  if does_release_all { sets.release_all() } else { sets.release(p) }
  expect not sets.is_open(p) and sets.roll_back(p) fails StaleCheckpoint {}

  sets = backup
  expect sets.is_open(p) and sets.value("a") == 5
  sets.roll_back(p)
  expect sets.value("a") == 1
}

test "going back to an earlier copy doesn't revive a stale checkpoint" {
  var sets = letters("ab")
  backup = copy sets
  stale = sets.checkpoint()
  sets.release(stale)

  sets = backup
  _ = sets.checkpoint()
  expect_refused(edit sets, stale)
}

test "a copy's checkpoint isn't taken for an attempt's own" {
  var sets = letters("ab")
  var duplicate = copy sets
  of_duplicate = duplicate.checkpoint()
  sets.attempt((edit trial) => expect_refused(edit trial, of_duplicate))
}

test "a copy from inside an attempt stops logging once an earlier checkpoint is released" {
  var sets = letters("abc")
  before = sets.checkpoint()
  var best = sets.attempt((edit trial) => {
    trial.union("a", "b", joined)
    copy trial
  })

  best.release(before)
  best.union("a", "c", joined)
  expect best.value("a") == "abc" and log_size(best) == 0
}

test "a copy from inside an attempt keeps no replaced value after release_all" {
  var sets = letters("abc")
  var best = sets.attempt((edit trial) => {
    trial.union("a", "b", joined)
    copy trial
  })

  best.release_all()
  expect log_size(best) == 0
  best.union("a", "c", joined)
  expect best.value("a") == "abc" and log_size(best) == 0
}

test "a copy from the middle of a run goes on apart from the original" {
  var original = powers_of_two(3)
  p = original.checkpoint()
  set_each(edit original, "a", [10, 20])
  q = original.checkpoint()
  original.update("a", _ => 30)
  var duplicate = copy original

  original.release(q)
  original.update("a", _ => 40)
  duplicate.update("a", _ => 50)
  duplicate.roll_back(q)
  expect duplicate.value("a") == 20
  expect duplicate.changed_since(q).is_empty() and duplicate.changed_since(p) == ["a"]
  expect original.value("a") == 40 and not original.is_open(q)

  original.roll_back(p)
  duplicate.roll_back(p)
  expect original.value("a") == 1 and duplicate.value("a") == 1
}
