// What a program that imports the package sees when checkpoints are closed and attempts fail.
import disjoint { Checkpoint, LostCheckpoint, StaleCheckpoint }
import /test/support/merges { plus }
import ./helpers { Mismatch, Sets, powers_of_two, values }

test "release_all keeps the groups, and every checkpoint that was open stays stale" {
  var sets = powers_of_two(3)
  p = sets.checkpoint()
  sets.union("a", "b", plus)
  q = sets.checkpoint()
  sets.union("b", "c", plus)

  // The second call has nothing to close.
  for _ in 0..2 {
    sets.release_all()
    expect sets.value("a") == 7 and sets.group_count() == 1
    for stale in [p, q] {
      expect not sets.is_open(stale) and sets.roll_back(stale) fails StaleCheckpoint {}
    }
  }

  r = sets.checkpoint()
  _ = sets.checkpoint()
  expect not sets.is_open(p) and not sets.is_open(q)
  sets.add("d", 8)
  sets.roll_back(r)
  expect sets.key_count() == 3 and sets.value("a") == 7
}

test "release_all on a copy leaves the original alone" {
  var original = powers_of_two(3)
  p = original.checkpoint()
  original.union("a", "b", plus)
  var duplicate = copy original

  duplicate.release_all()
  expect duplicate.roll_back(p) fails StaleCheckpoint {}
  original.roll_back(p)
  expect original.value("a") == 1 and duplicate.value("a") == 3
}

test "a closed checkpoint is open again once a copy that has it is assigned to the variable" {
  does_release_all = each(false, true)
  var sets = Sets.new()
  sets.add("a", 1)
  p = sets.checkpoint()
  sets.update("a", _ => 5)
  backup = copy sets

  if does_release_all { sets.release_all() } else { sets.release(p) }
  expect not sets.is_open(p) and sets.roll_back(p) fails StaleCheckpoint {}

  sets = backup
  expect sets.is_open(p) and sets.value("a") == 5
  sets.roll_back(p)
  expect sets.value("a") == 1
}

test "an attempt that rolls back to a stale checkpoint is undone" {
  var sets = powers_of_two(3)
  p = sets.checkpoint()
  sets.release(p)
  expect sets.attempt((edit trial) => {
    trial.union("a", "b", plus)
    trial.roll_back(p)
  }) fails StaleCheckpoint {}

  expect sets.value("a") == 1
}

test "an attempt whose checkpoint is released says that it wasn't undone, however its work ends" {
  (does_release_all, does_work_fail) = (each(false, true), each(false, true))
  var sets = powers_of_two(3)
  p = sets.checkpoint()
  expect sets.attempt((edit trial) => {
    trial.union("a", "b", plus)
    if does_release_all { trial.release_all() } else { trial.release(p) }
    if does_work_fail { fail Mismatch { value: 2 } }
  }) fails LostCheckpoint {}

  expect sets.value("a") == 3
}

// Makes an attempt that joins b and c and then releases `q`, and passes on its LostCheckpoint.
fn lose_an_attempt(edit sets: Sets, q: Checkpoint<Text, Int>) {
  expect sets.attempt((edit trial) => {
    trial.union("b", "c", plus)
    trial.release(q)
  }) fails LostCheckpoint {}

  expect sets.value("a") == 7
  fail LostCheckpoint {}
}

test "an attempt that's undone doesn't pass on an inner one's LostCheckpoint" {
  var sets = powers_of_two(3)
  expect sets.attempt((edit trial) => {
    trial.union("a", "b", plus)
    q = trial.checkpoint()
    lose_an_attempt(edit trial, q)
  }) fails StaleCheckpoint {}

  expect sets.group_count() == 3 and values(sets) == [1, 2, 4]
}

test "both attempts are lost if the inner one releases a checkpoint from before the outer" {
  var sets = powers_of_two(3)
  q = sets.checkpoint()
  expect sets.attempt((edit trial) => {
    trial.union("a", "b", plus)
    lose_an_attempt(edit trial, q)
  }) fails LostCheckpoint {}

  expect sets.value("a") == 7
}

expect "{LostCheckpoint {}}" == "the attempt's checkpoint was closed, so its changes weren't undone"

test "a plain catch around nested attempts gets the inner one's failure" {
  var sets = powers_of_two(3)
  is_caught = sets.attempt((edit outer) => {
    outer.union("a", "b", plus)
    outer.attempt((edit inner) => {
      inner.union("b", "c", plus)
      fail Mismatch { value: 4 }
    })

    false
  }) catch e {
    e is Mismatch { value: 4 }
  }

  expect is_caught and sets.group_count() == 3
}

test "a catch by type around nested attempts gets it too" {
  var sets = powers_of_two(3)
  refused = sets.attempt((edit outer) => {
    outer.attempt((edit inner) => {
      inner.union("b", "c", plus)
      fail Mismatch { value: 4 }
    })

    0
  }) catch Mismatch(mismatch) {
    mismatch.value
  }

  expect refused == 4 and sets.group_count() == 3
}

test "a plain catch can go around work that rolls back or releases" {
  does_release = each(false, true)
  var sets = powers_of_two(3)
  stale = sets.checkpoint()
  sets.release(stale)
  is_caught = sets.attempt((edit trial) => {
    if does_release { trial.release(stale) } else { trial.roll_back(stale) }
    false
  }) catch e {
    e is StaleCheckpoint
  }

  expect is_caught
}

// A generic helper has to name these two failures. Inside E, `attempt` couldn't see them.
fn try_overload<E>(
  edit sets: Sets,
  work: fn(edit Sets) fails LostCheckpoint | StaleCheckpoint | E,
) {
  sets.attempt(work)
}

test "a generic helper that names the failures tells when it was undone, as attempt does" {
  var sets = powers_of_two(3)
  is_stale = {
    try_overload(edit sets, (edit trial) => {
      trial.union("a", "b", plus)
      q = trial.checkpoint()
      lose_an_attempt(edit trial, q)
    })

    false
  } catch e {
    e is StaleCheckpoint
  }

  expect is_stale and values(sets) == [1, 2, 4]
}
