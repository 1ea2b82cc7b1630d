// What an attempt keeps and undoes, how it loses its checkpoint, and how its failures are caught.
import disjoint {
  Checkpoint, DisjointSets, LostCheckpoint, MissingKey, StaleCheckpoint, contents, expect_refused,
  open_count,
}
import /test/support/merges { Refused, plus }
import ./helpers {
  Mismatch, Sets, Ticket, joined, letters, powers_of_two, punch, refuse_merge, values,
}

test "an attempt that succeeds keeps its changes, and returns its result" {
  var sets = letters("ab")
  expect sets.attempt((edit trial) => trial.union("a", "b", joined))
  expect sets.value("a") == "ab" and open_count(sets) == 0
}

test "an attempt runs its work once, and closes just the checkpoints that are opened inside it" {
  does_work_fail = each(true, false)
  var sets = letters("ab"), runs = 0, inner: Checkpoint<Text, Text>? = none
  outer = sets.checkpoint()
  sets.attempt((edit trial) => {
    runs += 1
    inner = trial.checkpoint()
    trial.union("a", "b", joined)
    if does_work_fail { fail Refused {} }
  }) catch Refused(_) {}

  expect runs == 1 and sets.are_together("a", "b") == not does_work_fail
  expect sets.is_open(outer) and open_count(sets) == 1
  expect_refused(edit sets, inner else panic("the work ran"))
}

test "an attempt that fails is undone, with an inner one that succeeded" {
  var sets = letters("abc")
  expect sets.attempt((edit trial) => {
    _ = trial.attempt((edit inner) => inner.union("a", "b", joined))
    _ = trial.checkpoint()
    trial.add("d", "d")
    trial.union("a", "c", refuse_merge)
  }) fails Refused {}

  expect contents(sets) == contents(letters("abc")) and open_count(sets) == 0
}

test "an attempt is undone by an update of an unknown key" {
  var sets = powers_of_two(5), is_caught = false
  sets.attempt((edit trial) => {
    trial.update("a", _ => 100)
    trial.update("z", _ => 100)
  }) catch e {
    is_caught = e is MissingKey
  }

  expect is_caught and sets.value("a") == 1
}

test "an attempt is undone if its work fails on a checkpoint that was already stale" {
  var sets = letters("ab")
  stale = sets.checkpoint()
  sets.release(stale)
  expect sets.attempt((edit trial) => {
    trial.union("a", "b", joined)
    trial.roll_back(stale)
  }) fails StaleCheckpoint {}

  expect contents(sets) == contents(letters("ab")) and open_count(sets) == 0
}

test "an attempt that rolls back to a stale checkpoint is undone" {
  var sets = powers_of_two(3)
  p = sets.checkpoint()
  sets.release(p)
  expect sets.attempt((edit trial) => {
    trial.union("a", "b", plus)
    trial.roll_back(p)
  }) fails StaleCheckpoint {}

  expect sets.value("a") == 1
}

test "an attempt says so if its work closes the checkpoint that it needs" {
  does_work_fail = each(true, false)
  var sets = letters("ab")
  outer = sets.checkpoint()
  expect sets.attempt((edit trial) => {
    trial.union("a", "b", joined)
    trial.release(outer)
    if does_work_fail { fail Refused {} }
  }) fails LostCheckpoint {}

  expect sets.value("a") == "ab"
}

test "an attempt whose checkpoint is released says that it wasn't undone, however its work ends" {
  (does_release_all, does_work_fail) = (each(false, true), each(false, true))
  var sets = powers_of_two(3)
  p = sets.checkpoint()
  expect sets.attempt((edit trial) => {
    trial.union("a", "b", plus)
    if does_release_all { trial.release_all() } else { trial.release(p) }
    if does_work_fail { fail Mismatch { value: 2 } }
  }) fails LostCheckpoint {}

  expect sets.value("a") == 3
}

test "an attempt doesn't roll back to where another attempt began" {
  var sets = letters("ab"), draft = letters("xy")
  candidate = draft.attempt((edit trial) => {
    trial.union("x", "y", joined)
    copy trial
  })

  expect sets.attempt((edit trial) => {
    trial = candidate
    fail Refused {}
  }) fails LostCheckpoint {}

  expect contents(sets) == contents(candidate)
}

test "an attempt says so if its sets are swapped with those of another attempt" {
  var ours = letters("ab"), theirs = letters("xy")
  ours.attempt((edit our_trial) => {
    expect theirs.attempt((edit their_trial) => {
      swap(edit our_trial, edit their_trial)
    }) fails LostCheckpoint {}

    // Ours are untouched, so the outer attempt can go on once it has them back.
    swap(edit our_trial, edit theirs)
  })

  expect contents(ours) == contents(letters("ab")) and open_count(ours) == 0
}

// Makes an attempt that joins b and c and then releases `q`, and passes on its LostCheckpoint.
fn lose_an_attempt(edit sets: Sets, q: Checkpoint<Text, Int>) {
  expect sets.attempt((edit trial) => {
    trial.union("b", "c", plus)
    trial.release(q)
  }) fails LostCheckpoint {}

  expect sets.value("a") == 7
  fail LostCheckpoint {}
}

test "an attempt that's undone doesn't pass on an inner one's LostCheckpoint" {
  var sets = powers_of_two(3)
  expect sets.attempt((edit trial) => {
    trial.union("a", "b", plus)
    q = trial.checkpoint()
    lose_an_attempt(edit trial, q)
  }) fails StaleCheckpoint {}

  expect sets.group_count() == 3 and values(sets) == [1, 2, 4]
}

test "both attempts are lost if the inner one releases a checkpoint from before the outer" {
  var sets = powers_of_two(3)
  q = sets.checkpoint()
  expect sets.attempt((edit trial) => {
    trial.union("a", "b", plus)
    lose_an_attempt(edit trial, q)
  }) fails LostCheckpoint {}

  expect sets.value("a") == 7
}

expect "{LostCheckpoint {}}" == "the attempt's checkpoint was closed, so its changes weren't undone"

test "a plain catch around nested attempts gets the inner one's failure" {
  var sets = powers_of_two(3)
  is_caught = sets.attempt((edit outer) => {
    outer.union("a", "b", plus)
    outer.attempt((edit inner) => {
      inner.union("b", "c", plus)
      fail Mismatch { value: 4 }
    })

    false
  }) catch e {
    e is Mismatch { value: 4 }
  }

  expect is_caught and sets.group_count() == 3
}

test "a catch by type around nested attempts gets it too" {
  var sets = powers_of_two(3)
  refused = sets.attempt((edit outer) => {
    outer.attempt((edit inner) => {
      inner.union("b", "c", plus)
      fail Mismatch { value: 4 }
    })

    0
  }) catch Mismatch(mismatch) {
    mismatch.value
  }

  expect refused == 4 and sets.group_count() == 3
}

test "a plain catch can go around work that rolls back or releases" {
  does_release = each(false, true)
  var sets = powers_of_two(3)
  stale = sets.checkpoint()
  sets.release(stale)
  is_caught = sets.attempt((edit trial) => {
    if does_release { trial.release(stale) } else { trial.roll_back(stale) }
    false
  }) catch e {
    e is StaleCheckpoint
  }

  expect is_caught
}

// A generic helper has to name these two failures. Inside E, `attempt` couldn't see them.
fn try_overload<E>(
  edit sets: Sets,
  work: fn(edit Sets) fails LostCheckpoint | StaleCheckpoint | E,
) {
  sets.attempt(work)
}

test "a generic helper that names the failures tells when it was undone, as attempt does" {
  var sets = powers_of_two(3)
  is_stale = {
    try_overload(edit sets, (edit trial) => {
      trial.union("a", "b", plus)
      q = trial.checkpoint()
      lose_an_attempt(edit trial, q)
    })

    false
  } catch e {
    e is StaleCheckpoint
  }

  expect is_stale and values(sets) == [1, 2, 4]
}

test "an attempt keeps its checkpoint if its work goes back to a copy that it made" {
  does_work_fail = each(false, true)
  var sets = powers_of_two(3), is_refused = false
  sets.attempt((edit trial) => {
    trial.union("a", "b", plus)
    duplicate = copy trial
    trial.union("b", "c", plus)
    trial = duplicate
    if does_work_fail { fail Refused {} }
  }) catch Refused(_) {
    is_refused = true
  }

  expect is_refused == does_work_fail
  if does_work_fail { expect values(sets) == [1, 2, 4] } else { expect values(sets) == [3, 3, 4] }
}

test "an attempt that fails restores values that can't be copied" {
  var sets = DisjointSets<Text, Ticket>.new()
  sets.add("a", Ticket { number: 1 })
  sets.add("b", Ticket { number: 2 })
  expect sets.attempt((edit trial) => {
    trial.union("b", "a", (first, second) => Ticket { number: 10 * first.number + second.number })
    trial.update("a", punch)
    fail Mismatch { value: trial.value("a")?.number else panic("it was added") }
  }) fails Mismatch { value: 22 }

  expect not sets.are_together("a", "b")
  expect sets.value("a")?.number == 1 and sets.value("b")?.number == 2
}
