// Checks that a copy doesn't pay for a million keys that were added and then undone. If it did, the
// copies that are kept would take gigabytes, and the others would take minutes.
import disjoint { Checkpoint }
import ./support/numbered { NumberedSets, add_keys }
import ./support/measure { WrongAnswer, measured, megabyte }
import ./support/merges { Refused }

type Undoing = released | left_open | failed_attempt | one_at_a_time | in_a_copy

const import_size = 1_000_000

// Makes some copies, and fails if that took a second, or raised the peak by a few megabytes. The
// import's own peak can hide a smaller waste, so tests/copy_costs.tests counts a copy's bytes.
fn check_copies<E>(name: Str, make_copies: fn() fails E) {
  measured(name, make_copies, max_bytes: 4 * megabyte, time_limit: 1s)
}

fn three_keys_after(undoing: Undoing) -> NumberedSets {
  var sets = NumberedSets.new()
  add_keys(edit sets, 3)
  match undoing {
    :released | :left_open => {
      start = sets.checkpoint()
      add_keys(edit sets, import_size)
      sets.roll_back(start)
      if undoing is :released { sets.release(start) }
    }
    :failed_attempt => sets.attempt((edit trial) => {
      add_keys(edit trial, import_size)
      fail Refused {}
    }) catch Refused(_) {}
    :one_at_a_time => {
      var nested = List<Checkpoint<Int, Int>>()
      for key in 3..3 + import_size {
        nested.push(sets.checkpoint())
        sets.add(key, 1)
      }

      for inner in reverse nested { sets.roll_back(inner) }
      sets.release(nested[0])
    }
    :in_a_copy => {
      start = sets.checkpoint()
      add_keys(edit sets, import_size)
      var duplicate = copy sets
      duplicate.roll_back(start)
      if sets.key_count() != 3 + import_size
          or not sets.is_open(start)
          or not duplicate.is_open(start) {
        fail WrongAnswer {}
      }

      return duplicate
    }
  }

  sets
}

fn keep_copies(edit sets: NumberedSets) {
  var kept = List<NumberedSets>()
  for _ in 0..400 {
    sets.update(0, value => value + 1)
    kept.push(copy sets)
  }

  for at, snapshot in kept {
    if snapshot.key_count() != 3 or snapshot.value(0) != at + 2 { fail WrongAnswer {} }
  }
}

fn replace_copies(edit sets: NumberedSets) {
  var latest = copy sets
  for at in 0..200_000 {
    sets.update(0, value => value + 1)

    // Reading each copy keeps the compiler from leaving it out.
    if latest.value(0) != at + 1 { fail WrongAnswer {} }
    latest = copy sets
  }

  if latest.value(0) != 200_001 { fail WrongAnswer {} }
}

fn main() {
  for undoing in Undoing.all {
    var sets = three_keys_after(undoing)
    check_copies("{undoing}, kept", () => keep_copies(edit sets))
    sets = three_keys_after(undoing)
    check_copies("{undoing}, replaced", () => replace_copies(edit sets))
  }
}
