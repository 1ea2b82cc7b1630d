// Checks that a copy doesn't pay for a million keys that were added and then undone. If it did, the
// copies that are kept would take gigabytes, and the others would take minutes.
import disjoint { Checkpoint, DisjointSets }
import unix

type Sets = DisjointSets<Int, Int>
type Undoing = released | left_open | failed_attempt | one_at_a_time | in_a_copy

data WrongAnswer {}
data TooMuchMemory {}
data TooSlow {}
data Abandoned {}

const import_end = 1_000_003

// The process's processor time so far, in milliseconds, and the most bytes that it has held.
fn usage() -> (Int, Int) {
  :ok(user, system, peak) = Process.resource_usage() else panic("a process can read its own usage")
  ((user + system) / 1000, peak)
}

// Makes some copies, and fails if that took a second or more than a few megabytes.
fn measured<E>(name: Str, make_copies: fn() fails E) {
  (start_ms, start_peak) = usage()
  make_copies()
  (ms, peak) = usage()
  Console.print("{name}: {(peak - start_peak) >> 20} MB more, in {ms - start_ms} ms")
  if peak - start_peak > 4 << 20 { fail TooMuchMemory {} }
  if ms - start_ms >= 1000 { fail TooSlow {} }
}

fn add_keys(edit sets: Sets, end: Int) {
  for key in sets.key_count()..end { sets.add(key, 1) }
}

fn three_keys_after(undoing: Undoing) -> Sets {
  var sets = Sets.new()
  add_keys(edit sets, 3)
  match undoing {
    :released | :left_open => {
      start = sets.checkpoint()
      add_keys(edit sets, import_end)
      sets.roll_back(start)
      if undoing is :released { sets.release(start) }
    }
    :failed_attempt => sets.attempt((edit trial) => {
      add_keys(edit trial, import_end)
      fail Abandoned {}
    }) catch Abandoned(_) {}
    :one_at_a_time => {
      var nested = List<Checkpoint<Int, Int>>()
      for key in 3..import_end {
        nested.push(sets.checkpoint())
        sets.add(key, 1)
      }

      for inner in reverse nested { sets.roll_back(inner) }
      sets.release(nested[0])
    }
    :in_a_copy => {
      start = sets.checkpoint()
      add_keys(edit sets, import_end)
      var duplicate = copy sets
      duplicate.roll_back(start)
      if sets.key_count() != import_end or not sets.is_open(start) or not duplicate.is_open(start) {
        fail WrongAnswer {}
      }

      return duplicate
    }
  }

  sets
}

fn keep_copies(edit sets: Sets) {
  var kept = List<Sets>()
  for _ in 0..400 {
    sets.update(0, value => value + 1)
    kept.push(copy sets)
  }

  for at, snapshot in kept {
    if snapshot.key_count() != 3 or snapshot.value(0) != at + 2 { fail WrongAnswer {} }
  }
}

fn replace_copies(edit sets: Sets) {
  var latest = Sets.new()
  for _ in 0..200_000 {
    sets.update(0, value => value + 1)
    latest = copy sets
  }

  if latest.value(0) != 200_001 { fail WrongAnswer {} }
}

fn main() {
  for undoing in Undoing.all {
    var sets = three_keys_after(undoing)
    measured("{undoing}, kept", () => keep_copies(edit sets))
    sets = three_keys_after(undoing)
    measured("{undoing}, replaced", () => replace_copies(edit sets))
  }
}
