// Checks that a copy doesn't pay for a million keys that were added and then undone. If it did, the
// copies that are kept would take gigabytes, and the others would take minutes. It also checks
// that adding and undoing stay cheap, however often the sets grow and shrink.
import disjoint { Checkpoint, DisjointSets }
import unix

type Sets = DisjointSets<Int, Int>
type Undoing = released | left_open | failed_attempt | one_at_a_time | in_a_copy

data WrongAnswer {}
data TooMuchMemory {}
data TooSlow {}
data Abandoned {}

const import_end = 1_000_003

// The process's processor time so far, in milliseconds, and the most bytes that it has held.
fn usage() -> (Int, Int) {
  :ok(user, system, peak) = Process.resource_usage() else panic("a process can read its own usage")
  ((user + system) / 1000, peak)
}

// Makes some copies, and fails if that took a second, or raised the peak by a few megabytes. The
// import's own peak can hide a smaller waste, so tests/copies.tests counts a copy's bytes.
fn measured<E>(name: Str, make_copies: fn() fails E) {
  (start_ms, start_peak) = usage()
  make_copies()
  (ms, peak) = usage()
  Console.print("{name}: {(peak - start_peak) >> 20} MB more, in {ms - start_ms} ms")
  if peak - start_peak > 4 << 20 { fail TooMuchMemory {} }
  if ms - start_ms >= 1000 { fail TooSlow {} }
}

fn add_keys(edit sets: Sets, end: Int) {
  for key in sets.key_count()..end { sets.add(key, 1) }
}

fn three_keys_after(undoing: Undoing) -> Sets {
  var sets = Sets.new()
  add_keys(edit sets, 3)
  match undoing {
    :released | :left_open => {
      start = sets.checkpoint()
      add_keys(edit sets, import_end)
      sets.roll_back(start)
      if undoing is :released { sets.release(start) }
    }
    :failed_attempt => sets.attempt((edit trial) => {
      add_keys(edit trial, import_end)
      fail Abandoned {}
    }) catch Abandoned(_) {}
    :one_at_a_time => {
      var nested = List<Checkpoint<Int, Int>>()
      for key in 3..import_end {
        nested.push(sets.checkpoint())
        sets.add(key, 1)
      }

      for inner in reverse nested { sets.roll_back(inner) }
      sets.release(nested[0])
    }
    :in_a_copy => {
      start = sets.checkpoint()
      add_keys(edit sets, import_end)
      var duplicate = copy sets
      duplicate.roll_back(start)
      if sets.key_count() != import_end or not sets.is_open(start) or not duplicate.is_open(start) {
        fail WrongAnswer {}
      }

      return duplicate
    }
  }

  sets
}

fn keep_copies(edit sets: Sets) {
  var kept = List<Sets>()
  for _ in 0..400 {
    sets.update(0, value => value + 1)
    kept.push(copy sets)
  }

  for at, snapshot in kept {
    if snapshot.key_count() != 3 or snapshot.value(0) != at + 2 { fail WrongAnswer {} }
  }
}

fn replace_copies(edit sets: Sets) {
  var latest = copy sets
  for at in 0..200_000 {
    sets.update(0, value => value + 1)

    // Reading each copy keeps the compiler from leaving it out.
    if latest.value(0) != at + 1 { fail WrongAnswer {} }
    latest = copy sets
  }

  if latest.value(0) != 200_001 { fail WrongAnswer {} }
}

fn plus(first: Int, second: Int) -> Int { first + second }

fn undo_inside_another_checkpoint() {
  var sets = Sets.new()
  add_keys(edit sets, 3)
  outer = sets.checkpoint()
  sets.add(9_000_000, 1)
  sets.union(9_000_000, 2, plus)

  inner = sets.checkpoint()
  for key in 3..import_end { sets.add(key, 1) }
  for key in 3..import_end { sets.union(key, 0, plus) }
  sets.roll_back(inner)

  var duplicate = copy sets
  if not has_one_join(sets, outer) or not has_one_join(duplicate, outer) { fail WrongAnswer {} }
  duplicate.add(3, 1)
  duplicate.roll_back(outer)
  if duplicate.groups() != [0, 1, 2] { fail WrongAnswer {} }
}

fn has_one_join(sets: Sets, since: Checkpoint<Int, Int>) -> Bool {
  sets.key_count() == 4
    and sets.group_count() == 3
    and sets.group_size(0) == 1
    and sets.value(0) == 1
    and sets.members(2) is some([2, 9_000_000])
    and sets.changed_since(since) is [changed]
    and sets.representative(2) == changed
}

// Adds four million keys, and rolls back after each batch. If each rollback rebuilt the table of a
// million keys, this wouldn't finish.
fn add_and_undo(key_count: Int, batch: Int) {
  var sets = Sets.new()
  add_keys(edit sets, key_count)
  start = sets.checkpoint()

  (start_ms, _) = usage()
  for first in key_count..key_count + 4_000_000 by batch {
    for key in first..first + batch { sets.add(key, 1) }
    sets.roll_back(start)
  }

  took = usage().0 - start_ms
  Console.print("{key_count} keys, and batches of {batch}: {took} ms")
  if sets.key_count() != key_count { fail WrongAnswer {} }

  // It should take under a second. The rest is for a slower machine.
  if took > 3000 { fail TooSlow {} }
}

fn main() {
  for undoing in Undoing.all {
    var sets = three_keys_after(undoing)
    measured("{undoing}, kept", () => keep_copies(edit sets))
    sets = three_keys_after(undoing)
    measured("{undoing}, replaced", () => replace_copies(edit sets))
  }

  undo_inside_another_checkpoint()
  for key_count in [0, 3, (1 << 20) - 1, 1 << 20] {
    for batch in [1, 10, 1000, 1_000_000] { add_and_undo(key_count, batch) }
  }
}
