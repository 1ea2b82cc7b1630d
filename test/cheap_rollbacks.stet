// Checks that a rollback of a million keys keeps what came before them, and that adding and undoing
// stay cheap, however often the sets grow and shrink.
import disjoint { Checkpoint }
import ./support/measure { WrongAnswer, measured }
import ./support/merges { plus }
import ./support/numbered { NumberedSets, add_keys }

const import_end = 1_000_003

fn undo_inside_another_checkpoint() {
  var sets = NumberedSets.new()
  add_keys(edit sets, 3)
  outer = sets.checkpoint()
  sets.add(9_000_000, 1)
  sets.union(9_000_000, 2, plus)

  inner = sets.checkpoint()
  for key in 3..import_end { sets.add(key, 1) }
  for key in 3..import_end { sets.union(key, 0, plus) }
  sets.roll_back(inner)

  var duplicate = copy sets
  if not has_one_join(sets, outer) or not has_one_join(duplicate, outer) { fail WrongAnswer {} }
  duplicate.add(3, 1)
  duplicate.roll_back(outer)
  if duplicate.groups() != [0, 1, 2] { fail WrongAnswer {} }
}

fn has_one_join(sets: NumberedSets, since: Checkpoint<Int, Int>) -> Bool {
  sets.key_count() == 4
    and sets.group_count() == 3
    and sets.group_size(0) == 1
    and sets.value(0) == 1
    and sets.members(2) is some([2, 9_000_000])
    and sets.changed_since(since) is [changed]
    and sets.representative(2) == changed
}

// Adds four million keys, and rolls back after each batch. If each rollback rebuilt the table of a
// million keys, this wouldn't finish.
fn add_and_undo(key_count: Int, batch: Int) {
  var sets = NumberedSets.new()
  add_keys(edit sets, key_count)
  start = sets.checkpoint()

  // It should take under a second. The rest is for a slower machine.
  measured("{key_count} keys, and batches of {batch}", () => {
    for first in key_count..key_count + 4_000_000 by batch {
      for key in first..first + batch { sets.add(key, 1) }
      sets.roll_back(start)
    }
  }, time_limit: 3s)

  if sets.key_count() != key_count { fail WrongAnswer {} }
}

fn main() {
  undo_inside_another_checkpoint()
  for key_count in [0, 3, (1 << 20) - 1, 1 << 20] {
    for batch in [1, 10, 1000, 1_000_000] { add_and_undo(key_count, batch) }
  }
}
