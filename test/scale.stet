// Checks the answers on a million keys, or on 2^N given the argument N, and prints how long each
// stage took. A lookup or a rollback that took linear time would keep this from finishing.
import disjoint { Checkpoint, DisjointSets }
import random
import ./support/measure { timed }
import ./support/merges { Refused, plus }

fn main() {
  levels = if Env.args().first() is some(arg) {
    arg.to_int() else panic("the argument is a number of levels")
  } else {
    20
  }

  count = 1 << levels
  var sets = DisjointSets<Int, Int>.new(), rng = random.new(1)
  timed("add", count, () => {
    for key in 0..count { sets.add(key, key) }
    sets.group_count() == count
  })

  start = sets.checkpoint()

  // Joining groups of equal size makes the deepest tree that there can be.
  timed("union", count, () => {
    for level in 0..levels {
      half = 1 << level
      for pair in 0..count / (2 * half) { sets.union(pair * 2 * half, (pair * 2 + 1) * half, plus) }
    }

    sets.value(count - 1) == count * (count - 1) / 2
  })

  timed("group_size of a random key in the deepest tree", count, () => {
    var right = 0
    for _ in 0..count { right += Int(sets.group_size(rng.below(count)) == count) }
    right == count
  })

  // The proofs only count links, so they'd miss a search through the keys or the checkpoints.
  timed("every other question about a random key", count, () => {
    root = copy sets.representative(0)
    var right = 0
    for _ in 0..count {
      key = rng.below(count)
      right += Int(
        sets.has(key)
          and sets.are_together(key, 0)
          and sets.representative(key) == root
          and sets.value(key) == count * (count - 1) / 2
          and sets.key_count() == count
          and sets.group_count() == 1
      )
    }

    right == count
  })

  timed("a checkpoint inside all the others, and its rollback", count, () => {
    var nested = List<Checkpoint<Int, Int>>()
    for key in count..2 * count {
      nested.push(sets.checkpoint())
      sets.add(key, 0)
    }

    for inner in reverse nested { sets.roll_back(inner) }
    sets.release(nested[0])
    sets.key_count() == count
  })

  timed("an attempt that's abandoned", count, () => {
    for _ in 0..count {
      sets.attempt((edit trial) => {
        trial.add(-1, 1)
        trial.union(-1, 0, plus)
        fail Refused {}
      }) catch Refused(_) {}
    }

    sets.key_count() == count
  })

  timed("checkpoint, add, union, roll_back and release", count, () => {
    for _ in 0..count {
      inner = sets.checkpoint()
      sets.add(-1, 1)
      sets.union(-1, 0, plus)
      sets.roll_back(inner)
      sets.release(inner)
    }

    sets.group_size(0) == count
  })

  timed("a union undone by one large rollback", count, () => {
    sets.roll_back(start)
    sets.group_count() == count and sets.value(0) == 0
  })

  // Without union by size, one of the two directions would make a path as long as the keys.
  timed("union along a chain, in both directions", 2 * count, () => {
    for key in 1..count { sets.union(0, key, plus) }
    sets.roll_back(start)
    for key in 1..count { sets.union(key, 0, plus) }
    sets.group_count() == 1
  })

  // Only the first call has changes to drop.
  timed("a checkpoint, and release_all", count, () => {
    for _ in 0..count {
      _ = sets.checkpoint()
      sets.release_all()
    }

    sets.group_count() == 1 and not sets.is_open(start)
  })

  edit_and_list(count)
  split_a_run(count)
}

// Neither the other keys nor the sizes of the groups should slow an edit, or the list of what it
// changed.
fn edit_and_list(count: Int) {
  (half, edit_count) = (count / 2, 100_000)
  var sets = DisjointSets<Int, Int>.new(), rng = random.new(2)
  for key in 0..count {
    sets.add(key, 1)
    sets.union(key, key - key % 4, plus)
  }

  timed("a join of two small groups, with an update and its lists", edit_count, () => {
    var right = 0
    for _ in 0..edit_count {
      key = rng.below(half)
      start = sets.checkpoint()
      sets.union(key, half + rng.below(half), plus)
      sets.update(key, value => value + 1)
      right += Int(sets.changed_since(start) is [changed] and sets.members(changed)?.size == 8)
      sets.roll_back(start)
      sets.release(start)
    }

    right == edit_count
  })

  // Joining in a random order scatters the keys that `members` has to sort.
  var keys = List.filled_by(count, key => key)
  rng.shuffle(edit keys)
  before_halves = sets.checkpoint()
  for key in keys { sets.union(key, key / half * half, plus) }
  timed("a change in one long changed_since", count / 4, () => {
    sets.changed_since(before_halves).size == 2
  })

  sets.release(before_halves)
  timed("a join of two huge groups, with its changed_since", edit_count, () => {
    var right = 0
    for _ in 0..edit_count {
      start = sets.checkpoint()
      sets.union(rng.below(half), half + rng.below(half), plus)
      right += Int(sets.changed_since(start).size == 1)
      sets.roll_back(start)
      sets.release(start)
    }

    right == edit_count
  })

  timed("a key in groups", count, () => sets.groups().size == 2 and sets.value(0) == half)
  timed("a key in a huge group's members", half, () => {
    sets.members(0) == List.filled_by(half, key => key)
  })
}

// Neither the checkpoints in a run nor the changes after it should slow a call.
fn split_a_run(count: Int) {
  var sets = DisjointSets<Int, Int>.new(), nested = List<Checkpoint<Int, Int>>()
  sets.add(0, 0)
  start = sets.checkpoint()
  timed("a checkpoint in a run, with an update and its changed_since", count, () => {
    var right = 0
    for _ in 0..count {
      nested.push(sets.checkpoint())
      sets.update(0, value => value + 1)
      right += Int(sets.changed_since(start) is [0])
    }

    right == count
  })

  for key in 1..count { sets.add(key, 0) }
  timed("a release in a run that many changes follow", count / 2, () => {
    for inner in reverse nested[count / 2..] { sets.release(inner) }
    sets.value(0) == count
  })

  timed("a rollback into a run", count / 2, () => {
    var right = 0
    for at, inner in reverse nested[..count / 2] {
      sets.roll_back(inner)
      right += Int(sets.value(0) == at)
    }

    right == count / 2 and sets.key_count() == 1
  })
}
