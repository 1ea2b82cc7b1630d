// What a program that imports the package sees when checkpoints are closed.
import disjoint { DisjointSets, StaleCheckpoint }

type Sets = DisjointSets<Text, Int>

// Each sum of these values shows which keys went into it.
fn three_keys() -> Sets {
  var sets = Sets.new()
  for (key, value) in [("a", 1), ("b", 2), ("c", 4)] { sets.add(key, value) }
  sets
}

fn plus(first: Int, second: Int) -> Int { first + second }

test "release_all keeps the groups, and every checkpoint that was open stays stale" {
  var sets = three_keys()
  p = sets.checkpoint()
  sets.union("a", "b", plus)
  q = sets.checkpoint()
  sets.union("b", "c", plus)

  // The second call has nothing to close.
  for _ in 0..2 {
    sets.release_all()
    expect sets.value("a") == 7 and sets.group_count() == 1
    for stale in [p, q] {
      expect not sets.is_open(stale) and sets.roll_back(stale) fails StaleCheckpoint {}
    }
  }

  r = sets.checkpoint()
  _ = sets.checkpoint()
  expect not sets.is_open(p) and not sets.is_open(q)
  sets.add("d", 8)
  sets.roll_back(r)
  expect sets.key_count() == 3 and sets.value("a") == 7
}

test "release_all on a copy leaves the original alone" {
  var original = three_keys()
  p = original.checkpoint()
  original.union("a", "b", plus)
  var duplicate = copy original

  duplicate.release_all()
  expect duplicate.roll_back(p) fails StaleCheckpoint {}
  original.roll_back(p)
  expect original.value("a") == 1 and duplicate.value("a") == 3
}
