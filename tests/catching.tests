// A program that imports the package can catch an attempt's failures in the ordinary ways.
import disjoint { DisjointSets, StaleCheckpoint }

type Sets = DisjointSets<Text, Int>

data Mismatch { key: Text }

fn three_keys() -> Sets {
  var sets = Sets.new()
  for (key, value) in [("a", 1), ("b", 2), ("c", 4)] { sets.add(key, value) }
  sets
}

fn plus(first: Int, second: Int) -> Int { first + second }

test "a plain catch around nested attempts gets the inner one's failure" {
  var sets = three_keys()
  is_caught = sets.attempt((edit outer) => {
    outer.union("a", "b", plus)
    outer.attempt((edit inner) => {
      inner.union("b", "c", plus)
      fail Mismatch { key: "c" }
    })

    false
  }) catch e {
    e is Mismatch { key: "c" }
  }

  expect is_caught and sets.group_count() == 3
}

test "a catch by type around nested attempts gets it too" {
  var sets = three_keys()
  key = sets.attempt((edit outer) => {
    outer.attempt((edit inner) => {
      inner.union("b", "c", plus)
      fail Mismatch { key: "c" }
    })

    "none"
  }) catch Mismatch(mismatch) {
    mismatch.key
  }

  expect key == "c" and sets.group_count() == 3
}

test "a plain catch can go around work that rolls back or releases" {
  does_release = each(false, true)
  var sets = three_keys()
  stale = sets.checkpoint()
  sets.release(stale)
  is_caught = sets.attempt((edit trial) => {
    if does_release { trial.release(stale) } else { trial.roll_back(stale) }
    false
  }) catch e {
    e is StaleCheckpoint
  }

  expect is_caught
}
