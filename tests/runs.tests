// Runs, which are several updates of one group in a row.
import disjoint { DisjointSets, Everything, MissingKey, everything, kept_values, log_size }
import /test/support/merges { Refused, plus }
import ./helpers {
  Mismatch, Ticket, joined, letters, powers_of_two, punch, refuse_change, representatives, set_each,
  values,
}

test "a run that ends on its first value is still a change, and can be rolled back" {
  var sets = powers_of_two(3)
  p = sets.checkpoint()
  for step in [10, 20, 1] {
    sets.update("a", _ => step)
    expect sets.value("a") == step and sets.changed_since(p) == ["a"]
  }

  sets.update("a", _ => 30)
  sets.roll_back(p)
  expect sets.value("a") == 1 and sets.changed_since(p).is_empty()
}

test "a run goes on through any of its keys, and past calls that change nothing" {
  var sets = powers_of_two(3)
  sets.union("a", "b", plus)
  p = sets.checkpoint()
  sets.update("a", value => value + 10)
  sets.update("b", value => value * 2)
  expect values(sets) == [26, 26, 4]

  expect sets.update("a", refuse_change) fails Mismatch { value: 26 }
  expect sets.update("z", _ => 0) fails MissingKey {}
  expect not sets.union("a", "b", plus)
  expect values(sets) == [26, 26, 4]

  sets.update("a", value => value + 1)
  expect values(sets) == [27, 27, 4]
  sets.roll_back(p)
  expect sets.are_together("a", "b") and values(sets) == [3, 3, 4]
}

test "runs with a union between them are listed in order, and are all undone" {
  var sets = powers_of_two(3)
  p = sets.checkpoint()
  set_each(edit sets, "c", [5, 6])
  set_each(edit sets, "a", [10, 20])
  sets.union("a", "b", plus)
  for _ in 0..2 { sets.update("b", value => value * 2) }
  sets.update("c", _ => 7)
  expect values(sets) == [88, 88, 7]
  expect sets.changed_since(p) == representatives(sets, ["c", "a"])

  sets.roll_back(p)
  expect sets.group_count() == 3 and values(sets) == [1, 2, 4]
}

test "an attempt undoes or keeps a whole run" {
  var sets = powers_of_two(3)
  expect sets.attempt((edit trial) => {
    set_each(edit trial, "a", [10, 20, 30])
    fail Refused {}
  }) fails Refused {}

  expect sets.value("a") == 1
  sets.attempt((edit trial) => set_each(edit trial, "a", [10, 20, 30]))
  expect sets.value("a") == 30
}

test "a checkpoint in the middle of a run sees the rest of it, and restores its own value" {
  var sets = powers_of_two(3)
  p = sets.checkpoint()
  set_each(edit sets, "a", [10, 20])
  q = sets.checkpoint()
  expect sets.changed_since(q).is_empty()

  for _ in 0..2 {
    set_each(edit sets, "a", [30, 40])
    sets.update("c", _ => 5)
    expect sets.changed_since(q) == ["a", "c"]
    sets.roll_back(q)
    expect values(sets) == [20, 2, 4]
    expect sets.changed_since(q).is_empty() and sets.changed_since(p) == ["a"]
  }

  sets.roll_back(p)
  expect values(sets) == [1, 2, 4]
}

test "a run works with values that can't be copied" {
  var sets = DisjointSets<Text, Ticket>.new()
  sets.add("a", Ticket { number: 0 })
  p = sets.checkpoint()
  for _ in 0..3 { sets.update("a", punch) }
  q = sets.checkpoint()
  for _ in 0..3 { sets.update("a", punch) }
  expect sets.value("a")?.number == 6

  sets.roll_back(q)
  expect sets.value("a")?.number == 3
  sets.roll_back(p)
  expect sets.value("a")?.number == 0
}

// Adds each letter to the key's value, with an update for each.
fn append_each(edit sets: DisjointSets<Text, Text>, key: Str, added: Str) {
  for letter in added.chars { sets.update(key, value => "{value}{letter}") }
}

test "an add, a union or an update of another group ends a run" {
  var sets = letters("abc")
  _ = sets.checkpoint()
  append_each(edit sets, "a", "12")
  match each(0..3) {
    0 => sets.add("d", "d")
    1 => _ = sets.union("b", "c", joined)
    else => append_each(edit sets, "b", "1")
  }

  append_each(edit sets, "a", "34")
  expect log_size(sets) == 3
  expect kept_values(sets).filter(value => value.starts_with("a")) == ["a", "a12"]
}

test "a run keeps a value for each checkpoint in it, until that one is closed" {
  var sets = letters("a")
  start = sets.checkpoint()
  append_each(edit sets, "a", "12")
  (outer, twin) = (sets.checkpoint(), sets.checkpoint())
  append_each(edit sets, "a", "34")
  inner = sets.checkpoint()
  append_each(edit sets, "a", "56")

  // It makes no difference whether the run has ended by then.
  if each(false, true) { sets.add("b", "b") }
  expect kept_values(sets) == ["a", "a12", "a1234"]

  match each(0..6) {
    0 => {
      sets.release(inner)
      expect kept_values(sets) == ["a", "a12"]
    }
    1 => {
      sets.release(twin)
      expect kept_values(sets) == ["a", "a12"]
      sets.roll_back(outer)
      expect sets.value("a") == "a12"
    }
    2 => {
      sets.release(outer)
      expect kept_values(sets) == ["a"] and sets.value("a") == "a123456"
    }
    3 => {
      sets.roll_back(twin)
      expect kept_values(sets) == ["a"] and sets.changed_since(outer).is_empty()
    }
    4 => {
      sets.release(start)
      expect kept_values(sets).is_empty()
    }
    else => {
      sets.release_all()
      expect kept_values(sets).is_empty()
    }
  }
}

test "a run goes on past an attempt that was undone" {
  var sets = letters("ab")
  _ = sets.checkpoint()
  append_each(edit sets, "a", "12")
  before = everything(sets)
  expect sets.attempt((edit trial) => {
    append_each(edit trial, "a", "xy")
    append_each(edit trial, "b", "z")
    fail Refused {}
  }) fails Refused {}

  expect everything(sets) == Everything { ..before, next_id: before.next_id + 1 }
  append_each(edit sets, "a", "34")
  expect kept_values(sets) == ["a"] and sets.value("a") == "a1234"
}
