// What a program that imports the package sees when it updates one group several times in a row.
import disjoint { DisjointSets, MissingKey }
import /test/support/merges { Refused, plus }
import ./helpers {
  Mismatch, Ticket, powers_of_two, punch, refuse_change, representatives, set_each, values,
}

test "a run that ends on its first value is still a change, and can be rolled back" {
  var sets = powers_of_two(3)
  p = sets.checkpoint()
  for step in [10, 20, 1] {
    sets.update("a", _ => step)
    expect sets.value("a") == step and sets.changed_since(p) == ["a"]
  }

  sets.update("a", _ => 30)
  sets.roll_back(p)
  expect sets.value("a") == 1 and sets.changed_since(p).is_empty()
}

test "a run goes on through any of its keys, and past calls that change nothing" {
  var sets = powers_of_two(3)
  sets.union("a", "b", plus)
  p = sets.checkpoint()
  sets.update("a", value => value + 10)
  sets.update("b", value => value * 2)
  expect values(sets) == [26, 26, 4]

  expect sets.update("a", refuse_change) fails Mismatch { value: 26 }
  expect sets.update("z", _ => 0) fails MissingKey {}
  expect not sets.union("a", "b", plus)
  expect values(sets) == [26, 26, 4]

  sets.update("a", value => value + 1)
  expect values(sets) == [27, 27, 4]
  sets.roll_back(p)
  expect sets.are_together("a", "b") and values(sets) == [3, 3, 4]
}

test "runs with a union between them are listed in order, and are all undone" {
  var sets = powers_of_two(3)
  p = sets.checkpoint()
  set_each(edit sets, "c", [5, 6])
  set_each(edit sets, "a", [10, 20])
  sets.union("a", "b", plus)
  for _ in 0..2 { sets.update("b", value => value * 2) }
  sets.update("c", _ => 7)
  expect values(sets) == [88, 88, 7]
  expect sets.changed_since(p) == representatives(sets, ["c", "a"])

  sets.roll_back(p)
  expect sets.group_count() == 3 and values(sets) == [1, 2, 4]
}

test "an attempt undoes or keeps a whole run" {
  var sets = powers_of_two(3)
  expect sets.attempt((edit trial) => {
    set_each(edit trial, "a", [10, 20, 30])
    fail Refused {}
  }) fails Refused {}

  expect sets.value("a") == 1
  sets.attempt((edit trial) => set_each(edit trial, "a", [10, 20, 30]))
  expect sets.value("a") == 30
}

test "a checkpoint in the middle of a run sees the rest of it, and restores its own value" {
  var sets = powers_of_two(3)
  p = sets.checkpoint()
  set_each(edit sets, "a", [10, 20])
  q = sets.checkpoint()
  expect sets.changed_since(q).is_empty()

  for _ in 0..2 {
    set_each(edit sets, "a", [30, 40])
    sets.update("c", _ => 5)
    expect sets.changed_since(q) == ["a", "c"]
    sets.roll_back(q)
    expect values(sets) == [20, 2, 4]
    expect sets.changed_since(q).is_empty() and sets.changed_since(p) == ["a"]
  }

  sets.roll_back(p)
  expect values(sets) == [1, 2, 4]
}

test "a run works with values that can't be copied" {
  var sets = DisjointSets<Text, Ticket>.new()
  sets.add("a", Ticket { number: 0 })
  p = sets.checkpoint()
  for _ in 0..3 { sets.update("a", punch) }
  q = sets.checkpoint()
  for _ in 0..3 { sets.update("a", punch) }
  expect sets.value("a")?.number == 6

  sets.roll_back(q)
  expect sets.value("a")?.number == 3
  sets.roll_back(p)
  expect sets.value("a")?.number == 0
}
