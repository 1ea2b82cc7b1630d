// The lists from `members`, `groups` and `changed_since`.
import disjoint { DisjointSets, DuplicateKey, StaleCheckpoint }
import /test/support/merges { plus }
import ./helpers { Mismatch, Sets, Ticket, powers_of_two, punch, refuse_change, representatives }

// Leaves a, d and e in one group, and b and c in another.
fn two_groups(is_reversed: Bool) -> Sets {
  var sets = powers_of_two(5)
  unions = [("e", "d"), ("e", "a"), ("c", "b")]
  if is_reversed {
    for (first, second) in reverse unions { sets.union(second, first, plus) }
  } else {
    for (first, second) in unions { sets.union(first, second, plus) }
  }

  sets
}

test "members come in the order they were added, whatever the order of unions" {
  sets = two_groups(each(false, true))
  expect sets.members("d") == ["a", "d", "e"] and sets.members("c") == ["b", "c"]
  expect sets.members("z") is none
}

test "a key that's rolled back and added again counts from its new add" {
  var sets = powers_of_two(5)
  sets.union("a", "b", plus)
  p = sets.checkpoint()
  for key in ["x", "y"] { sets.add(key, 0) }
  for key in ["y", "x"] { sets.union(key, "a", plus) }
  earlier = sets.members("a")

  sets.roll_back(p)
  expect sets.members("a") == ["a", "b"] and earlier == ["a", "b", "x", "y"]

  for key in ["y", "x"] { sets.add(key, 0) }
  for key in ["x", "y"] { sets.union(key, "a", plus) }
  expect sets.members("a") == ["a", "b", "y", "x"]
}

// Its keys are borrowed, and its values can't be copied.
fn tickets(words: Str) -> DisjointSets<Str, Ticket> {
  var sets = DisjointSets<Str, Ticket>.new()
  for word in words.words() { sets.add(word, Ticket { number: 1 }) }
  sets
}

fn combine(first: Ticket, second: Ticket) -> Ticket {
  Ticket { number: first.number + second.number }
}

test "the sets can change while I go through a group's members" {
  source: Text = "x y z"
  var sets = tickets(source)
  p = sets.checkpoint()
  sets.union("x", "y", combine)
  for key in sets.members("x") else panic("it was added") {
    sets.roll_back(p)
    sets.update(key, punch)
    sets.union(key, "z", combine)
  }

  expect sets.members("z") == ["y", "z"] and sets.value("z")?.number == 3
}

test "groups come in the order of their earliest keys, whatever the order of unions" {
  sets = two_groups(each(false, true))
  expect sets.groups() == representatives(sets, ["a", "b"])
}

expect Sets.new().groups().is_empty()

test "the sets can change while I go through the groups" {
  source: Text = "x y z"
  var sets = tickets(source)
  for key in sets.groups() {
    sets.update(key, punch)
    sets.union("z", key, combine)
  }

  expect sets.groups().size == 1 and sets.value("x")?.number == 6
}

test "changed groups come in the order of their earliest real changes" {
  var sets = powers_of_two(5)
  sets.union("a", "b", plus)
  p = sets.checkpoint()
  expect sets.changed_since(p).is_empty()

  expect not sets.union("a", "b", plus)
  expect sets.add("c", 0) fails DuplicateKey {}
  expect sets.union("c", "d", (value, _) => refuse_change(value)) fails Mismatch { value: 4 }
  expect sets.update("c", refuse_change) fails Mismatch { value: 4 }
  expect sets.changed_since(p).is_empty()

  sets.update("d", value => value)
  sets.add("x", 0)
  sets.update("b", _ => 5)
  sets.union("c", "d", plus)
  expect sets.changed_since(p) == representatives(sets, ["d", "x", "a"])

  sets.union("b", "c", plus)
  expect sets.changed_since(p) == representatives(sets, ["a", "x"])
}

test "changes that were kept count, and those that were undone don't" {
  var sets = powers_of_two(5)
  p = sets.checkpoint()
  expect sets.attempt((edit trial) => {
    trial.update("a", _ => 100)
    refuse_change(0)
  }) fails Mismatch { value: 0 }

  sets.attempt((edit trial) => trial.union("d", "e", plus))
  q = sets.checkpoint()
  sets.update("a", _ => 100)
  expect sets.changed_since(p) == representatives(sets, ["d", "a"])
  expect sets.changed_since(q) == ["a"]

  sets.roll_back(q)
  expect sets.changed_since(p) == representatives(sets, ["d"]) and sets.changed_since(q).is_empty()

  sets.update("b", _ => 100)
  sets.release(q)
  expect sets.changed_since(p) == representatives(sets, ["d", "b"])
  expect sets.changed_since(q) fails StaleCheckpoint {}

  duplicate = copy sets
  sets.release_all()
  expect sets.changed_since(p) fails StaleCheckpoint {}
  expect duplicate.changed_since(p) == representatives(duplicate, ["d", "b"])
}

test "the sets can be rolled back while I go through what changed" {
  source: Text = "x y z"
  var sets = tickets(source)
  p = sets.checkpoint()
  sets.update("z", punch)
  sets.update("x", punch)
  for key in sets.changed_since(p) {
    sets.roll_back(p)
    sets.update(key, punch)
    sets.union(key, "y", combine)
  }

  expect sets.members("y") == ["x", "y"] and sets.value("z")?.number == 1
}
