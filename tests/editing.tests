// What a program that imports the package sees when it updates groups and lists them.
import disjoint { DisjointSets, DuplicateKey, MissingKey, StaleCheckpoint }
import /test/support/merges { plus }
import ./helpers {
  Mismatch, Sets, Ticket, powers_of_two, punch, refuse_change, representatives, values,
}

test "an update changes just its group's value, and a later union merges the new one" {
  var sets = powers_of_two(5)
  sets.union("a", "b", plus)
  before = representatives(sets, ["a", "b"])
  sets.update("b", value => value + 10)
  expect values(sets) == [13, 13, 4, 8, 16]
  expect sets.group_size("a") == 2 and representatives(sets, ["a", "b"]) == before

  sets.union("b", "c", plus)
  expect sets.value("a") == 17
  expect sets.update("z", _ => panic("there's no value to change")) fails MissingKey {}
  expect sets.update("a", refuse_change) fails Mismatch { value: 17 }
  expect values(sets) == [17, 17, 17, 8, 16] and not sets.has("z")
}

expect "{MissingKey {}}" == "the key hasn't been added"

test "rolling back undoes updates and unions that were mixed" {
  var sets = powers_of_two(5)
  p = sets.checkpoint()
  sets.update("a", _ => 100)
  sets.union("a", "b", plus)
  q = sets.checkpoint()
  sets.update("b", _ => 7)
  sets.union("b", "c", plus)
  sets.update("c", value => value * 2)
  expect sets.value("a") == 22

  sets.roll_back(q)
  expect values(sets) == [102, 102, 4, 8, 16]
  sets.roll_back(p)
  expect values(sets) == [1, 2, 4, 8, 16]
}

test "a plain catch and a catch by type both work around an update" {
  (key, expected) = each(("z", "missing"), ("c", "refused 4"))
  var sets = powers_of_two(5), plainly = "", by_type = ""
  sets.update(key, refuse_change) catch e {
    plainly = match e {
      MissingKey(_) => "missing"
      Mismatch(mismatch) => "refused {mismatch.value}"
    }
  }

  {
    sets.update(key, refuse_change) catch MissingKey(_) { by_type = "missing" }
  } catch Mismatch(mismatch) {
    by_type = "refused {mismatch.value}"
  }

  expect plainly == expected and by_type == expected
}

// A change that fails with MissingKey itself.
fn update_other_sets(value: Int) -> Int {
  var other = Sets.new()
  other.update("a", _ => value)
  value
}

test "both catches work when the change passes on a MissingKey from other sets" {
  var sets = powers_of_two(5), caught = 0
  sets.update("a", update_other_sets) catch e { caught += Int(e is MissingKey) }
  sets.update("a", update_other_sets) catch MissingKey(_) { caught += 1 }
  sets.update("a", value => refuse_change(update_other_sets(value))) catch e {
    caught += Int(e is MissingKey)
  }

  expect caught == 3 and sets.value("a") == 1
}

test "an attempt is undone by an update of an unknown key" {
  var sets = powers_of_two(5), is_caught = false
  sets.attempt((edit trial) => {
    trial.update("a", _ => 100)
    trial.update("z", _ => 100)
  }) catch e {
    is_caught = e is MissingKey
  }

  expect is_caught and sets.value("a") == 1
}

test "a value that can't be copied can be updated and restored" {
  var sets = DisjointSets<Text, Ticket>.new()
  sets.add("a", Ticket { number: 1 })
  p = sets.checkpoint()
  sets.update("a", punch)
  expect sets.value("a")?.number == 2
  sets.roll_back(p)
  expect sets.value("a")?.number == 1
}

// Leaves a, d and e in one group, and b and c in another.
fn two_groups(is_reversed: Bool) -> Sets {
  var sets = powers_of_two(5)
  unions = [("e", "d"), ("e", "a"), ("c", "b")]
  if is_reversed {
    for (first, second) in reverse unions { sets.union(second, first, plus) }
  } else {
    for (first, second) in unions { sets.union(first, second, plus) }
  }

  sets
}

test "members come in the order they were added, whatever the order of unions" {
  sets = two_groups(each(false, true))
  expect sets.members("d") == ["a", "d", "e"] and sets.members("c") == ["b", "c"]
  expect sets.members("z") is none
}

test "a key that's rolled back and added again counts from its new add" {
  var sets = powers_of_two(5)
  sets.union("a", "b", plus)
  p = sets.checkpoint()
  for key in ["x", "y"] { sets.add(key, 0) }
  for key in ["y", "x"] { sets.union(key, "a", plus) }
  earlier = sets.members("a")

  sets.roll_back(p)
  expect sets.members("a") == ["a", "b"] and earlier == ["a", "b", "x", "y"]

  for key in ["y", "x"] { sets.add(key, 0) }
  for key in ["x", "y"] { sets.union(key, "a", plus) }
  expect sets.members("a") == ["a", "b", "y", "x"]
}

// Its keys are borrowed, and its values can't be copied.
fn tickets(words: Str) -> DisjointSets<Str, Ticket> {
  var sets = DisjointSets<Str, Ticket>.new()
  for word in words.words() { sets.add(word, Ticket { number: 1 }) }
  sets
}

fn combine(first: Ticket, second: Ticket) -> Ticket {
  Ticket { number: first.number + second.number }
}

test "the sets can change while I go through a group's members" {
  source: Text = "x y z"
  var sets = tickets(source)
  p = sets.checkpoint()
  sets.union("x", "y", combine)
  for key in sets.members("x") else panic("it was added") {
    sets.roll_back(p)
    sets.update(key, punch)
    sets.union(key, "z", combine)
  }

  expect sets.members("z") == ["y", "z"] and sets.value("z")?.number == 3
}

test "groups come in the order of their earliest keys, whatever the order of unions" {
  sets = two_groups(each(false, true))
  expect sets.groups() == representatives(sets, ["a", "b"])
}

expect Sets.new().groups().is_empty()

test "the sets can change while I go through the groups" {
  source: Text = "x y z"
  var sets = tickets(source)
  for key in sets.groups() {
    sets.update(key, punch)
    sets.union("z", key, combine)
  }

  expect sets.groups().size == 1 and sets.value("x")?.number == 6
}

test "changed groups come in the order of their earliest real changes" {
  var sets = powers_of_two(5)
  sets.union("a", "b", plus)
  p = sets.checkpoint()
  expect sets.changed_since(p).is_empty()

  expect not sets.union("a", "b", plus)
  expect sets.add("c", 0) fails DuplicateKey {}
  expect sets.union("c", "d", (value, _) => refuse_change(value)) fails Mismatch { value: 4 }
  expect sets.update("c", refuse_change) fails Mismatch { value: 4 }
  expect sets.changed_since(p).is_empty()

  sets.update("d", value => value)
  sets.add("x", 0)
  sets.update("b", _ => 5)
  sets.union("c", "d", plus)
  expect sets.changed_since(p) == representatives(sets, ["d", "x", "a"])

  sets.union("b", "c", plus)
  expect sets.changed_since(p) == representatives(sets, ["a", "x"])
}

test "changes that were kept count, and those that were undone don't" {
  var sets = powers_of_two(5)
  p = sets.checkpoint()
  expect sets.attempt((edit trial) => {
    trial.update("a", _ => 100)
    refuse_change(0)
  }) fails Mismatch { value: 0 }

  sets.attempt((edit trial) => trial.union("d", "e", plus))
  q = sets.checkpoint()
  sets.update("a", _ => 100)
  expect sets.changed_since(p) == representatives(sets, ["d", "a"])
  expect sets.changed_since(q) == ["a"]

  sets.roll_back(q)
  expect sets.changed_since(p) == representatives(sets, ["d"]) and sets.changed_since(q).is_empty()

  sets.update("b", _ => 100)
  sets.release(q)
  expect sets.changed_since(p) == representatives(sets, ["d", "b"])
  expect sets.changed_since(q) fails StaleCheckpoint {}

  duplicate = copy sets
  sets.release_all()
  expect sets.changed_since(p) fails StaleCheckpoint {}
  expect duplicate.changed_since(p) == representatives(duplicate, ["d", "b"])
}

test "the sets can be rolled back while I go through what changed" {
  source: Text = "x y z"
  var sets = tickets(source)
  p = sets.checkpoint()
  sets.update("z", punch)
  sets.update("x", punch)
  for key in sets.changed_since(p) {
    sets.roll_back(p)
    sets.update(key, punch)
    sets.union(key, "y", combine)
  }

  expect sets.members("y") == ["x", "y"] and sets.value("z")?.number == 1
}
