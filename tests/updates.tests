// Updating a group's value. runs.tests has several updates in a row.
import disjoint { DisjointSets, MissingKey }
import /test/support/merges { plus }
import ./helpers {
  Mismatch, Sets, Ticket, powers_of_two, punch, refuse_change, representatives, values,
}

test "an update changes just its group's value, and a later union merges the new one" {
  var sets = powers_of_two(5)
  sets.union("a", "b", plus)
  before = representatives(sets, ["a", "b"])
  sets.update("b", value => value + 10)
  expect values(sets) == [13, 13, 4, 8, 16]
  expect sets.group_size("a") == 2 and representatives(sets, ["a", "b"]) == before

  sets.union("b", "c", plus)
  expect sets.value("a") == 17
  expect sets.update("z", _ => panic("there's no value to change")) fails MissingKey {}
  expect sets.update("a", refuse_change) fails Mismatch { value: 17 }
  expect values(sets) == [17, 17, 17, 8, 16] and not sets.has("z")
}

expect "{MissingKey {}}" == "the key hasn't been added"

test "a plain catch and a catch by type both work around an update" {
  (key, expected) = each(("z", "missing"), ("c", "refused 4"))
  var sets = powers_of_two(5), plainly = "", by_type = ""
  sets.update(key, refuse_change) catch e {
    plainly = match e {
      MissingKey(_) => "missing"
      Mismatch(mismatch) => "refused {mismatch.value}"
    }
  }

  {
    sets.update(key, refuse_change) catch MissingKey(_) { by_type = "missing" }
  } catch Mismatch(mismatch) {
    by_type = "refused {mismatch.value}"
  }

  expect plainly == expected and by_type == expected
}

// A change that fails with MissingKey itself.
fn update_other_sets(value: Int) -> Int {
  var other = Sets.new()
  other.update("a", _ => value)
  value
}

test "both catches work when the change passes on a MissingKey from other sets" {
  var sets = powers_of_two(5), caught = 0
  sets.update("a", update_other_sets) catch e { caught += Int(e is MissingKey) }
  sets.update("a", update_other_sets) catch MissingKey(_) { caught += 1 }
  sets.update("a", value => refuse_change(update_other_sets(value))) catch e {
    caught += Int(e is MissingKey)
  }

  expect caught == 3 and sets.value("a") == 1
}

test "a value that can't be copied can be updated and restored" {
  var sets = DisjointSets<Text, Ticket>.new()
  sets.add("a", Ticket { number: 1 })
  p = sets.checkpoint()
  sets.update("a", punch)
  expect sets.value("a")?.number == 2
  sets.roll_back(p)
  expect sets.value("a")?.number == 1
}
