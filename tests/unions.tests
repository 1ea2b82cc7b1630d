// Joining groups, and merging their values.
import disjoint { everything }
import /test/support/merges { Refused }
import ./helpers { joined, letters, refuse_merge }

test "a chain of unions puts its ends together" {
  var sets = letters("abcde")
  expect sets.union("a", "b", joined) and sets.union("c", "d", joined)
  expect not sets.are_together("a", "d")
  expect sets.union("b", "c", joined)
  expect sets.are_together("a", "d") and not sets.are_together("a", "e")
  expect sets.value("d") == "abcd" and sets.group_size("d") == 4 and sets.group_count() == 2
  expect sets.representative("a") == sets.representative("d")
}

test "merge gets the first key's value first, even if its group is the smaller" {
  var sets = letters("abcd")
  sets.union("a", "b", joined)
  sets.union("c", "a", joined)
  sets.union("a", "d", joined)
  expect sets.value("b") == "cabd"
}

test "joining keys that are together changes nothing, and doesn't call merge" {
  var sets = letters("ab")
  sets.union("a", "b", joined)
  before = everything(sets)
  expect not sets.union(each("a", "b"), each("a", "b"), refuse_merge)
  expect everything(sets) == before
}

test "a merge that fails changes nothing" {
  var sets = letters("ab")
  expect sets.union("a", "b", refuse_merge) fails Refused {}
  expect everything(sets) == everything(letters("ab"))
}
