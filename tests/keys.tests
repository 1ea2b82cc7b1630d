// Adding keys, asking about unknown ones, and the types that keys and values can have.
import disjoint { DisjointSets, DuplicateKey, UnknownKey, everything }
import ./helpers { Ticket, joined, letters }

test "a key starts out alone, with its own value" {
  sets = letters("ab")
  expect sets.are_together("a", "a") and not sets.are_together("a", "b")
  expect sets.value("a") == "a" and sets.group_size("a") == 1 and sets.representative("a") == "a"
  expect sets.key_count() == 2 and sets.group_count() == 2
}

test "a key can't be added twice" {
  var sets = letters("a")
  expect sets.add("a", "other") fails DuplicateKey {}
  expect everything(sets) == everything(letters("a"))
}

test "an unknown key is in no group, and can't be joined" {
  var sets = letters("a")
  expect sets.has("a") and not sets.has("z")
  expect not sets.are_together("z", "z") and not sets.are_together("a", "z")
  expect sets.value("z") is none and sets.group_size("z") is none
  expect sets.representative("z") is none
  expect sets.union("z", each("a", "z"), joined) fails UnknownKey.first
  expect sets.union("a", "z", joined) fails UnknownKey.second
  expect everything(sets) == everything(letters("a"))
}

expect "{DuplicateKey {}}" == "the key has already been added"
expect "{UnknownKey.second}" == "the union's second key hasn't been added"

data Pin { part: Text, number: Int }

test "a key can be a record, and a value needn't be one that can be copied" {
  (supply, ground) = (Pin { part: "U1", number: 8 }, Pin { part: "U1", number: 4 })
  var sets = DisjointSets<Pin, Ticket>.new()
  sets.add(supply, Ticket { number: 7 })
  sets.add(ground, Ticket { number: 3 })
  sets.union(supply, ground, (a, b) => Ticket { number: min(a.number, b.number) })
  expect sets.value(supply)?.number == 3
}

test "keys can borrow from a text" {
  source = "x y".repeat(2)
  var sets = DisjointSets<Str, Int>.new()
  for word in source.words() { sets.add(word, word.size) }
  sets.union("x", "yx", (a, b) => a + b)
  expect sets.value("x") == 3
}
