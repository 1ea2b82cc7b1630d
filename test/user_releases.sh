#!/bin/sh
# Releases and runs a user's program with each `must` line about panics, and one with neither.
. test/support/user_project.sh

for line in 'must only panic explicitly' 'must not panic'; do
  release_and_run "$line" <<'END'
import local/disjoint { DisjointSets }

data WrongAnswer {}

fn main() {
  var sets = DisjointSets<Int, Int>.new()
  sets.add(0, 1)
  sets.add(1, 2)
  start = sets.checkpoint()
  sets.union(0, 1, (_, second) => second)
  if sets.value(0) != 2 { fail WrongAnswer {} }
  sets.update(0, _ => 7)
  if sets.value(1) != 7 { fail WrongAnswer {} }
  sets.roll_back(start)
  sets.release(start)
  if sets.are_together(0, 1) or sets.value(0) != 1 or sets.value(1) != 2 { fail WrongAnswer {} }
}
END
done

# A `must` line in the package would stop this one, whose guards would all have to be proved.
release_and_run '' <<'END'
import local/disjoint { DisjointSets }

fn main() {
  var sets = DisjointSets<(Text, Int), F64>.new()
  for pin in 0..2 { sets.add(("led", pin), 0.5) }
  start = sets.checkpoint()
  sets.attempt((edit trial) => trial.union(("led", 0), ("led", 1), (first, second) => {
    Console.print("merging {first} and {second}")
    first + second
  }))

  for group in sets.changed_since(start) + sets.groups() {
    for pin in sets.members(group) else [] { sets.update(pin, load => load * 2.0) }
  }

  sets.roll_back(start)
}
END
