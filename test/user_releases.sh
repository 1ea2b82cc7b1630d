#!/bin/sh
# Releases and runs programs that add this package as a user would. Stet asks more of a package's
# proofs there than it does in the package's own folder, so `stet prove` here can't stand in for it.
set -eu

package=$PWD
project=$(mktemp -d)
trap 'rm -rf "$project"' EXIT
cd "$project"
stet new . tool empty
stet add "$package" local/disjoint
echo '  may use Random' >> package.stet

# A user may ban opt-outs, such as `out_of_memory`, so the package can't use one in place of a proof.
sed 's/^  may run nothing$/&\
  nobody may use other opt-outs/' package.stet > limited && mv limited package.stet
grep -q opt-outs package.stet

# Takes the program's first line as its argument, and reads the rest.
release_and_run() {
  { printf '%s\n\n' "$1"; cat; } > src/main.stet
  stet release
  out/main
}

for line in 'must only panic explicitly' 'must not panic'; do
  release_and_run "$line" <<'END'
import local/disjoint { DisjointSets }

data WrongAnswer {}

fn main() {
  var sets = DisjointSets<Int, Int>.new()
  sets.add(0, 1)
  sets.add(1, 2)
  start = sets.checkpoint()
  sets.union(0, 1, (_, second) => second)
  if sets.value(0) != 2 { fail WrongAnswer {} }
  sets.update(0, _ => 7)
  if sets.value(1) != 7 { fail WrongAnswer {} }
  sets.roll_back(start)
  sets.release(start)
  if sets.are_together(0, 1) or sets.value(0) != 1 or sets.value(1) != 2 { fail WrongAnswer {} }
}
END
done

# This makes every call, in any order, on Int and Text keys. A new call belongs here too.
release_and_run 'must not panic' <<'END'
import local/disjoint { Checkpoint, DisjointSets }

data Refused {}

fn smaller(first: Int, second: Int) -> Int {
  if first == second { fail Refused {} }
  min(first, second)
}

fn make_call<K: Key + Copy + Owned>(
  edit sets: DisjointSets<K, Int>,
  call: Int,
  a: K,
  b: K,
  point: Checkpoint<K, Int>,
) {
  match call {
    0 => sets = DisjointSets.new()
    1 => sets.add(a, call)
    2 => _ = sets.union(a, b, smaller)
    3 => sets.update(a, value => smaller(value, 0))
    4 => _ = (sets.has(a), sets.are_together(a, b), sets.group_size(a))
    5 => _ = (copy sets.value(a), copy sets.representative(a))
    6 => _ = (sets.members(a), sets.groups(), sets.key_count(), sets.group_count())
    7 => _ = sets.checkpoint()
    8 => _ = (sets.is_open(point), sets.changed_since(point))
    9 => sets.roll_back(point)
    10 => sets.release(point)
    11 => sets.release_all()
    else => _ = sets.attempt((edit outer) => {
      outer.add(a, call)
      outer.attempt((edit inner) => inner.union(a, b, smaller))
    })
  }
}

fn make_calls<K: Key + Copy + Owned>(keys: [K; 3]) {
  var sets = DisjointSets<K, Int>.new(), point = sets.checkpoint()
  for _ in 0..Random.below(1000) {
    if Random.below(4) == 0 { point = sets.checkpoint() }
    (a, b) = (keys[Random.below(3)], keys[Random.below(3)])
    make_call(edit sets, Random.below(13), a, b, point) catch _ {}
  }
}

fn main() {
  make_calls<Int>([0, 1, 2])
  make_calls<Text>(["a", "b", "c"])
}
END

# A `must` line in the package would stop this one, whose guards would all have to be proved.
release_and_run '' <<'END'
import local/disjoint { DisjointSets }

fn main() {
  var sets = DisjointSets<(Text, Int), F64>.new()
  for pin in 0..2 { sets.add(("led", pin), 0.5) }
  start = sets.checkpoint()
  sets.attempt((edit trial) => trial.union(("led", 0), ("led", 1), (first, second) => {
    Console.print("merging {first} and {second}")
    first + second
  }))

  for group in sets.changed_since(start) + sets.groups() {
    for pin in sets.members(group) else [] { sets.update(pin, load => load * 2.0) }
  }

  sets.roll_back(start)
}
END
