#!/bin/sh
# Releases and runs programs that add this package as a user would. Stet asks more of a package's
# proofs there than it does in the package's own folder, so `stet prove` here can't stand in for it.
set -eu

package=$PWD
project=$(mktemp -d)
trap 'rm -rf "$project"' EXIT
cd "$project"
stet new . tool empty
stet add "$package" local/disjoint
echo '  may use Random' >> package.stet

# Takes the program's first line as its argument, and reads the rest.
release_and_run() {
  { printf '%s\n\n' "$1"; cat; } > src/main.stet
  stet release
  out/main
}

for line in 'must only panic explicitly' 'must not panic'; do
  release_and_run "$line" <<'END'
import local/disjoint { DisjointSets }

data WrongAnswer {}

fn main() {
  var sets = DisjointSets<Int, Int>.new()
  sets.add(0, 1)
  sets.add(1, 2)
  start = sets.checkpoint()
  sets.union(0, 1, (_, second) => second)
  if sets.value(0) != 2 { fail WrongAnswer {} }
  sets.update(0, _ => 7)
  if sets.value(1) != 7 { fail WrongAnswer {} }
  sets.roll_back(start)
  sets.release(start)
  if sets.are_together(0, 1) or sets.value(0) != 1 or sets.value(1) != 2 { fail WrongAnswer {} }
}
END
done
