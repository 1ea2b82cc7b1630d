# Moves to a new project that adds this package as a user would. Stet asks more of a package's
# proofs there than it does in the package's own folder, so `stet prove` here can't stand in for it.
set -eu

package=$PWD
project=$(mktemp -d)
trap 'rm -rf "$project"' EXIT
cd "$project"
stet new . tool empty
stet add "$package" local/disjoint
echo '  may use Random' >> package.stet

# A user may ban opt-outs, such as `out_of_memory`, so the package mustn't use one.
sed 's/^  may run nothing$/&\
  nobody may use other opt-outs/' package.stet > limited && mv limited package.stet
grep -q opt-outs package.stet

# Takes the program's first line as its argument, and reads the rest.
release_and_run() {
  { printf '%s\n\n' "$1"; cat; } > src/main.stet
  stet release
  out/main
}
