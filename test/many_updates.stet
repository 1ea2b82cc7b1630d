// Checks that an update with no checkpoint open drops the value that it replaces. If these lists
// were kept, they would take 1.6 GB.
import disjoint { DisjointSets }
import ./support/measure { WrongAnswer, measured, megabyte }

const update_count = 20_000

fn main() {
  var sets = DisjointSets<Text, List<Int>>.new()
  sets.add("a", [])
  measured("updates with no checkpoint", () => {
    for item in 0..update_count { sets.update("a", items => items + [item]) }
  }, max_bytes: 8 * megabyte)

  if sets.value("a") != List.filled_by(update_count, item => item) { fail WrongAnswer {} }
}
