// Checks that an update with no checkpoint open drops the value that it replaces. If these lists
// were kept, they would take 1.6 GB.
import disjoint { DisjointSets }
import unix

data WrongAnswer {}
data TooMuchMemory {}

const update_count = 20_000

// The most bytes that the process has held so far.
fn peak_memory() -> Int {
  :ok(_, _, peak) = Process.resource_usage() else panic("a process can read its own usage")
  peak
}

fn main() {
  var sets = DisjointSets<Text, List<Int>>.new()
  sets.add("a", [])
  before = peak_memory()
  for item in 0..update_count { sets.update("a", items => items + [item]) }
  after = peak_memory()

  Console.print("before the updates: {before >> 20} MB, after them: {after >> 20} MB")
  if sets.value("a") != List.filled_by(update_count, item => item) { fail WrongAnswer {} }
  if after - before > 8 << 20 { fail TooMuchMemory {} }
}
