// Checks that a copy from inside an attempt, once `release_all` has freed it, takes about as much
// memory as one that's made afterward. If it kept the lists that it replaced, it would take 3 GB.
import disjoint { DisjointSets }
import ./support/measure { TooMuchMemory, WrongAnswer, megabyte, peak_memory }
import ./support/merges { appended }

type Sets = DisjointSets<Int, List<Int>>

const key_count = 20_000

// Returns a copy of sets in which an attempt has joined the first two keys.
fn best_answer(is_copied_inside: Bool) -> Sets {
  var sets = Sets.new()
  for key in 0..key_count { sets.add(key, [key]) }
  if not is_copied_inside {
    sets.attempt((edit trial) => trial.union(0, 1, appended))
    return copy sets
  }

  var best = sets.attempt((edit trial) => {
    trial.union(0, 1, appended)
    copy trial
  })

  best.release_all()
  best
}

// Joins the other keys to that group, and returns the most bytes that the process has held so far.
fn peak_after_joining(take best: Sets) -> Int {
  for key in 2..key_count { best.union(0, key, appended) }
  if best.group_size(0) != key_count or best.value(0) != List.filled_by(key_count, key => key) {
    fail WrongAnswer {}
  }

  peak_memory()
}

fn main() {
  after = peak_after_joining(best_answer(false))
  inside = peak_after_joining(best_answer(true))
  Console.print(
    "copied after the attempt: {after / megabyte} MB, inside it: {inside / megabyte} MB"
  )
  if inside > 2 * after { fail TooMuchMemory {} }
}
