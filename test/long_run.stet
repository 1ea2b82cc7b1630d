// Checks that a run of updates stays cheap while a checkpoint is open. If it kept each value, the
// lists would take gigabytes, and the million calls of `changed_since` wouldn't finish.
import disjoint { DisjointSets }
import ./support/measure { WrongAnswer, measured, megabyte }
import ./support/merges { Refused, appended }

type Lists = DisjointSets<Text, List<Int>>

fn check_run<E>(name: Str, run: fn() fails E) { measured(name, run, max_bytes: 8 * megabyte) }

fn refuse(_items: List<Int>) -> List<Int> { fail Refused {} }

// Lengthens the list, and then makes calls that don't end a run.
fn lengthen(edit sets: Lists, item: Int) {
  key = if item % 2 == 0 { "a" } else { "b" }
  sets.update(key, items => items + [item])
  if sets.value(key)?.size != item + 1 { fail WrongAnswer {} }
  sets.update(key, refuse) catch Refused(_) {}
  if sets.union("a", "b", appended) { fail WrongAnswer {} }
}

fn run_on_a_list<E>(step: fn(edit Lists, Int) fails E) {
  step_count = 20_000
  var sets = Lists.new()
  for key in ["a", "b"] { sets.add(key, []) }
  sets.union("a", "b", appended)

  start = sets.checkpoint()
  for item in 0..step_count { step(edit sets, item) }
  if sets.value("a") != List.filled_by(step_count, item => item) { fail WrongAnswer {} }
  sets.roll_back(start)
  if sets.value("a")?.size != 0 { fail WrongAnswer {} }
}

fn run_on_a_number<E>(step: fn(edit DisjointSets<Text, Int>) fails E) {
  step_count = 1_000_000
  var sets = DisjointSets<Text, Int>.new()
  for at, key in ["a", "b", "c"] { sets.add(key, 1 << at) }

  start = sets.checkpoint()
  for _ in 0..step_count {
    step(edit sets)
    if sets.changed_since(start) is not ["a"] { fail WrongAnswer {} }
  }

  if sets.value("a") != step_count + 1 { fail WrongAnswer {} }
  sets.roll_back(start)
  if sets.value("a") != 1 { fail WrongAnswer {} }
}

fn main() {
  check_run("a list", () => run_on_a_list((edit sets, item) => lengthen(edit sets, item)))
  check_run("a number", () => run_on_a_number((edit sets) => sets.update("a", value => value + 1)))

  check_run("a list, with an attempt for each step", () => run_on_a_list((edit sets, item) => {
    sets.attempt((edit trial) => lengthen(edit trial, item))
  }))

  check_run(
    "a number, with a try that's undone before each step",
    () => run_on_a_number((edit sets) => {
      inner = sets.checkpoint()
      for key in ["a", "b"] { sets.update(key, _ => 0) }
      sets.roll_back(inner)
      sets.update("a", value => value + 1)
      sets.release(inner)
    }),
  )
}
