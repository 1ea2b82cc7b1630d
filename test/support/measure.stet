// How the scripts measure time and memory, and the failures that they end with.
import unix

pub data WrongAnswer { stage: Text? = none }
pub data TooMuchMemory {}
pub data TooSlow {}

pub const megabyte = 1 << 20

// The most bytes that the process has held so far.
pub fn peak_memory() -> Int { usage().peak_memory }

// Runs some work and prints what it cost. It fails if the work raised the peak by more than
// `max_bytes`, or took as long as `time_limit`.
pub fn measured<E>(
  name: Str,
  work: fn() fails E,
  max_bytes: Int? = none,
  time_limit: Duration? = none,
) {
  before = usage()
  work()
  after = usage()

  (grown, took) = (after.peak_memory - before.peak_memory, after.time - before.time)
  Console.print("{name}: {grown / megabyte} MB more, in {took.ms()} ms")
  if max_bytes is some(most) and grown > most { fail TooMuchMemory {} }
  if time_limit is some(limit) and took >= limit { fail TooSlow {} }
}

// Runs a stage, which makes `count` calls and says whether their answers were right, and prints the
// time for each call.
pub fn timed<E>(stage: Str, count: Int, run: fn() -> Bool fails E) {
  start = usage().time
  if not run() { fail WrongAnswer { stage } }
  took = usage().time - start
  Console.print("{stage}: {took.micros() * 1000 / count} ns each")
}

// The time is the processor's, since the scripts run side by side and wait for each other.
data Usage { time: Duration, peak_memory: Int }

fn usage() -> Usage {
  :ok(user, system, peak_memory) =
    Process.resource_usage() else panic("a process can read its own usage")
  Usage { time: 1us * (user + system), peak_memory }
}
