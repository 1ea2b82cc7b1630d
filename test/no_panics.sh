#!/bin/sh
# Has a user's release prove that no call can panic, in any order, with Int or Text keys. A new call
# of the package belongs here too.
. test/support/user_project.sh

release_and_run 'must not panic' <<'END'
import local/disjoint { Checkpoint, DisjointSets }

data Refused {}

fn smaller(first: Int, second: Int) -> Int {
  if first == second { fail Refused {} }
  min(first, second)
}

fn make_call<K: Key + Copy + Owned>(
  edit sets: DisjointSets<K, Int>,
  call: Int,
  a: K,
  b: K,
  point: Checkpoint<K, Int>,
) {
  match call {
    0 => sets = DisjointSets.new()
    1 => sets.add(a, call)
    2 => _ = sets.union(a, b, smaller)
    3 => sets.update(a, value => smaller(value, 0))
    4 => _ = (sets.has(a), sets.are_together(a, b), sets.group_size(a))
    5 => _ = (copy sets.value(a), copy sets.representative(a))
    6 => _ = (sets.members(a), sets.groups(), sets.key_count(), sets.group_count())
    7 => _ = sets.checkpoint()
    8 => _ = (sets.is_open(point), sets.changed_since(point))
    9 => sets.roll_back(point)
    10 => sets.release(point)
    11 => sets.release_all()
    else => _ = sets.attempt((edit outer) => {
      outer.add(a, call)
      outer.attempt((edit inner) => inner.union(a, b, smaller))
    })
  }
}

fn make_calls<K: Key + Copy + Owned>(keys: [K; 3]) {
  var sets = DisjointSets<K, Int>.new(), point = sets.checkpoint()
  for _ in 0..Random.below(1000) {
    if Random.below(4) == 0 { point = sets.checkpoint() }
    (a, b) = (keys[Random.below(3)], keys[Random.below(3)])
    make_call(edit sets, Random.below(13), a, b, point) catch _ {}
  }
}

fn main() {
  make_calls<Int>([0, 1, 2])
  make_calls<Text>(["a", "b", "c"])
}
END
