// The proof that the order of unions doesn't affect any value, if the merge is associative and
// commutative. Like proved.stet, which imports it, this file is only here for its proofs.
import ./disjoint { DisjointSets }
import ./groups { State }

// Stands for any merge. All that a proof knows of a pure operation is that the same arguments give
// the same result.
pub port AnyMerge {
  merge(first: Int, second: Int) pure -> Int
}

type Sets = DisjointSets<Text, Int>
type Pair = (Text, Text)
type Snapshot = State<Text, Int>

// A proof's Ints have no limit, so this says that one fits in a real Int.
type Value = Int where Int.min_value() <= it <= Int.max_value()

// Makes the same unions on two copies of any sets. The second list may have them in another order,
// either way round, and any number of times each.
pub fn union_in_two_orders(sets: Sets, pairs: [Pair], reordered: [Pair]) -> (Sets, Sets) {
  spec are_same_unions = has_unions(pairs, reordered) and has_unions(reordered, pairs)

  claim fails == (not has_keys(sets.state(), pairs) or not has_keys(sets.state(), reordered))
  claim if succeeds and are_same_unions and is_associative() and is_commutative() {
    every key: Text { result.0.value(key) == result.1.value(key) }
  }

  var one = copy sets, other = copy sets
  union_each(edit one, pairs)
  union_each(edit other, reordered)

  // Each copy connects the other's pairs, so they have the same groups, and so the same totals.
  prove if are_same_unions {
    connects(one.state(), reordered) and connects(other.state(), pairs)
  }

  (one, other)
}

fn union_each(edit sets: Sets, pairs: [Pair]) {
  spec start = (old sets).state()

  claim fails == not has_keys(start, pairs)
  claim sets.state().keys == start.keys

  // The groups are the smallest that keep the old ones together, and the ends of each union.
  claim if succeeds {
    is_within(start, sets.state()) and connects(sets.state(), pairs)
  }

  claim every bound: Sets {
    if is_within(start, bound.state()) and connects(bound.state(), pairs) {
      is_within(sets.state(), bound.state())
    }
  }

  // A group's value is the merge of those that went into it, each used once.
  claim if is_associative() and is_commutative() { has_totals(start, sets.state()) }

  prove has_totals(start, start) by { starts_with_totals(sets) }
  for at, (first, second) in pairs {
    invariant is_within(start, sets.state()) and connects(sets.state(), pairs[..at])
    invariant every bound: Sets {
      if is_within(start, bound.state()) and connects(bound.state(), pairs) {
        is_within(sets.state(), bound.state())
      }
    }

    // Each union merges two totals, which `join_keeps_totals` shows is the joined group's total.
    invariant if is_associative() and is_commutative() { has_totals(start, sets.state()) }

    spec before = sets.state()
    sets.union(first, second, AnyMerge.merge)
    proof if is_associative() and is_commutative() and not before.are_together(first, second) {
      join_keeps_totals(start, before, sets.state(), first, second)
    }
  }
}

spec fn is_associative() -> Bool {
  every a: Int {
    every b: Int {
      every c: Int {
        AnyMerge.merge(AnyMerge.merge(a, b), c) == AnyMerge.merge(a, AnyMerge.merge(b, c))
      }
    }
  }
}

spec fn is_commutative() -> Bool {
  every a: Int {
    every b: Int { AnyMerge.merge(a, b) == AnyMerge.merge(b, a) }
  }
}

spec fn has_unions(pairs: [Pair], others: [Pair]) -> Bool {
  every other in others { pairs.has(other) or pairs.has((other.1, other.0)) }
}

spec fn has_keys(state: Snapshot, pairs: [Pair]) -> Bool {
  every pair in pairs { state.has(pair.0) and state.has(pair.1) }
}

spec fn connects(state: Snapshot, pairs: [Pair]) -> Bool {
  every pair in pairs { state.are_together(pair.0, pair.1) }
}

// Whether each group of `fine` is part of one of `coarse`.
spec fn is_within(fine: Snapshot, coarse: Snapshot) -> Bool {
  every a: Text {
    every b: Text {
      if fine.are_together(a, b) { coarse.are_together(a, b) }
    }
  }
}

spec fn has_totals(start: Snapshot, now: Snapshot) -> Bool {
  every key: Text { now.value(key) == total(start, now, key) }
}

// The merge of the values at the start that are now in the key's group, in the order of the keys.
spec fn total(start: Snapshot, now: Snapshot, key: Text) -> Value? {
  merge_chosen(start.values, membership(now, key), start.values.size)
}

// Says of each key, in order, whether it's in this one's group.
spec fn membership(state: Snapshot, key: Text) -> [Bool] {
  state.keys.map(other => state.are_together(key, other))
}

spec fn merge_chosen(values: [Value?], is_chosen: [Bool], end: Int) -> Value? {
  if end <= 0 { return none }
  earlier = merge_chosen(values, is_chosen, end - 1)
  if is_chosen.get(end - 1) == true {
    merged(earlier, values.get(end - 1) else none)
  } else {
    earlier
  }
}

spec fn merged(first: Value?, second: Value?) -> Value? {
  a = first else return second
  b = second else return first
  AnyMerge.merge(a, b)
}

// At the start, the only value in each group is its root's.
proof fn starts_with_totals(sets: Sets) {
  spec start = sets.state()

  claim has_totals(start, start)

  prove every node, key in start.keys { start.root(key) == start.forest.roots[node] }
  prove every key: Text { start.value(key) == total(start, start, key) } by {
    merge_one(start.values, membership(start, key), Int(start.root(key) else 0), start.values.size)
  }
}

proof fn join_keeps_totals(
  start: Snapshot,
  before: Snapshot,
  after: Snapshot,
  first: Text,
  second: Text,
) {
  require is_associative(), is_commutative(), has_totals(start, before)
  require after.keys == before.keys, not before.are_together(first, second)
  require every a: Text {
    every b: Text {
      after.are_together(a, b)
        == (before.are_together(a, b)
          or (before.is_with_either(a, first, second) and before.is_with_either(b, first, second)))
    }
  }

  require every key: Text {
    after.value(key)
      == if before.is_with_either(key, first, second) {
        merged(before.value(first), before.value(second))
      } else {
        before.value(key)
      }
  }

  claim has_totals(start, after)

  prove every key: Text { after.value(key) == total(start, after, key) } by {
    if before.is_with_either(key, first, second) {
      merge_two_parts(
        start.values,
        membership(after, key),
        membership(before, first),
        membership(before, second),
        start.values.size,
      )
    } else {
      prove membership(after, key) == membership(before, key)
    }
  }
}

proof fn merge_one(values: [Value?], is_chosen: [Bool], only: Int, end: Int) {
  require only >= 0,
    every at, value in values { at == only or value is none or is_chosen.get(at) != true }
  claim merge_chosen(values, is_chosen, end)
    == if only < end and is_chosen.get(only) == true { values.get(only) else none } else { none }

  if end > 0 { merge_one(values, is_chosen, only, end - 1) }
}

// This is the one step that needs the merge to be associative and commutative.
proof fn merge_two_parts(values: [Value?], whole: [Bool], left: [Bool], right: [Bool], end: Int) {
  require is_associative(), is_commutative(), left.size == whole.size, right.size == whole.size
  require every at, is_chosen in whole {
    is_chosen == (left[at] or right[at]) and not (left[at] and right[at])
  }

  claim merge_chosen(values, whole, end)
    == merged(merge_chosen(values, left, end), merge_chosen(values, right, end))

  if end > 0 { merge_two_parts(values, whole, left, right, end - 1) }
}
