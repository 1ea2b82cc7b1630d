// Opening, rolling back to and releasing checkpoints, and refusing stale ones.
import disjoint { StaleCheckpoint, contents, expect_refused, log_size }
import /test/support/merges { plus }
import ./helpers { Sets, joined, letters, powers_of_two, values }

test "rolling back restores the keys, groups and values" {
  var sets = letters("abc")
  sets.union("a", "b", joined)
  before = contents(sets)
  start = sets.checkpoint()

  sets.add("d", "d")
  sets.union("d", "c", joined)
  sets.union("c", "a", (_, _) => "a merge that has no inverse")
  sets.roll_back(start)

  expect contents(sets) == before
  expect not sets.has("d") and sets.value("a") == "ab" and sets.value("c") == "c"
  expect sets.add("d", "again") succeeds
}

test "rolling back undoes updates and unions that were mixed" {
  var sets = powers_of_two(5)
  p = sets.checkpoint()
  sets.update("a", _ => 100)
  sets.union("a", "b", plus)
  q = sets.checkpoint()
  sets.update("b", _ => 7)
  sets.union("b", "c", plus)
  sets.update("c", value => value * 2)
  expect sets.value("a") == 22

  sets.roll_back(q)
  expect values(sets) == [102, 102, 4, 8, 16]
  sets.roll_back(p)
  expect values(sets) == [1, 2, 4, 8, 16]
}

test "a checkpoint can be rolled back to again and again" {
  var sets = letters("abc")
  start = sets.checkpoint()
  for other in ["b", "c"] {
    sets.union("a", other, joined)
    expect sets.value("a") == "a{other}"
    sets.roll_back(start)
  }

  expect sets.group_count() == 3
}

test "an inner checkpoint undoes only its own changes" {
  var sets = letters("abc")
  outer = sets.checkpoint()
  sets.union("a", "b", joined)
  inner = sets.checkpoint()
  sets.union("a", "c", joined)

  sets.roll_back(inner)
  expect sets.value("a") == "ab"
  sets.roll_back(outer)
  expect sets.value("a") == "a"
}

test "releasing keeps the changes, and an outer checkpoint still undoes them" {
  var sets = letters("ab")
  outer = sets.checkpoint()
  inner = sets.checkpoint()
  sets.union("a", "b", joined)

  sets.release(inner)
  expect sets.are_together("a", "b") and sets.is_open(outer)
  sets.roll_back(outer)
  expect not sets.are_together("a", "b")
}

test "a stale checkpoint is refused, even when a new one has taken its place" {
  var sets = letters("ab")
  outer = sets.checkpoint()
  inner = sets.checkpoint()
  match each(0..3) {
    0 => sets.release(inner)
    1 => sets.release(outer)
    else => sets.roll_back(outer)
  }

  for _ in 0..2 { _ = sets.checkpoint() }
  sets.union("a", "b", joined)
  expect_refused(edit sets, inner)
}

test "a checkpoint from unrelated sets is refused" {
  var ours = letters("ab"), theirs = letters("xy")
  _ = ours.checkpoint()
  expect_refused(edit ours, theirs.checkpoint())
}

expect "{StaleCheckpoint {}}" == "the checkpoint is no longer open"

test "only real changes are logged, and only while a checkpoint is open" {
  var sets = letters("abc")
  sets.union("a", "b", joined)
  expect log_size(sets) == 0

  start = sets.checkpoint()
  sets.union("a", "b", joined)
  sets.union("a", "c", joined)
  expect log_size(sets) == 1

  sets.release(start)
  expect log_size(sets) == 0
}

test "release_all keeps the groups, and every checkpoint that was open stays stale" {
  var sets = powers_of_two(3)
  p = sets.checkpoint()
  sets.union("a", "b", plus)
  q = sets.checkpoint()
  sets.union("b", "c", plus)

  // The second call has nothing to close.
  for _ in 0..2 {
    sets.release_all()
    expect sets.value("a") == 7 and sets.group_count() == 1
    for stale in [p, q] {
      expect not sets.is_open(stale) and sets.roll_back(stale) fails StaleCheckpoint {}
    }
  }

  r = sets.checkpoint()
  _ = sets.checkpoint()
  expect not sets.is_open(p) and not sets.is_open(q)
  sets.add("d", 8)
  sets.roll_back(r)
  expect sets.key_count() == 3 and sets.value("a") == 7
}

test "rolling back to a checkpoint on empty sets leaves them empty" {
  var sets = Sets.new()
  p = sets.checkpoint()
  expect sets.changed_since(p).is_empty()

  sets.add("", 1)
  sets.add("é", 2)
  sets.union("é", "", plus)
  expect sets.value("") == 3 and sets.value("é") == 3 and sets.members("é") == ["", "é"]

  sets.roll_back(p)
  expect sets.key_count() == 0 and sets.group_count() == 0
  expect sets.groups().is_empty() and sets.changed_since(p).is_empty()
  expect sets.members("") is none and sets.is_open(p)
}

test "rolling back most of the keys leaves the others in their order" {
  var sets = Sets.new()
  for number in reverse 0..100 { sets.add("k{number}", 1) }
  sets.union("k0", "k99", plus)
  p = sets.checkpoint()
  before = sets.groups()

  for number in 0..1000 { sets.add("x{number}", 1) }
  for number in 0..1000 { sets.union("x{number}", "k50", plus) }
  expect sets.value("k50") == 1001

  sets.roll_back(p)
  for number in 0..100 { expect sets.has("k{number}") }
  for number in 0..1000 { expect not sets.has("x{number}") }
  expect sets.groups() == before and before.size == 99 and before[1] == "k98" and before[98] == "k1"
  expect sets.members("k0") == ["k99", "k0"]
  expect sets.members("k50") == ["k50"] and sets.value("k50") == 1
}
