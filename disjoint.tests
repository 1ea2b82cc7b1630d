// Each letter is a key, and its own value. Joined values show the order of a merge's arguments.
fn letters(names: Str) -> DisjointSets<Text, Text> {
  var sets = DisjointSets<Text, Text>.new()
  for name in names.chars { sets.add("{name}", "{name}") }
  sets
}

fn joined(first: Text, second: Text) -> Text { first + second }

data Refused {}

fn refuse(_first: Text, _second: Text) -> Text { fail Refused {} }

// The sets have proof-only fields, and so no `==`. Tests compare these two instead.
data Contents { group_count: Size, keys: List<(Text, u32?, Size?, Text?)> }

data Everything {
  contents: Contents,
  log: List<Change<Text>>,
  marks: List<Mark>,
  waypoints: List<(Size, Change<Text>)>,
  next_id: i128,
}

fn contents(sets: DisjointSets<Text, Text>) -> Contents {
  keys = sets.groups.keys.map(
    key => (key, sets.groups.root(key), sets.group_size(key), copy sets.value(key))
  )
  Contents { group_count: sets.group_count(), keys }
}

fn everything(sets: DisjointSets<Text, Text>) -> Everything {
  Everything {
    contents: contents(sets),
    log: sets.log,
    marks: sets.marks,
    waypoints: sets.waypoints.map(waypoint => (waypoint.log_size, copy waypoint.update)),
    next_id: sets.next_id.value(),
  }
}

test "a key starts out alone, with its own value" {
  sets = letters("ab")
  expect sets.are_together("a", "a") and not sets.are_together("a", "b")
  expect sets.value("a") == "a" and sets.group_size("a") == 1 and sets.representative("a") == "a"
  expect sets.key_count() == 2 and sets.group_count() == 2
}

test "a chain of unions puts its ends together" {
  var sets = letters("abcde")
  expect sets.union("a", "b", joined) and sets.union("c", "d", joined)
  expect not sets.are_together("a", "d")
  expect sets.union("b", "c", joined)
  expect sets.are_together("a", "d") and not sets.are_together("a", "e")
  expect sets.value("d") == "abcd" and sets.group_size("d") == 4 and sets.group_count() == 2
  expect sets.representative("a") == sets.representative("d")
}

test "merge gets the first key's value first, even if its group is the smaller" {
  var sets = letters("abcd")
  sets.union("a", "b", joined)
  sets.union("c", "a", joined)
  sets.union("a", "d", joined)
  expect sets.value("b") == "cabd"
}

test "joining keys that are together changes nothing, and doesn't call merge" {
  var sets = letters("ab")
  sets.union("a", "b", joined)
  before = everything(sets)
  expect not sets.union(each("a", "b"), each("a", "b"), refuse)
  expect everything(sets) == before
}

test "a merge that fails changes nothing" {
  var sets = letters("ab")
  expect sets.union("a", "b", refuse) fails Refused {}
  expect everything(sets) == everything(letters("ab"))
}

test "a key can't be added twice" {
  var sets = letters("a")
  expect sets.add("a", "other") fails DuplicateKey {}
  expect everything(sets) == everything(letters("a"))
}

test "an unknown key is in no group, and can't be joined" {
  var sets = letters("a")
  expect sets.has("a") and not sets.has("z")
  expect not sets.are_together("z", "z") and not sets.are_together("a", "z")
  expect sets.value("z") is none and sets.group_size("z") is none
  expect sets.representative("z") is none
  expect sets.union("z", each("a", "z"), joined) fails UnknownKey.first
  expect sets.union("a", "z", joined) fails UnknownKey.second
  expect everything(sets) == everything(letters("a"))
}

expect "{DuplicateKey {}}" == "the key has already been added"
expect "{UnknownKey.second}" == "the union's second key hasn't been added"

data Pin { part: Text, number: Int }
unique type Ticket { number: Int }

test "a key can be a record, and a value needn't be one that can be copied" {
  (supply, ground) = (Pin { part: "U1", number: 8 }, Pin { part: "U1", number: 4 })
  var sets = DisjointSets<Pin, Ticket>.new()
  sets.add(supply, Ticket { number: 7 })
  sets.add(ground, Ticket { number: 3 })
  sets.union(supply, ground, (a, b) => Ticket { number: min(a.number, b.number) })
  expect sets.value(supply)?.number == 3
}

test "keys can borrow from a text" {
  source = "x y".repeat(2)
  var sets = DisjointSets<Str, Int>.new()
  for word in source.words() { sets.add(word, word.size) }
  sets.union("x", "yx", (a, b) => a + b)
  expect sets.value("x") == 3
}

test "rolling back restores the keys, groups and values" {
  var sets = letters("abc")
  sets.union("a", "b", joined)
  before = contents(sets)
  start = sets.checkpoint()

  sets.add("d", "d")
  sets.union("d", "c", joined)
  sets.union("c", "a", (_, _) => "a merge that has no inverse")
  sets.roll_back(start)

  expect contents(sets) == before
  expect not sets.has("d") and sets.value("a") == "ab" and sets.value("c") == "c"
  expect sets.add("d", "again") succeeds
}

test "a checkpoint can be rolled back to again and again" {
  var sets = letters("abc")
  start = sets.checkpoint()
  for other in ["b", "c"] {
    sets.union("a", other, joined)
    expect sets.value("a") == "a{other}"
    sets.roll_back(start)
  }

  expect sets.group_count() == 3
}

test "an inner checkpoint undoes only its own changes" {
  var sets = letters("abc")
  outer = sets.checkpoint()
  sets.union("a", "b", joined)
  inner = sets.checkpoint()
  sets.union("a", "c", joined)

  sets.roll_back(inner)
  expect sets.value("a") == "ab"
  sets.roll_back(outer)
  expect sets.value("a") == "a"
}

test "releasing keeps the changes, and an outer checkpoint still undoes them" {
  var sets = letters("ab")
  outer = sets.checkpoint()
  inner = sets.checkpoint()
  sets.union("a", "b", joined)

  sets.release(inner)
  expect sets.are_together("a", "b") and sets.is_open(outer)
  sets.roll_back(outer)
  expect not sets.are_together("a", "b")
}

test "a stale checkpoint is refused, even when a new one has taken its place" {
  var sets = letters("ab")
  outer = sets.checkpoint()
  inner = sets.checkpoint()
  match each(0..3) {
    0 => sets.release(inner)
    1 => sets.release(outer)
    else => sets.roll_back(outer)
  }

  for _ in 0..2 { _ = sets.checkpoint() }
  sets.union("a", "b", joined)
  expect_refused(edit sets, inner)
}

fn expect_refused(edit sets: DisjointSets<Text, Text>, checkpoint: Checkpoint<Text, Text>) {
  before = everything(sets)
  expect not sets.is_open(checkpoint)
  expect sets.roll_back(checkpoint) fails StaleCheckpoint {}
  expect sets.release(checkpoint) fails StaleCheckpoint {}
  expect sets.changed_since(checkpoint) fails StaleCheckpoint {}
  expect everything(sets) == before
}

test "a copy has the checkpoints that were open, and closes them by itself" {
  var original = letters("ab")
  start = original.checkpoint()
  original.union("a", "b", joined)
  var duplicate = copy original

  duplicate.roll_back(start)
  duplicate.release(start)
  expect duplicate.value("a") == "a" and not duplicate.is_open(start)
  expect original.value("a") == "ab" and original.is_open(start)
}

test "a checkpoint that's opened after a copy belongs to the sets that opened it" {
  var original = letters("ab")
  var duplicate = copy original
  (of_original, of_duplicate) = (original.checkpoint(), duplicate.checkpoint())
  original.union("a", "b", joined)
  duplicate.union("b", "a", joined)

  expect_refused(edit duplicate, of_original)
  expect_refused(edit original, of_duplicate)
  expect original.is_open(of_original) and duplicate.is_open(of_duplicate)
}

test "a checkpoint from unrelated sets is refused" {
  var ours = letters("ab"), theirs = letters("xy")
  _ = ours.checkpoint()
  expect_refused(edit ours, theirs.checkpoint())
}

test "going back to an earlier copy doesn't revive a stale checkpoint" {
  var sets = letters("ab")
  backup = copy sets
  stale = sets.checkpoint()
  sets.release(stale)

  sets = backup
  _ = sets.checkpoint()
  expect_refused(edit sets, stale)
}

test "a copy's checkpoint isn't taken for an attempt's own" {
  var sets = letters("ab")
  var duplicate = copy sets
  of_duplicate = duplicate.checkpoint()
  sets.attempt((edit trial) => expect_refused(edit trial, of_duplicate))
}

expect "{StaleCheckpoint {}}" == "the checkpoint is no longer open"

test "only real changes are logged, and only while a checkpoint is open" {
  var sets = letters("abc")
  sets.union("a", "b", joined)
  expect sets.log.is_empty()

  start = sets.checkpoint()
  sets.union("a", "b", joined)
  sets.union("a", "c", joined)
  expect sets.log.size == 1

  sets.release(start)
  expect sets.log.is_empty()
}

test "an attempt that succeeds keeps its changes, and returns its result" {
  var sets = letters("ab")
  expect sets.attempt((edit trial) => trial.union("a", "b", joined))
  expect sets.value("a") == "ab" and sets.marks.is_empty()
}

test "an attempt runs its work once, and closes just the checkpoints that are opened inside it" {
  does_work_fail = each(true, false)
  var sets = letters("ab"), runs = 0, inner: Checkpoint<Text, Text>? = none
  outer = sets.checkpoint()
  sets.attempt((edit trial) => {
    runs += 1
    inner = trial.checkpoint()
    trial.union("a", "b", joined)
    if does_work_fail { fail Refused {} }
  }) catch Refused(_) {}

  expect runs == 1 and sets.are_together("a", "b") == not does_work_fail
  expect sets.is_open(outer) and sets.marks.size == 1
  expect_refused(edit sets, inner else panic("the work ran"))
}

test "an attempt is undone if its work fails on a checkpoint that was already stale" {
  var sets = letters("ab")
  stale = sets.checkpoint()
  sets.release(stale)
  expect sets.attempt((edit trial) => {
    trial.union("a", "b", joined)
    trial.roll_back(stale)
  }) fails StaleCheckpoint {}

  expect contents(sets) == contents(letters("ab")) and sets.marks.is_empty()
}

test "an attempt that fails is undone, with an inner one that succeeded" {
  var sets = letters("abc")
  expect sets.attempt((edit trial) => {
    _ = trial.attempt((edit inner) => inner.union("a", "b", joined))
    _ = trial.checkpoint()
    trial.add("d", "d")
    trial.union("a", "c", refuse)
  }) fails Refused {}

  expect contents(sets) == contents(letters("abc")) and sets.marks.is_empty()
}

test "an attempt says so if its work closes the checkpoint that it needs" {
  does_work_fail = each(true, false)
  var sets = letters("ab")
  outer = sets.checkpoint()
  expect sets.attempt((edit trial) => {
    trial.union("a", "b", joined)
    trial.release(outer)
    if does_work_fail { fail Refused {} }
  }) fails LostCheckpoint {}

  expect sets.value("a") == "ab"
}

test "an attempt doesn't roll back to where another attempt began" {
  var sets = letters("ab"), draft = letters("xy")
  candidate = draft.attempt((edit trial) => {
    trial.union("x", "y", joined)
    copy trial
  })

  expect sets.attempt((edit trial) => {
    trial = candidate
    fail Refused {}
  }) fails LostCheckpoint {}

  expect contents(sets) == contents(candidate)
}

test "an attempt says so if its sets are swapped with those of another attempt" {
  var ours = letters("ab"), theirs = letters("xy")
  ours.attempt((edit our_trial) => {
    expect theirs.attempt((edit their_trial) => {
      swap(edit our_trial, edit their_trial)
    }) fails LostCheckpoint {}

    // Ours are untouched, so the outer attempt can go on once it has them back.
    swap(edit our_trial, edit theirs)
  })

  expect contents(ours) == contents(letters("ab")) and ours.marks.is_empty()
}

test "a copy from inside an attempt stops logging once an earlier checkpoint is released" {
  var sets = letters("abc")
  before = sets.checkpoint()
  var best = sets.attempt((edit trial) => {
    trial.union("a", "b", joined)
    copy trial
  })

  best.release(before)
  best.union("a", "c", joined)
  expect best.value("a") == "abc" and best.log.is_empty()
}

test "a copy from inside an attempt keeps no replaced value after release_all" {
  var sets = letters("abc")
  var best = sets.attempt((edit trial) => {
    trial.union("a", "b", joined)
    copy trial
  })

  best.release_all()
  expect best.log.is_empty()
  best.union("a", "c", joined)
  expect best.value("a") == "abc" and best.log.is_empty()
}

// The values that updates have replaced and the sets still hold, sorted.
fn kept_values(sets: DisjointSets<Text, Text>) -> List<Text> {
  changes = sets.log + sets.waypoints.map(waypoint => copy waypoint.update)
  changes
    .filter_map(change => if change is :updated(_, value) { some(copy value) } else { none })
    .sorted()
}

// Adds each letter to the key's value, with an update for each.
fn append_each(edit sets: DisjointSets<Text, Text>, key: Str, added: Str) {
  for letter in added.chars { sets.update(key, value => "{value}{letter}") }
}

test "an add, a union or an update of another group ends a run" {
  var sets = letters("abc")
  _ = sets.checkpoint()
  append_each(edit sets, "a", "12")
  match each(0..3) {
    0 => sets.add("d", "d")
    1 => _ = sets.union("b", "c", joined)
    else => append_each(edit sets, "b", "1")
  }

  append_each(edit sets, "a", "34")
  expect sets.log.size == 3
  expect kept_values(sets).filter(value => value.starts_with("a")) == ["a", "a12"]
}

test "a run keeps a value for each checkpoint in it, until that one is closed" {
  var sets = letters("a")
  start = sets.checkpoint()
  append_each(edit sets, "a", "12")
  (outer, twin) = (sets.checkpoint(), sets.checkpoint())
  append_each(edit sets, "a", "34")
  inner = sets.checkpoint()
  append_each(edit sets, "a", "56")

  // It makes no difference whether the run has ended by then.
  if each(false, true) { sets.add("b", "b") }
  expect kept_values(sets) == ["a", "a12", "a1234"]

  match each(0..6) {
    0 => {
      sets.release(inner)
      expect kept_values(sets) == ["a", "a12"]
    }
    1 => {
      sets.release(twin)
      expect kept_values(sets) == ["a", "a12"]
      sets.roll_back(outer)
      expect sets.value("a") == "a12"
    }
    2 => {
      sets.release(outer)
      expect kept_values(sets) == ["a"] and sets.value("a") == "a123456"
    }
    3 => {
      sets.roll_back(twin)
      expect kept_values(sets) == ["a"] and sets.changed_since(outer).is_empty()
    }
    4 => {
      sets.release(start)
      expect kept_values(sets).is_empty()
    }
    else => {
      sets.release_all()
      expect kept_values(sets).is_empty()
    }
  }
}

test "a run goes on past an attempt that was undone" {
  var sets = letters("ab")
  _ = sets.checkpoint()
  append_each(edit sets, "a", "12")
  before = everything(sets)
  expect sets.attempt((edit trial) => {
    append_each(edit trial, "a", "xy")
    append_each(edit trial, "b", "z")
    fail Refused {}
  }) fails Refused {}

  expect everything(sets) == Everything { ..before, next_id: before.next_id + 1 }
  append_each(edit sets, "a", "34")
  expect kept_values(sets) == ["a"] and sets.value("a") == "a1234"
}
