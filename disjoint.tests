// The helpers by which the tests in tests/ look at the sets' private fields.

// The sets have proof-only fields, and so no `==`. Tests compare these two instead.
pub data Contents { group_count: Size, keys: List<(Text, u32?, Size?, Text?)> }

pub data Everything {
  contents: Contents,
  log: List<Change<Text>>,
  marks: List<history.Mark>,
  waypoints: List<(Size, Change<Text>)>,
  next_id: i128,
}

pub fn contents(sets: DisjointSets<Text, Text>) -> Contents {
  keys = sets.groups.keys.map(
    key => (key, sets.groups.root(key), sets.group_size(key), copy sets.value(key))
  )
  Contents { group_count: sets.group_count(), keys }
}

pub fn everything(sets: DisjointSets<Text, Text>) -> Everything {
  Everything {
    contents: contents(sets),
    log: sets.history.log,
    marks: sets.history.marks,
    waypoints: sets.history.waypoints.map(waypoint => (waypoint.log_size, copy waypoint.update)),
    next_id: sets.history.next_id.value(),
  }
}

pub fn expect_refused(edit sets: DisjointSets<Text, Text>, checkpoint: Checkpoint<Text, Text>) {
  before = everything(sets)
  expect not sets.is_open(checkpoint)
  expect sets.roll_back(checkpoint) fails StaleCheckpoint {}
  expect sets.release(checkpoint) fails StaleCheckpoint {}
  expect sets.changed_since(checkpoint) fails StaleCheckpoint {}
  expect everything(sets) == before
}

pub fn log_size(sets: DisjointSets<Text, Text>) -> Size { sets.history.log.size }

// The number of open checkpoints.
pub fn open_count(sets: DisjointSets<Text, Text>) -> Size { sets.history.marks.size }

// The values that updates have replaced and the sets still hold, sorted.
pub fn kept_values(sets: DisjointSets<Text, Text>) -> List<Text> {
  changes = sets.history.log + sets.history.waypoints.map(waypoint => copy waypoint.update)
  changes
    .filter_map(change => if change is :updated(_, value) { some(copy value) } else { none })
    .sorted()
}
