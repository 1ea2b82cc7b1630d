// The terms that the claims of the public calls use, as do the laws in proved.stet.
part of disjoint

// The keys, groups and values.
internal spec fn DisjointSets.state(self) -> State<K, V> { @groups.state() }

// Whether the checkpoint is old enough to have come from these sets.
internal spec fn DisjointSets.has_given(self, checkpoint: Checkpoint<K, V>) -> Bool {
  checkpoint.id < @history.next_id.value()
}

// Whether anything is kept for rolling back. If not, the sets hold just one value for each group.
internal spec fn DisjointSets.has_history(self) -> Bool {
  not (@history.marks.is_empty() and @history.log.is_empty() and @history.waypoints.is_empty())
}

internal spec fn DisjointSets.has_history_of(self, other: DisjointSets<K, V>) -> Bool {
  @history.marks == other.history.marks
    and identical(@history.log, other.history.log)
    and identical(@history.waypoints, other.history.waypoints)
}

internal spec fn DisjointSets.log_size(self) -> Int { @history.log.size }

// The log's size, leaving out a run of this key's group that's still going on.
internal spec fn DisjointSets.log_size_without_run(self, key: K) -> Int {
  @history.log.size - Int(
    @history.log.last() is some(latest)
      and @state().root(key) is some(root)
      and latest.is_update_of(root)
  )
}

// Whether any open checkpoint has this stamp.
internal spec fn DisjointSets.has_stamp(self, stamp: Int) -> Bool {
  @history.marks.any(mark => mark.stamp == stamp)
}

internal spec fn DisjointSets.keeps_checkpoints_of(self, earlier: DisjointSets<K, V>) -> Bool {
  @history.next_id.value() >= earlier.history.next_id.value()
    and (every depth, mark in @history.marks {
      mark.id >= earlier.history.next_id.value() or earlier.history.marks.get(depth) == mark
    })
    and every checkpoint: Checkpoint<K, V> {
      if earlier.has_given(checkpoint) and @is_open(checkpoint) {
        earlier.is_open(checkpoint)
          and identical(@saved(checkpoint), earlier.saved(checkpoint))
          and identical(@log_before(checkpoint), earlier.log_before(checkpoint))
          and identical(@waypoints_before(checkpoint), earlier.waypoints_before(checkpoint))
      }
    }
}

// The groups that rolling back to a checkpoint would restore, or none if it's stale.
internal spec fn DisjointSets.saved(self, checkpoint: Checkpoint<K, V>) -> State<K, V>? {
  if @is_open(checkpoint) { @history.saved(checkpoint.depth, @state()) } else { none }
}

// The log that rolling back to a checkpoint would leave.
spec fn DisjointSets.log_before(self, checkpoint: Checkpoint<K, V>) -> [Change<V>] {
  if @is_open(checkpoint) { @history.log_before(checkpoint.depth) } else { [] }
}

// The waypoints that rolling back to a checkpoint would leave.
spec fn DisjointSets.waypoints_before(self, checkpoint: Checkpoint<K, V>) -> [Waypoint<K, V>] {
  if @is_open(checkpoint) { @history.waypoints_before(checkpoint.depth) } else { [] }
}

// The changes since the checkpoint that haven't been undone, oldest first. `count_a_step`, in
// proved.stet, says what each call does to these.
internal spec fn DisjointSets.changes(self, checkpoint: Checkpoint<K, V>) -> [Counted] {
  if @is_open(checkpoint) { @history.changes(checkpoint.depth) } else { [] }
}
