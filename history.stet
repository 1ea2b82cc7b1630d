// The open checkpoints, and what it takes to return to each. Here a checkpoint is known by its
// depth, which is the number of open ones outside it.
part history_spec

import ./counter { Counter }
import ./groups { Change, Groups, State, kept_group_agrees }

pub type History<K: Key + Copy, V: Owned> {
  // The changes since the oldest open checkpoint. It's empty if none is open. A run of updates of
  // one group is one change, with the value from before its first update.
  pub readonly log: List<Change<V>>,
  // The open checkpoints, oldest first.
  pub readonly marks: List<Mark>,
  // The values from the middle of runs that open checkpoints need, oldest first.
  pub readonly waypoints: List<Waypoint<K, V>>,
  // A rollback doesn't restore this, so no id is used twice.
  pub readonly next_id: Counter,
  // What the groups were before each change in the log.
  past: ProofOnly<List<State<K, V>>>,
}
  claim every mark in @marks { mark.log_size <= @log.size and mark.id < @next_id.value() }
  claim every inner in 0..@marks.size {
    every outer in 0..inner {
      @marks[outer].log_size <= @marks[inner].log_size
        and @marks[outer].waypoint_count <= @marks[inner].waypoint_count
        and @marks[outer].id < @marks[inner].id
    }
  }
  claim if @marks.is_empty() { @log.is_empty() }
  claim every waypoint in @waypoints { waypoint.log_size > 0 }
  claim are_in_step(@marks, @waypoints)
  // A run is a single change, and each value from the middle of one has its own open checkpoint.
  claim every at in 1..@log.size {
    not (@log[at] is :updated(root, _) and @log[at - 1].is_update_of(root))
  }
  claim every at in 0..@waypoints.size {
    any mark in @marks { mark.waypoint_count == at and mark.splits_run(@waypoints) }
  }

// The id tells a checkpoint from the others of these sets. A copy of the sets goes on to use the
// same ids, so it takes the stamp, which is random, to tell it from those of other sets.
pub type Mark {
  pub readonly id: i128,
  pub readonly stamp: Int,
  log_size: Size,
  waypoint_count: Size,
}

// The first update after a checkpoint that was opened in the middle of a run, which is the last of
// the first `log_size` changes. It's kept out of the log, so that closing the checkpoint can drop
// it without moving any later change.
pub type Waypoint<K: Key + Copy, V: Owned> {
  pub readonly log_size: Size,
  pub readonly update: Change<V>,
  earlier: ProofOnly<State<K, V>>,
}

pub fn History.new() -> History<K, V> {
  History { log: [], marks: [], waypoints: [], next_id: Counter.new(), past: proof_only([]) }
}

// Takes each change as it's made, with the state from before it. It's kept only if an open
// checkpoint needs it.
pub inline fn History.record(edit self, take change: Change<V>, earlier: ProofOnly<State<K, V>>) {
  newest = @marks.last() else return

  // A run drops the value that it replaces, unless the group had that at a checkpoint.
  is_in_run =
    change is :updated(root, _) and @log.last() is some(latest) and latest.is_update_of(root)
  if not is_in_run {
    @log.push(change)
    @past = proof_only(@past + [earlier])
  } else if newest.log_size == @log.size and not newest.splits_run(@waypoints) {
    @waypoints.push(Waypoint { log_size: @log.size, update: change, earlier })
  }
}

// Opens a checkpoint inside all the others, and returns its depth and its id.
pub fn History.open(edit self, stamp: Int) -> (Size, i128) {
  (depth, id) = (@marks.size, @next_id.value())
  @marks.push(Mark { id, stamp, log_size: @log.size, waypoint_count: @waypoints.size })
  @next_id.increment()
  (depth, id)
}

pub fn History.is_open(self, depth: Size, id: i128, stamp: Int) -> Bool {
  @marks.get(depth) is some(mark) and mark.id == id and mark.stamp == stamp
}

// Returns the changes since an open checkpoint, oldest first.
pub fn History.log_since(self, depth: Size) -> [Change<V>] {
  proved require depth < @marks.size

  @log[@marks[depth].first_change(@waypoints)..]
}

// Takes the groups back to an open checkpoint, and closes those inside it.
//
// `now` is `groups.state()`. The caller passes it, since calling `state` in the precondition would
// stop the release of a program that says `must not panic`.
pub fn History.roll_back(
  edit self,
  depth: Size,
  edit groups: Groups<K, V>,
  now: ProofOnly<State<K, V>>,
) {
  proved require depth < @marks.size and @leads_to(now) and identical(groups.forest, now.forest)
  claim if identical((old groups).state(), now) {
    identical(groups.state(), (old self).saved(depth, now)) and @leads_to(groups.state())
  }

  mark = @marks[depth]
  @marks.truncate(depth + 1)
  while @log.size > mark.log_size {
    invariant mark.log_size <= @log.size <= old @log.size
      and identical(@past, (old @past)[..@log.size])
    invariant identical(@log, (old @log)[..@log.size])
    invariant Groups.undo.calls.size == old @log.size - @log.size

    // Each undo leads back to the state that the groups had when the log was this long.
    invariant identical(groups.forest, state_at(old @past, now, @log.size).forest)
    invariant if identical((old groups).state(), now) {
      identical(groups.state(), state_at(old @past, now, @log.size))
    }

    change = @log.pop() else panic("the log has more than log_size changes")
    groups.undo(change, proof_only(@past[@log.size]))
    @past = proof_only(@past[..@log.size])
  }

  // A run that began before the checkpoint stays in the log, and only goes back to its waypoint.
  @waypoints.truncate(mark.waypoints_needed(@waypoints))
  if mark.splits_run(@waypoints) {
    Waypoint { update, earlier, .. } = @waypoints.pop() else panic("the mark has a waypoint")
    groups.undo(update, earlier)
  }

  groups.shrink_if_sparse()
}

// Closes an open checkpoint and those inside it, and drops the values that only they needed.
pub inline fn History.release(edit self, depth: Size) {
  @marks.truncate(depth)
  if @marks.last() is some(outer) {
    @waypoints.truncate(outer.waypoints_needed(@waypoints))
  } else {
    // The lists keep their room, so that a series of attempts doesn't allocate it again for each.
    @log.clear()
    @waypoints.clear()
    @past = proof_only([])
  }
}

// Closes every checkpoint. Unlike `release`, it gives up the lists' room, since it's called to free
// memory, and that room is all that a plain value takes.
pub fn History.release_all(edit self) {
  @marks = []
  @log = []
  @waypoints = []
  @past = proof_only([])
}

// Whether a run that began before this checkpoint went on after it. If so, its waypoint is the
// first one since it was opened. Checkpoints with no change between them share one.
fn Mark.splits_run<K: Key + Copy, V: Owned>(self, waypoints: [Waypoint<K, V>]) -> Bool {
  waypoints.get(@waypoint_count) is some(waypoint) and waypoint.log_size == @log_size
}

// How many of the waypoints this checkpoint and those outside it need.
fn Mark.waypoints_needed<K: Key + Copy, V: Owned>(self, waypoints: [Waypoint<K, V>]) -> Size {
  @waypoint_count + Int(@splits_run(waypoints))
}

// Where in the log the changes since this checkpoint begin. A run that it splits is one of them.
fn Mark.first_change<K: Key + Copy, V: Owned>(self, waypoints: [Waypoint<K, V>]) -> Int {
  @log_size - Int(@splits_run(waypoints))
}
