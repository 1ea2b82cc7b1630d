// What a history means, as spec functions, and the lemmas about it.
part of history

// Whether these groups are where the history ends, so that undoing it leads to each earlier state.
pub spec fn History.leads_to(self, now: State<K, V>) -> Bool {
  is_history(@past, @log, now)
    and every waypoint in @waypoints { waypoint.is_in_history(@past, @log, now) }
}

// The groups as they were when this checkpoint was opened.
pub spec fn History.saved(self, depth: Int, now: State<K, V>) -> State<K, V> {
  mark = @marks[depth]
  if mark.splits_run(@waypoints) {
    @waypoints[mark.waypoint_count].earlier
  } else {
    state_at(@past, now, mark.log_size)
  }
}

pub spec fn History.log_before(self, depth: Int) -> [Change<V>] { @log[..@marks[depth].log_size] }

pub spec fn History.waypoints_before(self, depth: Int) -> [Waypoint<K, V>] {
  @waypoints[..@marks[depth].waypoint_count]
}

// A node of the group that a change was made in, and whether it's an update or a run of them.
pub data Counted { node: u32, is_update: Bool }

pub spec fn History.changes(self, depth: Int) -> [Counted] {
  @log[@marks[depth].first_change(@waypoints)..].map(change => Counted {
    node: change.node(),
    is_update: change is :updated(_, _),
  })
}

// Whether undoing the waypoint's update leads from the end of its run back to `earlier`.
//
// `History.roll_back` requires this of every waypoint, so calling `Change.is_update_of` here would
// stop the release of a program that says `must not panic`.
spec fn Waypoint.is_in_history(
  self,
  past: [State<K, V>],
  log: [Change<V>],
  now: State<K, V>,
) -> Bool {
  0 < @log_size <= log.size
    and @update is :updated(root, _)
    and log[@log_size - 1] is :updated(run_root, _)
    and run_root == root
    and state_at(past, now, @log_size).follows(@earlier, @update)
}

// Whether the marks and the waypoints agree on which came first.
spec fn are_in_step<K: Key + Copy, V: Owned>(marks: [Mark], waypoints: [Waypoint<K, V>]) -> Bool {
  every mark in marks {
    mark.waypoint_count <= waypoints.size and every at, waypoint in waypoints {
      if at < mark.waypoint_count {
        waypoint.log_size <= mark.log_size
      } else {
        waypoint.log_size >= mark.log_size
      }
    }
  }
}

// The groups as they were when the log had this size.
spec fn state_at<K: Key + Copy, V: Owned>(
  past: [State<K, V>],
  now: State<K, V>,
  log_size: Int,
) -> State<K, V> {
  if 0 <= log_size < past.size { past[log_size] } else { now }
}

// Whether each change in the log leads from one state to the next, and the last of them to `now`.
spec fn is_history<K: Key + Copy, V: Owned>(
  past: [State<K, V>],
  log: [Change<V>],
  now: State<K, V>,
) -> Bool {
  past.size == log.size
    and every at, change in log { state_at(past, now, at + 1).follows(past[at], change) }
}

// Each change since a checkpoint was made at a node that's still there.
pub proof fn changes_are_in_range<K: Key + Copy, V: Owned>(
  history: History<K, V>,
  now: State<K, V>,
  depth: Int,
) {
  require history.leads_to(now), 0 <= depth < history.marks.size

  spec first = history.marks[depth].first_change(history.waypoints)

  claim every at in first..history.log.size { history.log[at].node() < now.keys.size }

  history_keeps_keys(history.past, history.log, now, first)
}

// A group with none of the nodes that were changed since a checkpoint is as it was then.
pub proof fn unchanged_groups_agree<K: Key + Copy, V: Owned>(
  history: History<K, V>,
  groups: Groups<K, V>,
  depth: Int,
  nodes: [u32],
) {
  require history.leads_to(groups.state()), 0 <= depth < history.marks.size
  require nodes == history.changes(depth).map(change => change.node)

  spec now = groups.state()
  spec earlier = history.saved(depth, now)

  claim every key: K {
    if now.root(key) is some(root) and not now.roots_of(nodes).has(root) {
      now.agrees_on(earlier, key)
    }
  }

  spec mark = history.marks[depth]
  spec first = mark.first_change(history.waypoints)
  history_keeps_keys(history.past, history.log, now, first)
  history_keeps_keys(history.past, history.log, now, mark.log_size)
  prove identical(earlier.keys, state_at(history.past, now, mark.log_size).keys)
  prove nodes == history.log[first..].map(change => change.node())
  prove every key: K {
    if now.root(key) is some(root) and not now.roots_of(nodes).has(root) {
      now.agrees_on(earlier, key)
    }
  } by {
    if now.root(key) is some(root) {
      prove every at in first..history.log.size {
        now.roots_of(nodes)[at - first] == now.forest.roots[history.log[at].node()]
      }

      history_keeps_group(history.past, history.log, now, mark.log_size, root)

      // A run that the checkpoint splits was of another group, so this holds at its waypoint too.
      prove now.keeps_group(earlier, root)
    }

    kept_group_agrees(now, earlier, key)
  }
}

// No change removes or moves a key, so each change's node is still there.
proof fn history_keeps_keys<K: Key + Copy, V: Owned>(
  past: [State<K, V>],
  log: [Change<V>],
  now: State<K, V>,
  start: Int,
) {
  require is_history(past, log, now), 0 <= start <= log.size
  decreases log.size - start
  claim state_at(past, now, start).keys.size <= now.keys.size
  claim every node, key in state_at(past, now, start).keys { identical(now.keys[node], key) }
  claim every at in start..log.size { log[at].node() < now.keys.size }

  if start < log.size { history_keeps_keys(past, log, now, start + 1) }
}

// A group that has none of the later changes' nodes is as it was before them.
proof fn history_keeps_group<K: Key + Copy, V: Owned>(
  past: [State<K, V>],
  log: [Change<V>],
  now: State<K, V>,
  start: Int,
  root: u32,
) {
  require is_history(past, log, now), 0 <= start <= log.size, now.forest.is_root(root)
  require now.keys.size == now.forest.roots.size
  require every at in start..log.size { now.forest.roots.get(log[at].node()) != root }
  decreases log.size - start
  claim now.keeps_group(state_at(past, now, start), root)

  if start < log.size {
    history_keeps_group(past, log, now, start + 1, root)
    prove state_at(past, now, start + 1).follows(past[start], log[start])
  }
}
