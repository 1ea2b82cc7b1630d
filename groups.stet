// The keys, their groups and each group's value, as they are at one moment.
//
// Some preconditions here, in forest.stet and in history.stet are worded in a roundabout way, on
// purpose. When a user's program says `must not panic`, its release relies on each
// `proved require`. It refuses one that makes a call that isn't known to return. So a
// `proved require`, and any spec function that it uses, must not:
// - call `Groups.state`, which lists the keys, or
// - call an ordinary function inside an `every`, not even a Set's `size`.
//
// `stet prove` in this folder passes either way. It takes test/no_panics.sh to catch a slip.

import ./forest { Forest, Link, lists_tree, log2, relinked, without_repeats }
import ./node { Node }

// A hash table for this few keys is cheap to copy, so it isn't worth shrinking.
const small_table = 16

// A key's position in `keys` is its node in `forest` and its index in `values`. A group is known by
// its root node, and only a root has a value.
pub type Groups<K: Key + Copy, V: Owned> {
  pub readonly keys: Set<K>,
  pub readonly forest: Forest,
  values: List<V?>,
  // The most keys that there have been since the hash table last shrank. That decides its size.
  peak_key_count: Size,
}
  claim @forest.roots.size == @keys.size and @values.size == @keys.size
  claim every node, value in @values { (value is not none) == @forest.is_root(node) }

// Where a change was made, and what it takes to undo it. It keeps the values that it replaced, so
// that no merge or update has to be inverted.
pub type Change<V: Owned> = added(u32) | joined(Link, V, V) | updated(u32, V)

// A node of the group that was changed.
pub fn Change.node(self) -> u32 {
  match self {
    :added(node) | :updated(node, _) => node
    :joined(link, _, _) => link.parent
  }
}

pub fn Change.is_update_of(self, root: u32) -> Bool { self is :updated(node, _) and node == root }

// Whether it was made at one of the first `node_count` nodes. It repeats `Change.node`, since
// that's an ordinary function, and calling it from `changed_by`'s precondition would stop the
// release of a program that says `must not panic`.
spec fn Change.is_among(self, node_count: Int) -> Bool {
  match self {
    :added(node) | :updated(node, _) => node < node_count
    :joined(link, _, _) => link.parent < node_count
  }
}

pub fn Groups.new() -> Groups<K, V> {
  Groups { keys: Set(), forest: Forest.new(), values: [], peak_key_count: 0 }
}

pub fn Groups.root(self, key: K) -> u32? {
  claim result == @state().root(key)
  claim if result is some(root) { @forest.is_root(root) }
  claim Node.parent.calls.size <= @state().lookup_limit(key) by { trees_are_groups(self, key) }

  @forest.root(u32(try @keys.position(key)))
}

pub fn Groups.value(self, root: u32) -> read V {
  proved require @forest.is_root(root)
  claim identical(some(result), @values[root])

  @values[root] else panic("a root has a value")
}

pub fn Groups.group_size(self, root: u32) -> Size {
  proved require @forest.is_root(root)
  claim result == @state().keys.count(key => @state().root(key) == root)

  prove every node, key in @state().keys { @state().root(key) == @forest.roots[node] }
  @forest.tree_size(root)
}

pub fn Groups.group_count(self) -> Size {
  claim result == @state().keys.count(key => @state().representative(key) == key) by {
    representatives_are_roots(self)
  }

  @forest.tree_count
}

// Returns the group's keys, in the order they were added.
pub fn Groups.members(self, root: u32) -> List<K> {
  proved require @forest.is_root(root)
  claim identical(result, @state().keys.filter(key => @state().root(key) == root))
  claim result.all_distinct(key => key)

  nodes = @forest.tree_nodes(root)
  prove every node, key in @state().keys { @state().root(key) == @forest.roots[node] }
  proof tree_has_members(@state(), root, nodes, @keys.size)
  @keys_of(nodes)
}

// Returns each group's representative, in the order of the groups' earliest keys.
pub fn Groups.representatives(self) -> List<K> {
  claim identical(result, @state().groups()) and result.all_distinct(key => key)

  @keys_of(@forest.all_roots())
}

// Returns the representatives of the groups that these changes are in now, in the order of each
// group's first change.
pub fn Groups.changed_by(self, changes: [Change<V>]) -> List<K> {
  // The bound equals `@keys.size`, but that call would stop a `must not panic` program's release.
  proved require every change in changes { change.is_among(@forest.roots.size) }
  spec nodes = changes.map(change => change.node())

  claim identical(result, @state().groups_of(nodes)) and result.all_distinct(key => key)
  claim every node in nodes { result.has(@state().keys[@forest.roots[node]]) }
  claim Node.parent.calls.size <= changes.size * (log2(@keys.size) + 1)

  var roots = Set<u32>()
  for at, change in changes {
    invariant roots.keys() == without_repeats(@state().roots_of(nodes)[..at])
    invariant Node.parent.calls.size <= at * (log2(@keys.size) + 1)

    roots.add(@forest.root(change.node()))
  }

  @keys_of(roots.into_list())
}

fn Groups.keys_of(self, nodes: [u32]) -> List<K> {
  // The bound equals `@keys.size`, but that call would stop a `must not panic` program's release.
  proved require every node in nodes { node < @forest.roots.size }
  claim identical(result, @state().keys_of(nodes))
  claim if nodes.all_distinct(node => node) { result.all_distinct(key => key) }

  nodes.map(node => copy @keys.key_at(node))
}

// Returns false, and changes nothing, if the key is already here.
pub fn Groups.add(edit self, take key: K, take value: V) -> Bool {
  claim result == not (old @keys).has(key)
  claim if result {
    @state().follows((old self).state(), :added(u32(old @keys.size)))
  } else {
    identical(@state(), (old self).state())
  }

  claim if result {
    identical(@state().keys, (old self).state().keys + [key])
      and @forest.roots == old @forest.roots + [u32(old @keys.size)]
      and identical(@values, old @values + [some(value)])
  }

  if not @keys.put(key) { return false }
  @forest.push()
  @values.push(value)
  @peak_key_count = max(@peak_key_count, @keys.size)
  true
}

// Makes one group, with the value `merged`, from those of two different roots.
pub fn Groups.join(edit self, first: u32, second: u32, take merged: V) -> Change<V> {
  proved require @forest.is_root(first) and @forest.is_root(second) and first != second
  claim @state().follows((old self).state(), result)
  claim result is :joined(link, _, _)
    and (link == Link { child: first, parent: second }
      or link == Link { child: second, parent: first })
    and @forest.roots == relinked(old @forest.roots, link)
    and identical(@values[link.parent], some(merged))

  link = @forest.link(first, second)
  child_value = replace_value(edit @values, link.child, none)
  parent_value = replace_value(edit @values, link.parent, merged)
  :joined(link, child_value, parent_value)
}

pub fn Groups.set_value(edit self, root: u32, take value: V) -> Change<V> {
  proved require @forest.is_root(root)
  claim @state().follows((old self).state(), result)
  claim result is :updated(node, _) and node == root and identical(@values[root], some(value))

  :updated(root, replace_value(edit @values, root, value))
}

// Returns the value that a root had.
fn replace_value<V: Owned>(edit values: List<V?>, root: u32, take value: V?) -> V {
  proved require root < values.size and values[root] is not none

  edit slot = values.get(root) else panic("each node has a place in values")
  replace(edit slot, value) else panic("a root has a value")
}

// Undoes the latest change that hasn't been undone yet.
//
// The natural precondition is `@state().follows(earlier, change)`, but calling `state` there would
// stop the release of a program that says `must not panic`. So it requires just the part about the
// forest, which is enough to rule out a panic, and the claim has the whole as its condition.
pub fn Groups.undo(edit self, take change: Change<V>, earlier: ProofOnly<State<K, V>>) {
  proved require match change {
    :added(_) => @forest.follows_push(earlier.forest)
    :joined(link, _, _) => @forest.follows_link(earlier.forest, link)
    :updated(root, _) => @forest.is_root(root)
  }

  claim if (old self).state().follows(earlier, change) { identical(@state(), earlier) }

  match take change {
    :added(_) => {
      // It's the last key, so removing it moves no other.
      newest = copy @keys.key_at(@keys.size - 1)
      @keys.swap_remove(newest)
      @forest.pop(proof_only(earlier.forest))
      _ = @values.pop()
    }
    :joined(link, child_value, parent_value) => {
      @forest.cut(link, proof_only(earlier.forest))
      @values[link.child] = child_value
      @values[link.parent] = parent_value
    }
    :updated(root, value) => @values[root] = value
  }
}

// Shrinks the hash table if more than half of its keys have gone. A copy of a List leaves out the
// spare room, but a copy of a Set gets the whole table. Waiting for half means that the adds that
// were undone pay for shrinking it, and for growing it again.
pub fn Groups.shrink_if_sparse(edit self) {
  claim identical(@state(), (old self).state())

  if @peak_key_count > max(2 * @keys.size, small_table) {
    @keys.shrink_to_fit()
    @peak_key_count = @keys.size
  }
}

// All that a Groups holds, apart from the layout of its hash table, which a rollback doesn't
// restore.
pub spec data State<K: Key + Copy, V: Owned> { keys: List<K>, forest: Forest, values: List<V?> }

pub spec fn Groups.state(self) -> State<K, V> {
  State { keys: @keys.keys(), forest: @forest, values: @values }
}

pub spec fn State.root(self, key: K) -> u32? { @forest.roots.get(try @keys.find(key)) }

pub spec fn State.has(self, key: K) -> Bool { @root(key) is not none }

pub spec fn State.are_together(self, first: K, second: K) -> Bool {
  @has(first) and @root(first) == @root(second)
}

pub spec fn State.is_with_either(self, key: K, first: K, second: K) -> Bool {
  @are_together(key, first) or @are_together(key, second)
}

pub spec fn State.value(self, key: K) -> V? { try @values.get(try @root(key)) }

pub spec fn State.representative(self, key: K) -> K? { @keys.get(try @root(key)) }

pub spec fn State.group_size(self, key: K) -> Int {
  @keys.count(other => @are_together(key, other))
}

pub spec fn State.members(self, key: K) -> [K] { @keys.filter(other => @are_together(key, other)) }

// Each key's representative in turn, without the repeats.
pub spec fn State.groups(self) -> [K] { @keys_of(without_repeats(@forest.roots)) }

// The same, for the keys of just these nodes.
pub spec fn State.groups_of(self, nodes: [u32]) -> [K] {
  @keys_of(without_repeats(@roots_of(nodes)))
}

pub spec fn State.roots_of(self, nodes: [u32]) -> [u32] { nodes.map(node => @forest.roots[node]) }

// Whether the key's group has the same keys and the same value in both states.
pub spec fn State.agrees_on(self, earlier: State<K, V>, key: K) -> Bool {
  opaque
  identical(@value(key), earlier.value(key)) and every other: K {
    @are_together(key, other) == earlier.are_together(key, other)
  }
}

// Whether this root's group has just the nodes and the value that it had earlier.
pub spec fn State.keeps_group(self, earlier: State<K, V>, root: u32) -> Bool {
  identical(@values.get(root), earlier.values.get(root)) and every node, its_root in @forest.roots {
    (its_root == root) == (earlier.forest.roots.get(node) == root)
  }
}

pub spec fn State.keys_of(self, nodes: [u32]) -> [K] { nodes.map(node => @keys[node]) }

// The most links that it may take to find the key's group, counting the root's link to itself.
pub spec fn State.lookup_limit(self, key: K) -> Int {
  if @has(key) { log2(@group_size(key)) + 1 } else { 0 }
}

// Whether making this change to `earlier` gave this state.
pub spec fn State.follows(self, earlier: State<K, V>, change: Change<V>) -> Bool {
  size = earlier.forest.roots.size
  earlier.keys.size == size
    and earlier.values.size == size
    and (every node, value in earlier.values {
      (value is not none) == earlier.forest.is_root(node)
    })
    and match change {
      :added(node) => @forest.follows_push(earlier.forest)
        and node == size
        and @keys.size == size + 1
        and identical(@keys[..size], earlier.keys)
        and @values.size == size + 1
        and identical(@values[..size], earlier.values)
      :joined(link, child_value, parent_value) => @forest.follows_link(earlier.forest, link)
        and identical(@keys, earlier.keys)
        and identical(earlier.values[link.child], some(child_value))
        and identical(earlier.values[link.parent], some(parent_value))
        and @values.size == size
        and every node, value in earlier.values {
          node == link.child or node == link.parent or identical(@values[node], value)
        }
      :updated(root, replaced) => identical(@forest, earlier.forest)
        and identical(@keys, earlier.keys)
        and earlier.forest.is_root(root)
        and identical(earlier.values[root], some(replaced))
        and @values.size == size
        and every node, value in earlier.values { node == root or identical(@values[node], value) }
    }
}

proof fn representatives_are_roots<K: Key + Copy, V: Owned>(groups: Groups<K, V>) {
  claim every node, key in groups.state().keys {
    (groups.state().representative(key) == key) == (groups.forest.roots[node] == node)
  }
}

proof fn trees_are_groups<K: Key + Copy, V: Owned>(groups: Groups<K, V>, key: K) {
  claim if groups.state().root(key) is some(root) {
    groups.state().group_size(key) == groups.forest.roots.count_of(root)
  }

  prove every node, other in groups.state().keys {
    groups.state().root(other) == groups.forest.roots[node]
  }
}

// A tree's nodes below `end` give its group's keys among the first `end`.
proof fn tree_has_members<K: Key + Copy, V: Owned>(
  state: State<K, V>,
  root: u32,
  nodes: [u32],
  end: Int,
) {
  require 0 <= end <= state.keys.size, state.keys.size == state.forest.roots.size
  require every node, key in state.keys { state.root(key) == state.forest.roots[node] }
  require lists_tree(nodes, state.forest.roots[..end], root)
  claim identical(state.keys_of(nodes), state.keys[..end].filter(key => state.root(key) == root))

  if end > 0 {
    if state.forest.roots[end - 1] == root {
      prove nodes.size > 0 and nodes[nodes.size - 1] == end - 1
      tree_has_members(state, root, nodes[..nodes.size - 1], end - 1)
    } else {
      tree_has_members(state, root, nodes, end - 1)
    }
  }
}

pub proof fn kept_group_agrees<K: Key + Copy, V: Owned>(
  now: State<K, V>,
  earlier: State<K, V>,
  key: K,
) {
  require earlier.keys.size <= now.keys.size, now.keys.size == now.forest.roots.size
  require earlier.keys.size == earlier.forest.roots.size
  require every node, other in earlier.keys { identical(now.keys[node], other) }
  require now.root(key) is some(root) and now.keeps_group(earlier, root)
  claim now.agrees_on(earlier, key)

  prove every other: K {
    earlier.keys.find(other)
      == if now.keys.find(other) is some(node) and node < earlier.keys.size {
        some(node)
      } else {
        none
      }
  }
}
