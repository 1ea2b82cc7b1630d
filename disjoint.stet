// Disjoint sets (union-find) that keep a merged value for each group.

pub module

import ./groups { Groups }

pub type DisjointSets<K: Key + Copy, V: Owned> { groups: Groups<K, V> }

pub data DuplicateKey {}

DuplicateKey is Shown {
  fn text(self) -> Text { "the key has already been added" }
}

// Says which of a union's keys hasn't been added. If neither has, it's the first.
pub type UnknownKey = first | second

UnknownKey is Shown {
  fn text(self) -> Text { "the union's {@name} key hasn't been added" }
}

pub fn DisjointSets.new() -> DisjointSets<K, V> { DisjointSets { groups: Groups.new() } }

// Adds a key in a group of its own.
pub fn DisjointSets.add(edit self, key: read K, take value: V) fails DuplicateKey {
  from key

  if not @groups.add(key, value) { fail DuplicateKey {} }
}

// Joins the groups of two keys, and returns true. `merge` gets the value of the first key's group
// and then that of the second's, and returns the joined group's. It can refuse the union by
// failing, and then nothing changes.
//
// If the keys are already together, this returns false and doesn't call `merge`.
pub fn DisjointSets.union<K, V, E>(
  edit self,
  first: read K,
  second: read K,
  merge: fn(V, V) -> V fails E,
) -> ignorable Bool fails UnknownKey | E {
  first_root = @groups.root(first) else fail UnknownKey.first
  second_root = @groups.root(second) else fail UnknownKey.second
  if first_root == second_root { return false }

  merged = merge(@groups.value(first_root), @groups.value(second_root))
  @groups.join(first_root, second_root, merged)
  true
}

pub fn DisjointSets.has(self, key: read K) -> Bool { @groups.keys.has(key) }

// A key that hasn't been added is in no group, so it isn't together with any key, even itself.
pub fn DisjointSets.are_together(self, first: read K, second: read K) -> Bool {
  @groups.root(first) is some(root) and @groups.root(second) == root
}

// Returns the number of keys in the key's group.
pub fn DisjointSets.group_size(self, key: read K) -> Size? {
  @groups.forest.tree_size(try @groups.root(key))
}

// Returns the value of the key's group, without copying it.
pub fn DisjointSets.value(self, key: read K) -> read V? {
  from self

  @groups.value(try @groups.root(key))
}

// Returns the key that stands for this key's group. It's the same for all of the group's keys,
// until the group changes.
pub fn DisjointSets.representative(self, key: read K) -> read K? {
  from self

  @groups.keys.key_at(try @groups.root(key))
}

pub fn DisjointSets.key_count(self) -> Size { @groups.keys.size }

pub fn DisjointSets.group_count(self) -> Size { @groups.forest.tree_count }
