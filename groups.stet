// The keys, their groups and each group's value, as they are at one moment.

import ./forest { Forest }

// A key's position in `keys` is its node in `forest` and its index in `values`. A group is known by
// its root node, and only a root has a value.
pub type Groups<K: Key + Copy, V: Owned> {
  pub readonly keys: Set<K>,
  pub readonly forest: Forest,
  values: List<V?>,
}

pub fn Groups.new() -> Groups<K, V> { Groups { keys: Set(), forest: Forest.new(), values: [] } }

pub fn Groups.root(self, key: read K) -> u32? { @forest.root(u32(try @keys.position(key))) }

pub fn Groups.value(self, root: u32) -> read V { @values[root] else panic("a root has a value") }

// Returns false, and changes nothing, if the key is already here.
pub fn Groups.add(edit self, key: read K, take value: V) -> Bool {
  from key

  if not @keys.add(key) { return false }
  @forest.push()
  @values.push(value)
  true
}

// Makes one group, with the value `merged`, from those of two different roots.
pub fn Groups.join(edit self, first: u32, second: u32, take merged: V) {
  link = @forest.link(first, second)
  @values[link.child] = none
  @values[link.parent] = merged
}
