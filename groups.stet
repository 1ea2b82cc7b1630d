// The keys, their groups and each group's value, as they are at one moment.

import ./forest { Forest, Link }

// A key's position in `keys` is its node in `forest` and its index in `values`. A group is known by
// its root node, and only a root has a value.
pub type Groups<K: Key + Copy, V: Owned> {
  pub readonly keys: Set<K>,
  pub readonly forest: Forest,
  values: List<V?>,
}

// What it takes to undo a change. A join keeps the two values that it replaced, so that no merge
// has to be inverted.
pub type Change<V: Owned> = added | joined(Link, V, V)

pub fn Groups.new() -> Groups<K, V> { Groups { keys: Set(), forest: Forest.new(), values: [] } }

pub fn Groups.root(self, key: K) -> u32? { @forest.root(u32(try @keys.position(key))) }

pub fn Groups.value(self, root: u32) -> read V { @values[root] else panic("a root has a value") }

// Returns false, and changes nothing, if the key is already here.
pub fn Groups.add(edit self, take key: K, take value: V) -> Bool {
  if not @keys.put(key) { return false }
  @forest.push()
  @values.push(value)
  true
}

// Makes one group, with the value `merged`, from those of two different roots.
pub fn Groups.join(edit self, first: u32, second: u32, take merged: V) -> Change<V> {
  link = @forest.link(first, second)
  child_value = @values[link.child].take() else panic("a root has a value")
  parent_value = replace(edit @values[link.parent], merged) else panic("a root has a value")
  :joined(link, child_value, parent_value)
}

// Undoes the latest change that hasn't been undone yet.
pub fn Groups.undo(edit self, take change: Change<V>) {
  match take change {
    :added => {
      // It's the last key, so removing it moves no other.
      newest = copy @keys.key_at(@keys.size - 1)
      @keys.swap_remove(newest)
      @forest.pop()
      _ = @values.pop()
    }
    :joined(link, child_value, parent_value) => {
      @forest.cut(link)
      @values[link.child] = child_value
      @values[link.parent] = parent_value
    }
  }
}
