// Trees of numbered nodes, one tree for each group. Nodes are numbered from 0 as they're added.
//
// Paths are never compressed. That keeps a lookup from writing, so a link is the only change to a
// tree, and cutting that one link undoes it.

// A root is its own parent. `size` counts the node and all that are below it. A Set holds fewer
// than 2^32 keys, so both numbers fit.
type Node { parent: u32, size: u32 }

pub type Forest { nodes: List<Node>, pub readonly tree_count: Size }

// Says which of two roots a link put below the other.
pub data Link { child: u32, parent: u32 }

pub fn Forest.new() -> Forest { Forest { nodes: [], tree_count: 0 } }

pub fn Forest.root(self, node: u32) -> u32 {
  var at = node
  while @nodes[at].parent != at { at = @nodes[at].parent }
  at
}

pub fn Forest.tree_size(self, root: u32) -> Size { @nodes[root].size }

// Adds a node in a tree of its own.
pub fn Forest.push(edit self) {
  @nodes.push(Node { parent: u32(@nodes.size), size: 1 })
  @tree_count += 1
}

// Undoes the latest change, which was a push.
pub fn Forest.pop(edit self) {
  @nodes.pop()
  @tree_count -= 1
}

// Joins the trees of two different roots. The smaller goes below, so a node only gets deeper when
// its tree at least doubles.
pub fn Forest.link(edit self, first: u32, second: u32) -> Link {
  link = if @nodes[first].size < @nodes[second].size {
    Link { child: first, parent: second }
  } else {
    Link { child: second, parent: first }
  }

  @nodes[link.child].parent = link.parent
  @nodes[link.parent].size += @nodes[link.child].size
  @tree_count -= 1
  link
}

// Undoes the latest change, which was this link.
pub fn Forest.cut(edit self, link: Link) {
  @nodes[link.child].parent = link.child
  @nodes[link.parent].size -= @nodes[link.child].size
  @tree_count += 1
}
