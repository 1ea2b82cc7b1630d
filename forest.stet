// Trees of numbered nodes, one tree for each group. Nodes are numbered from 0 as they're added.
//
// Paths are never compressed. That keeps a lookup from writing, so a link is the only change to a
// tree, and cutting that one link undoes it.

import ./node { Node }

pub type Forest {
  nodes: List<Node>,
  // Each tree's nodes also form a ring, so that they can be listed. This has the node that comes
  // after each. It's kept out of `nodes`, so that a lookup has less memory to read.
  next: List<u32>,
  pub readonly tree_count: Size,
  // The root of each node's tree.
  pub readonly roots: ProofOnly<List<u32>>,
  // How many steps around its ring it takes to get from each node to its root.
  distances: ProofOnly<List<Int>>,
}
  claim @roots.size == @nodes.size and @nodes.size < 1 << 32
  claim every i, node in @nodes {
    node.parent() < @nodes.size and @roots[node.parent()] == @roots[i] and node.size >= 1
  }
  claim every root in @roots { root < @nodes.size and @nodes[root].parent() == root }
  // Sizes at least double on the way to a root.
  claim every i, node in @nodes {
    if node.parent() == i { @roots[i] == i } else { 2 * node.size <= @nodes[node.parent()].size }
  }
  claim every i, node in @nodes { node.size <= @nodes[@roots[i]].size }
  claim every i, node in @nodes {
    if node.parent() == i { node.size == @roots.count_of(u32(i)) }
  }
  claim @tree_count == count_roots(@roots)
  claim @next.size == @nodes.size and are_rings(@next, @roots, @distances)

// Says which of two roots a link put below the other.
pub data Link { child: u32, parent: u32 }

pub fn Forest.new() -> Forest {
  claim result.roots.size == 0

  Forest { nodes: [], next: [], tree_count: 0, roots: proof_only([]), distances: proof_only([]) }
}

pub fn Forest.root(self, node: u32) -> u32 {
  proved require node < @roots.size
  claim result == @roots[node] and @is_root(result)
  claim terminates

  // It follows at most log2(the tree's size) links, and one more read finds that it's at the root.
  claim Node.parent.calls.size <= log2(@roots.count_of(@roots[node])) + 1

  var at = node, parent = @nodes[node].parent()
  while parent != at {
    invariant Node.parent.calls.size <= log2(@nodes[at].size) + 1
    invariant at < @nodes.size and parent == @nodes[at].parent() and @roots[at] == @roots[node]
    decreases (1 << 32) - @nodes[at].size

    at = parent
    parent = @nodes[at].parent()
  }

  at
}

pub fn Forest.tree_size(self, root: u32) -> Size {
  proved require @is_root(root)
  claim result == @roots.count_of(root)

  @nodes[root].size
}

// Returns the nodes of a tree, in ascending order.
pub fn Forest.tree_nodes(self, root: u32) -> List<u32> {
  proved require @is_root(root)
  claim lists_tree(result, @roots, root)
  claim terminates

  var found: List<u32> = [root], at = @next[root]
  while at != root {
    // It has found the root, and just those nodes that are farther from it than this one.
    invariant at < @roots.size and @roots[at] == root and found.all_distinct(node => node)
    invariant every node in found {
      node < @roots.size
        and @roots[node] == root
        and (node == root or @distances[node] > @distances[at])
    }

    invariant every node, its_root in @roots {
      if its_root == root and (node == root or @distances[node] > @distances[at]) {
        found.has(u32(node))
      }
    }

    decreases @distances[at]

    found.push(at)
    at = @next[at]
  }

  found.sort()
  found
}

// Returns each tree's root, in the order of the trees' first nodes.
pub fn Forest.all_roots(self) -> List<u32> {
  claim result == without_repeats(@roots)
  claim Node.parent.calls.size <= @roots.size * (log2(@roots.size) + 1)

  var found = List<u32>(), is_found = List.filled(@nodes.size, false)
  for node in 0..@nodes.size {
    // These are the roots of the nodes so far.
    invariant found == without_repeats(@roots[..node])
    invariant Node.parent.calls.size <= node * (log2(@roots.size) + 1)

    root = @root(u32(node))
    if not is_found[root] {
      is_found[root] = true
      found.push(root)
    }
  }

  found
}

// Adds a node in a tree of its own.
pub fn Forest.push(edit self) {
  proved require @roots.size + 1 < 1 << 32
  claim @roots == old @roots + [u32(old @roots.size)]
  claim @follows_push(old self)

  node = u32(@nodes.size)
  @nodes.push(Node.alone(node))
  @next.push(node)
  @tree_count += 1
  @roots = proof_only(@roots + [node])
  @distances = proof_only(@distances + [0])
}

// Undoes the latest change, which was a push.
pub fn Forest.pop(edit self, earlier: ProofOnly<Forest>) {
  proved require @follows_push(earlier)
  claim identical(self, earlier)

  @nodes.pop()
  @next.pop()
  @tree_count -= 1
  @roots = proof_only(earlier.roots)
  @distances = proof_only(earlier.distances)
}

// Joins the trees of two different roots. The smaller goes below, so a node only gets deeper when
// its tree at least doubles.
pub fn Forest.link(edit self, first: u32, second: u32) -> Link {
  proved require @is_root(first) and @is_root(second) and first != second
  claim result == Link { child: first, parent: second }
    or result == Link { child: second, parent: first }
  claim @roots == relinked(old @roots, result)
  claim @follows_link(old self, result)

  link = if @nodes[first].size < @nodes[second].size {
    Link { child: first, parent: second }
  } else {
    Link { child: second, parent: first }
  }

  proof link_moves_counts(@roots, link)
  proof link_takes_a_root(@roots, link, @roots.size)
  proof link_keeps_rings(@next, @roots, @distances, link)
  @nodes[link.child].set_parent(link.parent)
  @nodes[link.parent].size += @nodes[link.child].size
  @next.swap(link.child, link.parent)  // This makes one ring of the two.
  @tree_count -= 1
  @distances = proof_only(linked_distances(@distances, @roots, link))
  @roots = proof_only(relinked(@roots, link))
  link
}

// Undoes the latest change, which was this link.
pub fn Forest.cut(edit self, link: Link, earlier: ProofOnly<Forest>) {
  proved require @follows_link(earlier, link)
  claim identical(self, earlier)

  @nodes[link.child].set_parent(link.child)
  @nodes[link.parent].size -= @nodes[link.child].size
  @next.swap(link.child, link.parent)
  @tree_count += 1
  @roots = proof_only(earlier.roots)
  @distances = proof_only(earlier.distances)
}

pub spec fn Forest.is_root(self, node: Int) -> Bool {
  0 <= node < @roots.size and @roots[node] == node
}

pub spec fn count_roots(roots: [u32]) -> Int {
  range_list(0, roots.size).count(node => roots[node] == node)
}

// Each node's root after a link.
pub spec fn relinked(roots: [u32], link: Link) -> [u32] {
  roots.map(root => if root == link.child { link.parent } else { root })
}

// Whether each tree is one ring. From the root, it goes to the farthest node, and then comes back a
// step at a time.
spec fn are_rings(next: [u32], roots: [u32], distances: [Int]) -> Bool {
  opaque
  next.size == roots.size
    and distances.size == roots.size
    and (every node, root in roots {
      0 <= distances[node] < roots.count_of(root) and (distances[node] == 0) == (node == root)
    })
    and (every node, after in next {
      after < roots.size
        and roots[after] == roots[node]
        and distances[after] + 1
          == if node == roots[node] { roots.count_of(roots[node]) } else { distances[node] }
    })
    and every a in 0..roots.size {
      every b in 0..a { roots[a] != roots[b] or distances[a] != distances[b] }
    }
}

spec fn linked_rings(next: [u32], link: Link) -> [u32] {
  next.with_item_at(link.child, next[link.parent]).with_item_at(link.parent, next[link.child])
}

// After a link, the child's nodes have to pass all of the parent's to reach the root.
spec fn linked_distances(distances: [Int], roots: [u32], link: Link) -> [Int] {
  range_list(0, roots.size).map(
    node => distances[node]
      + (if roots[node] == link.child { roots.count_of(link.parent) } else { 0 })
  )
}

// Whether these are just the nodes of that root's tree, in ascending order.
pub spec fn lists_tree(nodes: [u32], roots: [u32], root: u32) -> Bool {
  nodes.strictly_sorted((a, b) => a < b)
    and (every node in nodes { node < roots.size and roots[node] == root })
    and every node, its_root in roots {
      its_root != root or any listed in nodes { listed == node }
    }
}

// Keeps each node only where it first comes up.
pub spec fn without_repeats(nodes: [u32]) -> [u32] {
  claim every node in result { nodes.has(node) }
  claim every node in nodes { result.has(node) }
  claim result.all_distinct(node => node)

  last = nodes.last() else return []
  earlier = without_repeats(nodes[..nodes.size - 1])
  if earlier.has(last) { earlier } else { earlier + [last] }
}

// The base 2 logarithm, rounded down.
pub spec fn log2(n: Int) -> Int {
  claim result >= 0

  if n <= 1 { 0 } else { 1 + log2(n / 2) }
}

pub spec fn Forest.follows_push(self, earlier: Forest) -> Bool {
  @nodes.size == earlier.nodes.size + 1
    and @nodes[..earlier.nodes.size] == earlier.nodes
    and @next[..earlier.nodes.size] == earlier.next
    and @roots == earlier.roots + [u32(earlier.nodes.size)]
    and @tree_count == earlier.tree_count + 1
}

// Preconditions use this, so it says `above`. Calling `parent` here would stop the release of a
// program that says `must not panic` (see groups.stet).
pub spec fn Forest.follows_link(self, earlier: Forest, link: Link) -> Bool {
  earlier.is_root(link.child)
    and earlier.is_root(link.parent)
    and link.child != link.parent
    and @tree_count == earlier.tree_count - 1
    and @nodes.size == earlier.nodes.size
    and @next == linked_rings(earlier.next, link)
    and @roots == relinked(earlier.roots, link)
    and every i, was in earlier.nodes {
      @nodes[i].above() == (if i == link.child { link.parent } else { was.above() })
        and @nodes[i].size
          == was.size + (if i == link.parent { earlier.nodes[link.child].size } else { 0 })
    }
}

proof fn log2_grows(small: Int, large: Int) {
  about log2(small), log2(large)
  claim if small <= large { log2(small) <= log2(large) }

  if 1 < small <= large { log2_grows(small / 2, large / 2) }
}

proof fn link_moves_counts(roots: [u32], link: Link) {
  require link.child != link.parent
  claim relinked(roots, link).count_of(link.parent)
    == roots.count_of(link.parent) + roots.count_of(link.child)
  claim every root: u32 {
    if root != link.parent and root != link.child {
      relinked(roots, link).count_of(root) == roots.count_of(root)
    }
  }
}

proof fn link_takes_a_root(roots: [u32], link: Link, end: Int) {
  require 0 <= end <= roots.size, link.child != link.parent
  require link.child < roots.size and roots[link.child] == link.child
  require link.parent < roots.size and roots[link.parent] == link.parent
  claim range_list(0, end).count(node => relinked(roots, link)[node] == node)
    == range_list(0, end).count(node => roots[node] == node)
      - (if link.child < end { 1 } else { 0 })

  if end > 0 { link_takes_a_root(roots, link, end - 1) }
}

proof fn link_keeps_rings(next: [u32], roots: [u32], distances: [Int], link: Link) {
  require are_rings(next, roots, distances), link.child != link.parent
  require link.child < roots.size and roots[link.child] == link.child
  require link.parent < roots.size and roots[link.parent] == link.parent
  claim are_rings(
    linked_rings(next, link),
    relinked(roots, link),
    linked_distances(distances, roots, link),
  )

  link_moves_counts(roots, link)
}
