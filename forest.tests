fn forest_of(count: Size) -> Forest {
  var forest = Forest.new()
  for _ in 0..count { forest.push() }
  forest
}

fn Forest.height(self) -> Int {
  var height = 0
  for node in 0..@nodes.size {
    var at = node, links = 0
    while @nodes[at].parent() != at {
      at = @nodes[at].parent()
      links += 1
    }

    height = max(height, links)
  }

  height
}

test "a chain of links leaves a flat tree, whichever root is named first" {
  is_big_tree_first = each(true, false)
  var forest = forest_of(100)
  for node in 1..100 {
    (big, small) = (forest.root(0), u32(node))
    _ = if is_big_tree_first { forest.link(big, small) } else { forest.link(small, big) }
  }

  expect forest.height() == 1
  expect forest.tree_size(forest.root(99)) == 100 and forest.tree_count == 1
}

test "linking equal trees, which is the worst case, gives 1024 nodes a height of 10" {
  var forest = forest_of(1024)
  for level in 0..10 {
    half = 1 << level
    for pair in 0..512 / half {
      start = pair * 2 * half
      _ = forest.link(forest.root(u32(start)), forest.root(u32(start + half)))
    }
  }

  expect forest.height() == 10 and forest.tree_count == 1
}

test "undoing links and a push, newest first, gives the earlier forest" {
  var forest = forest_of(3)
  _ = forest.link(0, 1)
  before = copy forest

  forest.push()
  pushed = copy forest
  older = forest.link(2, 3)
  linked = copy forest
  newer = forest.link(forest.root(3), forest.root(1))
  expect forest.root(0) == forest.root(3)

  forest.cut(newer, proof_only(linked))
  forest.cut(older, proof_only(pushed))
  forest.pop(proof_only(before))
  expect forest.nodes == before.nodes and forest.tree_count == before.tree_count
  expect forest.next == before.next
}
