import random

data Linked { a: u32, b: u32, arcs: Arcs }

fn nodes_with(forest: Forest, node: u32) -> List<u32> {
  tree = forest.tree_of(node)
  List.filled_by(forest.size(tree), rank => forest.nth_node(tree, rank)).sorted()
}

// The plain version: it sweeps the edges until no more nodes are reached.
fn reachable(edges: [Linked], start: u32) -> List<u32> {
  var reached = Set.of([start])
  while edges.first_where(edge => reached.has(edge.a) != reached.has(edge.b)) is some(edge) {
    reached.add(edge.a)
    reached.add(edge.b)
  }

  reached.keys().sorted()
}

test "after any links and cuts, a tree has just the nodes that its edges reach" (seed: u32) {
  var forest = Forest.new(), edges = List<Linked>(), rng = random.new(seed)
  for node in 0..24 { forest.include(u32(node)) }
  for _ in 0..100 {
    var a = u32(rng.below(24)), b = u32(rng.below(24))
    if forest.tree_of(a) != forest.tree_of(b) {
      edges.push(Linked { a, b, arcs: forest.link(a, b, 0, is_top: false) })
    } else if not edges.is_empty() and rng.chance(0.5) {
      edge = edges.swap_remove(rng.below(edges.size))
      forest.cut(edge.arcs)
      (a, b) = (edge.a, edge.b)
    }

    for node in [a, b] { expect nodes_with(forest, node) == reachable(edges, node) }
  }
}

test "top edges and nodes with spares stay with their own side of a cut" {
  var forest = Forest.new()
  top = forest.link(0, 1, 10, is_top: true)
  middle = forest.link(1, 2, 11, is_top: false)
  _ = forest.link(2, 3, 12, is_top: false)
  forest.set_has_spares(3, true)
  forest.cut(middle)

  (left, right) = (forest.tree_of(0), forest.tree_of(2))
  expect forest.top_edge(left) == 10 and forest.top_edge(right) is none
  expect forest.count_nodes_with_spares(left) == 0 and forest.count_nodes_with_spares(right) == 1
  expect forest.nth_node_with_spares(right, 0) == 3

  forest.clear_top(top)
  expect forest.top_edge(left) is none
}

test "including a node again leaves it in its tree" {
  var forest = Forest.new()
  _ = forest.link(5, 2, 0, is_top: false)
  forest.include(2)
  expect nodes_with(forest, 2) == [2, 5]
}
