import random

fn lone_nodes(count: Size, patience: Size = default_patience) -> Layers {
  var layers = Layers.new(patience)
  for node in 0..count { layers.add_node(u32(node)) }
  layers
}

fn Layers.add(edit self, a: Int, b: Int) -> EdgeId { @add_edge(u32(a), u32(b)).0 }

fn Layers.add_clique(edit self, first: Int, size: Size) -> List<EdgeId> {
  var added = List<EdgeId>()
  for a in first..first + size {
    for b in first..a { added.push(@add(a, b)) }
  }

  added
}

fn Layers.spares_at(self, level: Int, node: u32) -> List<EdgeId> {
  var spares = List<EdgeId>(), next = @layers[level].first_spares.get(node) else return []
  while next is some(spare) {
    neighbors = @edges[spare].neighbors_at(node)
    expect neighbors.previous == spares.last()
    spares.push(spare)
    next = neighbors.next
  }

  spares
}

// Expects what the top of layers.stet says, and that each edge is where its level says.
fn Layers.expect_sound(self, node_count: Size, live: [EdgeId]) {
  for edge in live {
    [a, b] = edge.ends
    level = Int(edge.level)
    for below in 0..=level {
      forest = @layers[below].forest
      expect forest.tree_of(a) == forest.tree_of(b)
      expect forest.size(forest.tree_of(a)) << below <= node_count
    }

    is_spare = edge.arcs.is_empty()
    expect is_spare or edge.arcs.size == level + 1
    expect @spares_at(level, a).has(edge) == is_spare and @spares_at(level, b).has(edge) == is_spare
  }

  var listed = 0
  for level in 0..@layers.size {
    for node in 0..node_count { listed += @spares_at(level, u32(node)).size }
  }

  expect listed == 2 * live.count(edge => edge.arcs.is_empty())
}

test "a ring survives the loss of one edge, but not of two" {
  var layers = lone_nodes(4, patience: each(0, default_patience))
  ring = [layers.add(0, 1), layers.add(1, 2), layers.add(2, 3), layers.add(3, 0)]
  expect layers.remove_edge(ring[1]) is :replaced(_)
  expect layers.spanning().tree_of(1) == layers.spanning().tree_of(2)
  expect layers.remove_edge(ring[3]) is :split(_)
  expect layers.spanning().tree_of(1) != layers.spanning().tree_of(2)
}

test "a hunt that finds nothing raises the smaller side, so the next has nothing to look at" {
  var layers = lone_nodes(50, patience: 2)
  small = layers.add_clique(0, 20)
  large = layers.add_clique(20, 30)
  (a, b) = each((0, 20), (20, 0))
  for _ in 0..3 {
    expect layers.remove_edge(layers.add(a, b)) is :split(_)
    expect small.all(edge => layers.edges[edge].level == 1)
    expect large.all(edge => layers.edges[edge].level == 0)
  }
}

test "a hunt that ends within its patience raises nothing" {
  var layers = lone_nodes(12)
  edges = layers.add_clique(0, 5) + layers.add_clique(5, 7)
  bridges = [layers.add(0, 5), layers.add(4, 6)]
  expect layers.remove_edge(bridges[0]) is :replaced(_)
  expect layers.remove_edge(bridges[1]) is :split(_)
  expect edges.all(edge => layers.edges[edge].level == 0)
}

test "hunts that keep finding nothing spend the allowance, and then raise the smaller side" {
  var layers = lone_nodes(50)
  small = layers.add_clique(0, 20)
  _ = layers.add_clique(20, 30)
  for hunt in 1..=20 {
    expect layers.remove_edge(layers.add(0, 20)) is :split(_)
    if hunt <= 5 { expect small.all(edge => layers.edges[edge].level == 0) }
  }

  expect small.all(edge => layers.edges[edge].level == 1)
}

test "the layers stay sound as edges come and go" (seed: u32) {
  var layers = lone_nodes(32, patience: each(0, 3)), live = List<EdgeId>(), rng = random.new(seed)
  for step in 0..300 {
    if live.size < 70 - step / 5 {
      // Most edges are short, which makes clusters within clusters, and so fills several layers.
      a = rng.below(32)
      live.push(layers.add(a, a ^ (1 + rng.below((2 << rng.below(5)) - 1))))
    } else {
      _ = layers.remove_edge(live.swap_remove(rng.below(live.size)))
    }

    if step % 10 == 0 { layers.expect_sound(32, live) }
  }
}
