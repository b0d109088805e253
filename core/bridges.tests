import ./ends { Ends }

// The plain version: it sweeps the edges until no more nodes are reached.
fn reachable(edges: [Ends], start: u32) -> Set<u32> {
  var reached = Set.of([start])
  while edges.first_where(((a, b)) => reached.has(a) != reached.has(b)) is some((a, b)) {
    reached.add(a)
    reached.add(b)
  }

  reached
}

test "each graph of five nodes has just its bridges listed, once each, with their sizes" {
  var layers = Layers.new(5), edges = List<Ends>()
  for b in 0..5 {
    for a in 0..b {
      if each(false, true) { edges.push((u32(a), u32(b))) }
    }
  }

  for (a, b) in edges { _ = layers.add_edge(a, b) }
  bridges = Bridges.new(layers, proof_only(SpecSet.of(edges)))
  for (a, b) in edges {
    others = edges.filter(edge => edge != (a, b))
    (side_a, side_b) = (reachable(others, a), reachable(others, b))
    match (bridges.size_beyond(b, a), bridges.size_beyond(a, b)) {
      (none, none) => expect side_a.has(b)
      (some(size), none) => expect not side_a.has(b) and size == side_a.size
      (none, some(size)) => expect not side_a.has(b) and size == side_b.size
      else => panic("a bridge is listed once")
    }
  }
}

test "a spare that has been raised is still a way around" {
  var layers = Layers.new(8, patience: 0)
  edges: List<Ends> = [(0, 1), (1, 2), (0, 2), (3, 4), (4, 5), (5, 6), (3, 6), (6, 7)]
  for (a, b) in edges { _ = layers.add_edge(a, b) }
  _ = layers.add_edge(2, 3)
  _ = layers.remove_edge(2, 3, layers.find_edge(2, 3) else panic("the edge is there"))

  expect layers.find_edge(2, 0)?.level == 1
  bridges = Bridges.new(layers, proof_only(SpecSet.of(edges)))
  expect bridges.sizes.size == 1 and bridges.size_beyond(6, 7) == 1
}
