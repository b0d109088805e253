// The plain version: it sweeps the edges until no more nodes are reached.
fn reachable(edges: [Ends], start: u32) -> Set<u32> {
  var reached = Set.of([start])
  while edges.first_where(((a, b)) => reached.has(a) != reached.has(b)) is some((a, b)) {
    reached.add(a)
    reached.add(b)
  }

  reached
}

test "each graph of five nodes has just its bridges listed, once each, with their sizes" {
  var layers = Layers.new(5), edges = List<Ends>()
  for a in 0..5 {
    for b in 0..a {
      if each(false, true) { edges.push((u32(a), u32(b))) }
    }
  }

  for (a, b) in edges { _ = layers.add_edge(a, b) }
  bridges = Bridges.new(layers)
  for (a, b) in edges {
    others = edges.filter(edge => edge != (a, b))
    (side_a, side_b) = (reachable(others, a), reachable(others, b))
    match (bridges.size_beyond(b, a), bridges.size_beyond(a, b)) {
      (none, none) => expect side_a.has(b)
      (some(size), none) => expect not side_a.has(b) and size == side_a.size
      (none, some(size)) => expect not side_a.has(b) and size == side_b.size
      else => panic("a bridge is listed once")
    }
  }
}

test "a spare that has been raised is still a way around" {
  var layers = Layers.new(8, patience: 0)
  edges: List<Ends> = [(0, 1), (1, 2), (2, 0), (3, 4), (4, 5), (5, 6), (6, 3), (6, 7), (2, 3)]
  for (a, b) in edges { _ = layers.add_edge(a, b) }
  _ = layers.remove_edge(2, 3, layers.find_edge(2, 3) else panic("the edge is there"))

  expect layers.find_edge(2, 0)?.level == 1
  expect Bridges.new(layers).sizes == Map.of_pairs([((u32(6), u32(7)), u32(1))])
}
