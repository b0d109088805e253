// The terms of the claims about a graph's nodes, edges, pieces and paths.

part of connectivity

spec fn Graph.has(self, node: Int) -> Bool {
  0 <= node < @numbers_used() and not @departed.has(node)
}

// The first of two numbers that isn't a node.
spec fn Graph.missing_end(self, a: Int, b: Int) -> Int? {
  if not @has(a) { a } else if not @has(b) { b } else { none }
}

// The identifiers below this have been given out, and no others.
spec fn Graph.ids_used(self) -> Int { @register().ids_used }

// Whether the tested claims in core/ have held on every call so far. See
// core/terms/forest.stet.
spec fn Graph.is_trusted(self) -> Bool { @layers.is_trusted() }

spec fn Graph.numbers(self) -> [Int] { range_list(0, @numbers_used()) }

// The identifier that `piece_of` gives a node, or -1 if it isn't there.
spec fn Graph.id_of(self, node: Int) -> Int {
  if @has(node) { @layers.spanning().id(u32(node)) } else { -1 }
}

spec fn Graph.has_ends_in(self, a: Int, b: Int, one: Piece, other: Piece) -> Bool {
  is_pair(@id_of(a), @id_of(b), Int(one.id), Int(other.id))
}

// All of one piece's nodes are now in another, and no other node has moved.
spec fn Graph.has_moved(self, from: Piece, to: Piece, before: Graph) -> Bool {
  every node in 0..before.numbers_used() {
    @id_of(node) == if before.id_of(node) == Int(from.id) { Int(to.id) } else { before.id_of(node) }
  }
}

spec fn Graph.has_moved_none(self, before: Graph) -> Bool {
  every node in 0..before.numbers_used() { @id_of(node) == before.id_of(node) }
}

spec data Route { nodes: List<Int> }

spec fn Route.goes(self, from: Int, to: Int) -> Bool {
  @nodes.first() == from and @nodes.last() == to
}

spec fn Graph.is_route(self, route: Route) -> Bool {
  route.nodes.size >= 1
    and every i in 1..route.nodes.size { @multiplicity(route.nodes[i - 1], route.nodes[i]) > 0 }
}

spec fn Graph.has_path(self, a: Int, b: Int) -> Bool {
  opaque

  any route: Route { @is_route(route) and route.goes(a, b) }
}

// The number of edges between two nodes.
spec fn Graph.multiplicity(self, a: Int, b: Int) -> Int {
  if @has(a) and @has(b) { @edges.count_of((u32(min(a, b)), u32(max(a, b)))) } else { 0 }
}

spec fn Graph.has_same_nodes(self, before: Graph) -> Bool {
  @numbers_used() == before.numbers_used() and identical(@departed, before.departed)
}

// One pair's count and the total have changed by this much, and no other pair's has changed.
spec fn Graph.has_changed_by(self, change: Int, a: Int, b: Int, before: Graph) -> Bool {
  @has_same_nodes(before) and @edge_count == before.edge_count + change and every c: Int, d: Int {
    @multiplicity(c, d) == before.multiplicity(c, d) + if is_pair(c, d, a, b) { change } else { 0 }
  }
}

spec fn without_one(edges: [SortedEnds], pair: SortedEnds) -> List<SortedEnds> {
  claim every other: SortedEnds {
    result.count_of(other) == max(edges.count_of(other) - Int(other == pair), 0)
  }

  claim result.size == edges.size - Int(edges.count_of(pair) > 0)

  if edges.find(pair) is some(at) { edges.without(at) } else { edges }
}
