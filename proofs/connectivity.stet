// Lemmas that tie the layers' trees to paths through the graph's edges.

part of connectivity

proof fn pieces_follow_paths(graph: Graph, a: Int) {
  require graph.is_trusted() and graph.has(a)
  claim every b in 0..graph.numbers_used() {
    graph.has_path(a, b) == (graph.id_of(a) == graph.id_of(b))
  }

  prove every route: Route {
    if graph.is_route(route) {
      graph.id_of(route.nodes[0]) == graph.id_of(route.nodes[route.nodes.size - 1])
    }
  } by {
    route_stays_in_piece(graph, route, route.nodes.size - 1)
  }

  reached = nodes_where(node => graph.has_path(a, node))
  prove graph.has_path(a, a) by { route_is_path(graph, Route { nodes: [a] }) }
  prove every c: u32, d: u32 {
    if graph.multiplicity(c, d) > 0 { reached.has(c) == reached.has(d) }
  } by {
    // A path that reaches either end goes on to the other.
    path_goes_on(graph, a, c, d)
    path_goes_on(graph, a, d, c)
  }

  closed_set_has_whole_pieces(graph, reached)
}

// A set that no edge leaves has all of each piece, or none of it.
proof fn closed_set_has_whole_pieces(graph: Graph, set: NodeSet) {
  require graph.is_trusted()
  require every a: u32, b: u32 { graph.multiplicity(a, b) == 0 or set.has(a) == set.has(b) }
  claim every a: u32, b: u32 {
    if graph.has(a) and graph.id_of(a) == graph.id_of(b) { set.has(a) == set.has(b) }
  }

  pieces_are_spanned(graph.layers, set)
}

proof fn layers_have_one_edge(graph: Graph, a: u32, b: u32) {
  claim graph.multiplicity(a, b)
    == (graph.extras.counts.get(sorted(a, b)) else 0) + Int(graph.layers.has_edge(a, b))
  claim graph.layers.has_edge(a, b) == (a != b and graph.multiplicity(a, b) > 0)

  order_of_ends_is_ignored(graph.layers, a, b)
  prove not graph.layers.has_edge(a, a)
  prove graph.multiplicity(a, b) == graph.edges.count_of(sorted(a, b))
}

proof fn edge_stays_in_piece(graph: Graph, a: Int, b: Int) {
  require graph.is_trusted() and graph.multiplicity(a, b) > 0
  claim graph.id_of(a) == graph.id_of(b)

  if a != b {
    edge_is_within_piece(graph.layers, u32(min(a, b)), u32(max(a, b)))
  }
}

proof fn route_stays_in_piece(graph: Graph, route: Route, at: Int) {
  require graph.is_trusted() and graph.is_route(route) and 0 <= at < route.nodes.size
  decreases at
  claim graph.id_of(route.nodes[at]) == graph.id_of(route.nodes[0])

  if at > 0 {
    route_stays_in_piece(graph, route, at - 1)
    edge_stays_in_piece(graph, route.nodes[at - 1], route.nodes[at])
  }
}

proof fn route_is_path(graph: Graph, route: Route) {
  require graph.is_route(route)
  claim graph.has_path(route.nodes[0], route.nodes[route.nodes.size - 1])
}

proof fn path_goes_on(graph: Graph, a: Int, b: Int, c: Int) {
  require graph.multiplicity(b, c) > 0
  claim if graph.has_path(a, b) { graph.has_path(a, c) }

  prove every route: Route {
    if graph.is_route(route) and route.goes(a, b) { graph.has_path(a, c) }
  } by {
    route_is_path(graph, Route { nodes: route.nodes + [c] })
  }
}

proof fn size_is_true(graph: Graph, id: PieceId) {
  require graph.is_trusted()
  claim (graph.register().size_of(id) else 0)
    == graph.numbers().count(node => graph.has(node) and graph.id_of(node) == Int(id))

  exact_forest(graph.layers.spanning())
  unfold graph.layers.spanning().count_nodes(Int(id))
  count_same(
    graph.numbers(),
    node => graph.has(node) and graph.id_of(node) == Int(id),
    node => Int(id) >= 0 and graph.layers.spanning().id(u32(node)) == Int(id),
  )
}
