// Lemmas that tie the layers' trees to paths through the graph's edges.

part of connectivity

proof fn pieces_follow_paths(graph: Graph, a: Int) {
  require graph.is_trusted() and graph.has(a)
  claim every b in 0..graph.numbers_used() {
    graph.has_path(a, b) == (graph.id_of(a) == graph.id_of(b))
  }

  prove every route: Route {
    if graph.is_route(route) {
      graph.id_of(route.nodes[0]) == graph.id_of(route.nodes[route.nodes.size - 1])
    }
  } by {
    route_stays_in_piece(graph, route, route.nodes.size - 1)
  }

  reached = nodes_where(node => graph.has_path(a, node))
  prove graph.has_path(a, a) by { route_is_path(graph, Route { nodes: [a] }) }
  prove every c: u32, d: u32 {
    if c < d and graph.layers.has_edge(c, d) { reached.has(c) == reached.has(d) }
  } by {
    edge_is_within_piece(graph.layers, c, d)
    path_goes_on(graph, a, c, d)
    path_goes_on(graph, a, d, c)
  }

  pieces_are_spanned(graph.layers, reached)
  prove every b in 0..graph.numbers_used() {
    if graph.id_of(a) == graph.id_of(b) { reached.has(u32(a)) == reached.has(u32(b)) }
  }
}

proof fn edge_stays_in_piece(graph: Graph, a: Int, b: Int) {
  require graph.is_trusted() and graph.multiplicity(a, b) > 0
  claim graph.id_of(a) == graph.id_of(b)

  if a != b {
    edge_is_within_piece(graph.layers, u32(min(a, b)), u32(max(a, b)))
  }
}

proof fn route_stays_in_piece(graph: Graph, route: Route, at: Int) {
  require graph.is_trusted() and graph.is_route(route) and 0 <= at < route.nodes.size
  decreases at
  claim graph.id_of(route.nodes[at]) == graph.id_of(route.nodes[0])

  if at > 0 {
    route_stays_in_piece(graph, route, at - 1)
    edge_stays_in_piece(graph, route.nodes[at - 1], route.nodes[at])
  }
}

proof fn route_is_path(graph: Graph, route: Route) {
  require graph.is_route(route)
  claim graph.has_path(route.nodes[0], route.nodes[route.nodes.size - 1])
}

proof fn path_goes_on(graph: Graph, a: Int, b: Int, c: Int) {
  require graph.multiplicity(b, c) > 0
  claim if graph.has_path(a, b) { graph.has_path(a, c) }

  prove every route: Route {
    if graph.is_route(route) and route.goes(a, b) { graph.has_path(a, c) }
  } by {
    route_is_path(graph, Route { nodes: route.nodes + [c] })
  }
}

proof fn size_is_true(graph: Graph, id: PieceId) {
  require graph.is_trusted()
  claim (graph.register().size_of(id) else 0)
    == graph.nodes().count(node => graph.id_of(node) == Int(id))

  exact_forest(graph.layers.spanning())
  unfold graph.layers.spanning().count_nodes(Int(id))
}
