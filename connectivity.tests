// Tests of the plain calls, and those that need a graph's private fields. The tests in tests/ share
// the helpers that are marked `pub`.

// Makes an empty graph whose hunts start raising edges sooner, so that small tests fill its layers.
pub fn graph_with_patience(patience: u16) -> Graph { Graph { layers: Layers.new(0, patience) } }

pub fn piece(id: Int, size: Size) -> Piece { Piece { id: PieceId(id), size } }

pub fn graph_of(node_count: NodeCount, edges: [(Int, Int)]) -> Graph fails Problem {
  var graph = Graph.new(node_count)
  for (a, b) in edges { graph.add_edge(a, b) }
  graph
}

test "each new node is a piece of its own" {
  var graph = Graph.new(2)
  expect graph.add_node() == 2
  expect graph.node_count() == 3 and graph.piece_count() == 3 and graph.edge_count == 0
  expect graph.piece_of(2) == piece(2, 1)
  expect graph.is_connected(1, 1) and not graph.is_connected(1, 2)
}

test "an edge between two pieces merges them, and the larger keeps its identifier" {
  var graph = graph_of(3, [(1, 2)])
  (a, b) = each((0, 2), (2, 0))
  expect graph.add_edge(a, b) == Merge { kept: piece(1, 3), absorbed: piece(0, 1) }
  expect graph.piece_of(0) == piece(1, 3) and graph.size_of(PieceId(0)) is none
  expect graph.add_edge(0, 1) is none
}

test "losing a bridge splits a piece, and the larger side keeps its identifier" {
  var graph = graph_of(5, [(0, 1), (1, 2), (2, 3), (3, 4)])
  (a, b) = each((1, 2), (2, 1))
  expect graph.remove_edge(a, b) == Split { kept: piece(0, 3), detached: piece(5, 2) }
  expect graph.piece_of(0) == piece(5, 2) and graph.piece_of(4) == piece(0, 3)
  expect not graph.is_connected(1, 2)
}

test "in an even split, the side of the lower-numbered end keeps the identifier" {
  var graph = graph_of(4, [(0, 3), (1, 2), (3, 2)])
  (a, b) = each((2, 3), (3, 2))
  expect graph.remove_edge(a, b) == Split { kept: piece(0, 2), detached: piece(4, 2) }
  expect graph.piece_of(2).id == PieceId(0) and graph.piece_of(3).id == PieceId(4)
}

test "in an even merge, the older piece keeps its identifier, though it has the higher node" {
  var graph = graph_of(4, [(1, 2), (0, 1)])
  expect graph.remove_edge(0, 1) == Split { kept: piece(1, 2), detached: piece(4, 1) }
  expect graph.add_edge(0, 3) == Merge { kept: piece(3, 2), absorbed: piece(4, 1) }
  expect graph.piece_of(0) == piece(3, 2)
  for id in [PieceId(0), PieceId(4)] {
    expect graph.size_of(id) is none and graph.nodes_in(id) is none
  }
}

test "no split is announced while there's a way around" {
  ring = [(0, 1), (1, 2), (2, 3), (3, 0)]
  var graph = graph_of(4, ring)
  (a, b) = each(ring)
  expect graph.remove_edge(a, b) is none
  expect graph.is_connected(a, b) and graph.piece_of(a) == piece(0, 4)
}

test "only the last of several parallel edges splits a piece" {
  var graph = graph_of(2, [(0, 1), (1, 0), (0, 1)])
  expect graph.edges_between(1, 0) == 3 and graph.edge_count == 3
  expect graph.remove_edge(0, 1) is none
  expect graph.remove_edge(0, 1) is none
  expect graph.remove_edge(1, 0) is not none
  expect graph.remove_edge(1, 0) fails :no_such_edge(1, 0)
}

test "a loop is counted, but joins nothing" {
  var graph = graph_of(2, [(0, 1), (0, 0)])
  expect graph.add_edge(0, 0) is none
  expect graph.remove_edge(0, 1) is not none
  expect graph.edges_between(0, 0) == 2
  for _ in 0..2 { expect graph.remove_edge(0, 0) is none }
  expect graph.remove_edge(0, 0) fails :no_such_edge(0, 0)
}

test "the pieces, and the nodes in each, can be listed" {
  var graph = graph_of(6, [(4, 0), (0, 2), (2, 5), (5, 1)])
  graph.remove_edge(2, 5)
  expect Set.of(graph.pieces()) == Set.of([piece(0, 3), piece(3, 1), piece(6, 2)])
  expect graph.nodes_in(PieceId(0)) == [0, 2, 4] and graph.nodes_in(PieceId(6)) == [1, 5]
  expect graph.nodes_in(each(PieceId(-1), PieceId(1), PieceId(7))) is none
  expect Graph.new().pieces().is_empty()
}

fn edges_by_neighbor(graph: Graph, node: Int) -> List<(Int, Int)> {
  graph.neighbors_of(node).map(neighbor => (neighbor.node, Int(neighbor.edge_count)))
}

test "a node's neighbors are listed in order, each once, with the count of edges to it" {
  graph = graph_of(5, [(1, 3), (0, 1), (0, 1), (1, 1), (1, 2), (2, 0)])
  expect edges_by_neighbor(graph, 1) == [(0, 2), (1, 1), (2, 1), (3, 1)]
  expect edges_by_neighbor(graph, 0) == [(1, 2), (2, 1)]
  expect graph.neighbors_of(4).is_empty()
}

test "a number that isn't a node is refused" {
  var graph = graph_of(2, [(0, 1)])
  bad = each(-1, 2, 1 << 32, Int.min_value(), Int.max_value())
  (a, b) = each((0, bad), (bad, 1))
  expect graph.add_edge(a, b) fails Problem.no_such_node(bad)
  expect graph.remove_edge(a, b) fails Problem.no_such_node(bad)
  expect graph.cutoff_if_lost(a, b) fails Problem.no_such_node(bad)
  expect graph.is_connected(a, b) fails Problem.no_such_node(bad)
  expect graph.edges_between(a, b) fails Problem.no_such_node(bad)
  expect graph.piece_of(bad) fails Problem.no_such_node(bad)
  expect graph.neighbors_of(bad) fails Problem.no_such_node(bad)
  expect graph.remove_node(bad) fails Problem.no_such_node(bad)
  expect graph.apply_outage([0], [(0, 1), (a, b)]) fails Problem.no_such_node(bad)
  expect not graph.has_node(bad)
  expect graph.edge_count == 1 and graph.piece_of(1) == piece(0, 2)
}

test "the last node that fits is added, and the next is refused" {
  var graph = Graph.new(2)
  expect graph.add_node_within(3) == 2
  expect graph.add_node_within(3) fails :too_many_nodes
  expect graph.node_count() == 3 and graph.piece_count() == 3
}

test "a node that leaves makes no room for another, since the limit is on the numbers" {
  var graph = Graph.new(3)
  graph.remove_node(each(0, 2))
  expect graph.add_node_within(3) fails :too_many_nodes
}

test "an outage makes room for each pair that it parts" {
  var graph = graph_of(4, [(0, 1), (0, 1), (0, 0), (1, 2), (2, 0), (2, 3), (2, 3)])
  graph.apply_outage([0], [(2, 3)])
  expect graph.joined_pairs == 2
}

test "at the limit on joined pairs, only an edge between a new pair is refused" {
  var graph = graph_of(4, [(0, 1), (3, 3)])
  graph.joined_pairs = max_joined_pairs - 1
  expect graph.add_edge(1, 2) is not none

  (a, b) = each((0, 2), (2, 3), (0, 0))
  expect graph.add_edge(a, b) fails :too_many_edges
  expect graph.edge_count == 3 and graph.edges_between(a, b) == 0 and graph.piece_count() == 2

  // A parallel edge takes no room, so only a pair's last removal makes some.
  (c, d) = each((1, 0), (3, 3))
  expect graph.add_edge(c, d) is none
  graph.remove_edge(c, d)
  expect graph.add_edge(a, b) fails :too_many_edges
  graph.remove_edge(c, d)
  expect graph.add_edge(a, b) succeeds
}

fn Graph.is_surveyed(self) -> Bool { @inquiry is :surveyed(_) }

// The other tests rely on this to reach both ways of answering.
test "on a small graph the first question is a trial, and the second makes a survey" {
  var graph = graph_of(4, [(0, 1), (1, 2), (2, 3)])
  (a, b) = each((1, 2), (2, 1))
  for has_survey in [false, true, true] {
    expect graph.cutoff_if_lost(a, b) == Cutoff { end: 2, detached_size: 2, kept_size: 2 }
    expect graph.is_surveyed() == has_survey
  }
}

test "a survey lasts until two nodes get their first edge or lose their last" {
  var graph = graph_of(5, [(0, 1), (1, 2), (2, 3), (2, 3)])
  for _ in 0..2 { _ = graph.cutoff_if_lost(0, 1) }
  graph.remove_node(4)
  node = graph.add_node()
  expect graph.cutoff_if_lost(0, 1) == Cutoff { end: 0, detached_size: 1, kept_size: 3 }
  expect graph.is_surveyed()

  for (a, b) in [(0, 1), (1, 1), (2, 2), (2, 2)] { graph.add_edge(a, b) }
  for (a, b) in [(2, 3), (1, 1)] { graph.remove_edge(a, b) }
  graph.apply_outage([], [(2, 2), (1, 0), (2, 2)])
  graph.add_edge(2, 3)
  expect graph.is_surveyed()

  match each(0..5) {
    0 => graph.add_edge(0, node)
    1 => graph.add_edge(0, 2)
    2 => graph.remove_edge(1, 2)
    3 => graph.apply_outage([], [(2, 3), (2, 3)])
    else => graph.remove_node(3)
  }

  expect not graph.is_surveyed()
}

test "an edge can be asked about at the limit on joined pairs" {
  var graph = graph_of(2, [(0, 1)])
  graph.joined_pairs = max_joined_pairs
  expect graph.cutoff_if_lost(0, 1) is not none
  expect graph.joined_pairs == max_joined_pairs
}

test "a problem says what was wrong" {
  expect "{Problem.no_such_node(7)}" == "there is no node 7"
  expect "{Problem.no_such_edge(1, 2)}" == "there is no edge between nodes 1 and 2"
  expect "{Problem.too_many_nodes}" == "a graph can't have more than 1000000000 nodes"
  expect "{Problem.too_many_edges}" == "a graph can't have edges between more than 4000000000 pairs"
}
