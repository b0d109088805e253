// Worked cases of asking what losing an edge would cut off.
import ../connectivity { Breakup, Cutoff, Graph, Merge, PieceId, Split, graph_of, piece }

fn cutoff(end: Int, detached_size: Size, kept_size: Size) -> Cutoff {
  Cutoff { end, detached_size, kept_size }
}

test "an edge of a ring cuts nothing off, a spur does, and both stay" {
  var graph = graph_of(4, [(0, 1), (1, 2), (2, 0), (2, 3)])
  expect graph.cutoff_if_lost(0, 2) is none
  expect graph.cutoff_if_lost(2, 3) == cutoff(3, 1, 3)
  expect graph.cutoff_if_lost(3, 2) == cutoff(3, 1, 3)
  expect graph.edge_count == 4 and graph.is_connected(0, 3)
}

test "the smaller side is cut off, or in an even split the higher-numbered end's" {
  var graph = graph_of(6, [(5, 0), (0, 3), (3, 1), (1, 4), (4, 2)])
  expect graph.cutoff_if_lost(0, 3) == cutoff(0, 2, 4)
  expect graph.cutoff_if_lost(3, 1) == cutoff(3, 3, 3)
  expect graph.cutoff_if_lost(1, 3) == cutoff(3, 3, 3)
}

test "a loop cuts nothing off, and nor does an edge while it has a parallel one" {
  var graph = graph_of(3, [(0, 1), (0, 1), (1, 1), (1, 2)])
  expect graph.cutoff_if_lost(0, 1) is none
  expect graph.cutoff_if_lost(1, 1) is none
  graph.remove_edge(0, 1)
  expect graph.cutoff_if_lost(0, 1) == cutoff(0, 1, 2)
}

test "the answers follow the graph as a node leaves and an edge comes" {
  var graph = graph_of(7, [(0, 1), (1, 2), (2, 3), (3, 4), (4, 0), (5, 6)])
  expect graph.cutoff_if_lost(1, 2) is none
  graph.remove_node(4)
  expect graph.cutoff_if_lost(1, 2) == cutoff(2, 2, 2)
  expect graph.cutoff_if_lost(5, 6) == cutoff(6, 1, 1)
  graph.add_edge(3, 0)
  expect graph.cutoff_if_lost(1, 2) is none
}

fn refusal(edit graph: Graph, a: Int, b: Int) -> Text {
  _ = graph.cutoff_if_lost(a, b) catch problem { return "{problem}" }
  "it wasn't refused"
}

test "a question about an end or an edge that isn't there is refused" {
  var graph = graph_of(4, [(0, 1), (1, 2), (2, 3)])
  graph.remove_node(3)
  expect refusal(edit graph, 2, 3) == "there is no node 3"
  expect refusal(edit graph, 9, 3) == "there is no node 9"
  expect refusal(edit graph, 2, 0) == "there is no edge between nodes 2 and 0"
  expect refusal(edit graph, 0, 0) == "there is no edge between nodes 0 and 0"
}

// The real splits fill the register, so that the questions meet each point of its compaction.
test "a question uses no identifier, however many have been used" {
  last = each(1, 40)
  var graph = graph_of(last + 1, List.filled_by(last, node => (node, node + 1)))
  for next_id in last + 1..300 {
    pieces = graph.pieces()
    expect graph.cutoff_if_lost(last - 1, last) == cutoff(last, 1, last)
    expect graph.pieces() == pieces
    expect graph.remove_edge(last - 1, last)?.detached == piece(next_id, 1)
    graph.add_edge(last - 1, last)
  }
}

test "a question after an outage and a merge brings back no retired identifier" {
  var graph = graph_of(5, [(0, 1), (1, 2), (2, 3), (3, 4)])
  expect graph.remove_node(2)
    == [Breakup { before: piece(0, 5), parts: [piece(0, 2), piece(5, 2)] }]
  expect graph.add_edge(4, 0) == Merge { kept: piece(0, 4), absorbed: piece(5, 2) }
  expect graph.cutoff_if_lost(4, 0) == cutoff(4, 2, 2)
  expect graph.remove_edge(4, 0) == Split { kept: piece(0, 2), detached: piece(6, 2) }
  expect graph.size_of(PieceId(5)) is none
}

// Asks about every edge often enough that the answers come from a survey.
fn surveyed_graph_of(node_count: Int, edges: [(Int, Int)]) -> Graph {
  var graph = graph_of(node_count, edges)
  for _ in 0..10 {
    for (a, b) in edges { _ = graph.cutoff_if_lost(a, b) }
  }

  graph
}

test "after a sweep, a weak line's answer follows a parallel edge and a way around" {
  rings = [(0, 1), (1, 2), (2, 3), (3, 0), (4, 5), (5, 6), (6, 7), (7, 4), (3, 4)]
  var graph = surveyed_graph_of(8, rings)
  expect graph.cutoff_if_lost(3, 4) == cutoff(4, 4, 4)
  graph.add_edge(3, 4)
  expect graph.cutoff_if_lost(3, 4) is none
  graph.remove_edge(3, 4)
  expect graph.cutoff_if_lost(3, 4) == cutoff(4, 4, 4)
  graph.add_edge(0, 7)
  expect graph.cutoff_if_lost(3, 4) is none
  graph.remove_edge(3, 4)
  expect refusal(edit graph, 3, 4) == "there is no edge between nodes 3 and 4"
  expect graph.cutoff_if_lost(0, 7) == cutoff(7, 4, 4)
}

test "after a sweep, the answers follow an outage of a loop and a parallel edge" {
  var graph = surveyed_graph_of(5, [(0, 1), (0, 1), (1, 2), (2, 3), (3, 4), (4, 4)])
  expect graph.cutoff_if_lost(0, 1) is none
  expect graph.cutoff_if_lost(1, 2) == cutoff(1, 2, 3)
  expect graph.apply_outage([], [(0, 1), (4, 4)]).is_empty()
  expect graph.cutoff_if_lost(0, 1) == cutoff(0, 1, 4)
  expect refusal(edit graph, 4, 4) == "there is no edge between nodes 4 and 4"
  graph.apply_outage([], [(0, 1)])
  expect graph.cutoff_if_lost(1, 2) == cutoff(1, 1, 3)
  expect graph.cutoff_if_lost(2, 3) == cutoff(3, 2, 2)
}

test "after a sweep, the answers follow an outage of both of a pair's edges, and a new node" {
  var graph = surveyed_graph_of(4, [(0, 1), (1, 2), (1, 2), (2, 3)])
  expect graph.cutoff_if_lost(0, 1) == cutoff(0, 1, 3)
  graph.apply_outage([], [(1, 2), (2, 1)])
  expect graph.cutoff_if_lost(0, 1) == cutoff(1, 1, 1)
  expect graph.add_node() == 4
  graph.add_edge(4, 4)
  expect graph.cutoff_if_lost(4, 4) is none
  graph.add_edge(3, 4)
  expect graph.cutoff_if_lost(2, 3) == cutoff(2, 1, 2)
}

test "after a sweep, a graph and its copy each follow just their own edits" {
  var original = surveyed_graph_of(4, [(0, 1), (1, 2), (2, 3)])
  var ring = copy original
  ring.add_edge(0, 3)
  expect ring.cutoff_if_lost(1, 2) is none
  expect original.cutoff_if_lost(1, 2) == cutoff(2, 2, 2)
  expect original.remove_edge(0, 1) == Split { kept: piece(0, 3), detached: piece(4, 1) }
  expect ring.edge_count == 4 and ring.piece_count() == 1
  expect ring.add_node() == 4 and ring.piece_of(4) == piece(4, 1)
}
