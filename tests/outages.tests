// Worked cases of outages, and of what's left after a node has gone.
import ../connectivity { Breakup, Graph, Neighbor, Piece, PieceId, Problem, graph_of }

fn shown(piece: Piece) -> Text { "{piece.id}:{piece.size}" }

// Writes each entry as in "0:5 -> 0:3 5:2", where 0:5 is piece 0, of size 5.
fn told(account: [Breakup]) -> List<Text> {
  account.map(entry => ([shown(entry.before), "->"] + entry.parts.map(shown)).join(" "))
}

fn members(graph: Graph, ids: [Int]) -> List<List<Int>> {
  ids.map(id => graph.nodes_in(PieceId(id)) else panic("there is no piece {id}"))
}

// The numbers of nodes, pieces and edges.
fn totals(graph: Graph) -> (Int, Int, Int) {
  (graph.node_count(), graph.piece_count(), graph.edge_count)
}

fn spider() -> Graph {
  graph_of(8, [(0, 1), (1, 2), (2, 3), (0, 4), (4, 5), (0, 6), (6, 7)])
}

fn path_of_seven() -> Graph {
  graph_of(7, [(0, 1), (1, 2), (2, 3), (3, 4), (4, 5), (5, 6)])
}

test "a node that leaves takes its edges, and the largest part keeps the identifier" {
  var graph = spider()
  expect told(graph.remove_node(0)) == ["0:8 -> 0:3 8:2 9:2"]
  expect members(graph, [0, 8, 9]) == [[1, 2, 3], [4, 5], [6, 7]]
  expect totals(graph) == (7, 3, 4)
  expect graph.add_node() == 8 and shown(graph.piece_of(8)) == "10:1"
}

test "a node that has left isn't there for any call" {
  var graph = spider()
  graph.remove_node(0)
  gone = Problem.no_such_node(0)
  expect not graph.has_node(0) and graph.has_node(1)
  expect graph.piece_of(0) fails gone
  expect graph.neighbors_of(0) fails gone
  expect graph.is_connected(0, 0) fails gone
  expect graph.edges_between(1, 0) fails gone
  expect graph.add_edge(0, 1) fails gone
  expect graph.remove_edge(1, 0) fails gone
  expect graph.remove_node(0) fails gone
  expect graph.apply_outage([], [(1, 0)]) fails gone
  expect "{gone}" == "there is no node 0"
}

test "an outage of edges is judged as a whole, in whatever order they're listed" {
  var graph = path_of_seven()
  edges = each([(2, 3), (4, 5)], [(5, 4), (3, 2)])
  expect told(graph.apply_outage([], edges)) == ["0:7 -> 0:3 7:2 8:2"]
  expect members(graph, [0, 7, 8]) == [[0, 1, 2], [3, 4], [5, 6]]
}

test "ordinary removals are still judged one at a time" {
  var graph = path_of_seven()
  graph.remove_edge(2, 3)
  graph.remove_edge(4, 5)
  expect members(graph, [0]) == [[3, 4]]
}

test "in a tie, the part with the lowest node that lost an edge comes first" {
  var graph = graph_of(5, [(0, 4), (4, 2), (2, 1), (1, 3)])
  expect told(graph.remove_node(2)) == ["0:5 -> 0:2 5:2"]
  expect members(graph, [0, 5]) == [[1, 3], [0, 4]]
}

test "a lost loop or parallel edge settles a tie too" {
  extra = each((0, 0), (0, 4))
  var graph = graph_of(5, [(0, 4), (4, 2), (2, 1), (1, 3), extra])
  expect told(graph.apply_outage([2], [extra])) == ["0:5 -> 0:2 5:2"]
  expect members(graph, [0, 5]) == [[0, 4], [1, 3]]
}

test "a piece that stays whole has no entry, and a node takes its loops and parallel edges" {
  var graph = graph_of(4, [(0, 1), (0, 1), (1, 1), (1, 2), (2, 0), (1, 3)])
  expect graph.apply_outage([], [(0, 1), (1, 2)]).is_empty()
  expect graph.apply_outage([], []).is_empty()
  expect totals(graph) == (4, 1, 4)

  expect told(graph.apply_outage([1, 1, 3], [(1, 3)])) == ["0:4 -> 0:2"]
  expect totals(graph) == (2, 1, 1)
  expect graph.neighbors_of(0) == [Neighbor { node: 2, edge_count: 1 }]
}

test "a piece whose nodes all left has no parts, and its identifier is retired" {
  var graph = graph_of(9, [(0, 1), (2, 3), (3, 4), (5, 6), (6, 7), (7, 5)])
  expect graph.pieces().map(shown).sorted() == ["0:2", "2:3", "5:3", "8:1"]
  expect told(graph.apply_outage([8, 1, 0], [(6, 7), (3, 2)]))
    == ["0:2 ->", "2:3 -> 2:2 9:1", "8:1 ->"]
  expect members(graph, [2, 9]) == [[3, 4], [2]]
  expect graph.size_of(PieceId(0)) is none and graph.size_of(PieceId(8)) is none
  expect totals(graph) == (6, 3, 3)
}

test "the first bad entry refuses an outage, which then changes nothing" {
  var graph = graph_of(3, [(0, 1), (1, 2)])
  expect graph.apply_outage([2], [(0, 1), (1, 0)]) fails :no_such_edge(1, 0)
  expect graph.apply_outage([2, 7], [(0, 2)]) fails :no_such_node(7)
  expect graph.apply_outage([0], [(0, 2), (1, 9)]) fails :no_such_edge(0, 2)
  expect totals(graph) == (3, 1, 2) and shown(graph.piece_of(2)) == "0:3"
  expect graph.add_node() == 3 and shown(graph.piece_of(3)) == "3:1"
}

test "new identifiers go to the parts in the account's order, across several pieces" {
  var graph = graph_of(9, [(5, 6), (6, 7), (7, 8), (0, 1), (1, 2), (2, 3), (3, 4)])
  expect told(graph.apply_outage([1], [(7, 6), (4, 3)]))
    == ["0:5 -> 0:2 9:1 10:1", "5:4 -> 5:2 11:2"]
  expect members(graph, [0, 9, 10, 5, 11]) == [[2, 3], [0], [4], [5, 6], [7, 8]]
  expect totals(graph) == (8, 5, 3)
}

test "every node can leave, and the numbers and identifiers go on from where they were" {
  var graph = graph_of(3, [(0, 1), (0, 1), (1, 2), (2, 2)])
  expect told(graph.apply_outage([2, 0, 1], [])) == ["0:3 ->"]
  expect totals(graph) == (0, 0, 0) and graph.pieces().is_empty()
  expect graph.apply_outage([], []).is_empty()
  expect graph.add_node() == 3 and shown(graph.piece_of(3)) == "3:1"
}

test "when neither end is there, the one given first is named" {
  var graph = Graph.new(3)
  graph.remove_node(1)
  (a, b) = each((7, 1), (1, 7))
  first = Problem.no_such_node(a)
  expect graph.add_edge(a, b) fails first
  expect graph.remove_edge(a, b) fails first
  expect graph.edges_between(a, b) fails first
  expect graph.is_connected(a, b) fails first
  expect graph.apply_outage([], [(a, b)]) fails first
  expect "{first}" == "there is no node {a}"
}
