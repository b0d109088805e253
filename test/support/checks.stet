// What the scripts in test/ check with. It's in a folder so that it isn't taken for one of them.
import connectivity { Graph }
import graph as search

pub fn verify(holds: Bool, rule: Str) {
  if not holds { panic("this didn't hold: {rule}") }
}

// Checks the pieces against a union-find, given just the nodes and edges that should be there.
pub fn verify_pieces(graph: Graph, nodes: [Int], edges: [(Int, Int)]) {
  var sets = search.UnionFind.new()
  for (a, b) in edges { _ = sets.union(a, b) }
  groups = nodes.sorted().group_by(node => sets.find(node))

  verify(graph.edge_count == edges.size, "just those edges are there")
  verify(graph.piece_count() == groups.size, "there's a piece for each group of joined nodes")
  for _, group in groups {
    piece = graph.piece_of(group[0])
    verify(piece.size == group.size, "it has the group's size")
    verify(graph.nodes_in(piece.id) == group, "it has just those nodes")
    verify(group.all(node => graph.piece_of(node) == piece), "each of them is in it")
  }
}

// Also returns the time that it took. A limit that's a multiple of that suits any machine.
pub fn build(node_count: Size, edges: [(Int, Int)]) -> (Graph, Duration) {
  watch = Stopwatch.start()
  var graph = Graph.new(node_count)
  for (a, b) in edges { graph.add_edge(a, b) }
  (graph, watch.elapsed())
}

pub type Stopwatch { began: MonotonicTime }

pub fn Stopwatch.start() -> Stopwatch { Stopwatch { began: Clock.monotonic() } }

pub fn Stopwatch.elapsed(self) -> Duration { Clock.monotonic() - @began }

pub fn Stopwatch.verify_within(self, limit: Duration, rule: Str) {
  verify(@elapsed() < limit, rule)
}
