// Runs outages at full size. The limits on time go by how long a graph took to build, so that they
// suit any machine.
import connectivity { Breakup, Graph, Piece, PieceId }
import graph as search
import random

fn verify(holds: Bool, rule: Str) {
  if not holds { panic("this didn't hold: {rule}") }
}

fn piece(id: Int, size: Size) -> Piece { Piece { id: PieceId(id), size } }

// Times what's done to a graph, against the time that it took to build.
type Stopwatch { built: MonotonicTime, building: Duration }

fn Stopwatch.new(began: MonotonicTime) -> Stopwatch {
  built = Clock.monotonic()
  Stopwatch { built, building: built - began }
}

fn Stopwatch.verify_within(self, builds: Int, rule: Str) {
  verify(Clock.monotonic() - @built < @building * builds, rule)
}

fn Stopwatch.report(self, what: Str) {
  Console.print("{what}: {(Clock.monotonic() - @built).ms()} ms, after {@building.ms()} to build")
}

// With a rim, each spoke that goes has a replacement, and without one none has.
fn hub_leaves(spokes: Size, has_rim: Bool) {
  began = Clock.monotonic()
  var graph = Graph.new(spokes + 1)
  for node in 1..=spokes { graph.add_edge(0, node) }
  if has_rim {
    for node in 1..=spokes { graph.add_edge(node, node % spokes + 1) }
  }

  watch = Stopwatch.new(began)
  [entry] = graph.remove_node(0) else panic("there was one piece")
  watch.report(if has_rim { "a wheel's hub leaves" } else { "a hub leaves" })
  watch.verify_within(100, "a hub's leaving takes about as long as its spokes did to add")
  verify(entry.before == piece(0, spokes + 1), "the entry is of the whole star")
  if has_rim {
    return verify(entry.parts == [piece(0, spokes)], "the rim stays whole")
  }

  verify(entry.parts.size == spokes, "each spoke's end is a part")
  for node in 1..=spokes {
    expected = piece(if node == 1 { 0 } else { spokes - 1 + node }, 1)
    verify(entry.parts[node - 1] == expected, "the parts are in the order of their nodes")
    verify(graph.piece_of(node) == expected, "each node is in its part")
  }
}

// Each peer opens links to four random others. A tenth of them leave, one call each, and then a
// storm takes half of the rest at once.
fn peers_leave(node_count: Size) {
  var rng = random.new(1), nodes = List.filled_by(node_count, node => node)
  rng.shuffle(edit nodes)
  edges = List.filled_by(4 * node_count, i => (i / 4, rng.below(node_count)))
  began = Clock.monotonic()
  var graph = Graph.new(node_count)
  for (a, b) in edges { graph.add_edge(a, b) }

  // A caller who only reads the accounts can keep up with the pieces.
  var sizes = Map.of(graph.pieces(), listed => (listed.id, listed.size))
  watch = Stopwatch.new(began)
  for node in nodes[..node_count / 10] {
    follow(edit sizes, graph.remove_node(node))
    watch.verify_within(30, "a peer's leaving doesn't go through the graph")
  }

  watch.report("{node_count / 10} peers leave")
  follow(edit sizes, graph.apply_outage(nodes[node_count / 10..node_count * 55 / 100], []))
  verify(graph.node_count() == node_count * 45 / 100, "just the others are left")
  verify(sizes == Map.of(graph.pieces(), listed => (listed.id, listed.size)), "the accounts add up")
  verify_pieces(graph, nodes[node_count * 55 / 100..], edges)
}

fn follow(edit sizes: Map<PieceId, Size>, account: [Breakup]) {
  for Breakup { before, parts } in account {
    verify(sizes.swap_remove(before.id) == before.size, "an entry is of a piece as it was")
    for part in parts { sizes[part.id] = part.size }
  }
}

fn verify_pieces(graph: Graph, nodes: [Int], edges: [(Int, Int)]) {
  var sets = search.UnionFind.new()
  remaining = edges.filter(((a, b)) => graph.has_node(a) and graph.has_node(b))
  for (a, b) in remaining { _ = sets.union(a, b) }
  groups = nodes.sorted().group_by(node => sets.find(node))

  verify(graph.edge_count == remaining.size, "just the edges between the others are left")
  verify(graph.piece_count() == groups.size, "there's a piece for each group of joined nodes")
  for _, group in groups {
    verify(graph.nodes_in(graph.piece_of(group[0]).id) == group, "it has just those nodes")
  }
}

// A hub's spokes are all doubled, which fills each table that a list of neighbors reads.
fn list_neighbors_beside_hub(spokes: Size) {
  began = Clock.monotonic()
  var graph = Graph.new(spokes + 1)
  for node in 1..=spokes {
    for _ in 0..2 { graph.add_edge(0, node) }
  }

  watch = Stopwatch.new(began)
  verify(graph.neighbors_of(0).size == spokes, "the hub has each of its neighbors once")
  for node in 1..=spokes {
    verify(graph.neighbors_of(node) is [hub] and hub.edge_count == 2, "a spoke has just the hub")
    watch.verify_within(30, "a list of neighbors doesn't go through other nodes' edges")
  }
}

fn main() {
  hub_leaves(1_000_000, has_rim: false)
  hub_leaves(1_000_000, has_rim: true)
  peers_leave(1_000_000)
  list_neighbors_beside_hub(1_000_000)
}
