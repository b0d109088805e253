// Runs outages at full size. The limits on time go by how long a graph took to build, so that they
// suit any machine.
import connectivity { Breakup, Piece, PieceId }
import random
import ./support/checks { Stopwatch, build, verify, verify_pieces }

fn piece(id: Int, size: Size) -> Piece { Piece { id: PieceId(id), size } }

fn report(what: Str, took: Duration, building: Duration) {
  Console.print("{what}: {took.ms()} ms, after {building.ms()} to build")
}

// With a rim, each spoke that goes has a replacement, and without one none has.
fn hub_leaves(spokes: Size, has_rim: Bool) {
  var edges = List<(Int, Int)>()
  for node in 1..=spokes { edges.push((0, node)) }
  if has_rim {
    for node in 1..=spokes { edges.push((node, node % spokes + 1)) }
  }

  var (graph, building) = build(spokes + 1, edges)
  watch = Stopwatch.start()
  [entry] = graph.remove_node(0) else panic("there was one piece")
  report(if has_rim { "a wheel's hub leaves" } else { "a hub leaves" }, watch.elapsed(), building)
  watch.verify_within(
    building * 100,
    "a hub's leaving takes about as long as its spokes did to add",
  )
  verify(entry.before == piece(0, spokes + 1), "the entry is of the whole star")
  if has_rim {
    return verify(entry.parts == [piece(0, spokes)], "the rim stays whole")
  }

  verify(entry.parts.size == spokes, "each spoke's end is a part")
  for node in 1..=spokes {
    expected = piece(if node == 1 { 0 } else { spokes - 1 + node }, 1)
    verify(entry.parts[node - 1] == expected, "the parts are in the order of their nodes")
    verify(graph.piece_of(node) == expected, "each node is in its part")
  }
}

// Each peer opens links to four random others. A tenth of them leave, one call each, and then a
// storm takes half of the rest at once.
fn peers_leave(node_count: Size) {
  var rng = random.new(1), nodes = List.filled_by(node_count, node => node)
  rng.shuffle(edit nodes)
  edges = List.filled_by(4 * node_count, i => (i / 4, rng.below(node_count)))
  var (graph, building) = build(node_count, edges)

  // A caller who only reads the accounts can keep up with the pieces.
  var sizes = Map.of(graph.pieces(), listed => (listed.id, listed.size))
  watch = Stopwatch.start()
  for node in nodes[..node_count / 10] {
    follow(edit sizes, graph.remove_node(node))
    watch.verify_within(building * 30, "a peer's leaving doesn't go through the graph")
  }

  report("{node_count / 10} peers leave", watch.elapsed(), building)
  follow(edit sizes, graph.apply_outage(nodes[node_count / 10..node_count * 55 / 100], []))
  verify(graph.node_count() == node_count * 45 / 100, "just the others are left")
  verify(sizes == Map.of(graph.pieces(), listed => (listed.id, listed.size)), "the accounts add up")
  remaining = edges.filter(((a, b)) => graph.has_node(a) and graph.has_node(b))
  verify_pieces(graph, nodes[node_count * 55 / 100..], remaining)
}

fn follow(edit sizes: Map<PieceId, Size>, account: [Breakup]) {
  for Breakup { before, parts } in account {
    verify(sizes.swap_remove(before.id) == before.size, "an entry is of a piece as it was")
    for part in parts { sizes[part.id] = part.size }
  }
}

// A hub's spokes are all doubled, which fills each table that a list of neighbors reads.
fn list_neighbors_beside_hub(spokes: Size) {
  (graph, building) = build(spokes + 1, List.filled_by(2 * spokes, i => (0, 1 + i / 2)))
  watch = Stopwatch.start()
  verify(graph.neighbors_of(0).size == spokes, "the hub has each of its neighbors once")
  for node in 1..=spokes {
    verify(graph.neighbors_of(node) is [hub] and hub.edge_count == 2, "a spoke has just the hub")
    watch.verify_within(building * 30, "a list of neighbors doesn't go through other nodes' edges")
  }
}

fn main() {
  hub_leaves(1_000_000, has_rim: false)
  hub_leaves(1_000_000, has_rim: true)
  peers_leave(1_000_000)
  list_neighbors_beside_hub(1_000_000)
}
