// Times the whole life of three kinds of network. Each is built an edge at a time, has links fail
// and come back while it's queried, and then loses all of its edges in random order. A digest of
// every answer goes to standard output, so that two builds can be compared, and the times to the
// log.
import connectivity { Graph, NodeCount, Piece }
import random

type Network = mesh | peers | wiring

type Link = (u32, u32)

fn mesh(node_count: Size) -> List<Link> {
  width = node_count.isqrt()
  var links = List<Link>()
  for node in 0..node_count {
    if (node + 1) % width != 0 and node + 1 < node_count { links.push(link(node, node + 1)) }
    if node + width < node_count { links.push(link(node, node + width)) }
  }

  links
}

// Each node opens links to four random others.
fn peers(node_count: Size, edit rng: random.Rng) -> List<Link> {
  List.filled_by(4 * node_count, i => {
    link(i / 4, (i / 4 + 1 + rng.below(node_count - 1)) % node_count)
  })
}

// A tree of runs, which average 50 nodes and branch off anywhere. Every twentieth node has a tie to
// a nearby one, and one line in a hundred is doubled.
fn wiring(node_count: Size, edit rng: random.Rng) -> List<Link> {
  var links = List<Link>()
  for node in 1..node_count {
    line = link(if rng.below(50) == 0 { rng.below(node) } else { node - 1 }, node)
    links.push(line)
    if rng.below(100) == 0 { links.push(line) }
    if node % 20 == 0 { links.push(link(node, node - 2 - rng.below(18))) }
  }

  links
}

fn link(a: Int, b: Int) -> Link { (u32(a), u32(b)) }

// What the runs on one network add up to.
type Totals {
  digest: Int = 0,
  splits: Int = 0,
  build: Duration = 0s,
  churn: Duration = 0s,
  teardown: Duration = 0s,
}

fn Totals.note(edit self, answer: Int) { @digest = @digest *% 1_000_003 +% answer }

fn Totals.note_piece(edit self, piece: Piece) { @note(Int(piece.id) *% 1_000_033 +% piece.size) }

fn add(edit graph: Graph, ends: Link, edit totals: Totals) {
  merge = graph.add_edge(ends.0, ends.1) else return
  totals.note_piece(merge.kept)
  totals.note_piece(merge.absorbed)
}

// Returns the piece that was detached, if any.
fn remove(edit graph: Graph, ends: Link, edit totals: Totals) -> ignorable Piece? {
  split = try graph.remove_edge(ends.0, ends.1)
  totals.splits += 1
  totals.note_piece(split.kept)
  totals.note_piece(split.detached)
  split.detached
}

fn query(graph: Graph, edit rng: random.Rng, edit totals: Totals) {
  node_count = graph.node_count()
  totals.note(Int(graph.is_connected(rng.below(node_count), rng.below(node_count))))
  totals.note_piece(graph.piece_of(rng.below(node_count)))
}

// Fails as many links as there are nodes. The first twentieth of `links` is a queue of those that
// are down.
fn churn(edit graph: Graph, edit links: List<Link>, edit rng: random.Rng, edit totals: Totals) {
  failures = graph.node_count()
  most_down = links.size.ceil_div(20)
  for step in 0..failures + most_down {
    oldest = step % most_down
    if step >= most_down {
      add(edit graph, links[oldest], edit totals)
      query(graph, edit rng, edit totals)
    }

    if step >= failures { continue }
    down = min(step, most_down)
    links.swap(oldest, down + rng.below(links.size - down))
    if remove(edit graph, links[oldest], edit totals) is some(piece) and totals.splits % 100 == 0 {
      nodes = graph.nodes_in(piece.id) else panic("the piece was just announced")
      for node in nodes { totals.note(node) }
    }

    query(graph, edit rng, edit totals)
  }
}

fn run(network: Network, node_count: NodeCount, edit rng: random.Rng, edit totals: Totals) {
  var links = match network {
    :mesh => mesh(node_count)
    :peers => peers(node_count, edit rng)
    :wiring => wiring(node_count, edit rng)
  }

  start = Clock.monotonic()
  var graph = Graph.new(node_count)
  for ends in links { add(edit graph, ends, edit totals) }
  built = Clock.monotonic()
  totals.build += built - start

  churn(edit graph, edit links, edit rng, edit totals)
  totals.churn += Clock.monotonic() - built

  rng.shuffle(edit links)
  shuffled = Clock.monotonic()
  for ends in links { remove(edit graph, ends, edit totals) }
  totals.teardown += Clock.monotonic() - shuffled
}

fn report(network: Network, node_count: NodeCount, runs: Int) {
  var totals = Totals {}, rng = random.new(1)
  for _ in 0..runs {
    run(network, node_count, edit rng, edit totals) catch problem {
      panic("the graph refused a call: {problem}")
    }
  }

  Totals { digest, splits, build, churn: churned, teardown } = totals
  Console.print("{network} {node_count} x {runs}: {splits} splits, digest {digest}")
  Log.line(
    "{network} {node_count}: build {build.ms()}, churn {churned.ms()}, teardown {teardown.ms()} ms"
  )
}

fn main() -> u8 {
  match Env.args() {
    [] => for network in Network.all {
      report(network, 1_000_000, 1)
      report(network, 10_000, 100)
    }
    [name, nodes, runs] => {
      network = Network.all.first_where(network => name == network.name) else return usage()
      node_count = NodeCount.of(nodes.to_int() else 0) else return usage()
      if node_count < 4 { return usage() }
      report(network, node_count, runs.to_int() else return usage())
    }
    else => return usage()
  }

  0
}

fn usage() -> u8 {
  Log.line("usage: load [mesh|peers|wiring NODES RUNS], with at least 4 nodes")
  2
}
