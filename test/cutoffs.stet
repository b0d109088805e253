// Asks what losing an edge would cut off, at full size. The limits on time go by how long a graph
// took to build, so that they suit any machine.
import connectivity { Cutoff, Graph }
import random

// Wiring is runs that branch off anywhere, and a feeder is one long run. In both, every twentieth
// node has a tie to a nearby one.
type Network = mesh | peers | wiring | feeder

const node_count = 1_000_000

fn verify(holds: Bool, rule: Str) {
  if not holds { panic("this didn't hold: {rule}") }
}

fn edges_of(network: Network, edit rng: random.Rng) -> List<(Int, Int)> {
  var edges = List<(Int, Int)>()
  for node in 1..node_count {
    match network {
      :mesh => {
        if node % 1000 != 0 { edges.push((node - 1, node)) }
        if node >= 1000 { edges.push((node - 1000, node)) }
      }
      :peers => for _ in 0..4 { edges.push((node, rng.below(node_count))) }
      :wiring | :feeder => {
        is_branch = network is :wiring and rng.below(50) == 0
        edges.push((if is_branch { rng.below(node) } else { node - 1 }, node))
        if node % 20 == 0 { edges.push((node, node - 2 - rng.below(18))) }
      }
    }
  }

  edges
}

// Also returns the time that it took.
fn build(edges: [(Int, Int)]) -> (Graph, Duration) {
  began = Clock.monotonic()
  var graph = Graph.new(node_count)
  for (a, b) in edges { graph.add_edge(a, b) }
  (graph, Clock.monotonic() - began)
}

// Removes an edge and puts it back, and returns what a question should have said.
fn lose_and_mend(edit graph: Graph, a: Int, b: Int) -> Cutoff? {
  cutoff = graph.remove_edge(a, b).map(split => Cutoff {
    end: if graph.piece_of(a) == split.detached { a } else { b },
    detached_size: split.detached.size,
    kept_size: split.kept.size,
  })

  graph.add_edge(a, b)
  cutoff
}

fn ask_along_path() {
  var (graph, building) = build(List.filled_by(node_count - 1, k => (k, k + 1)))
  began = Clock.monotonic()
  for k in 0..=999_998 {
    expected = if k <= 499_998 {
      Cutoff { end: k, detached_size: k + 1, kept_size: 999_999 - k }
    } else {
      Cutoff { end: k + 1, detached_size: 999_999 - k, kept_size: k + 1 }
    }

    verify(graph.cutoff_if_lost(k, k + 1) == expected, "the shorter stretch is cut off")
    verify(Clock.monotonic() - began < building * 100, "a question doesn't walk the path")
  }

  Console.print("path: {(Clock.monotonic() - began).ms()} ms")
}

// A planner asks about every line. Then an operator takes some out, and asks again before each.
fn plan_and_repair(network: Network, is_shuffled: Bool) {
  var rng = random.new(1), edges = edges_of(network, edit rng)
  var (graph, building) = build(edges)
  if is_shuffled { rng.shuffle(edit edges) }

  began = Clock.monotonic()
  pieces = graph.pieces()
  answers = edges.map(((a, b)) => {
    verify(Clock.monotonic() - began < building * 100, "asking about every edge takes seconds")
    graph.cutoff_if_lost(a, b)
  })

  planned = Clock.monotonic()
  verify(graph.pieces() == pieces and graph.edge_count == edges.size, "asking changes nothing")
  for _ in 0..10_000 {
    at = rng.below(edges.size)
    (a, b) = edges[at]
    verify(graph.cutoff_if_lost(b, a) == answers[at], "the same graph gets the same answer")
    verify(lose_and_mend(edit graph, a, b) == answers[at], "a removal bears the answer out")
    verify(Clock.monotonic() - planned < building * 500, "a lone question doesn't make a survey")
  }

  order = if is_shuffled { "shuffled" } else { "in order" }
  Console.print(
    "{network}, {order}: {(planned - began).ms()} ms to plan and {(Clock.monotonic() - planned).ms()} to repair, after {building.ms()} to build"
  )
}

fn main() {
  ask_along_path()
  for network in Network.all {
    for is_shuffled in [false, true] { plan_and_repair(network, is_shuffled) }
  }
}
