// Measures the time and the peak memory of a long churn, or of a sweep that mends weak lines. A
// process has only one peak, so it makes one run at a time. It exits with 1 if that peak is above
// README.md's figure to plan by.
import connectivity { Graph }
import random
import unix

// README.md's figure to plan by.
const bytes_per_node = 1000
const bytes_per_edge = 200

const node_count = 1_000_000
const churned_edges = 2_500_000

// The peak includes this program's lists of edges, so their ends are kept small.
type Edge = (u32, u32)

fn edge(a: Int, b: Int) -> Edge { (u32(a), u32(b)) }

fn graph_of(edges: [Edge]) -> Graph {
  var graph = Graph.new(node_count)
  for (a, b) in edges { graph.add_edge(a, b) }
  graph
}

fn peak_bytes() -> Int {
  :ok(_, _, peak) = Process.resource_usage() else panic("the system doesn't report its memory")
  peak
}

fn report(stage: Str, began: MonotonicTime) {
  took = Clock.monotonic() - began
  Console.print("{stage}: {took.ms()} ms, and a peak of {peak_bytes() / 1_000_000} MB so far")
}

// An edge from any node to one of the next `reach` nodes around a ring.
fn draw_edge(reach: Size, edit rng: random.Rng) -> Edge {
  from = rng.below(node_count)
  edge(from, (from + 1 + rng.below(reach)) % node_count)
}

// Each step adds an edge and removes the oldest, and a turn replaces them all.
fn churn(reach: Size, turns: Int) -> Graph {
  var rng = random.new(1), edges = List.filled_by(churned_edges, _ => draw_edge(reach, edit rng))
  var graph = graph_of(edges)
  for turn in 1..=turns {
    began = Clock.monotonic()
    for edit oldest in edges {
      newest = draw_edge(reach, edit rng)
      graph.add_edge(newest.0, newest.1)
      graph.remove_edge(oldest.0, oldest.1)
      oldest = newest
    }

    report("turn {turn}", began)
  }

  graph
}

// How and when a planner mends a weak line: by a parallel edge, or by a new edge around it.
type Mending = double | bypass | bypass_afterward

// Asks about each edge of a chain of rings, shuffled, and mends the weak ones.
fn sweep(mending: Mending) -> Graph {
  var rng = random.new(1), edges = List<Edge>(), put_off = List<Edge>()
  for k in 0..node_count {
    if k + 1 < node_count { edges.push(edge(k, k + 1)) }
    if k % 4 == 0 { edges.push(edge(k, k + 3)) }
  }

  var graph = graph_of(edges)
  rng.shuffle(edit edges)
  began = Clock.monotonic()
  for (a, b) in edges {
    if graph.cutoff_if_lost(a, b) is none { continue }
    match mending {
      :double => graph.add_edge(a, b)
      :bypass => graph.add_edge(a - 1, b + 1)
      :bypass_afterward => put_off.push((a - 1, b + 1))
    }
  }

  for (a, b) in put_off { graph.add_edge(a, b) }
  report("sweep", began)
  graph
}

fn main() -> u8 {
  graph = match Env.args() {
    ["churn", nearest, turns] => {
      reach = nearest.to_int() else return usage()
      if not 1 <= reach < node_count { return usage() }
      churn(reach, turns.to_int() else return usage())
    }
    ["sweep", name] =>
      sweep(Mending.all.first_where(mending => name == mending.name) else return usage())
    else => return usage()
  }

  planned = bytes_per_node * graph.node_count() + bytes_per_edge * graph.edge_count
  Console.print("the figure to plan by is {planned / 1_000_000} MB")
  u8(peak_bytes() > planned)
}

fn usage() -> u8 {
  Log.line("usage: memory churn REACH TURNS, with a reach from 1 to {node_count - 1}")
  Log.line("       memory sweep double|bypass|bypass_afterward")
  2
}
