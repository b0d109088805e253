// Times the package on several kinds of graph. Its argument is the number of nodes. Each graph is
// built, queried, flapped (an edge is removed and put back), and then has all of its edges removed.
import connectivity { Graph, NodeCount }
import random

type Shape = random | mesh | clustered | path

// The edges of a graph with about two for each node, apart from a path's one, in random order.
fn edges_of(shape: Shape, node_count: Size, edit rng: random.Rng) -> List<(Int, Int)> {
  width = node_count.isqrt()
  var edges = List<(Int, Int)>()
  for node in 0..node_count {
    neighbors: List<Int> = match shape {
      :random => [rng.below(node_count), rng.below(node_count)]
      :mesh => if (node + 1) % width == 0 { [node + width] } else { [node + 1, node + width] }
      :clustered => [nearby(node, edit rng), nearby(node, edit rng)]
      :path => [node + 1]
    }

    for neighbor in neighbors {
      if neighbor < node_count { edges.push((node, neighbor)) }
    }
  }

  rng.shuffle(edit edges)
  edges
}

// Picks a node in the same cluster, where each cluster is loosely tied to one twice its size.
fn nearby(node: Int, edit rng: random.Rng) -> Int {
  var width = 8
  while width < 1 << 30 and rng.chance(0.45) { width *= 2 }
  node ^ rng.below(width)
}

// Makes a number of calls, and returns the mean time of one in nanoseconds, as a column of a table.
fn timed<E>(calls: Size, call: fn(Int) fails E) -> Text fails E {
  start = Clock.monotonic()
  for i in 0..calls { call(i) }
  nanoseconds = (Clock.monotonic() - start).micros() * 1000 / calls
  nanoseconds.with_commas().pad_start(10)
}

fn time_shape(shape: Shape, node_count: NodeCount) {
  var rng = random.new(1), graph = Graph.new(node_count), connected = 0
  var edges = edges_of(shape, node_count, edit rng)
  add = timed(edges.size, i => { graph.add_edge(edges[i].0, edges[i].1) })
  query = timed(edges.size, _ => {
    connected += Int(graph.is_connected(rng.below(node_count), rng.below(node_count)))
  })

  flap = timed(edges.size / 4, _ => {
    (a, b) = edges[rng.below(edges.size)]
    graph.remove_edge(a, b)
    graph.add_edge(a, b)
  })

  rng.shuffle(edit edges)
  remove = timed(edges.size, i => { graph.remove_edge(edges[i].0, edges[i].1) })
  share = "{connected * 100 / edges.size}%".pad_start(11)
  Console.print("{shape.name.pad_end(10)}{add}{query}{flap}{remove}{share}")
}

fn main() -> u8 {
  [arg] = Env.args() else return usage()
  node_count = NodeCount.of(arg.to_int() else 0) else return usage()
  if node_count < 100 { return usage() }

  Console.print("ns a call        add     query      flap    remove  connected")
  for shape in Shape.all {
    time_shape(shape, node_count) catch problem { panic("the graph refused a call: {problem}") }
  }

  0
}

fn usage() -> u8 {
  Log.line("usage: bench NODES, with at least 100 nodes")
  2
}
