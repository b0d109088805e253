// Runs graphs that are large enough for deep trees and for hunts that run out of patience.
import connectivity { Graph }
import graph as search
import random
import ./support/checks { Stopwatch, build, verify, verify_pieces }

// Takes a square mesh apart in random order. Played backward, that only merges pieces, so a
// union-find can say which removals should split one, and into what sizes.
fn dismantle_mesh(width: Size) {
  node_count = width * width
  var edges = List<(Int, Int)>(), rng = random.new(1)
  for node in 0..node_count {
    if (node + 1) % width != 0 { edges.push((node, node + 1)) }
    if node + width < node_count { edges.push((node, node + width)) }
  }

  var graph = Graph.new(node_count)
  rng.shuffle(edit edges)
  for (a, b) in edges { graph.add_edge(a, b) }
  verify(graph.piece_count() == 1, "a mesh is one piece")

  rng.shuffle(edit edges)
  expected = sizes_of_splits(node_count, edges)
  for i, (a, b) in edges {
    id = graph.piece_of(a).id
    split = graph.remove_edge(a, b)
    sizes = split.map(event => (Int(event.kept.size), Int(event.detached.size)))
    verify(sizes == expected[i], "just a bridge splits a piece, into its two sides")
    verify(graph.is_connected(a, b) == (split is none), "only a split disconnects the ends")
    verify((split?.kept.id else graph.piece_of(b).id) == id, "the identifier is kept")
  }

  verify(graph.piece_count() == node_count, "each node ends up alone")
}

// For each removal in turn, the sizes of the larger and the smaller side, if it's a split.
fn sizes_of_splits(node_count: Size, removals: [(Int, Int)]) -> List<(Int, Int)?> {
  var sets = search.UnionFind.new(), sizes = List.filled(node_count, 1)
  var splits = List<(Int, Int)?>()
  for (a, b) in reverse removals {
    (size_a, size_b) = (sizes[sets.find(a)], sizes[sets.find(b)])
    if sets.union(a, b) {
      sizes[sets.find(a)] = size_a + size_b
      splits.push((max(size_a, size_b), min(size_a, size_b)))
    } else {
      splits.push(none)
    }
  }

  splits.reversed()
}

// Bridges two well-wired halves at a new place each time, and removes that bridge. This catches
// work that test/hunts.stet doesn't count.
fn flap_bridge(half: Size, flaps: Size) {
  var edges = List<(Int, Int)>(), rng = random.new(2)
  for first in [0, half] {
    for i in 0..half {
      edges.push((first + i, first + (i + 1) % half))
      edges.push((first + i, first + rng.below(half)))
    }
  }

  var (graph, building) = build(2 * half, edges)
  watch = Stopwatch.start()
  for _ in 0..flaps {
    (a, b) = (rng.below(half), half + rng.below(half))
    verify(graph.add_edge(a, b)?.kept.size == 2 * half, "a bridge merges the halves")
    verify(graph.remove_edge(a, b)?.detached.size == half, "losing it splits them")
    watch.verify_within(min(building * 200, 120s), "a removal doesn't search its whole side")
  }
}

// A hub fails over between two uplinks, and each time one of its spokes comes back just after the
// standby does. That leaves the hunt a long row of spares, with the replacement at one end.
fn fail_over(site_size: Size, rounds: Size) {
  hub = site_size + 1
  var edges = List<(Int, Int)>()
  for node in 1..hub + site_size {
    if node != hub { edges.push((node - 1, node)) }
    if node >= hub + 100 { edges.push((hub, node)) }
  }

  edges.push((0, hub))
  var (graph, building) = build(hub + site_size, edges)
  watch = Stopwatch.start()
  for round in 0..rounds {
    graph.remove_edge(hub, hub + 500)
    graph.add_edge((round + 1) % 2, hub)
    graph.add_edge(hub, hub + 500)
    verify(graph.remove_edge(round % 2, hub) is none, "the standby takes over")
    watch.verify_within(building * 20, "a failover's time doesn't go by the hub's degree")
  }
}

// Clusters within clusters, whose ties keep failing and coming back elsewhere. That sends large
// trees up through several layers, and then changes them there.
fn churn_clusters(node_count: Size, rounds: Size) {
  var graph = Graph.new(node_count), rng = random.new(3), edges = List<(Int, Int)>()
  for _ in 0..4 * node_count {
    var width = 8
    while width < node_count and rng.chance(0.52) { width *= 2 }
    a = rng.below(node_count)
    edges.push((a, a ^ rng.below(width)))
  }

  // The longest edges come last, and fail first, so that the hunts are of large sides.
  edges.sort_by_int(((a, b)) => a ^ b)
  for (a, b) in edges { graph.add_edge(a, b) }
  for round in 0..rounds {
    lost = edges.split_off(edges.size - (node_count >> (round % 12)))
    for (a, b) in reverse lost {
      split = graph.remove_edge(a, b)
      verify(graph.is_connected(a, b) == (split is none), "only a split disconnects the ends")
    }

    verify_pieces(graph, List.filled_by(node_count, node => node), edges)
    for (a, b) in lost {
      moved = rng.below(node_count)
      graph.add_edge(a ^ moved, b ^ moved)
      edges.push((a ^ moved, b ^ moved))
    }
  }
}

fn main() {
  dismantle_mesh(300)
  churn_clusters(1 << 15, 48)
  flap_bridge(100_000, 100_000)
  fail_over(1_000_000, 100_000)
}
