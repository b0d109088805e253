// Lemmas about the search for bridges.

part of bridges

// The nodes from a visit's rank to just below `end` hang together, without an edge that has an end
// outside those ranks.
proof fn ranks_hang_together(search: Search, at: Int, end: Int, a: u32, b: u32, set: NodeSet) {
  require 0 <= at < search.path.size and end <= search.next_rank
  require is_closed(all_but(search.edges, a, b), set)
  require not search.rank_at(at) <= search.rank(a) < end
  decreases max(end, 0)
  claim every node: u32 {
    if search.rank_at(at) <= search.rank(node) < end {
      set.has(node) == set.has(search.node_at(at))
    }
  }

  if end > 0 { ranks_hang_together(search, at, end - 1, a, b, set) }
}

// A node's edges to ranked ones have a way around, apart from the one that leads to it.
proof fn other_edges_close_rings(search: Search, node: u32) {
  require not search.is_ranked(node)
  require search.path.size == 0 or is_edge(search.edges, search.node_at(search.path.size - 1), node)
  claim every far: u32 {
    if is_edge(search.edges, node, far)
        and search.is_ranked(far)
        and far != search.node_at(search.path.size - 1) {
      has_way_around(search.edges, node, far) and has_way_around(search.edges, far, node)
    }
  } by {
    prove is_edge(search.edges, far, node) and search.path.size > 0
    others = all_but(search.edges, node, far)
    reach_is_closed(others, node)
    ranks_hang_together(search, 0, search.next_rank, node, far, reach(others, node))
    prove joins(others, node, search.node_at(search.path.size - 1))
    prove search.is_since(0, far) and search.is_since(0, search.node_at(search.path.size - 1))
  }
}

// Once a visit has nothing ahead, `lowest` says whether the edge that led to it is a bridge.
proof fn last_edge_is_judged(search: Search) {
  spec top = search.path.size - 1
  spec from = search.node_at(top - 1)
  spec to = search.node_at(top)

  require top >= 1 and search.path[top].ahead.is_empty()

  claim if search.path[top].lowest == search.rank(to) {
    is_bridge(search.edges, from, to, search.next_rank - search.rank(to))
  } else {
    has_way_around(search.edges, from, to) and has_way_around(search.edges, to, from)
  }

  others = all_but(search.edges, from, to)
  side = reach(others, to)
  reach_is_closed(others, to)
  reach_is_mutual(others, from, to)
  ranks_hang_together(search, top, search.next_rank, from, to, side)
  if search.path[top].lowest == search.rank(to) {
    beyond = nodes_where(node => search.is_since(top, node))
    prove every a: u32, b: u32 {
      if is_edge(search.edges, a, b) and search.is_since(top, a) { search.is_ranked(b) }
    }

    prove every a: u32, b: u32 {
      if joins(others, a, b) and beyond.has(a) { beyond.has(b) }
    }

    prove is_closed(others, beyond)

    // No other edge leaves the nodes that were ranked since, so they're the whole side.
    reach_stays_within(others, to, beyond)
    prove every node: u32 { side.has(node) == search.is_since(top, node) }
    size_is_count(side, search.ranks.size)
    prove range_list(0, search.ranks.size).count(node => side.has(u32(node)))
      == count_from(search.ranks, search.rank(to))
  } else {
    // A way back lands among the piece's earlier nodes, which hang together without this edge.
    ranks_hang_together(search, 0, search.rank(to), to, from, side)
    unfold leads_back_to(search.edges, search.ranks, from, to, search.path[top].lowest)
  }
}

proof fn ways_back_stay(edges: EdgeSet, before: [u32], after: [u32]) {
  require every node: u32 {
    rank_in(before, node) == unranked or rank_in(after, node) == rank_in(before, node)
  }

  claim every from: u32, to: u32, rank: u32 {
    if leads_back_to(edges, before, from, to, rank) { leads_back_to(edges, after, from, to, rank) }
  }
}

proof fn own_ways_back(edges: EdgeSet, ranks: [u32], from: u32, to: u32) {
  claim every far: u32 {
    if is_edge(edges, to, far)
        and far != from
        and rank_in(ranks, far) < rank_in(ranks, to) < unranked {
      leads_back_to(edges, ranks, from, to, rank_in(ranks, far))
    }
  }
}

// A way back from the last visit that passes the one before it is a way back from that one too.
proof fn way_back_is_inherited(search: Search) {
  spec top = search.path.size - 1
  spec lowest = search.path[top].lowest

  require top >= 1

  claim if lowest < search.rank_at(top - 1) {
    leads_back_to(
      search.edges,
      search.ranks,
      search.node_at(top - 2),
      search.node_at(top - 1),
      lowest,
    )
  }
}
