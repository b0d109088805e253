// The terms of the claims about bridges, and about the search for them.

part of bridges

// The layers have these edges, apart from the loops.
pub spec fn has_just(layers: Layers, edges: EdgeSet) -> Bool {
  layers.is_sound()
    and (every a: u32, b: u32 { layers.has_edge(a, b) == is_edge(edges, a, b) })
    and every a: u32, b: u32 {
      not is_edge(edges, a, b) or max(a, b) < layers.pieces().numbers_used
    }
}

pub spec fn is_edge(edges: EdgeSet, a: u32, b: u32) -> Bool { a != b and joins(edges, a, b) }

pub spec fn has_way_around(edges: EdgeSet, a: u32, b: u32) -> Bool {
  reach(all_but(edges, a, b), a).has(b)
}

pub spec fn is_bridge(edges: EdgeSet, from: u32, to: u32, size: Int) -> Bool {
  not has_way_around(edges, to, from) and reach(all_but(edges, from, to), to).size() == size
}

spec fn rank_in(ranks: [u32], node: u32) -> u32 { ranks.get(node) else unranked }

spec fn Search.rank(self, node: u32) -> u32 { rank_in(@ranks, node) }

spec fn Search.is_ranked(self, node: u32) -> Bool { @rank(node) != unranked }

spec fn Search.node_at(self, at: Int) -> u32 { @path.get(at)?.node else unranked }

spec fn Search.rank_at(self, at: Int) -> u32 { @rank(@node_at(at)) }

// The node has been ranked since a visit on the path began.
spec fn Search.is_since(self, at: Int, node: u32) -> Bool {
  @is_ranked(node) and @rank(node) >= @rank_at(at)
}

// An edge from such a node to an earlier one, other than the edge that led to the visit.
spec fn Search.is_way_back(self, at: Int, a: u32, b: u32) -> Bool {
  is_way_back(@edges, @ranks, @node_at(at - 1), @node_at(at), a, b)
}

spec fn is_way_back(edges: EdgeSet, ranks: [u32], from: u32, to: u32, a: u32, b: u32) -> Bool {
  is_edge(edges, a, b)
    and rank_in(ranks, b) < rank_in(ranks, to) <= rank_in(ranks, a) < unranked
    and (a, b) != (to, from)
}

spec fn leads_back_to(edges: EdgeSet, ranks: [u32], from: u32, to: u32, rank: u32) -> Bool {
  opaque

  any a: u32, b: u32 {
    is_way_back(edges, ranks, from, to, a, b) and rank_in(ranks, b) == rank
  }
}

spec fn count_from(ranks: [u32], first: Int) -> Int {
  ranks.count(rank => first <= rank < unranked)
}

spec fn Search.is_of(self, layers: Layers) -> Bool {
  has_just(layers, @edges) and @ranks.size == layers.pieces().numbers_used
}

spec fn Search.follows(self, before: Search) -> Bool {
  identical(@edges, before.edges)
    and @ranks.size == before.ranks.size
    and every node: u32 { @is_ranked(node) or not before.is_ranked(node) }
}

// The edge is listed as a bridge, or isn't one.
spec fn is_settled(sizes: Map<DirectedEnds, u32>, edges: EdgeSet, a: u32, b: u32) -> Bool {
  sizes.has((a, b))
    or sizes.has((b, a))
    or (has_way_around(edges, a, b) and has_way_around(edges, b, a))
}
