// Finds all of a graph's bridges in one depth-first search. A bridge is an edge that's the only way
// between its ends.
//
// The search ranks the nodes in the order that it reaches them. When it goes back over the edge
// that led to a node, that node and all those ranked since are beyond the edge. It's a bridge
// unless one of them has another edge to a lower rank.

part terms/bridges, proofs/bridges

import ./ends { DirectedEnds, is_pair }
import ./layers { Layers }
import ./limits { max_nodes }
import ./node_sets { NodeSet, nodes_where }
import ./reach {
  EdgeSet, all_but, is_closed, joins, reach, reach_is_closed, reach_is_mutual, reach_stays_within,
  size_is_count,
}

pub type Bridges {
  // The number of nodes beyond each bridge, going from its first end to its second.
  sizes: Map<DirectedEnds, u32>,
  // The edges that were searched.
  pub readonly edges: ProofOnly<EdgeSet>,
}
  claim every (from, to), size in @sizes { is_bridge(@edges, from, to, size) }
  claim every a: u32, b: u32 {
    not is_edge(@edges, a, b) or is_settled(@sizes, @edges, a, b)
  }

// A node that the search has yet to go back from. `lowest` is the lowest rank that it and the
// finished nodes beyond it have, or have another edge to. `ahead` has the far ends that are left.
data Visit { node: u32, lowest: u32, ahead: List<u32> }

const unranked = u32.max_value()

type Search {
  ranks: List<u32>,
  next_rank: u32 = 0,
  path: List<Visit> = [],
  sizes: Map<DirectedEnds, u32> = Map(),
  edges: ProofOnly<EdgeSet>,
}
  claim @ranks.size <= max_nodes and @next_rank <= @ranks.size
  claim every rank in @ranks { rank == unranked or rank < @next_rank }
  claim @next_rank == count_from(@ranks, 0)
  claim every visit in @path { @is_ranked(visit.node) and visit.lowest <= @rank(visit.node) }
  claim every i in 0..@path.size { count_from(@ranks, @rank_at(i)) == @next_rank - @rank_at(i) }
  claim every i in 0..@path.size, j in 0..i { @rank_at(j) < @rank_at(i) }
  claim every i in 1..@path.size { is_edge(@edges, @path[i - 1].node, @path[i].node) }
  claim every a: u32, b: u32 { not is_edge(@edges, a, b) or max(a, b) < @ranks.size }
  claim every visit in @path, far_end in visit.ahead { is_edge(@edges, visit.node, far_end) }
  // An edge from a ranked node to an unranked one is still ahead.
  claim every a: u32, b: u32 {
    if is_edge(@edges, a, b) and @is_ranked(a) and not @is_ranked(b) {
      any i in 0..@path.size { @path[i].node == a and @path[i].ahead.has(b) }
    }
  }
  // No edge leaves the pieces that are finished.
  claim @path.size == 0 or every a: u32, b: u32 {
    if is_edge(@edges, a, b) and @rank(a) < @rank_at(0) { @rank(b) < @rank_at(0) }
  }
  // The nodes that were ranked since a visit began were reached from its node.
  claim every i in 0..@path.size, node: u32 {
    if @is_since(i, node) and node != @path[i].node {
      any from: u32 {
        is_edge(@edges, from, node) and @rank_at(i) <= @rank(from) < @rank(node)
      }
    }
  }
  // `lowest` misses no way back, and is the rank of one.
  claim every i in 0..@path.size, a: u32, b: u32 {
    if @is_way_back(i, a, b) and (i == @path.size - 1 or @rank(a) < @rank_at(i + 1)) {
      @path[i].lowest <= @rank(b)
    }
  }
  claim every i in 0..@path.size {
    @path[i].lowest == @rank_at(i)
      or leads_back_to(@edges, @ranks, @node_at(i - 1), @node_at(i), @path[i].lowest)
  }
  claim every (from, to), size in @sizes { is_bridge(@edges, from, to, size) }
  claim every a: u32, b: u32 {
    if is_edge(@edges, a, b) and @is_ranked(a) and @is_ranked(b) {
      is_settled(@sizes, @edges, a, b)
        or any i in 1..@path.size { is_pair(@path[i - 1].node, @path[i].node, a, b) }
    }
  }

pub fn Bridges.new(layers: Layers, edges: ProofOnly<EdgeSet>) -> Bridges {
  proved require has_just(layers, edges)
  claim identical(result.edges, edges)

  numbers_used = layers.pieces().numbers_used
  var search = Search { ranks: List.filled(numbers_used, unranked), edges }
  for root in 0..numbers_used {
    invariant search.is_of(layers) and identical(search.edges, edges) and search.path.is_empty()
    invariant every node in 0..root { search.is_ranked(u32(node)) }

    if search.ranks[root] == unranked { search.cover_piece(layers, u32(root)) }
  }

  Bridges { sizes: search.sizes, edges }
}

// The number of nodes on the far side of a bridge. It's known in just one direction, and is none in
// the other, or if the edge isn't a bridge.
pub fn Bridges.size_beyond(self, from: u32, to: u32) -> u32? {
  claim if result is some(size) { is_bridge(@edges, from, to, size) }

  @sizes.get((from, to))
}

fn Search.cover_piece(edit self, layers: Layers, root: u32) {
  proved require @is_of(layers) and @path.is_empty() and root < @ranks.size and not @is_ranked(root)
  claim @follows(old self) and @path.is_empty() and @is_ranked(root)

  @enter(layers, root)

  // Each node is entered once, and gone back from once.
  for done in 0..2 * @ranks.size {
    invariant done + @path.size <= 2 * @next_rank

    if @path.is_empty() { return }
    if @next_unranked() is some(node) { @enter(layers, node) } else { @go_back() }
  }
}

fn Search.enter(edit self, layers: Layers, node: u32) {
  proved require @is_of(layers) and node < @ranks.size and not @is_ranked(node)
  proved require @path.size == 0 or is_edge(@edges, @path[@path.size - 1].node, node)
  claim @follows(old self) and @is_ranked(node)
  claim @next_rank == old @next_rank + 1 and @path.size == old @path.size + 1

  previous = @path.last()?.node
  ahead = layers.far_ends(node)
  var lowest = @next_rank
  for done, far_end in ahead {
    invariant lowest <= @next_rank
    invariant every i in 0..done { ahead[i] == previous or lowest <= @rank(ahead[i]) }
    invariant lowest == @next_rank or any far in ahead { far != previous and @rank(far) == lowest }

    if far_end != previous { lowest = min(lowest, @ranks[far_end]) }
  }

  proof other_edges_close_rings(self, node)
  @ranks[node] = @next_rank
  @next_rank += 1
  @path.push(Visit { node, lowest, ahead })
  proof ways_back_stay(@edges, old @ranks, @ranks)

  // The new node's `lowest` is its own rank, or that of a way back from it.
  proof own_ways_back(@edges, @ranks, previous else unranked, node)

  // Only the new node's edges are new ways back.
  prove every i in 0..@path.size, a: u32, b: u32 {
    if @is_way_back(i, a, b) and a != node {
      i < @path.size - 1 and (old self).is_way_back(i, a, b)
    }
  }
}

// Finds a node that the end of the path has an edge to, and that hasn't been reached.
fn Search.next_unranked(edit self) -> u32? {
  proved require @path.size > 0
  claim @follows(old self) and @next_rank == old @next_rank and @path.size == old @path.size
  claim if result is some(node) {
    is_edge(@edges, @path[@path.size - 1].node, node) and not @is_ranked(node)
  } else {
    @path[@path.size - 1].ahead.is_empty()
  }

  next_unranked(edit @path[@path.size - 1].ahead, @ranks)
}

fn next_unranked(edit nodes: List<u32>, ranks: [u32]) -> u32? {
  proved require every node in nodes { node < ranks.size }
  claim every node in nodes { (old nodes).has(node) }
  claim every node in old nodes { nodes.has(node) or ranks[node] != unranked }
  claim if result is some(node) {
    nodes.has(node) and ranks[node] == unranked
  } else {
    nodes.is_empty()
  }

  while nodes.last() is some(node) {
    decreases nodes.size

    if ranks[node] == unranked { return node }
    _ = nodes.pop()
  }

  none
}

fn Search.go_back(edit self) {
  proved require @path.size > 0 and @path[@path.size - 1].ahead.is_empty()
  claim @follows(old self) and @next_rank == old @next_rank and @path.size == old @path.size - 1

  proof if @path.size > 1 {
    last_edge_is_judged(self)
    way_back_is_inherited(self)
  }

  Visit { node, lowest, .. } = @path.remove(@path.size - 1)
  if @path.is_empty() { return }

  edit previous = @path[@path.size - 1]
  previous.lowest = min(previous.lowest, lowest)
  if lowest == @ranks[node] { @sizes[(previous.node, node)] = @next_rank - lowest }

  // The ways back that the visit had covered are now for the one before it to cover.
  prove every a: u32, b: u32 {
    if @is_way_back(@path.size - 1, a, b) {
      (old self).is_way_back(@path.size - 1, a, b)
        and (@rank(a) < @rank(node) or (old self).is_way_back(@path.size, a, b))
    }
  }
}
