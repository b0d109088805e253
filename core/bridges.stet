// Finds all of a graph's bridges in one depth-first search. A bridge is an edge that's the only way
// between its ends.
//
// The search ranks the nodes in the order that it reaches them. When it goes back over the edge
// that led to a node, that node and all those ranked since are beyond the edge. It's a bridge
// unless one of them has another edge to a lower rank.

import ./forest { Ends }
import ./layers { Layers }

// The number of nodes beyond each bridge, going from its first end to its second.
pub type Bridges { sizes: Map<Ends, u32> }

// A node that the search has yet to go back from. `lowest` is the lowest rank that it and the
// finished nodes beyond it have, or have another edge to. `ahead` has the far ends that are left.
data Visit { node: u32, lowest: u32, ahead: List<u32> }

const unranked = u32.max_value()

type Search {
  ranks: List<u32>,
  next_rank: u32 = 0,
  path: List<Visit> = [],
  sizes: Map<Ends, u32> = Map(),
}

pub fn Bridges.new(layers: Layers) -> Bridges {
  numbers_used = layers.pieces().numbers_used
  var search = Search { ranks: List.filled(numbers_used, unranked) }
  for root in 0..numbers_used {
    if search.ranks[root] == unranked { search.cover_piece(layers, u32(root)) }
  }

  Bridges { sizes: take search.sizes }
}

// The number of nodes on the far side of a bridge. It's known in just one direction, and is none in
// the other, or if the edge isn't a bridge.
pub fn Bridges.size_beyond(self, from: u32, to: u32) -> u32? { @sizes.get((from, to)) }

fn Search.cover_piece(edit self, layers: Layers, root: u32) {
  @enter(layers, root)
  while not @path.is_empty() {
    if @next_unranked() is some(node) { @enter(layers, node) } else { @go_back() }
  }
}

fn Search.enter(edit self, layers: Layers, node: u32) {
  previous = @path.last()?.node
  ahead = layers.far_ends(node)
  var lowest = @next_rank
  for far_end in ahead {
    if far_end != previous { lowest = min(lowest, @ranks[far_end]) }
  }

  @ranks[node] = @next_rank
  @next_rank += 1
  @path.push(Visit { node, lowest, ahead })
}

// Finds a node that the end of the path has an edge to, and that hasn't been reached.
fn Search.next_unranked(edit self) -> u32? {
  edit ahead = @path[@path.size - 1].ahead
  while ahead.last() is some(node) {
    if @ranks[node] == unranked { return node }
    _ = ahead.pop()
  }

  none
}

fn Search.go_back(edit self) {
  Visit { node, lowest, .. } = @path.remove(@path.size - 1)
  if @path.is_empty() { return }

  edit previous = @path[@path.size - 1]
  previous.lowest = min(previous.lowest, lowest)
  if lowest == @ranks[node] { @sizes[(previous.node, node)] = @next_rank - lowest }
}
