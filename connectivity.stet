// Tracks the connected pieces of an undirected graph as edges come and go in any order, and
// announces each split and merge.
//
// Nodes are numbered from 0. Asking whether two are connected takes O(log n) time, and adding or
// removing an edge takes O(log^2 n), amortized. A call that fails changes nothing.

pub module

import bitset { BitSet }
import ./core/layers { Layers }
import ./core/limits
import ./core/pieces as register { Pieces }

// The forest uses 32-bit indexes, of which a node can need four, and a pair of joined nodes one.
pub const max_nodes = limits.max_nodes
pub const max_joined_pairs = 4_000_000_000

pub type NodeCount = limits.NodeCount

// Names a piece. Nodes that are added, and sides that split off, get the next unused number.
pub type PieceId = register.PieceId

// A piece's `id`, and its `size` in nodes.
pub type Piece = register.Piece

// Two pieces became one. `kept` is the joined piece, and `absorbed` is the one that's gone.
pub type Merge = register.Merge

// One piece became two. `kept` is what's left of it, and `detached` is the new piece.
pub type Split = register.Split

pub type Problem = no_such_node(Int) | no_such_edge(Int, Int) | too_many_nodes | too_many_edges

Problem is Shown {
  fn text(self) -> Text {
    match self {
      :no_such_node(node) => "there is no node {node}"
      :no_such_edge(a, b) => "there is no edge between nodes {a} and {b}"
      :too_many_nodes => "a graph can't have more than {max_nodes} nodes"
      :too_many_edges => "a graph can't have edges between more than {max_joined_pairs} pairs"
    }
  }
}

pub type Graph {
  // These see one edge between each pair of joined nodes, and no loops.
  layers: Layers,
  // The number of edges between two nodes that the layers don't see.
  extras: Map<(u32, u32), Size> = Map(),
  // The lower end of each pair that has ever been in `extras`, which spares most removals a lookup.
  had_extras: BitSet = BitSet.new(),
  joined_pairs: Size = 0,
  // Each parallel edge counts, and so does each loop.
  pub readonly edge_count: Size = 0,
}

// Makes a graph with no edges, in which node i is alone in piece i.
pub fn Graph.new(node_count: NodeCount = 0) -> Graph { Graph { layers: Layers.new(node_count) } }

// Adds a node, as a piece of its own, and returns its number.
pub fn Graph.add_node(edit self) -> Int fails Problem {
  if @node_count() >= max_nodes { fail :too_many_nodes }
  @layers.add_node()
  @node_count() - 1
}

// Adds an edge, and returns the merge if it joined two pieces. The larger of them keeps its
// identifier, or the older if they're the same size. Parallel edges and loops are allowed.
pub fn Graph.add_edge(edit self, a: Int, b: Int) -> ignorable Merge? fails Problem {
  (low, high) = @ends(a, b)
  is_new = if a == b { not @extras.has((low, high)) } else { @layers.find_edge(low, high) is none }
  if is_new and @joined_pairs >= max_joined_pairs { fail :too_many_edges }
  @joined_pairs += Int(is_new)
  @edge_count += 1
  if is_new and a != b { return @layers.add_edge(low, high) }

  @extras.get_or_insert((low, high), 0) += 1
  @had_extras.add(low)
  none
}

// Removes one edge between two nodes, and returns the split if no other way joins them. The larger
// side keeps the identifier, or the side of the lower-numbered end if they're the same size.
pub fn Graph.remove_edge(edit self, a: Int, b: Int) -> ignorable Split? fails Problem {
  (low, high) = @ends(a, b)
  if @had_extras.has(low) and edit @extras.get((low, high)) is some(count) {
    @edge_count -= 1
    count -= 1
    if count == 0 {
      @extras.swap_remove((low, high))
      @joined_pairs -= Int(a == b)
    }

    return none
  }

  standing = @layers.find_edge(low, high) else fail :no_such_edge(a, b)
  @joined_pairs -= 1
  @edge_count -= 1
  @layers.remove_edge(low, high, standing)
}

// Whether a path joins two nodes. A node is always connected to itself.
pub fn Graph.is_connected(self, a: Int, b: Int) -> Bool fails Problem {
  @tree_of(@node(a)) == @tree_of(@node(b))
}

// The piece that a node is in.
pub fn Graph.piece_of(self, node: Int) -> Piece fails Problem {
  @register().piece_at(@tree_of(@node(node)))
}

// The number of nodes in a piece, or none if no piece has that identifier now.
pub fn Graph.size_of(self, id: PieceId) -> Size? { @register().size_of(id) }

// Lists a piece's nodes in increasing order, or returns none if no piece has that identifier now.
// Its time depends on the size of that piece, and not on the rest of the graph.
pub fn Graph.nodes_in(self, id: PieceId) -> List<Int>? {
  side = try @register().side_of(id)
  var nodes = @layers.spanning().nodes_with(side.member)
  nodes.sort_by_int(node => node)
  nodes
}

// Lists every piece, in no particular order.
pub fn Graph.pieces(self) -> List<Piece> { @register().list() }

// The number of parallel edges between two nodes.
pub fn Graph.edges_between(self, a: Int, b: Int) -> Size fails Problem {
  (low, high) = @ends(a, b)
  (@extras.get((low, high)) else 0) + Int(@layers.find_edge(low, high) is not none)
}

pub fn Graph.node_count(self) -> Size { @register().node_count }

pub fn Graph.piece_count(self) -> Size { @register().count }

fn Graph.register(self) -> read Pieces { @layers.spanning().pieces }

// Checks a caller's number for a node.
fn Graph.node(self, number: Int) -> u32 fails Problem {
  if not 0 <= number < @node_count() { fail :no_such_node(number) }
  u32(number)
}

// Checks an edge's ends, and puts the lower first, so that their order never matters.
inline fn Graph.ends(self, a: Int, b: Int) -> (u32, u32) fails Problem {
  (first, second) = (@node(a), @node(b))
  low = min(first, second)
  (low, first + second - low)
}

fn Graph.tree_of(self, node: u32) -> register.Slot { @layers.spanning().tree_of(node) }
