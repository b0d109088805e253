// The layered spanning forest of Holm, de Lichtenberg and Thorup.
//
// Every edge has a level, which starts at 0 and only rises. An edge is either in the spanning
// forest or a spare. Layer i holds the forest edges of level i and above, and the spares of just
// level i, so layer 0's trees are the graph's pieces. Two things hold between calls:
// - Both ends of a spare are in one tree of its layer. So when a forest edge goes, only the layers
//   that it was in can have a replacement.
// - A tree in layer i has at most n / 2^i nodes. So an edge can rise only log2(n) times.
// Hunts for a replacement share an allowance of looks. Once that's spent, a hunt raises each edge
// that it looks at in vain, and that pays for the hunt.

import ./forest { Arcs, Forest, Tree }

// How many looks each node and each hunt add to the allowance, which holds at most this many for
// each node. A look costs far less than raising an edge. Any constant keeps the time bound.
const default_patience = 64

pub type EdgeId = index of Layers.edges

// A spare's place in the list of those at one node.
type Neighbors { previous: EdgeId? = none, next: EdgeId? = none }

type Edge {
  ends: [u32; 2],
  level: u8 = 0,
  // A forest edge has arcs in each layer up to its level, and a spare has none.
  arcs: List<Arcs> = [],
  neighbors: [Neighbors; 2] = [Neighbors {}; 2],
}

// `first_spares` has the start of each node's list of spares.
type Layer { forest: Forest = Forest.new(), first_spares: List<EdgeId?> = [] }

pub type Layers {
  patience: Size,
  allowance: Int = 0,
  max_allowance: Int = 0,
  layers: List<Layer>,
  edges: List<Edge> = [],
  free_edges: List<EdgeId> = [],
}

// What adding an edge did. The trees are those that its ends were in before.
pub type Insertion = spare | joined(Tree, Tree)

// What removing an edge did. The tree is the one that it was in before.
pub type Removal = spare | replaced(Tree) | split(Tree)

pub fn Layers.new(patience: Size = default_patience) -> Layers {
  Layers { patience, layers: [Layer {}] }
}

// The forest whose trees are the graph's pieces.
pub fn Layers.spanning(self) -> read Forest { @layers[0].forest }

pub fn Layers.add_node(edit self, node: u32) {
  @layers[0].forest.include(node)
  @max_allowance += @patience
  @allowance += @patience
}

pub fn Layers.add_edge(edit self, a: u32, b: u32) -> (EdgeId, Insertion) {
  require a != b

  edge = @free_edges.pop() else EdgeId(@edges.size)
  added = Edge { ends: [a, b] }
  if Int(edge) == @edges.size { @edges.push(added) } else { @edges[edge] = added }

  (tree_a, tree_b) = (@spanning().tree_of(a), @spanning().tree_of(b))
  if tree_a == tree_b {
    @list_spare(edge)
    return (edge, :spare)
  }

  @link_to_level(edge)
  (edge, :joined(tree_a, tree_b))
}

pub fn Layers.remove_edge(edit self, edge: EdgeId) -> Removal {
  @free_edges.push(edge)
  if edge.arcs.is_empty() {
    @unlist_spare(edge)
    return :spare
  }

  [a, b] = edge.ends
  tree = @spanning().tree_of(a)
  @allowance = min(@allowance + @patience, @max_allowance)
  for level, arcs in replace(edit edge.arcs, []) { @layers[level].forest.cut(arcs) }
  for level in reverse 0..=Int(edge.level) {
    if @find_replacement(level, @smaller_tree(level, a, b)) is some(replacement) {
      @unlist_spare(replacement)
      @link_to_level(replacement)
      return :replaced(tree)
    }
  }

  :split(tree)
}

fn Layers.smaller_tree(self, level: Int, a: u32, b: u32) -> Tree {
  forest = @layers[level].forest
  (tree_a, tree_b) = (forest.tree_of(a), forest.tree_of(b))
  if forest.size(tree_a) <= forest.size(tree_b) { tree_a } else { tree_b }
}

// Finds a spare of this level that leaves the tree, which has to be the smaller side of a cut.
fn Layers.find_replacement(edit self, level: Int, tree: Tree) -> EdgeId? {
  for rank in 0..@layers[level].forest.count_nodes_with_spares(tree) {
    node = @layers[level].forest.nth_node_with_spares(tree, rank)
    var next = @layers[level].first_spares[node]
    while next is some(spare) {
      if @allowance == 0 { return @raise_until_replacement(level, tree) }
      if @leaves(spare, tree, from: node) { return spare }
      @allowance -= 1
      next = @edges[spare].neighbors_at(node).next
    }
  }

  none
}

// Finds a spare of this level that leaves the tree, and raises those that turn out not to. Only the
// smaller side of a cut is sure to fit in the layer above.
fn Layers.raise_until_replacement(edit self, level: Int, tree: Tree) -> EdgeId? {
  if level + 1 == @layers.size { @layers.push(Layer {}) }

  // The tree goes up first, so that the ends of a spare are connected when it follows.
  while @layers[level].forest.top_edge(tree) is some(number) {
    edge = EdgeId(number)
    @layers[level].forest.clear_top(edge.arcs[level])
    edge.level += 1
    @link_to_level(edge)
  }

  while @layers[level].forest.count_nodes_with_spares(tree) > 0 {
    node = @layers[level].forest.nth_node_with_spares(tree, 0)
    while @layers[level].first_spares[node] is some(spare) {
      if @leaves(spare, tree, from: node) { return spare }
      @unlist_spare(spare)
      spare.level += 1
      @list_spare(spare)
    }
  }

  none
}

// Whether a spare at one of a tree's nodes has its other end outside that tree.
fn Layers.leaves(self, spare: EdgeId, tree: Tree, from: u32) -> Bool {
  far_end = spare.ends[1 - @edges[spare].side_of(from)]
  @layers[spare.level].forest.tree_of(far_end) != tree
}

// Puts an edge in the forest of each layer up to its level that doesn't have it yet.
fn Layers.link_to_level(edit self, edge: EdgeId) {
  [a, b] = edge.ends
  for level in edge.arcs.size..=Int(edge.level) {
    arcs = @layers[level].forest.link(a, b, u32(edge), is_top: level == edge.level)
    edge.arcs.push(arcs)
  }
}

// Puts a spare at the start of each of its ends' lists, in the layer of its level.
fn Layers.list_spare(edit self, spare: EdgeId) {
  edit layer = @layers[spare.level]
  for side in 0..2 {
    node = spare.ends[side]
    layer.first_spares.grow_to(Int(node) + 1, none)
    next = replace(edit layer.first_spares[node], spare)
    spare.neighbors[side] = Neighbors { next }
    if next is some(other) {
      @edges[other].neighbors_at(node).previous = spare
    } else {
      layer.forest.set_has_spares(node, true)
    }
  }
}

fn Layers.unlist_spare(edit self, spare: EdgeId) {
  edit layer = @layers[spare.level]
  for side in 0..2 {
    node = spare.ends[side]
    Neighbors { previous, next } = spare.neighbors[side]
    if next is some(other) { @edges[other].neighbors_at(node).previous = previous }
    if previous is some(other) {
      @edges[other].neighbors_at(node).next = next
    } else {
      layer.first_spares[node] = next
      if next is none { layer.forest.set_has_spares(node, false) }
    }
  }
}

fn Edge.side_of(self, node: u32) -> Int { Int(@ends[1] == node) }

fn Edge.neighbors_at(self, node: u32) -> edit Neighbors { @neighbors[@side_of(node)] }
