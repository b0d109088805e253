// A forest whose trees can be linked and cut in logarithmic time.
//
// Each tree is kept as its Euler tour, which is the round trip that goes along every edge once in
// each direction. A tour has one item for each of those arcs, and one for each node, at any one of
// its visits. It may start anywhere.

import ./sequences { Id, Sequences }

// Stands for a tree until the next link or cut in its forest. It's a small number, so it can also
// index a list.
pub type Tree = Id

// Where an edge is in its tree's tour.
pub type Arcs { there: Id, back: Id }

// `visits` has each node's item. A node that has never been included has none.
pub type Forest { tours: Sequences, visits: List<Id?> }

pub fn Forest.new() -> Forest { Forest { tours: Sequences.new(), visits: [] } }

// Adds a node as a tree of its own, unless it's already in the forest.
pub fn Forest.include(edit self, node: u32) {
  @visits.grow_to(Int(node) + 1, none)
  if @visits[node] is not none { return }

  visit = @tours.add(node)
  @tours.set_mark(visit, :node, true)
  @visits[node] = visit
}

pub fn Forest.tree_of(self, node: u32) -> Tree { @tours.root_of(@visit(node)) }

pub fn Forest.size(self, tree: Tree) -> Size { @tours.count(tree, :node) }

pub fn Forest.nth_node(self, tree: Tree, rank: Size) -> u32 {
  @tours.tag_of(@tours.nth_marked(tree, :node, rank))
}

// Adds an edge between nodes of two different trees. `top_edge` finds it by its number if `is_top`.
pub fn Forest.link(edit self, a: u32, b: u32, edge: u32, is_top: Bool) -> Arcs {
  @include(a)
  @include(b)
  arcs = Arcs { there: @tours.add(edge), back: @tours.add(edge) }
  @tours.set_mark(arcs.there, :top_edge, is_top)

  // The new tour leaves a's at a, goes around b's from b, and comes back.
  (before_a, after_a) = @tours.split(@visit(a))
  (before_b, after_b) = @tours.split(@visit(b))
  var tour = @tours.join(@visit(a), arcs.there)
  for next in [some(@visit(b)), after_b, before_b, some(arcs.back), after_a, before_a] {
    if next is some(stretch) { tour = @tours.join(tour, stretch) }
  }

  arcs
}

// Removes an edge. What lies between its arcs is the tour of one side, and the rest is the other's.
pub fn Forest.cut(edit self, arcs: Arcs) {
  (before, after) = @tours.split(arcs.there)
  comes_back_later = after == @tours.root_of(arcs.back)
  (before_back, after_back) = @tours.split(arcs.back)
  _ = if comes_back_later {
    @tours.join_any(before, after_back)
  } else {
    @tours.join_any(before_back, after)
  }

  @tours.free(arcs.there)
  @tours.free(arcs.back)
}

// Returns one of a tree's top edges, which are those that aren't in the layer above too.
pub fn Forest.top_edge(self, tree: Tree) -> u32? {
  if @tours.count(tree, :top_edge) == 0 { return none }
  @tours.tag_of(@tours.nth_marked(tree, :top_edge, 0))
}

pub fn Forest.clear_top(edit self, arcs: Arcs) { @tours.set_mark(arcs.there, :top_edge, false) }

// Records whether a node has any edges in this layer that aren't in the forest.
pub fn Forest.set_has_spares(edit self, node: u32, has_spares: Bool) {
  @tours.set_mark(@visit(node), :spare_edges, has_spares)
}

pub fn Forest.count_nodes_with_spares(self, tree: Tree) -> Size { @tours.count(tree, :spare_edges) }

pub fn Forest.nth_node_with_spares(self, tree: Tree, rank: Size) -> u32 {
  @tours.tag_of(@tours.nth_marked(tree, :spare_edges, rank))
}

fn Forest.visit(self, node: u32) -> Id { @visits[node] else panic("the node has been included") }
