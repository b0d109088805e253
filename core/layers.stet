// The layered spanning forest of Holm, de Lichtenberg and Thorup.
//
// Every edge has a level, which starts at 0 and only rises. An edge is either in the spanning
// forest or a spare. Layer i holds the forest edges of level i and above, and the spares of just
// level i, so layer 0's trees are the graph's pieces. Two things hold between calls:
// - Both ends of a spare are in one tree of its layer. So when a forest edge goes, only the layers
//   that it was in can have a replacement.
// - A tree in layer i has at most n / 2^i nodes. So an edge can rise only log2(n) times.
// Hunts for a replacement share an allowance of looks. Once that's spent, a hunt raises each edge
// that it looks at in vain, and that pays for the hunt.

import ./forest { Cut, Ends, Forest, Role }
import ./limits { NodeCount }
import ./pieces { Merge, Split }

// How many looks each hunt adds to the allowance. A look costs far less than raising an edge.
const default_patience = 64

// By default, the allowance holds about one look for each node, which costs less than one large
// raise. Any multiple keeps the amortized bound, but lets that many more removals be slow.
fn max_allowance(patience: Size, node_count: Size) -> Int {
  patience * (node_count / default_patience + 32)
}

// A layer above the first has only the nodes that its edges need, and its own numbers for them.
// `locals` is indexed by the graph's numbers, and `globals` by the layer's.
type Numbering { locals: List<u32> = [], globals: List<u32> = [] }

const absent = u32.max_value()

pub type Layers {
  patience: Size,
  allowance: Int,
  // The spares that hunts have looked at in vain.
  looks: Int = 0,
  // Both are indexed by level. Layer 0 uses the graph's own numbers, and not its Numbering.
  forests: List<Forest>,
  numberings: List<Numbering> = [Numbering {}],
  // The level of each edge that has been raised, with its lower end first.
  levels: Map<Ends, u8> = Map(),
}

// Where an edge is.
pub data Standing { level: u8, role: Role }

pub fn Layers.new(node_count: NodeCount, patience: Size = default_patience) -> Layers {
  allowance = max_allowance(patience, node_count)
  Layers { patience, allowance, forests: [Forest.new(node_count)] }
}

// The forest whose trees are the graph's pieces.
pub fn Layers.spanning(self) -> read Forest { @forests[0] }

// The work of all the hunts so far, so that a test can limit it without a clock.
pub fn Layers.steps(self) -> Int { @looks + @forests.sum(forest => forest.visits) }

pub fn Layers.add_node(edit self) {
  @forests[0].add_node()
  @add_to_allowance()
}

pub inline fn Layers.find_edge(self, a: u32, b: u32) -> Standing? {
  if not @levels.is_empty() and @levels.get(sorted(a, b)) is some(level) {
    return Standing { level, role: @spanning().role_of(a, b) else :spare }
  }

  Standing { level: 0, role: try @spanning().role_of(a, b) }
}

// Adds an edge between two nodes that have none.
pub inline fn Layers.add_edge(edit self, a: u32, b: u32) -> Merge? {
  require a != b

  edit forest = @forests[0]
  (tree_a, tree_b) = (forest.tree_of(a), forest.tree_of(b))
  if tree_a != tree_b { return forest.link(a, b, tree_a, tree_b) }
  forest.add_spare(a, b)
  none
}

pub inline fn Layers.remove_edge(edit self, a: u32, b: u32, standing: Standing) -> Split? {
  Standing { level, role } = standing
  if level > 0 { @levels.swap_remove(sorted(a, b)) }
  if role is :spare {
    @forests[level].remove_spare(@local(level, a), @local(level, b))
    return none
  }

  @add_to_allowance()
  known = if level > 0 { @cut_upper_layers(a, b, level) } else { none }
  cut = @forests[0].cut(a, b)
  if @mend(0, cut, known) is none { @forests[0].split(cut) } else { none }
}

fn Layers.add_to_allowance(edit self) {
  @allowance = min(@allowance + @patience, max_allowance(@patience, @spanning().pieces.node_count))
}

// Takes a link out of each layer from its own down to layer 1, and returns any replacement.
fn Layers.cut_upper_layers(edit self, a: u32, b: u32, top: u8) -> Ends? {
  var replacement: Ends? = none
  for level in reverse 1..=Int(top) {
    cut = @forests[level].cut(@local(level, a), @local(level, b))
    replacement = @mend(level, cut, replacement)
    if replacement is none { _ = @forests[level].split(cut) }
  }

  replacement
}

// Mends a cut with the replacement that a higher layer found, or else hunts for one in this layer.
// Returns the one that it used.
inline fn Layers.mend(edit self, level: Int, cut: Cut, known: Ends?) -> Ends? {
  if known is some(ends) {
    (a, b) = (@local(level, ends.0), @local(level, ends.1))
    (inside, outside) = if @forests[level].tree_of(b) == cut.whole { (a, b) } else { (b, a) }
    @forests[level].rejoin(cut, inside, outside, was_spare: false)
    return known
  }

  (inside, outside) = try @find_replacement(level, cut)
  @forests[level].rejoin(cut, inside, outside, was_spare: true)
  (@global(level, inside), @global(level, outside))
}

// Finds a spare of this level that leaves the smaller side of a cut.
inline fn Layers.find_replacement(edit self, level: Int, cut: Cut) -> Ends? {
  allowed = @allowance
  found = @forests[level].find_leaving(cut, edit @allowance)
  @looks += allowed - @allowance
  if found is none and @allowance == 0 { @raise_until_replacement(level, cut) } else { found }
}

// Finds a spare of this level that leaves the smaller side of a cut, and raises those that turn out
// not to. Only the smaller side is sure to fit in the layer above.
fn Layers.raise_until_replacement(edit self, level: Int, cut: Cut) -> Ends? {
  var in_vain = List<Ends>()
  found = @forests[level].remove_until_leaving(cut, edit in_vain)
  if in_vain.is_empty() { return found }
  @looks += in_vain.size

  if level + 1 == @forests.size {
    @forests.push(Forest.new(0))
    @numberings.push(Numbering {})
  }

  // The tree goes up first, so that the ends of a spare are connected when it follows.
  for link in @forests[level].raise_links(cut.detached.member) {
    (a, b) = @ends_above(level, link)
    edit above = @forests[level + 1]
    (tree_a, tree_b) = (above.tree_of(a), above.tree_of(b))
    if tree_a == tree_b { continue }  // It's there already.
    _ = above.link(a, b, tree_a, tree_b)
    @record_rise(level, link)
  }

  for spare in in_vain {
    (a, b) = @ends_above(level, spare)
    @forests[level + 1].add_spare(a, b)
    @record_rise(level, spare)
  }

  found
}

fn Layers.record_rise(edit self, level: Int, ends: Ends) {
  @levels[sorted(@global(level, ends.0), @global(level, ends.1))] = u8(level + 1)
}

// Returns the numbers that an edge's ends have in the layer above.
fn Layers.ends_above(edit self, level: Int, ends: Ends) -> Ends {
  (@include(level + 1, @global(level, ends.0)), @include(level + 1, @global(level, ends.1)))
}

// Adds a node to a layer, unless it's there, and returns its number in that layer.
fn Layers.include(edit self, level: Int, node: u32) -> u32 {
  edit numbering = @numberings[level]
  numbering.locals.grow_to(Int(node) + 1, absent)
  if numbering.locals[node] == absent {
    numbering.locals[node] = u32(numbering.globals.size)
    numbering.globals.push(node)
    @forests[level].add_node()
  }

  numbering.locals[node]
}

inline fn Layers.local(self, level: Int, node: u32) -> u32 {
  if level == 0 { node } else { @numberings[level].locals[node] }
}

inline fn Layers.global(self, level: Int, node: u32) -> u32 {
  if level == 0 { node } else { @numberings[level].globals[node] }
}

fn sorted(a: u32, b: u32) -> Ends { (min(a, b), max(a, b)) }
