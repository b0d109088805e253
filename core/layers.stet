// The layered spanning forest of Holm, de Lichtenberg and Thorup.
//
// Every edge has a level, which starts at 0 and only rises. An edge is either in the spanning
// forest or a spare. Layer i holds the forest edges of level i and above, and the spares of just
// level i, so layer 0's trees are the graph's pieces. Two things hold between calls:
// - Both ends of a spare are in one tree of its layer. So when a forest edge goes, only the layers
//   that it was in can have a replacement.
// - A tree in layer i has at most n / 2^i nodes. So an edge can rise only log2(n) times.
// Hunts for a replacement share an allowance of looks. Once that's spent, or forfeited by searching
// the same nodes too often, a hunt raises each edge that it looks at in vain, and that pays for it.

part terms/layers, proofs/layers

import ./ends {
  DirectedEnds, Ends, SortedEnds, are_distinct, has_pair, is_pair, lower_first, sorted,
}
import ./forest {
  Cut, Forest, exact_forest, hunt_still_holds, links_are_within_trees, trees_are_spanned,
}
import ./limits { NodeCount, max_nodes }
import ./node_sets { NodeSet, nodes_where }
import ./pieces {
  Merge, PieceId, Pieces, Split, has_same_pieces, is_departure, is_merge, is_new_node, is_split,
  is_trade,
}
import ./row { Role }

// How many looks each hunt adds to the allowance. A look costs far less than raising an edge.
const default_patience = 64

// By default, the allowance holds about one look for each node, which costs less than one large
// raise. Any multiple keeps the amortized bound, but lets that many more removals be slow.
fn max_allowance(patience: u16, node_count: NodeCount) -> Size {
  patience * (node_count / default_patience + 32)
}

// A layer above the first has only the nodes that its edges need, and its own numbers for them.
// `locals` is indexed by the graph's numbers, and `globals` by the layer's.
type Numbering { locals: List<u32> = [], globals: List<u32> = [] }

const absent = u32.max_value()

pub type Layers {
  patience: u16,
  allowance: Size,
  // Both are indexed by level. Layer 0 uses the graph's own numbers, and not its Numbering.
  forests: List<Forest>,
  numberings: List<Numbering> = [Numbering {}],
  // The level of each edge that has been raised.
  levels: Map<SortedEnds, u8> = Map(),
  // Whether the tested claim of `raise_tree` has held on every call so far.
  has_raised_whole_trees: ProofOnly<Bool> = proof_only(true),
}
  claim @forests.size >= 1 and @numberings.size == @forests.size
  claim every level in 1..@forests.size {
    @numberings[level].is_valid(
      @forests[level].pieces.numbers_used,
      @forests[0].pieces.numbers_used,
    )
  }
  claim every level in 2..@forests.size, node in @numberings[level].globals {
    @numberings[level - 1].has(node)
  }
  claim every _, level in @levels { 1 <= level < @forests.size }
  claim every method { (old self).is_trusted() or not @is_trusted() }

// Where an edge is.
pub data Standing { level: u8, role: Role }

pub fn Layers.new(node_count: NodeCount, patience: u16 = default_patience) -> Layers {
  claim result.is_sound() and result.pieces() == Pieces.new(node_count)
  claim every a: u32, b: u32 { not result.has_edge(a, b) }
  claim if result.is_trusted() { result.is_exact() and result.spanning().has_own_ids() }

  allowance = max_allowance(patience, node_count)
  Layers { patience, allowance, forests: [Forest.new(node_count)] }
}

// The forest whose trees are the graph's pieces.
pub fn Layers.spanning(self) -> read Forest { @forests[0] }

pub fn Layers.pieces(self) -> read Pieces { @forests[0].pieces }

// The work of all the hunts so far, which may wrap. The trials' share of it decides when a survey
// is made (cutoff.stet), and tests use it to limit the hunts without a clock.
pub fn Layers.steps(self) -> Int {
  var steps = 0
  for forest in @forests { steps +%= forest.steps }
  steps
}

pub fn Layers.add_node(edit self) {
  proved require @is_sound() and @pieces().numbers_used < max_nodes
  claim @is_sound() and @has_same_edges(old self) and is_new_node((old self).pieces(), @pieces())
  claim if @is_trusted() and (old self).is_exact() {
    @is_exact() and @spanning().has_labeled_new_node((old self).spanning())
  }

  @forests[0].add_node()
  @add_to_allowance()
}

// Takes a node that has no edges out of its piece. It stays in any upper layers, as a tree of one.
pub fn Layers.remove_node(edit self, node: u32) {
  spec before = (old self).spanning()

  proved require @is_sound() and @has(0, node)
  claim @is_sound() and @has_same_edges(old self)
  claim is_departure(before.pieces, @pieces(), PieceId(before.id(node)))
  claim if @is_trusted() and (old self).is_exact() {
    @is_exact() and @spanning().has_unlabeled(before, node)
  }

  @forests[0].remove_node(node)
}

pub fn Layers.give_id(edit self, member: u32, id: PieceId) {
  spec before = (old self).spanning()

  proved require @is_sound() and @has(0, member)
  claim @is_sound() and @has_same_edges(old self)
  claim is_trade(before.pieces, @pieces(), PieceId(before.id(member)), id)
  claim if @is_trusted() and (old self).is_exact() {
    @is_exact() and @spanning().has_traded(before, before.id(member), Int(id))
  }

  @forests[0].give_id(member, id)
}

pub fn Layers.take_back_ids(edit self, first: Size) {
  proved require @is_sound()
  claim @is_sound() and @has_same_edges(old self)
  claim has_same_pieces((old self).pieces(), @pieces()) and @pieces().ids_used == first
  claim if @is_trusted() and (old self).is_exact() {
    @is_exact() and @spanning().has_same_ids((old self).spanning())
  }

  @forests[0].take_back_ids(first)
}

pub inline fn Layers.find_edge(self, a: u32, b: u32) -> Standing? {
  proved require @is_sound() and @has(0, a)
  claim result == @standing_of(a, b)

  if not @levels.is_empty() and @levels.get(lower_first(a, b)) is some(level) {
    return Standing { level, role: @spanning().role_of(a, b) else :spare }
  }

  Standing { level: 0, role: try @spanning().role_of(a, b) }
}

// Lists the nodes that a node has an edge to, in no particular order.
pub fn Layers.far_ends(self, node: u32) -> List<u32> {
  proved require @is_sound() and @has(0, node)
  claim every other: u32 { result.has(other) == @has_edge(node, other) }
  claim every i in 0..result.size, j in 0..i { result[i] != result[j] }

  // Layer 0 has every link, but a spare is only in its own layer.
  var found = copy @forests[0].far_ends(node, :link)
  for level in 0..@forests.size {
    invariant every other: u32 {
      found.has(other)
        == (@role_at(0, node, other) == :link
          or (@role_at(@level_of(node, other), node, other) == :spare
            and @level_of(node, other) < level))
    }

    spares = @spares_at(level, node)
    prove every other: u32 { @is_placed(node, other) }
    prove every other in spares { @level_of(node, other) == level and not found.has(other) }
    found.extend(spares)
  }

  found
}

fn Layers.spares_at(self, level: Int, node: u32) -> List<u32> {
  proved require 0 <= level < @forests.size and @has(0, node)
  claim every other: u32 {
    result.has(other) == (@role_at(level, node, other) == :spare)
  }

  claim every i in 0..result.size, j in 0..i { result[i] != result[j] }

  if level > 0 and not @numberings[level].has(node) { return [] }
  @forests[level].far_ends(@local(level, node), :spare).map(other => @global(level, other))
}

// Adds an edge between two nodes that have none.
pub inline fn Layers.add_edge(edit self, a: u32, b: u32) -> Merge? {
  spec before = (old self).spanning()

  proved require @is_sound() and @has(0, a) and @has(0, b) and a != b and not @has_edge(a, b)
  claim @is_sound() and @has_edge(a, b) and @differs_only_in(a, b, old self)
  claim (result is none) == (before.id(a) == before.id(b))
  claim if @is_trusted() and (old self).is_exact() {
    @is_exact() and (result is not none or @spanning().has_same_ids(before))
  }

  claim if result is some(merge) {
    is_merge(before.pieces, @pieces(), merge)
      and is_pair(before.id(a), before.id(b), Int(merge.absorbed.id), Int(merge.kept.id))
      and (not @is_trusted()
        or @spanning().has_relabeled(before, Int(merge.absorbed.id), Int(merge.kept.id)))
  } else {
    identical(@pieces(), (old self).pieces())
  }

  edit forest = @forests[0]
  (tree_a, tree_b) = (forest.tree_of(a), forest.tree_of(b))
  if tree_a != tree_b { return forest.link(a, b, tree_a, tree_b) }
  forest.add_spare(a, b)
  none
}

pub inline fn Layers.remove_edge(edit self, a: u32, b: u32, standing: Standing) -> Split? {
  spec before = (old self).spanning()

  proved require @is_sound() and @standing_of(a, b) == standing
  claim @is_sound() and not @has_edge(a, b) and @keeps_others(a, b, old self)
  claim if @is_trusted() and (old self).is_exact() { @is_exact() }
  claim if @is_trusted() and (old self).is_exact() {
    if result is some(split) {
      @spanning().has_parted(before, a, b, split)
    } else {
      @spanning().has_same_ids(before)
    }
  }

  claim if result is some(split) {
    is_split(before.pieces, @pieces(), split) and Int(split.kept.id) == before.id(a)
  } else {
    identical(@pieces(), (old self).pieces())
  }

  Standing { level, role } = standing
  if level > 0 { @levels.swap_remove(lower_first(a, b)) }
  if role is :spare {
    @forests[level].remove_spare(@local(level, a), @local(level, b))
    return none
  }

  @add_to_allowance()
  known = if level > 0 { @cut_upper_layers(a, b, level) } else { none }
  cut = @cut(0, a, b)
  replacement = @mend(0, cut, known, proof_only((a, b)))
  proof removal_is_complete(self, a, b, replacement)
  if replacement is none { @split(0, cut) } else { none }
}

// Fills the allowance. Only work that takes as long as spending it can pay for that.
pub fn Layers.renew_allowance(edit self) {
  claim identical(self, Layers { ..old self, allowance: @allowance })

  @allowance = max_allowance(@patience, @pieces().node_count)
}

fn Layers.add_to_allowance(edit self) {
  @allowance = min(@allowance + @patience, max_allowance(@patience, @pieces().node_count))
}

// Takes a link out of each layer from its own down to layer 1, and returns any replacement.
fn Layers.cut_upper_layers(edit self, a: u32, b: u32, top: u8) -> Ends? {
  proved require 1 <= top < @forests.size and @is_removing(a, b, top, none)
  claim @is_removing(a, b, 0, result) and @keeps_others(a, b, old self)
  claim identical(@forests[0], (old @forests)[0])
  claim if @is_trusted() and (old self).is_exact() {
    @is_exact() and (result is none or @are_in_one_tree(1, a, b))
  }

  var replacement: Ends? = none
  for level in reverse 1..Int(top) + 1 {
    invariant level <= @forests.size and @is_removing(a, b, level - 1, replacement)
    invariant @keeps_others(a, b, old self) and identical(@forests[0], (old @forests)[0])
    invariant (old self).is_trusted() or not @is_trusted()
    invariant if @is_trusted() and (old self).is_exact() {
      @is_exact() and (replacement is none or @are_in_one_tree(level, a, b))
    }

    spec whole = self
    proof if @is_exact() { edge_is_within_tree(self, level, a, b) }
    cut = @cut(level, a, b)
    prove @are_in_one_tree(level + 1, a, b) == whole.are_in_one_tree(level + 1, a, b)
    replacement = @mend(level, cut, replacement, proof_only((a, b)))
    prove if @is_trusted() and (old self).is_exact() and replacement is not none {
      @is_exact() and @forests[level].has_same_ids(whole.forests[level])
    }

    if replacement is none { _ = @split(level, cut) }
  }

  replacement
}

inline fn Layers.cut(edit self, level: Int, a: u32, b: u32) -> Cut {
  proved require @role_at(level, a, b) == :link
  claim @is_after(old self, level, a, b, none) and @keeps_below(level, old self)
  claim @changed_only(level, old self)
  claim (old @forests)[level].is_cut_at(result, @local_of(level, a), @local_of(level, b))
  claim if @is_trusted() and (old self).is_exact() {
    @is_cut(level, result) and (old @forests)[level].has_rejoined(@forests[level], result)
  }

  @forests[level].cut(@local(level, a), @local(level, b))
}

inline fn Layers.split(edit self, level: Int, cut: Cut) -> Split {
  spec before = (old @forests)[level].pieces

  proved require @has_sides(level, cut)
  claim @forests.size == old @forests.size and every a: u32, b: u32 { @is_unmoved(a, b, old self) }
  claim @changed_only(level, old self)
  claim is_split(before, @forests[level].pieces, result)
    and (old @forests)[level].is_split_of(cut, result)
  claim if @is_trusted()
      and (old self).is_cut(level, cut)
      and (old @forests)[level].has_hunted(cut, none) {
    @is_exact() and @forests[level].has_same_ids((old @forests)[level])
  }

  @forests[level].split(cut)
}

// Mends a cut with the replacement that a higher layer found, or else hunts for one in this layer.
// Returns the one that it used.
inline fn Layers.mend(
  edit self,
  level: Int,
  cut: Cut,
  known: Ends?,
  removed: ProofOnly<Ends>,
) -> Ends? {
  spec x = removed.0
  spec y = removed.1

  proved require @has_sides(level, cut) and @is_link_in(x, y, 0, level) and @level_of(x, y) == 0
  proved require @has_placed_all_but(x, y, known, level + 1)
  proved require @has(level, x)
    and @has(level, y)
    and is_pair(cut.kept.member, cut.detached.member, @local_of(level, x), @local_of(level, y))
  claim @is_removing(x, y, level - 1, result) and @has_same_edges(old self)
  claim @keeps_below(level, old self) and (known is none or result is not none)
  claim if @is_trusted()
      and (old self).is_cut(level, cut)
      and (known is none or (old self).are_in_one_tree(level + 1, x, y)) {
    if result is none {
      @has_hunted(level, cut, none, old self)
    } else {
      @is_exact() and @forests[level].has_rejoined((old @forests)[level], cut)
    }
  }

  if known is some(ends) {
    proof if @is_cut(level, cut) and @are_in_one_tree(level + 1, x, y) {
      replacement_crosses_cut(self, level, removed, ends)
    }

    (a, b) = (@local(level, ends.0), @local(level, ends.1))
    (inside, outside) = if @forests[level].tree_of(b) == cut.whole { (a, b) } else { (b, a) }
    @forests[level].rejoin(cut, inside, outside, was_spare: false)
    return known
  }

  (inside, outside) = try @find_replacement(level, cut)
  (a, b) = (@global(level, inside), @global(level, outside))
  spec hunted = self
  proof has_role_by_global(self, level, (inside, outside))
  @forests[level].rejoin(cut, inside, outside, was_spare: true)
  proof { spare_became_replacement(hunted, self, level, removed, a, b) }

  (a, b)
}

// Finds a spare of this level that leaves the smaller side of a cut.
inline fn Layers.find_replacement(edit self, level: Int, cut: Cut) -> DirectedEnds? {
  proved require @has_sides(level, cut) and @has_placed_all_in(level)
  claim @has_only_raised(level, old self) and @keeps_below(level, old self)
  claim if result is some((a, b)) { @forests[level].role(a, b) == :spare }
  claim if @is_trusted() and (old self).is_cut(level, cut) {
    @has_hunted(level, cut, result, old self)
  }

  found = @forests[level].find_leaving(cut, edit @allowance)
  if found is none and @allowance == 0 { @raise_until_replacement(level, cut) } else { found }
}

// Finds a spare of this level that leaves the smaller side of a cut, and raises those that turn out
// not to. Only the smaller side is sure to fit in the layer above.
fn Layers.raise_until_replacement(edit self, level: Int, cut: Cut) -> DirectedEnds? {
  proved require @has_sides(level, cut) and @has_placed_all_in(level)
  claim @has_only_raised(level, old self) and @keeps_below(level, old self)
  claim if result is some((a, b)) { @forests[level].role(a, b) == :spare }
  claim if @is_trusted() and (old self).is_cut(level, cut) {
    @has_hunted(level, cut, result, old self)
  }

  var in_vain = List<Ends>()
  found = @take_spares(level, cut, edit in_vain)
  if in_vain.is_empty() { return found }

  spec emptied = self
  if level + 1 == @forests.size { @add_layer() }
  spec ready = self

  // The tree goes up first, so that the ends of a spare are connected when it follows.
  @raise_tree(level, cut)
  prove every (a, b) in in_vain {
    @is_unmoved(@global_of(level, a), @global_of(level, b), emptied)
  }

  spec half_raised = self
  proof if @is_trusted() and (old self).is_cut(level, cut) {
    detached_side_is_one_tree_above(self, level, in_vain)
  }

  @raise_spares(level, in_vain)
  proof all_are_placed_again(old self, ready, half_raised, self, level, in_vain)
  proof if @is_trusted() and (old self).is_cut(level, cut) {
    prove @is_cut(level, cut)
    hunt_still_holds(emptied.forests[level], @forests[level], cut, found)
  }

  found
}

fn Layers.take_spares(edit self, level: Int, cut: Cut, edit taken: List<Ends>) -> DirectedEnds? {
  proved require @has_sides(level, cut) and @has_placed_all_in(level) and taken.is_empty()
  claim @keeps_below(level, old self) and @has_taken(level, taken, old self) and are_distinct(taken)
  claim @has_placed_all_in(level) and (taken.size > 0 or @has_only_raised(level, old self))
  claim every (a, b) in taken {
    @forests[level].can_join(a, b) and @is_link_in(@global_of(level, a), @global_of(level, b), 0, 0)
  }

  claim if @is_trusted() and (old self).is_cut(level, cut) {
    @has_hunted(level, cut, result, old self) and @forests[level].are_detached(taken)
  }

  claim if result is some((a, b)) { @forests[level].role(a, b) == :spare }

  found = @forests[level].remove_until_leaving(cut, edit taken)
  proof { spares_were_taken(old self, self, level, taken) }

  prove every (a, b) in taken { @forests[level].can_join(a, b) }
  prove every (a, b) in taken {
    @is_link_in(@global_of(level, a), @global_of(level, b), 0, 0)
  } by {
    prove (old self).is_among(
      level,
      taken,
      (old self).global_of(level, a),
      (old self).global_of(level, b),
    )
  }

  prove taken.size > 0 or every a: u32, b: u32 { @is_unmoved(a, b, old self) }
  found
}

fn Layers.add_layer(edit self) {
  claim @forests.size == old @forests.size + 1
    and every a: u32, b: u32 { @is_unmoved(a, b, old self) }
  claim every level in 0..old @forests.size {
    identical(@forests[level], (old @forests)[level])
      and @numberings[level] == (old @numberings)[level]
  }

  claim if @is_trusted() { @forests[old @forests.size].is_exact() }

  @forests.push(Forest.new(0))
  @numberings.push(Numbering {})
}

fn Layers.raise_tree(edit self, level: Int, cut: Cut) {
  proved require 0 <= level < @forests.size - 1
    and @has_sides(level, cut)
    and @has_placed_all_in(level)
  claim @has_only_raised(level, old self) and @keeps_below(level, old self)
  claim @forests[level].has_same_edges((old @forests)[level])
  tested claim @has_raised_detached_links(level)
  claim @has_raised_whole_trees
    == (old @has_raised_whole_trees and @has_raised_detached_links(level))
  claim if @is_trusted() and (old self).is_cut(level, cut) {
    @is_cut(level, cut) and @forests[level].has_same_ids((old @forests)[level])
  }

  links = @forests[level].collect_links_to_raise(cut)
  spec listed = self
  for link in links {
    invariant @has_only_raised(level, old self) and @changed_only(level + 1, listed)
    invariant @keeps_exact(level + 1, listed)

    (a, b) = (@global(level, link.0), @global(level, link.1))
    prove @forests[level].role(link.0, link.1) == :link
      and (old @forests)[level].role(link.0, link.1) == :link
    proof {
      has_role_by_global(self, level, link)
      has_role_by_global(old self, level, link)
    }

    spec before = self
    @raise(level, a, b, :link)
    proof others_keep_their_places(before, self, a, b)
  }

  @has_raised_whole_trees =
    proof_only(@has_raised_whole_trees and @has_raised_detached_links(level))
}

// Puts spares that were taken out of a layer in the one above.
fn Layers.raise_spares(edit self, level: Int, spares: [Ends]) {
  proved require 0 <= level < @forests.size - 1 and are_distinct(spares)
  proved require every (a, b) in spares {
    @forests[level].can_join(a, b) and @is_link_in(@global_of(level, a), @global_of(level, b), 0, 0)
  }

  claim if (old self).are_within_trees_above(level, spares) { @keeps_exact(level + 1, old self) }

  claim @changed_only(level + 1, old self) and @has_placed(level, spares, old self)

  for done, (a, b) in spares {
    invariant @changed_only(level + 1, old self) and @has_placed(level, spares[..done], old self)
    invariant if @is_trusted() and (old self).are_within_trees_above(level, spares) {
      @keeps_exact(level + 1, old self) and @keeps_trees(level + 1, old self)
    }

    prove @is_unmoved(@global_of(level, a), @global_of(level, b), old self)
    spec before = self
    @raise(level, @global(level, a), @global(level, b), :spare)
    proof others_keep_their_places(
      before,
      self,
      before.global_of(level, a),
      before.global_of(level, b),
    )
    prove every c: u32, d: u32 {
      has_pair(spares[..done + 1], c, d) == (has_pair(spares[..done], c, d) or is_pair(c, d, a, b))
    }
  }
}

// Adds an edge to the layer above, unless it's there already.
fn Layers.raise(edit self, level: Int, a: u32, b: u32, role: Role) {
  proved require level + 1 < @forests.size and @has(level, a) and @has(level, b) and a != b
  proved require match role {
    :link => @is_placed(a, b) and @role_at(level, a, b) == :link
    :spare => @is_link_in(a, b, 0, 0)
  }

  claim if role is :link or (old self).are_in_one_tree(level + 1, a, b) {
    @keeps_exact(level + 1, old self)
  }

  claim if role is :spare and @is_trusted() { @keeps_trees(level + 1, old self) }

  claim @is_placed(a, b) and @has_edge(a, b) and @differs_only_in(a, b, old self)
  claim @changed_only(level + 1, old self)

  (local_a, local_b) = (@include(level + 1, a), @include(level + 1, b))
  spec included = self
  prove every c: u32, d: u32 { @is_unmoved(c, d, old self) }
  prove @has(level + 1, a) and @local_of(level + 1, a) == local_a
  prove @role_at(level + 1, a, b) == @forests[level + 1].role(local_a, local_b)
  prove role is :spare
    or @role_at(level + 1, a, b) is not none
    or (old self).level_of(a, b) == level
  edit above = @forests[level + 1]
  if above.role_of(local_a, local_b) is not none { return }
  match role {
    :link => _ = above.link(local_a, local_b, above.tree_of(local_a), above.tree_of(local_b))
    :spare => above.add_spare(local_a, local_b)
  }

  proof one_pair_changed(included, self, level + 1, a, b, role)
  prove @is_after(old self, level + 1, a, b, role)
  spec linked = self
  @levels[lower_first(a, b)] =
    u8.of(level + 1) else panic("each layer's trees are at most half as large")
  prove every at: Int, c: u32, d: u32 { @role_at(at, c, d) == linked.role_at(at, c, d) }
}

// Adds a node to a layer, unless it's there, and returns its number in that layer.
fn Layers.include(edit self, level: Int, node: u32) -> u32 {
  proved require 1 <= level < @forests.size and @has(level - 1, node)
  claim @changed_only(level, old self) and every a: u32, b: u32 { @is_unmoved(a, b, old self) }
  claim @has(level, node) and result == @local_of(level, node)
  claim every other: u32 {
    if (old self).has(level, other) {
      @has(level, other) and @local_of(level, other) == (old self).local_of(level, other)
    }
  }

  claim @keeps_exact(level, old self)
  claim if @is_trusted() { @keeps_trees(level, old self) }

  edit numbering = @numberings[level]
  numbering.locals.grow_to(Int(node) + 1, absent)
  if numbering.locals[node] == absent {
    proof pigeonhole_in_range(numbering.globals + [node], each => each, 0, max_nodes)
    numbering.locals[node] = u32(numbering.globals.size)
    numbering.globals.push(node)
    @forests[level].add_node()

    prove every other: u32 {
      @role_at(level, node, other) is none and @role_at(level, other, node) is none
    }
  }

  numbering.locals[node]
}

inline fn Layers.local(self, level: Int, node: u32) -> u32 {
  if level == 0 { node } else { @numberings[level].locals[node] }
}

inline fn Layers.global(self, level: Int, node: u32) -> u32 {
  if level == 0 { node } else { @numberings[level].globals[node] }
}

fn Numbering.has(self, node: u32) -> Bool { (@locals.get(node) else absent) != absent }
