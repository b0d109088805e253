// One layer's edges: the links, which make a forest, and the spares, each of which has both ends in
// one tree. Each tree is a piece in the forest's register, and is labeled with its slot there.
//
// A large tree has an Euler tour, so that it can be linked and cut in logarithmic time. A small one
// has none. Its nodes are loose, and it's walked whenever it changes.

part terms/forest, proofs/forest

import masks
import ./ends { DirectedEnds, Ends, are_distinct, has_pair, is_pair }
import ./limits { NodeCount, max_nodes }
import ./neighbors { Neighbors, Unlinked }
import ./node_sets { NodeSet, nodes_where }
import ./pieces {
  Merge, Piece, PieceId, Pieces, Side, Slot, Split, has_same_pieces, is_departure, is_merge,
  is_new_node, is_split, is_trade, split_keeper_first,
}
import ./row { Role }
import ./tours { Arc, Mark, TourPlace, Tours, block_capacity, is_home, min_children }

// The most nodes in a small tree. Its tour would be one leaf, even when joined to another's.
const max_small = min(min_children, block_capacity / 4)

// A hunt is long once it has looked at this many spares in vain.
const short_hunt = 128

// How often long hunts may look through one node's spares. Without a limit, quick removals could
// keep refilling the allowance for the same search. It's high enough that bench/load.stet raises
// nothing at a million nodes, since raising would slow its mesh by half.
const max_long_hunts = 32

// The label of a node that has left. No register has this many slots.
const no_tree: Slot = (1 << 31) - 1

pub type Forest {
  pub readonly pieces: Pieces,
  neighbors: Neighbors,
  tours: Tours,
  // How often long hunts have looked through each node's spares. Nodes past the end have had none.
  long_hunts: List<u8> = [],
  // The spares that hunts have looked at in vain, and the leaves and nodes that searches of large
  // trees have visited. It may wrap.
  pub readonly steps: Int = 0,
  // Whether this module's tested claims have held on every call so far. See terms/forest.stet.
  pub readonly is_trusted: ProofOnly<Bool> = proof_only(true),
}
  claim @pieces.has_room() and @pieces.numbers_used == @neighbors.rows.size
  claim @tours.node_count() == @pieces.numbers_used
  // An edge is listed at both of its ends, which differ.
  claim every a: u32, b: u32 { @neighbors.role(a, b) == @neighbors.role(b, a) }
  claim every node: u32 { @neighbors.role(node, node) is none }
  claim every pub method { old @is_trusted or not @is_trusted }

// A tree that has just lost a link, and has to be rejoined or split before any other changes. Each
// side's member is its end of that link. The detached side is labeled with the register's next
// slot.
pub data Cut { whole: Slot, kept: Side, detached: Side }

// The nodes of a tree that has no tour.
type SmallTree { found: [u32; max_small + 1], count: Size } where count <= max_small + 1

inline fn SmallTree.nodes(self) -> [u32] { @found[..@count] }

pub fn Forest.new(node_count: NodeCount) -> Forest {
  claim result.pieces == Pieces.new(node_count)
    and every a: u32, b: u32 { result.role(a, b) is none }
  tested claim result.has_own_ids()
  claim result.is_trusted == result.has_own_ids()
  claim if result.is_trusted { result.is_exact() }

  var forest = Forest {
    pieces: Pieces.new(node_count),
    neighbors: Neighbors.new(node_count),
    tours: Tours.new(node_count),
  }

  forest.is_trusted = proof_only(forest.has_own_ids())
  proof if forest.is_trusted { new_forest_is_exact(forest) }
  forest
}

pub fn Forest.add_node(edit self) {
  proved require @pieces.numbers_used < max_nodes
  claim @has_same_edges(old self)
  claim is_new_node(old @pieces, @pieces)
  tested claim @has_labeled_new_node(old self)
  claim @is_trusted == (old @is_trusted and @has_labeled_new_node(old self))
  claim if @is_trusted and (old self).is_exact() { @is_exact() }

  @tours.add_node(@pieces.add_node())
  @neighbors.add_node()
  @is_trusted = proof_only(@is_trusted and @has_labeled_new_node(old self))
  proof if @is_trusted and (old self).is_exact() { new_node_keeps_exact(old self, self) }
}

// Takes a node that has no edges out of its piece for good. Its number keeps its place.
pub fn Forest.remove_node(edit self, node: u32) {
  proved require @has(node)
  claim @has_same_edges(old self)
    and is_departure(old @pieces, @pieces, PieceId((old self).id(node)))
  tested claim @has_unlabeled(old self, node)
  claim @is_trusted == (old @is_trusted and @has_unlabeled(old self, node))
  claim if @is_trusted and (old self).is_exact() { @is_exact() }

  @pieces.remove_node(@tree_of(node))
  @tours.label_loose(node, no_tree)
  @is_trusted = proof_only(@is_trusted and @has_unlabeled(old self, node))
  proof if @is_trusted and (old self).is_exact() { departure_keeps_exact(old self, self, node) }
}

// Has a node's tree trade identifiers with the one that has a given identifier.
pub fn Forest.give_id(edit self, member: u32, id: PieceId) {
  spec from = (old self).id(member)

  proved require @has(member)
  claim @has_same_edges(old self) and is_trade(old @pieces, @pieces, PieceId(from), id)
  tested claim @has_traded(old self, from, Int(id))
  claim @is_trusted == (old @is_trusted and @has_traded(old self, from, Int(id)))
  claim if @is_trusted and (old self).is_exact() { @is_exact() }

  own = @tree_of(member)
  other =
    u32(@pieces.slot_of(id) else panic("an outage only gives out identifiers that are in use"))
  @pieces.trade(own, other)
  @label(@pieces.sides[own], own)
  @label(@pieces.sides[other], other)
  @is_trusted = proof_only(@is_trusted and @has_traded(old self, from, Int(id)))
  proof if @is_trusted and (old self).is_exact() {
    trade_keeps_exact(old self, self, PieceId(from), id)
  }
}

// Takes back the identifiers from one up, which went to splits that no caller saw.
pub fn Forest.take_back_ids(edit self, first: Size) {
  claim @has_same_edges(old self)
  claim has_same_pieces(old @pieces, @pieces) and @pieces.ids_used == first
  tested claim @has_same_ids(old self)
  claim @is_trusted == (old @is_trusted and @has_same_ids(old self))
  claim if @is_trusted and (old self).is_exact() { @is_exact() }

  @pieces.take_back_ids(first)
  if @pieces.compact_if_sparse() { @label_all() }
  @is_trusted = proof_only(@is_trusted and @has_same_ids(old self))
  proof if @is_trusted and (old self).is_exact() { same_pieces_stay_exact(old self, self) }
}

pub inline fn Forest.tree_of(self, node: u32) -> Slot {
  proved require @has(node)
  claim @id(node) == Int(@pieces.id_at(result))

  slot = @tours.label_of(node)
  if slot == no_tree { panic("no edge or call reaches a node that has left") }
  slot
}

pub inline fn Forest.role_of(self, a: u32, b: u32) -> Role? {
  proved require @has(a)
  claim result == @role(a, b)

  @neighbors.role_of(a, b)
}

// The far ends of a node's edges that have a role.
pub inline fn Forest.far_ends(self, node: u32, role: Role) -> [u32] {
  proved require @has(node)
  claim every other: u32 { result.has(other) == (@role(node, other) == role) }
  claim every other in result { @has(other) }
  claim every i in 0..result.size, j in 0..i { result[i] != result[j] }

  if role is :link { @neighbors.links(node) } else { @neighbors.spares(node) }
}

// Lists the nodes of a tree, in no particular order.
pub fn Forest.nodes_with(self, member: u32) -> List<Int> {
  proved require @has(member)

  var nodes = List<Int>()
  if @tours.is_loose(member) {
    for node in @small_tree(member).nodes() { nodes.push(node) }
  } else {
    nodes.reserve_exact(@tours.size_of(member))
    @tours.each_node(member, node => nodes.push(node))
  }

  nodes
}

// Where a tour crosses a link from one end to the other, or none if its tree is small.
pub fn Forest.place_in_tour(self, from: u32, to: u32) -> TourPlace? {
  claim @role(from, to) == :link

  @check(from)
  if @role_of(from, to) != :link { panic("a link stays one until it's cut") }
  if @tours.is_loose(from) { return none }
  @tours.locate(@neighbors.arc(from, @neighbors.position(from, to)))
}

// The number of nodes on the far side of a link, or none if its tree is small.
pub fn Forest.size_beyond(self, from: u32, to: u32) -> Int? {
  claim @role(from, to) == :link

  (there, back) = (try @place_in_tour(from, to), try @place_in_tour(to, from))

  // The arcs between the two crossings are a tour of one side.
  between = (Int(back.offset) - there.offset).abs() / 2 + 1
  if there.offset < back.offset { between } else { @tours.size_of(from) - between }
}

pub inline fn Forest.add_spare(edit self, a: u32, b: u32) {
  proved require @can_join(a, b)
  claim @is_after(old self, a, b, :spare) and identical(@pieces, old @pieces)
  tested claim @has_same_ids(old self)
  claim @is_trusted == (old @is_trusted and @has_same_ids(old self))
  claim if @is_trusted and (old self).is_exact() and @id(a) == @id(b) { @is_exact() }

  (a_has_flag, b_has_flag) = (@neighbors.add_spare(a, b), @neighbors.add_spare(b, a))
  prove @is_after(old self, a, b, :spare)
  if not a_has_flag { @tours.set_flag(a, true) }
  if not b_has_flag { @tours.set_flag(b, true) }
  @is_trusted = proof_only(@is_trusted and @has_same_ids(old self))
  proof if @is_trusted and (old self).is_exact() and @id(a) == @id(b) {
    same_trees_stay_exact(old self, self)
  }
}

pub inline fn Forest.remove_spare(edit self, a: u32, b: u32) {
  proved require @role(a, b) == :spare
  claim @is_after(old self, a, b, none) and identical(@pieces, old @pieces)
  claim @has_same_ids(old self) and @is_trusted == old @is_trusted
  claim if (old self).is_exact() { @is_exact() }

  @neighbors.remove_spare(a, b)
  @neighbors.remove_spare(b, a)
  proof if (old self).is_exact() { same_trees_stay_exact(old self, self) }
}

// Adds a link between nodes of two different trees.
pub fn Forest.link(edit self, a: u32, b: u32, tree_a: Slot, tree_b: Slot) -> Merge {
  proved require @can_join(a, b)
  proved require @id(a) == Int(@pieces.id_at(tree_a)) and @id(b) == Int(@pieces.id_at(tree_b))
  claim @is_after(old self, a, b, :link)
  claim is_merge(old @pieces, @pieces, result)
  claim is_pair((old self).id(a), (old self).id(b), Int(result.absorbed.id), Int(result.kept.id))
  tested claim @has_absorbed(old self, result)
  claim @is_trusted == (old @is_trusted and @has_absorbed(old self, result))
  claim if @is_trusted and (old self).is_exact() { @is_exact() }

  (kept, absorbed) = @pieces.merge_keeper_first(tree_a, tree_b)
  merge = @pieces.merge(kept, absorbed)
  (host, guest) = if kept == tree_a { (a, b) } else { (b, a) }
  @attach(host, guest, kept, merge.kept.size, was_spare: false)
  if @pieces.compact_if_sparse() { @label_all() }
  @is_trusted = proof_only(@is_trusted and @has_absorbed(old self, merge))
  proof if @is_trusted and (old self).is_exact() { link_keeps_exact(old self, self, a, b, merge) }
  merge
}

// Removes a link.
pub fn Forest.cut(edit self, a: u32, b: u32) -> Cut {
  proved require @role(a, b) == :link
  claim @is_after(old self, a, b, none) and identical(@pieces, old @pieces)
  claim (old self).is_cut_at(result, a, b)
  tested claim @has_labeled_sides(old self, result)
  claim @is_trusted == (old @is_trusted and @has_labeled_sides(old self, result))
  claim if @is_trusted and (old self).is_exact() { @is_cut(result) }

  whole = @tree_of(a)
  (from_a, from_b) = (@neighbors.remove_link(a, b), @neighbors.remove_link(b, a))
  (kept, detached) = if @tours.is_loose(a) {
    @cut_small_tree(a, b, whole)
  } else {
    @cut_tour(a, b, from_a, from_b, whole)
  }

  if not is_home(from_a.unused) { @tours.free(from_a.unused) }
  if not is_home(from_b.unused) { @tours.free(from_b.unused) }
  cut = Cut { whole, kept, detached }
  @is_trusted = proof_only(@is_trusted and @has_labeled_sides(old self, cut))
  proof if @is_trusted and (old self).is_exact() { cut_leaves_two_trees(old self, self, cut) }
  cut
}

// Mends a cut with a link from its detached side to its kept one.
pub fn Forest.rejoin(edit self, cut: Cut, inside: u32, outside: u32, was_spare: Bool) {
  proved require @can_link(inside, outside, was_spare)
  claim @is_after(old self, inside, outside, :link) and identical(@pieces, old @pieces)
  tested claim @has_rejoined(old self, cut)
  claim @is_trusted == (old @is_trusted and @has_rejoined(old self, cut))
  claim if @is_trusted and (old self).is_cut(cut) and (old self).leaves(cut, (inside, outside)) {
    @is_exact()
  }

  @attach(outside, inside, cut.whole, cut.kept.size + cut.detached.size, was_spare)
  @is_trusted = proof_only(@is_trusted and @has_rejoined(old self, cut))
  proof if @is_trusted and (old self).is_cut(cut) and (old self).leaves(cut, (inside, outside)) {
    rejoin_makes_exact(old self, self, cut, inside, outside)
  }
}

// Makes a cut final.
pub fn Forest.split(edit self, cut: Cut) -> Split {
  proved require @has_sides(cut)
  claim @has_same_edges(old self)
  claim is_split(old @pieces, @pieces, result) and (old self).is_split_of(cut, result)
  tested claim @has_same_ids(old self)
  claim @is_trusted == (old @is_trusted and @has_same_ids(old self))
  claim if @is_trusted and (old self).is_cut(cut) and (old self).are_within_trees(:spare) {
    @is_exact()
  }

  for side in [cut.kept, cut.detached] {
    if side.size <= max_small and not @tours.is_loose(side.member) { @tours.dissolve(side.member) }
  }

  split = @pieces.split(cut.whole, cut.kept, cut.detached)
  if @pieces.compact_if_sparse() { @label_all() }
  @is_trusted = proof_only(@is_trusted and @has_same_ids(old self))
  proof if @is_trusted and (old self).is_cut(cut) and (old self).are_within_trees(:spare) {
    split_makes_exact(old self, self, cut, split)
  }

  split
}

// Looks for a spare that leaves a cut's detached side, and returns its inner end first. Each look
// in vain is taken from the allowance, and it gives up when that's 0. A long hunt forfeits the rest
// at a node that too many have been through.
pub fn Forest.find_leaving(edit self, cut: Cut, edit allowance: Size) -> DirectedEnds? {
  proved require @has_sides(cut)
  claim @has_same_edges(old self) and identical(@pieces, old @pieces)
  claim if result is some((a, b)) { @role(a, b) == :spare }
  tested claim @has_looked(old self, cut, result, allowance)
  claim @is_trusted == (old @is_trusted and @has_looked(old self, cut, result, allowance))
  claim if @is_trusted and (old self).is_cut(cut) { @is_cut(cut) }

  long_at = allowance - short_hunt

  // The cut's own end is in the cache, and often has one.
  var found = @leaving_from(cut.detached.member, cut, edit allowance, long_at)
  if found is none and cut.detached.size > 1 {
    @search(cut.detached.member, :spares, (edit forest, node) => {
      invariant @has_same_edges(old self)
        and identical(@pieces, old @pieces)
        and @is_trusted == old @is_trusted
      invariant if found is some((a, b)) { @role(a, b) == :spare }

      forest.check(node)
      found = forest.leaving_from(node, cut, edit allowance, long_at)
      found is not none or allowance == 0
    })
  }

  @is_trusted = proof_only(@is_trusted and @has_looked(old self, cut, found, allowance))
  proof if @is_trusted and (old self).is_cut(cut) { same_trees_stay_cut(old self, self, cut) }
  found
}

// Removes the spares of a cut's detached side, and adds them to a list, until it finds one that
// leaves that side.
pub fn Forest.remove_until_leaving(edit self, cut: Cut, edit removed: List<Ends>) -> DirectedEnds? {
  proved require @has_sides(cut) and removed.is_empty()
  claim @lacks_only(removed, old self) and identical(@pieces, old @pieces)
  claim if result is some((a, b)) { @role(a, b) == :spare }
  tested claim @has_cleared_way(old self, cut, result, removed)
  claim @is_trusted == (old @is_trusted and @has_cleared_way(old self, cut, result, removed))
  claim if @is_trusted and (old self).is_cut(cut) { @is_cut(cut) }

  before: ProofOnly<Forest> = proof_only(self)
  var found: DirectedEnds? = none
  @search(cut.detached.member, :spares, (edit forest, node) => {
    // The list has every spare that's gone, so the caller can raise them all.
    invariant @lacks_only(removed, old self)
      and identical(@pieces, old @pieces)
      and @is_trusted == old @is_trusted
    invariant if found is some((a, b)) { @role(a, b) == :spare }

    forest.check(node)
    found = forest.remove_from(node, cut, edit removed, before)
    found is not none
  })

  @is_trusted = proof_only(@is_trusted and @has_cleared_way(old self, cut, found, removed))
  proof if @is_trusted and (old self).is_cut(cut) {
    fewer_spares_stay_cut(old self, self, cut, removed)
  }

  found
}

// Lists the links of a cut's detached side that no earlier call has listed, each from both of its
// ends. They're counted as raised from now on, so the caller has to put them in the layer above.
pub fn Forest.collect_links_to_raise(edit self, cut: Cut) -> List<DirectedEnds> {
  proved require @has_sides(cut)
  claim @has_same_edges(old self) and identical(@pieces, old @pieces)
  claim every (a, b) in result { @role(a, b) == :link }
  tested claim @has_same_ids(old self)
  claim @is_trusted == (old @is_trusted and @has_same_ids(old self))
  claim if @is_trusted and (old self).is_cut(cut) { @is_cut(cut) }

  var to_raise = List<DirectedEnds>()
  @search(cut.detached.member, :top_links, (edit forest, node) => {
    invariant @has_same_edges(old self)
      and identical(@pieces, old @pieces)
      and @is_trusted == old @is_trusted

    forest.check(node)
    for far_end in forest.neighbors.collect_links_to_raise(node) {
      invariant every (a, b) in to_raise { (old self).role(a, b) == :link }

      to_raise.push((node, far_end))
    }

    false
  })

  @is_trusted = proof_only(@is_trusted and @has_same_ids(old self))
  proof if @is_trusted and (old self).is_cut(cut) { same_trees_stay_cut(old self, self, cut) }
  to_raise
}

inline fn Forest.check(self, node: u32) {
  if node >= @pieces.numbers_used { panic("a tour has only its forest's nodes") }
}

fn Forest.remove_from(
  edit self,
  node: u32,
  cut: Cut,
  edit removed: List<Ends>,
  before: ProofOnly<Forest>,
) -> DirectedEnds? {
  proved require @has(node) and @lacks_only(removed, before)
  claim @lacks_only(removed, before)
    and identical(@pieces, old @pieces)
    and @is_trusted == old @is_trusted
  claim if result is some((a, b)) { @role(a, b) == :spare }

  for _ in 0..@neighbors.spares(node).size {
    invariant @lacks_only(removed, before)
      and identical(@pieces, old @pieces)
      and @is_trusted == old @is_trusted

    far_end = @neighbors.spares(node).last() else panic("each pass removes just one spare")
    prove @role(far_end, node) == :spare and @has(far_end)
    if @tree_of(far_end) == cut.whole { return (node, far_end) }
    @steps +%= 1
    removed.push((node, far_end))
    @remove_spare(node, far_end)
  }

  none
}

// Looks through one node's spares. The hunt is long once its allowance is down to `long_at`.
inline fn Forest.leaving_from(
  edit self,
  node: u32,
  cut: Cut,
  edit allowance: Size,
  long_at: Int,
) -> DirectedEnds? {
  proved require @has(node)
  claim if result is some((a, b)) { @role(a, b) == :spare }

  var is_counted = false
  for far_end in @neighbors.spares(node) {
    if cut.detached.size == 1 or @tree_of(far_end) == cut.whole { return (node, far_end) }
    if allowance <= long_at and not is_counted {
      is_counted = true
      if not admit_long_hunt(edit @long_hunts, node) { allowance = 0 }
    }

    if allowance == 0 { break }
    allowance -= 1
    @steps +%= 1
  }

  none
}

// Counts a long hunt at a node, unless it has had its share.
fn admit_long_hunt(edit long_hunts: List<u8>, node: u32) -> Bool {
  long_hunts.grow_to(Int(node) + 1, 0)
  if long_hunts[node] >= max_long_hunts { return false }
  long_hunts[node] += 1
  true
}

// Visits the nodes of a tree that may have what a mark stands for, until a visit returns true.
inline fn Forest.search(edit self, member: u32, mark: Mark, visit: fn(edit Forest, u32) -> Bool) {
  if @tours.is_loose(member) {
    tree = @small_tree(member)
    for node in tree.nodes() {
      if visit(edit self, node) { return }
    }

    return
  }

  // The first leaf stays marked, so that the search stops when it comes around.
  @tours.set_marks(member)
  first = @tours.leaf_of(member)
  var leaf = first
  for _ in 0..@tours.block_count() {
    var lanes = @tours.candidates(leaf, mark), has_more = leaf == first
    @steps +%= 1
    while lanes != 0 {
      node = @tours.node_in(leaf, masks.first_set_bit(lanes))
      lanes = masks.clear_first_set_bit(lanes)
      @steps +%= 1
      if visit(edit self, node) { return }
      if mark is :top_links { continue }

      // This comes after the visit, so that a hunt which takes the spares leaves no flags behind.
      if @neighbors.spares(node).is_empty() {
        @neighbors.clear_flag(node)
        @tours.set_flag(node, false)
      } else {
        has_more = true
      }
    }

    if not has_more { @tours.clear_mark(leaf, mark) }
    leaf = @tours.next_marked(leaf, mark)
    if leaf == first { return }
  }

  panic("a search comes back to its first leaf")
}

// Links a guest's tree to a host's that's at least as large, and gives it the host's label.
fn Forest.attach(
  edit self,
  host: u32,
  guest: u32,
  label: Slot,
  joined_size: Size,
  was_spare: Bool,
) {
  proved require @can_link(host, guest, was_spare)
  claim @is_after(old self, host, guest, :link) and identical(@pieces, old @pieces)

  if joined_size <= max_small { @label_small_tree(guest, label) }
  there = list_link(edit @neighbors, edit @tours, host, guest, was_spare)
  back = list_link(edit @neighbors, edit @tours, guest, host, was_spare)
  prove @is_after(old self, host, guest, :link)
  if joined_size <= max_small { return }

  if not @tours.is_loose(guest) {
    @tours.join(host, guest, there, back)
    @tours.label_tour(host, label)
    return
  }

  var arcs = [back; block_capacity]
  arcs[0] = there
  count = if is_home(back) { 2 } else { 1 + @trace(host, guest, edit arcs[1..]) }
  if @tours.is_loose(host) {
    // The host's side ends with `there`, which is in the tour already.
    rest = @trace(guest, host, edit arcs[count..]) - 1
    @tours.add_tour(arcs[..count + rest], label)
  } else {
    @tours.add_detour(host, arcs[..count])
  }
}

inline fn list_link(
  edit neighbors: Neighbors,
  edit tours: Tours,
  node: u32,
  far_end: u32,
  was_spare: Bool,
) -> Arc {
  proved require node < neighbors.rows.size and far_end < neighbors.rows.size
  proved require neighbors.role(node, far_end) == if was_spare { some(Role.spare) } else { none }

  arc = neighbors.add_link(node, far_end, tours.free_arc, was_spare)
  if not is_home(arc) { _ = tours.new_arc() }
  arc
}

// Having crossed a link, goes around all that's beyond it and back. Returns the number of arcs.
fn Forest.trace(self, from: u32, to: u32, edit arcs: [Arc]) -> Size {
  proved require @role(to, from) == :link
  claim 1 <= result <= arcs.size

  var previous = from, node = to, count: Size = 0
  while node != from {
    invariant @role(node, previous) == :link and count <= arcs.size
    decreases arcs.size - count

    if count == arcs.size { too_large_to_be_loose() }
    links = @neighbors.links(node)
    after = @neighbors.position(node, previous) + 1
    at = after * u32(after < links.size)
    arcs[count] = @neighbors.arc(node, at)
    count += 1
    (previous, node) = (node, links[at])
  }

  count
}

// Labels the sides of a small tree that has lost a link, and returns the kept one first.
inline fn Forest.cut_small_tree(edit self, a: u32, b: u32, whole: Slot) -> (Side, Side) {
  proved require @has(a) and @has(b) and a != b
  claim @changed_only_tours(old self)
  claim is_keeper(result.0, result.1) and is_pair(result.0.member, result.1.member, a, b)

  // The end with fewer links is likelier to be detached, so that its walk is the only one.
  (near, far) = if @neighbors.links(a).size < @neighbors.links(b).size { (a, b) } else { (b, a) }
  size = @label_small_tree(near, @pieces.next_slot())
  rest = Side { member: far, size: @pieces.size_apart_from(size, whole) }
  (kept, detached) = split_keeper_first(Side { member: near, size }, rest)
  if kept.member == near {
    @label_small_tree(near, whole)
    @label_small_tree(far, @pieces.next_slot())
  }

  (kept, detached)
}

// Labels the sides of a large tree that has lost a link, and returns the kept one first.
inline fn Forest.cut_tour(
  edit self,
  a: u32,
  b: u32,
  from_a: Unlinked,
  from_b: Unlinked,
  whole: Slot,
) -> (Side, Side) {
  proved require @has(a) and @has(b) and a != b
  claim @changed_only_tours(old self)
  claim is_keeper(result.0, result.1) and is_pair(result.0.member, result.1.member, a, b)

  @tours.cut(from_a.arc, from_b.arc, whole)
  sides = split_keeper_first(@side_of_cut(a, from_a, whole), @side_of_cut(b, from_b, whole))
  @label(sides.1, @pieces.next_slot())
  sides
}

// Gives an end its home again, after a tour was cut, and returns its side.
inline fn Forest.side_of_cut(edit self, end: u32, unlinked: Unlinked, whole: Slot) -> Side {
  proved require @has(end)

  if @neighbors.links(end).is_empty() {
    @tours.label_loose(end, whole)
    return Side { member: end, size: 1 }
  }

  if is_home(unlinked.arc) {
    @tours.move_home(@neighbors.arc(end, 0), onto: unlinked.unused)
  }

  Side { member: end, size: u32(@tours.size_of(end)) }
}

inline fn Forest.label(edit self, tree: Side, slot: Slot) {
  proved require @has(tree.member)

  if tree.size == 1 {
    @tours.label_loose(tree.member, slot)
  } else if @tours.is_loose(tree.member) {
    @label_small_tree(tree.member, slot)
  } else {
    @tours.label_tour(tree.member, slot)
  }
}

// Returns the tree's size.
fn Forest.label_small_tree(edit self, member: u32, slot: Slot) -> ignorable u32 {
  proved require @has(member)
  claim @changed_only_tours(old self)

  tree = @small_tree(member)
  for node in tree.nodes() { @tours.label_loose(node, slot) }
  u32(tree.count)
}

inline fn Forest.small_tree(self, member: u32) -> SmallTree {
  proved require @has(member)
  claim every node in result.found { @has(node) }

  // Each node that has been found, and the one that it was reached from.
  var found = [member; max_small + 1], origins = [member; max_small + 1], count = 1, done = 0
  while done < count {
    invariant every node in found { @has(node) }

    (node, previous) = (found[done], origins[done])
    for next in @neighbors.links(node) {
      prove @role(next, node) == :link
      if count > max_small { too_large_to_be_loose() }
      (found[count], origins[count]) = (next, node)
      count += Int(next != previous)
    }

    done += 1
  }

  SmallTree { found, count }
}

fn too_large_to_be_loose() -> never { panic("a tree that has no tour is small") }

fn Forest.label_all(edit self) {
  for slot in 0..@pieces.count { @label(@pieces.sides[slot], u32(slot)) }
}
