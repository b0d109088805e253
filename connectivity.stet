// Tracks the connected pieces of an undirected graph as nodes and edges come and go in any order,
// and announces each split and merge.
//
// Nodes are numbered from 0. Asking whether two are connected takes O(log n) time, and adding or
// removing an edge takes O(log^2 n), amortized. A call that fails changes nothing.

pub module

// These cover core/ too. Each `panic` there names something about the tours that isn't proved.
must only panic explicitly
must terminate

part cutoff, outage

// The terms that the claims are written in, and the lemmas that prove them. Neither is compiled.
part terms/connectivity, terms/cutoff, terms/outage
part proofs/connectivity, proofs/cutoff, proofs/outage

import bitset { BitSet }
import ./core/bridges { Bridges, has_just, has_way_around, is_bridge, is_edge }
import ./core/cut_order { CutOrder }
import ./core/ends { SortedEnds, is_pair, lower_first, sorted }
import ./core/extras { Extras }
import ./core/forest { exact_forest }
import ./core/layers {
  Layers, edge_is_within_piece, link_is_edge, order_of_ends_is_ignored, pieces_are_spanned,
}
import ./core/limits
import ./core/node_sets { NodeSet, nodes_where }
import ./core/pieces as register {
  Pieces, Side, has_same_pieces, is_departure, is_merge, is_new_node, is_split, is_trade,
  split_keeper_first,
}
import ./core/reach {
  EdgeSet, all_but, are_same_but_for_loops, is_closed, is_within, joins, loops_change_no_side,
  reach, reach_is_closed, reach_is_mutual, reach_stays_within, same_edges_reach_same, sides_add_up,
  size_is_count,
}

// The forest uses 32-bit indexes, of which a node can need four, and a pair of joined nodes one.
// Nodes that have left still count toward the first limit.
pub const max_nodes = limits.max_nodes
pub const max_joined_pairs = 4_000_000_000

pub type NodeCount = limits.NodeCount

// Names a piece. Nodes that are added, and sides that split off, get the next unused number.
pub type PieceId = register.PieceId

// A piece's `id`, and its `size` in nodes.
pub type Piece = register.Piece

// Two pieces became one. `kept` is the joined piece, and `absorbed` is the one that's gone.
pub type Merge = register.Merge

// One piece became two. `kept` is what's left of it, and `detached` is the new piece.
pub type Split = register.Split

// A piece that lost a node or came apart in an outage, and the parts that remain of it.
pub data Breakup { before: Piece, parts: List<Piece> }

// What losing an edge would do. `end` would be cut off, on a side of `detached_size` nodes that
// counts it, and the other side would have `kept_size`.
pub data Cutoff { end: Int, detached_size: Size, kept_size: Size }

// A node that another has edges to, and how many.
pub data Neighbor { node: Int, edge_count: Size }

pub type Problem = no_such_node(Int) | no_such_edge(Int, Int) | too_many_nodes | too_many_edges

Problem is Shown {
  fn text(self) -> Text {
    match self {
      :no_such_node(node) => "there is no node {node}"
      :no_such_edge(a, b) => "there is no edge between nodes {a} and {b}"
      :too_many_nodes => "a graph can't have more than {max_nodes} nodes"
      :too_many_edges => "a graph can't have edges between more than {max_joined_pairs} pairs"
    }
  }
}

pub type Graph {
  // These see one edge between each pair of joined nodes, and no loops.
  layers: Layers,
  // The rest of the edges.
  extras: Extras = Extras.new(),
  // The numbers of the nodes that have left.
  departed: BitSet = BitSet.new(),
  // The pairs that have any edge. A node that has a loop makes a pair with itself.
  joined_pairs: Size = 0,
  // Each parallel edge counts, and so does each loop.
  pub readonly edge_count: Size = 0,
  inquiry: Inquiry = :tried(0),
  // Each edge that has been added and not removed, and the pairs that they join.
  edges: ProofOnly<List<SortedEnds>> = proof_only([]),
  pairs: ProofOnly<EdgeSet> = proof_only(SpecSet<SortedEnds>()),
}
  claim @layers.is_sound() and if @layers.is_trusted() { @layers.is_exact() }
  claim every (low, high), _ in @extras.counts {
    low <= high < @layers.pieces().numbers_used and (low == high or @layers.has_edge(low, high))
  }
  claim every low: u32, high: u32 {
    @edges.count_of((low, high))
      == (@extras.counts.get((low, high)) else 0) + Int(low < high and @layers.has_edge(low, high))
  }
  claim every pair: SortedEnds { @pairs.has(pair) == (@edges.count_of(pair) > 0) }
  claim @edge_count == @edges.size
  claim @joined_pairs == @pairs.size() and @joined_pairs <= max_joined_pairs
  // A survey is never out of date. Loops make no difference to it.
  claim if @inquiry is :surveyed(bridges) { are_same_but_for_loops(bridges.edges, @pairs) }
  // A survey, and the work toward one, last until two nodes get their first edge or lose their
  // last.
  claim every pub method except [cutoff_if_lost] {
    if are_same_but_for_loops(@pairs, old @pairs) { identical(@inquiry, old @inquiry) }
  }
  // A node that has left has no edges, isn't counted, and is in no piece.
  claim every node: Int {
    not @departed.has(node) or 0 <= node < @layers.pieces().numbers_used
  }
  claim every low: u32, high: u32 {
    @edges.count_of((low, high)) == 0 or not (@departed.has(low) or @departed.has(high))
  }
  claim @layers.pieces().node_count
    == range_list(0, @layers.pieces().numbers_used).count(node => not @departed.has(node))
  claim not @layers.is_trusted() or every node in 0..@layers.pieces().numbers_used {
    @departed.has(node) == (@layers.spanning().id(u32(node)) < 0)
  }
  // The number of a node that has left is never given again.
  claim every pub method {
    @numbers_used() >= (old self).numbers_used()
      and every node in 0..(old self).numbers_used() { (old self).has(node) or not @has(node) }
  }
  // An identifier that has been retired is never used again.
  claim every pub method {
    @ids_used() >= (old self).ids_used() and every id: PieceId {
      Int(id) >= (old self).ids_used() or @size_of(id) is none or (old self).size_of(id) is not none
    }
  }

// Makes a graph with no edges, in which node i is alone in piece i.
pub fn Graph.new(node_count: NodeCount = 0) -> Graph {
  claim result.node_count() == node_count and result.edge_count == 0
  claim every node: Int { result.has(node) == (0 <= node < node_count) }
  claim every a: Int, b: Int { result.multiplicity(a, b) == 0 }
  claim every id: PieceId {
    result.size_of(id) == if 0 <= Int(id) < node_count { some(1) } else { none }
  }

  claim if result.is_trusted() {
    every node in 0..node_count { result.id_of(node) == node }
  }

  Graph { layers: Layers.new(node_count) }
}

// Adds a node, as a piece of its own, and returns its number, which no node has had before.
pub fn Graph.add_node(edit self) -> Int fails Problem {
  claim if (old self).numbers_used() == max_nodes { fails :too_many_nodes } else { succeeds }
  claim if fails { identical(self, old self) }
  claim if succeeds {
    result == (old self).numbers_used() and is_new_node((old self).register(), @register())
  }

  claim if succeeds {
    every node: Int { @has(node) == (node == result or (old self).has(node)) }
  }

  claim every a: Int, b: Int { @multiplicity(a, b) == (old self).multiplicity(a, b) }
  claim if succeeds and @is_trusted() {
    @id_of(result) == (old self).ids_used() and @has_moved_none(old self)
  }

  @add_node_within(max_nodes)
}

// The limit is a parameter so that a test can reach it.
fn Graph.add_node_within(edit self, limit: NodeCount) -> Int fails Problem {
  if @numbers_used() >= limit { fail :too_many_nodes }
  @layers.add_node()
  @numbers_used() - 1
}

// Adds an edge, and returns the merge if it joined two pieces. The larger of them keeps its
// identifier, or the older if they're the same size. Parallel edges and loops are allowed.
pub fn Graph.add_edge(edit self, a: Int, b: Int) -> ignorable Merge? fails Problem {
  spec before = old self

  claim if before.missing_end(a, b) is some(end) {
    fails :no_such_node(node) and node == end
  } else if before.multiplicity(a, b) == 0 and before.pairs.size() == max_joined_pairs {
    fails :too_many_edges
  } else {
    succeeds
  }

  claim if fails { identical(self, before) }
  claim if succeeds { @has_changed_by(1, a, b, before) }
  claim if succeeds {
    match result {
      some(merge) => is_merge(before.register(), @register(), merge)
      none => identical(@register(), before.register())
    }
  }

  // A merge is announced exactly when no path joined the ends. It's of their two pieces, and only
  // the absorbed one's nodes move.
  claim if succeeds and @is_trusted() { (result is none) == before.has_path(a, b) }
  claim if succeeds and result is some(merge) {
    before.has_ends_in(a, b, merge.kept, merge.absorbed)
  }

  claim if succeeds and @is_trusted() {
    if result is some(merge) {
      @has_moved(merge.absorbed, merge.kept, before)
    } else {
      @has_moved_none(before)
    }
  }

  (low, high) = @ends(a, b)
  proof if @is_trusted() {
    pieces_follow_paths(self, a)

    // A parallel edge announces nothing, and rightly, since its ends are in one piece already.
    if @multiplicity(a, b) > 0 { edge_stays_in_piece(self, a, b) }
  }

  is_first = if a == b {
    not @extras.counts.has((low, high))
  } else {
    @layers.find_edge(low, high) is none
  }

  if is_first and @joined_pairs >= max_joined_pairs { fail :too_many_edges }

  @edge_count += 1
  @edges = proof_only(@edges + [(low, high)])
  if is_first {
    @joined_pairs += 1
    @pairs = proof_only(@pairs.with_key((low, high)))
    prove joins(@pairs, low, high) and not joins(before.pairs, low, high)
  }

  if a == b or not is_first {
    // A loop, or a parallel edge, makes no new path, so it's only counted.
    @extras.add((low, high))
    none
  } else {
    // The first edge between two nodes goes in the layers, and may join two pieces.
    @inquiry.drop_survey()
    @layers.add_edge(low, high)
  }
}

// Removes one edge between two nodes, and returns the split if no other way joins them. The larger
// side keeps the identifier, or the side of the lower-numbered end if they're the same size.
pub fn Graph.remove_edge(edit self, a: Int, b: Int) -> ignorable Split? fails Problem {
  spec before = old self

  claim if before.missing_end(a, b) is some(end) {
    fails :no_such_node(node) and node == end
  } else if before.multiplicity(a, b) == 0 {
    fails :no_such_edge(c, d) and (c, d) == (a, b)
  } else {
    succeeds
  }

  claim if fails { identical(self, before) }
  claim if succeeds { @has_changed_by(-1, a, b, before) }
  claim if succeeds {
    match result {
      some(split) => is_split(before.register(), @register(), split)
      none => identical(@register(), before.register())
    }
  }

  // Losing a loop, or an edge that has a parallel one, never announces a split.
  claim if succeeds and (a == b or before.multiplicity(a, b) > 1) { result is none }

  // A split is announced exactly when no path is left between the ends. Then one end is in each of
  // its pieces, and a merge of those would undo it.
  claim if succeeds and @is_trusted() { (result is none) == @has_path(a, b) }
  claim if succeeds and result is some(split) { Int(split.kept.id) == before.id_of(min(a, b)) }
  claim if succeeds and @is_trusted() {
    if result is some(split) {
      @has_ends_in(a, b, split.kept, split.detached)
        and before.has_moved(split.detached, split.kept, self)
    } else {
      @has_moved_none(before)
    }
  }

  // In an even split, the side of the lower-numbered end keeps the identifier.
  claim if succeeds and @is_trusted() and result is some(split) {
    split.kept.size > split.detached.size or @id_of(min(a, b)) == Int(split.kept.id)
  }

  // `cutoff_if_lost` claims the same of its answer.
  claim if succeeds and @is_trusted() { @loss_in(result, a, b) == before.loss(a, b) } by {
    split_is_loss(before, self, a, b, result)
  }

  (low, high) = @ends(a, b)
  proof if @is_trusted() and @multiplicity(a, b) > 0 { edge_stays_in_piece(self, a, b) }

  extras_before = @extras.remove_one((low, high))
  var announced: Split? = none, was_last = true
  if extras_before == 0 {
    // The last edge between two nodes leaves the layers, and may split a piece. If they don't have
    // it either, it isn't there.
    standing = @layers.find_edge(low, high) else fail :no_such_edge(a, b)
    @inquiry.drop_survey()
    announced = @layers.remove_edge(low, high, standing)
  } else if a == b {
    // A loop is on no path, so it was only counted.
    was_last = extras_before == 1
  } else {
    // A parallel edge was only counted too, and the layers keep the one that they have.
    was_last = false
  }

  @edge_count -= 1
  @edges = proof_only(without_one(@edges, (low, high)))
  if was_last {
    // `joined_pairs` is about to be this size, so this shows that it can't go below 0.
    prove @pairs.without((low, high)).size() >= 0
    @joined_pairs -= 1
    @pairs = proof_only(@pairs.without((low, high)))
  }

  proof if @is_trusted() { pieces_follow_paths(self, a) }
  announced
}

// Removes nodes and edges all at once. A node takes all its edges with it, and leaves once however
// often it's listed. Each listing of an edge removes one edge between its ends.
//
// Returns an entry for each piece that lost a node or came apart, in increasing order of
// identifier. Its parts come largest first, and in a tie the one with the lowest node that lost an
// edge does. The first keeps the identifier, and the others get the next unused ones.
//
// The lists are judged against the graph as it was, nodes first, and the first bad entry fails.
pub fn Graph.apply_outage(edit self, nodes: [Int], edges: [(Int, Int)]) -> ignorable List<Breakup>
    fails Problem {
  spec before = old self

  claim if nodes.first_where(node => not before.has(node)) is some(missing) {
    fails :no_such_node(node) and node == missing
  } else if before.first_bad_edge(edges) is some((a, b)) {
    if before.missing_end(a, b) is some(end) {
      fails :no_such_node(node) and node == end
    } else {
      fails :no_such_edge(c, d) and (c, d) == (a, b)
    }
  } else {
    succeeds
  }

  claim if fails { identical(self, before) }
  claim if succeeds {
    @has_lost(nodes, edges, before) and before.is_in_order(result, @ids_used())
  }

  claim if succeeds and @is_trusted() { @is_told_by(result, before) }

  leaving = @listed_nodes(nodes)
  var losses = @listed_losses(edges)
  for node in leaving {
    invariant @can_lose(losses)
    invariant every a: u32, b: u32 {
      is_done = (leaving.has(a) and not _rest.has(a)) or (leaving.has(b) and not _rest.has(b))
      lost(losses, a, b) == if is_done { @multiplicity(a, b) } else { listings(edges, a, b) }
    }

    @add_losses_of(node, edit losses)
  }

  account = @carry_out(leaving, losses)
  prove every a: Int, b: Int {
    if @has(a) and @has(b) { lost(losses, u32(a), u32(b)) == listings(edges, a, b) }
  }

  account
}

// Removes a node and all its edges, as an outage of just that node.
pub fn Graph.remove_node(edit self, node: Int) -> ignorable List<Breakup> fails Problem {
  spec before = old self

  claim if before.has(node) { succeeds } else { fails :no_such_node(named) and named == node }
  claim if fails { identical(self, before) }
  claim if succeeds {
    @has_lost([node], [], before) and before.is_in_order(result, @ids_used())
  }

  claim if succeeds and @is_trusted() { @is_told_by(result, before) }

  @apply_outage([node], [])
}

// Says what losing one edge between two nodes would cut off, or returns none if another way would
// still join them. That's the split that `remove_edge` would announce, and it fails as that would.
//
// It edits the graph as it works, but no other call's answer changes.
pub fn Graph.cutoff_if_lost(edit self, a: Int, b: Int) -> Cutoff? fails Problem {
  spec before = old self

  claim if before.missing_end(a, b) is some(end) {
    fails :no_such_node(node) and node == end
  } else if before.multiplicity(a, b) == 0 {
    fails :no_such_edge(c, d) and (c, d) == (a, b)
  } else {
    succeeds
  }

  claim if fails { identical(self, before) }
  claim if succeeds { @looks_like(before) }
  claim if succeeds and (a == b or before.multiplicity(a, b) > 1) { result is none }

  // A question leaves a survey as it is, and so makes no trial while there is one.
  claim if before.inquiry is :surveyed(_) { identical(self, before) }

  // `remove_edge` claims the same of its split, whether that's in place of this call or after it.
  claim if succeeds and @is_trusted() {
    as_loss(result) == before.loss(a, b) and as_loss(result) == @loss(a, b)
  }

  count = @edges_between(a, b)
  if count == 0 { fail :no_such_edge(a, b) }
  if count > 1 or a == b {
    proof loop_or_parallel_loses_nothing(self, a, b)
    return none
  }

  @survey_if_due()
  match @inquiry {
    :surveyed(bridges) => @cutoff_in(bridges, u32(a), u32(b))
    :tried(work) => @try_losing(a, b, work)
  }
}

// Whether a number is a node now.
pub fn Graph.has_node(self, number: Int) -> Bool {
  claim result == @has(number)

  0 <= number < @numbers_used() and not @departed.has(number)
}

// Whether a path joins two nodes. A node is always connected to itself.
pub fn Graph.is_connected(self, a: Int, b: Int) -> Bool fails Problem {
  claim if @missing_end(a, b) is some(end) {
    fails :no_such_node(node) and node == end
  } else {
    succeeds
  }

  claim if succeeds { result == (@id_of(a) == @id_of(b)) }
  claim if succeeds and @is_trusted() { result == @has_path(a, b) }

  proof if @is_trusted() and @has(a) { pieces_follow_paths(self, a) }
  @tree_of(@node(a)) == @tree_of(@node(b))
}

// The piece that a node is in.
pub fn Graph.piece_of(self, node: Int) -> Piece fails Problem {
  claim if @has(node) { succeeds } else { fails :no_such_node(named) and named == node }
  claim if succeeds {
    Int(result.id) == @id_of(node) and @size_of(result.id) == result.size
  }

  claim if succeeds and @is_trusted() {
    result.size == @numbers().count(other => @has_path(node, other))
  }

  piece = @piece_at(@node(node))
  proof if @is_trusted() {
    pieces_follow_paths(self, node)

    // The register counts the nodes that have this identifier.
    size_is_true(self, piece.id)

    // Those are the ones that paths reach.
    count_same(
      @numbers(),
      other => @has_path(node, other),
      other => @has(other) and @id_of(other) == Int(piece.id),
    )
  }

  piece
}

// The number of nodes in a piece, or none if no piece has that identifier now.
pub fn Graph.size_of(self, id: PieceId) -> Size? {
  claim if result is some(size) { size >= 1 and Int(id) < @ids_used() }
  claim if @is_trusted() {
    (result else 0) == @numbers().count(node => @has(node) and @id_of(node) == Int(id))
  }

  proof if @is_trusted() { size_is_true(self, id) }
  @register().size_of(id)
}

// Lists a piece's nodes in increasing order, or returns none if no piece has that identifier now.
// Its time depends on the size of that piece, and not on the rest of the graph.
pub fn Graph.nodes_in(self, id: PieceId) -> List<Int>? {
  claim (result is none) == (@size_of(id) is none)
  claim if result is some(listed) { listed.is_sorted() }
  tested claim if result is some(listed) {
    listed == @numbers().filter(node => @id_of(node) == Int(id))
  }

  side = try @register().side_of(id)
  var nodes = @layers.spanning().nodes_with(side.member)
  nodes.sort_by_int(node => node)
  nodes
}

// Lists every piece, in no particular order.
pub fn Graph.pieces(self) -> List<Piece> {
  claim result.sum(piece => piece.size) == @node_count() and result.size == @piece_count()
  claim every piece in result { piece.size >= 1 and @size_of(piece.id) == piece.size }
  claim every id: PieceId { @size_of(id) is none or result.any(piece => piece.id == id) }
  claim every i in 0..result.size, j in 0..i { result[i].id != result[j].id }

  @register().list()
}

// The number of parallel edges between two nodes.
pub fn Graph.edges_between(self, a: Int, b: Int) -> Size fails Problem {
  claim if @missing_end(a, b) is some(end) {
    fails :no_such_node(node) and node == end
  } else {
    succeeds
  }

  claim if succeeds { result == @multiplicity(a, b) }

  (low, high) = @ends(a, b)
  @extras_between(low, high) + Int(@layers.find_edge(low, high) is not none)
}

// Lists a node's neighbors in increasing order. A node with loops is its own neighbor. Its time
// depends on that node's edges, and not on the rest of the graph.
pub fn Graph.neighbors_of(self, node: Int) -> List<Neighbor> fails Problem {
  claim if @has(node) { succeeds } else { fails :no_such_node(named) and named == node }
  claim if succeeds {
    (every i in 0..result.size, j in 0..i { result[j].node < result[i].node })
      and (every listed in result { listed.edge_count == @multiplicity(node, listed.node) > 0 })
      and every other: Int {
        @multiplicity(node, other) == 0 or result.any(listed => listed.node == other)
      }
  }

  near = @node(node)
  var others = @layers.far_ends(near)
  if @extras_between(near, near) > 0 { others.push(near) }
  prove every far: u32 { others.has(far) == (@multiplicity(near, far) > 0) } by {
    layers_have_one_edge(self, near, far)
  }

  others.sort()
  prove every far in others {
    @multiplicity(near, far) == @extras_between(near, far) + Int(far != near)
  } by {
    layers_have_one_edge(self, near, far)
  }

  neighbors = others.map(far => Neighbor {
    node: far,
    edge_count: @extras_between(near, far) + Int(far != near),
  })

  prove every far: Int {
    if @multiplicity(near, far) > 0 {
      others.find(u32(far)) is some(i) and neighbors[i].node == far
    }
  }

  neighbors
}

// Counts only the nodes that are there.
pub fn Graph.node_count(self) -> Size {
  claim result == @numbers().count(number => @has(number))

  @register().node_count
}

pub fn Graph.piece_count(self) -> Size { @register().count }

internal fn Graph.hunt_steps(self) -> Int { @layers.steps() }

fn Graph.register(self) -> read Pieces { @layers.pieces() }

// The numbers below this have been given to nodes, and no others.
fn Graph.numbers_used(self) -> Size { @register().numbers_used }

// Checks a caller's number for a node.
fn Graph.node(self, number: Int) -> u32 fails Problem {
  if not @has_node(number) { fail :no_such_node(number) }
  u32(number)
}

// Checks an edge's ends, and puts the lower first, so that their order never matters.
inline fn Graph.ends(self, a: Int, b: Int) -> SortedEnds fails Problem {
  lower_first(@node(a), @node(b))
}

fn Graph.extras_between(self, a: u32, b: u32) -> Size {
  claim result == (@extras.counts.get(sorted(a, b)) else 0)

  @extras.count(lower_first(a, b))
}

fn Graph.tree_of(self, node: u32) -> register.Slot {
  proved require @has(node)

  @layers.spanning().tree_of(node)
}

fn Graph.piece_at(self, node: u32) -> Piece {
  proved require @has(node)
  claim Int(result.id) == @id_of(node) and @register().size_of(result.id) == result.size

  @register().piece_at(@tree_of(node))
}

// Takes back the identifiers from one up, which an outage or a trial used for splits that no caller
// saw.
fn Graph.take_back_ids(edit self, first: Size) {
  claim @has_same_nodes(old self) and identical(@edges, old @edges)
  claim has_same_pieces((old self).register(), @register()) and @ids_used() == first
  claim if @is_trusted() {
    (old self).is_trusted() and every node: Int { @id_of(node) == (old self).id_of(node) }
  }

  @layers.take_back_ids(first)
}
