// The terms of the claims about a forest's edges and trees, and what their proofs assume.
//
// The tours, and the walks of small trees, aren't proved. So each call that relies on them has a
// `tested claim` of what they did, which is a single term from "What's assumed" below. The call
// records that same term in `is_trusted`, and the claims about trees and paths hold while that's
// true. To change what's assumed, change the term.

part of forest

// Its edges, and its cuts.

pub spec fn Forest.has(self, node: u32) -> Bool { node < @pieces.numbers_used }

pub spec fn Forest.has_sides(self, cut: Cut) -> Bool {
  @has(cut.kept.member) and @has(cut.detached.member) and is_keeper(cut.kept, cut.detached)
}

// The edge between two nodes, if there is one.
pub spec fn Forest.role(self, a: u32, b: u32) -> Role? { @neighbors.role(a, b) }

pub spec fn Forest.can_join(self, a: u32, b: u32) -> Bool {
  @has(a) and @has(b) and a != b and @role(a, b) is none
}

pub spec fn Forest.can_link(self, a: u32, b: u32, was_spare: Bool) -> Bool {
  if was_spare { @role(a, b) == :spare } else { @can_join(a, b) }
}

pub spec fn Forest.has_same_edges(self, before: Forest) -> Bool {
  every a: u32, b: u32 { @role(a, b) == before.role(a, b) }
}

// One pair of nodes has a new role, and each other has the role that it had.
pub spec fn Forest.is_after(self, before: Forest, a: u32, b: u32, role: Role?) -> Bool {
  every c: u32, d: u32 {
    @role(c, d) == if is_pair(c, d, a, b) { role } else { before.role(c, d) }
  }
}

// These spares are gone, and each other edge is as it was.
pub spec fn Forest.lacks_only(self, spares: [Ends], before: Forest) -> Bool {
  are_distinct(spares)
    and (every (a, b) in spares { before.role(a, b) == :spare })
    and every a: u32, b: u32 {
      @role(a, b) == if has_pair(spares, a, b) { none } else { before.role(a, b) }
    }
}

// The cut is of one end's tree, and has the ends for members.
pub spec fn Forest.is_cut_at(self, cut: Cut, a: u32, b: u32) -> Bool {
  @has_sides(cut) and @is_kept(cut, a) and is_pair(cut.kept.member, cut.detached.member, a, b)
}

pub spec fn Forest.is_split_of(self, cut: Cut, split: Split) -> Bool {
  split.kept == Piece { id: @pieces.id_at(cut.whole), size: cut.kept.size }
    and split.detached.size == cut.detached.size
}

spec fn is_keeper(kept: Side, detached: Side) -> Bool {
  kept.size > detached.size or (kept.size == detached.size and kept.member < detached.member)
}

spec fn Forest.changed_only_tours(self, before: Forest) -> Bool {
  identical(self, Forest { ..before, tours: @tours })
}

// Its trees.

// The identifier of the piece that a node is labeled with. A cut's detached side has the next one.
// A node that has left gets a negative number of its own, which makes it a tree but not a piece.
pub spec fn Forest.id(self, node: u32) -> Int {
  if @tours.label(node) is some(slot) and slot != no_tree {
    Int(@pieces.id_at(slot))
  } else {
    -1 - Int(node)
  }
}

pub spec fn Forest.count_nodes(self, id: Int) -> Int {
  opaque

  range_list(0, @pieces.numbers_used).count(node => @id(u32(node)) == id)
}

spec fn Forest.count_below(self, end: Int, id: Int) -> Int {
  require end <= max_nodes
  claim result == range_list(0, end).count(node => @id(u32(node)) == id)

  if end <= 0 { 0 } else { @count_below(end - 1, id) + Int(@id(u32(end - 1)) == id) }
}

pub spec fn Forest.is_detached(self, node: u32) -> Bool { @id(node) == @pieces.ids_used }

pub spec fn Forest.is_kept(self, cut: Cut, node: u32) -> Bool {
  @id(node) == Int(@pieces.id_at(cut.whole))
}

pub spec fn Forest.id_before(self, cut: Cut, node: u32) -> Int {
  if @is_detached(node) { Int(@pieces.id_at(cut.whole)) } else { @id(node) }
}

pub spec fn Forest.links(self, node: u32) -> [u32] {
  opaque

  require @has(node)
  claim every other: u32 { result.has(other) == (@role(node, other) == :link) }
  claim every other in result { @has(other) }

  @neighbors.links(node)
}

// What's assumed. None of it mentions a path, so a test can check it in linear time.

pub spec fn Forest.has_same_ids(self, before: Forest) -> Bool {
  every node in 0..before.pieces.numbers_used { @id(u32(node)) == before.id(u32(node)) }
}

pub spec fn Forest.has_own_ids(self) -> Bool {
  every node in 0..@pieces.numbers_used { @id(u32(node)) == node }
}

pub spec fn Forest.has_labeled_new_node(self, before: Forest) -> Bool {
  @has_same_ids(before) and @id(u32(before.pieces.numbers_used)) == before.pieces.ids_used
}

pub spec fn Forest.has_relabeled(self, before: Forest, from: Int, to: Int) -> Bool {
  every node in 0..before.pieces.numbers_used {
    @id(u32(node)) == if before.id(u32(node)) == from { to } else { before.id(u32(node)) }
  }
}

spec fn Forest.has_absorbed(self, before: Forest, merge: Merge) -> Bool {
  @has_relabeled(before, Int(merge.absorbed.id), Int(merge.kept.id))
}

pub spec fn Forest.has_traded(self, before: Forest, a: Int, b: Int) -> Bool {
  every node in 0..before.pieces.numbers_used {
    was = before.id(u32(node))
    @id(u32(node)) == if was == a { b } else if was == b { a } else { was }
  }
}

pub spec fn Forest.has_unlabeled(self, before: Forest, gone: u32) -> Bool {
  every node in 0..before.pieces.numbers_used {
    if node == gone { @id(gone) < 0 } else { @id(u32(node)) == before.id(u32(node)) }
  }
}

pub spec fn Forest.has_rejoined(self, before: Forest, cut: Cut) -> Bool {
  @has_relabeled(before, before.pieces.ids_used, Int(before.pieces.id_at(cut.whole)))
}

// Some of one tree's nodes are labeled as detached, no link leaves them, and both sides are
// counted.
spec fn Forest.has_labeled_sides(self, before: Forest, cut: Cut) -> Bool {
  (every node in 0..@pieces.numbers_used { @id_before(cut, u32(node)) == before.id(u32(node)) })
    and @are_within_trees(:link)
    and @has_counted_sides(cut)
}

spec fn Forest.has_counted_sides(self, cut: Cut) -> Bool {
  @leaves(cut, (cut.detached.member, cut.kept.member))
    and cut.kept.size == @count_nodes(Int(@pieces.id_at(cut.whole)))
    and cut.detached.size == @count_nodes(@pieces.ids_used)
}

// No node has moved, and the hunt was right, unless it gave up with no allowance left.
spec fn Forest.has_looked(
  self,
  before: Forest,
  cut: Cut,
  found: DirectedEnds?,
  allowance: Int,
) -> Bool {
  @has_same_ids(before) and ((found is none and allowance == 0) or @has_hunted(cut, found))
}

// No node has moved, the hunt was right, and the spares that it removed were within the detached
// side.
spec fn Forest.has_cleared_way(
  self,
  before: Forest,
  cut: Cut,
  found: DirectedEnds?,
  removed: [Ends],
) -> Bool {
  @has_same_ids(before) and @has_hunted(cut, found) and @are_detached(removed)
}

// A hunt found a spare that leaves the detached side, or else there's none.
pub spec fn Forest.has_hunted(self, cut: Cut, found: DirectedEnds?) -> Bool {
  if found is some(ends) { @leaves(cut, ends) } else { @are_within_trees(:spare) }
}

pub spec fn Forest.leaves(self, cut: Cut, ends: DirectedEnds) -> Bool {
  @is_detached(ends.0) and @is_kept(cut, ends.1)
}

pub spec fn Forest.are_detached(self, edges: [Ends]) -> Bool {
  every (a, b) in edges { @is_detached(a) and @is_detached(b) }
}

// Each edge that has this role has both of its ends in one tree.
pub spec fn Forest.are_within_trees(self, role: Role) -> Bool {
  opaque

  claim result == every a: u32, b: u32 { @role(a, b) != role or @id(a) == @id(b) }

  every a in 0..@pieces.numbers_used {
    every b in if role is :link { @neighbors.links(u32(a)) } else { @neighbors.spares(u32(a)) } {
      @id(u32(a)) == @id(b)
    }
  }
}

// What's proved from that.

// It has the same trees and links, and no new spare between two trees.
spec fn Forest.has_same_trees(self, before: Forest) -> Bool {
  @pieces.numbers_used == before.pieces.numbers_used
    and @has_same_ids(before)
    and every a: u32, b: u32 {
      (@role(a, b) == :link) == (before.role(a, b) == :link)
        and (@role(a, b) != :spare or before.role(a, b) == :spare or before.id(a) == before.id(b))
    }
}

// Two nodes are in one tree exactly when a path of links joins them.
pub spec fn Forest.is_spanned(self) -> Bool {
  opaque

  @are_within_trees(:link)
    and every set: NodeSet { not @no_link_leaves(set) or @has_whole_trees(set) }
}

pub spec fn Forest.no_link_leaves(self, set: NodeSet) -> Bool {
  every a: u32, b: u32 { @role(a, b) != :link or set.has(a) == set.has(b) }
}

pub spec fn Forest.has_whole_trees(self, set: NodeSet) -> Bool {
  every a: u32, b: u32 {
    if @has(a) and @has(b) and @id(a) == @id(b) { set.has(a) == set.has(b) }
  }
}

// The register has a tree's true size.
spec fn Forest.is_registered(self, id: PieceId) -> Bool {
  Int(id) < 0 or @count_nodes(Int(id)) == (@pieces.size_of(id) else 0)
}

// This holds between calls, apart from after a cut.
pub spec fn Forest.is_exact(self) -> Bool {
  opaque

  @is_spanned() and @are_within_trees(:spare) and every id: PieceId { @is_registered(id) }
}

// This holds from a cut until it's rejoined or split.
pub spec fn Forest.is_cut(self, cut: Cut) -> Bool {
  opaque

  claim if result {
    @is_spanned()
      and @leaves(cut, (cut.detached.member, cut.kept.member))
      and cut.whole < @pieces.sides.size
  }

  whole = @pieces.id_at(cut.whole)
  @is_spanned()
    and @has_sides(cut)
    and @has_counted_sides(cut)
    and cut.whole < @pieces.sides.size
    and (@pieces.size_of(whole) else 0) == cut.kept.size + cut.detached.size
    and (every a: u32, b: u32 {
      @role(a, b) != :spare or @id_before(cut, a) == @id_before(cut, b)
    })
    and every id: PieceId {
      id == whole or Int(id) == @pieces.ids_used or @is_registered(id)
    }
}

// An edge's ends are in a split's two pieces, and only nodes of the piece that split have moved.
pub spec fn Forest.has_parted(self, before: Forest, a: u32, b: u32, split: Split) -> Bool {
  (kept, detached) = (Int(split.kept.id), Int(split.detached.id))
  is_pair(@id(a), @id(b), kept, detached)
    and (split.kept.size != split.detached.size or @id(min(a, b)) == kept)
    and before.has_relabeled(self, detached, kept)
}
