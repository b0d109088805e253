// Lemmas that each change to a forest keeps its trees exact.

part of forest

pub proof fn trees_are_spanned(forest: Forest, set: NodeSet) {
  require forest.is_spanned() and forest.no_link_leaves(set)
  claim forest.has_whole_trees(set)
}

pub proof fn links_are_within_trees(forest: Forest) {
  require forest.is_spanned()
  claim forest.are_within_trees(:link)
}

pub proof fn exact_forest(forest: Forest) {
  require forest.is_exact()
  claim forest.is_spanned() and forest.are_within_trees(:link) and forest.are_within_trees(:spare)
  claim every id: PieceId {
    Int(id) < 0 or forest.count_nodes(Int(id)) == (forest.pieces.size_of(id) else 0)
  }
}

pub proof fn node_is_counted(forest: Forest, node: u32) {
  require forest.has(node)
  claim forest.count_nodes(forest.id(node)) >= 1

  prove range_list(0, forest.pieces.numbers_used)[node] == node
}

proof fn relabeling_moves_counts(before: Forest, after: Forest, from: Int, to: Int) {
  require after.has_relabeled(before, from, to)
    and after.pieces.numbers_used == before.pieces.numbers_used
  claim every id: Int {
    after.count_nodes(id)
      == (if id == from { 0 } else { before.count_nodes(id) })
        + if id == to { before.count_nodes(from) } else { 0 }
  }
}

proof fn ends_are_nodes(forest: Forest) {
  claim every a: u32, b: u32 {
    forest.role(a, b) is none or (forest.has(a) and forest.has(b))
  }
}

proof fn same_trees_stay_spanned(before: Forest, after: Forest) {
  require before.is_spanned() and after.has_same_trees(before)
  claim after.is_spanned() and every id: Int { after.count_nodes(id) == before.count_nodes(id) }

  relabeling_moves_counts(before, after, 0, 0)
  ends_are_nodes(after)
  links_are_within_trees(before)
  prove after.are_within_trees(:link)
  prove every set: NodeSet {
    if after.no_link_leaves(set) { after.has_whole_trees(set) }
  } by {
    trees_are_spanned(before, set)
  }
}

proof fn same_trees_stay_exact(before: Forest, after: Forest) {
  require before.is_exact()
    and after.has_same_trees(before)
    and identical(after.pieces, before.pieces)
  claim after.is_exact()

  exact_forest(before)
  ends_are_nodes(after)
  same_trees_stay_spanned(before, after)
}

proof fn same_trees_stay_cut(before: Forest, after: Forest, cut: Cut) {
  require before.is_cut(cut)
    and after.has_same_trees(before)
    and identical(after.pieces, before.pieces)
  claim after.is_cut(cut)
    and (after.are_within_trees(:spare) or not before.are_within_trees(:spare))

  ends_are_nodes(after)
  same_trees_stay_spanned(before, after)
  unfold before.is_cut(cut)
}

proof fn fewer_spares_stay_cut(before: Forest, after: Forest, cut: Cut, removed: [Ends]) {
  require before.is_cut(cut) and identical(after.pieces, before.pieces)
  require after.lacks_only(removed, before) and after.has_same_ids(before)
  claim after.is_cut(cut)

  prove every a: u32, b: u32 {
    if has_pair(removed, a, b) { before.role(a, b) == :spare }
  }

  same_trees_stay_cut(before, after, cut)
}

proof fn new_forest_is_exact(forest: Forest) {
  require forest.has_own_ids() and every a: u32, b: u32 { forest.role(a, b) is none }
  require every id: PieceId {
    forest.pieces.size_of(id)
      == if 0 <= Int(id) < forest.pieces.numbers_used { some(1) } else { none }
  }

  claim forest.is_exact()

  prove every id: PieceId { forest.is_registered(id) }
}

proof fn new_node_keeps_exact(before: Forest, after: Forest) {
  require before.is_exact() and after.has_labeled_new_node(before)
  require after.has_same_edges(before) and is_new_node(before.pieces, after.pieces)
  claim after.is_exact()

  exact_forest(before)
  ends_are_nodes(before)
  none_is_detached(before)
  prove every id: Int {
    after.count_nodes(id) == before.count_nodes(id) + Int(id == before.pieces.ids_used)
  } by {
    prove after.count_nodes(id) == after.count_below(after.pieces.numbers_used, id)
  }

  prove after.are_within_trees(:link) and after.are_within_trees(:spare)
  prove every set: NodeSet {
    if after.no_link_leaves(set) { after.has_whole_trees(set) }
  } by {
    trees_are_spanned(before, set)
  }
}

proof fn none_is_detached(forest: Forest) {
  require forest.is_exact()
  claim forest.count_nodes(forest.pieces.ids_used) == 0
  claim every node: u32 {
    if forest.has(node) { not forest.is_detached(node) }
  }

  // No piece has the next identifier, so no node is counted under it.
  prove forest.pieces.size_of(PieceId(forest.pieces.ids_used)) is none
}

// A node that's alone in its piece is the only one with its identifier.
pub proof fn lone_node_is_unique(forest: Forest, node: u32) {
  require forest.is_exact() and forest.has(node)
  require forest.pieces.size_of(PieceId(forest.id(node))) == 1
  claim every other: u32 {
    if forest.has(other) and forest.id(other) == forest.id(node) { other == node }
  }

  exact_forest(forest)

  // Each node is among the numbers that are counted, so a second would make the count 2.
  numbers = range_list(0, forest.pieces.numbers_used)
  prove every other: u32 {
    if forest.has(other) { numbers[other] == other }
  }
}

// Trees are told apart by their identifiers as they were, though those may have changed.
proof fn renamed_trees_stay_spanned(before: Forest, after: Forest) {
  require before.is_exact() and after.has_same_edges(before)
  require after.pieces.numbers_used == before.pieces.numbers_used
  require every a: u32, b: u32 {
    if before.has(a) and before.has(b) {
      (after.id(a) == after.id(b)) == (before.id(a) == before.id(b))
    }
  }

  claim after.is_spanned() and after.are_within_trees(:spare)

  exact_forest(before)
  ends_are_nodes(after)
  prove after.are_within_trees(:link) and after.are_within_trees(:spare)
  prove every set: NodeSet {
    if after.no_link_leaves(set) { after.has_whole_trees(set) }
  } by {
    trees_are_spanned(before, set)
  }
}

proof fn departure_keeps_exact(before: Forest, after: Forest, node: u32) {
  require before.is_exact() and before.has(node) and after.has_same_edges(before)
  require after.has_unlabeled(before, node)
  require is_departure(before.pieces, after.pieces, PieceId(before.id(node)))
  claim after.is_exact()

  lone_node_is_unique(before, node)

  renamed_trees_stay_spanned(before, after)
  relabeling_moves_counts(before, after, before.id(node), after.id(node))
}

proof fn trade_keeps_exact(before: Forest, after: Forest, a: PieceId, b: PieceId) {
  require before.is_exact() and after.has_same_edges(before)
  require after.has_traded(before, Int(a), Int(b)) and is_trade(before.pieces, after.pieces, a, b)
  claim after.is_exact()

  exact_forest(before)
  renamed_trees_stay_spanned(before, after)
  prove every id: PieceId { after.is_registered(id) } by {
    was = if id == a { b } else if id == b { a } else { id }
    unfold before.count_nodes(Int(was))
  }
}

proof fn same_pieces_stay_exact(before: Forest, after: Forest) {
  require before.is_exact() and after.has_same_edges(before) and after.has_same_ids(before)
  require has_same_pieces(before.pieces, after.pieces)
  claim after.is_exact()

  exact_forest(before)
  renamed_trees_stay_spanned(before, after)
}

proof fn joined_trees_are_spanned(
  before: Forest,
  after: Forest,
  a: u32,
  b: u32,
  from: Int,
  to: Int,
) {
  require before.is_spanned() and after.is_after(before, a, b, :link)
  require after.pieces.numbers_used == before.pieces.numbers_used
  require after.has_relabeled(before, from, to) and is_pair(before.id(a), before.id(b), from, to)
  claim after.is_spanned()

  ends_are_nodes(after)
  links_are_within_trees(before)
  prove after.role(a, b) == :link and after.are_within_trees(:link)
  prove every set: NodeSet {
    if after.no_link_leaves(set) { after.has_whole_trees(set) }
  } by {
    trees_are_spanned(before, set)
  }
}

proof fn link_keeps_exact(before: Forest, after: Forest, a: u32, b: u32, merge: Merge) {
  require before.is_exact()
    and after.is_after(before, a, b, :link)
    and is_merge(before.pieces, after.pieces, merge)
  require after.has_relabeled(before, Int(merge.absorbed.id), Int(merge.kept.id))
  require is_pair(before.id(a), before.id(b), Int(merge.absorbed.id), Int(merge.kept.id))
  claim after.is_exact()

  exact_forest(before)
  prove after.are_within_trees(:spare) by { ends_are_nodes(after) }
  joined_trees_are_spanned(before, after, a, b, Int(merge.absorbed.id), Int(merge.kept.id))
  relabeling_moves_counts(before, after, Int(merge.absorbed.id), Int(merge.kept.id))
}

// Flipping the detached side's part of a set, if need be, gives one that the cut link doesn't
// leave.
proof fn sides_are_spanned(before: Forest, after: Forest, cut: Cut, set: NodeSet) {
  require before.is_spanned() and after.is_after(before, cut.kept.member, cut.detached.member, none)
  require identical(after.pieces, before.pieces) and not after.is_detached(cut.kept.member)
  require after.has_labeled_sides(before, cut) and after.no_link_leaves(set)
  claim after.has_whole_trees(set)

  ends_differ = set.has(cut.kept.member) != set.has(cut.detached.member)
  flipped = nodes_where(node => set.has(node) != (ends_differ and after.is_detached(node)))
  trees_are_spanned(before, flipped)
}

proof fn cut_leaves_two_trees(before: Forest, after: Forest, cut: Cut) {
  require before.is_exact() and after.is_after(before, cut.kept.member, cut.detached.member, none)
  require identical(after.pieces, before.pieces)
    and after.has_sides(cut)
    and after.has_labeled_sides(before, cut)
  claim after.is_cut(cut)

  whole = after.pieces.id_at(cut.whole)
  exact_forest(before)
  node_is_counted(before, cut.kept.member)
  prove before.pieces.size_of(whole) is not none
  prove Int(whole) < after.pieces.ids_used and cut.whole < after.pieces.sides.size
  prove every set: NodeSet {
    if after.no_link_leaves(set) { after.has_whole_trees(set) }
  } by {
    sides_are_spanned(before, after, cut, set)
  }

  prove after.is_spanned()
  relabeling_moves_counts(after, before, after.pieces.ids_used, Int(whole))
}

proof fn rejoin_makes_exact(before: Forest, after: Forest, cut: Cut, inside: u32, outside: u32) {
  require before.is_cut(cut) and before.leaves(cut, (inside, outside))
  require after.is_after(before, inside, outside, :link) and identical(after.pieces, before.pieces)
  require after.has_relabeled(before, before.pieces.ids_used, Int(before.pieces.id_at(cut.whole)))
  claim after.is_exact()

  joined_trees_are_spanned(before, after, inside, outside, before.id(inside), before.id(outside))
  relabeling_moves_counts(before, after, before.id(inside), before.id(outside))
  unfold before.is_cut(cut)
  prove after.are_within_trees(:spare) by { ends_are_nodes(after) }
}

proof fn split_makes_exact(before: Forest, after: Forest, cut: Cut, split: Split) {
  require before.is_cut(cut) and before.are_within_trees(:spare)
  require after.has_same_edges(before) and after.has_same_ids(before)
  require is_split(before.pieces, after.pieces, split) and before.is_split_of(cut, split)
  claim after.is_exact()

  same_trees_stay_spanned(before, after)
  prove after.are_within_trees(:spare) by { ends_are_nodes(after) }
}

pub proof fn hunt_still_holds(before: Forest, after: Forest, cut: Cut, found: DirectedEnds?) {
  require before.has_hunted(cut, found) and if found is some((a, b)) { before.role(a, b) == :spare }
  require after.has_same_edges(before)
    and after.has_same_ids(before)
    and identical(after.pieces, before.pieces)
  claim after.has_hunted(cut, found)

  ends_are_nodes(before)
}
