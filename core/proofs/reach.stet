// Lemmas about which nodes a set of edges leads to.

part of reach

pub proof fn reach_is_closed(edges: EdgeSet, from: u32) {
  claim reach(edges, from).has(from) and is_closed(edges, reach(edges, from))
}

pub proof fn reach_stays_within(edges: EdgeSet, from: u32, set: NodeSet) {
  require is_closed(edges, set)
  claim every node: u32 {
    not reach(edges, from).has(node) or set.has(node) == set.has(from)
  }
}

pub proof fn reach_is_mutual(edges: EdgeSet, a: u32, b: u32) {
  claim reach(edges, a).has(b) == reach(edges, b).has(a)
}

pub proof fn same_edges_reach_same(these: EdgeSet, those: EdgeSet, from: u32) {
  require are_same_but_for_loops(these, those)
  claim reach(these, from) == reach(those, from)
  claim reach(these, from).size() == reach(those, from).size()

  reach_stays_within(these, from, reach(those, from))
  reach_stays_within(those, from, reach(these, from))
}

// Loops make no difference to what each end of an edge reaches without it.
pub proof fn loops_change_no_side(these: EdgeSet, those: EdgeSet, a: u32, b: u32) {
  require are_same_but_for_loops(these, those)
  claim reach(all_but(these, a, b), a) == reach(all_but(those, a, b), a)
  claim reach(all_but(these, a, b), b) == reach(all_but(those, a, b), b)
  claim reach(all_but(these, a, b), a).size() == reach(all_but(those, a, b), a).size()
  claim reach(all_but(these, a, b), b).size() == reach(all_but(those, a, b), b).size()

  same_edges_reach_same(all_but(these, a, b), all_but(those, a, b), a)
  same_edges_reach_same(all_but(these, a, b), all_but(those, a, b), b)
}

// The two sides of a bridge share no node, and together are all that either end reaches.
pub proof fn sides_add_up(edges: EdgeSet, a: u32, b: u32) {
  spec left = all_but(edges, a, b)

  require joins(edges, a, b) and not reach(left, a).has(b)

  claim reach(left, a).size() + reach(left, b).size() == reach(edges, a).size()

  (near, far, whole) = (reach(left, a), reach(left, b), reach(edges, a))
  reach_is_closed(edges, a)
  reach_stays_within(left, a, whole)
  reach_stays_within(left, b, whole)
  reach_stays_within(edges, a, near.union(far))
  prove whole == near.union(far) and not near.has_any(far)
}

// A set's size is the count of the numbers that are in it.
pub proof fn size_is_count(set: NodeSet, end: Int) {
  require 0 <= end <= u32.max_value() and every node: u32 { not set.has(node) or node < end }
  decreases end
  claim set.size() == range_list(0, end).count(node => set.has(u32(node)))

  if end > 0 {
    fewer = set.without(u32(end - 1))
    size_is_count(fewer, end - 1)
  }
}
