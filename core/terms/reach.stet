// The terms of claims about sets of edges, and which nodes they lead to.

part of reach

pub spec fn joins(edges: EdgeSet, a: u32, b: u32) -> Bool { edges.has(sorted(a, b)) }

pub spec fn all_but(edges: EdgeSet, a: u32, b: u32) -> EdgeSet { edges.without(sorted(a, b)) }

pub spec fn is_within(these: EdgeSet, those: EdgeSet) -> Bool {
  every a: u32, b: u32 { not joins(these, a, b) or joins(those, a, b) }
}

pub spec fn are_same_but_for_loops(these: EdgeSet, those: EdgeSet) -> Bool {
  every a: u32, b: u32 { a == b or joins(these, a, b) == joins(those, a, b) }
}

// No edge leaves the set.
pub spec fn is_closed(edges: EdgeSet, set: NodeSet) -> Bool {
  every a: u32, b: u32 { not joins(edges, a, b) or set.has(a) == set.has(b) }
}

// The nodes that a path leads to from one, which are those that no closed set parts from it.
pub spec fn reach(edges: EdgeSet, from: u32) -> NodeSet {
  opaque

  nodes_where(node => is_tied(edges, from, node))
}

spec fn is_tied(edges: EdgeSet, a: u32, b: u32) -> Bool {
  every set: NodeSet { not is_closed(edges, set) or set.has(a) == set.has(b) }
}
