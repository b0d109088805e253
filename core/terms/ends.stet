// The terms of claims about an edge's ends, and about lists of them.

part of ends

// The claims have this in place of `lower_first`, so that one slip can't change both.
pub spec fn sorted(a: u32, b: u32) -> SortedEnds { (min(a, b), max(a, b)) }

// Whether c and d are a and b, in either order.
pub spec fn is_pair(c: Int, d: Int, a: Int, b: Int) -> Bool {
  (c == a and d == b) or (c == b and d == a)
}

pub spec fn has_pair(edges: [Ends], a: u32, b: u32) -> Bool {
  edges.has((a, b)) or edges.has((b, a))
}

pub spec fn are_distinct(edges: [Ends]) -> Bool {
  every i in 0..edges.size, j in 0..i {
    not is_pair(edges[i].0, edges[i].1, edges[j].0, edges[j].1)
  }
}
