// An edge's two ends. Each name says what their order means.

part terms/ends

// They may come in either order, which means nothing.
pub type Ends = (u32, u32)

// The lower is first, so an edge has just one of these, and it can be a key.
pub type SortedEnds = (u32, u32)

// The order matters, since it goes from the first to the second.
pub type DirectedEnds = (u32, u32)

pub inline fn lower_first(a: u32, b: u32) -> SortedEnds {
  claim result == sorted(a, b)

  (min(a, b), max(a, b))
}
