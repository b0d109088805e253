// Lemmas about where the rows are stored.

part of neighbors

proof fn other_places_are_same(before: [u32], after: [u32], node: Int, width: Width) {
  require after.size == before.size
  require every i in 0..after.size {
    0 <= i - start_of(node, width) < width or after[i] == before[i]
  }

  claim every other in 0..max_nodes {
    other == node or place_of(after, other, width) == place_of(before, other, width)
  }
}
