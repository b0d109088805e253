// The terms of the claims about what losing an edge would cut off.

part of connectivity

// It has the same nodes, edges and pieces, and the same identifiers have been given out.
spec fn Graph.looks_like(self, before: Graph) -> Bool {
  @has_changed_by(0, 0, 0, before)
    and @ids_used() == before.ids_used()
    and (not @is_trusted()
      or (has_same_pieces(before.register(), @register()) and @has_moved_none(before)))
}

// A Cutoff, as claims see it.
spec data Loss { end: Int, detached_size: Int, kept_size: Int }

// What losing one edge would cut off, going by the paths through the edges that would be left.
spec fn Graph.loss(self, a: Int, b: Int) -> Loss? {
  if @multiplicity(a, b) == 0 { return none }
  loss_between(@pairs_after_losing(u32(a), u32(b)), u32(a), u32(b))
}

spec fn Graph.pairs_after_losing(self, a: u32, b: u32) -> EdgeSet {
  if @multiplicity(a, b) > 1 { @pairs } else { all_but(@pairs, a, b) }
}

spec fn loss_between(edges: EdgeSet, a: u32, b: u32) -> Loss? {
  if reach(edges, a).has(b) { return none }
  (size_a, size_b) = (reach(edges, a).size(), reach(edges, b).size())
  end = if size_a == size_b { max(a, b) } else if size_a < size_b { a } else { b }
  Loss { end, detached_size: min(size_a, size_b), kept_size: max(size_a, size_b) }
}

spec fn as_loss(answer: Cutoff?) -> Loss? {
  Cutoff { end, detached_size, kept_size } = try answer
  Loss { end, detached_size, kept_size }
}

// What an edge's removal has cut off, going by what it announced.
spec fn Graph.loss_in(self, announced: Split?, a: Int, b: Int) -> Loss? {
  Split { kept, detached } = try announced
  end = if @id_of(a) == Int(detached.id) { a } else { b }
  Loss { end, detached_size: detached.size, kept_size: kept.size }
}
