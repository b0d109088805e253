// Lemmas about which layers each edge is in.

part of layers

proof fn unmoved_edge_keeps_its_place(before: Layers, after: Layers, a: u32, b: u32) {
  require after.is_unmoved(a, b, before)

  about after.is_unmoved(a, b, before)
  claim after.is_placed(a, b) == before.is_placed(a, b)
    and after.has_edge(a, b) == before.has_edge(a, b)
}

proof fn has_role_by_global(layers: Layers, level: Int, ends: Ends) {
  require 0 <= level < layers.forests.size
  require layers.forests[level].has(ends.0) and layers.forests[level].has(ends.1)
  claim every end in [ends.0, ends.1] {
    layers.has(level, layers.global(level, end))
      and layers.local(level, layers.global(level, end)) == end
  }

  claim layers.role_at(level, layers.global(level, ends.0), layers.global(level, ends.1))
    == layers.forests[level].role(ends.0, ends.1)
}

proof fn order_of_ends_is_ignored(layers: Layers, a: u32, b: u32) {
  claim every level: Int { layers.role_at(level, a, b) == layers.role_at(level, b, a) }
  claim layers.is_placed(a, b) == layers.is_placed(b, a)
    and layers.has_edge(a, b) == layers.has_edge(b, a)
}

proof fn others_keep_their_places(before: Layers, after: Layers, a: u32, b: u32) {
  require after.differs_only_in(a, b, before) and after.is_placed(a, b) and after.has_edge(a, b)
  claim every c: u32, d: u32 {
    if is_pair(c, d, a, b) or (before.is_placed(c, d) and before.has_edge(c, d)) {
      after.is_placed(c, d) and after.has_edge(c, d)
    }
  }

  order_of_ends_is_ignored(after, a, b)
}

proof fn all_are_placed_again(
  start: Layers,
  emptied: Layers,
  half_raised: Layers,
  end: Layers,
  level: Int,
  spares: [Ends],
) {
  require emptied.has_taken(level, spares, start) and half_raised.has_only_raised(level, emptied)
  require end.has_placed(level, spares, half_raised) and half_raised.keeps_below(level, start)
  claim end.has_only_raised(level, start)

  prove every a: u32, b: u32 {
    half_raised.is_among(level, spares, a, b) == start.is_among(level, spares, a, b)
  }
}

proof fn one_forest_changed(before: Layers, after: Layers, level: Int) {
  require 0 <= level < before.forests.size and after.changed_only(level, before)
  require after.numberings == before.numberings and identical(after.levels, before.levels)
  require after.pieces().node_count == before.pieces().node_count
  claim every a: u32, b: u32 { after.level_of(a, b) == before.level_of(a, b) }
  claim every at: Int, a: u32, b: u32 {
    after.role_at(at, a, b)
      == if at == level and before.has(level, a) and before.has(level, b) {
        after.forests[level].role(before.local(level, a), before.local(level, b))
      } else {
        before.role_at(at, a, b)
      }
  }
}

proof fn spares_were_taken(before: Layers, after: Layers, level: Int, spares: [Ends]) {
  require before.has_placed_all_in(level)
  require every a: u32, b: u32 { after.level_of(a, b) == before.level_of(a, b) }
  require every a: u32, b: u32 {
    not before.is_among(level, spares, a, b) or before.role_at(level, a, b) == :spare
  }

  require every at: Int, a: u32, b: u32 {
    after.role_at(at, a, b)
      == if at == level and before.is_among(level, spares, a, b) {
        none
      } else {
        before.role_at(at, a, b)
      }
  }

  claim after.has_taken(level, spares, before)
}

proof fn spare_became_replacement(
  before: Layers,
  after: Layers,
  level: Int,
  removed: Ends,
  a: u32,
  b: u32,
) {
  require before.is_removing(removed.0, removed.1, level - 1, none)
  require before.role_at(level, a, b) == :spare and after.is_after(before, level, a, b, :link)
  claim after.is_removing(removed.0, removed.1, level - 1, (a, b)) and after.has_same_edges(before)

  order_of_ends_is_ignored(before, a, b)
  prove not is_pair(a, b, removed.0, removed.1)
  prove before.is_placed(a, b) and before.level_of(a, b) == level
  prove after.differs_only_in(a, b, before)
  prove after.is_unmoved(removed.0, removed.1, before)
}

proof fn removal_is_complete(layers: Layers, a: u32, b: u32, replacement: Ends?) {
  require layers.is_removing(a, b, -1, replacement)
  claim layers.is_sound() and not layers.has_edge(a, b)

  order_of_ends_is_ignored(layers, a, b)
  prove layers.is_placed(a, b)
  if replacement is some((x, y)) {
    order_of_ends_is_ignored(layers, x, y)
    prove layers.is_placed(x, y)
  }
}
