// Lemmas about which layers each edge is in, and how the layers' trees nest.

part of layers

proof fn unmoved_edge_keeps_its_place(before: Layers, after: Layers, a: u32, b: u32) {
  require after.is_unmoved(a, b, before)

  about after.is_unmoved(a, b, before)
  claim after.is_placed(a, b) == before.is_placed(a, b)
    and after.has_edge(a, b) == before.has_edge(a, b)
}

proof fn has_role_by_global(layers: Layers, level: Int, ends: Ends) {
  require 0 <= level < layers.forests.size
  require layers.forests[level].has(ends.0) and layers.forests[level].has(ends.1)
  claim every end in [ends.0, ends.1] {
    layers.has(level, layers.global_of(level, end))
      and layers.local_of(level, layers.global_of(level, end)) == end
  }

  claim layers.role_at(level, layers.global_of(level, ends.0), layers.global_of(level, ends.1))
    == layers.forests[level].role(ends.0, ends.1)
}

pub proof fn order_of_ends_is_ignored(layers: Layers, a: u32, b: u32) {
  claim every level: Int { layers.role_at(level, a, b) == layers.role_at(level, b, a) }
  claim layers.is_placed(a, b) == layers.is_placed(b, a)
    and layers.has_edge(a, b) == layers.has_edge(b, a)
}

proof fn one_pair_changed(before: Layers, after: Layers, level: Int, a: u32, b: u32, role: Role) {
  require level >= 1 and before.has(level, a) and before.has(level, b)
  require after.changed_only(level, before) and identical(after.levels, before.levels)
  require after.numberings[level] == before.numberings[level]
  require after.forests[level].is_after(
    before.forests[level],
    before.local_of(level, a),
    before.local_of(level, b),
    role,
  )
  claim after.is_after(before, level, a, b, role)

  prove every c: u32, d: u32 {
    if before.has(level, c)
        and before.has(level, d)
        and before.local_of(level, c) == before.local_of(level, d) {
      c == d
    }
  }
}

proof fn others_keep_their_places(before: Layers, after: Layers, a: u32, b: u32) {
  require after.differs_only_in(a, b, before) and after.is_placed(a, b) and after.has_edge(a, b)
  claim every c: u32, d: u32 {
    if is_pair(c, d, a, b) or (before.is_placed(c, d) and before.has_edge(c, d)) {
      after.is_placed(c, d) and after.has_edge(c, d)
    }
  }
}

proof fn all_are_placed_again(
  start: Layers,
  emptied: Layers,
  half_raised: Layers,
  end: Layers,
  level: Int,
  spares: [Ends],
) {
  require emptied.has_taken(level, spares, start) and half_raised.has_only_raised(level, emptied)
  require end.has_placed(level, spares, half_raised) and half_raised.keeps_below(level, start)
  claim end.has_only_raised(level, start)

  prove every a: u32, b: u32 {
    half_raised.is_among(level, spares, a, b) == start.is_among(level, spares, a, b)
  }
}

proof fn spares_were_taken(before: Layers, after: Layers, level: Int, spares: [Ends]) {
  require before.has_placed_all_in(level)
  require every a: u32, b: u32 { after.level_of(a, b) == before.level_of(a, b) }
  require every a: u32, b: u32 {
    not before.is_among(level, spares, a, b) or before.role_at(level, a, b) == :spare
  }

  require every at: Int, a: u32, b: u32 {
    after.role_at(at, a, b)
      == if at == level and before.is_among(level, spares, a, b) {
        none
      } else {
        before.role_at(at, a, b)
      }
  }

  claim after.has_taken(level, spares, before)
}

proof fn spare_became_replacement(
  before: Layers,
  after: Layers,
  level: Int,
  removed: Ends,
  a: u32,
  b: u32,
) {
  require before.is_removing(removed.0, removed.1, level - 1, none)
  require before.role_at(level, a, b) == :spare and after.is_after(before, level, a, b, :link)
  claim after.is_removing(removed.0, removed.1, level - 1, (a, b)) and after.has_same_edges(before)

  order_of_ends_is_ignored(before, a, b)
  prove before.is_placed(a, b) and before.level_of(a, b) == level
  prove after.differs_only_in(a, b, before)
  prove after.is_unmoved(removed.0, removed.1, before)
}

proof fn removal_is_complete(layers: Layers, a: u32, b: u32, replacement: Ends?) {
  require layers.is_removing(a, b, -1, replacement)
  claim layers.is_sound() and not layers.has_edge(a, b)

  order_of_ends_is_ignored(layers, a, b)
  if replacement is some((x, y)) { order_of_ends_is_ignored(layers, x, y) }
}

// A set that none of a layer's links leaves has all of each of its trees, or none.
proof fn layer_is_spanned(layers: Layers, level: Int, set: NodeSet) {
  require 0 <= level < layers.forests.size and layers.forests[level].is_spanned()
  require every a: u32, b: u32 {
    layers.role_at(level, a, b) != :link or set.has(a) == set.has(b)
  }

  claim every a: u32, b: u32 {
    if layers.are_in_one_tree(level, a, b) { set.has(a) == set.has(b) }
  }

  forest = layers.forests[level]
  locals = nodes_where(node => forest.has(node) and set.has(layers.global_of(level, node)))
  prove every a: u32, b: u32 {
    if forest.role(a, b) == :link { locals.has(a) == locals.has(b) }
  } by {
    has_role_by_global(layers, level, (a, b))
  }

  prove every a: u32 {
    if layers.has(level, a) {
      forest.has(layers.local_of(level, a)) and locals.has(layers.local_of(level, a)) == set.has(a)
    }
  }
}

// The replacement joins the removed link's ends in the layer above, whose other links are all in
// this one.
proof fn replacement_crosses_cut(layers: Layers, level: Int, removed: Ends, ends: Ends) {
  require 0 <= level < layers.forests.size - 1
  require layers.forests[level].is_spanned() and layers.forests[level + 1].is_exact()
  require layers.is_link_in(removed.0, removed.1, 0, level)
  require layers.has_placed_all_but(removed.0, removed.1, ends, level + 1)
  require layers.are_in_one_tree(level + 1, removed.0, removed.1)
  require not layers.are_in_one_tree(level, removed.0, removed.1)
  claim layers.are_in_one_tree(level, removed.0, ends.0)
    != layers.are_in_one_tree(level, removed.0, ends.1)
  claim layers.are_in_one_tree(level, removed.1, ends.0)
    != layers.are_in_one_tree(level, removed.1, ends.1)

  prove every a: u32, b: u32 {
    if layers.role_at(level + 1, a, b) == :link and not is_pair(a, b, ends.0, ends.1) {
      layers.are_in_one_tree(level, a, b)
    }
  } by {
    prove layers.role_at(level, a, b) == :link
  }

  only_way_out(layers, level, ends, removed.0, removed.1)
  only_way_out(layers, level, ends, removed.1, removed.0)
}

proof fn only_way_out(layers: Layers, level: Int, ends: Ends, from: u32, to: u32) {
  require 0 <= level < layers.forests.size - 1 and layers.forests[level + 1].is_spanned()
  require every a: u32, b: u32 {
    if layers.role_at(level + 1, a, b) == :link and not is_pair(a, b, ends.0, ends.1) {
      layers.are_in_one_tree(level, a, b)
    }
  }

  require layers.has(level, from)
    and layers.are_in_one_tree(level + 1, from, to)
    and not layers.are_in_one_tree(level, from, to)
  claim layers.are_in_one_tree(level, from, ends.0) != layers.are_in_one_tree(level, from, ends.1)

  tree = nodes_where(node => layers.are_in_one_tree(level, from, node))
  if tree.has(ends.0) == tree.has(ends.1) { layer_is_spanned(layers, level + 1, tree) }
}

proof fn detached_side_is_one_tree_above(layers: Layers, level: Int, spares: [Ends]) {
  require layers.has_raised_detached_links(level) and layers.forests[level].is_spanned()
  require layers.forests[level].are_detached(spares)
  require every (a, b) in spares { layers.forests[level].can_join(a, b) }
  claim layers.are_within_trees_above(level, spares)

  prove every (a, b) in spares {
    layers.are_in_one_tree(level + 1, layers.global_of(level, a), layers.global_of(level, b))
  } by {
    detached_nodes_meet_above(layers, level, a, b)
  }
}

proof fn detached_nodes_meet_above(layers: Layers, level: Int, a: u32, b: u32) {
  require layers.has_raised_detached_links(level) and layers.forests[level].is_spanned()
  require layers.forests[level].can_join(a, b)
    and layers.forests[level].is_detached(a)
    and layers.forests[level].is_detached(b)
  claim layers.are_in_one_tree(level + 1, layers.global_of(level, a), layers.global_of(level, b))

  forest = layers.forests[level]
  reached = nodes_where(
    node => forest.has(node)
      and forest.is_detached(node)
      and (node == a
        or layers.are_in_one_tree(
          level + 1,
          layers.global_of(level, a),
          layers.global_of(level, node),
        ))
  )
  prove every c: u32, d: u32 {
    if forest.role(c, d) == :link { reached.has(c) == reached.has(d) }
  } by {
    prove forest.links(c).has(d) and forest.has(d) and forest.id(c) == forest.id(d)
  }

  // No link leaves the set, so it has the whole detached side.
  trees_are_spanned(forest, reached)
}

proof fn edge_is_within_tree(layers: Layers, level: Int, a: u32, b: u32) {
  require layers.is_exact() and layers.role_at(level, a, b) is not none
  claim layers.are_in_one_tree(level, a, b)
}

// Whatever an edge's level, its ends are in one piece.
pub proof fn edge_is_within_piece(layers: Layers, a: u32, b: u32) {
  require layers.is_sound() and layers.is_exact() and layers.has_edge(a, b)
  claim layers.has(0, a) and layers.has(0, b)
  claim layers.spanning().id(a) == layers.spanning().id(b)

  level = layers.level_of(a, b)
  prove layers.forests[level].is_spanned() and layers.are_in_one_tree(level, a, b)

  piece = nodes_where(node => layers.spanning().id(node) == layers.spanning().id(a))
  prove every c: u32, d: u32 {
    if layers.role_at(level, c, d) == :link { piece.has(c) == piece.has(d) }
  } by {
    prove layers.is_placed(c, d) and layers.role_at(0, c, d) == :link
    exact_forest(layers.forests[0])
  }

  layer_is_spanned(layers, level, piece)
}

pub proof fn pieces_are_spanned(layers: Layers, set: NodeSet) {
  require layers.is_sound() and layers.is_exact()
  require every a: u32, b: u32 {
    if a < b and layers.has_edge(a, b) { set.has(a) == set.has(b) }
  }

  claim layers.spanning().has_whole_trees(set)

  prove every a: u32, b: u32 {
    if layers.forests[0].role(a, b) == :link { set.has(a) == set.has(b) }
  }

  exact_forest(layers.forests[0])
}

pub proof fn link_is_edge(layers: Layers, a: u32, b: u32) {
  require layers.is_sound() and layers.spanning().role(a, b) == :link
  claim a != b and layers.has_edge(a, b) and layers.has_edge(b, a)
}
