// The terms of the claims about which layers each edge is in, and about the layers' trees.

part of layers

// Each of its lists undoes the other.
spec fn Numbering.is_valid(self, local_count: Int, global_count: Int) -> Bool {
  @globals.size == local_count
    and (every local, node in @globals {
      node < global_count and @locals.get(node) is some(back) and back == local
    })
    and every node, local in @locals {
      local == absent or (@globals.get(local) is some(back) and back == node)
    }
}

// These are `local` and `global`, with a value for every input.
spec fn Layers.local_of(self, level: Int, node: u32) -> u32 {
  if 0 < level < @numberings.size { @numberings[level].locals.get(node) else absent } else { node }
}

spec fn Layers.global_of(self, level: Int, node: u32) -> u32 {
  if 0 < level < @numberings.size { @numberings[level].globals.get(node) else absent } else { node }
}

pub spec fn Layers.has(self, level: Int, node: u32) -> Bool {
  if level == 0 {
    @forests[0].has(node)
  } else {
    0 < level < @forests.size and @numberings[level].has(node)
  }
}

spec fn Layers.has_sides(self, level: Int, cut: Cut) -> Bool {
  0 <= level < @forests.size and @forests[level].has_sides(cut)
}

// What one layer has between two of the graph's nodes.
spec fn Layers.role_at(self, level: Int, a: u32, b: u32) -> Role? {
  if not @has(level, a) or not @has(level, b) { return none }
  @forests[level].role(@local_of(level, a), @local_of(level, b))
}

spec fn Layers.level_of(self, a: u32, b: u32) -> u8 { @levels.get(sorted(a, b)) else 0 }

pub spec fn Layers.standing_of(self, a: u32, b: u32) -> Standing? {
  level = @level_of(a, b)
  Standing { level, role: try @role_at(level, a, b) }
}

pub spec fn Layers.has_edge(self, a: u32, b: u32) -> Bool {
  @role_at(@level_of(a, b), a, b) is not none
}

// A link is in each layer up to its level, a spare is in just that one, and a missing edge in none.
spec fn Layers.is_placed(self, a: u32, b: u32) -> Bool {
  top = @level_of(a, b)
  role = @role_at(top, a, b)
  (top == 0 or role is not none) and every level: Int {
    @role_at(level, a, b)
      == if level == top or (0 <= level < top and role == :link) { role } else { none }
  }
}

// This holds between calls.
pub spec fn Layers.is_sound(self) -> Bool {
  every a: u32, b: u32 { @is_placed(a, b) }
}

// It's a link in the layers from `start` to just below `end`, and is in no other.
spec fn Layers.is_link_in(self, a: u32, b: u32, start: Int, end: Int) -> Bool {
  every level: Int {
    @role_at(level, a, b) == if start <= level < end { some(Role.link) } else { none }
  }
}

// A link has been taken out of the layers above a level, and any replacement has been put in them.
spec fn Layers.is_removing(self, a: u32, b: u32, level: Int, replacement: Ends?) -> Bool {
  @is_link_in(a, b, 0, level + 1)
    and @level_of(a, b) == 0
    and @has_placed_all_but(a, b, replacement, level + 1)
}

spec fn Layers.has_placed_all_but(self, a: u32, b: u32, replacement: Ends?, lowest: Int) -> Bool {
  (x, y) = replacement else (a, b)
  (replacement is none or (@has_edge(x, y) and @is_link_in(x, y, lowest, @level_of(x, y) + 1)))
    and every c: u32, d: u32 {
      is_pair(c, d, a, b) or is_pair(c, d, x, y) or @is_placed(c, d)
    }
}

spec fn Layers.has_placed_all_in(self, level: Int) -> Bool {
  every a: u32, b: u32 { @role_at(level, a, b) is none or @is_placed(a, b) }
}

// Whether an edge is in a list that goes by a layer's numbers.
spec fn Layers.is_among(self, level: Int, edges: [Ends], a: u32, b: u32) -> Bool {
  @has(level, a) and @has(level, b) and has_pair(edges, @local_of(level, a), @local_of(level, b))
}

// These spares are in no layer now, and no other edge has moved.
spec fn Layers.has_taken(self, level: Int, spares: [Ends], before: Layers) -> Bool {
  every a: u32, b: u32 {
    if before.is_among(level, spares, a, b) {
      before.role_at(level, a, b) == :spare and @is_link_in(a, b, 0, 0)
    } else {
      @is_unmoved(a, b, before)
    }
  }
}

// These edges are in their places, and no other has moved.
spec fn Layers.has_placed(self, level: Int, edges: [Ends], before: Layers) -> Bool {
  every a: u32, b: u32 {
    if before.is_among(level, edges, a, b) {
      @is_placed(a, b) and @has_edge(a, b)
    } else {
      @is_unmoved(a, b, before)
    }
  }
}

spec fn Layers.is_unmoved(self, a: u32, b: u32, before: Layers) -> Bool {
  @level_of(a, b) == before.level_of(a, b)
    and every level: Int { @role_at(level, a, b) == before.role_at(level, a, b) }
}

// A layer's edges may have moved, but are all in their places, and no other has moved.
spec fn Layers.has_only_raised(self, level: Int, before: Layers) -> Bool {
  every a: u32, b: u32 {
    if before.role_at(level, a, b) is none {
      @is_unmoved(a, b, before)
    } else {
      @is_placed(a, b) and @has_edge(a, b)
    }
  }
}

// One pair of nodes has a new role in one layer, and nothing else has moved.
spec fn Layers.is_after(self, before: Layers, level: Int, a: u32, b: u32, role: Role?) -> Bool {
  (every c: u32, d: u32 { @level_of(c, d) == before.level_of(c, d) })
    and every at: Int, c: u32, d: u32 {
      @role_at(at, c, d)
        == if at == level and is_pair(c, d, a, b) { role } else { before.role_at(at, c, d) }
    }
}

pub spec fn Layers.differs_only_in(self, a: u32, b: u32, before: Layers) -> Bool {
  every c: u32, d: u32 { is_pair(c, d, a, b) or @is_unmoved(c, d, before) }
}

pub spec fn Layers.keeps_others(self, a: u32, b: u32, before: Layers) -> Bool {
  every c: u32, d: u32 {
    is_pair(c, d, a, b) or @has_edge(c, d) == before.has_edge(c, d)
  }
}

pub spec fn Layers.has_same_edges(self, before: Layers) -> Bool {
  every a: u32, b: u32 { @has_edge(a, b) == before.has_edge(a, b) }
}

// The layers below a level are as they were, and so are that level's register and numbering.
spec fn Layers.keeps_below(self, level: Int, before: Layers) -> Bool {
  0 <= level < before.forests.size <= @forests.size
    and identical(@forests[level].pieces, before.forests[level].pieces)
    and @numberings[level] == before.numberings[level]
    and every below in 0..level { identical(@forests[below], before.forests[below]) }
}

spec fn Layers.changed_only(self, level: Int, before: Layers) -> Bool {
  @forests.size == before.forests.size and every other in 0..@forests.size {
    other == level
      or (identical(@forests[other], before.forests[other])
        and @numberings[other] == before.numberings[other])
  }
}

// Whether the tested claims that the proofs about trees assume have held on every call so far.
pub spec fn Layers.is_trusted(self) -> Bool {
  @has_raised_whole_trees and every level in 0..@forests.size { @forests[level].is_trusted }
}

pub spec fn Layers.is_exact(self) -> Bool {
  every level in 0..@forests.size { @forests[level].is_exact() }
}

spec fn Layers.is_cut(self, level: Int, cut: Cut) -> Bool {
  0 <= level < @forests.size
    and @forests[level].is_cut(cut)
    and every other in 0..@forests.size { other == level or @forests[other].is_exact() }
}

spec fn Layers.are_in_one_tree(self, level: Int, a: u32, b: u32) -> Bool {
  @has(level, a)
    and @has(level, b)
    and @forests[level].id(@local_of(level, a)) == @forests[level].id(@local_of(level, b))
}

spec fn Layers.are_within_trees_above(self, level: Int, edges: [Ends]) -> Bool {
  0 <= level < @forests.size and every (a, b) in edges {
    @forests[level].has(a)
      and @forests[level].has(b)
      and @are_in_one_tree(level + 1, @global_of(level, a), @global_of(level, b))
  }
}

spec fn Layers.has_hunted(
  self,
  level: Int,
  cut: Cut,
  found: DirectedEnds?,
  before: Layers,
) -> Bool {
  @is_cut(level, cut)
    and level < before.forests.size
    and @forests[level].has_same_ids(before.forests[level])
    and @forests[level].has_hunted(cut, found)
}

// Each link of a cut's detached side has both of its ends in one tree of the layer above.
spec fn Layers.has_raised_detached_links(self, level: Int) -> Bool {
  0 <= level < @forests.size and every a in 0..@forests[level].pieces.numbers_used {
    not @forests[level].is_detached(u32(a)) or every b in @forests[level].links(u32(a)) {
      @are_in_one_tree(level + 1, @global_of(level, u32(a)), @global_of(level, b))
    }
  }
}

spec fn Layers.keeps_exact(self, level: Int, before: Layers) -> Bool {
  0 <= level < before.forests.size <= @forests.size
    and if @is_trusted() {
      before.is_trusted() and (@forests[level].is_exact() or not before.forests[level].is_exact())
    } else {
      true
    }
}

spec fn Layers.keeps_trees(self, level: Int, before: Layers) -> Bool {
  every a: u32, b: u32 {
    @are_in_one_tree(level, a, b) or not before.are_in_one_tree(level, a, b)
  }
}
