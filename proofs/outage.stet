// The terms and lemmas of the claims about an outage's steps.

part of connectivity

spec fn lost(losses: Losses, a: u32, b: u32) -> Int { losses.get(sorted(a, b)) else 0 }

spec fn Graph.can_lose(self, losses: Losses) -> Bool {
  every (low, high), count in losses { low <= high and 1 <= count <= @multiplicity(low, high) }
}

spec fn has_listings(losses: Losses, edges: [(Int, Int)]) -> Bool {
  every a: u32, b: u32 { lost(losses, a, b) == listings(edges, a, b) }
}

proof fn first_bad_edge_stays(graph: Graph, edges: [(Int, Int)], end: Int) {
  require 0 <= end <= edges.size
  decreases edges.size
  claim graph.first_bad_edge(edges[..end]) is none
    or graph.first_bad_edge(edges) == graph.first_bad_edge(edges[..end])

  if end < edges.size { first_bad_edge_stays(graph, edges[..edges.size - 1], end) }
}

spec fn Graph.are_hits(self, hits: [Hit]) -> Bool {
  (every i in 0..hits.size, j in 0..i { hits[j].piece.id < hits[i].piece.id })
    and every hit in hits { @is_piece_of(hit) }
}

spec fn Graph.is_piece_of(self, hit: Hit) -> Bool {
  hit.nodes.size > 0
    and @register().size_of(hit.piece.id) == hit.piece.size
    and every node in hit.nodes { @has(node) and @id_of(node) == Int(hit.piece.id) }
}

spec fn is_hit(hits: [Hit], node: u32) -> Bool {
  any hit in hits { hit.nodes.has(node) }
}

spec fn has_touched_nodes(hits: [Hit], leaving: Set<u32>, losses: Losses) -> Bool {
  (every node in leaving { is_hit(hits, node) })
    and every (low, high), _ in losses { is_hit(hits, low) and is_hit(hits, high) }
}

spec fn Graph.loses_all_of(self, pairs: [SortedEnds], losses: Losses) -> Bool {
  every (low, high) in pairs {
    low <= high and losses.has((low, high)) and lost(losses, low, high) == @multiplicity(low, high)
  }
}

spec fn Graph.has_cut_only(self, links: [SortedEnds], before: Graph) -> Bool {
  every a: u32, b: u32 {
    @multiplicity(a, b) == before.multiplicity(a, b)
      or (links.has(sorted(a, b)) and @multiplicity(a, b) == 0)
  }
}

// It has the same nodes and each of the old identifiers. No piece has nodes from two old ones, and
// only a new identifier has taken the place of a node's old one.
spec fn Graph.has_only_split(self, start: Graph) -> Bool {
  @has_same_nodes(start)
    and @ids_used() >= start.ids_used()
    and (every id: PieceId {
      Int(id) >= start.ids_used()
        or (@register().size_of(id) is none) == (start.register().size_of(id) is none)
    })
    and if @is_trusted() {
      start.is_trusted()
        and (every node: Int {
          @id_of(node) == start.id_of(node) or @id_of(node) >= start.ids_used()
        })
        and every a: Int, b: Int { @id_of(a) != @id_of(b) or start.id_of(a) == start.id_of(b) }
    } else {
      true
    }
}

// The pieces that have split had some of these losses.
spec fn Graph.is_parted_from(self, start: Graph, losses: Losses) -> Bool {
  @has_only_split(start)
    and (not @is_trusted() or every id: PieceId {
      Int(id) >= start.ids_used()
        or @register().size_of(id) == start.register().size_of(id)
        or any (low, _), _ in losses { start.id_of(low) == Int(id) }
    })
}

// The questions' work stands, unless two nodes have lost their last edge.
spec fn Graph.has_kept_inquiry(self, start: Graph) -> Bool {
  is_within(@pairs, start.pairs)
    and (identical(@inquiry, start.inquiry) or not are_same_but_for_loops(@pairs, start.pairs))
}

spec fn is_within(these: EdgeSet, those: EdgeSet) -> Bool {
  every a: u32, b: u32 { not joins(these, a, b) or joins(those, a, b) }
}

proof fn loss_keeps_inquiry(start: Graph, before: Graph, after: Graph, a: u32, b: u32) {
  require before.has_kept_inquiry(start) and after.has_changed_by(-1, a, b, before)
  require identical(after.inquiry, before.inquiry)
    or not are_same_but_for_loops(after.pairs, before.pairs)
  claim after.has_kept_inquiry(start)

  pairs_are_edges(before)
  pairs_are_edges(after)
}

// Each is of a different piece, and has its size.
spec fn Graph.are_sides(self, sides: [Side]) -> Bool {
  (every side in sides {
    @has(side.member) and @register().size_of(PieceId(@id_of(side.member))) == Int(side.size)
  }) and every i in 0..sides.size, j in 0..i { @id_of(sides[i].member) != @id_of(sides[j].member) }
}

spec fn Graph.has_no_edges(self, node: u32) -> Bool {
  every other: u32 { @multiplicity(node, other) == 0 }
}

spec fn Graph.are_alone(self, nodes: Set<u32>) -> Bool {
  every node in nodes {
    every other: Int { other == node or @id_of(other) != @id_of(node) }
  }
}

// The new identifiers that have been given out went to parts of pieces before this one.
spec fn Graph.has_named_only_below(self, id: PieceId, next_id: Int, start: Graph) -> Bool {
  every node: Int {
    not start.ids_used() <= @id_of(node) < next_id or start.id_of(node) < Int(id)
  }
}

// It has the same pieces, and of the identifiers below `next_id` only one may have changed hands.
spec fn Graph.has_traded_only(self, kept_id: PieceId, next_id: Int, before: Graph) -> Bool {
  before.is_trusted()
    and (every a: Int, b: Int { @id_of(a) != @id_of(b) or before.id_of(a) == before.id_of(b) })
    and (every id: PieceId {
      id == kept_id
        or Int(id) >= next_id
        or @register().size_of(id) == before.register().size_of(id)
    })
    and every node: Int {
      (now, was) = (@id_of(node), before.id_of(node))
      now == was
        or ((now == Int(kept_id) or now >= next_id) and (was == Int(kept_id) or was >= next_id))
    }
}

spec fn Graph.holds(self, parts: [Piece], sides: [Side]) -> Bool {
  parts.size <= sides.size and every i, part in parts {
    @id_of(sides[i].member) == Int(part.id) and @register().size_of(part.id) == part.size
  }
}

// Each of these pieces has a true entry, or else is whole, and no other has changed since `before`.
spec fn Graph.has_named(
  self,
  account: [Breakup],
  hits: [Hit],
  leaving: Set<u32>,
  before: Graph,
  start: Graph,
) -> Bool {
  not @is_trusted()
    or (before.is_trusted()
      and (every entry in account {
        @has_parts(entry, start) and @has_none_leaving(entry.parts, leaving)
      })
      and (every entry in account {
        entry.parts.size > 0 or any hit in hits {
          hit.piece == entry.before and every node in hit.nodes { leaving.has(node) }
        }
      })
      and (every hit in hits {
        has_entry(account, hit.piece.id)
          or (before.register().size_of(hit.piece.id) == hit.piece.size
            and every node in hit.nodes { not leaving.has(node) })
      })
      and every id: PieceId {
        Int(id) >= start.ids_used()
          or has_entry(account, id)
          or @register().size_of(id) == before.register().size_of(id)
      })
}

spec fn Graph.has_none_leaving(self, parts: [Piece], leaving: Set<u32>) -> Bool {
  every part in parts {
    every node in leaving { @id_of(node) != Int(part.id) }
  }
}

// The nodes that aren't among the rest are gone, with their pieces, and nothing else has changed.
spec fn Graph.has_dropped(self, leaving: Set<u32>, rest: SpecSet<u32>, before: Graph) -> Bool {
  identical(@edges, before.edges)
    and @numbers_used() == before.numbers_used()
    and (every node: u32 {
      @has(node) == (before.has(node) and (rest.has(node) or not leaving.has(node)))
    })
    and (every id: PieceId {
      @register().size_of(id) is none or @register().size_of(id) == before.register().size_of(id)
    })
    and (not @is_trusted()
      or (before.is_trusted()
        and (every node: Int { not @has(node) or @id_of(node) == before.id_of(node) })
        and every id: PieceId {
          @register().size_of(id) == before.register().size_of(id)
            or any node in leaving { before.id_of(node) == Int(id) }
        }))
}

// These nodes lose all of their edges.
spec fn Graph.strips(self, nodes: Set<u32>, losses: Losses) -> Bool {
  every node in nodes {
    @has(node) and every other: u32 { lost(losses, node, other) == @multiplicity(node, other) }
  }
}

proof fn bare_nodes_are_alone(graph: Graph, nodes: Set<u32>) {
  require graph.is_trusted()
    and every node in nodes { graph.has(node) and graph.has_no_edges(node) }
  claim graph.are_alone(nodes)

  prove every node in nodes {
    every other: Int { other == node or graph.id_of(other) != graph.id_of(node) }
  } by {
    closed_set_has_whole_pieces(graph, nodes_where(each => each == node))
  }
}

// The piece's nodes that stay would have no edge to the rest of it.
proof fn piece_leaves_whole(
  graph: Graph,
  hit: Hit,
  hits: [Hit],
  leaving: Set<u32>,
  losses: Losses,
) {
  require graph.is_trusted() and graph.strips(leaving, losses)
  require graph.are_hits(hits) and has_touched_nodes(hits, leaving, losses) and hits.has(hit)
  require every node in hit.nodes { leaving.has(node) }
  claim every node: u32 { graph.id_of(node) != Int(hit.piece.id) or leaving.has(node) }

  staying = nodes_where(node => graph.id_of(node) == Int(hit.piece.id) and not leaving.has(node))
  prove every a: u32, b: u32 {
    if graph.multiplicity(a, b) > 0 { staying.has(a) == staying.has(b) }
  } by {
    edge_stays_in_piece(graph, a, b)
    prove not (leaving.has(a) or leaving.has(b)) or losses.has(sorted(a, b))
  }

  closed_set_has_whole_pieces(graph, staying)
  prove not staying.has(hit.nodes[0])
}

proof fn account_is_whole(
  start: Graph,
  parted: Graph,
  named: Graph,
  end: Graph,
  hits: [Hit],
  leaving: Set<u32>,
  losses: Losses,
  account: [Breakup],
) {
  require start.strips(leaving, losses)
    and start.are_hits(hits)
    and has_touched_nodes(hits, leaving, losses)
  require end.is_trusted() and named.is_trusted() and parted.is_parted_from(start, losses)
  require named.has_only_split(start) and named.has_named(account, hits, leaving, parted, start)
  require end.has_dropped(leaving, SpecSet<u32>(), named)
  claim end.is_told_by(account, start)

  prove every entry in account { end.has_parts(entry, start) }
  prove every entry in account {
    if entry.parts.size == 0 { end.register().size_of(entry.before.id) is none }
  } by {
    prove every hit in hits {
      if hit.piece == entry.before and every node in hit.nodes { leaving.has(node) } {
        end.register().size_of(hit.piece.id) is none
      }
    } by {
      piece_leaves_whole(start, hit, hits, leaving, losses)
      prove every node: Int { end.id_of(node) != Int(hit.piece.id) }
      size_is_true(end, hit.piece.id)
    }
  }

  prove every id: PieceId {
    if Int(id) < start.ids_used() and not has_entry(account, id) {
      end.register().size_of(id) == start.register().size_of(id)
    }
  } by {
    prove every node in leaving { start.id_of(node) != Int(id) }
    prove parted.register().size_of(id) == start.register().size_of(id)
  }
}

proof fn parts_came_from_piece(
  graph: Graph,
  start: Graph,
  parts: [Piece],
  sides: [Side],
  kept_id: PieceId,
  first_id: Int,
) {
  require graph.is_trusted() and graph.has_only_split(start)
  require graph.holds(parts, sides) and are_numbered(parts, kept_id, first_id)
  require every side in sides { start.id_of(side.member) == Int(kept_id) }
  claim every node: Int {
    if first_id <= graph.id_of(node) < first_id + parts.size - 1 {
      start.id_of(node) == Int(kept_id)
    }
  }

  prove every node: Int {
    if first_id <= graph.id_of(node) < first_id + parts.size - 1 {
      start.id_of(node) == Int(kept_id)
    }
  } by {
    at = graph.id_of(node) - first_id + 1
    prove Int(parts[at].id) == graph.id_of(node)
      and graph.id_of(sides[at].member) == graph.id_of(node)
  }
}
