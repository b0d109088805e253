// The terms of the claims about outages. Those that `apply_outage` uses come first.

part of connectivity

// How often a list has an edge between two nodes.
spec fn listings(edges: [(Int, Int)], a: Int, b: Int) -> Int {
  edges.count(((c, d)) => is_pair(c, d, a, b))
}

// The first listing that's one more than there are edges between its ends.
spec fn Graph.first_bad_edge(self, edges: [(Int, Int)]) -> (Int, Int)? {
  (a, b) = try edges.last()
  if @first_bad_edge(edges[..edges.size - 1]) is some(earlier) { return earlier }
  if listings(edges, a, b) > @multiplicity(a, b) { (a, b) } else { none }
}

// Just these nodes have left, and each pair of the rest has lost an edge for each listing.
spec fn Graph.has_lost(self, nodes: [Int], edges: [(Int, Int)], before: Graph) -> Bool {
  @numbers_used() == before.numbers_used()
    and (every node: Int { @has(node) == (before.has(node) and not nodes.has(node)) })
    and every a: Int, b: Int {
      not (@has(a) and @has(b))
        or @multiplicity(a, b) == before.multiplicity(a, b) - listings(edges, a, b)
    }
}

// The entries are of this graph's pieces, in increasing order, and their parts come largest first.
// The new identifiers count up from its next one, to just below `ids_used`.
spec fn Graph.is_in_order(self, account: [Breakup], ids_used: Int) -> Bool {
  (every i in 0..account.size, j in 0..i { account[j].before.id < account[i].before.id })
    and ids_used == @ids_used() + new_parts(account)
    and every i, entry in account {
      Breakup { before, parts } = entry
      @register().size_of(before.id) == before.size
        and are_numbered(parts, before.id, @ids_used() + new_parts(account[..i]))
        and every j in 0..parts.size, k in 0..j { parts[k].size >= parts[j].size }
    }
}

spec fn new_parts(account: [Breakup]) -> Int { account.sum(entry => max(entry.parts.size - 1, 0)) }

spec fn are_numbered(parts: [Piece], kept_id: PieceId, next_id: Int) -> Bool {
  every i, part in parts {
    Int(part.id) == if i == 0 { Int(kept_id) } else { next_id + i - 1 }
  }
}

// The account tells the whole change. Each part is a piece, a piece with no parts is gone, and one
// with no entry is as it was. A node that's left has its old identifier or a new one.
spec fn Graph.is_told_by(self, account: [Breakup], before: Graph) -> Bool {
  (every entry in account {
    @has_parts(entry, before)
      and (entry.parts.size > 0 or @register().size_of(entry.before.id) is none)
  })
    and (every id: PieceId {
      Int(id) >= before.ids_used()
        or has_entry(account, id)
        or @register().size_of(id) == before.register().size_of(id)
    })
    and every node: Int {
      not @has(node) or @id_of(node) == before.id_of(node) or @id_of(node) >= before.ids_used()
    }
}

// Each part has its true size, and only nodes of the entry's piece.
spec fn Graph.has_parts(self, entry: Breakup, before: Graph) -> Bool {
  every part in entry.parts {
    @register().size_of(part.id) == part.size and every node: Int {
      @id_of(node) != Int(part.id) or before.id_of(node) == Int(entry.before.id)
    }
  }
}

spec fn has_entry(account: [Breakup], id: PieceId) -> Bool {
  any entry in account { entry.before.id == id }
}

// The rest are for the claims about an outage's steps.

spec fn lost(losses: Losses, a: u32, b: u32) -> Int { losses.get(sorted(a, b)) else 0 }

spec fn Graph.can_lose(self, losses: Losses) -> Bool {
  every (low, high), count in losses { low <= high and 1 <= count <= @multiplicity(low, high) }
}

spec fn has_listings(losses: Losses, edges: [(Int, Int)]) -> Bool {
  every a: u32, b: u32 { lost(losses, a, b) == listings(edges, a, b) }
}

spec fn Graph.are_hits(self, hits: [Hit]) -> Bool {
  (every i in 0..hits.size, j in 0..i { hits[j].piece.id < hits[i].piece.id })
    and every hit in hits { @is_piece_of(hit) }
}

spec fn Graph.is_piece_of(self, hit: Hit) -> Bool {
  hit.nodes.size > 0
    and @register().size_of(hit.piece.id) == hit.piece.size
    and every node in hit.nodes { @has(node) and @id_of(node) == Int(hit.piece.id) }
}

spec fn is_hit(hits: [Hit], node: u32) -> Bool {
  any hit in hits { hit.nodes.has(node) }
}

spec fn has_touched_nodes(hits: [Hit], leaving: Set<u32>, losses: Losses) -> Bool {
  (every node in leaving { is_hit(hits, node) })
    and every (low, high), _ in losses { is_hit(hits, low) and is_hit(hits, high) }
}

spec fn Graph.loses_all_of(self, pairs: [SortedEnds], losses: Losses) -> Bool {
  every (low, high) in pairs {
    low <= high and losses.has((low, high)) and lost(losses, low, high) == @multiplicity(low, high)
  }
}

spec fn Graph.has_cut_only(self, links: [SortedEnds], before: Graph) -> Bool {
  every a: u32, b: u32 {
    @multiplicity(a, b) == before.multiplicity(a, b)
      or (links.has(sorted(a, b)) and @multiplicity(a, b) == 0)
  }
}

// It has the same nodes and each of the old identifiers. No piece has nodes from two old ones, and
// only a new identifier has taken the place of a node's old one.
spec fn Graph.has_only_split(self, start: Graph) -> Bool {
  @has_same_nodes(start)
    and @ids_used() >= start.ids_used()
    and (every id: PieceId {
      Int(id) >= start.ids_used()
        or (@register().size_of(id) is none) == (start.register().size_of(id) is none)
    })
    and if @is_trusted() {
      start.is_trusted()
        and (every node: Int {
          @id_of(node) == start.id_of(node) or @id_of(node) >= start.ids_used()
        })
        and every a: Int, b: Int { @id_of(a) != @id_of(b) or start.id_of(a) == start.id_of(b) }
    } else {
      true
    }
}

// The pieces that have split had some of these losses.
spec fn Graph.is_parted_from(self, start: Graph, losses: Losses) -> Bool {
  @has_only_split(start)
    and (not @is_trusted() or every id: PieceId {
      Int(id) >= start.ids_used()
        or @register().size_of(id) == start.register().size_of(id)
        or any (low, _), _ in losses { start.id_of(low) == Int(id) }
    })
}

// The questions' work stands, unless two nodes have lost their last edge.
spec fn Graph.has_kept_inquiry(self, start: Graph) -> Bool {
  is_within(@pairs, start.pairs)
    and (identical(@inquiry, start.inquiry) or not are_same_but_for_loops(@pairs, start.pairs))
}

// Each is of a different piece, and has its size.
spec fn Graph.are_sides(self, sides: [Side]) -> Bool {
  (every side in sides {
    @has(side.member) and @register().size_of(PieceId(@id_of(side.member))) == Int(side.size)
  }) and every i in 0..sides.size, j in 0..i { @id_of(sides[i].member) != @id_of(sides[j].member) }
}

spec fn Graph.has_no_edges(self, node: u32) -> Bool {
  every other: u32 { @multiplicity(node, other) == 0 }
}

spec fn Graph.are_alone(self, nodes: Set<u32>) -> Bool {
  every node in nodes {
    every other: Int { other == node or @id_of(other) != @id_of(node) }
  }
}

// The new identifiers that have been given out went to parts of pieces before this one.
spec fn Graph.has_named_only_below(self, id: PieceId, next_id: Int, start: Graph) -> Bool {
  every node: Int {
    not start.ids_used() <= @id_of(node) < next_id or start.id_of(node) < Int(id)
  }
}

// It has the same pieces, and of the identifiers below `next_id` only one may have changed hands.
spec fn Graph.has_traded_only(self, kept_id: PieceId, next_id: Int, before: Graph) -> Bool {
  before.is_trusted()
    and (every a: Int, b: Int { @id_of(a) != @id_of(b) or before.id_of(a) == before.id_of(b) })
    and (every id: PieceId {
      id == kept_id
        or Int(id) >= next_id
        or @register().size_of(id) == before.register().size_of(id)
    })
    and every node: Int {
      (now, was) = (@id_of(node), before.id_of(node))
      now == was
        or ((now == Int(kept_id) or now >= next_id) and (was == Int(kept_id) or was >= next_id))
    }
}

spec fn Graph.holds(self, parts: [Piece], sides: [Side]) -> Bool {
  parts.size <= sides.size and every i, part in parts {
    @id_of(sides[i].member) == Int(part.id) and @register().size_of(part.id) == part.size
  }
}

// Each of these pieces has a true entry, or else is whole, and no other has changed since `before`.
spec fn Graph.has_named(
  self,
  account: [Breakup],
  hits: [Hit],
  leaving: Set<u32>,
  before: Graph,
  start: Graph,
) -> Bool {
  not @is_trusted()
    or (before.is_trusted()
      and (every entry in account {
        @has_parts(entry, start) and @has_none_leaving(entry.parts, leaving)
      })
      and (every entry in account {
        entry.parts.size > 0 or any hit in hits {
          hit.piece == entry.before and every node in hit.nodes { leaving.has(node) }
        }
      })
      and (every hit in hits {
        has_entry(account, hit.piece.id)
          or (before.register().size_of(hit.piece.id) == hit.piece.size
            and every node in hit.nodes { not leaving.has(node) })
      })
      and every id: PieceId {
        Int(id) >= start.ids_used()
          or has_entry(account, id)
          or @register().size_of(id) == before.register().size_of(id)
      })
}

spec fn Graph.has_none_leaving(self, parts: [Piece], leaving: Set<u32>) -> Bool {
  every part in parts {
    every node in leaving { @id_of(node) != Int(part.id) }
  }
}

// The nodes that aren't among the rest are gone, with their pieces, and nothing else has changed.
spec fn Graph.has_dropped(self, leaving: Set<u32>, rest: SpecSet<u32>, before: Graph) -> Bool {
  identical(@edges, before.edges)
    and @numbers_used() == before.numbers_used()
    and (every node: u32 {
      @has(node) == (before.has(node) and (rest.has(node) or not leaving.has(node)))
    })
    and (every id: PieceId {
      @register().size_of(id) is none or @register().size_of(id) == before.register().size_of(id)
    })
    and (not @is_trusted()
      or (before.is_trusted()
        and (every node: Int { not @has(node) or @id_of(node) == before.id_of(node) })
        and every id: PieceId {
          @register().size_of(id) == before.register().size_of(id)
            or any node in leaving { before.id_of(node) == Int(id) }
        }))
}

// These nodes lose all of their edges.
spec fn Graph.strips(self, nodes: Set<u32>, losses: Losses) -> Bool {
  every node in nodes {
    @has(node) and every other: u32 { lost(losses, node, other) == @multiplicity(node, other) }
  }
}
