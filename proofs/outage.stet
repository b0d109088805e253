// Lemmas about an outage's steps.

part of connectivity

proof fn first_bad_edge_stays(graph: Graph, edges: [(Int, Int)], end: Int) {
  require 0 <= end <= edges.size
  decreases edges.size
  claim graph.first_bad_edge(edges[..end]) is none
    or graph.first_bad_edge(edges) == graph.first_bad_edge(edges[..end])

  if end < edges.size { first_bad_edge_stays(graph, edges[..edges.size - 1], end) }
}

proof fn loss_keeps_inquiry(start: Graph, before: Graph, after: Graph, a: u32, b: u32) {
  require before.has_kept_inquiry(start) and after.has_changed_by(-1, a, b, before)
  require identical(after.inquiry, before.inquiry)
    or not are_same_but_for_loops(after.pairs, before.pairs)
  claim after.has_kept_inquiry(start)

  pairs_are_edges(before)
  pairs_are_edges(after)
}

proof fn bare_nodes_are_alone(graph: Graph, nodes: Set<u32>) {
  require graph.is_trusted()
    and every node in nodes { graph.has(node) and graph.has_no_edges(node) }
  claim graph.are_alone(nodes)

  prove every node in nodes {
    every other: Int { other == node or graph.id_of(other) != graph.id_of(node) }
  } by {
    closed_set_has_whole_pieces(graph, nodes_where(each => each == node))
  }
}

// The piece's nodes that stay would have no edge to the rest of it.
proof fn piece_leaves_whole(
  graph: Graph,
  hit: Hit,
  hits: [Hit],
  leaving: Set<u32>,
  losses: Losses,
) {
  require graph.is_trusted() and graph.strips(leaving, losses)
  require graph.are_hits(hits) and has_touched_nodes(hits, leaving, losses) and hits.has(hit)
  require every node in hit.nodes { leaving.has(node) }
  claim every node: u32 { graph.id_of(node) != Int(hit.piece.id) or leaving.has(node) }

  staying = nodes_where(node => graph.id_of(node) == Int(hit.piece.id) and not leaving.has(node))
  prove every a: u32, b: u32 {
    if graph.multiplicity(a, b) > 0 { staying.has(a) == staying.has(b) }
  } by {
    edge_stays_in_piece(graph, a, b)
    prove not (leaving.has(a) or leaving.has(b)) or losses.has(sorted(a, b))
  }

  closed_set_has_whole_pieces(graph, staying)
  prove not staying.has(hit.nodes[0])
}

proof fn account_is_whole(
  start: Graph,
  parted: Graph,
  named: Graph,
  end: Graph,
  hits: [Hit],
  leaving: Set<u32>,
  losses: Losses,
  account: [Breakup],
) {
  require start.strips(leaving, losses)
    and start.are_hits(hits)
    and has_touched_nodes(hits, leaving, losses)
  require end.is_trusted() and named.is_trusted() and parted.is_parted_from(start, losses)
  require named.has_only_split(start) and named.has_named(account, hits, leaving, parted, start)
  require end.has_dropped(leaving, SpecSet<u32>(), named)
  claim end.is_told_by(account, start)

  prove every entry in account { end.has_parts(entry, start) }
  prove every entry in account {
    if entry.parts.size == 0 { end.register().size_of(entry.before.id) is none }
  } by {
    prove every hit in hits {
      if hit.piece == entry.before and every node in hit.nodes { leaving.has(node) } {
        end.register().size_of(hit.piece.id) is none
      }
    } by {
      piece_leaves_whole(start, hit, hits, leaving, losses)
      prove every node: Int { end.id_of(node) != Int(hit.piece.id) }
      size_is_true(end, hit.piece.id)
    }
  }

  prove every id: PieceId {
    if Int(id) < start.ids_used() and not has_entry(account, id) {
      end.register().size_of(id) == start.register().size_of(id)
    }
  } by {
    prove every node in leaving { start.id_of(node) != Int(id) }
    prove parted.register().size_of(id) == start.register().size_of(id)
  }
}

proof fn parts_came_from_piece(
  graph: Graph,
  start: Graph,
  parts: [Piece],
  sides: [Side],
  kept_id: PieceId,
  first_id: Int,
) {
  require graph.is_trusted() and graph.has_only_split(start)
  require graph.holds(parts, sides) and are_numbered(parts, kept_id, first_id)
  require every side in sides { start.id_of(side.member) == Int(kept_id) }
  claim every node: Int {
    if first_id <= graph.id_of(node) < first_id + parts.size - 1 {
      start.id_of(node) == Int(kept_id)
    }
  }

  prove every node: Int {
    if first_id <= graph.id_of(node) < first_id + parts.size - 1 {
      start.id_of(node) == Int(kept_id)
    }
  } by {
    at = graph.id_of(node) - first_id + 1
    prove Int(parts[at].id) == graph.id_of(node)
      and graph.id_of(sides[at].member) == graph.id_of(node)
  }
}
