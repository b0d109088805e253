// Lemmas that tie what an edge's loss would cut off to a removal's split, and to a survey.

part of connectivity

proof fn pairs_are_edges(graph: Graph) {
  claim every a: u32, b: u32 { joins(graph.pairs, a, b) == (graph.multiplicity(a, b) > 0) } by {
    prove graph.pairs.has(sorted(a, b)) == (graph.edges.count_of(sorted(a, b)) > 0)
  }
}

proof fn layers_have_pairs(graph: Graph) {
  claim has_just(graph.layers, graph.pairs)

  pairs_are_edges(graph)
  prove every a: u32, b: u32 { graph.layers.has_edge(a, b) == is_edge(graph.pairs, a, b) } by {
    layers_have_one_edge(graph, a, b)
  }
}

// A graph's edges lead from a node to just its piece.
proof fn reach_is_piece(graph: Graph, edges: EdgeSet, node: u32) {
  require graph.is_trusted() and graph.has(node)
  require every a: u32, b: u32 { joins(edges, a, b) == (graph.multiplicity(a, b) > 0) }
  claim every other: u32 {
    reach(edges, node).has(other) == (graph.has(other) and graph.id_of(other) == graph.id_of(node))
  }

  claim reach(edges, node).size() == (graph.register().size_of(PieceId(graph.id_of(node))) else 0)

  reached = reach(edges, node)
  reach_is_closed(edges, node)
  closed_set_has_whole_pieces(graph, reached)

  piece = nodes_where(other => graph.has(other) and graph.id_of(other) == graph.id_of(node))
  prove every a: u32, b: u32 {
    if joins(edges, a, b) { piece.has(a) == piece.has(b) }
  } by {
    edge_stays_in_piece(graph, a, b)
  }

  reach_stays_within(edges, node, piece)
  size_is_count(reached, graph.numbers_used())
  size_is_true(graph, PieceId(graph.id_of(node)))
  count_same(
    graph.numbers(),
    other => reached.has(u32(other)),
    other => graph.has(other) and graph.id_of(other) == graph.id_of(node),
  )
}

proof fn split_is_loss(before: Graph, after: Graph, a: Int, b: Int, announced: Split?) {
  require after.is_trusted() and before.multiplicity(a, b) > 0
  require after.has_changed_by(-1, a, b, before) and (announced is none) == after.has_path(a, b)
  require if announced is some(split) {
    is_split(before.register(), after.register(), split)
      and after.has_ends_in(a, b, split.kept, split.detached)
      and (split.kept.size > split.detached.size or after.id_of(min(a, b)) == Int(split.kept.id))
  }

  claim after.loss_in(announced, a, b) == before.loss(a, b)

  left = before.pairs_after_losing(u32(a), u32(b))
  pairs_are_edges(before)
  pieces_follow_paths(after, a)
  reach_is_piece(after, left, u32(a))
  reach_is_piece(after, left, u32(b))
}

// A loop or a parallel edge is another way.
proof fn loop_or_parallel_loses_nothing(graph: Graph, a: Int, b: Int) {
  require graph.multiplicity(a, b) > Int(a != b)
  claim graph.loss(a, b) is none

  reach_is_closed(graph.pairs_after_losing(u32(a), u32(b)), u32(a))
}

// The two sides of a bridge make up its piece.
proof fn sides_make_piece(graph: Graph, a: u32, b: u32) {
  spec left = all_but(graph.pairs, a, b)

  require graph.is_trusted() and graph.multiplicity(a, b) > 0

  claim graph.id_of(a) == graph.id_of(b) and joins(graph.pairs, a, b)
  claim reach(left, a).has(b) == reach(left, b).has(a)
  claim reach(left, a).has(b)
    or reach(left, a).size() + reach(left, b).size()
      == (graph.register().size_of(PieceId(graph.id_of(a))) else 0)

  pairs_are_edges(graph)
  edge_stays_in_piece(graph, a, b)
  reach_is_mutual(left, a, b)
  reach_is_piece(graph, graph.pairs, a)
  if not reach(left, a).has(b) { sides_add_up(graph.pairs, a, b) }
}

proof fn same_edges_lose_same(before: Graph, after: Graph, a: Int, b: Int) {
  require after.has_changed_by(0, 0, 0, before) and before.multiplicity(a, b) > 0
  claim after.loss(a, b) == before.loss(a, b)

  pairs_are_edges(before)
  pairs_are_edges(after)
  (was, now) = (before.pairs_after_losing(u32(a), u32(b)), after.pairs_after_losing(u32(a), u32(b)))
  same_edges_reach_same(was, now, u32(a))
  same_edges_reach_same(was, now, u32(b))
}

proof fn merge_undoes_split(
  before: Graph,
  parted: Graph,
  after: Graph,
  a: Int,
  b: Int,
  split: Split,
  merge: Merge,
) {
  require parted.has_same_nodes(before) and after.has_same_nodes(before)
  require is_split(before.register(), parted.register(), split)
  require is_merge(parted.register(), after.register(), merge)
  require parted.has_ends_in(a, b, split.kept, split.detached)
    and parted.has_ends_in(a, b, merge.kept, merge.absorbed)
  require before.has_moved(split.detached, split.kept, parted)
    and after.has_moved(merge.absorbed, merge.kept, parted)
  claim has_same_pieces(before.register(), after.register()) and after.has_moved_none(before)
}
