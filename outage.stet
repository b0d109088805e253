// The steps of an outage. It removes its edges one by one, which splits pieces under identifiers
// that no caller sees. Then it has the parts trade those for the ones that the account gives them,
// drops the nodes that leave, and takes back the identifiers that are left over.
//
// Each `start` is the graph as it was before the outage. terms/outage.stet has the claims' terms.

part of connectivity

// How many edges each pair of nodes loses.
type Losses = Map<SortedEnds, Size>

// A piece as it was before an outage, and its nodes that leave or lose an edge, in increasing
// order.
data Hit { piece: Piece, nodes: List<u32> }

// Checks an outage's list of nodes.
fn Graph.listed_nodes(self, nodes: [Int]) -> Set<u32> fails Problem {
  claim if nodes.first_where(node => not @has(node)) is some(missing) {
    fails :no_such_node(node) and node == missing
  } else {
    succeeds
  }

  claim if succeeds {
    every node: u32 { result.has(node) == nodes.has(node) }
  }

  var leaving = Set<u32>()
  for done, node in nodes {
    invariant every i in 0..done { @has(nodes[i]) }

    leaving.add(@node(node))
  }

  leaving
}

// Checks an outage's list of edges, and counts it.
fn Graph.listed_losses(self, edges: [(Int, Int)]) -> Losses fails Problem {
  claim if @first_bad_edge(edges) is some((a, b)) {
    if @missing_end(a, b) is some(end) {
      fails :no_such_node(node) and node == end
    } else {
      fails :no_such_edge(c, d) and (c, d) == (a, b)
    }
  } else {
    succeeds
  }

  claim if succeeds { @can_lose(result) and has_listings(result, edges) }

  var losses = Losses()
  for at, (a, b) in edges {
    invariant @can_lose(losses) and has_listings(losses, edges[..at])
    invariant @first_bad_edge(edges[..at]) is none

    proof first_bad_edge_stays(self, edges, at + 1)
    edit count = losses.get_or_insert(@ends(a, b), 0)
    if count >= @edges_between(a, b) { fail :no_such_edge(a, b) }
    count += 1
  }

  losses
}

fn Graph.add_losses_of(self, node: u32, edit losses: Losses) fails Problem {
  proved require @has(node) and @can_lose(losses)
  claim succeeds and @can_lose(losses)
  claim every a: u32, b: u32 {
    lost(losses, a, b)
      == if a == node or b == node { @multiplicity(a, b) } else { lost(old losses, a, b) }
  }

  neighbors = @neighbors_of(node)
  for done, neighbor in neighbors {
    invariant every a: u32, b: u32 {
      a == node or b == node or lost(losses, a, b) == lost(old losses, a, b)
    }

    invariant every i in 0..done {
      lost(losses, node, u32(neighbors[i].node)) == neighbors[i].edge_count
    }

    losses[@ends(node, neighbor.node)] = neighbor.edge_count
  }
}

// Makes an outage that has been checked, and whose losses include the edges of the nodes that
// leave.
fn Graph.carry_out(edit self, leaving: Set<u32>, losses: Losses) -> List<Breakup> fails Problem {
  spec before = old self

  proved require @can_lose(losses) and @strips(leaving, losses)
  claim succeeds and @numbers_used() == before.numbers_used()
  claim every node: u32 { @has(node) == (before.has(node) and not leaving.has(node)) }
  claim every a: u32, b: u32 {
    not (@has(a) and @has(b))
      or @multiplicity(a, b) == before.multiplicity(a, b) - lost(losses, a, b)
  }

  claim @has_kept_inquiry(before)
  claim if succeeds { before.is_in_order(result, @ids_used()) }
  claim every id: PieceId {
    Int(id) >= before.ids_used()
      or @register().size_of(id) is none
      or before.register().size_of(id) is not none
  }

  claim if succeeds and @is_trusted() { @is_told_by(result, before) }

  start: ProofOnly<Graph> = proof_only(self)
  var next_id = @register().ids_used
  hits = @hits(leaving, losses)
  @remove_edges(losses)
  spec parted = self
  prove every node in leaving { @has_no_edges(node) }
  proof if @is_trusted() { bare_nodes_are_alone(self, leaving) }

  account = @name_parts(hits, leaving, edit next_id, start)
  spec named = self
  @drop_nodes(leaving)
  @take_back_ids(next_id)
  proof if @is_trusted() {
    account_is_whole(before, parted, named, self, hits, leaving, losses, account)
  }

  account
}

// Lists the pieces that an outage touches, in increasing order of identifier.
fn Graph.hits(self, leaving: Set<u32>, losses: Losses) -> List<Hit> {
  proved require @can_lose(losses) and every node in leaving { @has(node) }
  claim @are_hits(result) and has_touched_nodes(result, leaving, losses)

  var nodes = leaving.keys()
  for (low, high), _ in losses {
    invariant every pair, _ in losses {
      _rest.has(pair) or (nodes.has(pair.0) and nodes.has(pair.1))
    }

    nodes.push(low)
    nodes.push(high)
  }

  nodes.sort()
  nodes.dedup()
  @by_piece(nodes)
}

fn Graph.by_piece(self, nodes: [u32]) -> List<Hit> {
  proved require every node in nodes { @has(node) }
  claim @are_hits(result) and every node in nodes { is_hit(result, node) }

  var groups = Map<PieceId, Hit>()
  for done, node in nodes {
    invariant every id, hit in groups { hit.piece.id == id and @is_piece_of(hit) }
    invariant every i in 0..done {
      groups.get(PieceId(@id_of(nodes[i]))) is some(hit) and hit.nodes.has(nodes[i])
    }

    piece = @piece_at(node)
    groups.get_or_insert(piece.id, Hit { piece, nodes: [] }).nodes.push(node)
  }

  var hits = groups.values()
  prove every i in 0..hits.size, j in 0..i { hits[j].piece.id != hits[i].piece.id }
  prove every node in nodes { is_hit(hits, node) }
  hits.sort_by_int(hit => Int(hit.piece.id))
  hits
}

// Removes the links last, so that no hunt finds a replacement that's about to go too.
fn Graph.remove_edges(edit self, losses: Losses) fails Problem {
  proved require @can_lose(losses)
  claim succeeds and @is_parted_from(old self, losses)
  claim @has_kept_inquiry(old self)
  claim every a: u32, b: u32 {
    @multiplicity(a, b) == (old self).multiplicity(a, b) - lost(losses, a, b)
  }

  start: ProofOnly<Graph> = proof_only(self)
  links = @remove_all_but_links(losses, start)
  spec kept = self

  var order = CutOrder.new(@layers.spanning(), links)
  loop {
    invariant @is_parted_from(start, losses) and @has_cut_only(links, kept)
    decreases @edge_count

    (a, b) = order.next(@layers.spanning(), links) else break
    proof link_is_edge(@layers, a, b)
    @lose_edge(a, b, start, proof_only(losses))
  }

  // The order leaves out the links of small trees.
  for done, (low, high) in links {
    invariant @is_parted_from(start, losses) and @has_cut_only(links, kept)
    invariant every i in 0..done { @multiplicity(links[i].0, links[i].1) == 0 }

    if @edges_between(low, high) > 0 { @lose_edge(low, high, start, proof_only(losses)) }
  }
}

// Returns the pairs that have yet to lose their last edge, because that's a link.
fn Graph.remove_all_but_links(
  edit self,
  losses: Losses,
  start: ProofOnly<Graph>,
) -> List<SortedEnds> fails Problem {
  proved require @can_lose(losses) and identical(self, start)
  claim succeeds and @is_parted_from(start, losses) and start.loses_all_of(result, losses)
  claim @has_kept_inquiry(start)
  claim succeeds and every a: u32, b: u32 {
    @multiplicity(a, b)
      == start.multiplicity(a, b) - lost(losses, a, b) + Int(result.has(sorted(a, b)))
  }

  var links = List<SortedEnds>()
  for (low, high), count in losses {
    invariant @is_parted_from(start, losses) and start.loses_all_of(links, losses)
    invariant every link in links { not _rest.has(link) }
    invariant every a: u32, b: u32 {
      @multiplicity(a, b)
        == start.multiplicity(a, b)
          + Int(links.has(sorted(a, b)))
          - if _rest.has(sorted(a, b)) { 0 } else { lost(losses, a, b) }
    }

    spec before = self
    is_cut = @layers.spanning().role_of(low, high) == :link and count == @edges_between(low, high)
    if is_cut { links.push((low, high)) }
    for done in 0..count - Int(is_cut) {
      invariant @is_parted_from(start, losses) and @has_changed_by(-done, low, high, before)

      @lose_edge(low, high, start, proof_only(losses))
    }
  }

  links
}

fn Graph.lose_edge(edit self, a: u32, b: u32, start: ProofOnly<Graph>, losses: ProofOnly<Losses>)
    fails Problem {
  proved require @is_parted_from(start, losses) and losses.has(sorted(a, b))
  proved require @multiplicity(a, b) > 0 and @has_kept_inquiry(start)
  claim succeeds and @is_parted_from(start, losses) and @has_changed_by(-1, a, b, old self)
  claim @has_kept_inquiry(start) by { loss_keeps_inquiry(start, old self, self, a, b) }

  @remove_edge(a, b)
}

// Gives the parts their identifiers. Those of new pieces count up from `next_id`.
fn Graph.name_parts(
  edit self,
  hits: [Hit],
  leaving: Set<u32>,
  edit next_id: Size,
  start: ProofOnly<Graph>,
) -> List<Breakup> {
  proved require @has_only_split(start) and start.are_hits(hits) and next_id == start.ids_used()
  proved require not @is_trusted() or @are_alone(leaving)
  claim @has_only_split(start) and identical(@edges, old @edges)
  claim start.is_in_order(result, next_id) and @has_named(result, hits, leaving, old self, start)

  var account = List<Breakup>()
  for done, hit in hits {
    invariant @has_only_split(start) and identical(@edges, old @edges)
    invariant start.is_in_order(account, next_id)
    invariant @has_named(account, hits[..done], leaving, old self, start)
    invariant done == hits.size or every entry in account { entry.before.id < hits[done].piece.id }
    invariant every entry in account {
      every part in entry.parts {
        part.id == entry.before.id or start.ids_used() <= Int(part.id) < next_id
      }
    }

    invariant if @is_trusted() { @are_alone(leaving) }
    invariant if @is_trusted() and done < hits.size {
      @has_named_only_below(hits[done].piece.id, next_id, start)
    }

    staying = hit.nodes.filter(node => not leaving.has(node))
    if staying.size == hit.nodes.size and @register().size_of(hit.piece.id) == hit.piece.size {
      continue
    }

    spec first_id = next_id
    sides = @sides_of(staying)
    parts = @name_sides(sides, hit.piece.id, edit next_id, start)
    prove if @is_trusted() {
      every node: Int {
        if first_id <= @id_of(node) < next_id { start.id_of(node) == Int(hit.piece.id) }
      }
    } by {
      parts_came_from_piece(self, start, parts, sides, hit.piece.id, first_id)
    }

    prove if @is_trusted() { @are_alone(leaving) and @has_none_leaving(parts, leaving) }
    prove every entry in account {
      every part in entry.parts { part.id != hit.piece.id and Int(part.id) < first_id }
    }

    prove if @is_trusted() {
      every entry in account { @has_none_leaving(entry.parts, leaving) }
    }

    account.push(Breakup { before: hit.piece, parts })
  }

  account
}

// Gives the first of a piece's sides its identifier, and the others new ones.
fn Graph.name_sides(
  edit self,
  sides: [Side],
  kept_id: PieceId,
  edit next_id: Size,
  start: ProofOnly<Graph>,
) -> List<Piece> {
  proved require @has_only_split(start)
    and @are_sides(sides)
    and Int(kept_id) < start.ids_used() <= next_id
  proved require every side in sides { start.id_of(side.member) == Int(kept_id) }
  proved require not @is_trusted() or @has_named_only_below(kept_id, next_id, start)
  claim @has_only_split(start) and identical(@edges, old @edges)
  claim are_numbered(result, kept_id, old next_id)
    and next_id == old next_id + max(sides.size - 1, 0)
  claim result.size == sides.size and every i, part in result { part.size == sides[i].size }
  claim if @is_trusted() {
    @has_traded_only(kept_id, old next_id, old self) and @holds(result, sides)
  }

  var parts = List<Piece>()
  for done, side in sides {
    invariant @has_only_split(start) and identical(@edges, old @edges)
    invariant are_numbered(parts, kept_id, old next_id)
      and next_id == old next_id + max(done - 1, 0)
    invariant parts.size == done and every i, part in parts { part.size == sides[i].size }
    invariant if @is_trusted() {
      @has_traded_only(kept_id, old next_id, old self)
        and @holds(parts, sides)
        and @are_sides(sides)
    }

    invariant if @is_trusted() {
      every i in done..sides.size {
        @id_of(sides[i].member) >= next_id
          or (done == 0 and @id_of(sides[i].member) == Int(kept_id))
      }
    }

    id = if done == 0 { kept_id } else { PieceId(next_id) }
    @give_id(side.member, id)
    next_id += Int(done > 0)
    parts.push(Piece { id, size: side.size })
  }

  parts
}

fn Graph.give_id(edit self, member: u32, id: PieceId) {
  spec own = (old self).id_of(member)

  proved require @has(member)
  claim @has_same_nodes(old self) and identical(@edges, old @edges)
  claim is_trade((old self).register(), @register(), PieceId(own), id)
  claim if @is_trusted() {
    (old self).is_trusted() and every node: Int {
      was = (old self).id_of(node)
      @id_of(node) == if was == own { Int(id) } else if was == Int(id) { own } else { was }
    }
  }

  @layers.give_id(member, id)
}

// Lists the pieces that some nodes are in, largest first, and otherwise in the order of the nodes.
fn Graph.sides_of(self, nodes: [u32]) -> List<Side> {
  proved require every node in nodes { @has(node) }
  claim @are_sides(result) and result.is_empty() == nodes.is_empty()
  claim every side in result { nodes.has(side.member) }
  claim every i in 0..result.size, j in 0..i { result[j].size >= result[i].size }

  var sides = List<Side>(), seen = Set<PieceId>()
  for done, node in nodes {
    invariant @are_sides(sides)
      and sides.is_empty() == (done == 0)
      and (done > 0 or seen.is_empty())
    invariant every side in sides {
      nodes.has(side.member) and seen.has(PieceId(@id_of(side.member)))
    }

    piece = @piece_at(node)
    if seen.add(piece.id) { sides.push(Side { member: node, size: u32(piece.size) }) }
  }

  sides.sort_by_int(side => -Int(side.size))
  sides
}

fn Graph.drop_nodes(edit self, leaving: Set<u32>) {
  proved require every node in leaving { @has(node) and @has_no_edges(node) }
  claim @has_dropped(leaving, SpecSet<u32>(), old self)

  for node in leaving {
    invariant @has_dropped(leaving, _rest, old self)

    @drop_node(node)
  }
}

fn Graph.drop_node(edit self, node: u32) {
  proved require @has(node) and @has_no_edges(node)
  claim every other: Int { @has(other) == ((old self).has(other) and other != node) }
  claim identical(@edges, old @edges)
  claim is_departure((old self).register(), @register(), PieceId((old self).id_of(node)))
  claim if @is_trusted() {
    (old self).is_trusted()
      and every other: Int { not @has(other) or @id_of(other) == (old self).id_of(other) }
  }

  prove every low: u32, high: u32 {
    if @edges.count_of((low, high)) > 0 { low != node and high != node }
  } by {
    prove low <= high and @multiplicity(low, high) > 0 and @multiplicity(high, low) > 0
  }

  spec numbers = @numbers()
  spec was_departed = @departed
  @layers.remove_node(node)
  @departed.add(node)
  spec departed = @departed
  proof count_differs_at(numbers, node, n => not was_departed.has(n), n => not departed.has(n))
}
