// The steps of an outage. It removes its edges one by one, which splits pieces under identifiers
// that no caller sees. Then it has the parts trade those for the ones that the account gives them,
// drops the nodes that leave, and takes back the identifiers that are left over.

part of connectivity

// How many edges each pair of nodes loses.
type Losses = Map<Pair, Size>

// A piece as it was before an outage, and its nodes that leave or lose an edge, in increasing
// order.
data Hit { piece: Piece, nodes: List<u32> }

// Checks an outage's edges, and adds those of the nodes that leave.
fn Graph.losses(self, leaving: Set<u32>, edges: [(Int, Int)]) -> Losses fails Problem {
  var losses = Losses()
  for (a, b) in edges {
    edit count = losses.get_or_insert(@ends(a, b), 0)
    if count == @edges_between(a, b) { fail :no_such_edge(a, b) }
    count += 1
  }

  for node in leaving {
    for neighbor in @neighbors_of(node) { losses[@ends(node, neighbor.node)] = neighbor.edge_count }
  }

  losses
}

// Lists the pieces that an outage touches, in increasing order of identifier.
fn Graph.hits(self, leaving: Set<u32>, losses: Losses) -> List<Hit> {
  var nodes = leaving.keys()
  for (low, high), _ in losses { nodes.extend([low, high]) }
  nodes.sort()
  nodes.dedup()

  var hits =
    nodes.group_by(node => @piece_at(node)).map((piece, group) => Hit { piece, nodes: group })
  hits.sort_by_int(hit => Int(hit.piece.id))
  hits
}

// Removes the links last, so that no hunt finds a replacement that's about to go too.
fn Graph.remove_edges(edit self, losses: Losses) fails Problem {
  var links = List<Pair>()
  for (low, high), count in losses {
    is_cut = @layers.spanning().role_of(low, high) == :link and count > @extras_between(low, high)
    if is_cut { links.push((low, high)) }
    for _ in Int(is_cut)..count { @remove_edge(low, high) }
  }

  var order = CutOrder.new(@layers.spanning(), links)
  while order.next(@layers.spanning()) is some((a, b)) {
    decreases @edge_count

    @remove_edge(a, b)
  }

  // The order leaves out the links of small trees.
  for (low, high) in links {
    if @edges_between(low, high) > 0 { @remove_edge(low, high) }
  }
}

// Gives the parts their identifiers, which for new pieces count up from `next_id`.
fn Graph.name_parts(
  edit self,
  hits: [Hit],
  leaving: Set<u32>,
  edit next_id: Size,
) -> List<Breakup> {
  var account = List<Breakup>()
  for Hit { piece, nodes } in hits {
    if @size_of(piece.id) == piece.size and not nodes.any(node => leaving.has(node)) { continue }

    var parts = List<Piece>()
    for side in @sides_of(nodes.filter(node => not leaving.has(node))) {
      id = if parts.is_empty() { piece.id } else { PieceId(replace(edit next_id, next_id + 1)) }
      @layers.give_id(side.member, id)
      parts.push(Piece { id, size: side.size })
    }

    account.push(Breakup { before: piece, parts })
  }

  account
}

// Lists the pieces that some nodes are in, largest first, and otherwise in the order of the nodes.
fn Graph.sides_of(self, nodes: [u32]) -> List<Side> {
  var sides = List<Side>(), seen = Set<PieceId>()
  for node in nodes {
    piece = @piece_at(node)
    if seen.add(piece.id) { sides.push(Side { member: node, size: u32(piece.size) }) }
  }

  sides.sort_by_int(side => -Int(side.size))
  sides
}

fn Graph.drop_nodes(edit self, leaving: Set<u32>) {
  for node in leaving {
    @layers.remove_node(node)
    @departed.add(node)
  }
}
