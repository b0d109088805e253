// Compares the package with a plain version, written from the spec's words, that searches the whole
// piece again after every change.
import random
import ../connectivity {
  Breakup, Cutoff, Graph, Merge, Neighbor, Piece, PieceId, Problem, Split, graph_with_patience,
}

// A node is in `neighbors` once for each edge to it, and `ids` has each node's piece.
type Model {
  neighbors: List<List<Int>> = [],
  ids: List<PieceId> = [],
  ids_used: Int = 0,
  departed: Set<Int> = Set(),
}

fn Model.has(self, node: Int) -> Bool { 0 <= node < @ids.size and not @departed.has(node) }

fn Model.nodes(self) -> List<Int> { List.filled_by(@ids.size, n => n).filter(node => @has(node)) }

fn Model.new_id(edit self) -> PieceId {
  @ids_used += 1
  PieceId(@ids_used - 1)
}

fn Model.reachable(self, start: Int) -> List<Int> {
  var is_seen = List.filled(@ids.size, false), found: List<Int> = [start], done = 0
  is_seen[start] = true
  while done < found.size {
    for next in @neighbors[found[done]] {
      if not replace(edit is_seen[next], true) { found.push(next) }
    }

    done += 1
  }

  found
}

fn Model.piece_of(self, node: Int) -> Piece {
  Piece { id: @ids[node], size: @reachable(node).size }
}

fn Model.neighbors_of(self, node: Int) -> List<Neighbor> {
  others = Set.of(@neighbors[node]).keys().sorted()
  others.map(other => Neighbor { node: other, edge_count: @neighbors[node].count(n => n == other) })
}

fn Model.add_node(edit self) -> Int {
  @neighbors.push([])
  @ids.push(@new_id())
  @ids.size - 1
}

fn Model.add_edge(edit self, a: Int, b: Int) -> Merge? {
  had_path = @reachable(a).has(b)
  before = [@piece_of(a), @piece_of(b)].sorted_by(piece => (-piece.size, Int(piece.id)))
  @neighbors[a].push(b)
  if a != b { @neighbors[b].push(a) }
  if had_path { return none }

  for node in @reachable(a) { @ids[node] = before[0].id }
  Merge { kept: @piece_of(a), absorbed: before[1] }
}

fn Model.remove_edge(edit self, a: Int, b: Int) -> Split? {
  @forget_edge(a, b)
  if @reachable(a).has(b) { return none }

  ends = [a, b].sorted_by(end => (-@reachable(end).size, end))
  id = @new_id()
  for node in @reachable(ends[1]) { @ids[node] = id }
  Split { kept: @piece_of(ends[0]), detached: @piece_of(ends[1]) }
}

fn Model.cutoff_if_lost(self, a: Int, b: Int) -> Cutoff? {
  var without = self
  without.forget_edge(a, b)
  if without.reachable(a).has(b) { return none }

  (size_a, size_b) = (without.reachable(a).size, without.reachable(b).size)
  end = if size_a == size_b { max(a, b) } else if size_a < size_b { a } else { b }
  Cutoff { end, detached_size: min(size_a, size_b), kept_size: max(size_a, size_b) }
}

fn Model.refusal(self, nodes: [Int], edges: [(Int, Int)]) -> Problem? {
  if nodes.first_where(node => not @has(node)) is some(node) { return :no_such_node(node) }
  for at, (a, b) in edges {
    if not @has(a) { return :no_such_node(a) }
    if not @has(b) { return :no_such_node(b) }
    listings = edges[..at + 1].count(edge => edge == (a, b) or edge == (b, a))
    if listings > @neighbors[a].count(node => node == b) { return :no_such_edge(a, b) }
  }

  none
}

fn Model.apply_outage(edit self, nodes: [Int], edges: [(Int, Int)]) -> List<Breakup> {
  before = copy self
  for (a, b) in edges { @forget_edge(a, b) }
  for node in nodes {
    while @neighbors[node].last() is some(other) { @forget_edge(node, other) }
    @departed.add(node)
  }

  var account = List<Breakup>()
  pieces = before.nodes().group_by(node => before.ids[node])
  for id in pieces.keys().sorted() {
    var parts = List<List<Int>>(), placed = Set<Int>()
    for node in pieces[id] {
      if not @has(node) or placed.has(node) { continue }
      parts.push(@reachable(node))
      placed.extend(@reachable(node))
    }

    if parts.size == 1 and pieces[id].all(node => @has(node)) { continue }
    parts.sort_by(part => {
      losers = part.filter(node => @neighbors[node].size < before.neighbors[node].size)
      (-part.size, losers.min() else panic("each part has lost an edge"))
    })

    for part in parts.last_items(max(parts.size - 1, 0)) {
      new_id = @new_id()
      for node in part { @ids[node] = new_id }
    }

    whole = Piece { id, size: pieces[id].size }
    account.push(Breakup { before: whole, parts: parts.map(part => @piece_of(part[0])) })
  }

  account
}

fn Model.forget_edge(edit self, a: Int, b: Int) {
  @forget(a, b)
  if a != b { @forget(b, a) }
}

fn Model.forget(edit self, node: Int, neighbor: Int) {
  @neighbors[node].remove(@neighbors[node].find(neighbor) else panic("the edge is there"))
}

// Takes each step in both versions, and expects the same answer.
type Both { graph: Graph, model: Model = Model {}, edges: List<(Int, Int)> = [] }

// With the usual patience, graphs as small as these would never use a second layer.
fn Both.new(node_count: Size) -> Both {
  var both = Both { graph: each(Graph.new(), graph_with_patience(0), graph_with_patience(3)) }
  for _ in 0..node_count { both.add_node() }
  both
}

fn Both.add_node(edit self) { expect @graph.add_node() == @model.add_node() }

fn Both.add_edge(edit self, a: Int, b: Int) {
  expect @graph.add_edge(a, b) == @model.add_edge(a, b)
  @edges.push((a, b))
}

fn Both.remove_edge_at(edit self, at: Int) {
  (a, b) = @edges.swap_remove(at)
  expect @graph.remove_edge(b, a) == @model.remove_edge(b, a)
}

fn Both.ask(edit self, a: Int, b: Int) {
  if @model.refusal([], [(a, b)]) is some(problem) {
    expect @graph.cutoff_if_lost(a, b) fails problem
    expect @graph.remove_edge(a, b) fails problem
    return
  }

  cutoff = @graph.cutoff_if_lost(a, b)
  expect cutoff == @model.cutoff_if_lost(a, b)

  // Removing the edge right then bears it out.
  var after = copy @graph
  match after.remove_edge(a, b) {
    none => expect cutoff is none
    some(Split { kept, detached }) => {
      end = if after.piece_of(a) == detached { a } else { b }
      expect cutoff == Cutoff { end, detached_size: detached.size, kept_size: kept.size }
    }
  }
}

fn Both.apply_outage(edit self, nodes: [Int], edges: [(Int, Int)]) {
  if @model.refusal(nodes, edges) is some(problem) {
    expect @graph.apply_outage(nodes, edges) fails problem
    return
  }

  var mirror = copy @graph
  account = @model.apply_outage(nodes, edges)
  expect @graph.apply_outage(nodes, edges) == account

  // The order of the lists, and of an edge's ends, makes no difference.
  expect mirror.apply_outage(nodes.reversed(), edges.reversed().map(((a, b)) => (b, a))) == account
  expect @model.nodes().all(node => mirror.piece_of(node) == @graph.piece_of(node))

  for (a, b) in edges {
    @edges.swap_remove(@find_edge(a, b) else panic("the edge is there"))
  }

  @edges.retain(((a, b)) => @model.has(a) and @model.has(b))
}

fn Both.find_edge(self, a: Int, b: Int) -> Size? {
  @edges.find_where(edge => edge == (a, b) or edge == (b, a))
}

fn Both.expect_same_pieces(self) {
  present = @model.nodes()
  node_count = present.size
  pieces = @graph.pieces()
  expect @graph.node_count() == node_count and @graph.edge_count == @edges.size
  expect pieces.sum(piece => piece.size) == node_count
  expect pieces.size == @graph.piece_count()
  expect pieces.size == Set.of(present.map(node => @model.ids[node])).size
  for number in -1..=@model.ids.size { expect @graph.has_node(number) == @model.has(number) }
  for piece in pieces {
    first = present.first_where(node => @model.ids[node] == piece.id)
      else panic("the model has no piece {piece.id}")
    nodes = @model.reachable(first).sorted()
    expect @graph.nodes_in(piece.id) == nodes and @graph.size_of(piece.id) == nodes.size
    expect nodes.all(node => @graph.piece_of(node) == piece)
    expect nodes.all(node => @graph.neighbors_of(node) == @model.neighbors_of(node))
  }
}

fn Both.expect_same_paths(self, from: Int) {
  reached = Set.of(@model.reachable(from))
  for to in @model.nodes() {
    expect @graph.is_connected(from, to) == reached.has(to)
    expect @graph.edges_between(from, to) == @model.neighbors[from].count(node => node == to)
  }
}

// With so few nodes, steps often make loops and parallel edges, and name nodes that aren't there.
type Node = Int where -1 <= it <= 7
type Step = add_node | add(Node, Node) | remove(Node, Node) | remove_existing(u8)

test "any steps on a small graph get the plain version's answers" (steps: List<Step>) {
  var both = Both.new(5)
  for step in steps {
    match step {
      :add_node => both.add_node()
      :add(a, b) | :remove(a, b) if not both.model.has(a) or not both.model.has(b) => {
        expect both.graph.add_edge(a, b) fails :no_such_node(_)
        expect both.graph.remove_edge(a, b) fails :no_such_node(_)
      }
      :add(a, b) => both.add_edge(a, b)
      :remove(a, b) => match both.find_edge(a, b) {
        some(at) => both.remove_edge_at(at)
        none => expect both.graph.remove_edge(a, b) fails :no_such_edge(_, _)
      }
      :remove_existing(pick) => if not both.edges.is_empty() {
        both.remove_edge_at(Int(pick) % both.edges.size)
      }
    }

    both.expect_same_pieces()
    for node in both.model.nodes() { both.expect_same_paths(node) }
  }
}

// Mostly an edge that's there, and now and then one that's listed too often or has a bad end.
fn Both.draw_listing(self, edit rng: random.Rng) -> (Int, Int) {
  numbers = @model.ids.size + 1
  if rng.chance(0.95) and rng.choice(@edges) is some(edge) { return edge }
  (rng.below(numbers), rng.below(numbers))
}

test "outages among other steps on a small graph get the plain version's answers" (seed: u32) {
  var both = Both.new(0), rng = random.new(seed)
  for _ in 0..12 {
    while both.graph.node_count() < 9 { both.add_node() }
    present = both.model.nodes()
    for _ in 0..rng.below(9) { both.add_edge(present[rng.below(9)], present[rng.below(9)]) }
    if not both.edges.is_empty() { both.remove_edge_at(rng.below(both.edges.size)) }

    nodes = List.filled_by(rng.below(4), _ => {
      if rng.chance(0.95) { present[rng.below(9)] } else { rng.below(both.model.ids.size + 1) }
    })

    both.apply_outage(nodes, List.filled_by(rng.below(4), _ => both.draw_listing(edit rng)))
    both.expect_same_pieces()
    for node in both.model.nodes() { both.expect_same_paths(node) }
  }
}

test "questions among other steps on a small graph get the plain version's answers" (seed: u32) {
  var both = Both.new(8), rng = random.new(seed)
  for _ in 0..60 {
    (a, b) = both.draw_listing(edit rng)
    match rng.below(10) {
      0 => both.apply_outage([], [(a, b)])
      1 => both.apply_outage([rng.below(both.model.ids.size)], [])
      2 => both.add_node()
      3 | 4 => if not both.edges.is_empty() { both.remove_edge_at(rng.below(both.edges.size)) }
      else => if rng.choice(both.model.nodes()) is some(c)
          and rng.choice(both.model.nodes()) is some(d) {
        both.add_edge(c, d)
      }
    }

    for _ in 0..rng.below(5) {
      (c, d) = both.draw_listing(edit rng)
      if rng.chance(0.5) { both.ask(c, d) } else { both.ask(d, c) }
    }

    both.expect_same_pieces()
  }
}

// Most of these edits leave a survey standing, and some take a pair's last edge.
test "questions amid loops and parallel edges get the plain version's answers" (seed: u32) {
  var both = Both.new(8), rng = random.new(seed)
  for _ in 0..9 { both.add_edge(rng.below(8), rng.below(8)) }
  for _ in 0..40 {
    (a, b) = rng.choice(both.edges) else return
    match rng.below(5) {
      0 => both.add_edge(a, a)
      1 | 2 => both.add_edge(b, a)
      3 => both.remove_edge_at(rng.below(both.edges.size))
      else =>
        both.apply_outage([], List.filled_by(1 + rng.below(2), _ => both.draw_listing(edit rng)))
    }

    both.ask(a, b)
    (c, d) = both.draw_listing(edit rng)
    both.ask(c, d)
  }

  both.expect_same_pieces()
}

test "a complete graph of four nodes can lose its edges in any order" {
  var both = Both.new(4)
  for a in 0..4 {
    for b in 0..a { both.add_edge(a, b) }
  }

  while not both.edges.is_empty() {
    both.remove_edge_at(each(0..both.edges.size))
    both.expect_same_pieces()
  }
}

type Shape = scattered | mesh | clustered | hubs

const large_size = 256

fn random_edge(shape: Shape, edit rng: random.Rng) -> (Int, Int) {
  a = rng.below(large_size)
  match shape {
    :scattered => (a, rng.below(large_size))
    :mesh => (a, (a + if rng.chance(0.5) { 1 } else { 16 }) % large_size)
    :hubs => (a, rng.below(3))
    :clustered => {
      // Clusters within clusters, each held to the next by few edges, drive edges up the layers.
      var width = 8
      while width < large_size and rng.chance(0.3) { width *= 2 }
      (a, a ^ rng.below(width))
    }
  }
}

test "a large graph gets the plain version's answers as it churns" (shape: Shape, seed: u32) {
  set_time_limit(120s)
  var both = Both.new(large_size), rng = random.new(seed)
  for target in [700, 200, 500, 0] {
    for step in 0..900 {
      if both.edges.size < target {
        (a, b) = random_edge(shape, edit rng)
        both.add_edge(a, b)
      } else if not both.edges.is_empty() {
        both.remove_edge_at(rng.below(both.edges.size))
      }

      if step % 100 == 99 {
        both.expect_same_pieces()
        both.expect_same_paths(rng.below(large_size))
      }
    }
  }
}

test "a large graph gets the plain version's accounts of its outages" (shape: Shape, seed: u32) {
  var both = Both.new(large_size), rng = random.new(seed)

  // The node that has each place in the shape. One that leaves is replaced by a new one.
  var holders = both.model.nodes()
  for _ in 0..4 {
    while both.edges.size < 450 {
      (a, b) = random_edge(shape, edit rng)
      both.add_edge(holders[a], holders[b])
    }

    rng.shuffle(edit both.edges)
    nodes =
      List.filled_by(rng.below(1 << rng.below(8)), _ => holders[random_edge(shape, edit rng).1])
    both.apply_outage(nodes, copy both.edges.first_items(rng.below(400)))
    both.expect_same_pieces()
    for edit holder in holders {
      if both.model.has(holder) { continue }
      holder = both.model.ids.size
      both.add_node()
    }
  }
}

test "a large graph's questions get the plain version's answers" (shape: Shape, seed: u32) {
  var both = Both.new(large_size), rng = random.new(seed)
  for _ in 0..8 {
    while both.edges.size < 300 {
      (a, b) = random_edge(shape, edit rng)
      both.add_edge(a, b)
    }

    rng.shuffle(edit both.edges)
    for (a, b) in copy both.edges.first_items(rng.below(60)) { both.ask(a, b) }
    for _ in 0..rng.below(30) { both.remove_edge_at(rng.below(both.edges.size)) }
  }

  both.expect_same_pieces()
}
