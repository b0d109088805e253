import random
import ./tours { expect_no_lost_blocks, is_in_reach }

// Lists a node's links and its spares, for the tests of the layers.
pub fn edges_at(forest: Forest, node: u32) -> (List<u32>, List<u32>) {
  (forest.neighbors.links(node), forest.neighbors.spares(node))
}

fn Forest.add(edit self, a: Int, b: Int) {
  _ = @link(u32(a), u32(b), @tree_of(u32(a)), @tree_of(u32(b)))
}

fn path(node_count: Size) -> Forest {
  var forest = Forest.new(node_count)
  for node in 1..node_count { forest.add(node - 1, node) }
  forest
}

// The plain version: it sweeps the edges until no more nodes are reached.
fn reachable(edges: [Ends], start: u32) -> List<Int> {
  var reached = Set.of([start])
  while edges.first_where(((a, b)) => reached.has(a) != reached.has(b)) is some((a, b)) {
    reached.add(a)
    reached.add(b)
  }

  reached.map(node => Int(node)).sorted()
}

test "after any links and cuts, a tree has just the nodes that its edges reach" (seed: u32) {
  node_count = max_small + 8
  var forest = Forest.new(node_count), edges = List<Ends>(), rng = random.new(seed)
  for _ in 0..100 {
    var a = u32(rng.below(node_count)), b = u32(rng.below(node_count))
    if forest.tree_of(a) != forest.tree_of(b) {
      forest.add(a, b)
      edges.push((a, b))
    } else if not edges.is_empty() and rng.chance(0.5) {
      (a, b) = edges.swap_remove(rng.below(edges.size))
      _ = forest.split(forest.cut(a, b))
    }

    for node in [a, b] {
      nodes = reachable(edges, node)
      expect forest.nodes_with(node).sorted() == nodes
      expect forest.pieces.piece_at(forest.tree_of(node)).size == nodes.size
      expect forest.tours.is_loose(node) == (nodes.size <= max_small)
    }
  }
}

test "top links and spares stay with their own side of a cut" {
  half = u32(each(3, 300))
  var forest = path(2 * half), removed = List<Ends>()
  forest.add_spare(0, 2)
  forest.add_spare(2 * half - 3, 2 * half - 1)
  cut = forest.cut(half - 1, half)

  expect forest.remove_until_leaving(cut, edit removed) is none
  expect removed is [(a, b)] and min(a, b) == 2 * half - 3
  expect forest.role_of(0, 2) == :spare and forest.role_of(2 * half - 3, 2 * half - 1) is none

  to_raise = forest.collect_links_to_raise(cut)
  expect Set.of(to_raise).size == 2 * (half - 1) and to_raise.all(ends => ends.0 >= half)
  expect forest.collect_links_to_raise(cut).is_empty()
}

test "a hunt finds a spare wherever it is, after others have found nothing" {
  var forest = path(900), allowance: Size = 10
  _ = forest.split(forest.cut(499, 500))
  for inside in 500..900 {
    forest.add(499, 500)
    first = forest.cut(499, 500)
    expect forest.find_leaving(first, edit allowance) is none
    forest.rejoin(first, 500, 499, was_spare: false)

    forest.add_spare(0, u32(inside))
    second = forest.cut(499, 500)
    expect forest.find_leaving(second, edit allowance) == (u32(inside), 0)
    forest.remove_spare(0, u32(inside))
    _ = forest.split(second)
  }
}

// A spare that's out of reach would only show later, as a false split, and a lost block as a leak.
test "as a tree is rewired, its spares stay in reach of a hunt, and no block is lost" (seed: u32) {
  node_count = 400
  var forest = path(node_count), rng = random.new(seed), allowance: Size = 1_000_000
  var links = List.filled_by(node_count - 1, node => (u32(node), u32(node + 1)))
  for _ in 0..60 {
    (a, b) = links.swap_remove(rng.below(links.size))
    var spares = List<Ends>()
    for end in [a, b] {
      far_end = u32(rng.below(node_count))
      if far_end != end and forest.role_of(end, far_end) is none {
        forest.add_spare(end, far_end)
        spares.push((end, far_end))
      }
    }

    cut = forest.cut(a, b)
    for (end, far_end) in spares {
      expect is_in_reach(forest.tours, end, :spares) and is_in_reach(forest.tours, far_end, :spares)
    }

    // A hunt that finds nothing clears its side's marks, for later cuts to meet.
    for (end, far_end) in spares { forest.remove_spare(end, far_end) }
    expect forest.find_leaving(cut, edit allowance) is none
    _ = forest.split(cut)

    (here, there) = (forest.nodes_with(a), forest.nodes_with(b))
    (c, d) = (here[rng.below(here.size)], there[rng.below(there.size)])
    forest.add(c, d)
    links.push((u32(c), u32(d)))
    expect_no_lost_blocks(forest.tours)
  }
}

// The tested claims are only tried on a sample of the other tests' calls, mostly their first ones.
test "what the proofs assume holds at every call, on a tree that has many leaves" {
  node_count = 200
  var forest = path(node_count), rng = random.new(each(0..4)), allowance: Size = 1_000_000
  var links = List.filled_by(node_count - 1, node => (u32(node), u32(node + 1)))
  for _ in 0..60 {
    (c, d) = (u32(rng.below(node_count)), u32(rng.below(node_count)))
    var before = forest
    if c != d and forest.role_of(c, d) is none { forest.add_spare(c, d) }
    claim forest.has_same_ids(before)

    (a, b) = links.swap_remove(rng.below(links.size))
    cut = forest.cut(a, b)
    claim forest.has_labeled_sides(before, cut)

    before = forest
    var removed = List<Ends>()
    found = if rng.chance(0.5) {
      forest.find_leaving(cut, edit allowance)
    } else {
      forest.remove_until_leaving(cut, edit removed)
    }

    _ = forest.collect_links_to_raise(cut)
    claim forest.has_same_ids(before)
    claim forest.has_hunted(cut, found) and forest.are_detached(removed)

    if found is some((inside, outside)) {
      forest.rejoin(cut, inside, outside, was_spare: true)
      claim forest.has_rejoined(before, cut)
    } else {
      _ = forest.split(cut)
      claim forest.has_same_ids(before)
      merge = forest.link(a, b, forest.tree_of(a), forest.tree_of(b))
      claim forest.has_absorbed(before, merge)
    }

    links.push(found else (a, b))
  }
}

test "trees of any size can trade identifiers, and what the proofs assume of that holds" {
  (first, second) = (each(1, 3, 200), each(1, 3, 100))
  var forest = Forest.new(first + second)
  for node in 1..first + second {
    if node != first { forest.add(node - 1, node) }
  }

  before = copy forest
  id = PieceId(each(0, first))
  forest.give_id(0, id)
  claim forest.has_traded(before, 0, Int(id))
  for node in 0..first + second {
    piece = forest.pieces.piece_at(forest.tree_of(u32(node)))
    expect (piece.id == id) == (node < first)
    expect piece.size == if node < first { first } else { second }
  }
}

test "a node that has left is in no tree, even after the register is compacted" {
  var forest = Forest.new(200)
  for node in 0..199 {
    var before = forest
    forest.remove_node(u32(node))
    claim forest.has_unlabeled(before, u32(node))

    before = forest
    forest.take_back_ids(200)
    claim forest.has_same_ids(before)
  }

  expect forest.pieces.list() == [Piece { id: PieceId(199), size: 1 }]
  expect forest.pieces.next_slot() < 10 and forest.pieces.id_at(forest.tree_of(199)) == PieceId(199)
  expect every node in 0..199 { forest.tours.label_of(u32(node)) == no_tree }
}

test "a link's far side is measured without cutting it, in a tour that's three blocks high" {
  node_count = 3000
  var forest = Forest.new(node_count), rng = random.new(each(0..4)), links = List<Ends>()
  for node in 1..node_count {
    parent = node - 1 - rng.below(min(node, 1 << rng.below(8)))
    forest.add(parent, node)
    links.push((u32(parent), u32(node)))
  }

  for _ in 0..100 {
    (a, b) = links[rng.below(links.size)]
    sizes = (forest.size_beyond(b, a), forest.size_beyond(a, b))
    _ = forest.split(forest.cut(a, b))
    expect sizes == (forest.nodes_with(a).size, forest.nodes_with(b).size)
    forest.add(a, b)
  }
}
