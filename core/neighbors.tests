import random

// The plain version of one node's row. `arcs` has each link's arc.
type Plain {
  arcs: Map<u32, Arc> = Map(),
  top: Set<u32> = Set(),
  spares: Set<u32> = Set(),
  is_flagged: Bool = false,
}

fn Plain.flagged(self, arc: Arc) -> Arc {
  if @is_flagged and arc % 2 == 0 { arc + spares_flag } else { arc }
}

fn add(edit neighbors: Neighbors, edit plain: Plain, node: u32, neighbor: u32, is_link: Bool) {
  if is_link {
    arc = if plain.arcs.is_empty() { home(node) } else { 2 * neighbor + 1 }
    was_spare = plain.spares.swap_remove(neighbor)
    expect neighbors.add_link(node, neighbor, 2 * neighbor + 1, was_spare) == plain.flagged(arc)
    plain.arcs[neighbor] = arc
    plain.top.add(neighbor)
  } else {
    expect neighbors.add_spare(node, neighbor) == replace(edit plain.is_flagged, true)
    plain.spares.add(neighbor)
  }
}

fn remove(edit neighbors: Neighbors, edit plain: Plain, node: u32, neighbor: u32) {
  arc = plain.arcs.swap_remove(neighbor) else {
    plain.spares.swap_remove(neighbor)
    return neighbors.remove_spare(node, neighbor)
  }

  plain.top.swap_remove(neighbor)
  unlinked = neighbors.remove_link(node, neighbor)
  expect unlinked.arc == arc
  expect (unlinked.unused != arc) == (arc == home(node) and not plain.arcs.is_empty())
  for _, edit other in plain.arcs {
    if other == unlinked.unused { other = arc }
  }
}

fn expect_match(neighbors: Neighbors, plain: Plain, node: u32) {
  expect neighbors.links(node).sorted() == plain.arcs.keys().sorted()
  expect neighbors.spares(node).sorted() == plain.spares.keys().sorted()
  for at, neighbor in neighbors.links(node) {
    expect neighbors.arc(node, u32(at)) == plain.flagged(plain.arcs[neighbor])
  }

  for at, neighbor in neighbors.links(node).list() + neighbors.spares(node) {
    expect neighbors.find(node, neighbor) == u32(at)
  }
}

// Fills some nodes' rows, and then all but empties them, twice over.
fn churn(node_count: Size, choices: Size, seed: u32) -> Neighbors {
  var neighbors = Neighbors.new(node_count - 1), rng = random.new(seed)
  var plains = List.filled(node_count, Plain {})
  neighbors.add_node()
  for fullness in [0.9, 0.0, 0.6, 0.0] {
    for step in 0..3 * node_count * choices {
      (node, neighbor) = (u32(rng.below(node_count)), u32(rng.below(choices)))
      edit plain = plains[node]
      is_there = plain.arcs.has(neighbor) or plain.spares.has(neighbor)
      expect (neighbors.find(node, neighbor) is not none) == is_there
      if is_there == rng.chance(fullness) { continue }

      if plain.spares.has(neighbor) and rng.chance(0.2) {
        add(edit neighbors, edit plain, node, neighbor, is_link: true)
      } else if is_there {
        remove(edit neighbors, edit plain, node, neighbor)
      } else {
        add(edit neighbors, edit plain, node, neighbor, is_link: rng.chance(0.5))
      }

      if rng.chance(0.1) {
        expect Set.of(neighbors.collect_links_to_raise(node)) == replace(edit plain.top, Set())
      }

      if plain.spares.is_empty() and rng.chance(0.5) {
        neighbors.clear_flag(node)
        plain.is_flagged = false
      }

      if step % 8 == 0 { expect_match(neighbors, plain, node) }
    }

    for node, plain in plains { expect_match(neighbors, plain, u32(node)) }
  }

  neighbors
}

test "rows match plain sets as they grow and shrink" (seed: u32) {
  _ = churn(2, each(4, 12, 70), seed)
}

test "a hub that loses its neighbors gives back its long row and its positions" {
  var neighbors = Neighbors.new(1)
  for neighbor in 0..500 { neighbors.add_spare(0, u32(neighbor)) }
  expect neighbors.positions.size == 500
  for neighbor in 0..500 { neighbors.remove_spare(0, u32(neighbor)) }
  expect neighbors.positions.is_empty() and neighbors.long_rows.is_empty()
}

test "rows are widened when many nodes outgrow them" {
  (choices, width) = each((9, 16), (40, 32))
  expect churn(30, choices, 1).width == width
}
