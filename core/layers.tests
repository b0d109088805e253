import random
import ./forest { edges_at }

fn Layers.add(edit self, a: Int, b: Int) -> Ends {
  _ = @add_edge(u32(a), u32(b))
  (u32(a), u32(b))
}

fn Layers.add_clique(edit self, first: Int, size: Size) -> List<Ends> {
  var added = List<Ends>()
  for a in first..first + size {
    for b in first..a { added.push(@add(a, b)) }
  }

  added
}

fn Layers.standing(self, edge: Ends) -> Standing {
  @find_edge(edge.0, edge.1) else panic("the edge is there")
}

fn Layers.remove(edit self, edge: Ends) -> Split? { @remove_edge(edge.0, edge.1, @standing(edge)) }

// Expects what the top of layers.stet says, and that each edge is where its level says.
fn Layers.expect_sound(self, node_count: Size, live: [Ends]) {
  var expected = 0
  for edge in live {
    Standing { level, role } = @standing(edge)
    for below in 0..=Int(level) {
      forest = @forests[below]
      (a, b) = (@local(below, edge.0), @local(below, edge.1))
      expect forest.tree_of(a) == forest.tree_of(b)
      expect forest.pieces.piece_at(forest.tree_of(a)).size << below <= node_count

      role_here: Role? = if role is :link or below == level { role } else { none }
      expect forest.role_of(a, b) == role_here and forest.role_of(b, a) == role_here
      expected += 2 * Int(role_here is not none)
    }
  }

  var listed = 0
  for forest in @forests {
    for node in 0..forest.pieces.numbers_used {
      (links, spares) = edges_at(forest, u32(node))
      listed += links.size + spares.size
    }
  }

  expect listed == expected
  expect @levels.size == live.count(edge => @standing(edge).level > 0)
}

test "a ring survives the loss of one edge, but not of two" {
  var layers = Layers.new(4, patience: each(0, default_patience))
  ring = [layers.add(0, 1), layers.add(1, 2), layers.add(2, 3), layers.add(3, 0)]
  expect layers.standing(ring[1]).role is :link and layers.remove(ring[1]) is none
  expect layers.spanning().tree_of(1) == layers.spanning().tree_of(2)
  expect layers.remove(ring[3]) is not none
  expect layers.spanning().tree_of(1) != layers.spanning().tree_of(2)
}

test "a hunt that finds nothing raises the smaller side, so the next has nothing to look at" {
  var layers = Layers.new(50, patience: 2)
  small = layers.add_clique(0, 20)
  large = layers.add_clique(20, 30)
  (a, b) = each((0, 20), (20, 0))
  for _ in 0..3 {
    expect layers.remove(layers.add(a, b)) is not none
    expect small.all(edge => layers.standing(edge).level == 1)
    expect large.all(edge => layers.standing(edge).level == 0)
  }
}

test "a hunt that ends within its patience raises nothing" {
  var layers = Layers.new(12)
  edges = layers.add_clique(0, 5) + layers.add_clique(5, 7)
  bridges = [layers.add(0, 5), layers.add(4, 6)]
  expect layers.standing(bridges[0]).role is :link and layers.remove(bridges[0]) is none
  expect layers.remove(bridges[1]) is not none
  expect edges.all(edge => layers.standing(edge).level == 0)
}

test "hunts that keep finding nothing spend the allowance, and then raise the smaller side" {
  var layers = Layers.new(50)
  small = layers.add_clique(0, 20)
  _ = layers.add_clique(20, 30)
  for hunt in 1..=20 {
    expect layers.remove(layers.add(0, 20)) is not none
    if hunt <= 5 { expect small.all(edge => layers.standing(edge).level == 0) }
  }

  expect small.all(edge => layers.standing(edge).level == 1)
}

test "hunts raise nothing for as long as the allowance is renewed" {
  var layers = Layers.new(50)
  small = layers.add_clique(0, 20)
  _ = layers.add_clique(20, 30)
  for _ in 1..=20 {
    expect layers.remove(layers.add(0, 20)) is not none
    layers.renew_allowance()
  }

  expect small.all(edge => layers.standing(edge).level == 0)
}

test "the layers stay sound as edges come and go" (seed: u32) {
  var layers = Layers.new(32, patience: each(0, 3)), live = List<Ends>(), rng = random.new(seed)
  for step in 0..300 {
    if live.size < 70 - step / 5 {
      // Most edges are short, which makes clusters within clusters, and so fills several layers.
      a = rng.below(32)
      b = a ^ (1 + rng.below((2 << rng.below(5)) - 1))
      if layers.find_edge(u32(a), u32(b)) is none { live.push(layers.add(a, b)) }
    } else {
      _ = layers.remove(live.swap_remove(rng.below(live.size)))
    }

    if step % 10 == 0 { layers.expect_sound(32, live) }
  }
}
