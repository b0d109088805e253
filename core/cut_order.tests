import random

fn add_link(edit forest: Forest, a: u32, b: u32) {
  _ = forest.link(a, b, forest.tree_of(a), forest.tree_of(b))
}

// The size of each side of a link that has none of the other links in it, found by cutting a copy.
fn tip_sizes(forest: Forest, link: Ends, links: [Ends]) -> List<Size> {
  var parted = copy forest
  _ = parted.split(parted.cut(link.0, link.1))
  sides = [link.0, link.1].map(end => parted.nodes_with(end))
  tips = sides.filter(side => links.all(other => other == link or not side.has(other.0)))
  tips.map(side => side.size)
}

test "each cut takes off the smallest tip, though others are mended onto it" (seed: u32) {
  // Nodes below 40 keep their links, so that the tree stays large.
  var forest = Forest.new(100), rng = random.new(seed), links = List<Ends>()
  for node in 1..100 {
    link = (u32(rng.below(node)), u32(node))
    add_link(edit forest, link.0, link.1)
    if node >= 40 and rng.chance(0.2) { links.push(link) }
  }

  listed = copy links
  var order = CutOrder.new(forest, listed)
  while order.next(forest, listed) is some((from, to)) {
    smallest = links.flat_map(link => tip_sizes(forest, link, links)).min()
    links.remove(links.find((min(from, to), max(from, to))) else panic("a link comes up once"))
    _ = forest.split(forest.cut(from, to))
    (rest, tip) = (forest.nodes_with(from), forest.nodes_with(to))
    expect tip.size == smallest and links.all(link => not tip.has(link.0))
    if rng.chance(0.5) or rest.size < 40 {
      add_link(edit forest, to, u32(rest[rng.below(rest.size)]))
    }
  }

  expect links.is_empty()
}
