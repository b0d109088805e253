import random

// Lists the arcs below a block, and expects each block on the way to be well formed.
fn Tours.checked_arcs(self, id: BlockId) -> List<Arc> {
  block = @blocks[id]
  fewest = if @is_root(id) { 2 } else { min_children }
  expect fewest <= block.child_count < block_capacity and not block.is_free

  var arcs = List<Arc>()
  for child in @children_of(id) {
    if block.height == 0 {
      expect @places[child] == id
      arcs.push(child)
    } else {
      below = @blocks[child]
      expect below.parent == id and below.height == block.height - 1
      expect (below.marks & ~block.marks) == 0
      arcs.append(@checked_arcs(child))
    }
  }

  expect block.arc_count == arcs.size
  arcs
}

// Whether a search for a mark would come to a node, from anywhere in its tour.
pub fn is_in_reach(tours: Tours, node: u32, mark: Mark) -> Bool {
  if tours.is_loose(node) { return true }
  Gap { block, at } = tours.gap_before(home(node))
  var above = block
  while above < label_flag {
    if not tours.has_mark(above, mark) { return false }
    above = tours.blocks[above].parent
  }

  (tours.candidates(block, mark) >> at) % 2 == 1
}

// Expects each block to be free for reuse, or else the parent of all that it lists.
pub fn expect_no_lost_blocks(tours: Tours) {
  expect tours.free_blocks.size == tours.blocks.count(block => block.is_free)
  for id, block in tours.blocks {
    if block.is_free { continue }
    expect block.is_balanced()
    for child in tours.children_of(u32(id)) {
      parent = if block.height == 0 {
        tours.places[unflagged(child)]
      } else {
        tours.blocks[child].parent
      }

      expect parent == id
    }
  }
}

fn starting_at(arcs: [Arc], first: Arc) -> List<Arc> {
  at = arcs.find(first) else panic("the arc is in the tour")
  var turned = copy arcs[at..]
  turned.extend(arcs[..at])
  turned
}

// Lists a node's tour from its home, and expects it to be well formed.
fn Tours.checked_tour(self, node: u32) -> List<Arc> {
  starting_at(@checked_arcs(@root_of(node)), home(node))
}

// Tours, beside the plain lists that they should match. These needn't be the tours of any forest,
// so every arc is a home, and can be a place to join at.
type Both { tours: Tours, rng: random.Rng, unused: List<Arc> }

fn Both.new(arc_count: Size, seed: u32) -> Both {
  unused = List.filled_by(arc_count, node => home(u32(node)))
  Both { tours: Tours.new(arc_count), rng: random.new(seed), unused }
}

fn Both.take_arcs(edit self, count: Size) -> List<Arc> {
  @unused.split_off(max(@unused.size - count, 0))
}

fn Both.expect_match(self, plain: [Arc]) {
  if plain.first() is some(first) { expect @tours.checked_tour(first / 2) == plain }
}

// Makes one tour of all the arcs, by detours of every length.
fn Both.grow(edit self) -> List<Arc> {
  var plain = @take_arcs(2)
  @tours.add_tour(plain, 7)
  while not @unused.is_empty() {
    detour = @take_arcs(2 + 2 * @rng.below(block_capacity / 2))
    at = @rng.below(plain.size)
    @tours.add_detour(plain[at] / 2, detour)
    plain.replace_range(at, at, detour)
  }

  plain
}

// Cuts out a stretch that's about as likely to be short as long, so that the sides differ in
// height.
fn Both.cut(edit self, plain: [Arc]) -> (List<Arc>, List<Arc>) {
  turned = starting_at(plain, plain[@rng.below(plain.size)])
  end = 1 + 2 * @rng.below(min(plain.size / 2, 1 << @rng.below(13)))
  @tours.cut(turned[0], turned[end], 7)
  @unused.extend([turned[0], turned[end]])
  (turned[1..end], turned[end + 1..])
}

fn Both.join(edit self, first: [Arc], second: [Arc]) -> List<Arc> {
  arcs = @take_arcs(2)
  a = first[@rng.below(first.size)]
  if second.is_empty() {
    @tours.add_detour(a / 2, arcs)
    return starting_at(first, a) + arcs
  }

  b = second[@rng.below(second.size)]
  @tours.join(a / 2, b / 2, arcs[0], arcs[1])
  [starting_at(first, a), [arcs[0]], starting_at(second, b), [arcs[1]]].flatten()
}

fn shuffle_and_compare(arc_count: Size, rounds: Size, seed: u32) {
  var both = Both.new(arc_count, seed)
  var whole = both.grow()
  for _ in 0..rounds {
    both.expect_match(whole)
    (inner, outer) = both.cut(whole)
    both.expect_match(inner)
    both.expect_match(outer)
    whole = if inner.is_empty() { both.join(outer, inner) } else { both.join(inner, outer) }
    expect both.tours.label_of(whole[0] / 2) == 7
  }
}

test "a tour that's cut and joined over and over matches a plain list" (seed: u32) {
  shuffle_and_compare(each(4, 70, 400), 30, seed)
}

test "so does one that has three levels of blocks" { shuffle_and_compare(each(3000, 9000), 600, 1) }

test "taking a tour apart frees all of its blocks" {
  var both = Both.new(6000, 1)
  var left: List<List<Arc>> = [both.grow()]
  while left.pop() is some(plain) {
    (inner, outer) = both.cut(plain)
    left.extend([inner, outer].filter(side => not side.is_empty()))
  }

  expect both.tours.free_blocks.size == both.tours.blocks.size
  expect Set.of(both.tours.free_blocks).size == both.tours.blocks.size
}

test "a tour that only grows at one place stays shallow" {
  var both = Both.new(20_000, 1)
  first = both.take_arcs(2)
  both.tours.add_tour(first, 0)
  while not both.unused.is_empty() { both.tours.add_detour(first[0] / 2, both.take_arcs(2)) }
  expect both.tours.checked_tour(0).size == 20_000
  expect both.tours.blocks[both.tours.root_of(0)].height == 2
}

test "a search goes around the marked leaves, and skips those that it has cleared" {
  var both = Both.new(9000, 1)
  plain = both.grow()
  edit tours = both.tours
  (start, far_node) = (tours.leaf_of(plain[10] / 2), plain[5000] / 2)
  var seen = copy tours.children_of(start), leaf = tours.next_marked(start, :spares)
  while leaf != start {
    seen.extend(tours.children_of(leaf))
    tours.clear_mark(leaf, :spares)
    leaf = tours.next_marked(leaf, :spares)
  }

  expect starting_at(seen, plain[0]) == plain
  expect tours.next_marked(start, :spares) == start
  expect tours.next_marked(start, :top_links) != start

  tours.set_marks(far_node)
  expect tours.next_marked(start, :spares) == tours.leaf_of(far_node)
}

test "a tour's nodes share its label, and keep it when the tour is dissolved" {
  var tours = Tours.new(2)
  tours.add_node(9)
  expect tours.label_of(1) == 1 and tours.label_of(2) == 9

  tours.add_tour([home(0), home(2)], 5)
  tours.label_tour(2, 6)
  expect tours.label_of(0) == 6 and tours.size_of(0) == 2 and not tours.is_loose(0)

  tours.dissolve(0)
  expect tours.label_of(2) == 6 and tours.is_loose(2)
}

test "a freed arc is used again" {
  var tours = Tours.new(3)
  expect tours.new_arc() == 1 and tours.new_arc() == 3
  tours.free(1)
  expect tours.new_arc() == 1 and tours.new_arc() == 5
}
