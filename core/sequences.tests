import random

// Lists the items below a part, and expects each block on the way to be well formed.
fn Sequences.checked_items(self, part: Id) -> List<Id> {
  if part.height == 0 { return [part] }
  fewest = if part.parent == part { 2 } else { min_children }
  expect fewest <= part.child_count < block_capacity

  var items = List<Id>()
  for child in @children(part) {
    expect child.parent == part and child.height == part.height - 1
    items.append(@checked_items(child))
  }

  for mark in Mark.all {
    expect @count(part, mark) == @children(part).sum(child => @count(child, mark))
  }

  items
}

// A sequence, beside the plain list that it should match.
data Pair { root: Id, items: List<Id> }

fn lone_items(edit sequences: Sequences, count: Size) -> List<Pair> {
  List.filled_by(count, i => {
    item = sequences.add(u32(i))
    sequences.set_mark(item, :node, i % 3 == 0)
    Pair { root: item, items: [item] }
  })
}

fn joined(edit sequences: Sequences, first: Pair, second: Pair) -> Pair {
  Pair { root: sequences.join(first.root, second.root), items: first.items + second.items }
}

fn expect_match(sequences: Sequences, pair: Pair) {
  expect sequences.checked_items(pair.root) == pair.items
  expect pair.items.all(item => sequences.root_of(item) == pair.root)

  marked = pair.items.filter(item => sequences.tag_of(item) % 3 == 0)
  expect sequences.count(pair.root, :node) == marked.size
  for rank, item in marked { expect sequences.nth_marked(pair.root, :node, rank) == item }
}

test "sequences that are joined in any order match plain lists" (seed: u32) {
  var sequences = Sequences.new(), rng = random.new(seed)
  var pairs = lone_items(edit sequences, 400)
  while pairs.size > 1 {
    first = pairs.swap_remove(rng.below(pairs.size))
    second = pairs.swap_remove(rng.below(pairs.size))
    pair = joined(edit sequences, first, second)
    expect_match(sequences, pair)
    pairs.push(pair)
  }
}

// Splits a sequence at one item, and returns that item and whatever was on each side of it.
fn split_at(edit sequences: Sequences, pair: Pair, at: Int) -> List<Pair> {
  item = pair.items[at]
  (before, after) = sequences.split(item)
  expect (before is none) == (at == 0) and (after is none) == (at == pair.items.size - 1)

  var pairs: List<Pair> = [Pair { root: item, items: [item] }]
  if before is some(root) { pairs.push(Pair { root, items: pair.items[..at] }) }
  if after is some(root) { pairs.push(Pair { root, items: pair.items[at + 1..] }) }
  pairs
}

fn join_at_random(edit sequences: Sequences, take pairs: List<Pair>, edit rng: random.Rng) -> Pair {
  while pairs.size > 1 {
    first = pairs.swap_remove(rng.below(pairs.size))
    second = pairs.swap_remove(rng.below(pairs.size))
    pairs.push(joined(edit sequences, first, second))
  }

  pairs[0]
}

test "a sequence that's split and shuffled over and over matches a plain list" (seed: u32) {
  var sequences = Sequences.new(), rng = random.new(seed)
  size = each(1, 2, 20, 1200)
  var whole = join_at_random(edit sequences, lone_items(edit sequences, size), edit rng)
  for _ in 0..20 {
    // Half of the splits are near an end, so that the two sides differ in height.
    near_end = rng.below(min(size, 20))
    at = [near_end, size - 1 - near_end, rng.below(size), rng.below(size)][rng.below(4)]
    pairs = split_at(edit sequences, whole, at)
    for pair in pairs { expect_match(sequences, pair) }
    whole = join_at_random(edit sequences, pairs, edit rng)
    expect_match(sequences, whole)
  }
}

test "taking a sequence apart frees all of its blocks" {
  var sequences = Sequences.new(), rng = random.new(1)
  var whole = join_at_random(edit sequences, lone_items(edit sequences, 2000), edit rng)
  rng.shuffle(edit whole.items)
  for item in whole.items { _ = sequences.split(item) }
  expect sequences.free_blocks.size == sequences.rows.size
  expect Set.of(sequences.free_blocks).size == sequences.rows.size
}

test "a sequence that only grows at one end stays shallow" {
  var sequences = Sequences.new()
  end = each(End.all)
  var root = sequences.add(0)
  for _ in 1..5000 {
    item = sequences.add(0)
    root = if end is :front { sequences.join(item, root) } else { sequences.join(root, item) }
  }

  expect sequences.checked_items(root).size == 5000 and sequences.parts[root].height == 4
}

test "a mark is counted once, however often it's set or cleared" {
  var sequences = Sequences.new()
  item = sequences.add(7)
  root = sequences.join(sequences.add(6), item)
  for is_on in [false, true, true, false, false] {
    sequences.set_mark(item, :spare_edges, is_on)
    expect sequences.count(root, :spare_edges) == Int(is_on)
    expect sequences.count(root, :top_edge) == 0
  }
}

test "a freed item is used again, without its marks" {
  var sequences = Sequences.new()
  item = sequences.add(1)
  sequences.set_mark(item, :top_edge, true)
  sequences.free(item)
  expect sequences.add(2) == item
  expect sequences.tag_of(item) == 2 and sequences.count(item, :top_edge) == 0
}
