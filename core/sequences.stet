// Sequences of items that can be joined end to end, and split at any item, in logarithmic time.
//
// Each sequence is a B-tree whose parts point to their parents, so an item can find the root that
// stands for its sequence without changing anything. Wide blocks keep that walk to a few cache
// misses, and no order of calls can unbalance them.

// A block that reaches this many children is divided at once.
const block_capacity = 16

// Every block but a root has at least this many children, and a root has at least two.
const min_children = 4

// An item or a block. A root's id stands for its sequence until that's next joined or split.
pub type Id = index of Sequences.parts

// What an item can be marked as. Each sequence counts its marks, and can find the nth of a kind.
pub type Mark = node | top_edge | spare_edges

type Counts = [u32; 3]

type Part {
  parent: Id,  // A root is its own parent.
  tag: u32,    // An item has its owner's number here, and a block the position of its row.
  counts: Counts = [0; 3],
  height: u8 = 0,  // An item's is 0.
  child_count: u8 = 0,
}

type End = front | back

pub type Sequences {
  parts: List<Part> = [],
  rows: List<[Id; block_capacity]> = [],
  free_items: List<Id> = [],
  free_blocks: List<Id> = [],
}

pub fn Sequences.new() -> Sequences { Sequences {} }

// Makes an item with no marks, in a sequence of its own.
pub fn Sequences.add(edit self, tag: u32) -> Id {
  if @free_items.pop() is some(item) {
    @parts[item] = Part { parent: item, tag }
    return item
  }

  item = Id(@parts.size)
  @parts.push(Part { parent: item, tag })
  item
}

// Gives up an item that's in a sequence of its own, so that its id can be used again.
pub fn Sequences.free(edit self, item: Id) {
  require item.parent == item, item.height == 0

  @free_items.push(item)
}

pub fn Sequences.tag_of(self, item: Id) -> u32 { item.tag }

pub fn Sequences.root_of(self, part: Id) -> Id {
  var at = part
  while at.parent != at { at = at.parent }
  at
}

// The number of items with this mark, in a part or below it.
pub fn Sequences.count(self, part: Id, mark: Mark) -> Size { part.counts[Int(mark)] }

pub fn Sequences.set_mark(edit self, item: Id, mark: Mark, is_on: Bool) {
  if (@count(item, mark) == 1) == is_on { return }
  var at = item
  loop {
    edit part = @parts[at]
    if is_on { part.counts[Int(mark)] += 1 } else { part.counts[Int(mark)] -= 1 }
    if part.parent == at { return }
    at = part.parent
  }
}

// Finds the item that has this mark, and has `rank` others with it earlier in the sequence.
pub fn Sequences.nth_marked(self, root: Id, mark: Mark, rank: Size) -> Id {
  require rank < @count(root, mark)

  var at = root, to_skip: Int = rank
  while at.height > 0 {
    for child in @children(at) {
      at = child
      if to_skip < @count(child, mark) { break }
      to_skip -= @count(child, mark)
    }
  }

  at
}

// Puts one sequence after another, given their roots, and returns the root of the whole.
pub fn Sequences.join(edit self, first: Id, second: Id) -> Id {
  if first.height >= second.height {
    @graft(first, second, :back)
  } else {
    @graft(second, first, :front)
  }
}

// Joins two sequences, of which either may be missing.
pub fn Sequences.join_any(edit self, first: Id?, second: Id?) -> Id? {
  if first is some(a) and second is some(b) { @join(a, b) } else { first else second }
}

// Takes an item out of its sequence, leaving it in one of its own, and returns the roots of what
// came before it and what came after it.
pub fn Sequences.split(edit self, item: Id) -> (Id?, Id?) {
  var before: Id? = none, after: Id? = none
  var child = item, child_counts = item.counts, block = item.parent
  item.parent = item

  // Each block on the way to the root is cut in two, and its halves are joined to the results.
  while block != child {
    (above, block_counts) = (block.parent, block.counts)
    block.parent = block
    block.counts = minus(block_counts, child_counts)
    (left, right) = @divide(block, @position(block, child))
    before = @join_any(left, before)
    after = @join_any(after, right)
    (child, child_counts, block) = (block, block_counts, above)
  }

  (before, after)
}

// Drops one child of a root, whose marks it no longer counts, and returns the trees on either side.
// The side with more children stays in the block, so that fewer have to move.
fn Sequences.divide(edit self, block: Id, at: Int) -> (Id?, Id?) {
  following = block.child_count - at - 1
  @rows[block.tag].copy_items(at + 1, at, following)
  block.child_count -= 1

  other = @new_block(block.height)
  if at < following {
    @shift(block, other, at, toward: :front)
    (@settle(other), @settle(block))
  } else {
    @shift(block, other, following, toward: :back)
    (@settle(block), @settle(other))
  }
}

// Returns the tree that a root holds, and frees the root if it has fewer than two children.
fn Sequences.settle(edit self, root: Id) -> Id? {
  if root.child_count >= 2 { return root }
  @free_blocks.push(root)
  if root.child_count == 0 { return none }

  child = @rows[root.tag][0]
  child.parent = child
  child
}

// Adds a tree at one end of another that's at least as tall, and returns the root of the whole.
fn Sequences.graft(edit self, tall: Id, short: Id, end: End) -> Id {
  var neighbor = tall
  while neighbor.height > short.height {
    neighbor.counts = plus(neighbor.counts, short.counts)
    children = @children(neighbor)
    neighbor = children[if end is :front { 0 } else { children.size - 1 }]
  }

  if short.height > 0 {
    if neighbor.child_count + short.child_count < block_capacity {
      @shift(short, neighbor, short.child_count, toward: end.opposite())
      @free_blocks.push(short)
      return tall
    }

    // Either of them may have been a root, with too few children for any other block.
    if short.child_count < min_children {
      @shift(neighbor, short, min_children - short.child_count, toward: end)
    } else if neighbor.child_count < min_children {
      @shift(short, neighbor, min_children - neighbor.child_count, toward: end.opposite())
    }
  }

  @insert_beside(neighbor, short, end)
  tall.parent
}

// Makes a root the sibling of a part of the same height, whose ancestors already count its marks.
fn Sequences.insert_beside(edit self, neighbor: Id, added: Id, end: End) {
  var block = @add_sibling(neighbor, added, end)
  while block.child_count == block_capacity {
    half = @new_block(block.height)
    @shift(block, half, block_capacity / 2, toward: :back)
    block = @add_sibling(block, half, :back)
  }
}

// Puts a root beside a part, and returns their parent, which may be new or may now be full.
fn Sequences.add_sibling(edit self, neighbor: Id, added: Id, end: End) -> Id {
  if neighbor.parent == neighbor {
    root = @new_block(neighbor.height + 1)
    root.counts = plus(neighbor.counts, added.counts)
    @insert_child(root, 0, neighbor)
  }

  parent = neighbor.parent
  @insert_child(parent, @position(parent, neighbor) + Int(end is :back), added)
  parent
}

fn Sequences.insert_child(edit self, block: Id, at: Int, child: Id) {
  edit row = @rows[block.tag]
  row.copy_items(at, at + 1, block.child_count - at)
  row[at] = child
  block.child_count += 1
  child.parent = block
}

// Moves children across the boundary between two blocks, where `to` is on that side of `from`.
fn Sequences.shift(edit self, from: Id, to: Id, count: Int, toward: End) {
  staying = from.child_count - count
  present = Int(to.child_count)
  (source, target) = if toward is :back { (staying, 0) } else { (0, present) }
  if toward is :back { @rows[to.tag].copy_items(0, count, present) }

  var moved: Counts = [0; 3]
  for i in 0..count {
    child = @rows[from.tag][source + i]
    @rows[to.tag][target + i] = child
    child.parent = to
    moved = plus(moved, child.counts)
  }

  if toward is :front { @rows[from.tag].copy_items(count, 0, staying) }
  from.child_count = u8(staying)
  from.counts = minus(from.counts, moved)
  to.child_count = u8(present + count)
  to.counts = plus(to.counts, moved)
}

// Makes a root with no children yet.
fn Sequences.new_block(edit self, height: u8) -> Id {
  if @free_blocks.pop() is some(block) {
    @parts[block] = Part { parent: block, tag: block.tag, height }
    return block
  }

  block = Id(@parts.size)
  @parts.push(Part { parent: block, tag: u32(@rows.size), height })
  @rows.push([block; block_capacity])
  block
}

fn Sequences.children(self, block: Id) -> [Id] { @rows[block.tag][..block.child_count] }

fn Sequences.position(self, block: Id, child: Id) -> Int {
  @children(block).find(child) else panic("a part is among its parent's children")
}

fn End.opposite(self) -> End {
  if self is :front { :back } else { :front }
}

fn plus(a: Counts, b: Counts) -> Counts { [a[0] + b[0], a[1] + b[1], a[2] + b[2]] }

fn minus(a: Counts, b: Counts) -> Counts { [a[0] - b[0], a[1] - b[1], a[2] - b[2]] }
