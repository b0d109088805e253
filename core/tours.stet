// The Euler tours of a forest's trees, which can be cut apart and joined in logarithmic time.
//
// A tour is the round trip that goes along each of a tree's edges once in each direction, so it's a
// ring of arcs, with no start. It's kept in a B-tree, whose leaves hold the arcs. Each arc knows
// its leaf and each block its parent, so a node can find its tree's label without changing
// anything.
//
// One of the arcs that leave a node is its home, and stands for it. A node that isn't in a tour is
// loose, and holds its label itself.

part terms/tours

import masks
import ./limits { Node, NodeCount, Unflagged, max_nodes }

// A block that reaches this many children is halved before the call returns.
pub const block_capacity = 64

// Every block but a root has at least this many children.
pub const min_children = 16

// Two blocks are merged only if that leaves some room, so that they aren't soon halved again.
const max_merged = block_capacity * 7 / 8

// A node's home is twice its number. The other arcs, of which there are fewer, have odd numbers.
pub type Arc = u32

// This is added to a home, in its leaf, if the node may have spares.
pub const spares_flag: u32 = 1 << 31

// What the owner calls a tree.
pub type Label = Unflagged

type BlockId = u32

// A number of a block's children.
type Count = Int where 0 <= it <= block_capacity
type StoredCount = u8 where it <= block_capacity

// What's above an arc or a block: either a BlockId, or a Label plus `label_flag`.
type Parent = u32
const label_flag: u32 = 1 << 31

// Each mark says that a search may find something below a block. Any change sets all the marks
// above it, and a search clears its own where it finds nothing.
pub table Mark | bit: u8 {
  spares       | 1
  top_links    | 2
}

const all_marks: u8 = 3

type Block {
  parent: Parent,
  arc_count: u32 = 0,
  child_count: StoredCount = 0,
  height: u8 = 0,  // A leaf's is 0.
  marks: u8 = all_marks,
  is_free: Bool = false,
}

// The point before one of a block's children, or after the last.
type Gap { block: BlockId, at: Count }

// Where an arc is: in the tour that has a label, after this many others. Any change may move it.
pub data TourPlace { label: Label, offset: u32 }

pub type Tours {
  // Each arc's parent. An odd arc that's free has the next free one here instead.
  places: List<Parent>,
  blocks: List<Block> = [],
  children: List<[u32; block_capacity]> = [],
  free_blocks: List<BlockId> = [],
  pub readonly free_arc: Arc = 1,
  // The blocks that a call has left with too few children, or too many. Parents come last.
  unbalanced: List<BlockId> = [],
}
  // No arc reaches `spares_flag`, and no block's id reaches `label_flag`.
  claim @places.size <= 2 * max_nodes and 2 * max_nodes <= spares_flag
  claim @blocks.size <= label_flag and @children.size == @blocks.size

pub fn home(node: Node) -> Arc {
  claim result < spares_flag and node_at(result) == node and node_at(result | spares_flag) == node

  2 * node
}

pub fn is_home(arc: Arc) -> Bool { arc % 2 == 0 }

pub fn node_at(arc: Arc) -> u32 { unflagged(arc) / 2 }

fn unflagged(arc: Arc) -> Arc { arc & ~spares_flag }

// Starts with loose nodes, each labeled with its own number.
pub fn Tours.new(node_count: NodeCount) -> Tours {
  Tours {
    places: List.filled_by(2 * node_count, arc => {
      if arc % 2 == 0 { label_flag | u32(arc / 2) } else { u32(arc + 2) }
    }),
  }
}

pub fn Tours.node_count(self) -> Size { @places.size.ceil_div(2) }

pub fn Tours.block_count(self) -> Size { @blocks.size }

pub fn Tours.add_node(edit self, label: Label) {
  proved require @node_count() < max_nodes

  @places.push(label_flag + label)
  @places.push(u32(@places.size + 2))
}

// Returns an arc that's no node's home. A forest never needs as many of them as it has nodes.
pub fn Tours.new_arc(edit self) -> Arc {
  claim result == old @free_arc and result < spares_flag

  next = @place(@free_arc)
  replace(edit @free_arc, next)
}

pub fn Tours.free(edit self, arc: Arc) { @place(arc) = replace(edit @free_arc, arc) }

pub fn Tours.is_loose(self, node: Node) -> Bool { @place(home(node)) >= label_flag }

pub fn Tours.label_of(self, node: Node) -> Label {
  claim @label(node) == result

  var above = @place(home(node)), height = 0
  while above < label_flag {
    decreases 256 - height

    above = @climb(above, edit height)
  }

  above - label_flag
}

// Labels a node whose home isn't in a tour.
pub fn Tours.label_loose(edit self, node: Node, label: Label) {
  @place(home(node)) = label_flag + label
}

// Labels the whole of a node's tour.
pub fn Tours.label_tour(edit self, node: Node, label: Label) {
  @block(@root_of(node)).parent = label_flag + label
}

// The number of nodes in a node's tour.
pub fn Tours.size_of(self, node: Node) -> Size { @block(@root_of(node)).arc_count / 2 + 1 }

pub fn Tours.locate(self, arc: Arc) -> TourPlace {
  var gap = @gap_before(unflagged(arc)), offset = u32(gap.at), height = 0
  loop {
    decreases 256 - height

    above = @climb(gap.block, edit height)
    if above >= label_flag { return TourPlace { label: above - label_flag, offset } }
    for child in @children_of(above) {
      if child == gap.block { break }
      offset = recount(offset, @block(child).arc_count)
    }

    gap.block = above
  }
}

pub fn Tours.leaf_of(self, node: Node) -> BlockId { @place(home(node)) }

pub fn Tours.children_of(self, block: BlockId) -> [u32] { @row(block)[..@block(block).child_count] }

// Visits each node in a node's tour.
pub fn Tours.each_node(self, member: Node, visit: fn(u32)) {
  root = @root_of(member)
  var level: List<BlockId> = [root]
  for _ in 0..@block(root).height { level = level.flat_map(block => @children_of(block)) }
  for leaf in level {
    for arc in @children_of(leaf) {
      if is_home(arc) { visit(node_at(arc)) }
    }
  }
}

// Makes a tour of at most a block's worth of arcs.
pub fn Tours.add_tour(edit self, arcs: [Arc], label: Label) {
  leaf = @new_block(Block { parent: label_flag + label })
  @insert_run(Gap { block: leaf, at: 0 }, arcs)
  @rebalance()
}

// Adds a detour of at most a block's worth of arcs, which starts and ends at a node.
pub fn Tours.add_detour(edit self, node: Node, arcs: [Arc]) {
  @insert_run(@gap_before(home(node)), arcs)
  @rebalance()
}

// Drops a tour that's too short to have two leaves, and leaves its nodes loose with its label.
pub fn Tours.dissolve(edit self, node: Node) {
  leaf = @leaf_of(node)
  Block { parent, child_count, .. } = @block(leaf)
  @place_arcs(leaf, 0, child_count, parent)
  @free_block(leaf)
}

// Puts a home, which isn't in a tour, in the place of another arc.
pub fn Tours.move_home(edit self, arc: Arc, onto: Arc) {
  Gap { block, at } = @gap_before(onto)
  @row(block)[at] = arc
  @place(unflagged(arc)) = block
  @set_marks(node_at(arc))
}

pub fn Tours.set_flag(edit self, node: Node, may_have_spares: Bool) {
  if @is_loose(node) { return }
  Gap { block, at } = @gap_before(home(node))
  @row(block)[at] = home(node) + spares_flag * u32(may_have_spares)
  if may_have_spares { @set_marks(node) }
}

// Has a bit for each of a leaf's homes that a search has to look at.
pub inline fn Tours.candidates(self, leaf: BlockId, mark: Mark) -> u64 {
  row = @row(leaf)
  lanes = match mark {
    :spares => masks.bitmask_x64(lane => row[lane] >= spares_flag)
    :top_links => masks.bitmask_x64(lane => is_home(row[lane]))
  }

  count = @block(leaf).child_count
  if count == block_capacity { lanes } else { lanes & ((u64(1) << count) - 1) }
}

pub fn Tours.node_in(self, leaf: BlockId, lane: masks.Lane64) -> u32 { node_at(@row(leaf)[lane]) }

// Joins the tours of two nodes, by an arc from the first to the second and one that comes back.
// The whole has either's label.
pub fn Tours.join(edit self, a: Node, b: Node, there: Arc, back: Arc) {
  from_a = @insert_arc(@gap_before(home(a)), there)
  from_b = @insert_arc(@gap_before(home(b)), back)
  @splice(from_a, from_b)
  @rebalance()
}

// Takes an edge's arcs out of a tour, and makes a tour of each stretch between them that isn't
// empty. Both have the given label.
pub fn Tours.cut(edit self, there: Arc, back: Arc, label: Label) {
  (x, y) = (@gap_before(there), @gap_before(back))
  if x.block == y.block {
    (start, end) = (min(x.at, y.at), max(x.at, y.at))
    if end - start > 1 { @copy_to_root(x.block, start + 1, end, label) }
    @remove_arcs(x.block, start, end + 1)
    @check_balance(x.block)
  } else {
    @remove_arcs(x.block, x.at, x.at + 1)
    @remove_arcs(y.block, y.at, y.at + 1)
    @splice(x, y, label)
  }

  @rebalance()
}

// Has later searches look at a node again.
pub fn Tours.set_marks(edit self, node: Node) {
  var above = @place(home(node)), height = 0
  while above < label_flag and @block(above).marks != all_marks {
    decreases 256 - height

    @block(above).marks = all_marks
    above = @climb(above, edit height)
  }
}

// Records that a search has nothing to find below a block.
pub fn Tours.clear_mark(edit self, block: BlockId, mark: Mark) {
  var at = block, height = 0
  loop {
    decreases 256 - height

    @block(at).marks &= ~mark.bit
    at = @climb(at, edit height)
    if at >= label_flag { return }

    // A search goes forward, so a child that's still marked is likeliest at the end.
    for child in reverse @children_of(at) {
      if @has_mark(child, mark) { return }
    }
  }
}

// Finds the next leaf around a tour that has a mark. Some leaf has to have it.
pub fn Tours.next_marked(edit self, leaf: BlockId, mark: Mark) -> BlockId {
  if @is_root(leaf) { return leaf }
  var gap = @gap_after(leaf)

  // It passes through a block's parent at most twice for each block.
  for _ in 0..2 * @blocks.size {
    rest = @children_of(gap.block).last_items(@count_after(gap))
    if rest.find_where(child => @has_mark(child, mark)) is some(i) {
      child = rest[i]
      if @block(child).height == 0 { return child }
      gap = Gap { block: child, at: 0 }
    } else if @is_root(gap.block) {
      if gap.at == 0 { break }
      gap.at = 0
    } else {
      if gap.at == 0 { @clear_mark(gap.block, mark) }
      gap = @gap_after(gap.block)
    }
  }

  panic("some leaf has the mark")
}

fn Tours.has_mark(self, block: BlockId, mark: Mark) -> Bool {
  (@block(block).marks & mark.bit) != 0
}

// Has what came before each of two gaps in leaves go on with what came after the other. That makes
// one tour of two, or two of one, in which case the new one gets the label.
fn Tours.splice(edit self, first: Gap, second: Gap, label: Label = 0) {
  // `gained` is the number of arcs that have moved from below y to below x.
  var x = first, y = second, gained = 0, height = 0
  while x.block != y.block and not @is_root(x.block) and not @is_root(y.block) {
    invariant 0 <= height <= 256 and gained.abs() <= height << 40
    decreases 256 - height

    _ = @climb(x.block, edit height)
    (above_x, above_y, moved) = @cross(x, y)
    (x, y) = (above_x, above_y)
    gained += moved
    @count_in(x.block, gained)
    @count_in(y.block, -gained)
  }

  if x.block == y.block {
    (start, end) = (min(x.at, y.at), max(x.at, y.at))
    root = @copy_to_root(x.block, start, end, label)
    @close(x.block, start, end)
    @count_upward(x.block, -Int(@block(root).arc_count))
    @check_balance(x.block)
    @check_balance(root)
    return
  }

  @count_upward(@block(x.block).parent, gained)
  @count_upward(@block(y.block).parent, -gained)
  x_is_host = not @is_root(x.block)
    or (@is_root(y.block) and @block(x.block).child_count >= @block(y.block).child_count)
  if x_is_host { @absorb(x, y) } else { @absorb(y, x) }
}

// Splices two blocks of one height. Returns the gaps in their parents that have to be spliced next,
// and the number of arcs that went from below y's parent to below x's.
fn Tours.cross(edit self, x: Gap, y: Gap) -> (Gap, Gap, Int) {
  claim result.2.abs() <= 1 << 40

  (x_tail, y_tail) = (@count_after(x), @count_after(y))
  var above_x = @gap_after(x.block), above_y = @gap_after(y.block), moved = 0
  if x.at + y_tail > block_capacity {
    moved = @cross_into_new(x, y, above_x)
    above_y.at -= 1
    if above_x.block == above_y.block and above_y.at >= above_x.at {
      above_y.at = fit(above_y.at + 1)
    }
  } else if y.at + x_tail > block_capacity {
    moved = -@cross_into_new(y, x, above_y)
    above_x.at -= 1
    if above_x.block == above_y.block and above_x.at >= above_y.at {
      above_x.at = fit(above_x.at + 1)
    }
  } else if x_tail + y_tail <= x.at + y.at {
    moved = @exchange(x, x_tail, y, y_tail)
  } else {
    moved = @exchange(Gap { block: x.block, at: 0 }, x.at, Gap { block: y.block, at: 0 }, y.at)
    above_x.at -= 1
    above_y.at -= 1
  }

  @check_balance(x.block)
  @check_balance(y.block)
  (above_x, above_y, moved)
}

// Moves what's before y and what's after x to a new block, which follows x's. Returns the number of
// arcs that left y's.
fn Tours.cross_into_new(edit self, x: Gap, y: Gap, after_x: Gap) -> Int {
  block = @new_block(Block { parent: after_x.block, height: @block(x.block).height })
  @open(after_x, 1)[0] = block
  moved = @move_run(y.block, 0, y.at, Gap { block, at: 0 })
  @move_run(x.block, x.at, @block(x.block).child_count, Gap { block, at: y.at })
  @check_balance(block)
  moved
}

// Swaps the runs of children that follow two gaps. Returns the number of arcs that x's block
// gained.
fn Tours.exchange(edit self, x: Gap, x_count: Count, y: Gap, y_count: Count) -> Int {
  (from_x, from_y) = (@row(x.block), @row(y.block))
  to_x = @replace_run(x, x_count, from_y[y.at..fit(y.at + y_count)])
  to_y = @replace_run(y, y_count, from_x[x.at..fit(x.at + x_count)])
  @count_in(x.block, to_x - to_y)
  @count_in(y.block, to_y - to_x)
  to_x - to_y
}

// Moves all of a root's children, starting from a gap, into a block of the same height.
fn Tours.absorb(edit self, host: Gap, root: Gap) {
  count: Count = @block(root.block).child_count
  var twice = [u32(0); 2 * block_capacity]
  twice[..block_capacity].copy_from(@row(root.block))
  twice[count..count + block_capacity].copy_from(@row(root.block))
  @free_block(root.block)
  @insert_run(host, twice[root.at..root.at + count])
}

// Makes a root that takes over some of a block's children.
fn Tours.copy_to_root(
  edit self,
  block: BlockId,
  start: Count,
  end: Count,
  label: Label,
) -> ignorable BlockId {
  root = @new_block(Block { parent: label_flag + label, height: @block(block).height })
  count = fit(end - start)
  @copy_run(Gap { block, at: start }, Gap { block: root, at: 0 }, count)
  @block(root).child_count = u8(count)
  arc_count = recount(0, @adopt(root, 0, count))
  @block(root).arc_count = arc_count
  root
}

// Adds an arc to a leaf, and returns the gap after it.
fn Tours.insert_arc(edit self, gap: Gap, arc: Arc) -> Gap {
  @open(gap, 1)[0] = arc
  @place(arc) = gap.block
  @count_upward(gap.block, 1)
  Gap { block: gap.block, at: fit(gap.at + 1) }
}

fn Tours.remove_arcs(edit self, leaf: BlockId, start: Count, end: Count) {
  @close(leaf, start, end)
  @count_upward(leaf, start - end)
}

// Adds at most a block's worth of children, which are new to the tour.
fn Tours.insert_run(edit self, gap: Gap, run: [u32]) {
  if @block(gap.block).child_count + run.size > block_capacity { return @overflow(gap, run) }
  @count_upward(gap.block, @replace_run(gap, 0, run))
  @check_balance(gap.block)
}

// Shares a block's children, and a run that doesn't fit among them, evenly with a new sibling.
fn Tours.overflow(edit self, gap: Gap, run: [u32]) {
  Gap { block, at } = gap
  count: Count = @block(block).child_count
  half = fit((count + run.size) / 2)
  staying = (half - at).clamp(0, run.size)  // This much of the run is in the first half.
  boundary = half - staying

  sibling = @split_block(block, boundary)
  added = @replace_run(Gap { block, at: min(at, boundary) }, 0, run[..staying])
  @count_upward(block, added)
  rest = @replace_run(Gap { block: sibling, at: max(at - boundary, 0) }, 0, run[staying..])
  @count_upward(sibling, rest)
  for changed in [block, sibling, @block(block).parent] { @check_balance(changed) }
}

// Moves a block's children, from one on, to a new sibling, which it returns.
fn Tours.split_block(edit self, block: BlockId, at: Count) -> BlockId {
  Block { parent, arc_count, child_count, height, marks, .. } = @block(block)
  if parent >= label_flag {
    higher = height.checked_add(1) else panic("a balanced tree is only a few blocks high")
    root = @new_block(Block { parent, arc_count, child_count: 1, height: higher })
    @row(root)[0] = block
    @block(block).parent = root
  }

  after = @gap_after(block)
  sibling = @new_block(Block { parent: after.block, height, marks })
  @open(after, 1)[0] = sibling
  @move_run(block, at, child_count, Gap { block: sibling, at: 0 })
  sibling
}

fn Block.is_balanced(self) -> Bool {
  fewest: u8 = if @parent >= label_flag { 2 } else { min_children }
  fewest <= @child_count < block_capacity
}

fn Tours.check_balance(edit self, block: BlockId) {
  if not @block(block).is_balanced() { @unbalanced.push(block) }
}

// Goes from the top down, so that each block's parent has a sibling for it, and room for another.
inline fn Tours.rebalance(edit self) {
  // Only a halving or a merge adds to the list, and there are fewer of each than there are blocks.
  for _ in 0..=@unbalanced.size + 5 * @blocks.size { @balance(@unbalanced.pop() else return) }
  panic("rebalancing comes to an end")
}

fn Tours.balance(edit self, block: BlockId) {
  Block { parent, child_count, is_free, .. } = @block(block)
  if is_free or @block(block).is_balanced() { return }

  if child_count == block_capacity {
    _ = @split_block(block, block_capacity / 2)
    @check_balance(@block(block).parent)
  } else if parent >= label_flag {
    // A tour has an even number of arcs, so an only child is a block.
    if child_count == 1 { @block(@row(block)[0]).parent = parent }
    @free_block(block)
  } else {
    @even_out(parent, max(@gap_after(block).at - 1, 1))
  }
}

// Merges a block's child with the one before it, or shares their children evenly.
fn Tours.even_out(edit self, parent: BlockId, at: Count) {
  require 1 <= at < block_capacity

  (left, right) = (@row(parent)[at - 1], @row(parent)[at])
  left_count: Count = @block(left).child_count
  right_count: Count = @block(right).child_count
  is_merge = left_count + right_count <= max_merged
  half = (left_count + right_count) / 2
  left_share = if not is_merge {
    half
  } else if left_count < right_count {
    0
  } else {
    left_count + right_count
  }

  if left_share < left_count {
    @move_run(left, left_share, left_count, Gap { block: right, at: 0 })
  } else {
    @move_run(right, 0, left_share - left_count, Gap { block: left, at: left_count })
  }

  if not is_merge { return }
  (kept, emptied_at) = if left_share == 0 { (right, at - 1) } else { (left, at) }
  @free_block(@row(parent)[emptied_at])
  @close(parent, emptied_at, emptied_at + 1)
  @check_balance(kept)
  @check_balance(parent)
}

// Moves a run of children to another block, and returns the number of arcs below them. It leaves
// the counts above the two blocks as they were.
fn Tours.move_run(edit self, block: BlockId, start: Count, end: Count, to: Gap) -> ignorable Int {
  count = fit(end - start)
  _ = @open(to, count)
  @copy_run(Gap { block, at: start }, to, count)
  @close(block, start, end)
  moved = @adopt(to.block, to.at, fit(to.at + count))
  @block(block).arc_count = recount(@block(block).arc_count, -moved)
  @block(to.block).arc_count = recount(@block(to.block).arc_count, moved)
  @block(to.block).marks |= @block(block).marks
  moved
}

inline fn Tours.copy_run(edit self, from: Gap, to: Gap, count: Count) {
  (from_end, to_end) = (fit(from.at + count), fit(to.at + count))
  if from.block == to.block or max(from.block, to.block) >= @children.size {
    panic("children move between two blocks")
  }

  @children.edit_two(from.block, to.block, (source, target) => {
    target[to.at..to_end].copy_from(source[from.at..from_end])
  })
}

// Puts a run in the place of some children, and returns the number of arcs below the run.
fn Tours.replace_run(edit self, gap: Gap, replaced: Count, run: [u32]) -> Int {
  Gap { block, at } = gap
  end = fit(at + run.size)
  @shift_tail(block, fit(at + replaced), end)
  @row(block)[at..end].copy_from(run)
  @adopt(block, at, end)
}

// Tells a run of children that they're in a block, and returns the number of arcs below them.
inline fn Tours.adopt(edit self, block: BlockId, start: Count, end: Count) -> Int {
  claim result.abs() <= 1 << 38

  if @block(block).height == 0 {
    @place_arcs(block, start, end, block)
    return end - start
  }

  var arc_count = 0
  for at in start..end {
    invariant 0 <= arc_count <= (at - start) << 32

    child = @row(block)[at]
    @block(child).parent = block
    arc_count += @block(child).arc_count
  }

  arc_count
}

inline fn Tours.place_arcs(edit self, leaf: BlockId, start: Count, end: Count, parent: Parent) {
  for at in start..end {
    arc = unflagged(@row(leaf)[at])
    @place(arc) = parent
  }
}

// Makes room for some children, and returns it.
inline fn Tours.open(edit self, gap: Gap, count: Count) -> edit [u32] {
  end = fit(gap.at + count)
  @shift_tail(gap.block, gap.at, end)
  @row(gap.block)[gap.at..end]
}

inline fn Tours.close(edit self, block: BlockId, start: Count, end: Count) {
  @shift_tail(block, end, start)
}

inline fn Tours.shift_tail(edit self, block: BlockId, from: Count, to: Count) {
  tail = @count_after(Gap { block, at: from })
  @block(block).child_count = u8(fit(to + tail))
  @row(block).copy_items(from, to, tail)
}

// Records that a block has changed, and how many arcs it has gained.
inline fn Tours.count_in(edit self, block: BlockId, gained: Int) {
  edit changed = @block(block)
  changed.arc_count = recount(changed.arc_count, gained)
  changed.marks = all_marks
}

inline fn Tours.count_upward(edit self, from: Parent, gained: Int) {
  var at = from, height = 0
  while at < label_flag {
    decreases 256 - height

    @count_in(at, gained)
    at = @climb(at, edit height)
  }
}

fn Tours.new_block(edit self, block: Block) -> BlockId {
  if @free_blocks.pop() is some(id) {
    @block(id) = block
    return id
  }

  if @blocks.size == label_flag { panic("there are fewer blocks than arcs") }
  @blocks.push(block)
  @children.push([0; block_capacity])
  u32(@blocks.size - 1)
}

fn Tours.free_block(edit self, block: BlockId) {
  @block(block).is_free = true
  @free_blocks.push(block)
}

// Returns a block's parent. `lowest` is the height that a climb has reached, which keeps a damaged
// tree from sending it round forever.
inline fn Tours.climb(self, id: BlockId, edit lowest: Int) -> Parent {
  claim old lowest < lowest <= 256

  block = @block(id)
  if block.height < lowest { panic("a block is higher than its children") }
  lowest = Int(block.height) + 1
  block.parent
}

fn Tours.is_root(self, block: BlockId) -> Bool { @block(block).parent >= label_flag }

fn Tours.root_of(self, node: Node) -> BlockId {
  var block = @leaf_of(node), height = 0
  while not @is_root(block) {
    decreases 256 - height

    block = @climb(block, edit height)
  }

  block
}

inline fn Tours.gap_before(self, arc: Arc) -> Gap {
  leaf = @place(arc)
  Gap { block: leaf, at: @position(leaf, arc) }
}

inline fn Tours.gap_after(self, block: BlockId) -> Gap {
  parent = @block(block).parent
  Gap { block: parent, at: @position(parent, block) + 1 }
}

// What's past a block's last child is stale, but the first match is never there.
inline fn Tours.position(self, block: BlockId, child: u32) -> Size {
  row = @row(block)
  at = masks.bitmask_x64(lane => unflagged(row[lane]) == child).trailing_zeros()
  if at == block_capacity { panic("a child is listed in its parent") }
  at
}

inline fn Tours.count_after(self, gap: Gap) -> Count { fit(@block(gap.block).child_count - gap.at) }

// The trees' shape isn't proved, so these check what the code above relies on.

inline fn Tours.place(self, arc: Arc) -> edit Parent {
  @places.get(arc) else panic("a forest needs at most two arcs for each node")
}

inline fn Tours.block(self, id: BlockId) -> edit Block { @blocks.get(id) else no_such_block() }

inline fn Tours.row(self, id: BlockId) -> edit [u32; block_capacity] {
  @children.get(id) else no_such_block()
}

fn no_such_block() -> never { panic("a block's id comes from new_block") }

inline fn fit(count: Int) -> Count {
  Count.of(count) else panic("a run of children is within its block")
}

inline fn recount(arc_count: u32, gained: Int) -> u32 {
  u32.of(i128(arc_count) + gained) else panic("a block counts the arcs below it")
}
