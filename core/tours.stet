// The Euler tours of a forest's trees, which can be cut apart and joined in logarithmic time.
//
// A tour is the round trip that goes along each of a tree's edges once in each direction, so it's a
// ring of arcs, with no start. It's kept in a B-tree, whose leaves hold the arcs. Each arc knows
// its leaf and each block its parent, so a node can find its tree's label without changing
// anything.
//
// One of the arcs that leave a node is its home, and stands for it. A node that isn't in a tour is
// loose, and holds its label itself.

import masks
import ./limits { Unflagged }

// A block that reaches this many children is halved before the call returns.
pub const block_capacity = 64

// Every block but a root has at least this many children.
pub const min_children = 16

// Two blocks are merged only if that leaves some room, so that they aren't soon halved again.
const max_merged = block_capacity * 7 / 8

// A node's home is twice its number. The other arcs, of which there are fewer, have odd numbers.
pub type Arc = u32

// This is added to a home, in its leaf, if the node may have spares.
pub const spares_flag: u32 = 1 << 31

// What the owner calls a tree.
pub type Label = Unflagged

type BlockId = u32

// What's above an arc or a block: either a BlockId, or a Label plus `label_flag`.
type Parent = u32
const label_flag: u32 = 1 << 31

// Each mark says that a search may find something below a block. Any change sets all the marks
// above it, and a search clears its own where it finds nothing.
pub table Mark | bit: u8 {
  spares       | 1
  top_links    | 2
}

const all_marks: u8 = 3

type Block {
  parent: Parent,
  arc_count: u32 = 0,
  child_count: u8 = 0,
  height: u8 = 0,  // A leaf's is 0.
  marks: u8 = all_marks,
  is_free: Bool = false,
}

// The point before one of a block's children, or after the last.
type Gap { block: BlockId, at: Size }

pub type Tours {
  // Each arc's parent. An odd arc that's free has the next free one here instead.
  places: List<Parent>,
  blocks: List<Block> = [],
  children: List<[u32; block_capacity]> = [],
  free_blocks: List<BlockId> = [],
  pub readonly free_arc: Arc = 1,
  // The blocks that a call has left with too few children, or too many. Parents come last.
  unbalanced: List<BlockId> = [],
}

pub fn home(node: u32) -> Arc { 2 * node }

pub fn is_home(arc: Arc) -> Bool { arc % 2 == 0 }

pub fn node_at(arc: Arc) -> u32 { unflagged(arc) / 2 }

fn unflagged(arc: Arc) -> Arc { arc & ~spares_flag }

// Starts with loose nodes, each labeled with its own number.
pub fn Tours.new(node_count: Size) -> Tours {
  Tours {
    places: List.filled_by(2 * node_count, arc => {
      if arc % 2 == 0 { label_flag | u32(arc / 2) } else { u32(arc + 2) }
    }),
  }
}

pub fn Tours.add_node(edit self, label: Label) {
  @places.push(label_flag + label)
  @places.push(u32(@places.size + 2))
}

// Returns an arc that's no node's home. A forest never needs as many of them as it has nodes.
pub fn Tours.new_arc(edit self) -> Arc { replace(edit @free_arc, @places[@free_arc]) }

pub fn Tours.free(edit self, arc: Arc) { @places[arc] = replace(edit @free_arc, arc) }

pub fn Tours.is_loose(self, node: u32) -> Bool { @places[home(node)] >= label_flag }

pub fn Tours.label_of(self, node: u32) -> Label {
  claim @label(node) == result

  var above = @places[home(node)], height = 0
  while above < label_flag {
    invariant @label_above(above, height) == @label(node)
    decreases 256 - height

    @check_height(above, height)
    above = @blocks[above].parent
    height += 1
  }

  above - label_flag
}

// Labels a node whose home isn't in a tour.
pub fn Tours.label_loose(edit self, node: u32, label: Label) {
  @places[home(node)] = label_flag + label
}

// Labels the whole of a node's tour.
pub fn Tours.label_tour(edit self, node: u32, label: Label) {
  @blocks[@root_of(node)].parent = label_flag + label
}

// The number of nodes in a node's tour.
pub fn Tours.size_of(self, node: u32) -> Size { @blocks[@root_of(node)].arc_count / 2 + 1 }

pub fn Tours.leaf_of(self, node: u32) -> BlockId { @places[home(node)] }

pub fn Tours.children_of(self, block: BlockId) -> [u32] {
  @children[block][..@blocks[block].child_count]
}

// Visits each node in a node's tour.
pub fn Tours.each_node(self, member: u32, visit: fn(u32)) {
  var left: List<BlockId> = [@root_of(member)]
  while left.pop() is some(block) {
    if @blocks[block].height > 0 {
      left.extend(@children_of(block))
      continue
    }

    for arc in @children_of(block) {
      if is_home(arc) { visit(node_at(arc)) }
    }
  }
}

// Makes a tour of at most a block's worth of arcs.
pub fn Tours.add_tour(edit self, arcs: [Arc], label: Label) {
  leaf = @new_block(Block { parent: label_flag + label })
  @insert_run(Gap { block: leaf, at: 0 }, arcs)
  @rebalance()
}

// Adds a detour of at most a block's worth of arcs, which starts and ends at a node.
pub fn Tours.add_detour(edit self, node: u32, arcs: [Arc]) {
  @insert_run(@gap_before(home(node)), arcs)
  @rebalance()
}

// Drops a tour that's too short to have two leaves, and leaves its nodes loose with its label.
pub fn Tours.dissolve(edit self, node: u32) {
  leaf = @leaf_of(node)
  Block { parent, child_count, .. } = @blocks[leaf]
  for arc in @children[leaf][..child_count] { @places[unflagged(arc)] = parent }
  @free_block(leaf)
}

// Puts a home, which isn't in a tour, in the place of another arc.
pub fn Tours.move_home(edit self, arc: Arc, onto: Arc) {
  Gap { block, at } = @gap_before(onto)
  @children[block][at] = arc
  @places[unflagged(arc)] = block
  @set_marks(node_at(arc))
}

pub fn Tours.set_flag(edit self, node: u32, may_have_spares: Bool) {
  if @is_loose(node) { return }
  Gap { block, at } = @gap_before(home(node))
  @children[block][at] = home(node) + spares_flag * u32(may_have_spares)
  if may_have_spares { @set_marks(node) }
}

// Has a bit for each of a leaf's homes that a search has to look at.
pub inline fn Tours.candidates(self, leaf: BlockId, mark: Mark) -> u64 {
  row = @children[leaf]
  lanes = match mark {
    :spares => masks.bitmask_x64(lane => row[lane] >= spares_flag)
    :top_links => masks.bitmask_x64(lane => is_home(row[lane]))
  }

  lanes & ((u64(1) << @blocks[leaf].child_count) - 1)
}

// Joins the tours of two nodes, by an arc from the first to the second and one that comes back.
// The whole has either's label.
pub fn Tours.join(edit self, a: u32, b: u32, there: Arc, back: Arc) {
  from_a = @insert_arc(@gap_before(home(a)), there)
  from_b = @insert_arc(@gap_before(home(b)), back)
  @splice(from_a, from_b)
  @rebalance()
}

// Takes an edge's arcs out of a tour, and makes a tour of each stretch between them that isn't
// empty. Both have the given label.
pub fn Tours.cut(edit self, there: Arc, back: Arc, label: Label) {
  (x, y) = (@gap_before(there), @gap_before(back))
  if x.block == y.block {
    (start, end) = (min(x.at, y.at), max(x.at, y.at))
    if end - start > 1 { @copy_to_root(x.block, start + 1, end, label) }
    @remove_arcs(x.block, start, end + 1)
    @check_balance(x.block)
  } else {
    @remove_arcs(x.block, x.at, x.at + 1)
    @remove_arcs(y.block, y.at, y.at + 1)
    @splice(x, y, label)
  }

  @rebalance()
}

// Has later searches look at a node again.
pub fn Tours.set_marks(edit self, node: u32) {
  var above = @places[home(node)]
  while above < label_flag and @blocks[above].marks != all_marks {
    @blocks[above].marks = all_marks
    above = @blocks[above].parent
  }
}

// Records that a search has nothing to find below a block.
pub fn Tours.clear_mark(edit self, block: BlockId, mark: Mark) {
  var at = block
  loop {
    @blocks[at].marks &= ~mark.bit
    at = @blocks[at].parent
    if at >= label_flag { return }

    // A search goes forward, so a child that's still marked is likeliest at the end.
    for child in reverse @children_of(at) {
      if @has_mark(child, mark) { return }
    }
  }
}

// Finds the next leaf around a tour that has a mark. Some leaf has to have it.
pub fn Tours.next_marked(edit self, leaf: BlockId, mark: Mark) -> BlockId {
  if @is_root(leaf) { return leaf }
  var gap = @gap_after(leaf)
  loop {
    if @children_of(gap.block)[gap.at..].find_where(child => @has_mark(child, mark)) is some(i) {
      child = @children[gap.block][gap.at + i]
      if @blocks[child].height == 0 { return child }
      gap = Gap { block: child, at: 0 }
    } else if @is_root(gap.block) {
      if gap.at == 0 { panic("some leaf has the mark") }
      gap.at = 0
    } else {
      if gap.at == 0 { @clear_mark(gap.block, mark) }
      gap = @gap_after(gap.block)
    }
  }
}

fn Tours.has_mark(self, block: BlockId, mark: Mark) -> Bool {
  (@blocks[block].marks & mark.bit) != 0
}

// Has what came before each of two gaps in leaves go on with what came after the other. That makes
// one tour of two, or two of one, in which case the new one gets the label.
fn Tours.splice(edit self, first: Gap, second: Gap, label: Label = 0) {
  // `gained` is the number of arcs that have moved from below y to below x.
  var x = first, y = second, gained = 0
  while x.block != y.block and not @is_root(x.block) and not @is_root(y.block) {
    (above_x, above_y, moved) = @cross(x, y)
    (x, y) = (above_x, above_y)
    gained += moved
    @count_in(x.block, gained)
    @count_in(y.block, -gained)
  }

  if x.block == y.block {
    (start, end) = (min(x.at, y.at), max(x.at, y.at))
    root = @copy_to_root(x.block, start, end, label)
    @close(x.block, start, end)
    @count_upward(x.block, -Int(@blocks[root].arc_count))
    @check_balance(x.block)
    @check_balance(root)
    return
  }

  @count_upward(@blocks[x.block].parent, gained)
  @count_upward(@blocks[y.block].parent, -gained)
  x_is_host = not @is_root(x.block)
    or (@is_root(y.block) and @blocks[x.block].child_count >= @blocks[y.block].child_count)
  if x_is_host { @absorb(x, y) } else { @absorb(y, x) }
}

// Splices two blocks of one height. Returns the gaps in their parents that have to be spliced next,
// and the number of arcs that went from below y's parent to below x's.
fn Tours.cross(edit self, x: Gap, y: Gap) -> (Gap, Gap, Int) {
  x_tail = @blocks[x.block].child_count - x.at
  y_tail = @blocks[y.block].child_count - y.at
  var above_x = @gap_after(x.block), above_y = @gap_after(y.block), moved = 0
  if x.at + y_tail > block_capacity {
    moved = @cross_into_new(x, y, above_x)
    above_y.at -= 1
    if above_x.block == above_y.block and above_y.at >= above_x.at { above_y.at += 1 }
  } else if y.at + x_tail > block_capacity {
    moved = -@cross_into_new(y, x, above_y)
    above_x.at -= 1
    if above_x.block == above_y.block and above_x.at >= above_y.at { above_x.at += 1 }
  } else if x_tail + y_tail <= x.at + y.at {
    moved = @exchange(x, x_tail, y, y_tail)
  } else {
    moved = @exchange(Gap { block: x.block, at: 0 }, x.at, Gap { block: y.block, at: 0 }, y.at)
    above_x.at -= 1
    above_y.at -= 1
  }

  @check_balance(x.block)
  @check_balance(y.block)
  (above_x, above_y, moved)
}

// Moves what's before y and what's after x to a new block, which follows x's. Returns the number of
// arcs that left y's.
fn Tours.cross_into_new(edit self, x: Gap, y: Gap, after_x: Gap) -> Int {
  block = @new_block(Block { parent: after_x.block, height: @blocks[x.block].height })
  @open(after_x, 1)[0] = block
  moved = @move_run(y.block, 0, y.at, Gap { block, at: 0 })
  @move_run(x.block, x.at, @blocks[x.block].child_count, Gap { block, at: y.at })
  @check_balance(block)
  moved
}

// Swaps the runs of children that follow two gaps. Returns the number of arcs that x's block
// gained.
fn Tours.exchange(edit self, x: Gap, x_count: Size, y: Gap, y_count: Size) -> Int {
  (from_x, from_y) = (@children[x.block], @children[y.block])
  to_x = @replace_run(x, x_count, from_y[y.at..y.at + y_count])
  to_y = @replace_run(y, y_count, from_x[x.at..x.at + x_count])
  @count_in(x.block, to_x - to_y)
  @count_in(y.block, to_y - to_x)
  to_x - to_y
}

// Moves all of a root's children, starting from a gap, into a block of the same height.
fn Tours.absorb(edit self, host: Gap, root: Gap) {
  count: Size = @blocks[root.block].child_count
  var twice = [u32(0); 2 * block_capacity]
  twice[..block_capacity].copy_from(@children[root.block])
  twice[count..count + block_capacity].copy_from(@children[root.block])
  @free_block(root.block)
  @insert_run(host, twice[root.at..root.at + count])
}

// Makes a root that takes over some of a block's children.
fn Tours.copy_to_root(
  edit self,
  block: BlockId,
  start: Size,
  end: Size,
  label: Label,
) -> ignorable BlockId {
  root = @new_block(Block { parent: label_flag + label, height: @blocks[block].height })
  @children.edit_two(block, root, (from, to) => to[..end - start].copy_from(from[start..end]))
  @blocks[root].child_count = u8(end - start)
  @blocks[root].arc_count = u32(@adopt(root, 0, end - start))
  root
}

// Adds an arc to a leaf, and returns the gap after it.
fn Tours.insert_arc(edit self, gap: Gap, arc: Arc) -> Gap {
  @open(gap, 1)[0] = arc
  @places[arc] = gap.block
  @count_upward(gap.block, 1)
  Gap { block: gap.block, at: gap.at + 1 }
}

fn Tours.remove_arcs(edit self, leaf: BlockId, start: Size, end: Size) {
  @close(leaf, start, end)
  @count_upward(leaf, start - end)
}

// Adds at most a block's worth of children, which are new to the tour.
fn Tours.insert_run(edit self, gap: Gap, run: [u32]) {
  if @blocks[gap.block].child_count + run.size > block_capacity { return @overflow(gap, run) }
  @count_upward(gap.block, @replace_run(gap, 0, run))
  @check_balance(gap.block)
}

// Shares a block's children, and a run that doesn't fit among them, evenly with a new sibling.
fn Tours.overflow(edit self, gap: Gap, run: [u32]) {
  Gap { block, at } = gap
  count: Size = @blocks[block].child_count
  half = (count + run.size) / 2
  staying = (half - at).clamp(0, run.size)  // This much of the run is in the first half.
  boundary = half - staying

  sibling = @split_block(block, boundary)
  added = @replace_run(Gap { block, at: min(at, boundary) }, 0, run[..staying])
  @count_upward(block, added)
  rest = @replace_run(Gap { block: sibling, at: max(at - boundary, 0) }, 0, run[staying..])
  @count_upward(sibling, rest)
  for changed in [block, sibling, @blocks[block].parent] { @check_balance(changed) }
}

// Moves a block's children, from one on, to a new sibling, which it returns.
fn Tours.split_block(edit self, block: BlockId, at: Size) -> BlockId {
  Block { parent, arc_count, child_count, height, marks, .. } = @blocks[block]
  if parent >= label_flag {
    root = @new_block(Block { parent, arc_count, child_count: 1, height: height + 1 })
    @children[root][0] = block
    @blocks[block].parent = root
  }

  after = @gap_after(block)
  sibling = @new_block(Block { parent: after.block, height, marks })
  @open(after, 1)[0] = sibling
  @move_run(block, at, child_count, Gap { block: sibling, at: 0 })
  sibling
}

fn Block.is_balanced(self) -> Bool {
  fewest: u8 = if @parent >= label_flag { 2 } else { min_children }
  fewest <= @child_count < block_capacity
}

fn Tours.check_balance(edit self, block: BlockId) {
  if not @blocks[block].is_balanced() { @unbalanced.push(block) }
}

// Goes from the top down, so that each block's parent has a sibling for it, and room for another.
inline fn Tours.rebalance(edit self) {
  while @unbalanced.pop() is some(block) { @balance(block) }
}

fn Tours.balance(edit self, block: BlockId) {
  Block { parent, child_count, is_free, .. } = @blocks[block]
  if is_free or @blocks[block].is_balanced() { return }

  if child_count == block_capacity {
    _ = @split_block(block, block_capacity / 2)
    @check_balance(@blocks[block].parent)
  } else if parent >= label_flag {
    // A tour has an even number of arcs, so an only child is a block.
    if child_count == 1 { @blocks[@children[block][0]].parent = parent }
    @free_block(block)
  } else {
    @even_out(parent, max(@gap_after(block).at - 1, 1))
  }
}

// Merges a block's child with the one before it, or shares their children evenly.
fn Tours.even_out(edit self, parent: BlockId, at: Size) {
  (left, right) = (@children[parent][at - 1], @children[parent][at])
  left_count: Size = @blocks[left].child_count
  right_count: Size = @blocks[right].child_count
  is_merge = left_count + right_count <= max_merged
  half = (left_count + right_count) / 2
  left_share = if not is_merge {
    half
  } else if left_count < right_count {
    0
  } else {
    left_count + right_count
  }

  if left_share < left_count {
    @move_run(left, left_share, left_count, Gap { block: right, at: 0 })
  } else {
    @move_run(right, 0, left_share - left_count, Gap { block: left, at: left_count })
  }

  if not is_merge { return }
  (kept, emptied_at) = if left_share == 0 { (right, at - 1) } else { (left, at) }
  @free_block(@children[parent][emptied_at])
  @close(parent, emptied_at, emptied_at + 1)
  @check_balance(kept)
  @check_balance(parent)
}

// Moves a run of children to another block, and returns the number of arcs below them. It leaves
// the counts above the two blocks as they were.
fn Tours.move_run(edit self, block: BlockId, start: Size, end: Size, to: Gap) -> ignorable Int {
  count = end - start
  _ = @open(to, count)
  @children.edit_two(block, to.block, (source, target) => {
    target[to.at..to.at + count].copy_from(source[start..end])
  })

  @close(block, start, end)
  moved = u32(@adopt(to.block, to.at, to.at + count))
  @blocks[block].arc_count -= moved
  @blocks[to.block].arc_count += moved
  @blocks[to.block].marks |= @blocks[block].marks
  moved
}

// Puts a run in the place of some children, and returns the number of arcs below the run.
fn Tours.replace_run(edit self, gap: Gap, replaced: Size, run: [u32]) -> Int {
  Gap { block, at } = gap
  @shift_tail(block, at + replaced, at + run.size)
  @children[block][at..at + run.size].copy_from(run)
  @adopt(block, at, at + run.size)
}

// Tells a run of children that they're in a block, and returns the number of arcs below them.
inline fn Tours.adopt(edit self, block: BlockId, start: Size, end: Size) -> Int {
  if @blocks[block].height == 0 {
    for arc in @children[block][start..end] { @places[unflagged(arc)] = block }
    return end - start
  }

  var arc_count = 0
  for child in @children[block][start..end] {
    @blocks[child].parent = block
    arc_count += @blocks[child].arc_count
  }

  arc_count
}

// Makes room for some children, and returns it.
inline fn Tours.open(edit self, gap: Gap, count: Size) -> edit [u32] {
  @shift_tail(gap.block, gap.at, gap.at + count)
  @children[gap.block][gap.at..gap.at + count]
}

inline fn Tours.close(edit self, block: BlockId, start: Size, end: Size) {
  @shift_tail(block, end, start)
}

inline fn Tours.shift_tail(edit self, block: BlockId, from: Size, to: Size) {
  tail = @blocks[block].child_count - from
  @blocks[block].child_count = u8(to + tail)
  @children[block].copy_items(from, to, tail)
}

// Records that a block has changed, and how many arcs it has gained.
inline fn Tours.count_in(edit self, block: BlockId, gained: Int) {
  edit changed = @blocks[block]
  changed.arc_count = u32(changed.arc_count + gained)
  changed.marks = all_marks
}

inline fn Tours.count_upward(edit self, from: Parent, gained: Int) {
  var at = from
  while at < label_flag {
    @count_in(at, gained)
    at = @blocks[at].parent
  }
}

fn Tours.new_block(edit self, block: Block) -> BlockId {
  if @free_blocks.pop() is some(id) {
    @blocks[id] = block
    return id
  }

  @blocks.push(block)
  @children.push([0; block_capacity])
  u32(@blocks.size - 1)
}

fn Tours.free_block(edit self, block: BlockId) {
  @blocks[block].is_free = true
  @free_blocks.push(block)
}

// Each climb calls this at each step, so that a damaged tree can't make it go round forever.
inline fn Tours.check_height(self, block: BlockId, height: Int) {
  if @blocks[block].height != height { panic("a block is one higher than its children") }
}

fn Tours.is_root(self, block: BlockId) -> Bool { @blocks[block].parent >= label_flag }

fn Tours.root_of(self, node: u32) -> BlockId {
  var block = @leaf_of(node)
  while not @is_root(block) { block = @blocks[block].parent }
  block
}

inline fn Tours.gap_before(self, arc: Arc) -> Gap {
  leaf = @places[arc]
  Gap { block: leaf, at: @position(leaf, arc) }
}

inline fn Tours.gap_after(self, block: BlockId) -> Gap {
  parent = @blocks[block].parent
  Gap { block: parent, at: @position(parent, block) + 1 }
}

// What's past a block's last child is stale, but the first match is never there.
inline fn Tours.position(self, block: BlockId, child: u32) -> Size {
  row = @children[block]
  masks.bitmask_x64(lane => unflagged(row[lane]) == child).trailing_zeros()
}

// What `label_of` returns, or none if it would panic.
pub spec fn Tours.label(self, node: u32) -> Label? {
  opaque

  @label_above(try @places.get(2 * node), 0)
}

spec fn Tours.label_above(self, above: Parent, height: Int) -> Label? {
  decreases max(256 - height, 0)

  if above >= label_flag { return above - label_flag }
  block = try @blocks.get(above)
  if block.height == height { @label_above(block.parent, height + 1) } else { none }
}
