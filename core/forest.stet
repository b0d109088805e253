// One layer's edges: the links, which make a forest, and the spares, each of which has both ends in
// one tree. Each tree is a piece in the forest's register, and is labeled with its slot there.
//
// A large tree has an Euler tour, so that it can be linked and cut in logarithmic time. A small one
// has none. Its nodes are loose, and it's walked whenever it changes.

import masks
import ./limits { NodeCount }
import ./neighbors { Neighbors, Unlinked }
import ./pieces { Merge, Pieces, Side, Slot, Split, is_merge, is_new_node, is_split, keeper_first }
import ./tours { Arc, Mark, Tours, block_capacity, is_home, min_children, node_at }

// The most nodes in a small tree. Its tour would be one leaf, even when joined to another's.
const max_small = min(min_children, block_capacity / 4)

pub type Forest {
  pub readonly pieces: Pieces,
  neighbors: Neighbors,
  tours: Tours,
  // The leaves and nodes that searches of large trees have visited.
  pub readonly visits: Size = 0,
}
  claim @pieces.has_room()

pub type Ends = (u32, u32)

pub type Role = link | spare

// A tree that has just lost a link, and has to be rejoined or split before any other changes. Each
// side's member is its end of that link. The detached side is labeled with the register's next
// slot.
pub data Cut { whole: Slot, kept: Side, detached: Side }

pub fn Forest.new(node_count: NodeCount) -> Forest {
  Forest {
    pieces: Pieces.new(node_count),
    neighbors: Neighbors.new(node_count),
    tours: Tours.new(node_count),
  }
}

pub fn Forest.add_node(edit self) {
  claim is_new_node(old @pieces, @pieces)

  @tours.add_node(@pieces.add_node())
  @neighbors.add_node()
}

pub inline fn Forest.tree_of(self, node: u32) -> Slot { @tours.label_of(node) }

pub inline fn Forest.role_of(self, a: u32, b: u32) -> Role? {
  if (try @neighbors.find(a, b)) < @neighbors.links(a).size { :link } else { :spare }
}

// Lists the nodes of a tree, in no particular order.
pub fn Forest.nodes_with(self, member: u32) -> List<Int> {
  var nodes = List<Int>()
  if @tours.is_loose(member) {
    each_in_small_tree(@neighbors, member, node => nodes.push(node))
  } else {
    nodes.reserve_exact(@tours.size_of(member))
    @tours.each_node(member, node => nodes.push(node))
  }

  nodes
}

pub inline fn Forest.add_spare(edit self, a: u32, b: u32) {
  if not @neighbors.add_spare(a, b) { @tours.set_flag(a, true) }
  if not @neighbors.add_spare(b, a) { @tours.set_flag(b, true) }
}

pub inline fn Forest.remove_spare(edit self, a: u32, b: u32) {
  @neighbors.remove_spare(a, b)
  @neighbors.remove_spare(b, a)
}

// Adds a link between nodes of two different trees.
pub fn Forest.link(edit self, a: u32, b: u32, tree_a: Slot, tree_b: Slot) -> Merge {
  claim is_merge(old @pieces, @pieces, result)
  claim (old @pieces).is_in_use(tree_a) and (old @pieces).is_in_use(tree_b)
  claim result.is_of((old @pieces).piece_at(tree_a), (old @pieces).piece_at(tree_b))

  (kept, absorbed) = @pieces.keeper_first(tree_a, tree_b)
  merge = @pieces.merge(kept, absorbed)
  (host, guest) = if kept == tree_a { (a, b) } else { (b, a) }
  @attach(host, guest, kept, merge.kept.size, was_spare: false)
  if @pieces.compact_if_sparse() { @label_all() }
  merge
}

// Removes a link.
pub fn Forest.cut(edit self, a: u32, b: u32) -> Cut {
  whole = @tree_of(a)
  (from_a, from_b) = (@neighbors.remove_link(a, b), @neighbors.remove_link(b, a))
  (kept, detached) = if @tours.is_loose(a) {
    @cut_small_tree(a, b, whole)
  } else {
    @tours.cut(from_a.arc, from_b.arc, whole)
    sides = keeper_first(@side_of_cut(a, from_a, whole), @side_of_cut(b, from_b, whole))
    @label(sides.1, @pieces.next_slot())
    sides
  }

  if not is_home(from_a.unused) { @tours.free(from_a.unused) }
  if not is_home(from_b.unused) { @tours.free(from_b.unused) }
  Cut { whole, kept, detached }
}

// Mends a cut with a link from its detached side to its kept one.
pub fn Forest.rejoin(edit self, cut: Cut, inside: u32, outside: u32, was_spare: Bool) {
  @attach(outside, inside, cut.whole, cut.kept.size + cut.detached.size, was_spare)
}

// Makes a cut final.
pub fn Forest.split(edit self, cut: Cut) -> Split {
  claim is_split(old @pieces, @pieces, result) and result.kept.id == (old @pieces).id_at(cut.whole)

  for side in [cut.kept, cut.detached] {
    if side.size <= max_small and not @tours.is_loose(side.member) { @tours.dissolve(side.member) }
  }

  split = @pieces.split(cut.whole, cut.kept, cut.detached)
  if @pieces.compact_if_sparse() { @label_all() }
  split
}

// Looks for a spare that leaves a cut's detached side, and returns its inner end first. Each look
// in vain is taken from the allowance, and it gives up when that's 0.
pub fn Forest.find_leaving(edit self, cut: Cut, edit allowance: Int) -> Ends? {
  // The cut's own end is in the cache, and often has one.
  var found = @leaving_from(cut.detached.member, cut, edit allowance)
  if found is not none or cut.detached.size == 1 { return found }

  @search(cut.detached.member, :spares, (edit forest, node) => {
    found = forest.leaving_from(node, cut, edit allowance)
    found is not none or allowance == 0
  })

  found
}

// Removes the spares of a cut's detached side, and adds them to a list, until it finds one that
// leaves that side.
pub fn Forest.remove_until_leaving(edit self, cut: Cut, edit removed: List<Ends>) -> Ends? {
  var found: Ends? = none
  @search(cut.detached.member, :spares, (edit forest, node) => {
    while found is none and forest.neighbors.spares(node).last() is some(last) {
      far_end: u32 = last
      if forest.tree_of(far_end) == cut.whole {
        found = (node, far_end)
      } else {
        removed.push((node, far_end))
        forest.remove_spare(node, far_end)
      }
    }

    found is not none
  })

  found
}

// Lists the links of a tree that no earlier call has listed, each from both of its ends.
pub fn Forest.raise_links(edit self, member: u32) -> List<Ends> {
  var raised = List<Ends>()
  @search(member, :top_links, (edit forest, node) => {
    for far_end in forest.neighbors.raise_links(node) { raised.push((node, far_end)) }
    false
  })

  raised
}

inline fn Forest.leaving_from(self, node: u32, cut: Cut, edit allowance: Int) -> Ends? {
  for far_end in @neighbors.spares(node) {
    if cut.detached.size == 1 or @tree_of(far_end) == cut.whole { return (node, far_end) }
    if allowance == 0 { break }
    allowance -= 1
  }

  none
}

// Visits the nodes of a tree that may have what a mark stands for, until a visit returns true.
inline fn Forest.search(edit self, member: u32, mark: Mark, visit: fn(edit Forest, u32) -> Bool) {
  if @tours.is_loose(member) {
    var nodes = [member; max_small], count = 0
    each_in_small_tree(@neighbors, member, node => {
      nodes[count] = node
      count += Int(mark is :top_links or not @neighbors.spares(node).is_empty())
    })

    _ = nodes[..count].any(node => visit(edit self, node))
    return
  }

  // The first leaf stays marked, so that the search stops when it comes around.
  @tours.set_marks(member)
  first = @tours.leaf_of(member)
  var leaf = first
  loop {
    var lanes = @tours.candidates(leaf, mark), has_more = leaf == first
    @visits += 1
    while lanes != 0 {
      node = node_at(@tours.children_of(leaf)[masks.first_set_bit(lanes)])
      lanes = masks.clear_first_set_bit(lanes)
      @visits += 1
      if visit(edit self, node) { return }
      if mark is :top_links { continue }

      // This comes after the visit, so that a hunt which takes the spares leaves no flags behind.
      if @neighbors.spares(node).is_empty() {
        @neighbors.clear_flag(node)
        @tours.set_flag(node, false)
      } else {
        has_more = true
      }
    }

    if not has_more { @tours.clear_mark(leaf, mark) }
    leaf = @tours.next_marked(leaf, mark)
    if leaf == first { return }
  }
}

// Links a guest's tree to a host's that's at least as large, and gives it the host's label.
fn Forest.attach(
  edit self,
  host: u32,
  guest: u32,
  label: Slot,
  joined_size: Size,
  was_spare: Bool,
) {
  if joined_size <= max_small { @label_small_tree(guest, label) }
  (there, back) = (@list_link(host, guest, was_spare), @list_link(guest, host, was_spare))
  if joined_size <= max_small { return }

  if not @tours.is_loose(guest) {
    @tours.join(host, guest, there, back)
    @tours.label_tour(host, label)
    return
  }

  var arcs = [back; block_capacity]
  arcs[0] = there
  count = if is_home(back) { 2 } else { 1 + @trace(host, guest, edit arcs[1..]) }
  if @tours.is_loose(host) {
    // The host's side ends with `there`, which is in the tour already.
    rest = @trace(guest, host, edit arcs[count..]) - 1
    @tours.add_tour(arcs[..count + rest], label)
  } else {
    @tours.add_detour(host, arcs[..count])
  }
}

inline fn Forest.list_link(edit self, node: u32, far_end: u32, was_spare: Bool) -> Arc {
  arc = @neighbors.add_link(node, far_end, @tours.free_arc, was_spare)
  if not is_home(arc) { _ = @tours.new_arc() }
  arc
}

// Having crossed a link, goes around all that's beyond it and back. Returns the number of arcs.
fn Forest.trace(self, from: u32, to: u32, edit arcs: [Arc]) -> Size {
  var previous = from, node = to, count: Size = 0
  while node != from {
    links = @neighbors.links(node)
    after = @neighbors.position(node, previous) + 1
    at = after * u32(after < links.size)
    arcs[count] = @neighbors.arc(node, at)
    count += 1
    (previous, node) = (node, links[at])
  }

  count
}

// Labels the sides of a small tree that has lost a link, and returns the kept one first.
inline fn Forest.cut_small_tree(edit self, a: u32, b: u32, whole: Slot) -> (Side, Side) {
  // The end with fewer links is likelier to be detached, so that its walk is the only one.
  (near, far) = if @neighbors.links(a).size < @neighbors.links(b).size { (a, b) } else { (b, a) }
  size = @label_small_tree(near, @pieces.next_slot())
  rest = Side { member: far, size: @pieces.sides[whole].size - size }
  (kept, detached) = keeper_first(Side { member: near, size }, rest)
  if kept.member == near {
    @label_small_tree(near, whole)
    @label_small_tree(far, @pieces.next_slot())
  }

  (kept, detached)
}

// Gives an end its home again, after a tour was cut, and returns its side.
inline fn Forest.side_of_cut(edit self, end: u32, unlinked: Unlinked, whole: Slot) -> Side {
  if is_home(unlinked.unused) {
    @tours.label_loose(end, whole)
    return Side { member: end, size: 1 }
  }

  if is_home(unlinked.arc) {
    @tours.move_home(@neighbors.arc(end, 0), onto: unlinked.unused)
  }

  Side { member: end, size: u32(@tours.size_of(end)) }
}

inline fn Forest.label(edit self, tree: Side, slot: Slot) {
  if tree.size == 1 {
    @tours.label_loose(tree.member, slot)
  } else if @tours.is_loose(tree.member) {
    @label_small_tree(tree.member, slot)
  } else {
    @tours.label_tour(tree.member, slot)
  }
}

// Returns the tree's size.
fn Forest.label_small_tree(edit self, member: u32, slot: Slot) -> ignorable u32 {
  var size: u32 = 0
  each_in_small_tree(@neighbors, member, node => {
    @tours.label_loose(node, slot)
    size += 1
  })

  size
}

inline fn each_in_small_tree(neighbors: Neighbors, member: u32, visit: fn(u32)) {
  // Each node that has been found, and the one that it was reached from.
  var found = [(member, member); max_small + 1], count = 1, done = 0
  while done < count {
    (node, previous) = found[done]
    visit(node)
    for next in neighbors.links(node) {
      found[count] = (next, node)
      count += Int(next != previous)
    }

    done += 1
  }
}

fn Forest.label_all(edit self) {
  for slot in 0..@pieces.count { @label(@pieces.sides[slot], u32(slot)) }
}
