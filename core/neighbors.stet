// Each node's neighbors in one layer. A link is an edge in the forest, and a spare is any other.
//
// A large graph spends most of its time waiting for memory, so all that's known of a node's edges
// is in one row of words, which is usually within a cache line:
//
//   raised links, top links, spares, (room), ..., the third link's arc, the second link's arc
//
// The first link's arc is the node's home. A raised link is known to be in the layer above too.

import masks
import ./branchless { pick }
import ./tours { Arc, home, spares_flag }

const max_width = 32

// A row with more words than this isn't searched, but has its neighbors in `positions`.
const max_searched = 64

// `all` counts both links and spares. `flagged` is 1 if the node's home has `spares_flag`, or
// else 0. It's set with any spare, and stays until a hunt finds none.
data Counts { links: u32, all: u32, flagged: u32 }

// The last of a node's words has its Counts, a byte for each, or this plus its long row's index.
const long_flag: u32 = 1 << 31

// The row of a node that has outgrown its place in `words`.
type LongRow { node: u32, counts: Counts, words: List<u32> }

pub type Neighbors {
  // Each node has this many of `words`. It doubles if too many nodes need long rows.
  width: u8 = 8,
  words: List<u32>,
  long_rows: List<LongRow> = [],
  positions: Map<(u32, u32), u32> = Map(),
  // Each node's number of raised links. Nodes past the end have none.
  raised: List<u32> = [],
}

// The arc that a removed link had, and the one that its node no longer uses. If they differ, the
// first is the node's home, and has taken over the link that had the second.
pub data Unlinked { arc: Arc, unused: Arc }

pub fn Neighbors.new(node_count: Size) -> Neighbors {
  Neighbors { words: List.filled(8 * node_count, u32(0)) }
}

pub fn Neighbors.add_node(edit self) { @words.grow_by(@width, 0) }

pub inline fn Neighbors.links(self, node: u32) -> [u32] {
  (row, counts) = @row(node)
  row[..counts.links]
}

pub inline fn Neighbors.spares(self, node: u32) -> [u32] {
  (row, counts) = @row(node)
  row[counts.links..counts.all]
}

// The arc that leaves a node along the link at a position.
pub inline fn Neighbors.arc(self, node: u32, at: u32) -> Arc {
  (row, counts) = @row(node)
  arc_in(row, counts.home(node), at)
}

// A neighbor's position among a node's links and spares.
pub inline fn Neighbors.find(self, node: u32, neighbor: u32) -> u32? {
  words = @words.chunk(node, @width)
  header = words[@width - 1]
  if header >= long_flag { return @find_in_long_row(header - long_flag, neighbor) }

  matches: u32 = match @width {
    8 => {
      var found: u32 = 0
      for lane in 0..8 {
        found |= if words[lane] == neighbor { u32(1) << lane } else { 0 }
      }

      found
    }
    16 => masks.bitmask_x16(lane => words[lane] == neighbor)
    else => masks.bitmask_x32(lane => words[..32][lane] == neighbor)
  }

  at = u32(matches.trailing_zeros())
  if at < unpack(header).all { at } else { none }
}

pub inline fn Neighbors.position(self, node: u32, neighbor: u32) -> u32 {
  @find(node, neighbor) else panic("an edge is listed at both of its ends")
}

// Returns whether the node's home was flagged already.
pub inline fn Neighbors.add_spare(edit self, node: u32, neighbor: u32) -> ignorable Bool {
  var was_flagged = false
  @change(node, neighbor, 1, (edit row, edit counts) => {
    row[counts.all] = neighbor
    counts.all += 1
    was_flagged = replace(edit counts.flagged, 1) == 1
    [counts.all - 1; 3]
  })

  was_flagged
}

pub fn Neighbors.clear_flag(edit self, node: u32) {
  header = @header(node)
  if header < long_flag {
    @header(node) = Counts { ..unpack(header), flagged: 0 }.packed()
  } else {
    @long_rows[header - long_flag].counts.flagged = 0
  }
}

pub inline fn Neighbors.remove_spare(edit self, node: u32, neighbor: u32) {
  at = @position(node, neighbor)
  @change(node, neighbor, 0, (edit row, edit counts) => {
    counts.all -= 1
    row[at] = row[counts.all]
    [at; 3]
  })
}

// Adds a top link, and returns its arc. That's the node's home if it has no other link, or else the
// one that's offered.
pub inline fn Neighbors.add_link(
  edit self,
  node: u32,
  neighbor: u32,
  offered: Arc,
  was_spare: Bool,
) -> Arc {
  spare_at = if was_spare { @position(node, neighbor) } else { 0 }
  var arc = offered
  @change(node, neighbor, 2 - Int(was_spare), (edit row, edit counts) => {
    Counts { links, all, .. } = counts
    hole = if was_spare { spare_at } else { all }
    row[hole] = row[links]
    row[arc_position(row, links)] = offered
    row[links] = neighbor
    arc = pick(links == 0, counts.home(node), offered)
    (counts.links, counts.all) = (links + 1, all + u32(not was_spare))
    [links, hole, hole]
  })

  arc
}

pub inline fn Neighbors.remove_link(edit self, node: u32, neighbor: u32) -> Unlinked {
  at = @position(node, neighbor)
  var last_raised = at
  if edit @raised.get(node) is some(raised) and at < raised {
    raised -= 1
    last_raised = raised
  }

  var unlinked = Unlinked { arc: 0, unused: 0 }
  @change(node, neighbor, 0, (edit row, edit counts) => {
    (last_link, last) = (counts.links - 1, counts.all - 1)
    filler = if last_raised != at { last_raised } else { last_link }
    unlinked.arc = arc_in(row, home(node), at)
    unlinked.unused = arc_in(row, home(node), pick(at == 0, filler, at))

    // The last entry of each kind fills the hole that the one before it leaves.
    if last_raised != at { move_link(edit row, last_raised, at) }
    move_link(edit row, last_link, last_raised)
    row[last_link] = row[last]
    (counts.links, counts.all) = (last_link, last)
    [at, last_raised, last_link]
  })

  unlinked
}

// Counts all of a node's links as raised, and returns those that weren't.
pub fn Neighbors.raise_links(edit self, node: u32) -> List<u32> {
  @raised.grow_to(Int(node) + 1, 0)
  first_top = replace(edit @raised[node], @row(node).1.links)
  @links(node)[first_top..]
}

inline fn arc_in(row: [u32], first: Arc, at: u32) -> Arc {
  pick(at == 0, first, row[arc_position(row, at)])
}

// The first link has no arc in the row, so this gives its own position, which spares a branch.
inline fn arc_position(row: [u32], at: u32) -> Int { (row.size - at) * Int(at != 0) }

// Moves a link toward the front. It leaves its arc behind if it becomes the first.
inline fn move_link(edit row: [u32], from: u32, to: u32) {
  neighbor = row[from]
  row[arc_position(row, to)] = row[arc_position(row, from)]
  row[to] = neighbor
}

fn unpack(header: u32) -> Counts {
  Counts { links: header & 0xff, all: (header >> 8) & 0xff, flagged: (header >> 16) & 1 }
}

fn Counts.packed(self) -> u32 { (@flagged << 16) | (@all << 8) | @links }

fn Counts.home(self, node: u32) -> Arc { home(node) | (@flagged * spares_flag) }

fn Counts.arcs(self) -> Size { @links - u32(@links > 0) }

fn Counts.words(self) -> Size { @all + @arcs() }

inline fn Neighbors.row(self, node: u32) -> ([u32], Counts) {
  words = @words.chunk(node, @width)
  header = words[@width - 1]
  if header < long_flag { return (words[..@width - 1], unpack(header)) }

  long = @long_rows[header - long_flag]
  (long.words[..], long.counts)
}

fn Neighbors.header(self, node: u32) -> edit u32 { @words[(Int(node) + 1) * @width - 1] }

// Adds a neighbor to a row, which needs some room, or removes one, which needs none. `apply`
// returns the positions that it gave another neighbor, in order.
inline fn Neighbors.change(
  edit self,
  node: u32,
  neighbor: u32,
  room: Size,
  apply: fn(edit [u32], edit Counts) -> [u32; 3],
) {
  width = @width
  edit words = @words.chunk(node, width)
  header = words[width - 1]
  var counts = unpack(header)
  if header < long_flag and (room == 0 or counts.words() + room < width) {
    _ = apply(edit words[..width - 1], edit counts)
    words[width - 1] = counts.packed()
    return
  }

  index = @long_row_with_room(node, room)
  edit long = @long_rows[index]
  changed = apply(edit long.words, edit long.counts)
  @tidy(index, neighbor, changed, is_removal: room == 0)
}

fn Neighbors.find_in_long_row(self, index: u32, neighbor: u32) -> u32? {
  long = @long_rows[index]
  if long.words.size > max_searched { return @positions.get((long.node, neighbor)) }
  u32(try long.words[..long.counts.all].find(neighbor))
}

fn Neighbors.long_row_with_room(edit self, node: u32, room: Size) -> u32 {
  (row, counts) = @row(node)
  if counts.words() + room > row.size { @resize(node, counts.words() * 3 / 2) }
  @header(node) - long_flag
}

// Brings a long row's positions up to date after a change, and shrinks the row if it's mostly room.
fn Neighbors.tidy(edit self, index: u32, neighbor: u32, changed: [u32; 3], is_removal: Bool) {
  long = @long_rows[index]
  (node, size, used) = (long.node, long.words.size, long.counts.words())
  if size > max_searched {
    if is_removal { @positions.swap_remove((node, neighbor)) }
    for i, at in changed {
      is_repeat = i > 0 and changed[i - 1] == at
      if at < long.counts.all and not is_repeat { @positions[(node, long.words[at])] = at }
    }
  }

  if used < @width - 1 {
    @resize(node, @width - 1)
  } else if used < size / 4 {
    @resize(node, 2 * used)
  } else if @is_crowded() {
    @widen()
  }
}

// Whether more than about one node in sixteen has a long row.
fn Neighbors.is_crowded(self) -> Bool {
  @width < max_width and (@long_rows.size - 4) * 16 * @width > @words.size
}

// Doubles the width, and takes back the long rows that then fit.
fn Neighbors.widen(edit self) {
  narrow = Int(@width)
  node_count = @words.size / narrow
  @words.grow_by(@words.size, 0)
  @width *= 2

  // A row is copied to both halves of its new place, since its arcs go at the end.
  for node in reverse 0..node_count {
    @words.copy_items(node * narrow, (2 * node + 1) * narrow, narrow)
    @words.copy_items(node * narrow, 2 * node * narrow, narrow)
  }

  for index in reverse 0..@long_rows.size {
    LongRow { node, counts, .. } = @long_rows[index]
    if counts.words() < @width { @resize(node, @width - 1) }
  }
}

// Moves a node's row to a long one of a given size, or back to `words` if that's its size there.
fn Neighbors.resize(edit self, node: u32, size: Size) {
  (row, counts) = @row(node)
  var words = List.filled(size, u32(0))
  words[..counts.all].copy_from(row[..counts.all])
  words.last_items(counts.arcs()).copy_from(row.last_items(counts.arcs()))

  if (row.size > max_searched) != (size > max_searched) {
    for at, neighbor in words[..counts.all] {
      key = (node, neighbor)
      if size > max_searched { @positions[key] = u32(at) } else { @positions.swap_remove(key) }
    }
  }

  header = @header(node)
  if header < long_flag {
    @header(node) = long_flag + u32(@long_rows.size)
    @long_rows.push(LongRow { node, counts, words })
  } else if size >= @width {
    @long_rows[header - long_flag].words = words
  } else {
    @header(@long_rows[@long_rows.size - 1].node) = header
    @long_rows.swap_remove(header - long_flag)
    @words.chunk(node, @width)[..size].copy_from(words)
    @header(node) = counts.packed()
  }
}
