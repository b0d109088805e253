// Stores each node's row of neighbors in one layer. Most rows are side by side in one list, and the
// rest are long rows, which have lists of their own.

part terms/neighbors, proofs/neighbors

import masks
import ./branchless { pick }
import ./ends { DirectedEnds }
import ./limits { NodeCount, max_nodes }
import ./row { Change, Counts, Moved, Role, Row, alike_rows_agree, arc_in }
import ./tours { Arc, home, spares_flag }

const max_width = 32

type Width = u8 where it == 8 or it == 16 or it == max_width

// A row with more words than this isn't searched, but has its neighbors in `positions`.
const max_searched = 64

// The last of a node's words has its Counts, a byte for each, or this plus its long row's index.
const long_flag: u32 = 1 << 31

// The row of a node that has outgrown its place in `words`.
type LongRow { node: u32, counts: Counts, words: List<u32> }

type Positions = Map<DirectedEnds, u32>

pub type Neighbors {
  // Each node has this many of `words`. It doubles if too many nodes need long rows.
  width: Width = 8,
  words: List<u32>,
  long_rows: List<LongRow> = [],
  positions: Positions = Map(),
  // Each node's number of raised links. Nodes past the end have none.
  raised: List<u32> = [],
  pub readonly rows: ProofOnly<List<Row>>,
}
  claim @rows.size <= max_nodes and @words.size == start_of(@rows.size, @width)
  claim every row in @rows { row.is_valid() }
  claim every node, row in @rows { holds(place_of(@words, node, @width), @long_rows, node, row) }
  claim every index, long in @long_rows {
    long.node < @rows.size
      and place_of(@words, long.node, @width).last() is some(header)
      and header == long_flag + index
  }
  claim every node: u32, neighbor: u32 {
    @positions.get((node, neighbor))
      == if node < @rows.size { indexed(@rows[node], neighbor) } else { none }
  }
  claim @raised.size <= @rows.size
    and every node, count in @raised { count <= @rows[node].counts.links }

// The arc that a removed link had, and the one that its node no longer uses. If they differ, the
// first is the node's home, and has taken over the link that had the second.
pub data Unlinked { arc: Arc, unused: Arc }

pub fn Neighbors.new(node_count: NodeCount) -> Neighbors {
  claim result.rows.size == node_count and every a: u32, b: u32 { result.role(a, b) is none }

  Neighbors {
    words: List.filled(8 * node_count, u32(0)),
    rows: proof_only(range_list(0, node_count).map(_ => empty_row(8))),
  }
}

pub fn Neighbors.add_node(edit self) {
  proved require @rows.size < max_nodes
  claim @rows.size == old @rows.size + 1
  claim every a: u32, b: u32 { @role(a, b) == (old self).role(a, b) }

  @words.grow_by(@width, 0)
  @rows = proof_only(@rows + [empty_row(@width)])
}

pub inline fn Neighbors.links(self, node: u32) -> [u32] {
  proved require node < @rows.size
  claim result.size == @rows[node].counts.links
  claim every other: u32 { result.has(other) == (@role(node, other) == :link) }
  claim every i in 0..result.size, j in 0..i { result[i] != result[j] }

  (row, counts) = @row(node)
  row[..counts.links]
}

pub inline fn Neighbors.spares(self, node: u32) -> [u32] {
  proved require node < @rows.size
  claim every other: u32 { result.has(other) == (@role(node, other) == :spare) }
  claim every i in 0..result.size, j in 0..i { result[i] != result[j] }

  (row, counts) = @row(node)
  row[counts.links..counts.all]
}

// The arc that leaves a node along the link at a position.
pub inline fn Neighbors.arc(self, node: u32, at: u32) -> Arc {
  proved require node < @rows.size and at < @rows[node].counts.links

  (row, counts) = @row(node)
  arc_in(row, flagged_home(node, counts), at)
}

pub inline fn Neighbors.role_of(self, node: u32, neighbor: u32) -> Role? {
  proved require node < @rows.size
  claim result == @role(node, neighbor)

  if (try @find(node, neighbor)) < @links(node).size { :link } else { :spare }
}

// A neighbor's position among a node's links and spares.
inline fn Neighbors.find(self, node: u32, neighbor: u32) -> u32? {
  proved require node < @rows.size
  claim result == @rows[node].position_of(neighbor)

  words = @words.chunk(node, @width)
  prove words == place_of(@words, node, @width)
  header = words[@width - 1]
  if header >= long_flag { return @find_in_long_row(header - long_flag, neighbor) }

  at = first_match(words, neighbor)
  if at < unpack(header).all { at } else { none }
}

// The position of the first word that's equal to a number, or 32 if there's none.
inline fn first_match(words: [u32], number: u32) -> u32 {
  proved require words.size is 8 | 16 | 32
  claim result == 32 or (result < words.size and words[result] == number)
  claim every at in 0..min(result, words.size) { words[at] != number }

  matches: u32 = match words.size {
    8 => {
      var found: u32 = 0
      for lane in 0..8 {
        found |= if words[lane] == number { u32(1) << lane } else { 0 }
      }

      found
    }
    16 => masks.bitmask_x16(lane => words[lane] == number)
    else => masks.bitmask_x32(lane => words[..32][lane] == number)
  }

  u32(matches.trailing_zeros())
}

pub inline fn Neighbors.position(self, node: u32, neighbor: u32) -> u32 {
  proved require @role(node, neighbor) is not none
  claim @rows[node].position_of(neighbor) == result

  @find(node, neighbor) else never
}

// Returns whether the node's home was flagged already.
pub inline fn Neighbors.add_spare(edit self, node: u32, neighbor: u32) -> ignorable Bool {
  proved require node < @rows.size and neighbor < max_nodes and @role(node, neighbor) is none
  claim @is_after(old self, node, neighbor, :spare)

  was_flagged = @row(node).1.flagged == 1
  @change(node, neighbor, :add_spare)
  was_flagged
}

pub fn Neighbors.clear_flag(edit self, node: u32) {
  proved require node < @rows.size
  claim @has_same_roles(old self)

  header = @words[header_at(node, @width)]
  if header < long_flag {
    @words[header_at(node, @width)] = packed(Counts { ..unpack(header), flagged: 0 })
  } else {
    @long_rows[header - long_flag].counts.flagged = 0
  }

  spec row = @rows[node]
  @rows =
    proof_only(@rows.with_item_at(node, Row { ..row, counts: Counts { ..row.counts, flagged: 0 } }))
  proof other_places_are_same(old @words, @words, node, @width)
}

pub inline fn Neighbors.remove_spare(edit self, node: u32, neighbor: u32) {
  proved require @role(node, neighbor) == :spare
  claim @is_after(old self, node, neighbor, none)

  @change(node, neighbor, :remove_spare(@position(node, neighbor)))
}

// Adds a top link, and returns its arc. That's the node's home if it has no other link, or else the
// one that's offered.
pub inline fn Neighbors.add_link(
  edit self,
  node: u32,
  neighbor: u32,
  offered: Arc,
  was_spare: Bool,
) -> Arc {
  proved require node < @rows.size and neighbor < max_nodes
  proved require @role(node, neighbor) == if was_spare { some(Role.spare) } else { none }
  claim @is_after(old self, node, neighbor, :link)

  counts = @row(node).1
  spare_at = if was_spare { some(@position(node, neighbor)) } else { none }
  @change(node, neighbor, :add_link(offered, spare_at))
  pick(counts.links == 0, flagged_home(node, counts), offered)
}

pub inline fn Neighbors.remove_link(edit self, node: u32, neighbor: u32) -> Unlinked {
  proved require @role(node, neighbor) == :link
  claim @is_after(old self, node, neighbor, none)

  at = @position(node, neighbor)
  var last_raised = at
  if edit @raised.get(node) is some(raised) and at < raised {
    raised -= 1
    last_raised = raised
  }

  (row, counts) = @row(node)
  filler = if last_raised != at { last_raised } else { counts.links - 1 }
  arc = arc_in(row, home(node), at)
  unused = arc_in(row, home(node), pick(at == 0, filler, at))
  @change(node, neighbor, :remove_link(at, last_raised))
  Unlinked { arc, unused }
}

// Counts all of a node's links as raised, and returns those that weren't, for the caller to raise.
pub fn Neighbors.collect_links_to_raise(edit self, node: u32) -> List<u32> {
  proved require node < @rows.size
  claim @has_same_roles(old self) and every other in result { @role(node, other) == :link }

  @raised.grow_to(Int(node) + 1, 0)
  first_top = replace(edit @raised[node], @row(node).1.links)
  @links(node)[first_top..]
}

fn unpack(header: u32) -> Counts {
  Counts { links: header & 0xff, all: (header >> 8) & 0xff, flagged: (header >> 16) & 1 }
}

fn packed(counts: Counts) -> u32 {
  proved require counts.links <= counts.all < max_width
  claim result < long_flag and unpack(result) == counts

  (counts.flagged << 16) | (counts.all << 8) | counts.links
}

inline fn flagged_home(node: u32, counts: Counts) -> Arc {
  home(node) | (counts.flagged * spares_flag)
}

inline fn Neighbors.row(self, node: u32) -> ([u32], Counts) {
  proved require node < @rows.size
  claim result.0 == @rows[node].words and result.1 == @rows[node].counts

  words = @words.chunk(node, @width)
  header = words[@width - 1]
  if header < long_flag { return (words[..@width - 1], unpack(header)) }

  long = @long_rows[header - long_flag]
  (long.words[..], long.counts)
}

fn header_at(node: u32, width: Width) -> Int {
  claim result == start_of(node, width) + width - 1

  (Int(node) + 1) * width - 1
}

inline fn Neighbors.change(edit self, node: u32, neighbor: u32, change: Change) {
  proved require @allows(node, neighbor, change)
  claim @is_after(old self, node, neighbor, change.role())

  width = @width
  edit words = @words.chunk(node, width)
  prove words == place_of(old @words, node, width)
  header = words[width - 1]
  var counts = unpack(header)
  if header >= long_flag or (change.room() > 0 and counts.words() + change.room() >= width) {
    return @change_long_row(node, neighbor, change)
  }

  prove Row { words: words[..width - 1], counts } == @rows[node]
  _ = change.apply(neighbor, edit words[..width - 1], edit counts)
  spec row = Row { words: words[..width - 1], counts }
  prove row.is_valid() and row.is_after(@rows[node], neighbor, change.role())
  words[width - 1] = packed(counts)
  @rows = proof_only(@rows.with_item_at(node, row))
  proof other_places_are_same(old @words, @words, node, width)
  prove holds(place_of(@words, node, width), @long_rows, node, row)
}

fn Neighbors.change_long_row(edit self, node: u32, neighbor: u32, change: Change) {
  proved require @allows(node, neighbor, change)
  proved require @is_long(node)
    or @rows[node].counts.words() + change.room() > @rows[node].words.size
  claim @is_after(old self, node, neighbor, change.role())

  (row, counts) = @row(node)
  if counts.words() + change.room() > row.size {
    @resize(node, max(counts.words() * 3 / 2, @width))
  }

  index = @words[header_at(node, @width)] - long_flag
  spec before = @rows[node]
  edit long = @long_rows[index]
  prove long.row() == before and long.node == node
  moved = change.apply(neighbor, edit long.words, edit long.counts)
  if long.words.size > max_searched {
    note_moves(edit @positions, long, neighbor, moved, change, proof_only(before))
  }

  @rows = proof_only(@rows.with_item_at(node, long.row()))
  @tidy(index)
}

// Brings a long row's positions up to date after a change.
fn note_moves(
  edit positions: Positions,
  long: LongRow,
  neighbor: u32,
  moved: Moved,
  change: Change,
  before: ProofOnly<Row>,
) {
  proved require before.is_valid() and long.row().is_valid()
  proved require long.row().is_after(before, neighbor, change.role())
    and long.row().differs_only_at(moved, before)
  proved require every other: u32 {
    positions.get((long.node, other)) == before.position_of(other)
  }

  claim every node: u32, other: u32 {
    positions.get((node, other))
      == if node == long.node {
        long.row().position_of(other)
      } else {
        (old positions).get((node, other))
      }
  }

  if change.room() == 0 { positions.swap_remove((long.node, neighbor)) }
  spec start = positions
  for i, at in moved {
    invariant every node: u32, other: u32 {
      positions.get((node, other))
        == if node == long.node
            and long.row().position_of(other) is some(now)
            and moved[..i].has(now) {
              some(now)
            } else {
              start.get((node, other))
            }
    }

    is_repeat = i > 0 and moved[i - 1] == at
    if at < long.counts.all and not is_repeat { positions[(long.node, long.words[at])] = at }
  }
}

fn Neighbors.find_in_long_row(self, index: u32, neighbor: u32) -> u32? {
  proved require index < @long_rows.size
  claim result == @rows[@long_rows[index].node].position_of(neighbor)

  long = @long_rows[index]
  if long.words.size > max_searched { return @positions.get((long.node, neighbor)) }
  u32(try long.words[..long.counts.all].find(neighbor))
}

// Shrinks a long row if it's mostly room.
fn Neighbors.tidy(edit self, index: u32) {
  proved require index < @long_rows.size
  claim @has_same_roles(old self)

  long = @long_rows[index]
  (node, size, used) = (long.node, long.words.size, long.counts.words())
  if used < @width - 1 {
    @resize(node, @width - 1)
  } else if used < size / 4 {
    @resize(node, 2 * used)
  } else if @is_crowded() {
    @widen()
    @take_back_long_rows()
  }
}

// Whether more than about one node in sixteen has a long row.
fn Neighbors.is_crowded(self) -> Bool {
  @width < max_width and (@long_rows.size - 4) * 16 * @width > @words.size
}

fn Neighbors.widen(edit self) {
  proved require @width < max_width
  claim @has_same_roles(old self)

  spec narrow = self
  spread(edit @words, @width)
  @width *= 2
  @rows = proof_only(range_list(0, @rows.size).map(node => narrow.widened_row(u32(node))))
  prove every node in 0..@rows.size {
    place_of(@words, node, @width)
      == place_of(narrow.words, node, narrow.width) + place_of(narrow.words, node, narrow.width)
  }

  prove every node, row in @rows {
    row.is_valid() and row.counts == narrow.rows[node].counts and every other: u32 {
      row.position_of(other) == narrow.rows[node].position_of(other)
    }
  } by {
    alike_rows_agree(row, narrow.rows[node])
  }
}

// Doubles each node's place. Its words go in both halves, since its arcs have to be at the end.
fn spread(edit words: List<u32>, width: Width) {
  spec node_count = old words.size / width

  proved require width < max_width and words.size == start_of(node_count, width)
  claim words.size == 2 * old words.size
  claim every i in 0..words.size { words[i] == (old words)[before_spread(i, width)] }

  narrow = Int(width)
  count = words.size / narrow
  words.grow_by(words.size, 0)
  for node in reverse 0..count {
    invariant every i in 0..start_of(node, width) { words[i] == (old words)[i] }
    invariant every i in 2 * start_of(node, width)..words.size {
      words[i] == (old words)[before_spread(i, width)]
    }

    start = node * narrow
    prove start == start_of(node, width)
    words.copy_items(start, 2 * start + narrow, narrow)
    words.copy_items(start, 2 * start, narrow)
  }
}

// Moves the long rows that now fit back to `words`.
fn Neighbors.take_back_long_rows(edit self) {
  claim @has_same_roles(old self)

  for index in reverse 0..@long_rows.size {
    LongRow { node, counts, .. } = @long_rows[index]
    if counts.words() < @width { @resize(node, @width - 1) }
  }
}

// Moves a node's row to a long one of a given size, or back to `words` if that's its size there.
fn Neighbors.resize(edit self, node: u32, size: Size) {
  proved require node < @rows.size and @rows[node].counts.words() <= size
  proved require size >= @width or (size == @width - 1 and @is_long(node))
  claim @has_same_roles(old self) and @rows[node].is_like((old @rows)[node])
  claim @rows[node].words.size == size and @is_long(node) == (size >= @width)
  claim @long_rows.size >= old @long_rows.size - 1

  (row, counts) = @row(node)
  var words = List.filled(size, u32(0))
  words[..counts.all].copy_from(row[..counts.all])
  words.last_items(counts.arcs()).copy_from(row.last_items(counts.arcs()))

  spec resized = Row { words, counts }
  proof alike_rows_agree(resized, @rows[node])
  if (row.size > max_searched) != (size > max_searched) {
    set_positions(edit @positions, node, words, counts, is_indexed: size > max_searched)
  }

  @rows = proof_only(@rows.with_item_at(node, resized))
  header = @words[header_at(node, @width)]
  prove place_of(@words, node, @width).last() == header
  if header < long_flag {
    proof pigeonhole_in_range(@long_rows, long => long.node, 0, max_nodes)
    @words[header_at(node, @width)] = long_flag + u32(@long_rows.size)
    @long_rows.push(LongRow { node, counts, words })
    proof other_places_are_same(old @words, @words, node, @width)
  } else if size >= @width {
    @long_rows[header - long_flag].words = words
  } else {
    last_node = @long_rows[@long_rows.size - 1].node
    @words[header_at(last_node, @width)] = header
    proof other_places_are_same(old @words, @words, last_node, @width)
    spec between = @words
    @long_rows.swap_remove(header - long_flag)
    @words.chunk(node, @width)[..size].copy_from(words)
    @words[header_at(node, @width)] = packed(counts)
    proof other_places_are_same(between, @words, node, @width)
  }
}

// Adds all of a row's neighbors to the positions, or takes them out.
fn set_positions(
  edit positions: Positions,
  node: u32,
  words: [u32],
  counts: Counts,
  is_indexed: Bool,
) {
  spec row = Row { words, counts }

  proved require row.is_valid()
  claim every a: u32, b: u32 {
    positions.get((a, b))
      == if a != node or row.position_of(b) is none {
        (old positions).get((a, b))
      } else if is_indexed {
        row.position_of(b)
      } else {
        none
      }
  }

  for at, neighbor in words[..counts.all] {
    invariant every a: u32, b: u32 {
      is_done = a == node and row.position_of(b) is some(i) and i < at
      positions.get((a, b))
        == if not is_done {
          (old positions).get((a, b))
        } else if is_indexed {
          row.position_of(b)
        } else {
          none
        }
    }

    key = (node, neighbor)
    if is_indexed { positions[key] = u32(at) } else { positions.swap_remove(key) }
  }
}
