// The terms of the claims about the rows, and where each is stored.

part of neighbors

// What one node's row says of another node.
pub spec fn Neighbors.role(self, node: u32, neighbor: u32) -> Role? {
  if node < @rows.size { @rows[node].role_of(neighbor) } else { none }
}

pub spec fn Neighbors.has_same_roles(self, before: Neighbors) -> Bool {
  @rows.size == before.rows.size and every a: u32, b: u32 { @role(a, b) == before.role(a, b) }
}

// One row gives one neighbor a new role, and nothing else has changed.
pub spec fn Neighbors.is_after(
  self,
  before: Neighbors,
  node: u32,
  neighbor: u32,
  role: Role?,
) -> Bool {
  @rows.size == before.rows.size and every a: u32, b: u32 {
    @role(a, b) == if a == node and b == neighbor { role } else { before.role(a, b) }
  }
}

spec fn Neighbors.allows(self, node: u32, neighbor: u32, change: Change) -> Bool {
  node < @rows.size
    and @rows[node].allows(change, neighbor)
    and (change is not :remove_link(_, _) or (@raised.get(node) else 0) < @rows[node].counts.links)
}

spec fn Neighbors.is_long(self, node: u32) -> Bool {
  place_of(@words, node, @width).last() is some(header) and header >= long_flag
}

spec fn Neighbors.widened_row(self, node: u32) -> Row {
  require node < @rows.size

  row = @rows[node]
  if @is_long(node) {
    row
  } else {
    Row { ..row, words: place_of(@words, node, @width) + row.words }
  }
}

// Where a word was copied from.
spec fn before_spread(at: Int, width: Width) -> Int {
  if width == 8 { at / 16 * 8 + at % 8 } else { at / 32 * 16 + at % 16 }
}

spec fn LongRow.row(self) -> Row { Row { words: @words, counts: @counts } }

spec fn empty_row(width: Width) -> Row {
  Row {
    words: range_list(0, width - 1).map(_ => u32(0)),
    counts: Counts { links: 0, all: 0, flagged: 0 },
  }
}

// What `positions` has for one of a row's neighbors.
spec fn indexed(row: Row, neighbor: u32) -> u32? {
  if row.words.size > max_searched { row.position_of(neighbor) } else { none }
}

// Where a node's words start. It goes by cases, which spares the prover a product of two variables.
spec fn start_of(node: Int, width: Width) -> Int {
  if width == 8 { 8 * node } else if width == 16 { 16 * node } else { 32 * node }
}

// A node's words, which end with its header.
spec fn place_of(words: [u32], node: Int, width: Width) -> [u32] {
  start = start_of(node, width)
  if 0 <= start <= words.size - width { words[start..start + width] } else { [] }
}

// A node's place has its row, or else says which long row does.
spec fn holds(place: [u32], long_rows: [LongRow], node: Int, row: Row) -> Bool {
  header = place.last() else return false
  if header < long_flag {
    return row.counts == unpack(header) and row.words == place[..place.size - 1]
  }

  long_rows.get(header - long_flag) is some(long) and long.node == node and long.row() == row
}
