// The register of pieces: their identifiers and sizes, and who keeps an identifier in a split or a
// merge. It knows nothing of edges, and is only told that a piece came apart or two were joined.

// Names a piece. Identifiers count up from 0, and one that has been retired is never used again.
pub type PieceId = distinct Int

pub data Piece { id: PieceId, size: Size }

// Two pieces became one. `kept` is the joined piece, and `absorbed` is the one that's gone.
pub data Merge { kept: Piece, absorbed: Piece }

// One piece became two. `kept` is what's left of it, and `detached` is the new piece.
pub data Split { kept: Piece, detached: Piece }

// A set of connected nodes, given by any one of them and by how many there are.
pub data Side { member: Size, size: Size }

pub type Pieces {
  pub readonly sides: Map<PieceId, Side> = Map(),
  pub readonly node_count: Size = 0,
  pub readonly next_id: PieceId = PieceId(0),
}
  claim @sides.values().sum(side => side.size) == @node_count
  claim every id, side in @sides { id < @next_id and side.size >= 1 }

pub fn Pieces.new() -> Pieces { Pieces {} }

pub fn Pieces.size_of(self, id: PieceId) -> Size? { @sides.get(id)?.size }

// Registers the next node, whose number is the node count, as a piece of its own.
pub fn Pieces.add_node(edit self) -> PieceId {
  claim result == old @next_id and @next_id > result
  claim @node_count == old @node_count + 1 and @size_of(result) == 1
  claim every other: PieceId {
    other == result or @size_of(other) == (old self).size_of(other)
  }

  id = @next_id
  @next_id += PieceId(1)
  @sides[id] = Side { member: @node_count, size: 1 }
  @node_count += 1
  id
}

// Joins two pieces. The larger keeps its identifier, or the older if they're the same size.
pub fn Pieces.merge(edit self, a: PieceId, b: PieceId) -> Merge {
  require a != b, @sides.has(a), @sides.has(b)
  claim is_merge(old self, self, result)
  claim (result.kept.id, result.absorbed.id) == (a, b)
    or (result.kept.id, result.absorbed.id) == (b, a)

  size_a = @sides[a].size
  size_b = @sides[b].size
  (kept, absorbed) = if size_a > size_b or (size_a == size_b and a < b) {
    (a, Piece { id: b, size: size_b })
  } else {
    (b, Piece { id: a, size: size_a })
  }

  @sides.swap_remove(absorbed.id)
  @sides[kept].size = size_a + size_b
  Merge { kept: Piece { id: kept, size: size_a + size_b }, absorbed }
}

// Divides a piece. The larger side keeps its identifier, or the one whose member has the lower
// number if they're the same size.
pub fn Pieces.split(edit self, id: PieceId, a: Side, b: Side) -> Split {
  require a.size >= 1, b.size >= 1, @size_of(id) == a.size + b.size
  claim is_split(old self, self, result) and result.kept.id == id

  a_keeps = a.size > b.size or (a.size == b.size and a.member < b.member)
  (kept, detached) = if a_keeps { (a, b) } else { (b, a) }
  new_id = @next_id
  @next_id += PieceId(1)
  @sides[id] = kept
  @sides[new_id] = detached
  Split { kept: Piece { id, size: kept.size }, detached: Piece { id: new_id, size: detached.size } }
}

// The event tells the whole change: the absorbed piece is gone, a piece that was at least as large
// has grown by its size, and the rest are as they were.
pub spec fn is_merge(before: Pieces, after: Pieces, merge: Merge) -> Bool {
  Merge { kept, absorbed } = merge
  before.size_of(absorbed.id) == absorbed.size
    and after.size_of(absorbed.id) is none
    and before.size_of(kept.id) is some(kept_before)
    and kept_before >= absorbed.size
    and kept.size == kept_before + absorbed.size
    and after.size_of(kept.id) == kept.size
    and after.node_count == before.node_count
    and after.next_id == before.next_id
    and every other: PieceId {
      other == kept.id or other == absorbed.id or after.size_of(other) == before.size_of(other)
    }
}

// The event tells the whole change: a piece has lost at most half of its nodes, to one whose
// identifier has never been used, and the rest are as they were.
pub spec fn is_split(before: Pieces, after: Pieces, split: Split) -> Bool {
  Split { kept, detached } = split
  before.size_of(kept.id) is some(whole)
    and whole == kept.size + detached.size
    and kept.size >= detached.size
    and after.size_of(kept.id) == kept.size
    and after.size_of(detached.id) == detached.size
    and before.next_id <= detached.id < after.next_id
    and after.node_count == before.node_count
    and every other: PieceId {
      other == kept.id or other == detached.id or after.size_of(other) == before.size_of(other)
    }
}
