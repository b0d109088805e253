// The register of pieces: their identifiers and sizes, and who keeps an identifier in a split or a
// merge. It knows nothing of edges, and is only told that a piece came apart or two were joined.

// Names a piece. Identifiers count up from 0, and one that has been retired is never used again.
pub type PieceId = distinct Int

pub data Piece { id: PieceId, size: Size }

// Two pieces became one. `kept` is the joined piece, and `absorbed` is the one that's gone.
pub data Merge { kept: Piece, absorbed: Piece }

// One piece became two. `kept` is what's left of it, and `detached` is the new piece.
pub data Split { kept: Piece, detached: Piece }

// A set of connected nodes, given by any one of them and by how many there are.
pub data Side { member: u32, size: u32 }

// Where a piece is in the register, until that's next compacted. It fits in 31 bits.
pub type Slot = u32

// The pieces are in the order of their identifiers, so a new one goes at the end, and there's no
// hash table to keep up.
pub type Pieces {
  // Indexed by Slot. A piece that's gone has a size of 0.
  pub readonly sides: List<Side>,
  // The identifiers of the pieces that the last compaction kept. The rest count up to `next_id`.
  old_ids: List<PieceId> = [],
  pub readonly count: Size,
  pub readonly node_count: Size,
  pub readonly next_id: PieceId,
}
  tested claim @sides.sum(side => Int(side.size)) == @node_count
  tested claim @sides.count(side => side.size > 0) == @count
  tested claim @old_ids.size <= @sides.size
  tested claim every i in 0..@old_ids.size, j in 0..i { @old_ids[j] < @old_ids[i] }
  tested claim every id in @old_ids { id < @next_id - PieceId(@sides.size - @old_ids.size) }

// Starts with node i alone in piece i, which is in slot i.
pub fn Pieces.new(node_count: Size) -> Pieces {
  sides = List.filled_by(node_count, node => Side { member: u32(node), size: 1 })
  Pieces { sides, count: node_count, node_count, next_id: PieceId(node_count) }
}

// The slot that the next new piece will have.
pub fn Pieces.next_slot(self) -> Slot { u32(@sides.size) }

pub fn Pieces.piece_at(self, slot: Slot) -> Piece {
  Piece { id: @id_at(slot), size: @sides[slot].size }
}

fn Pieces.id_at(self, slot: Slot) -> PieceId {
  if slot < @old_ids.size { @old_ids[slot] } else { @next_id - PieceId(@sides.size - slot) }
}

pub fn Pieces.side_of(self, id: PieceId) -> Side? {
  side = @sides[try @slot_of(id)]
  if side.size > 0 { side } else { none }
}

fn Pieces.slot_of(self, id: PieceId) -> Size? {
  if id >= @next_id { return none }
  if id >= @next_id - PieceId(@sides.size - @old_ids.size) {
    return @sides.size - Int(@next_id - id)
  }

  slot = @old_ids.partition_point(old_id => old_id < id)
  if @old_ids.get(slot) == id { slot } else { none }
}

pub fn Pieces.size_of(self, id: PieceId) -> Size? { (try @side_of(id)).size }

pub fn Pieces.list(self) -> List<Piece> {
  var pieces = List<Piece>()
  for slot, side in @sides {
    if side.size > 0 { pieces.push(@piece_at(u32(slot))) }
  }

  pieces
}

// Registers the next node, whose number is the node count, as a piece of its own.
pub fn Pieces.add_node(edit self) -> Slot {
  tested claim @next_id > old @next_id
  tested claim @node_count == old @node_count + 1 and @size_of(old @next_id) == 1
  tested claim every other: PieceId {
    other == old @next_id or @size_of(other) == (old self).size_of(other)
  }

  slot = @next_slot()
  @sides.push(Side { member: u32(@node_count), size: 1 })
  @next_id += PieceId(1)
  @count += 1
  @node_count += 1
  slot
}

// Puts first the piece that would keep its identifier in a merge, which is the larger, or the older
// if they're the same size.
pub fn Pieces.keeper_first(self, a: Slot, b: Slot) -> (Slot, Slot) {
  (size_a, size_b) = (@sides[a].size, @sides[b].size)
  if size_a > size_b or (size_a == size_b and a < b) { (a, b) } else { (b, a) }
}

// Puts first the side that would keep the identifier in a split, which is the larger, or the one
// whose member has the lower number if they're the same size.
pub fn keeper_first(a: Side, b: Side) -> (Side, Side) {
  if a.size > b.size or (a.size == b.size and a.member < b.member) { (a, b) } else { (b, a) }
}

// Joins two pieces.
pub fn Pieces.merge(edit self, a: Slot, b: Slot) -> Merge {
  require a != b, @sides[a].size > 0, @sides[b].size > 0
  tested claim is_merge(old self, self, result)
  tested claim (result.kept.id, result.absorbed.id) == (@id_at(a), @id_at(b))
    or (result.kept.id, result.absorbed.id) == (@id_at(b), @id_at(a))

  (kept, gone) = @keeper_first(a, b)
  absorbed = @piece_at(gone)
  @sides[kept].size += replace(edit @sides[gone].size, 0)
  @count -= 1
  Merge { kept: @piece_at(kept), absorbed }
}

// Divides a piece. The side that doesn't keep its identifier gets the next slot.
pub fn Pieces.split(edit self, slot: Slot, a: Side, b: Side) -> Split {
  require a.size >= 1, b.size >= 1, @sides[slot].size == a.size + b.size
  tested claim is_split(old self, self, result) and result.kept.id == @id_at(slot)

  (kept, detached) = keeper_first(a, b)
  new_piece = Piece { id: @next_id, size: detached.size }
  @sides[slot] = kept
  @sides.push(detached)
  @next_id += PieceId(1)
  @count += 1
  Split { kept: @piece_at(slot), detached: new_piece }
}

// Whether enough pieces are gone to pay for a compaction. Ask this after each split and merge.
pub fn Pieces.is_sparse(self) -> Bool { @sides.size >= min(16 * @count, 2 * @node_count) + 64 }

// Forgets the pieces that are gone, which gives the rest new slots.
pub fn Pieces.compact(edit self) {
  tested claim every id: PieceId { @size_of(id) == (old self).size_of(id) }

  var ids = List<PieceId>()
  ids.reserve_exact(@count)
  for slot, side in @sides {
    if side.size > 0 { ids.push(@id_at(u32(slot))) }
  }

  @old_ids = ids
  @sides.retain(side => side.size > 0)
}

// The event tells the whole change: the absorbed piece is gone, a piece that was at least as large
// has grown by its size, and the rest are as they were.
pub spec fn is_merge(before: Pieces, after: Pieces, merge: Merge) -> Bool {
  Merge { kept, absorbed } = merge
  before.size_of(absorbed.id) == absorbed.size
    and after.size_of(absorbed.id) is none
    and before.size_of(kept.id) is some(kept_before)
    and kept_before >= absorbed.size
    and kept.size == kept_before + absorbed.size
    and after.size_of(kept.id) == kept.size
    and after.node_count == before.node_count
    and after.next_id == before.next_id
    and every other: PieceId {
      other == kept.id or other == absorbed.id or after.size_of(other) == before.size_of(other)
    }
}

// The event tells the whole change: a piece has lost at most half of its nodes, to one whose
// identifier has never been used, and the rest are as they were.
pub spec fn is_split(before: Pieces, after: Pieces, split: Split) -> Bool {
  Split { kept, detached } = split
  before.size_of(kept.id) is some(whole)
    and whole == kept.size + detached.size
    and kept.size >= detached.size
    and after.size_of(kept.id) == kept.size
    and after.size_of(detached.id) == detached.size
    and before.next_id <= detached.id < after.next_id
    and after.node_count == before.node_count
    and every other: PieceId {
      other == kept.id or other == detached.id or after.size_of(other) == before.size_of(other)
    }
}
