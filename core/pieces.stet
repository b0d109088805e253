// The register of pieces: their identifiers and sizes, and who keeps an identifier in a split or a
// merge. It knows nothing of edges. It's only told that a node came or left, that a piece came
// apart or two were joined, that two trade identifiers, or to take back the newest identifiers.

part terms/pieces

import ./limits { NodeCount, Unflagged, max_nodes }

// Names a piece. Identifiers count up from 0, and one that has been retired is never used again.
pub type PieceId = distinct Int

pub data Piece { id: PieceId, size: Size }

// Two pieces became one. `kept` is the joined piece, and `absorbed` is the one that's gone.
pub data Merge { kept: Piece, absorbed: Piece }

// One piece became two. `kept` is what's left of it, and `detached` is the new piece.
pub data Split { kept: Piece, detached: Piece }

// A set of connected nodes, given by any one of them and by how many there are.
pub data Side { member: u32, size: u32 }

// Where a piece is in the register, until that's next compacted.
pub type Slot = Unflagged

// The pieces are in the order of their identifiers, so a new one goes at the end, and there's no
// hash table to keep up.
pub type Pieces {
  // Indexed by Slot. A piece that's gone has a size of 0.
  pub readonly sides: List<Side>,
  // The identifiers of the pieces that the last compaction kept. The rest count up to `ids_used`.
  old_ids: List<PieceId> = [],
  pub readonly count: Size,
  pub readonly node_count: NodeCount,
  // The numbers below this have been given to nodes, and no others.
  pub readonly numbers_used: NodeCount,
  pub readonly ids_used: Size,
}
  claim @sides.sum(side => Int(side.size)) == @node_count and @node_count <= @numbers_used
  claim @sides.count(side => side.size > 0) == @count
  claim every side in @sides { side.member < @numbers_used }
  claim @old_ids.size <= @sides.size <= @ids_used
  claim @sides.size <= max_slots(@numbers_used)
  claim every i in 0..@old_ids.size, j in 0..i { @old_ids[j] < @old_ids[i] }
  claim every id in @old_ids { 0 <= Int(id) < @ids_used - (@sides.size - @old_ids.size) }

// A register that has this many slots has to be compacted before it gets another.
fn max_slots(numbers_used: NodeCount) -> Int { 2 * numbers_used + 64 }

// Starts with node i alone in piece i, which is in slot i.
pub fn Pieces.new(node_count: NodeCount) -> Pieces {
  claim result.node_count == node_count and result.count == node_count and result.has_room()
  claim result.numbers_used == node_count
  claim every id: PieceId {
    result.size_of(id) == if 0 <= Int(id) < node_count { some(1) } else { none }
  }

  sides = List.filled_by(node_count, node => Side { member: u32(node), size: 1 })
  Pieces { sides, count: node_count, node_count, numbers_used: node_count, ids_used: node_count }
}

// The slot that the next new piece will have.
pub fn Pieces.next_slot(self) -> Slot { u32(@sides.size) }

fn Pieces.is_in_use(self, slot: Slot) -> Bool { slot < @sides.size and @sides[slot].size > 0 }

// A slot comes from a tree's label, and a side's size from its tour, neither of which is proved.
inline fn Pieces.check(self, slot: Slot) {
  if not @is_in_use(slot) { panic("each tree is labeled with a current piece") }
}

// The size of what's left of a piece without one side.
pub inline fn Pieces.size_apart_from(self, side_size: u32, slot: Slot) -> u32 {
  @check(slot)
  if not 0 < side_size < @sides[slot].size { sides_are_miscounted() }
  @sides[slot].size - side_size
}

fn sides_are_miscounted() -> never { panic("a cut has two sides, whose sizes sum to the piece's") }

pub fn Pieces.piece_at(self, slot: Slot) -> Piece {
  claim @is_in_use(slot) and result.id == @id_at(slot) and result.size == @sides[slot].size
  claim @size_of(result.id) == result.size

  @check(slot)
  Piece { id: @id_at(slot), size: @sides[slot].size }
}

pub fn Pieces.id_at(self, slot: Size) -> PieceId {
  if slot < @old_ids.size { @old_ids[slot] } else { PieceId(@ids_used - @sides.size + slot) }
}

pub fn Pieces.side_of(self, id: PieceId) -> Side? {
  side = @sides[try @slot_of(id)]
  if side.size > 0 { side } else { none }
}

pub fn Pieces.slot_of(self, id: PieceId) -> Size? {
  claim if result is some(slot) { slot < @sides.size and @id_at(slot) == id }
  claim every slot in 0..@sides.size { @id_at(slot) != id or result == slot }

  if Int(id) >= @ids_used { return none }
  if Int(id) >= @ids_used - (@sides.size - @old_ids.size) {
    return @sides.size - (@ids_used - Int(id))
  }

  slot = @old_ids.partition_point(old_id => old_id < id)
  if @old_ids.get(slot) == id { slot } else { none }
}

pub fn Pieces.size_of(self, id: PieceId) -> Size? {
  claim if result is some(size) { size >= 1 and 0 <= Int(id) < @ids_used }

  (try @side_of(id)).size
}

pub fn Pieces.list(self) -> List<Piece> {
  claim result.sum(piece => piece.size) == @node_count and result.size == @count
  claim every piece in result { @size_of(piece.id) == piece.size }
  claim every id: PieceId { @size_of(id) is none or result.any(piece => piece.id == id) }
  claim every i in 0..result.size, j in 0..i { result[j].id < result[i].id }

  var pieces = List<Piece>()
  for slot, side in @sides {
    invariant pieces.sum(piece => piece.size) == @sides[..slot].sum(done => Int(done.size))
    invariant pieces.size == @sides[..slot].count(done => done.size > 0)
    invariant every piece in pieces { @size_of(piece.id) == piece.size and piece.id < @id_at(slot) }
    invariant every i in 0..slot {
      @sides[i].size == 0 or pieces.any(piece => piece.id == @id_at(i))
    }

    if side.size > 0 { pieces.push(@piece_at(u32(slot))) }
  }

  pieces
}

// Registers the next node, whose number is `numbers_used`, as a piece of its own.
pub fn Pieces.add_node(edit self) -> Slot {
  proved require @numbers_used < max_nodes
  claim is_new_node(old self, self) and @has_room()

  slot = @next_slot()
  @sides.push(Side { member: u32(@numbers_used), size: 1 })
  @ids_used += 1
  @count += 1
  @node_count += 1
  @numbers_used += 1
  slot
}

// Puts first the piece that would keep its identifier in a merge, which is the larger, or the older
// if they're the same size.
pub fn Pieces.merge_keeper_first(self, a: Slot, b: Slot) -> (Slot, Slot) {
  @check(a)
  @check(b)
  (size_a, size_b) = (@sides[a].size, @sides[b].size)
  if size_a > size_b or (size_a == size_b and a < b) { (a, b) } else { (b, a) }
}

// Puts first the side that would keep the identifier in a split, which is the larger, or the one
// whose member has the lower number if they're the same size.
pub fn split_keeper_first(a: Side, b: Side) -> (Side, Side) {
  if a.size > b.size or (a.size == b.size and a.member < b.member) { (a, b) } else { (b, a) }
}

// Joins two pieces.
pub fn Pieces.merge(edit self, a: Slot, b: Slot) -> Merge {
  claim is_merge(old self, self, result) and @sides.size == old @sides.size
  claim (result.kept.id, result.absorbed.id) == (@id_at(a), @id_at(b))
    or (result.kept.id, result.absorbed.id) == (@id_at(b), @id_at(a))

  if a == b { panic("a new link joins two trees") }
  (kept, gone) = @merge_keeper_first(a, b)
  absorbed = @piece_at(gone)
  @sides[kept].size += replace(edit @sides[gone].size, 0)
  @count -= 1
  Merge { kept: @piece_at(kept), absorbed }
}

// Divides a piece. The side that doesn't keep its identifier gets the next slot.
pub fn Pieces.split(edit self, slot: Slot, a: Side, b: Side) -> Split {
  proved require @has_room() and a.member < @numbers_used and b.member < @numbers_used
  claim is_split(old self, self, result) and result.kept.id == (old self).id_at(slot)
  claim @side_of(result.kept.id) == split_keeper_first(a, b).0
  claim @side_of(result.detached.id) == split_keeper_first(a, b).1

  if b.size != @size_apart_from(a.size, slot) { sides_are_miscounted() }
  (kept, detached) = split_keeper_first(a, b)
  new_piece = Piece { id: PieceId(@ids_used), size: detached.size }
  @sides[slot] = kept
  @sides.push(detached)
  @ids_used += 1
  @count += 1
  Split { kept: @piece_at(slot), detached: new_piece }
}

// Has two pieces trade their slots, and so their identifiers.
pub fn Pieces.trade(edit self, a: Slot, b: Slot) {
  claim is_trade(old self, self, @id_at(a), @id_at(b)) and @sides.size == old @sides.size
  claim @is_in_use(a) and @is_in_use(b)

  @check(a)
  @check(b)
  @sides.swap(a, b)
}

// Retires the piece of a node that's alone in it, and is leaving.
pub fn Pieces.remove_node(edit self, slot: Slot) {
  claim is_departure(old self, self, (old self).id_at(slot)) and @sides.size == old @sides.size

  if @piece_at(slot).size != 1 { panic("a node that has no edges is alone in its piece") }
  @sides[slot].size = 0
  @count -= 1
  @node_count -= 1
}

// Takes back the identifiers from one up. Their pieces have to be gone, and no caller may have seen
// them.
pub fn Pieces.take_back_ids(edit self, first: Size) {
  claim has_same_pieces(old self, self) and @ids_used == first and @sides.size <= old @sides.size

  while @ids_used != first {
    decreases @ids_used

    // A compaction may have dropped its slot already.
    last = @sides.size - 1
    has_slot = last >= 0 and Int(@id_at(last)) == @ids_used - 1
    if @ids_used < first or (has_slot and @sides[last].size > 0) {
      panic("the identifiers that are left over were given out, and have no pieces")
    }

    if has_slot {
      @sides.truncate(last)
      @old_ids.truncate(last)
    } else {
      proof pigeonhole_in_range(@old_ids, id => Int(id), 0, @ids_used - 1)
    }

    @ids_used -= 1
  }
}

// Compacts the register if enough pieces are gone to pay for that, and returns whether it did. Call
// this after each split, merge and outage.
pub inline fn Pieces.compact_if_sparse(edit self) -> Bool {
  is_sparse = @sides.size >= min(16 * @count + 64, max_slots(@numbers_used))
  if is_sparse { @compact() }
  is_sparse
}

// Forgets the pieces that are gone, which gives the rest new slots.
fn Pieces.compact(edit self) {
  claim every id: PieceId { @side_of(id) == (old self).side_of(id) }
  claim every id: PieceId { @size_of(id) == (old self).size_of(id) }
  claim @sides.size == @count and @has_room()

  // The slot that each kept piece had.
  spec var origins = List<Int>()

  var ids = List<PieceId>()
  ids.reserve_exact(@count)
  for slot, side in @sides {
    spec kept = @sides[..slot].filter(done => done.size > 0)

    invariant ids.size == kept.size and origins.size == kept.size
    invariant every i, origin in origins {
      0 <= origin < slot and ids[i] == @id_at(origin) and kept[i] == @sides[origin]
    }

    invariant every i in 0..origins.size, j in 0..i { origins[j] < origins[i] }
    invariant every i in 0..slot { @sides[i].size == 0 or origins.has(i) }

    if side.size > 0 {
      ids.push(@id_at(slot))
      spec origins = origins + [slot]
    }
  }

  @old_ids = ids
  @sides.retain(side => side.size > 0)
  prove every i, origin in origins {
    @sides[i] == (old @sides)[origin] and @old_ids[i] == (old self).id_at(origin)
  }

  prove every i in 0..@old_ids.size, j in 0..i { @old_ids[j] < @old_ids[i] }
  prove every id: PieceId { @side_of(id) == (old self).side_of(id) } by {
    if @slot_of(id) is some(slot) { prove (old self).slot_of(id) == origins[slot] }
    if (old self).slot_of(id) is some(origin) and origins.find(origin) is some(slot) {
      prove @id_at(slot) == id
    }
  }
}
