// The terms of the claims about how the register changes.

part of pieces

pub spec fn Pieces.has_room(self) -> Bool { @sides.size < max_slots(@numbers_used) }

// There's one more node, in a piece whose identifier has never been used, and the rest are as they
// were.
pub spec fn is_new_node(before: Pieces, after: Pieces) -> Bool {
  after.node_count == before.node_count + 1
    and after.numbers_used == before.numbers_used + 1
    and after.count == before.count + 1
    and after.ids_used == before.ids_used + 1
    and after.size_of(PieceId(before.ids_used)) == 1
    and every other: PieceId {
      other == PieceId(before.ids_used) or after.size_of(other) == before.size_of(other)
    }
}

// The event tells the whole change: the absorbed piece is gone, a piece that was larger, or as
// large and older, has grown by its size, and the rest are as they were.
pub spec fn is_merge(before: Pieces, after: Pieces, merge: Merge) -> Bool {
  Merge { kept, absorbed } = merge
  before.size_of(absorbed.id) == absorbed.size
    and after.size_of(absorbed.id) is none
    and before.size_of(kept.id) is some(kept_before)
    and (kept_before > absorbed.size or (kept_before == absorbed.size and kept.id < absorbed.id))
    and kept.size == kept_before + absorbed.size
    and after.size_of(kept.id) == kept.size
    and after.node_count == before.node_count
    and after.numbers_used == before.numbers_used
    and after.count == before.count - 1
    and after.ids_used == before.ids_used
    and every other: PieceId {
      other == kept.id or other == absorbed.id or after.size_of(other) == before.size_of(other)
    }
}

// The event tells the whole change: a piece has lost at most half of its nodes, to one whose
// identifier has never been used, and the rest are as they were.
pub spec fn is_split(before: Pieces, after: Pieces, split: Split) -> Bool {
  Split { kept, detached } = split
  before.size_of(kept.id) is some(whole)
    and whole == kept.size + detached.size
    and kept.size >= detached.size
    and after.size_of(kept.id) == kept.size
    and after.size_of(detached.id) == detached.size
    and detached.id == PieceId(before.ids_used)
    and after.ids_used == before.ids_used + 1
    and after.count == before.count + 1
    and after.node_count == before.node_count
    and after.numbers_used == before.numbers_used
    and every other: PieceId {
      other == kept.id or other == detached.id or after.size_of(other) == before.size_of(other)
    }
}

// Two pieces have each other's identifiers, and the rest are as they were.
pub spec fn is_trade(before: Pieces, after: Pieces, a: PieceId, b: PieceId) -> Bool {
  before.size_of(a) is not none
    and before.size_of(b) is not none
    and has_same_totals(before, after)
    and after.ids_used == before.ids_used
    and every id: PieceId {
      after.size_of(id) == before.size_of(if id == a { b } else if id == b { a } else { id })
    }
}

// A piece of one node is gone, and the rest are as they were.
pub spec fn is_departure(before: Pieces, after: Pieces, id: PieceId) -> Bool {
  before.size_of(id) == 1
    and after.size_of(id) is none
    and after.node_count == before.node_count - 1
    and after.numbers_used == before.numbers_used
    and after.count == before.count - 1
    and after.ids_used == before.ids_used
    and every other: PieceId { other == id or after.size_of(other) == before.size_of(other) }
}

pub spec fn has_same_pieces(before: Pieces, after: Pieces) -> Bool {
  has_same_totals(before, after) and every id: PieceId { after.size_of(id) == before.size_of(id) }
}

spec fn has_same_totals(before: Pieces, after: Pieces) -> Bool {
  after.node_count == before.node_count
    and after.numbers_used == before.numbers_used
    and after.count == before.count
}
