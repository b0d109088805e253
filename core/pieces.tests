fn piece(id: Int, size: Size) -> Piece { Piece { id: PieceId(id), size } }

test "in a merge the larger piece keeps its identifier, and in a tie the older one does" {
  var pieces = Pieces.new(3)
  (a, b) = each((1, 2), (2, 1))
  expect pieces.merge(u32(a), u32(b)) == Merge { kept: piece(1, 2), absorbed: piece(2, 1) }

  (c, d) = each((0, 1), (1, 0))
  expect pieces.merge(u32(c), u32(d)) == Merge { kept: piece(1, 3), absorbed: piece(0, 1) }
  expect pieces.size_of(PieceId(1)) == 3 and pieces.size_of(PieceId(0)) is none
}

test "in a split the larger side keeps the identifier, and in a tie the lower member does" {
  var pieces = Pieces.new(3)
  _ = pieces.merge(0, 1)
  _ = pieces.merge(0, 2)

  split = pieces.split(0, Side { member: 0, size: 1 }, Side { member: 2, size: 2 })
  expect split == Split { kept: piece(0, 2), detached: piece(3, 1) }
  expect pieces.sides[0].member == 2

  (a, b) = each((1, 2), (2, 1))
  tie = pieces.split(0, Side { member: u32(a), size: 1 }, Side { member: u32(b), size: 1 })
  expect tie == Split { kept: piece(0, 1), detached: piece(4, 1) }
  expect pieces.sides[0].member == 1
}

test "a compaction changes the pieces' slots, but not their identifiers" {
  var pieces = Pieces.new(5)
  _ = pieces.merge(0, 1)
  _ = pieces.merge(3, 4)
  pieces.compact()
  expect pieces.add_node() == 3
  expect pieces.list() == [piece(0, 2), piece(2, 1), piece(3, 2), piece(5, 1)]
  expect pieces.list().all(listed => pieces.size_of(listed.id) == listed.size)
  expect pieces.size_of(PieceId(each(Int.min_value(), -1, 1, 4, 6, Int.max_value()))) is none
}

test "an identifier that's taken back goes to the next new piece, even after a compaction" {
  var pieces = Pieces.new(3)
  _ = pieces.merge(1, 2)
  _ = pieces.split(1, Side { member: 1, size: 1 }, Side { member: 2, size: 1 })
  if each(false, true) { pieces.compact() }

  // Node 1 leaves, and node 2 gets its identifier.
  newest = pieces.next_slot() - 1
  pieces.trade(1, newest)
  pieces.remove_node(newest)
  pieces.take_back_ids(3)
  expect pieces.side_of(PieceId(1))?.member == 2 and pieces.size_of(PieceId(3)) is none
  expect pieces.node_count == 2 and pieces.numbers_used == 3 and pieces.count == 2

  _ = pieces.add_node()
  expect pieces.list() == [piece(0, 1), piece(1, 1), piece(3, 1)]
}

test "an identifier can be taken back after a compaction has dropped its slot" {
  var pieces = Pieces.new(3)
  _ = pieces.merge(1, 2)
  _ = pieces.split(1, Side { member: 1, size: 1 }, Side { member: 2, size: 1 })
  _ = pieces.merge(1, 3)
  pieces.compact()
  pieces.take_back_ids(3)

  _ = pieces.add_node()
  expect pieces.list() == [piece(0, 1), piece(1, 2), piece(3, 1)]
}
