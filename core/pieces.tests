fn lone_nodes(count: Size) -> Pieces {
  var pieces = Pieces {}
  for _ in 0..count { _ = pieces.add_node() }
  pieces
}

fn piece(id: Int, size: Size) -> Piece { Piece { id: PieceId(id), size } }

test "in a merge the larger piece keeps its identifier, and in a tie the older one does" {
  var pieces = lone_nodes(3)
  (a, b) = each((PieceId(1), PieceId(2)), (PieceId(2), PieceId(1)))
  expect pieces.merge(a, b) == Merge { kept: piece(1, 2), absorbed: piece(2, 1) }

  (c, d) = each((PieceId(0), PieceId(1)), (PieceId(1), PieceId(0)))
  expect pieces.merge(c, d) == Merge { kept: piece(1, 3), absorbed: piece(0, 1) }
  expect pieces.size_of(PieceId(1)) == 3 and pieces.size_of(PieceId(0)) is none
}

test "in a split the larger side keeps the identifier, and in a tie the lower member does" {
  var pieces = lone_nodes(3)
  _ = pieces.merge(PieceId(0), PieceId(1))
  whole = pieces.merge(PieceId(0), PieceId(2)).kept.id

  split = pieces.split(whole, Side { member: 0, size: 1 }, Side { member: 2, size: 2 })
  expect split == Split { kept: piece(0, 2), detached: piece(3, 1) }
  expect pieces.sides[whole].member == 2

  (a, b) = each((1, 2), (2, 1))
  tie = pieces.split(whole, Side { member: a, size: 1 }, Side { member: b, size: 1 })
  expect tie == Split { kept: piece(0, 1), detached: piece(4, 1) }
  expect pieces.sides[whole].member == 1
}
