// Terms for the proof that binding reads each slot once.
part of bindery

// How many of the leaves are that piece of that sheet.
spec fn in_leaves(sheet: Int, piece: Piece, leaves: [(Int, Layer)]) -> Int {
  leaves.count(
    leaf => leaf.0 == sheet and leaf.1.row == piece.row and leaf.1.column == piece.column
  )
}

// The piece of paper that a position is printed on.
spec fn piece_under(at: Position, scheme: Scheme) -> Piece {
  column = if at.side is :front { scheme.columns - at.column } else { at.column - 1 }
  Piece { row: at.row - 1, column }
}
