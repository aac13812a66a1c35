// Terms for the proof that binding reads each slot once.
part of bindery

// How many of the leaves are that piece of that sheet.
spec fn in_leaves(sheet: Int, piece: Piece, leaves: [(Int, Layer)]) -> Int {
  leaves.count(
    leaf => leaf.0 == sheet and leaf.1.row == piece.row and leaf.1.column == piece.column
  )
}

// The piece of paper that a position is printed on.
spec fn piece_under(at: Position, scheme: Scheme) -> Piece {
  column = if at.side is :front { scheme.columns - at.column } else { at.column - 1 }
  Piece { row: at.row - 1, column }
}

proof fn each_leaf_is_one_piece(leaves: [(Int, Layer)], sheets: Int, rows: Int, columns: Int) {
  require every sheet: Int {
    every piece: Piece {
      in_leaves(sheet, piece, leaves) == Int(0 <= sheet < sheets and piece.is_on(rows, columns))
    }
  }

  claim leaves.all_distinct(leaf => (leaf.0, leaf.1.row, leaf.1.column))
  claim every (sheet, layer) in leaves {
    0 <= sheet < sheets and 0 <= layer.row < rows and 0 <= layer.column < columns
  }

  prove every (sheet, layer) in leaves {
    in_leaves(sheet, Piece { row: layer.row, column: layer.column }, leaves) == 1
  }
}
