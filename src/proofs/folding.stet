// Why folding keeps every piece of the sheet.
part of folding

spec fn flap_width(fold: Fold, span: Int) -> Int { fold.width else (span / 2) }

proof fn flat_has_each_piece(piles: [List<Pile>], columns: Int, piece: Piece, rows: Int) {
  require 0 <= rows <= piles.size, has_shape(piles, piles.size, columns)
  require every row, strip in piles { is_flat_row(strip, row) }
  claim piece.on_table(piles[..rows]) == Int(piece.is_on(rows, columns))

  if rows > 0 {
    flat_has_each_piece(piles, columns, piece, rows - 1)
    flat_row_has_each_piece(piles[rows - 1], rows - 1, piece, columns)
  }
}

spec fn is_flat_row(strip: [Pile], row: Int) -> Bool {
  every column, pile in strip {
    pile.size == 1 and pile[0].row == row and pile[0].column == column
  }
}

proof fn flat_row_has_each_piece(strip: [Pile], row: Int, piece: Piece, columns: Int) {
  require 0 <= columns <= strip.size, is_flat_row(strip, row)
  claim piece.in_strip(strip[..columns]) == Int(piece.row == row and 0 <= piece.column < columns)

  if columns > 0 { flat_row_has_each_piece(strip, row, piece, columns - 1) }
}

// The piles within some distance of the crease hold what lay that close to it, on either side.
proof fn folded_near_crease(strip: [Pile], folded: [Pile], width: Int, piece: Piece, reach: Int) {
  require 0 <= width <= folded.size, folded.size == strip.size - width, 0 <= reach <= folded.size
  require every distance, pile in folded {
    flap = if distance < width { piece.in_pile(strip[width - 1 - distance]) } else { 0 }
    piece.in_pile(pile) == piece.in_pile(strip[width + distance]) + flap
  }

  claim piece.in_strip(folded[..reach])
    == piece.in_strip(strip[max(width - reach, 0)..width + reach])

  if reach > 0 { folded_near_crease(strip, folded, width, piece, reach - 1) }
}

proof fn same_by_columns(rows: [List<Pile>], columns: [List<Pile>], piece: Piece, end: Int) {
  require 0 <= end <= columns.size
  require has_shape(rows, rows.size, columns.size), has_shape(columns, columns.size, rows.size)
  require every column in 0..columns.size {
    every row in 0..rows.size { identical(columns[column][row], rows[row][column]) }
  }

  claim piece.on_table(columns[..end]) == rows.sum(row => piece.in_strip(row.first_items(end)))

  if end > 0 { same_by_columns(rows, columns, piece, end - 1) }
}

// A pile that has each piece once has as many layers as there are pieces.
proof fn count_by_rows(pile: [Layer], rows: Int, columns: Int, end: Int) {
  require 0 <= end <= rows, columns >= 0
  require every piece: Piece { piece.in_pile(pile) == Int(piece.is_on(rows, columns)) }
  claim every layer in pile { 0 <= layer.row < rows and 0 <= layer.column < columns }
  claim pile.count(layer => layer.row < end) == end * columns

  prove every layer in pile { 0 <= layer.row < rows and 0 <= layer.column < columns } by {
    prove Piece { row: layer.row, column: layer.column }.in_pile(pile) > 0
  }

  if end > 0 {
    count_by_rows(pile, rows, columns, end - 1)
    count_in_row(pile, rows, columns, end - 1, columns)
  }
}

proof fn count_in_row(pile: [Layer], rows: Int, columns: Int, row: Int, end: Int) {
  require 0 <= row < rows, 0 <= end <= columns
  require every piece: Piece { piece.in_pile(pile) == Int(piece.is_on(rows, columns)) }
  claim pile.count(layer => layer.row == row and 0 <= layer.column < end) == end

  if end > 0 {
    count_in_row(pile, rows, columns, row, end - 1)
    prove Piece { row, column: end - 1 }.in_pile(pile) == 1
  }
}
