// Folds one sheet, a fold at a time, and follows how its layers flip and stack.
part proofs/folding

import ./counts { Count }
import ./plans { has_shape }
import ./schemes { Fold, Scheme, span_before }

// One page-sized piece of the sheet.
pub data Layer {
  // Where it lay on the table before any fold, counting from 0 at the top left.
  row: Int,
  column: Int,

  // Whether it has since been turned over an odd number of times, each way.
  is_flipped_sideways: Bool = false,
  is_flipped_endways: Bool = false,
}

// The sheet starts with its front facing down.
pub fn Layer.is_front_up(self) -> Bool { @is_flipped_sideways != @is_flipped_endways }

// The layers on one spot of the table, from the top down.
type Pile = List<Layer>

// A piece of the flat sheet, counted as a layer's row and column are.
pub spec data Piece { row: Int, column: Int }

pub spec fn Piece.is_on(self, rows: Int, columns: Int) -> Bool {
  0 <= @row < rows and 0 <= @column < columns
}

// How many of these layers are that piece.
pub spec fn Piece.in_pile(self, pile: [Layer]) -> Int {
  pile.count(layer => layer.row == @row and layer.column == @column)
}

spec fn Piece.in_strip(self, strip: [Pile]) -> Int { strip.sum(pile => @in_pile(pile)) }

spec fn Piece.on_table(self, piles: [List<Pile>]) -> Int { piles.sum(strip => @in_strip(strip)) }

// Returns the layers of the folded sheet, from the top down.
pub fn fold_sheet(scheme: Scheme) -> List<Layer> {
  // Folding neither loses a piece of the sheet, nor repeats or invents one.
  claim every piece: Piece {
    piece.in_pile(result) == Int(piece.is_on(scheme.rows, scheme.columns))
  }

  claim result.size == scheme.rows * scheme.columns

  var piles = flat(scheme.rows, scheme.columns)
  for index, fold in scheme.folds {
    invariant has_shape(
      piles,
      span_before(scheme.folds, index, false),
      span_before(scheme.folds, index, true),
    )
    invariant every piece: Piece {
      piece.on_table(piles) == Int(piece.is_on(scheme.rows, scheme.columns))
    }

    piles = if fold.edge.is_vertical() {
      fold_strips(piles, fold)
    } else {
      transposed(fold_strips(transposed(piles), fold))
    }
  }

  [[bundle]] = piles else panic("a scheme's folds leave a single pile")
  proof count_by_rows(bundle, scheme.rows, scheme.columns, scheme.rows)
  bundle
}

fn flat(rows: Count, columns: Count) -> List<List<Pile>> {
  claim has_shape(result, rows, columns)
  claim every piece: Piece { piece.on_table(result) == Int(piece.is_on(rows, columns)) }

  piles = List.filled_by(rows, row => {
    List.filled_by(columns, column => List.filled(1, Layer { row, column }))
  })

  prove every piece: Piece { piece.on_table(piles) == Int(piece.is_on(rows, columns)) } by {
    flat_has_each_piece(piles, columns, piece, rows)
  }

  piles
}

fn fold_strips(strips: [List<Pile>], fold: Fold) -> List<List<Pile>> {
  proved require strips.size > 0 and has_shape(strips, strips.size, strips[0].size)
  proved require 2 * flap_width(fold, strips[0].size) <= strips[0].size
  claim has_shape(result, strips.size, strips[0].size - flap_width(fold, strips[0].size))
  claim every piece: Piece { piece.on_table(result) == piece.on_table(strips) }

  strips.map(strip => fold_strip(strip, fold))
}

// Folds one row or column of piles, which runs across the crease from the left or from the top.
fn fold_strip(strip: [Pile], fold: Fold) -> List<Pile> {
  proved require 2 * flap_width(fold, strip.size) <= strip.size
  claim result.size == strip.size - flap_width(fold, strip.size)
  claim every piece: Piece { piece.in_strip(result) == piece.in_strip(strip) }

  match fold.edge {
    :left | :top => fold_start(strip, fold)
    :right | :bottom => fold_start(strip.reversed(), fold).reversed()
  }
}

// Folds the start of a strip onto the rest. The piles nearest the crease meet each other.
fn fold_start(strip: [Pile], fold: Fold) -> List<Pile> {
  proved require 2 * flap_width(fold, strip.size) <= strip.size
  claim result.size == strip.size - flap_width(fold, strip.size)
  claim every piece: Piece { piece.in_strip(result) == piece.in_strip(strip) }

  width: Int = fold.width else (strip.size / 2)
  folded = List.filled_by(strip.size - width, distance => {
    staying = strip[width + distance]
    if distance >= width { return staying }
    flap = turned_over(strip[width - 1 - distance], fold)
    match fold.direction {
      :over => flap + staying
      :under => staying + flap
    }
  })

  prove every piece: Piece { piece.in_strip(folded) == piece.in_strip(strip) } by {
    folded_near_crease(strip, folded, width, piece, folded.size)
  }

  folded
}

fn turned_over(pile: [Layer], fold: Fold) -> Pile {
  claim every piece: Piece { piece.in_pile(result) == piece.in_pile(pile) }

  var layers = pile.reversed()
  for edit layer in layers {
    if fold.edge.is_vertical() {
      layer.is_flipped_sideways = not layer.is_flipped_sideways
    } else {
      layer.is_flipped_endways = not layer.is_flipped_endways
    }
  }

  layers
}

fn transposed(piles: [List<Pile>]) -> List<List<Pile>> {
  proved require piles.size > 0 and has_shape(piles, piles.size, piles[0].size)
  claim has_shape(result, piles[0].size, piles.size)
  claim every piece: Piece { piece.on_table(result) == piece.on_table(piles) }

  columns = List.filled_by(piles[0].size, column => piles.map(row => row[column]))
  prove every piece: Piece { piece.on_table(columns) == piece.on_table(piles) } by {
    same_by_columns(piles, columns, piece, columns.size)
  }

  columns
}
