// Folds one sheet, a fold at a time, and follows how its layers flip and stack.
import ./schemes { Fold, Scheme }

// One page-sized piece of the sheet.
pub data Layer {
  // Where it lay on the table before any fold, counting from 0 at the top left.
  row: Int,
  column: Int,

  // Whether it has since been turned over an odd number of times, each way.
  is_flipped_sideways: Bool = false,
  is_flipped_endways: Bool = false,
}

// The sheet starts with its front facing down.
pub fn Layer.is_front_up(self) -> Bool { @is_flipped_sideways != @is_flipped_endways }

// The layers on one spot of the table, from the top down.
type Pile = List<Layer>

// Returns the layers of the folded sheet, from the top down.
pub fn fold_sheet(scheme: Scheme) -> List<Layer> {
  var piles = List.filled_by(scheme.rows, row => {
    List.filled_by(scheme.columns, column => List.filled(1, Layer { row, column }))
  })

  for fold in scheme.folds {
    piles = if fold.edge.is_vertical() {
      piles.map(row => fold_strip(row, fold))
    } else {
      transposed(transposed(piles).map(column => fold_strip(column, fold)))
    }
  }

  [[bundle]] = piles else panic("a scheme's folds leave a single pile")
  bundle
}

// Folds one row or column of piles, which runs across the crease from the left or from the top.
fn fold_strip(strip: [Pile], fold: Fold) -> List<Pile> {
  match fold.edge {
    :left | :top => fold_start(strip, fold)
    :right | :bottom => fold_start(strip.reversed(), fold).reversed()
  }
}

// Folds the start of a strip onto the rest. The piles nearest the crease meet each other.
fn fold_start(strip: [Pile], fold: Fold) -> List<Pile> {
  width: Int = fold.width else (strip.size / 2)
  List.filled_by(strip.size - width, distance => {
    staying = strip[width + distance]
    if distance >= width { return staying }
    flap = turned_over(strip[width - 1 - distance], fold)
    match fold.direction {
      :over => flap + staying
      :under => staying + flap
    }
  })
}

fn turned_over(pile: [Layer], fold: Fold) -> Pile {
  var layers = pile.reversed()
  for edit layer in layers {
    if fold.edge.is_vertical() {
      layer.is_flipped_sideways = not layer.is_flipped_sideways
    } else {
      layer.is_flipped_endways = not layer.is_flipped_endways
    }
  }

  layers
}

fn transposed(piles: [List<Pile>]) -> List<List<Pile>> {
  List.filled_by(piles[0].size, column => piles.map(row => row[column]))
}
