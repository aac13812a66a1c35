// Makes a book from printed sheets as a binder would, and reports what a reader finds in it. It
// knows nothing of how the pages were placed, or of what they should be.
import ./folding { Layer }
import ./plans { Grid, Position, Rotation, Sheet, Side, Signature, Slot }
import ./schemes { Edge, Scheme }

// One side of a leaf in the trimmed book. The slot's rotation is as the reader sees it.
pub data Face { printed_at: Position, slot: Slot }

// The sheets aren't the ones that their signature's scheme folds.
pub type ShapeError =
  | sheet_count(signature: Int, expected: Int, found: Int)
  | grid(sheet: Int, side: Side, rows: Int, columns: Int)

pub ShapeError is Shown {
  fn text(self) -> Text {
    match self {
      :sheet_count(signature, expected, found) =>
        "signature {signature} needs {expected.with_noun("sheet", "sheets")}, but has {found}"
      :grid(sheet, side, rows, columns) => {
        shape = "{rows.with_noun("row", "rows")} of {columns.with_noun("position", "positions")}"
        "sheet {sheet} {side.name} needs {shape}"
      }
    }
  }
}

// Folds, nests, gathers and trims the sheets, and returns every face from front to back.
pub fn bind(signatures: [Signature]) -> List<Face> {
  var faces = List<Face>(), first_sheet = 1
  for index, signature in signatures {
    check_shape(signature, index + 1, first_sheet)
    faces += read_signature(signature, index + 1, first_sheet)
    first_sheet += signature.sheets.size
  }

  faces
}

// This comes before any folding, so a short plan that names a vast scheme costs nothing.
fn check_shape(signature: Signature, number: Int, first_sheet: Int) {
  scheme = signature.scheme
  if signature.sheets.size != scheme.sheet_count() {
    fail ShapeError.sheet_count(number, scheme.sheet_count(), signature.sheets.size)
  }

  for index, sheet in signature.sheets {
    for side in Side.all {
      if not fits(sheet.side(side), scheme) {
        fail ShapeError.grid(first_sheet + index, side, scheme.rows, scheme.columns)
      }
    }
  }
}

fn fits(grid: Grid, scheme: Scheme) -> Bool {
  grid.size == scheme.rows and grid.all(row => row.size == scheme.columns)
}

// Trimming cuts every crease but the spine, which makes each layer a leaf. The reader sees its
// upper face, and then turns it to see the lower one.
fn read_signature(signature: Signature, number: Int, first_sheet: Int) -> List<Face> {
  scheme = signature.scheme
  var faces = List<Face>()
  for (sheet, layer) in nested(folding.fold_sheet(scheme), signature.sheets.size) {
    for is_upper in [true, false] {
      side: Side = if layer.is_front_up() == is_upper { :front } else { :back }

      // The front lay face down, so its columns ran from right to left on the table.
      column = if side is :front { scheme.columns - 1 - layer.column } else { layer.column }
      slot: Slot = match signature.sheets[sheet].side(side)[layer.row][column] {
        :blank => :blank
        :page(page, printed) => :page(page, as_read(printed, side, layer, scheme.spine(), is_upper))
      }

      printed_at = Position {
        signature: number,
        sheet: first_sheet + sheet,
        side,
        row: layer.row + 1,
        column: column + 1,
      }

      faces.push(Face { printed_at, slot })
    }
  }

  faces
}

// Opens each folded sheet at its spine, and puts the next one inside. Returns the layers from the
// top down, each with the index of its sheet.
fn nested(layers: [Layer], sheet_count: Int) -> List<(Int, Layer)> {
  middle = layers.size / 2
  var leaves = List<(Int, Layer)>()
  for sheet in 0..sheet_count {
    for layer in layers[..middle] { leaves.push((sheet, layer)) }
  }

  for sheet in reverse 0..sheet_count {
    for layer in layers[middle..] { leaves.push((sheet, layer)) }
  }

  leaves
}

// Follows the head of a printed page through all that happens to the paper, as seen from above.
fn as_read(printed: Rotation, side: Side, layer: Layer, spine: Edge, is_upper: Bool) -> Rotation {
  var head = printed
  if side is :front { head = flipped_sideways(head) }  // The sheet is laid front down.
  if layer.is_flipped_sideways { head = flipped_sideways(head) }
  if layer.is_flipped_endways { head = flipped_endways(head) }
  head = Rotation.all[(Int(head) + quarter_turns_to_left(spine)) % 4]
  if is_upper { head } else { flipped_sideways(head) }  // The reader turns the leaf.
}

table flipped_sideways(head: Rotation) -> Rotation {
  :head_left  => :head_right
  :head_right => :head_left
  else        => head
}

table flipped_endways(head: Rotation) -> Rotation {
  :upright     => :upside_down
  :upside_down => :upright
  else         => head
}

// The binder slides the bundle around, clockwise, until its spine is on the left.
table quarter_turns_to_left(spine: Edge) -> Int {
  :left   => 0
  :bottom => 1
  :right  => 2
  :top    => 3
}
