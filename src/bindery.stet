// Makes a book from printed sheets as a binder would, and reports what a reader finds in it. It
// knows nothing of how the pages were placed, or of what they should be.
part proofs/bindery

import ./folding { Layer, Piece }
import ./plans { Grid, Position, Rotation, Sheet, Side, Signature, Slot, sheets_in, slot_at }
import ./schemes { Edge, Scheme }

// One side of a leaf in the trimmed book. The slot's rotation is as the reader sees it.
pub data Face { printed_at: Position, slot: Slot }

// Every position on the flat sheets is read once, and each face shows what's printed where it says.
pub spec fn reads_each_slot_once(signatures: [Signature], faces: [Face]) -> Bool {
  (every at: Position {
    times_read(at, faces) == Int(slot_at(signatures, at) is not none)
  }) and every face in faces { face.shows(slot_at(signatures, face.printed_at)) }
}

pub spec fn times_read(at: Position, faces: [Face]) -> Int {
  faces.count(face => face.printed_at == at)
}

// Folding may turn a page, but it's still the same page.
pub spec fn Face.shows(self, printed: Slot?) -> Bool {
  match @slot {
    :blank => printed is some(:blank)
    :page(number, _) => printed is some(:page(same, _)) and same == number
  }
}

// The sheets aren't the ones that their signature's scheme folds.
pub type ShapeError =
  | sheet_count(signature: Int, expected: Int, found: Int)
  | grid(sheet: Int, side: Side, rows: Int, columns: Int)

pub ShapeError is Shown {
  fn text(self) -> Text {
    match self {
      :sheet_count(signature, expected, found) =>
        "signature {signature} needs {expected.with_noun("sheet", "sheets")}, but has {found}"
      :grid(sheet, side, rows, columns) => {
        shape = "{rows.with_noun("row", "rows")} of {columns.with_noun("position", "positions")}"
        "sheet {sheet} {side.name} needs {shape}"
      }
    }
  }
}

// Folds, nests, gathers and trims the sheets, and returns every face from front to back.
pub fn bind(signatures: [Signature]) -> List<Face> {
  claim never panics
  claim succeeds == every signature in signatures { signature.has_right_shape() }
  claim if succeeds { reads_each_slot_once(signatures, result) }
  claim if succeeds {
    result.size == signatures.sum(signature => signature.scheme.size)
  }

  var faces = List<Face>(), first_sheet = 1
  for index, signature in signatures {
    // Every sheet so far has added faces, so the sheets' numbers can't overflow.
    invariant 1 <= first_sheet <= faces.size + 1
    invariant first_sheet == sheets_in(signatures[..index]) + 1

    // A signature of the wrong shape would have ended the loop.
    invariant every each in signatures[..index] { each.has_right_shape() }

    // The positions of the signatures so far have been read once each, and no others have.
    invariant every at: Position {
      times_read(at, faces) == Int(at.signature <= index and slot_at(signatures, at) is not none)
    }

    check_shape(signature, index + 1, first_sheet)
    faces += read_signature(signature, index + 1, first_sheet)
    first_sheet += signature.sheets.size
  }

  faces
}

// This comes before any folding, so a short plan that names a vast scheme costs nothing.
fn check_shape(signature: Signature, number: Int, first_sheet: Size) {
  claim succeeds == signature.has_right_shape()

  scheme = signature.scheme
  if signature.sheets.size != scheme.sheet_count() {
    fail ShapeError.sheet_count(number, scheme.sheet_count(), signature.sheets.size)
  }

  for index, sheet in signature.sheets {
    for side in Side.all {
      if not fits(sheet.side(side), scheme) {
        fail ShapeError.grid(first_sheet + index, side, scheme.rows, scheme.columns)
      }
    }
  }
}

fn fits(grid: Grid, scheme: Scheme) -> Bool {
  grid.size == scheme.rows and grid.all(row => row.size == scheme.columns)
}

// Trimming cuts every crease but the spine, which makes each layer a leaf. The reader sees its
// upper face, and then turns it to see the lower one.
fn read_signature(signature: Signature, number: Int, first_sheet: Size) -> List<Face> {
  proved require signature.has_right_shape()
  claim result.size == signature.scheme.size
  claim every at: Position {
    times_read(at, result)
      == Int(at.signature == number and signature.slot_at(at, first_sheet) is not none)
  }

  claim every face in result {
    face.printed_at.signature == number
      and face.shows(signature.slot_at(face.printed_at, first_sheet))
  }

  scheme = signature.scheme
  leaves = leaves_of(signature)
  var faces = List<Face>()
  for index, (sheet, layer) in leaves {
    invariant every at: Position {
      times_read(at, faces)
        == if at.signature == number {
          in_leaves(at.sheet - first_sheet, piece_under(at, scheme), leaves[..index])
        } else {
          0
        }
    }

    // Every leaf is a piece of one of the sheets.
    prove in_leaves(sheet, Piece { row: layer.row, column: layer.column }, leaves) > 0

    (upper, lower) = read_leaf(signature, number, first_sheet, sheet, layer)
    faces.push(upper)
    faces.push(lower)
  }

  faces
}

// Returns the leaf's upper face, and then its lower one.
fn read_leaf(
  signature: Signature,
  number: Int,
  first_sheet: Size,
  sheet: Int,
  layer: Layer,
) -> (Face, Face) {
  spec scheme = signature.scheme
  proved require signature.has_right_shape(), 0 <= sheet < signature.sheets.size
  proved require 0 <= layer.row < scheme.rows, 0 <= layer.column < scheme.columns
  claim every at: Position {
    piece = piece_under(at, scheme)
    is_on_leaf = at.signature == number
      and at.sheet - first_sheet == sheet
      and piece.row == layer.row
      and piece.column == layer.column
    Int(result.0.printed_at == at) + Int(result.1.printed_at == at) == Int(is_on_leaf)
  }

  claim result.0.shows(signature.slot_at(result.0.printed_at, first_sheet))
  claim result.1.shows(signature.slot_at(result.1.printed_at, first_sheet))

  (
    read_face(signature, number, first_sheet, sheet, layer, is_upper: true),
    read_face(signature, number, first_sheet, sheet, layer, is_upper: false),
  )
}

fn read_face(
  signature: Signature,
  number: Int,
  first_sheet: Size,
  sheet: Int,
  layer: Layer,
  is_upper: Bool,
) -> Face {
  scheme = signature.scheme
  side: Side = if layer.is_front_up() == is_upper { :front } else { :back }

  // The front lay face down, so its columns ran from right to left on the table.
  column = if side is :front { scheme.columns - 1 - layer.column } else { layer.column }
  slot: Slot = match signature.sheets[sheet].side(side)[layer.row][column] {
    :blank => :blank
    :page(page, printed) => :page(page, as_read(printed, side, layer, scheme.spine(), is_upper))
  }

  printed_at = Position {
    signature: number,
    sheet: first_sheet + sheet,
    side,
    row: layer.row + 1,
    column: column + 1,
  }

  Face { printed_at, slot }
}

// Returns the folded signature's leaves from the top down, each with the index of its sheet.
pub fn leaves_of(signature: Signature) -> List<(Int, Layer)> {
  proved require signature.has_right_shape()
  claim 2 * result.size == signature.scheme.size
  claim result.all_distinct(leaf => (leaf.0, leaf.1.row, leaf.1.column))
  claim every (sheet, layer) in result {
    0 <= sheet < signature.sheets.size
      and 0 <= layer.row < signature.scheme.rows
      and 0 <= layer.column < signature.scheme.columns
  }

  claim every sheet: Int {
    every piece: Piece {
      in_leaves(sheet, piece, result) == Int(
        0 <= sheet < signature.sheets.size
          and piece.is_on(signature.scheme.rows, signature.scheme.columns)
      )
    }
  }

  leaves = nested(folding.fold_sheet(signature.scheme), signature.sheets.size)
  proof each_leaf_is_one_piece(
    leaves, signature.sheets.size, signature.scheme.rows, signature.scheme.columns,
  )
  leaves
}

// Opens each folded sheet at its spine, and puts the next one inside. Returns the layers from the
// top down, each with the index of its sheet.
fn nested(layers: [Layer], sheet_count: Int) -> List<(Int, Layer)> {
  proved require sheet_count >= 0
  claim result.size == sheet_count * layers.size
  claim every sheet: Int {
    every piece: Piece {
      in_leaves(sheet, piece, result)
        == if 0 <= sheet < sheet_count { piece.in_pile(layers) } else { 0 }
    }
  }

  middle = layers.size / 2
  var leaves = List<(Int, Layer)>()
  for sheet in 0..sheet_count {
    invariant leaves.size == sheet * middle
    invariant every other: Int {
      every piece: Piece {
        in_leaves(other, piece, leaves)
          == if 0 <= other < sheet { piece.in_pile(layers[..middle]) } else { 0 }
      }
    }

    add_leaves(edit leaves, sheet, layers[..middle])
  }

  spec upper = leaves
  for sheet in reverse 0..sheet_count {
    invariant leaves.size == upper.size + (sheet_count - sheet) * (layers.size - middle)
    invariant every other: Int {
      every piece: Piece {
        in_leaves(other, piece, leaves)
          == in_leaves(other, piece, upper)
            + if sheet <= other < sheet_count { piece.in_pile(layers[middle..]) } else { 0 }
      }
    }

    add_leaves(edit leaves, sheet, layers[middle..])
  }

  leaves
}

fn add_leaves(edit leaves: List<(Int, Layer)>, sheet: Int, layers: [Layer]) {
  claim leaves.size == (old leaves).size + layers.size
  claim every other: Int {
    every piece: Piece {
      in_leaves(other, piece, leaves)
        == in_leaves(other, piece, old leaves)
          + if other == sheet { piece.in_pile(layers) } else { 0 }
    }
  }

  for layer in layers { leaves.push((sheet, layer)) }
}

// Follows the head of a printed page through all that happens to the paper, as seen from above.
fn as_read(printed: Rotation, side: Side, layer: Layer, spine: Edge, is_upper: Bool) -> Rotation {
  var head = printed
  if side is :front { head = flipped_sideways(head) }  // The sheet is laid front down.
  if layer.is_flipped_sideways { head = flipped_sideways(head) }
  if layer.is_flipped_endways { head = flipped_endways(head) }
  head = Rotation.all[(Int(head) + quarter_turns_to_left(spine)) % 4]
  if is_upper { head } else { flipped_sideways(head) }  // The reader turns the leaf.
}

table flipped_sideways(head: Rotation) -> Rotation {
  :head_left  => :head_right
  :head_right => :head_left
  else        => head
}

table flipped_endways(head: Rotation) -> Rotation {
  :upright     => :upside_down
  :upside_down => :upright
  else         => head
}

// The binder slides the bundle around, clockwise, until its spine is on the left.
table quarter_turns_to_left(spine: Edge) -> Int {
  :left   => 0
  :bottom => 1
  :right  => 2
  :top    => 3
}
