// A plan says what's printed on each flat sheet. It's plain data that anyone may build or edit, so
// holding one says nothing about whether it's right.
import ./books { Book }
import ./counts { Count }
import ./schemes { Scheme }

// How far a page is turned clockwise. The arrow points at its head.
pub table Rotation | degrees: Int | arrow: Str {
  upright          | 0            | "^"
  head_right       | 90           | ">"
  upside_down      | 180          | "v"
  head_left        | 270          | "<"
}

pub type Slot = blank | page(number: Count, rotation: Rotation)

pub fn Slot.page_number(self) -> Count? {
  if self is :page(number, _) { number } else { none }
}

pub type Side = front | back

// One side of a sheet as you look at it: rows from the top, each with its slots from the left.
pub type Grid = List<List<Slot>>

// To see the back, turn the sheet over from left to right, so that its top edge stays at the top.
pub data Sheet { front: Grid, back: Grid }

pub fn Sheet.side(self, side: Side) -> edit Grid {
  match side {
    :front => @front
    :back => @back
  }
}

// The sheets are listed from the outermost to the innermost.
pub data Signature { scheme: Scheme, sheets: List<Sheet> }

// The signatures are listed from the front of the book to the back.
pub data Plan { book: Book, signatures: List<Signature> }

// Where a slot is. Everything counts from 1, and sheets are numbered through the whole book.
pub data Position { signature: Int, sheet: Int, side: Side, row: Int, column: Int }

pub Position is Shown {
  fn text(self) -> Text { "sheet {@sheet} {@side.name}, row {@row}, column {@column}" }
}

pub spec fn sheets_in(signatures: [Signature]) -> Int {
  signatures.sum(signature => signature.sheets.size)
}

// What's printed at a position on the flat sheets, or none if they have no such position.
pub spec fn slot_at(signatures: [Signature], at: Position) -> Slot? {
  signature = try signatures.get(at.signature - 1)
  signature.slot_at(at, sheets_in(signatures[..at.signature - 1]) + 1)
}

pub spec fn Signature.slot_at(self, at: Position, first_sheet: Int) -> Slot? {
  sheet = try @sheets.get(at.sheet - first_sheet)
  grid = if at.side is :front { sheet.front } else { sheet.back }
  (try grid.get(at.row - 1)).get(at.column - 1)
}

// The sheets have as many positions as the signature's size, in the rows and columns that its folds
// need.
pub spec fn Signature.has_right_shape(self) -> Bool {
  @sheets.size * 2 * @scheme.rows * @scheme.columns == @scheme.size and every sheet in @sheets {
    is_grid_for(sheet.front, @scheme) and is_grid_for(sheet.back, @scheme)
  }
}

pub spec fn is_grid_for(grid: Grid, scheme: Scheme) -> Bool {
  has_shape(grid, scheme.rows, scheme.columns)
}

pub spec fn has_shape<T: Exact>(grid: [List<T>], rows: Int, columns: Int) -> Bool {
  grid.size == rows and every row in grid { row.size == columns }
}
