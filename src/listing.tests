import ./paper
import ./plan_text
import ./planner
import ./plans { Rotation, Side }
import ./samples { any_book, any_schemes, book_of }
import ./schemes { Scheme }

test "each page is listed with its sheet, side, position and rotation" {
  offered = [Scheme.parse("8=top,left"), Scheme.parse("4=top")]
  expect write(planner.plan(book_of(11, "back"), offered)) == """
     page  signature  sheet  side   row  column  rotation
        1          1      1  front    2       2         0
        2          1      1  back     2       1         0
        3          1      1  back     1       1       180
        4          1      1  front    1       2       180
        5          1      1  front    1       1       180
        6          1      1  back     1       2       180
        7          1      1  back     2       2         0
        8          1      1  front    2       1         0
        9          2      2  front    1       1       270
       10          2      2  back     1       1        90
       11          2      2  back     2       1        90
    blank          2      2  front    2       1         -

    """
}

test "sheets are numbered through nested signatures" {
  listed = placements(planner.plan(book_of(16, "none"), [Scheme.parse("8=left")]))
  expect listed.map(each => each.position.sheet) == [1, 1, 2, 2, 2, 2, 1, 1, 3, 3, 4, 4, 4, 4, 3, 3]
  expect listed.map(each => each.slot)
    == List.filled_by(16, index => Slot.page(index + 1, :upright))
}

// One line of the list, as the binder reads it.
type Line { page: Text, at: Position, degrees: Text }

fn lines_of(verified: Verified) -> List<Line> {
  write(verified).lines()[1..].map(line => {
    [page, signature, sheet, side, row, column, degrees] =
      line.words().list() else panic("a line has seven columns")
    at = Position {
      signature: number(signature),
      sheet: number(sheet),
      side: Side.from_name(side) else panic("a side is front or back"),
      row: number(row),
      column: number(column),
    }

    Line { page, at, degrees }
  })
}

fn number(text: Str) -> Int { text.to_int() else panic("this column holds a number") }

table turned_clockwise(degrees: Str) -> (Rotation, Str) {
  "0"   => (:upright, "^")
  "90"  => (:head_right, ">")
  "180" => (:upside_down, "v")
  "270" => (:head_left, "<")
  else  => panic("a page is turned by quarters")
}

test "sheets that are printed from the list alone fold into the book" (_seed: u64) {
  book = any_book()
  verified = planner.plan(book, any_schemes())
  lines = lines_of(verified)

  // Only the sheets' shapes are kept, with wrong pages that the list has to replace.
  var signatures = verified.plan.signatures.map(signature => samples.numbered(signature.scheme))
  for line in lines {
    at = line.at
    earlier_sheets = signatures[..at.signature - 1].sum(signature => signature.sheets.size)
    edit sheet = signatures[at.signature - 1].sheets[at.sheet - 1 - earlier_sheets]
    sheet.side(at.side)[at.row - 1][at.column - 1] = if line.page == "blank" {
      :blank
    } else {
      :page(number(line.page), turned_clockwise(line.degrees).0)
    }
  }

  faces = paper.read_book(signatures)
  expect faces.map(face => face.printed_at) == lines.map(line => line.at)
  expect faces.map(face => face.slot).filter(slot => slot is not :blank)
    == List.filled_by(book.page_count, index => Slot.page(index + 1, :upright))
}

test "the drawn sheets show what the list says, where it says" (_seed: u64) {
  verified = planner.plan(any_book(), any_schemes())
  drawing = plan_text.write(verified.plan).lines()
  for line in lines_of(verified) {
    at = line.at
    heading = drawing.find("sheet {at.sheet} {at.side.name}") else panic("every side is drawn")
    signature = drawing[..heading].last_where(each => each.starts_with("signature "))
    expect signature?.words().get(1) == "{at.signature}"

    drawn = drawing[heading + at.row].words().list()[at.column - 1]
    if line.page == "blank" {
      expect drawn == "blank" and line.degrees == "-"
    } else {
      expect drawn == line.page + turned_clockwise(line.degrees).1
    }
  }
}
