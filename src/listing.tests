import ./planner
import ./samples { book_of }
import ./schemes { Scheme }

test "each page is listed with its sheet, side, position and rotation" {
  offered = [Scheme.parse("8=top,left"), Scheme.parse("4=top")]
  expect write(planner.plan(book_of(11, "back"), offered)) == """
     page  signature  sheet  side   row  column  rotation
        1          1      1  front    2       2         0
        2          1      1  back     2       1         0
        3          1      1  back     1       1       180
        4          1      1  front    1       2       180
        5          1      1  front    1       1       180
        6          1      1  back     1       2       180
        7          1      1  back     2       2         0
        8          1      1  front    2       1         0
        9          2      2  front    1       1       270
       10          2      2  back     1       1        90
       11          2      2  back     2       1        90
    blank          2      2  front    2       1         -

    """
}

test "sheets are numbered through nested signatures" {
  listed = placements(planner.plan(book_of(16, "none"), [Scheme.parse("8=left")]))
  expect listed.map(each => each.position.sheet) == [1, 1, 2, 2, 2, 2, 1, 1, 3, 3, 4, 4, 4, 4, 3, 3]
  expect listed.map(each => each.slot)
    == List.filled_by(16, index => Slot.page(index + 1, :upright))
}
