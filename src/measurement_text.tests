import ./lengths { Dimensions, Trim }
import ./measuring { Setup }
import ./planner
import ./samples { book_of }
import ./schemes { Scheme }

test "each side has its sheet, its creases and then its positions, row by row" {
  verified = planner.plan(book_of(7, "back"), [Scheme.parse("8=top,left")])
  setup = Setup {
    page: Dimensions { width: 100, height: 150 },
    trim: Trim { head: 4, fore_edge: 5, foot: 6 },
    thickness: 0.1,
  }

  expect write(measuring.measure(verified, setup)) == """
    book width 100.1 height 150
    sheet 1 front left 0 top 0 width 210.2 height 320
    crease left 105.1
    crease top 160
    page 5 left 5.1 top 6 rotation 180
    page 4 left 105.1 top 6 rotation 180
    blank left 5 top 164
    page 1 left 105.2 top 164 rotation 0
    sheet 1 back left 0 top 0 width 210.2 height 320
    crease left 105.1
    crease top 160
    page 3 left 5.1 top 6 rotation 180
    page 6 left 105.1 top 6 rotation 180
    page 2 left 5 top 164 rotation 0
    page 7 left 105.2 top 164 rotation 0

    """
}
