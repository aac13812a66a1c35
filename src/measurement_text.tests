import ./planner
import ./samples { book_of, measured_quarto, small_book }
import ./schemes { Scheme }

test "each side has its sheet, its creases and then its positions, row by row" {
  verified = planner.plan(book_of(7, "back"), [Scheme.parse("8=top,left")])
  expect write(measuring.measure(verified, small_book)) == measured_quarto
}
