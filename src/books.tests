import ./samples { book_of }

test "blanks are allowed only in the listed places, up to each one's maximum" {
  book = book_of(20, "front:2, after-12:1, back")
  expect book.allows_blanks(2, 0) and not book.allows_blanks(3, 0)
  expect book.allows_blanks(1, 12) and not book.allows_blanks(2, 12)
  expect book.allows_blanks(1000, 20)
  expect not book.allows_blanks(1, each(1, 11, 13, 19, 21))
}

test "none allows no blanks" { expect not book_of(4, "none").allows_blanks(1, each(0..5)) }

test "a place has to be in the book, and listed once" {
  expect book_of(20, "after-21") fails :no_such_page(_)
  expect book_of(20, "front:1,front:2") fails :repeated_place(_)
  expect book_of(20, "after-20,back") fails :repeated_place(_)
}

test "text that isn't a list of places is refused" {
  text = each("", "middle", "back,", "none,back", "after-0", "after-", "back:0", "back:")
  expect parse_allowances(text) fails :unreadable_allowance
}

test "allowances read back as they were written" (allowances: List<Allowance>) {
  expect parse_allowances(format_allowances(allowances)) == allowances
}
