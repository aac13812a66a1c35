import ./samples { any_book, any_schemes, book_of, folio, octavo }

fn octavo_and_folio() -> List<Scheme> {
  [Scheme.parse("4=left"), Scheme.parse("16=right,top,left")]
}

test "a book mixes thick and thin signatures" {
  expect plan(book_of(19, "back"), octavo_and_folio()).plan.signatures
    == [octavo(), folio(17, 18, 19, 0)]
}

test "the binder may choose the sequence" {
  signatures = plan_sequence(book_of(36, "none"), octavo_and_folio(), [16, 4, 16]).plan.signatures
  expect signatures.size == 3 and signatures[..2] == [octavo(), folio(17, 18, 19, 20)]
}

test "a request that can't be met is refused" {
  book = book_of(17, "back:2")
  offered = octavo_and_folio()
  expect plan(book, []) fails PlanError.no_schemes
  expect plan(book, offered + offered) fails PlanError.repeated_size(4)
  expect plan(book, offered) fails blanks.TooManyBlanks { spare: 3, allowed: 2 }
  expect plan_sequence(book, offered, [16, 8]) fails PlanError.unknown_size(8)
  expect plan_sequence(book, offered, [16]) fails PlanError.too_few_positions(16, 17)
  expect plan_sequence(book, offered, []) fails PlanError.too_few_positions(0, 17)

  vast = Scheme.parse("{1 << 48}=left")
  expect plan_sequence(book, [vast], [vast.size, vast.size]) fails PlanError.too_many_positions
}

test "any book gets a plan, whose flat sheets have each page once" (_seed: u64) {
  book = any_book()
  offered = any_schemes()
  signatures = plan(book, offered).plan.signatures
  expect signatures.all(signature => offered.has(signature.scheme))
  expect signatures.map(signature => signature.scheme.size)
    == mixes.choose(book.page_count, offered.map(scheme => scheme.size))

  var printed = List<Int>()
  for sheet in signatures.flat_map(signature => signature.sheets) {
    for slot in (sheet.front + sheet.back).flat_map(row => row) {
      if slot is :page(number, _) { printed.push(number) }
    }
  }

  expect printed.sorted() == List.filled_by(book.page_count, index => index + 1)
}
