import sim
import ./samples {
  any_book, any_schemes, any_sequence, any_strict_book, blanks_that_fit, book_of, folio, octavo,
}

fn octavo_and_folio() -> List<Scheme> {
  [Scheme.parse("4=left"), Scheme.parse("16=right,top,left")]
}

test "a book mixes thick and thin signatures" {
  expect plan(book_of(19, "back"), octavo_and_folio()).plan.signatures
    == [octavo(), folio(17, 18, 19, 0)]
}

test "the binder may choose the sequence" {
  signatures = plan_sequence(book_of(36, "none"), octavo_and_folio(), [16, 4, 16]).plan.signatures
  expect signatures.size == 3 and signatures[..2] == [octavo(), folio(17, 18, 19, 20)]
}

test "page 1 is on the right in octavos with four blanks at the back and any at the front" {
  faces = plan(book_of(each(64..=400), "back:4,front"), [octavo().scheme]).faces
  expect faces.find_where(face => face.slot is :page(1, _)) is some(index) and index % 2 == 0
}

test "a request that can't be met is refused" {
  book = book_of(17, "back:2")
  offered = octavo_and_folio()
  expect plan(book, []) fails PlanError.no_schemes
  expect plan(book, offered + offered) fails PlanError.repeated_size(4)
  expect plan(book, offered) fails blanks.TooManyBlanks { spare: 3, allowed: 2 }
  expect plan_sequence(book, offered, [16, 8]) fails PlanError.unknown_size(8)
  expect plan_sequence(book, offered, [16]) fails PlanError.too_few_positions(16, 17)
  expect plan_sequence(book, offered, []) fails PlanError.too_few_positions(0, 17)

  vast = Scheme.parse("{1 << 48}=left")
  expect plan_sequence(book, [vast], [vast.size, vast.size]) fails PlanError.too_many_positions
}

test "any book gets a plan, whose flat sheets have each page once" (_seed: u64) {
  book = any_book()
  offered = any_schemes()
  signatures = plan(book, offered).plan.signatures
  expect signatures.all(signature => offered.has(signature.scheme))
  expect signatures.map(signature => signature.scheme.size)
    == mixes.choose(book.page_count, offered.map(scheme => scheme.size))

  var printed = List<Int>()
  for sheet in signatures.flat_map(signature => signature.sheets) {
    for slot in (sheet.front + sheet.back).flat_map(row => row) {
      if slot is :page(number, _) { printed.push(number) }
    }
  }

  expect printed.sorted() == List.filled_by(book.page_count, index => index + 1)
}

fn small_schemes() -> List<Scheme> {
  ["4=top", "8=left", "12=top:1,bottom,left", "16=right,top,left", "20=right-under"].map(
    text => Scheme.parse(text)
  )
}

// The fewest positions that hold the pages, found by listing the totals that the sizes can make.
fn fewest_positions(page_count: Int, offered: [Scheme]) -> Int {
  var totals = Set.of([0]), total = 0
  while total < page_count or not totals.has(total) {
    total += 1
    if offered.any(scheme => totals.has(total - scheme.size)) { totals.add(total) }
  }

  total
}

test "a book is refused exactly when no mix leaves few enough blanks" (_seed: u64) {
  book = any_strict_book()
  offered = small_schemes()[Sim.below(5)..].first_items(1 + Sim.below(3)).reversed()
  spare = fewest_positions(book.page_count, offered) - book.page_count
  allowed = blanks_that_fit(book, spare)
  if allowed == spare {
    expect plan(book, offered).faces.count(face => face.slot is :blank) == spare
  } else {
    expect plan(book, offered) fails blanks.TooManyBlanks { spare, allowed }
  }
}

test "a sequence is followed exactly when its blanks fit" (_seed: u64) {
  book = any_strict_book()
  sequence = any_sequence(book, small_schemes())
  sizes = sequence.map(scheme => scheme.size)
  spare = sizes.sum() - book.page_count
  if blanks_that_fit(book, spare) == spare {
    signatures = plan_sequence(book, small_schemes(), sizes).plan.signatures
    expect signatures.map(signature => signature.scheme) == sequence
  } else {
    expect plan_sequence(book, small_schemes(), sizes) fails blanks.TooManyBlanks { .. }
  }
}
