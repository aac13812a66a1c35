import sim
import ./samples { any_strict_book }

// Writes a book of five pages, with a dash for each blank.
fn padded(allowances: Str, spare: Size) -> Text {
  pages = pad(Book(5, books.parse_allowances(allowances)), spare)
  pages.map(page => if page is some(number) { "{number}" } else { "-" }).join("")
}

test "places are filled in the order that they're listed" {
  expect padded("none", 0) == "12345"
  expect padded("back,front", 4) == "12345----"
  expect padded("front:2,after-2:2,back", 6) == "--12--345--"
}

test "an odd blank goes as late as it can" {
  expect padded("front,back", 3) == "--12345-"
  expect padded("after-4:1,front", 3) == "--1234-5"
  expect padded("front", 3) == "---12345"
}

test "every allowed position is used before the blanks are refused" {
  (front, middle, back) = (each(1..4), each(1..4), each(1..4))
  spare = each(0..11)
  allowances = "front:{front},after-3:{middle},back:{back}"
  allowed = front + middle + back
  if spare <= allowed {
    expect padded(allowances, spare).count("-") == spare
  } else {
    refusal = padded(allowances, spare) catch TooManyBlanks(e) { "{e.spare} {e.allowed}" }
    expect refusal == "{spare} {allowed}"
  }
}

test "one blank more than the largest maximum is refused like any other" {
  most = 1 << 48
  expect pad(Book(5, [Allowance { place: :back, maximum: most }]), most + 1) fails TooManyBlanks {
    spare: most + 1,
    allowed: most,
  }
}

// Hands out the blanks a pair or one at a time, as NOTES.md describes. Returns how many go after
// each page, or none if they don't fit.
fn dealt(book: Book, spare: Int) -> List<Int>? {
  var maximums = List.filled(book.page_count + 1, 0), listed = List<Int>()
  for allowance in book.allowances {
    page: Int = match allowance.place {
      :front => 0
      :after(number) => number
      :back => book.page_count
    }

    maximums[page] = allowance.maximum else spare
    listed.push(page)
  }

  var counts = List.filled(book.page_count + 1, 0)
  while counts.sum() + 2 <= spare {
    page = listed.first_where(each => counts[each] + 2 <= maximums[each]) else break
    counts[copy page] += 2
  }

  while counts.sum() < spare {
    page = try listed.filter(each => counts[each] < maximums[each]).max()
    counts[page] += 1
  }

  counts
}

test "any book's blanks go where dealing them out by hand would put them" (_seed: u64) {
  book = any_strict_book()
  spare = Sim.below(16)
  if dealt(book, spare) is some(counts) {
    expect pad(book, spare).split_where(page => page is not none).map(run => run.size) == counts
  } else {
    expect pad(book, spare) fails TooManyBlanks { .. }
  }
}
