import sim
import ./samples { any_strict_book, book_of }

// Writes a book of five pages, with a dash for each blank.
fn padded(allowances: Str, spare: Size) -> Text {
  pages = pad(book_of(5, allowances), spare)
  pages.map(page => if page is some(number) { "{number}" } else { "-" }).join("")
}

test "places are filled in the order that they're listed" {
  expect padded("none", 0) == "12345"
  expect padded("back,front", 4) == "12345----"
  expect padded("front:2,after-2:2,back", 6) == "--12--345--"
}

test "an odd blank goes as late as it can" {
  expect padded("front,back", 3) == "--12345-"
  expect padded("after-4:1,front", 3) == "--1234-5"
  expect padded("front", 3) == "---12345"
}

test "every allowed position is used before the blanks are refused" {
  (front, middle, back) = (each(1..4), each(1..4), each(1..4))
  spare = each(0..11)
  allowances = "front:{front},after-3:{middle},back:{back}"
  allowed = front + middle + back
  if spare <= allowed {
    expect padded(allowances, spare).count("-") == spare
  } else {
    refusal = padded(allowances, spare) catch TooManyBlanks(e) { "{e.spare} {e.allowed}" }
    expect refusal == "{spare} {allowed}"
  }
}

test "one blank more than the largest maximum is refused like any other" {
  most = 1 << 48
  expect pad(Book(5, [Allowance { place: :back, maximum: most }]), most + 1) fails TooManyBlanks {
    spare: most + 1,
    allowed: most,
  }
}

// Lists every way to share the blanks among the places, as a count for each in its listed order.
fn sharings(allowances: [Allowance], spare: Int) -> List<List<Int>> {
  first = allowances.first() else return if spare == 0 { [[]] } else { [] }
  var found = List<List<Int>>()
  for blanks in 0..=min(spare, first.maximum else spare) {
    for rest in sharings(allowances[1..], spare - blanks) { found.push([blanks] + rest) }
  }

  found
}

// The book's faces from front to back, with a none for each blank.
fn faces_of(book: Book, sharing: [Int]) -> List<Count?> {
  var runs = List.filled(book.page_count + 1, 0)
  for index, allowance in book.allowances {
    page: Int = match allowance.place {
      :front => 0
      :after(number) => number
      :back => book.page_count
    }

    runs[page] = sharing[index]
  }

  var faces = List<Count?>()
  for page, blanks in runs {
    if page > 0 { faces.push(page) }
    faces.grow_by(blanks, none)
  }

  faces
}

// How many pages a reader passes before meeting one on the wrong side.
fn pages_on_their_sides(faces: [Count?]) -> Int {
  var is_on_right = true, passed = 0
  for face in faces {
    if face is some(page) {
      if is_on_right != (page % 2 == 1) { break }
      passed += 1
    }

    is_on_right = not is_on_right
  }

  passed
}

// The best sharing keeps the most pages on their sides, and then favors the places listed first.
fn expect_best_sharing(book: Book, spare: Size) {
  ranked = sharings(book.allowances, spare)
    .map(sharing => { (pages_on_their_sides(faces_of(book, sharing)), sharing) })

  if ranked.max() is some((_, best)) {
    expect pad(book, spare) == faces_of(book, best)
  } else {
    expect pad(book, spare) fails TooManyBlanks { .. }
  }
}

test "any book gets the best of all the ways to share its blanks" (_seed: u64) {
  expect_best_sharing(any_strict_book(), Sim.below(16))
}

test "three places get the best sharing, whatever their order and maximums" {
  var places = ["front", "after-2", each("after-4", "back")].map(place => {
    "{place}{each("", ":1", ":2", ":3", ":4")}"
  })

  places.swap(0, each(0..3))
  places.swap(1, each(1..3))
  book = book_of(5, places.join(","))
  for spare in 0..=13 { expect_best_sharing(book, spare) }
}
