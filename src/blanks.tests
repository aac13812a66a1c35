// Writes a book of five pages, with a dash for each blank.
fn padded(allowances: Str, spare: Size) -> Text {
  pages = pad(Book(5, books.parse_allowances(allowances)), spare)
  pages.map(page => if page is some(number) { "{number}" } else { "-" }).join("")
}

test "places are filled in the order that they're listed" {
  expect padded("none", 0) == "12345"
  expect padded("back,front", 4) == "12345----"
  expect padded("front:2,after-2:2,back", 6) == "--12--345--"
}

test "an odd blank goes as late as it can" {
  expect padded("front,back", 3) == "--12345-"
  expect padded("after-4:1,front", 3) == "--1234-5"
  expect padded("front", 3) == "---12345"
}

test "every allowed position is used before the blanks are refused" {
  (front, middle, back) = (each(1..4), each(1..4), each(1..4))
  spare = each(0..11)
  allowances = "front:{front},after-3:{middle},back:{back}"
  allowed = front + middle + back
  if spare <= allowed {
    expect padded(allowances, spare).count("-") == spare
  } else {
    refusal = padded(allowances, spare) catch TooManyBlanks(e) { "{e.spare} {e.allowed}" }
    expect refusal == "{spare} {allowed}"
  }
}
