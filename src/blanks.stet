// Shares a book's spare positions among the places where the binder allows blanks.
import ./books { Allowance, Book }
import ./counts { Count }

pub data TooManyBlanks { spare: Int, allowed: Int }

pub TooManyBlanks is Shown {
  fn text(self) -> Text {
    "the signatures leave {@spare.with_noun("blank", "blanks")}, but the book allows {@allowed}"
  }
}

// Returns the book's page numbers in reading order, with a none for each of the spare positions.
pub fn pad(book: Book, spare: Size) -> List<Count?> {
  blanks_after = share_out(book, spare)
  var pages = List<Count?>()
  pages.reserve(book.page_count + spare)
  for page in 0..=book.page_count {
    if page > 0 { pages.push(page) }
    if blanks_after.get(page) is some(blanks) { pages.grow_by(blanks, none) }
  }

  pages
}

// Returns how many blanks go after each page that may have some.
fn share_out(book: Book, spare: Size) -> Map<Int, Int> {
  var blanks_after = Map<Int, Int>(), left: Int = spare

  // Blanks go in pairs first, since a pair leaves each later page on its own side of the leaf.
  for allowance in book.allowances {
    blanks = min(left, allowance.maximum else left) / 2 * 2
    blanks_after[gap(allowance, book)] = blanks
    left -= blanks
  }

  // A single blank moves each later page to the other side, so it goes as late as it can.
  for allowance in reverse book.allowances.sorted_by(each => gap(each, book)) {
    edit blanks = blanks_after.get(gap(allowance, book)) else panic("every place has its pairs")
    if left > 0 and book.allows_blanks(blanks + 1, gap(allowance, book)) {
      blanks += 1
      left -= 1
    }
  }

  if left > 0 { fail TooManyBlanks { spare, allowed: spare - left } }
  blanks_after
}

fn gap(allowance: Allowance, book: Book) -> Int { allowance.place.after_page(book.page_count) }
