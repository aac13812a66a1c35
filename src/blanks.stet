// Shares a book's spare positions among the places where the binder allows blanks.
part proofs/blanks

import ./books { Allowance, Book }
import ./counts { Count }

pub data TooManyBlanks { spare: Int, allowed: Int }

pub TooManyBlanks is Shown {
  fn text(self) -> Text {
    "the signatures leave {@spare.with_noun("blank", "blanks")}, but the book allows {@allowed}"
  }
}

// Returns the book's page numbers in reading order, with a none for each of the spare positions.
pub fn pad(book: Book, spare: Size) -> List<Count?> {
  claim never panics
  claim succeeds == book.has_room_for(spare)
  claim if succeeds {
    result.size == book.page_count + spare and result.count(page => page is none) == spare
  }

  claim if fails TooManyBlanks(e) { e.spare == spare and e.allowed == book.total_of_maximums() }

  blanks_after = share_out(book, spare)
  var pages = List<Count?>()
  pages.reserve(book.page_count + spare)
  for page in 0..book.page_count + 1 {
    invariant pages.size == max(page - 1, 0) + blanks_before(blanks_after.entry_list(), page)
    invariant pages.count(each => each is none) == blanks_before(blanks_after.entry_list(), page)

    proof one_more_page(blanks_after, page)
    if page > 0 { pages.push(page) }
    if blanks_after.get(page) is some(blanks) { pages.grow_by(blanks, none) }
  }

  pages
}

// Returns how many blanks go after each page that may have some.
fn share_out(book: Book, spare: Size) -> Map<Int, Int> {
  claim succeeds == book.has_room_for(spare)
  claim if succeeds { result.values().sum() == spare }
  claim if succeeds {
    every page, blanks in result { 0 <= page <= book.page_count and blanks >= 0 }
  }

  claim if fails TooManyBlanks(e) { e.spare == spare and e.allowed == book.total_of_maximums() }

  var blanks_after = Map<Int, Int>(), left: Int = spare

  // Blanks go in pairs first, since a pair leaves each later page on its own side of the leaf.
  for index, allowance in book.allowances {
    invariant left >= 0 and blanks_after.values().sum() + left == spare
    invariant is_share(blanks_after, book, index)
    invariant left < 2
      or every each in book.allowances[..index] { is_within(1, each, blanks_after, book) }

    blanks = min(left, allowance.maximum else left) / 2 * 2
    blanks_after[gap(allowance, book)] = blanks
    left -= blanks
  }

  // A single blank moves each later page to the other side, so it goes as late as it can.
  in_order = book.allowances.sorted_by(each => gap(each, book))
  spec left_by_pairs = left
  for index, allowance in reverse in_order {
    invariant 0 <= left <= left_by_pairs and blanks_after.values().sum() + left == spare
    invariant is_share(blanks_after, book, book.allowances.size)
    invariant left_by_pairs < 2
      or every each in book.allowances { is_within(1, each, blanks_after, book) }
    invariant left == 0
      or every each in in_order[index..] { is_within(0, each, blanks_after, book) }

    edit blanks = blanks_after.get(gap(allowance, book)) else panic("every place has its pairs")
    if left > 0 and allowance.maximum != blanks {
      blanks += 1
      left -= 1
    }
  }

  prove left == 0 or every each in book.allowances { is_within(0, each, blanks_after, book) }
  proof share_is_within_total(blanks_after, book, book.allowances.size)
  if left > 0 { fail TooManyBlanks { spare, allowed: spare - left } }
  blanks_after
}

fn gap(allowance: Allowance, book: Book) -> Int { allowance.place.after_page(book.page_count) }
