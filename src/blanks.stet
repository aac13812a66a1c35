// Shares a book's spare positions among the places where the binder allows blanks.
part proofs/blanks

import ./books { Allowance, Book, is_on_own_side }
import ./counts { Count }

pub data TooManyBlanks { spare: Int, allowed: Int }

pub TooManyBlanks is Shown {
  fn text(self) -> Text {
    "the signatures leave {@spare.with_noun("blank", "blanks")}, but the book allows {@allowed}"
  }
}

// Returns the book's page numbers in reading order, with a none for each of the spare positions.
pub fn pad(book: Book, spare: Size) -> List<Count?> {
  claim never panics
  claim succeeds == book.has_room_for(spare)
  claim if succeeds {
    result.size == book.page_count + spare and result.count(page => page is none) == spare
  }

  claim if fails TooManyBlanks(e) { e.spare == spare and e.allowed == book.total_of_maximums() }
  claim if succeeds { keeps_sides_if_possible(result, book, spare) }

  blanks_after = share_out(book, spare)
  var pages = List<Count?>()
  pages.reserve(book.page_count + spare)
  for page in 0..book.page_count + 1 {
    invariant pages.size == max(page - 1, 0) + blanks_before(blanks_after.entry_list(), page)
    invariant pages.count(each => each is none) == blanks_before(blanks_after.entry_list(), page)
    invariant keeps_sides_if_possible(pages, book, spare)

    proof one_more_page(blanks_after, page)
    proof even_if_possible(blanks_after, book, spare, page)
    if page > 0 { pages.push(page) }
    if blanks_after.get(page) is some(blanks) { pages.grow_by(blanks, none) }
  }

  pages
}

// A page is on its own side unless no sharing of the blanks could keep every page up to it on
// theirs.
pub spec fn keeps_sides_if_possible(pages: [Count?], book: Book, spare: Int) -> Bool {
  every index, page in pages {
    if page is some(number) and book.can_keep_sides(spare, number) { is_on_own_side(number, index) }
  }
}

// Returns how many blanks go after each page that may have some.
fn share_out(book: Book, spare: Size) -> Map<Int, Int> {
  claim succeeds == book.has_room_for(spare)
  claim if succeeds { result.values().sum() == spare }
  claim if succeeds {
    every page, blanks in result { 0 <= page <= book.page_count and blanks >= 0 }
  }

  claim if succeeds {
    is_share(result, book, book.allowances.size) and is_odd_only_if_forced(result, book, spare)
  }

  claim if fails TooManyBlanks(e) { e.spare == spare and e.allowed == book.total_of_maximums() }

  in_order = book.allowances.sorted_by(each => after_page(each, book))
  var blanks_after = Map<Int, Int>()
  unpaired = give_pairs(edit blanks_after, book, in_order.last(), spare)
  left = give_singles(edit blanks_after, book, in_order, unpaired)
  proof share_is_within_total(blanks_after, book, book.allowances.size)
  if left > 0 { fail TooManyBlanks { spare, allowed: spare - left } }
  blanks_after
}

// Blanks go in pairs first, since a pair leaves each later page on its own side. The places are
// filled as they're listed, but if one blank will be left over, the `last` in the book keeps room
// for it. Returns how many blanks are left.
fn give_pairs(edit blanks_after: Map<Int, Int>, book: Book, last: Allowance?, spare: Size) -> Int {
  proved require blanks_after.size == 0
  claim result >= 0 and blanks_after.values().sum() + result == spare
  claim is_share(blanks_after, book, book.allowances.size)
  claim result % 2 == spare % 2 and has_only_pairs(blanks_after)
  claim are_paired_up(book.allowances, last, result, blanks_after, book)

  var left: Int = spare
  for index, allowance in book.allowances {
    // The claims above hold of the places so far.
    invariant left >= 0 and blanks_after.values().sum() + left == spare
    invariant is_share(blanks_after, book, index)
    invariant left % 2 == spare % 2 and has_only_pairs(blanks_after)
    invariant are_paired_up(book.allowances[..index], last, left, blanks_after, book)

    reserved = if last == allowance { spare % 2 } else { 0 }
    blanks = min(left, (allowance.maximum else left) - reserved) / 2 * 2
    blanks_after[after_page(allowance, book)] = blanks
    left -= blanks
  }

  left
}

// A single blank moves each later page to the other side, so the rest go as late as they can.
// `in_order` has the places from the front of the book to the back. Returns how many blanks are
// left, which is 0 unless every place is full.
fn give_singles(
  edit blanks_after: Map<Int, Int>,
  book: Book,
  in_order: [Allowance],
  unpaired: Int,
) -> Int {
  // This is how `give_pairs` leaves things.
  proved require is_in_book_order(in_order, book), unpaired >= 0
  proved require is_share(blanks_after, book, book.allowances.size), has_only_pairs(blanks_after)
  proved require are_paired_up(book.allowances, in_order.last(), unpaired, blanks_after, book)

  spec spare = (old blanks_after).values().sum() + unpaired
  claim result >= 0 and blanks_after.values().sum() + result == spare
  claim is_share(blanks_after, book, book.allowances.size)
  claim is_odd_only_if_forced(blanks_after, book, unpaired)
  claim result == 0 or every each in book.allowances { is_full(each, blanks_after, book) }

  var left = unpaired
  for index, allowance in reverse in_order {
    // The claims above hold of the places so far.
    invariant 0 <= left <= unpaired and blanks_after.values().sum() + left == spare
    invariant is_share(blanks_after, book, book.allowances.size)
    invariant is_odd_only_if_forced(blanks_after, book, unpaired)
    invariant left == 0 or every each in in_order[index..] { is_full(each, blanks_after, book) }

    // The earlier places still have just their pairs.
    invariant every each in in_order[..index] {
      share_of(each, blanks_after, book) == share_of(each, old blanks_after, book)
    }

    // A lone blank goes straight into the room that the last place kept for it.
    invariant if index == in_order.size { left == unpaired }
    invariant if index < in_order.size and unpaired < 2 { left == 0 }

    // If there were more, then once the last place has had its turn, none is short of a pair.
    invariant if index < in_order.size and unpaired >= 2 {
      every each in book.allowances { has_all_its_pairs(each, blanks_after, book) }
    }

    edit blanks =
      blanks_after.get(after_page(allowance, book)) else panic("every place has its pairs")
    more = if allowance.maximum is some(maximum) { min(left, maximum - blanks) } else { left }
    blanks += more
    left -= more
  }

  left
}

fn after_page(allowance: Allowance, book: Book) -> Int {
  allowance.place.after_page(book.page_count)
}
