// Shares a book's spare positions among the places where the binder allows blanks.
part proofs/blanks

import ./books { Allowance, Book, is_on_own_side }
import ./counts { Count }

pub data TooManyBlanks { spare: Int, allowed: Int }

pub TooManyBlanks is Shown {
  fn text(self) -> Text {
    "the signatures leave {@spare.with_noun("blank", "blanks")}, but the book allows {@allowed}"
  }
}

// Returns the book's page numbers in reading order, with a none for each of the spare positions.
pub fn pad(book: Book, spare: Size) -> List<Count?> {
  claim never panics
  claim succeeds == book.has_room_for(spare)
  claim if succeeds {
    result.size == book.page_count + spare and result.count(page => page is none) == spare
  }

  claim if fails TooManyBlanks(e) { e.spare == spare and e.allowed == book.total_of_maximums() }
  claim if succeeds { keeps_sides_if_possible(result, book, spare) }

  blanks_after = share_out(book, spare)
  var pages = List<Count?>()
  pages.reserve(book.page_count + spare)
  for page in 0..book.page_count + 1 {
    invariant pages.size == max(page - 1, 0) + blanks_before(blanks_after.entry_list(), page)
    invariant pages.count(each => each is none) == blanks_before(blanks_after.entry_list(), page)
    invariant keeps_sides_if_possible(pages, book, spare)

    proof one_more_page(blanks_after, page)
    proof even_if_possible(blanks_after, book, spare, page)
    if page > 0 { pages.push(page) }
    if blanks_after.get(page) is some(blanks) { pages.grow_by(blanks, none) }
  }

  pages
}

// A page is on its own side unless no sharing of the blanks could keep every page up to it on
// theirs.
pub spec fn keeps_sides_if_possible(pages: [Count?], book: Book, spare: Int) -> Bool {
  every index, page in pages {
    if page is some(number) and book.can_keep_sides(spare, number) { is_on_own_side(number, index) }
  }
}

// Returns how many blanks go after each page that may have some.
fn share_out(book: Book, spare: Size) -> Map<Int, Int> {
  claim succeeds == book.has_room_for(spare)
  claim if succeeds { result.values().sum() == spare }
  claim if succeeds {
    every page, blanks in result { 0 <= page <= book.page_count and blanks >= 0 }
  }

  claim if succeeds {
    is_share(result, book, book.allowances.size) and is_odd_only_if_forced(result, book, spare)
  }

  claim if fails TooManyBlanks(e) { e.spare == spare and e.allowed == book.total_of_maximums() }

  var blanks_after = Map<Int, Int>(), left: Int = spare
  in_order = book.allowances.sorted_by(each => gap(each, book))

  // Blanks go in pairs first, since a pair leaves each later page on its own side of the leaf. If
  // one will be left over, the last place in the book keeps room for it.
  for index, allowance in book.allowances {
    invariant left >= 0 and blanks_after.values().sum() + left == spare
    invariant is_share(blanks_after, book, index)
    invariant left % 2 == spare % 2 and every _, blanks in blanks_after { blanks % 2 == 0 }
    invariant every each in book.allowances[..index] {
      if in_order.last() == each and spare % 2 == 1 { not is_within(0, each, blanks_after, book) }
    }

    invariant left < 2 or every each in book.allowances[..index] {
      is_within(if in_order.last() == each { 1 + spare % 2 } else { 1 }, each, blanks_after, book)
    }

    reserved = if in_order.last() == allowance { spare % 2 } else { 0 }
    blanks = min(left, (allowance.maximum else left) - reserved) / 2 * 2
    blanks_after[gap(allowance, book)] = blanks
    left -= blanks
  }

  // A single blank moves each later page to the other side, so the rest go as late as they can.
  spec left_by_pairs = left
  spec pairs = blanks_after
  for index, allowance in reverse in_order {
    invariant 0 <= left <= left_by_pairs and blanks_after.values().sum() + left == spare
    invariant is_share(blanks_after, book, book.allowances.size)
    invariant every each in in_order[..index] {
      share_of(each, blanks_after, book) == share_of(each, pairs, book)
    }

    invariant if index == in_order.size { left == left_by_pairs }
    invariant if index < in_order.size and left_by_pairs < 2 { left == 0 }
    invariant if index < in_order.size and left_by_pairs >= 2 {
      every each in book.allowances { has_all_its_pairs(each, blanks_after, book) }
    }

    invariant is_odd_only_if_forced(blanks_after, book, spare)
    invariant left == 0
      or every each in in_order[index..] { is_within(0, each, blanks_after, book) }

    edit blanks = blanks_after.get(gap(allowance, book)) else panic("every place has its pairs")
    more = if allowance.maximum is some(maximum) { min(left, maximum - blanks) } else { left }
    blanks += more
    left -= more
  }

  prove left == 0 or every each in book.allowances { is_within(0, each, blanks_after, book) }
  proof share_is_within_total(blanks_after, book, book.allowances.size)
  if left > 0 { fail TooManyBlanks { spare, allowed: spare - left } }
  blanks_after
}

fn gap(allowance: Allowance, book: Book) -> Int { allowance.place.after_page(book.page_count) }
