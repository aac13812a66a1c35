// Why the blanks add up, and why they leave the pages on their own sides for as long as any sharing
// could.
part of blanks

// The map has an entry for each of the first `count` places, in order, and within its maximum.
spec fn is_share(blanks_after: Map<Int, Int>, book: Book, count: Int) -> Bool {
  blanks_after.size == count and count <= book.allowances.size and every index in 0..count {
    entry = blanks_after.entry_list()[index]
    allowance = book.allowances[index]
    entry.key == after_page(allowance, book)
      and 0 <= entry.value
      and if allowance.maximum is some(maximum) { entry.value <= maximum }
  }
}

spec fn share_of(allowance: Allowance, blanks_after: Map<Int, Int>, book: Book) -> Int {
  blanks_after.get(after_page(allowance, book)) else 0
}

spec fn can_take(more: Int, allowance: Allowance, blanks_after: Map<Int, Int>, book: Book) -> Bool {
  if allowance.maximum is some(maximum) {
    share_of(allowance, blanks_after, book) + more <= maximum
  }
}

spec fn is_full(allowance: Allowance, blanks_after: Map<Int, Int>, book: Book) -> Bool {
  not can_take(1, allowance, blanks_after, book)
}

proof fn share_is_within_total(blanks_after: Map<Int, Int>, book: Book, count: Int) {
  require is_share(blanks_after, book, book.allowances.size), 0 <= count <= book.allowances.size

  spec given = blanks_after.values()[..count].sum()
  spec total = book.allowances[..count].sum(allowance => allowance.maximum else 0)
  claim if every each in book.allowances { each.maximum is not none } { given <= total }
  claim if every each in book.allowances { is_full(each, blanks_after, book) } { given == total }

  if count > 0 { share_is_within_total(blanks_after, book, count - 1) }
}

spec fn blanks_before(entries: [MapEntry<Int, Int>], page: Int) -> Int {
  entries.sum(entry => if entry.key < page { entry.value } else { 0 })
}

proof fn one_more_page(blanks_after: Map<Int, Int>, page: Int) {
  claim blanks_before(blanks_after.entry_list(), page + 1)
    == blanks_before(blanks_after.entry_list(), page) + (blanks_after.get(page) else 0)
}

spec fn is_in_book_order(places: [Allowance], book: Book) -> Bool {
  is_permutation(places, book.allowances) and every later, place in places {
    every earlier in places[..later] { after_page(earlier, book) < after_page(place, book) }
  }
}

spec fn has_only_pairs(blanks_after: Map<Int, Int>) -> Bool {
  every _, blanks in blanks_after { blanks % 2 == 0 }
}

// The `last` place in the book has kept room for any odd blank. Apart from that room, none of these
// places could take a pair from the blanks that are `left`.
spec fn are_paired_up(
  places: [Allowance],
  last: Allowance?,
  left: Int,
  blanks_after: Map<Int, Int>,
  book: Book,
) -> Bool {
  every each in places {
    kept = if last == each { left % 2 } else { 0 }
    can_take(kept, each, blanks_after, book)
      and (left < 2 or not can_take(kept + 2, each, blanks_after, book))
  }
}

spec fn has_all_its_pairs(allowance: Allowance, blanks_after: Map<Int, Int>, book: Book) -> Bool {
  allowance.maximum is some(maximum) and share_of(allowance, blanks_after, book) >= maximum / 2 * 2
}

// A place has an odd share only if it's the last and the total is odd, or else if there's no room
// for another pair anywhere, or for another blank from that place on.
spec fn is_odd_only_if_forced(blanks_after: Map<Int, Int>, book: Book, spare: Int) -> Bool {
  every odd in book.allowances {
    if share_of(odd, blanks_after, book) % 2 == 1 {
      (spare % 2 == 1
          and every each in book.allowances { after_page(each, book) <= after_page(odd, book) })
        or every each in book.allowances {
          has_all_its_pairs(each, blanks_after, book)
            and if after_page(each, book) >= after_page(odd, book) {
              is_full(each, blanks_after, book)
            }
        }
    }
  }
}

proof fn even_if_possible(blanks_after: Map<Int, Int>, book: Book, spare: Int, page: Int) {
  require is_share(blanks_after, book, book.allowances.size), blanks_after.values().sum() == spare
  require is_odd_only_if_forced(blanks_after, book, spare)
  claim if book.can_keep_sides(spare, page) {
    blanks_before(blanks_after.entry_list(), page) % 2 == 0
  }

  even_or_over(blanks_after, book, page, book.allowances.size)
}

// Among the first `count` places, an odd share before the page uses room that keeping its side
// would have left empty.
proof fn even_or_over(blanks_after: Map<Int, Int>, book: Book, page: Int, count: Int) {
  require is_share(blanks_after, book, book.allowances.size), 0 <= count <= book.allowances.size

  spec places = book.allowances[..count]
  spec has_odd = any each in places {
    after_page(each, book) < page and share_of(each, blanks_after, book) % 2 == 1
  }

  claim has_odd or blanks_before(blanks_after.entry_list()[..count], page) % 2 == 0
  claim if every each in places {
    share_of(each, blanks_after, book) >= book.room_keeping_sides(each, page)
      and each.maximum is not none
  } {
    blanks_after.values()[..count].sum()
      >= places.sum(each => book.room_keeping_sides(each, page)) + Int(has_odd)
  }

  if count > 0 { even_or_over(blanks_after, book, page, count - 1) }
}
