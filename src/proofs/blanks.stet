// Why the blanks add up.
part of blanks

// The map has an entry for each of the first `count` places, in order, and within its maximum.
spec fn is_share(blanks_after: Map<Int, Int>, book: Book, count: Int) -> Bool {
  blanks_after.size == count and count <= book.allowances.size and every index in 0..count {
    entry = blanks_after.entry_list()[index]
    allowance = book.allowances[index]
    entry.key == gap(allowance, book)
      and 0 <= entry.value
      and if allowance.maximum is some(maximum) { entry.value <= maximum }
  }
}

// The place has a maximum, and its blanks are no more than `slack` short of it.
spec fn is_within(
  slack: Int,
  allowance: Allowance,
  blanks_after: Map<Int, Int>,
  book: Book,
) -> Bool {
  allowance.maximum is some(maximum)
    and blanks_after.get(gap(allowance, book)) is some(blanks)
    and maximum - blanks <= slack
}

proof fn share_is_within_total(blanks_after: Map<Int, Int>, book: Book, count: Int) {
  require is_share(blanks_after, book, book.allowances.size), 0 <= count <= book.allowances.size

  spec given = blanks_after.values()[..count].sum()
  spec total = book.allowances[..count].sum(allowance => allowance.maximum else 0)
  claim if every each in book.allowances { each.maximum is not none } { given <= total }
  claim if every each in book.allowances { is_within(0, each, blanks_after, book) } {
    given == total
  }

  if count > 0 { share_is_within_total(blanks_after, book, count - 1) }
}

spec fn blanks_before(entries: [MapEntry<Int, Int>], page: Int) -> Int {
  entries.sum(entry => if entry.key < page { entry.value } else { 0 })
}

proof fn one_more_page(blanks_after: Map<Int, Int>, page: Int) {
  claim blanks_before(blanks_after.entry_list(), page + 1)
    == blanks_before(blanks_after.entry_list(), page) + (blanks_after.get(page) else 0)
}
