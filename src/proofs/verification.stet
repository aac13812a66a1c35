// Why the check passes no more blanks than the planner would have found room for.
part of verification

pub proof fn blanks_fit(verified: Verified) {
  spec book = verified.plan.book
  claim book.has_room_for(verified.faces.size - book.page_count)

  if every allowance in book.allowances { allowance.maximum is not none } {
    blanks_fit_in_start(book, verified.faces, verified.faces.size)
  }
}

// The total of the maximums that come before a page, among the first `count` places.
spec fn room_before(book: Book, page: Int, count: Int) -> Int {
  book.allowances.first_items(max(count, 0)).sum(allowance => {
    if allowance.place.after_page(book.page_count) < page { allowance.maximum else 0 } else { 0 }
  })
}

proof fn blanks_fit_in_start(book: Book, faces: [Face], end: Int) {
  require reads_correctly(book, faces), 0 <= end <= faces.size
  require every allowance in book.allowances { allowance.maximum is not none }

  spec pages = pages_in(faces[..end])
  spec count = book.allowances.size
  claim end - pages - trailing_blanks(faces[..end]) <= room_before(book, pages, count)
  claim end - pages <= room_before(book, pages + 1, count)

  if end > 0 { blanks_fit_in_start(book, faces, end - 1) }
}
