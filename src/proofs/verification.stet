// Why a book that passes the check does no better than the planner would have. It has no more
// blanks than `Book.has_room_for` allows, and keeps its pages on their own sides no further than
// `Book.can_keep_sides` allows.
part of verification

pub proof fn blanks_fit(verified: Verified) {
  spec book = verified.plan.book
  claim book.has_room_for(verified.faces.size - book.page_count)

  if every allowance in book.allowances { allowance.maximum is not none } {
    blanks_fit_in_start(book, verified.faces, verified.faces.size)
  }
}

// The total of the maximums that come before a page, among the first `count` places.
spec fn room_before(book: Book, page: Int, count: Int) -> Int {
  book.allowances.first_items(max(count, 0)).sum(allowance => {
    if allowance.place.after_page(book.page_count) < page { allowance.maximum else 0 } else { 0 }
  })
}

proof fn blanks_fit_in_start(book: Book, faces: [Face], end: Int) {
  require reads_correctly(book, faces), 0 <= end <= faces.size
  require every allowance in book.allowances { allowance.maximum is not none }

  spec pages = pages_in(faces[..end])
  spec count = book.allowances.size
  claim end - pages - trailing_blanks(faces[..end]) <= room_before(book, pages, count)
  claim end - pages <= room_before(book, pages + 1, count)

  if end > 0 { blanks_fit_in_start(book, faces, end - 1) }
}

// A book that keeps its sides shows that they can be kept, with its own blanks or any pairs fewer.
pub proof fn sides_can_be_kept(verified: Verified, page: Int) {
  spec book = verified.plan.book

  require 1 <= page <= book.page_count, keeps_sides(verified.faces, page)

  claim book.can_keep_sides(verified.faces.size - book.page_count, page)

  blanks_are_even(book, verified.faces, page, verified.faces.size)
  if every allowance in book.allowances { allowance.maximum is not none } {
    pairs_fit_in_start(book, verified.faces, page, verified.faces.size)
  }
}

// There's an even number of blanks before each page up to that one, and so in the whole book if no
// place comes after it.
proof fn blanks_are_even(book: Book, faces: [Face], page: Int, end: Int) {
  require reads_correctly(book, faces), keeps_sides(faces, page), 0 <= end <= faces.size, page >= 1

  spec pages = pages_in(faces[..end])
  claim if pages <= page { (end - pages - trailing_blanks(faces[..end])) % 2 == 0 }
  claim if pages >= page and every allowance in book.allowances {
    allowance.place.after_page(book.page_count) < page
  } {
    (end - pages) % 2 == 0
  }

  if end > 0 { blanks_are_even(book, faces, page, end - 1) }
}

spec fn room_keeping_sides_before(book: Book, last_page: Int, page: Int) -> Int {
  book.allowances.sum(allowance => {
    is_before = allowance.place.after_page(book.page_count) < page
    if is_before { book.room_keeping_sides(allowance, last_page) } else { 0 }
  })
}

proof fn pairs_fit_in_start(book: Book, faces: [Face], page: Int, end: Int) {
  require reads_correctly(book, faces), keeps_sides(faces, page), 0 <= end <= faces.size
  require 1 <= page <= book.page_count
  require every allowance in book.allowances { allowance.maximum is not none }

  spec pages = pages_in(faces[..end])
  claim end - pages - trailing_blanks(faces[..end]) <= room_keeping_sides_before(book, page, pages)
  claim if pages >= page or trailing_blanks(faces[..end]) % 2 == 0 {
    end - pages <= room_keeping_sides_before(book, page, pages + 1)
  }

  if end > 0 {
    pairs_fit_in_start(book, faces, page, end - 1)
    blanks_are_even(book, faces, page, end - 1)
  }
}

// Every sheet has two sides.
pub proof fn faces_are_even(verified: Verified) {
  claim verified.faces.size % 2 == 0

  sizes_are_even(verified.plan.signatures)
}

proof fn sizes_are_even(signatures: [Signature]) {
  claim signatures.sum(signature => signature.scheme.size) % 2 == 0

  if signatures.size > 0 { sizes_are_even(signatures[..signatures.size - 1]) }
}
