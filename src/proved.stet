// What a reader can count on in any verified book, worded without the rule that `verify` applies.
import ./bindery { Face }
import ./verification { Verified, pages_in }

spec fn copies_of(page: Int, faces: [Face]) -> Int {
  faces.count(face => face.slot is :page(number, _) and number == page)
}

pub proof fn every_page_appears_once(verified: Verified, page: Int) {
  claim copies_of(page, verified.faces) == Int(1 <= page <= verified.plan.book.page_count)

  appears_once_in_start(verified, page, verified.faces.size)
}

proof fn appears_once_in_start(verified: Verified, page: Int, end: Int) {
  require 0 <= end <= verified.faces.size
  claim copies_of(page, verified.faces[..end]) == Int(1 <= page <= pages_in(verified.faces[..end]))

  if end > 0 { appears_once_in_start(verified, page, end - 1) }
}

pub proof fn page_numbers_only_rise(verified: Verified, earlier: Int, later: Int) {
  require 0 <= earlier < later < verified.faces.size
  claim if verified.faces[earlier].slot is :page(first, _)
      and verified.faces[later].slot is :page(second, _) {
    first < second
  }
}

pub proof fn no_page_is_turned(verified: Verified) {
  claim every face in verified.faces { face.slot is :blank | :page(_, :upright) }
}

// In a book with no places for blanks between its pages, a reader never meets one there.
pub proof fn no_blank_interrupts_the_text(verified: Verified, before: Int, at: Int, after: Int) {
  require 0 <= before < at < after < verified.faces.size
  require every allowance in verified.plan.book.allowances { allowance.place is :front | :back }
  require verified.faces[before].slot is not :blank, verified.faces[after].slot is not :blank
  claim verified.faces[at].slot is not :blank
}
