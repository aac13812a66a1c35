// What a reader can count on in any verified book, worded without the rule that `verify` applies.
// After that comes what a binder can count on from the planner: no plan made by hand passes where
// it refuses, or keeps the pages on their own sides for longer.
import ./bindery { Face }
import ./books { Allowance, Book, Place }
import ./counts { Count }
import ./planner
import ./plans { Position, slot_at }
import ./schemes { Scheme }
import ./verification { Verified, keeps_sides, pages_in }

spec fn copies_of(page: Int, faces: [Face]) -> Int {
  faces.count(face => face.slot is :page(number, _) and number == page)
}

pub proof fn every_page_appears_once(verified: Verified, page: Int) {
  claim copies_of(page, verified.faces) == Int(1 <= page <= verified.plan.book.page_count)

  appears_once_in_start(verified, page, verified.faces.size)
}

proof fn appears_once_in_start(verified: Verified, page: Int, end: Int) {
  require 0 <= end <= verified.faces.size
  claim copies_of(page, verified.faces[..end]) == Int(1 <= page <= pages_in(verified.faces[..end]))

  if end > 0 { appears_once_in_start(verified, page, end - 1) }
}

spec fn is_printed_at(page: Int, at: Position, verified: Verified) -> Bool {
  slot_at(verified.plan.signatures, at) is some(:page(number, _)) and number == page
}

// The next three are about the flat sheets that go to the printer, and don't mention the
// simulation.
pub proof fn every_page_is_on_the_sheets(verified: Verified, page: Int) {
  require 1 <= page <= verified.plan.book.page_count
  claim any at: Position { is_printed_at(page, at, verified) }

  every_page_appears_once(verified, page)
}

pub proof fn no_page_is_printed_twice(
  verified: Verified,
  page: Int,
  one: Position,
  other: Position,
) {
  require is_printed_at(page, one, verified), is_printed_at(page, other, verified)
  claim one == other

  every_page_appears_once(verified, page)
  prove bindery.times_read(one, verified.faces) == 1
    and bindery.times_read(other, verified.faces) == 1
}

pub proof fn no_other_page_is_printed(verified: Verified, page: Int, at: Position) {
  require is_printed_at(page, at, verified)
  claim 1 <= page <= verified.plan.book.page_count

  prove bindery.times_read(at, verified.faces) == 1
}

pub proof fn every_spare_position_is_blank(verified: Verified) {
  claim verified.faces.count(face => face.slot is :blank)
    == verified.plan.signatures.sum(signature => signature.scheme.size)
      - verified.plan.book.page_count
}

pub proof fn page_numbers_only_rise(verified: Verified, earlier: Int, later: Int) {
  require 0 <= earlier < later < verified.faces.size
  claim if verified.faces[earlier].slot is :page(first, _)
      and verified.faces[later].slot is :page(second, _) {
    first < second
  }
}

pub proof fn no_page_is_turned(verified: Verified) {
  claim every face in verified.faces { face.slot is :blank | :page(_, :upright) }
}

// What each place means to a reader, who finds this blank among the pages around it.
spec fn lies_in(place: Place, faces: [Face], blank: Int) -> Bool {
  every index, face in faces {
    if face.slot is :page(number, _) {
      match place {
        :front => blank < index
        :after(page) => (index < blank) == (number <= page)
        :back => index < blank
      }
    }
  }
}

pub proof fn every_blank_is_in_a_named_place(verified: Verified, blank: Int) {
  require 0 <= blank < verified.faces.size, verified.faces[blank].slot is :blank
  claim any allowance in verified.plan.book.allowances {
    lies_in(allowance.place, verified.faces, blank)
  }

  prove every index, face in verified.faces {
    if face.slot is :page(number, _) {
      1 <= number <= verified.plan.book.page_count
        and (index < blank) == (number <= pages_in(verified.faces[..blank]))
    }
  }
}

// The rest of this file is about the planner.

// If the planner refuses a book, then no plan from the same schemes passes, even one made by hand.
pub proof fn a_refused_book_has_no_plan(verified: Verified, offered: [Scheme]) {
  require offered.all_distinct(scheme => scheme.size), planner.uses_only(verified.plan, offered)
  claim not (planner.plan(verified.plan.book, offered) fails _)

  verification.blanks_fit(verified)
  prove planner.can_be_met(verified.plan.book, offered, planner.sequence_of(verified.plan))
}

// However far any plan from the same schemes keeps the pages on their own sides, even one made by
// hand, so does the planner's.
pub proof fn no_plan_keeps_sides_longer(other: Verified, offered: [Scheme], page: Int) {
  require planner.uses_only(other.plan, offered), keeps_sides(other.faces, page)
  claim if planner.plan(other.plan.book, offered) returns planned {
    keeps_sides(planned.faces, page)
  }

  if planner.plan(other.plan.book, offered) returns planned {
    prove planner.sequence_of(planned.plan).sum() <= planner.sequence_of(other.plan).sum()
    keeps_sides_as_long(planned, other, page)
  }
}

// The same holds with a sequence, against any plan that has as many positions or more.
pub proof fn no_plan_keeps_sides_longer_in_a_sequence(
  other: Verified,
  offered: [Scheme],
  sizes: [Count],
  page: Int,
) {
  require other.faces.size >= sizes.sum(), keeps_sides(other.faces, page)
  claim if planner.plan_sequence(other.plan.book, offered, sizes) returns planned {
    keeps_sides(planned.faces, page)
  }

  if planner.plan_sequence(other.plan.book, offered, sizes) returns planned {
    keeps_sides_as_long(planned, other, page)
  }
}

proof fn keeps_sides_as_long(planned: Verified, other: Verified, page: Int) {
  require planner.keeps_sides_if_possible(planned), keeps_sides(other.faces, page)
  require planned.plan.book == other.plan.book, planned.faces.size <= other.faces.size
  claim keeps_sides(planned.faces, page)

  verification.faces_are_even(planned)
  verification.faces_are_even(other)
  spec book = other.plan.book
  prove every number in 1..min(page, book.page_count) + 1 {
    book.can_keep_sides(other.faces.size - book.page_count, number)
  } by {
    verification.sides_can_be_kept(other, number)
  }
}
