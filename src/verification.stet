// Decides whether a plan makes the right book, by binding it and reading the result.
part proofs/verification

import ./bindery { Face }
import ./books { Book, is_on_own_side }
import ./counts { Count }
import ./plans { Plan, Position, Rotation, Signature }

// A plan that has passed, with the faces of its trimmed book from front to back. Only `verify`
// makes one.
pub type Verified { pub readonly plan: Plan, pub readonly faces: List<Face> }
  claim reads_correctly(@plan.book, @faces)
  claim every signature in @plan.signatures { signature.has_right_shape() }
  claim bindery.reads_each_slot_once(@plan.signatures, @faces)
  claim @faces.size == @plan.signatures.sum(signature => signature.scheme.size)

// Returns the first page that's odd and on the left, or even and on the right. A plan can pass with
// such a page, since the book's places for blanks may allow nothing better.
pub fn Verified.first_on_wrong_side(self) -> Count? {
  claim (result is none) == keeps_sides(@faces, @plan.book.page_count)
  claim if result is some(page) {
    keeps_sides(@faces, page - 1) and not keeps_sides(@faces, page)
  }

  for index, face in @faces {
    if face.slot is :page(number, _) and index % 2 == number % 2 { return number }
  }

  none
}

// The first mistake that a reader would meet.
pub type Misprint =
  | misordered(at: Position, found: Int, expected: Int)
  | past_the_end(at: Position, found: Int)
  | turned(at: Position, page: Int, rotation: Rotation)
  | forbidden_blank(at: Position, after_page: Int)
  | missing(page: Int)

pub Misprint is Shown {
  fn text(self) -> Text {
    match self {
      :misordered(at, found, expected) => "{at}: page {found} comes where page {expected} should"
      :past_the_end(at, found) => "{at}: page {found} comes after the book's last page"
      :turned(at, page, :upside_down) => "{at}: page {page} comes out upside down"
      :turned(at, page, _) => "{at}: page {page} comes out sideways"
      :forbidden_blank(at, 0) => "{at}: more blanks come before page 1 than are allowed"
      :forbidden_blank(at, page) => "{at}: more blanks come after page {page} than are allowed"
      :missing(page) => "the book ends before page {page}"
    }
  }
}

// Fails with a `bindery.ShapeError` or a `Misprint` if the plan wouldn't make its book.
pub fn verify(plan: Plan) -> Verified {
  claim never panics
  claim succeeds
    == ((every signature in plan.signatures { signature.has_right_shape() })
      and reads_correctly(plan.book, bindery.bind(plan.signatures)))

  claim if succeeds {
    result.plan == plan and result.faces == bindery.bind(plan.signatures)
  }

  claim if fails Misprint(_) {
    not reads_correctly(plan.book, bindery.bind(plan.signatures))
  }

  claim if fails bindery.ShapeError(_) {
    any signature in plan.signatures { not signature.has_right_shape() }
  }

  faces = bindery.bind(plan.signatures)
  proofread(plan.book, faces)
  Verified { plan, faces }
}

fn proofread(book: Book, faces: [Face]) {
  claim succeeds == reads_correctly(book, faces)

  var pages_read = 0, blanks_in_a_row = 0
  for index, face in faces {
    invariant pages_read == pages_in(faces[..index]) and pages_read <= book.page_count
    invariant blanks_in_a_row == trailing_blanks(faces[..index])
    invariant every earlier in 0..index { belongs_at(book, faces, earlier) }

    at = face.printed_at
    match face.slot {
      :blank => {
        blanks_in_a_row += 1
        if not book.allows_blanks(blanks_in_a_row, pages_read) {
          fail Misprint.forbidden_blank(at, pages_read)
        }
      }
      :page(number, rotation) => {
        if pages_read == book.page_count { fail Misprint.past_the_end(at, number) }
        if number != pages_read + 1 { fail Misprint.misordered(at, number, pages_read + 1) }
        if rotation is not :upright { fail Misprint.turned(at, number, rotation) }
        pages_read += 1
        blanks_in_a_row = 0
      }
    }
  }

  if pages_read < book.page_count { fail Misprint.missing(pages_read + 1) }
}

pub spec fn reads_correctly(book: Book, faces: [Face]) -> Bool {
  pages_in(faces) == book.page_count
    and every index in 0..faces.size { belongs_at(book, faces, index) }
}

// A page has to be the next one, and upright. A blank has to keep within its place's allowance.
spec fn belongs_at(book: Book, faces: [Face], index: Int) -> Bool {
  require 0 <= index < faces.size

  pages_before = pages_in(faces[..index])
  match faces[index].slot {
    :page(number, rotation) => number == pages_before + 1 and rotation is :upright
    :blank => book.permits(trailing_blanks(faces[..index]) + 1, pages_before)
  }
}

// Each page is on its own side, up to and including that one.
pub spec fn keeps_sides(faces: [Face], last_page: Int) -> Bool {
  every index, face in faces {
    if face.slot is :page(number, _) and number <= last_page { is_on_own_side(number, index) }
  }
}

pub spec fn pages_in(faces: [Face]) -> Int { faces.count(face => face.slot is not :blank) }

spec fn trailing_blanks(faces: [Face]) -> Int {
  claim 0 <= result <= faces.size

  last = faces.last() else return 0
  if last.slot is :blank { trailing_blanks(faces[..faces.size - 1]) + 1 } else { 0 }
}
