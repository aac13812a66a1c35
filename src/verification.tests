import sim
import ./counts { Count }
import ./paper
import ./planner
import ./plans { Side, Signature, Slot }
import ./samples { any_book, any_schemes, book_of, folio, octavo }
import ./schemes { Scheme }

fn verify_book(page_count: Count, blanks: Str, signatures: [Signature]) -> Verified {
  verify(Plan { book: book_of(page_count, blanks), signatures })
}

// Numbers an octavo's slots from 0 to 15.
fn Signature.slot(self, index: Int) -> edit Slot {
  @sheets[0].side(Side.all[index / 8])[index / 4 % 2][index % 4]
}

test "a thick and a thin signature make one book" {
  expect verify_book(19, "back", [octavo(), folio(17, 18, 19, 0)]).faces.size == 20
}

test "swapping any two pages is rejected" {
  first = each(0..15)
  second = each(first + 1..16)
  original = octavo()
  var edited = octavo()
  edited.slot(first) = original.slot(second)
  edited.slot(second) = original.slot(first)
  expect verify_book(16, "none", [edited]) fails Misprint.misordered(_, _, _)
}

test "turning any page is rejected" {
  var edited = octavo()
  edit slot = edited.slot(each(0..16))
  :page(number, rotation) = slot else panic("the octavo has no blanks")
  slot = :page(number, Rotation.all[(Int(rotation) + each(1..4)) % 4])
  expect verify_book(16, "none", [edited]) fails Misprint.turned(_, _, _)
}

test "the right sheet with the wrong folds is rejected" {
  folds = each("left,top,left", "right,bottom,left", "right,top,right", "right-under,top,left")
  edited = Signature { ..octavo(), scheme: Scheme.parse("16={folds}") }
  expect verify_book(16, "none", [edited]) fails Misprint.misordered(_, _, _)
}

test "signatures that are gathered out of order are rejected" {
  expect verify_book(20, "none", [folio(17, 18, 19, 20), octavo()]) fails Misprint.misordered(
    _,
    17,
    1,
  )
}

test "a page that's repeated, missing or extra is rejected" {
  expect verify_book(3, "back", [folio(1, 2, 2, 3)]) fails Misprint.misordered(_, 2, 3)
  expect verify_book(3, "back", [folio(1, 2, 3, 3)]) fails Misprint.past_the_end(_, 3)
  expect verify_book(3, "back", [folio(1, 2, 3, 4)]) fails Misprint.past_the_end(_, 4)
  expect verify_book(5, "back", [folio(1, 2, 3, 4)]) fails Misprint.missing(5)
  expect verify_book(4, "after-3", [folio(1, 2, 3, 0)]) fails Misprint.missing(4)
  expect verify_book(1, "front,back", []) fails Misprint.missing(1)
}

test "blanks pass only where they're allowed, and up to each maximum" {
  expect verify_book(2, "front:1,after-1:1", [folio(0, 1, 0, 2)]).faces.size == 4
  expect verify_book(2, "back", [folio(0, 1, 2, 0)]) fails Misprint.forbidden_blank(_, 0)
  expect verify_book(2, "front,back", [folio(1, 0, 2, 0)]) fails Misprint.forbidden_blank(_, 1)
  expect verify_book(2, "back:1", [folio(1, 2, 0, 0)]) fails Misprint.forbidden_blank(_, 2)
}

test "a plan with a page on the wrong side passes, and names the first" {
  expect verify_book(2, "front", [folio(0, 0, 1, 2)]).first_on_wrong_side() is none
  expect verify_book(3, "back", [folio(1, 2, 3, 0)]).first_on_wrong_side() is none
  expect verify_book(3, "front,back", [folio(0, 1, 2, 3)]).first_on_wrong_side() == 1
  expect verify_book(3, "after-1", [folio(1, 0, 2, 3)]).first_on_wrong_side() == 2
  expect verify_book(3, "after-2", [folio(1, 2, 0, 3)]).first_on_wrong_side() == 3

  // The second blank puts page 2 back on its own side.
  expect verify_book(2, "front,after-1", [folio(0, 1, 0, 2)]).first_on_wrong_side() == 1
}

// Draws a planned book, after one or two slips or harmless changes by hand.
fn any_edited_plan() -> Plan {
  verified = planner.plan(any_book(), any_schemes())
  var plan = copy verified.plan
  for _ in 0..=Sim.below(2) {
    edit signature = plan.signatures[Sim.below(plan.signatures.size)]
    edit sheet = signature.sheets[Sim.below(signature.sheets.size)]
    edit row = sheet.side(sim.one_of(Side.all))[Sim.below(signature.scheme.rows)]
    column = Sim.below(row.size)
    match Sim.below(6) {
      0 => row[column] = :blank
      1 => row[column] = :page(1 + Sim.below(plan.book.page_count + 1), sim.one_of(Rotation.all))
      2 => if row[column] is :page(number, _) {
        row[column] = :page(number, sim.one_of(Rotation.all))
      }
      3 => row.swap(column, Sim.below(row.size))
      4 => signature.sheets.reverse()
      else =>
        plan.book = book_of(plan.book.page_count, sim.one_of(["front,back", "back:2", "none"]))
    }
  }

  plan
}

// Reads the book from the front, and returns the first thing that's wrong with it.
fn first_mistake(book: Book, faces: [Face]) -> Misprint? {
  var next = 1, blanks = 0
  for Face { printed_at: at, slot } in faces {
    if slot is :page(number, rotation) {
      if next > book.page_count { return :past_the_end(at, number) }
      if number != next { return :misordered(at, number, next) }
      if rotation.degrees != 0 { return :turned(at, number, rotation) }
      next += 1
      blanks = 0
      continue
    }

    blanks += 1
    is_allowed = book.allowances.any(allowance => {
      is_here = match allowance.place {
        :front => next == 1
        :after(page) => next == page + 1
        :back => next > book.page_count
      }

      is_here and blanks <= (allowance.maximum else blanks)
    })

    if not is_allowed { return :forbidden_blank(at, next - 1) }
  }

  if next <= book.page_count { :missing(next) } else { none }
}

fn reported_mistake(plan: Plan) -> Misprint? {
  _ = verify(plan) catch Misprint(mistake) { return mistake }
  none
}

test "an edited plan is judged as a reader of the folded paper would judge it" (_seed: u64) {
  plan = any_edited_plan()
  expect reported_mistake(plan) == first_mistake(plan.book, paper.read_book(plan.signatures))
}

test "a sheet of the wrong shape is reported before an earlier misprint" {
  signatures = [folio(2, 1, 3, 4), Signature { ..octavo(), sheets: [] }]
  expect verify_book(20, "none", signatures) fails bindery.ShapeError.sheet_count(2, 1, 0)
}
