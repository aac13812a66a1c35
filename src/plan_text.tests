import sim
import ./planner
import ./samples { any_book, any_schemes, any_signature, book_of, folio }

const leaflet = """
  pages 3
  blanks back:1

  signature 1 4=left
  sheet 1 front
    blank     1^
  sheet 1 back
       2^     3^
  """

fn leaflet_plan() -> Plan {
  Plan { book: book_of(3, "back:1"), signatures: [folio(1, 2, 3, 0)] }
}

test "a plan is drawn a side at a time" { expect write(leaflet_plan()) == "{legend}\n{leaflet}\n" }

test "a plan reads back as it was written" (_seed: u64) {
  plan = planner.plan(any_book(), any_schemes()).plan
  expect parse(write(plan)) == plan
}

test "a plan that makes no book reads back as it was written" (_seed: u64) {
  plan = Plan { book: any_book(), signatures: List.filled_by(Sim.below(3), _ => any_signature()) }
  expect parse(write(plan)) == plan
}

test "comments, spacing and an editor's line endings don't matter" {
  edited = "\u{feff}" + leaflet.replace(" ", " \t").replace("\n", " # checked\r\n\r\n")
  expect parse(edited) == leaflet_plan()
}

fn line_refused(original: Str, edited: Str) -> Int? {
  _ = parse(leaflet.replace(original, edited)) catch e { return e.line }
  panic("the plan should have been refused")
}

test "a mistake is reported with its line" {
  expect line_refused("pages 3", each("pages", "pages 0", "pages 3 4", "page 3")) == 1
  expect line_refused("back:1", each("", "middle", "after-4")) == 2
  expect line_refused("4=left", each("", "4=up", "6=left")) == 4
  expect line_refused("1^", each("1", "^", "0^", "-1^", "1^^", "Blank")) == 6
}

test "signatures, sheets and sides have to be listed in order" {
  expect line_refused("signature 1", "signature 2") == 4
  expect line_refused("sheet 1 front", each("sheet 2 front", "sheet 1 back")) == 5
  expect line_refused("sheet 1 back", each("sheet 2 back", "sheet 1 front")) == 7
}

test "a plan that ends too soon is refused" {
  expect parse(each("", "pages 3", leaflet.cut_text("sheet 1 back").0)) fails ParseError {
    line: none,
    ..,
  }
}
