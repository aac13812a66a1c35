// Books, sheets, schemes and lengths for the tests of several modules.
import sim
import ./books { Allowance, Book, Place }
import ./counts { Count }
import ./layout
import ./lengths { Dimensions, Grip, Length, Millimetres, Trim }
import ./measuring { Setup }
import ./plans { Plan, Rotation, Sheet, Side, Signature, Slot }
import ./schemes { Direction, Edge, Fold, Scheme }

// A row of pages that are all turned the same way. A 0 is a blank.
pub fn row_of(numbers: [Int], rotation: Rotation = :upright) -> List<Slot> {
  numbers.map(number => if number == 0 { Slot.blank } else { Slot.page(number, rotation) })
}

// A sheet that's folded once, and reads as these four pages.
pub fn folio(first: Int, second: Int, third: Int, fourth: Int) -> Signature {
  sheet = Sheet { front: [row_of([fourth, first])], back: [row_of([second, third])] }
  Signature { scheme: Scheme.parse("4=left"), sheets: [sheet] }
}

// The printers' traditional imposition of a common octavo.
pub fn octavo() -> Signature {
  sheet = Sheet {
    front: [row_of([5, 12, 9, 8], :upside_down), row_of([4, 13, 16, 1])],
    back: [row_of([7, 10, 11, 6], :upside_down), row_of([2, 15, 14, 3])],
  }

  Signature { scheme: Scheme.parse("16=right,top,left"), sheets: [sheet] }
}

// Two quartos, one inside the other.
pub fn nested_quartos() -> Signature {
  outer = Sheet {
    front: [row_of([13, 4], :upside_down), row_of([16, 1])],
    back: [row_of([3, 14], :upside_down), row_of([2, 15])],
  }

  inner = Sheet {
    front: [row_of([9, 8], :upside_down), row_of([12, 5])],
    back: [row_of([7, 10], :upside_down), row_of([6, 11])],
  }

  Signature { scheme: Scheme.parse("16=top,left"), sheets: [outer, inner] }
}

// A signature as the layout would print it, with pages from 1 and no blanks.
pub fn filled(scheme: Scheme) -> Signature {
  layout.lay_out(scheme, List.filled_by(scheme.size, index => Count.of(index + 1)))
}

// Sheets of the right shape, with upright pages that are numbered in the order that a plan lists
// them. They don't make a correct book.
pub fn numbered(scheme: Scheme) -> Signature {
  (rows, columns) = (scheme.rows, scheme.columns)
  grids = List.filled_by(scheme.size / (rows * columns), grid => List.filled_by(rows, row => {
    row_of(List.filled_by(columns, column => (grid * rows + row) * columns + column + 1))
  }))

  Signature {
    scheme,
    sheets: grids.chunks(2).map(sides => Sheet { front: sides[0], back: sides[1] }),
  }
}

// Draws sheets of the right shape, on which each slot is blank or has a page that's turned any way.
pub fn any_signature() -> Signature {
  var signature = numbered(any_scheme())
  for edit sheet in signature.sheets {
    for side in Side.all {
      for edit row in sheet.side(side) {
        for edit slot in row {
          :page(number, _) = slot else continue
          slot = if Sim.below(8) == 0 { :blank } else { :page(number, sim.one_of(Rotation.all)) }
        }
      }
    }
  }

  signature
}

// Draws any scheme of up to six folds and three sheets. It's built from the spine outward, so that
// each fold's width can be one that's possible.
pub fn any_scheme() -> Scheme {
  spine = sim.one_of(Edge.all)
  var folds: List<Fold> = [Fold { edge: spine, direction: sim.one_of(Direction.all) }]
  var pairs_across = 1, leaves_along = 1
  for _ in 0..Sim.below(6) {
    edge = sim.one_of(Edge.all)
    is_parallel = edge.is_vertical() == spine.is_vertical()
    edit span = if is_parallel { pairs_across } else { leaves_along }
    var fold = Fold { edge, direction: sim.one_of(Direction.all) }
    moved = 1 + Sim.below(span)
    if moved < span or Sim.below(2) == 0 {
      fold.width = if is_parallel { 2 * moved } else { moved }
    }

    span += moved
    folds.insert(0, fold)
  }

  Scheme(4 * pairs_across * leaves_along * (1 + Sim.below(3)), folds)
}

pub fn book_of(page_count: Int, blanks: Str) -> Book {
  Book(page_count, books.parse_allowances(blanks))
}

// How many of these spare positions the book's places could take.
pub fn blanks_that_fit(book: Book, spare: Int) -> Int {
  min(spare, book.allowances.sum(allowance => allowance.maximum else spare))
}

// Draws a book that may have blanks at its front and in its text, and any number at its back.
pub fn any_book() -> Book {
  page_count = 2 + Sim.below(150)
  front = sim.one_of(["", "front,", "front:1,", "front:4,"])
  middle = "after-{1 + Sim.below(page_count - 1)}:{1 + Sim.below(3)},".repeat(Sim.below(2))
  book_of(page_count, "{front}{middle}back")
}

// Draws a book that may have too little room for its blanks. It has up to five places for them, in
// any order, and most have a maximum.
pub fn any_strict_book() -> Book {
  page_count = 1 + Sim.below(60)
  after_pages =
    List.filled_by(Sim.below(6), _ => sim.one_of([0, page_count, Sim.below(page_count + 1)]))
  allowances = Set.of(after_pages).map(after_page => {
    place: Place = if after_page == 0 {
      :front
    } else if after_page == page_count and Sim.below(2) == 0 {
      :back
    } else {
      :after(after_page)
    }

    Allowance { place, maximum: Count.of(Sim.below(8)) }
  })

  Book(page_count, allowances)
}

// Draws up to three schemes, of different sizes.
pub fn any_schemes() -> List<Scheme> {
  Map.of(List.filled_by(3, _ => any_scheme()), scheme => (scheme.size, scheme)).values()
}

// Draws enough signatures to hold the book's pages, and sometimes a few more.
pub fn any_sequence(book: Book, offered: [Scheme]) -> List<Scheme> {
  var sequence = List<Scheme>()
  while sequence.sum(scheme => scheme.size) < book.page_count or Sim.below(3) == 1 {
    sequence.push(sim.one_of(offered))
  }

  sequence
}

// Draws a plan that passes, as if made by hand: each signature has folds of its own, and any number
// of blanks come before the pages and after them.
pub fn any_handmade_plan() -> Plan {
  schemes = List.filled_by(1 + Sim.below(3), _ => any_scheme())
  positions = schemes.sum(scheme => scheme.size)
  leading = Sim.below(positions)
  page_count = 1 + Sim.below(positions - leading)
  var signatures = List<Signature>(), next = 1 - leading
  for scheme in schemes {
    pages = List.filled_by(scheme.size, index => {
      if next + index <= page_count { Count.of(next + index) } else { none }
    })

    signatures.push(layout.lay_out(scheme, pages))
    next += scheme.size
  }

  Plan { book: book_of(page_count, "front,back"), signatures }
}

pub const small_book = Setup {
  page: Dimensions { width: 100, height: 150 },
  trim: Trim { head: 4, fore_edge: 5, foot: 6 },
  thickness: 0.1,
}

// Seven pages in one quarto, with the lengths of `small_book`.
pub const measured_quarto = """
  book width 100.1 height 150
  sheet 1 front left 0 top 0 width 210.2 height 320
  crease left 105.1
  crease top 160
  page 5 left 5.1 top 6 rotation 180
  page 4 left 105.1 top 6 rotation 180
  blank left 5 top 164
  page 1 left 105.2 top 164 rotation 0
  sheet 1 back left 0 top 0 width 210.2 height 320
  crease left 105.1
  crease top 160
  page 3 left 5.1 top 6 rotation 180
  page 6 left 105.1 top 6 rotation 180
  page 2 left 5 top 164 rotation 0
  page 7 left 105.2 top 164 rotation 0

  """

// Draws lengths that are usually small enough for the paper, and sometimes as large as they can be.
pub fn any_setup() -> Setup {
  var setup = Setup {
    page: Dimensions { width: any_length(1), height: any_length(1) },
    trim: Trim { head: any_length(0), fore_edge: any_length(0), foot: any_length(0) },
    thickness: any_length(0),
  }

  if Sim.below(2) == 0 {
    setup.paper = Dimensions { width: 10_000 - any_length(0), height: 10_000 - any_length(0) }
    if Sim.below(3) > 0 {
      setup.grip = Grip { edge: sim.one_of(Edge.all), length: any_length(0) }
    }
  }

  setup
}

fn any_length(least: Int) -> Length {
  Millimetres.units(match Sim.below(20) {
    0..=2 => least
    3 => 9_999_999 + least
    4..=11 => least + Sim.below(2000)
    else => least + Sim.below(300_000)
  })
}
