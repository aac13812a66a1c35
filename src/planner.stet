// Plans a whole book. This is the library's way in, with `verification.verify` for edited plans.
import ./blanks
import ./books { Book }
import ./counts { Count }
import ./layout
import ./mixes
import ./plans { Plan, Signature }
import ./schemes { Scheme }
import ./verification { Verified }

pub type PlanError =
  | no_schemes
  | repeated_size(Int)
  | unknown_size(Int)
  | too_few_positions(positions: Int, pages: Int)
  | too_many_positions

pub PlanError is Shown {
  fn text(self) -> Text {
    match self {
      :no_schemes => "at least one signature size is needed, with its folds"
      :repeated_size(size) => "the folds for size {size} are given more than once"
      :unknown_size(size) => "no folds are given for size {size}"
      :too_few_positions(positions, pages) =>
        "the signatures hold {positions} pages, but the book has {pages}"
      :too_many_positions => "the signatures have more pages than any list can hold"
    }
  }
}

// Plans the book with the mix of the offered sizes that wastes least.
pub fn plan(book: Book, offered: [Scheme]) -> Verified {
  claim if succeeds { result.plan.book == book }

  if offered.is_empty() { fail PlanError.no_schemes }
  plan_sequence(book, offered, mixes.choose(book.page_count, offered.map(scheme => scheme.size)))
}

// Plans the book with signatures of exactly these sizes, from front to back.
pub fn plan_sequence(book: Book, offered: [Scheme], sizes: [Count]) -> Verified {
  claim if succeeds { result.plan.book == book }

  sequence = schemes_for(sizes, offered)
  pages = blanks.pad(book, spare_positions(book.page_count, sizes))
  var signatures = List<Signature>(), start = 0
  for scheme in sequence {
    signatures.push(layout.lay_out(scheme, pages[start..start + scheme.size]))
    start += scheme.size
  }

  // Every bad request has been refused by now, so only a bug could fail this.
  verification.verify(Plan { book, signatures }) catch e {
    panic("the planner's own plan failed the folding simulation: {e}")
  }
}

fn schemes_for(sizes: [Count], offered: [Scheme]) -> List<Scheme> {
  var by_size = Map<Int, Scheme>()
  for scheme in offered {
    if by_size.has(scheme.size) { fail PlanError.repeated_size(scheme.size) }
    by_size[scheme.size] = scheme
  }

  sizes.map(size => by_size.get(size) else fail PlanError.unknown_size(size))
}

fn spare_positions(page_count: Count, sizes: [Count]) -> Size {
  var positions = 0
  for size in sizes {
    positions = Count.of(positions + size) else fail PlanError.too_many_positions
  }

  Size.of(positions - page_count) else fail PlanError.too_few_positions(positions, page_count)
}
