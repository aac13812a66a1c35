// Plans a whole book. This is the library's way in, with `verification.verify` for edited plans.
import ./blanks
import ./books { Book }
import ./counts { Count }
import ./layout
import ./mixes
import ./plans { Plan, Signature }
import ./schemes { Scheme }
import ./verification { Verified }

pub type PlanError =
  | no_schemes
  | repeated_size(Int)
  | unknown_size(Int)
  | too_few_positions(positions: Int, pages: Int)
  | too_many_positions

pub PlanError is Shown {
  fn text(self) -> Text {
    match self {
      :no_schemes => "at least one signature size is needed, with its folds"
      :repeated_size(size) => "the folds for size {size} are given more than once"
      :unknown_size(size) => "no folds are given for size {size}"
      :too_few_positions(positions, pages) =>
        "the signatures hold {positions} pages, but the book has {pages}"
      :too_many_positions => "the signatures have more pages than any list can hold"
    }
  }
}

// Plans the book with the mix of the offered sizes that wastes least.
pub fn plan(book: Book, offered: [Scheme]) -> Verified {
  spec on_offer = sizes_of(offered)
  claim if succeeds { result.plan.book == book and uses_only(result.plan, offered) }
  claim if succeeds {
    sequence_of(result.plan) == mixes.choose(book.page_count, offered.map(scheme => scheme.size))
  }

  claim if succeeds {
    mixes.holds(sequence_of(result.plan), book.page_count, on_offer)
  }

  claim if succeeds {
    chosen = sequence_of(result.plan)
    every other: List<Count> {
      if mixes.holds(other, book.page_count, on_offer) {
        mixes.is_as_cheap(chosen.sum(), chosen.size, other)
      }
    }
  }

  claim if succeeds { keeps_sides_if_possible(result) }

  // If it refuses, no other sequence would have worked.
  claim if fails {
    every other: List<Count> { not can_be_met(book, offered, other) }
  }

  if offered.is_empty() { fail PlanError.no_schemes }
  plan_sequence(book, offered, mixes.choose(book.page_count, offered.map(scheme => scheme.size)))
}

// Plans the book with signatures of exactly these sizes, from front to back.
pub fn plan_sequence(book: Book, offered: [Scheme], sizes: [Count]) -> Verified {
  claim succeeds == can_be_met(book, offered, sizes)
  claim if succeeds { result.plan.book == book and uses_only(result.plan, offered) }
  claim if succeeds { sequence_of(result.plan) == sizes }
  claim if succeeds { keeps_sides_if_possible(result) }

  sequence = schemes_for(sizes, offered)
  pages = blanks.pad(book, spare_positions(book.page_count, sizes))
  var signatures = List<Signature>(), start = 0
  for index, scheme in sequence {
    invariant signatures.map(signature => signature.scheme) == sequence[..index]

    signatures.push(layout.lay_out(scheme, pages[start..start + scheme.size]))
    start += scheme.size
  }

  // Every bad request has been refused by now, so only a bug could fail this.
  verified = verification.verify(Plan { book, signatures }) catch e {
    panic("the planner's own plan failed the folding simulation: {e}")
  }

  // The check would pass a layout that moved a blank to another allowed place.
  for index, face in verified.faces {
    if face.slot.page_number() != pages[index] {
      panic("the planner's own plan has its blanks in the wrong places")
    }
  }

  verified
}

fn schemes_for(sizes: [Count], offered: [Scheme]) -> List<Scheme> {
  claim succeeds == names_one_scheme_each(sizes, offered)
  claim if succeeds {
    sizes_of(result) == sizes and every scheme in result { offered.has(scheme) }
  }

  var by_size = Map<Int, Scheme>()
  for index, scheme in offered {
    invariant offered[..index].all_distinct(each => each.size)
    invariant every each in offered[..index] { by_size.has(each.size) }
    invariant every size, each in by_size { each.size == size and offered[..index].has(each) }

    if by_size.has(scheme.size) { fail PlanError.repeated_size(scheme.size) }
    by_size[scheme.size] = scheme
  }

  sizes.map(size => by_size.get(size) else fail PlanError.unknown_size(size))
}

fn spare_positions(page_count: Count, sizes: [Count]) -> Size {
  claim succeeds == (page_count <= sizes.sum() <= 1 << 48)
  claim if succeeds { result == sizes.sum() - page_count }

  var positions = 0
  for index, size in sizes {
    invariant positions == sizes[..index].sum() and positions <= 1 << 48

    positions = Count.of(positions + size) else fail PlanError.too_many_positions
  }

  Size.of(positions - page_count) else fail PlanError.too_few_positions(positions, page_count)
}

// Each size has one way to fold it, the pages fit, and so do the blanks that are left over.
pub spec fn can_be_met(book: Book, offered: [Scheme], sizes: [Count]) -> Bool {
  names_one_scheme_each(sizes, offered)
    and book.page_count <= sizes.sum() <= 1 << 48
    and book.has_room_for(sizes.sum() - book.page_count)
}

spec fn names_one_scheme_each(sizes: [Count], offered: [Scheme]) -> Bool {
  offered.all_distinct(scheme => scheme.size)
    and every size in sizes { sizes_of(offered).has(size) }
}

// What `blanks.pad` claims of its pages, said of the simulated book.
pub spec fn keeps_sides_if_possible(verified: Verified) -> Bool {
  book = verified.plan.book
  pages = verified.faces.map(face => face.slot.page_number())
  blanks.keeps_sides_if_possible(pages, book, pages.size - book.page_count)
}

pub spec fn uses_only(plan: Plan, offered: [Scheme]) -> Bool {
  every signature in plan.signatures { offered.has(signature.scheme) }
}

pub spec fn sequence_of(plan: Plan) -> [Count] {
  plan.signatures.map(signature => signature.scheme.size)
}

spec fn sizes_of(schemes: [Scheme]) -> [Count] { schemes.map(scheme => scheme.size) }
