// What the binder wants bound: how many pages there are, and where blanks may go among them.
import ./counts { Count, parse_count }

pub type Place = front | after(page: Count) | back

// Every place comes after some page. The front is after page 0.
pub fn Place.after_page(self, page_count: Int) -> Int {
  match self {
    :front => 0
    :after(page) => page
    :back => page_count
  }
}

// The binder's permission to put blanks in one place. With no maximum, any number may go there.
pub data Allowance { place: Place, maximum: Count? = none }

pub Allowance is Shown {
  fn text(self) -> Text {
    place: Text = match @place {
      :front => "front"
      :after(page) => "after-{page}"
      :back => "back"
    }

    if @maximum is some(maximum) { "{place}:{maximum}" } else { place }
  }
}

// `maximums` indexes the allowances by the page that each comes after.
pub type Book {
  pub readonly page_count: Count,
  pub readonly allowances: List<Allowance>,
  maximums: Map<Int, Count?>,
}
  claim is_index_of(@maximums, @allowances, @page_count)
  claim every allowance in @allowances { allowance.place.after_page(@page_count) <= @page_count }
  claim @allowances.all_distinct(allowance => allowance.place.after_page(@page_count))

spec fn is_index_of(
  maximums: Map<Int, Count?>,
  allowances: [Allowance],
  page_count: Count,
) -> Bool {
  (every allowance in allowances {
    maximums.get(allowance.place.after_page(page_count)) == some(allowance.maximum)
  })
    and (every page, _ in maximums {
      any allowance in allowances { allowance.place.after_page(page_count) == page }
    })
}

pub Book is Equal

pub type BookError = unreadable_allowance | no_such_page(Allowance) | repeated_place(Allowance)

pub BookError is Shown {
  fn text(self) -> Text {
    match self {
      :unreadable_allowance => "expected places for blanks, such as front:2,after-12,back, or none"
      :no_such_page(allowance) => "blanks can't go {allowance}, as the book has no such page"
      :repeated_place(allowance) => "{allowance} names a place for blanks that's already listed"
    }
  }
}

pub fn Book.new(page_count: Count, allowances: [Allowance]) -> Book {
  claim succeeds
    == (allowances.all_distinct(allowance => allowance.place.after_page(page_count))
      and every allowance in allowances { allowance.place.after_page(page_count) <= page_count })

  claim if succeeds {
    result.page_count == page_count and result.allowances == allowances
  }

  var maximums = Map<Int, Count?>()
  for allowance in allowances {
    page = allowance.place.after_page(page_count)
    if page > page_count { fail BookError.no_such_page(allowance) }

    // Two maximums for one place could mean their sum or either one, so neither is guessed.
    if maximums.has(page) { fail BookError.repeated_place(allowance) }
    maximums[page] = allowance.maximum
  }

  Book { page_count, allowances, maximums }
}

// Whether the binder allows this many blanks in a row, straight after that page.
pub spec fn Book.permits(self, blanks: Int, after_page: Int) -> Bool {
  any allowance in @allowances {
    allowance.place.after_page(@page_count) == after_page
      and if allowance.maximum is some(maximum) { blanks <= maximum }
  }
}

// Whether all of the book's places together could take this many blanks.
pub spec fn Book.has_room_for(self, blanks: Int) -> Bool {
  (any allowance in @allowances { allowance.maximum is none }) or blanks <= @total_of_maximums()
}

pub spec fn Book.total_of_maximums(self) -> Int {
  @allowances.sum(allowance => allowance.maximum else 0)
}

// Whether a page is on its own side if it's the book's face at this index, counting from 0. The
// first face is on the right, and they alternate from there. An odd page belongs on the right, and
// an even one on the left.
pub spec fn is_on_own_side(page: Int, index: Int) -> Bool { (index % 2 == 0) == (page % 2 == 1) }

// Whether the places could take this many blanks, and leave the pages up to that one on their own
// sides. Each place before that page has to take an even number.
pub spec fn Book.can_keep_sides(self, blanks: Int, last_page: Int) -> Bool {
  (blanks % 2 == 0
      or any allowance in @allowances { allowance.place.after_page(@page_count) >= last_page })
    and ((any allowance in @allowances { allowance.maximum is none })
      or blanks <= @allowances.sum(allowance => @room_keeping_sides(allowance, last_page)))
}

pub spec fn Book.room_keeping_sides(self, allowance: Allowance, last_page: Int) -> Int {
  maximum = allowance.maximum else return 0
  if allowance.place.after_page(@page_count) < last_page { maximum / 2 * 2 } else { maximum }
}

pub fn Book.allows_blanks(self, blanks: Count, after_page: Int) -> Bool {
  claim result == @permits(blanks, after_page)

  match @maximums.get(after_page) {
    some(some(maximum)) => blanks <= maximum
    some(none) => true
    none => false
  }
}

// Reads a list such as "front:2,after-12,back", or "none".
pub fn parse_allowances(text: Str) -> List<Allowance> {
  var allowances = List<Allowance>()
  if text == "none" { return allowances }
  for word in text.split(',') {
    allowances.push(parse_allowance(word.trim()) else fail BookError.unreadable_allowance)
  }

  allowances
}

fn parse_allowance(text: Str) -> Allowance? {
  (name, digits) = text.cut(':')
  place: Place = match name {
    "front" => :front
    "back" => :back
    else => :after(try parse_count(try name.strip_prefix("after-")))
  }

  maximum = digits else return Allowance { place }
  Allowance { place, maximum: try parse_count(maximum) }
}

pub fn format_allowances(allowances: [Allowance]) -> Text {
  if allowances.is_empty() { "none" } else { allowances.map(each => "{each}").join(",") }
}
