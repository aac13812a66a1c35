// How a signature of one size is folded.
//
// The sheet lies on the table with its front facing down, and isn't turned between folds. Each fold
// goes through every layer. The last one makes the spine.
import ./counts { Count, parse_count }

// An edge of the paper, as the binder sees it on the table.
pub type Edge = left | right | top | bottom

pub fn Edge.is_vertical(self) -> Bool { self is :left | :right }

// Whether a flap ends up on top of the rest (a valley fold) or beneath it (a mountain fold).
pub type Direction = over | under

pub data Fold {
  edge: Edge,  // the edge that moves
  direction: Direction = :over,
  width: Count? = none,  // how many rows or columns of pages move, or none for half
}

// Reads a fold such as "left", "top-under" or "top:1".
pub fn Fold.parse(text: Str) -> Fold? {
  (motion, digits) = text.cut(':')
  (edge, direction) = motion.cut('-')
  var fold = Fold { edge: try Edge.from_name(edge) }
  if direction is some(name) { fold.direction = try Direction.from_name(name) }
  if digits is some(width) { fold.width = try parse_count(width) }
  fold
}

pub Fold is Shown {
  fn text(self) -> Text {
    var text = "{@edge.name}"
    if @direction is :under { text.add("-under") }
    if @width is some(width) { text.add(":{width}") }
    text
  }
}

// A signature's size in pages, and the folds that make it. Each side of a sheet has `rows` by
// `columns` pages. If the size is more than a sheet holds, several sheets are folded one by one,
// and each goes inside the one before it.
pub type Scheme {
  pub readonly size: Count,
  pub readonly folds: List<Fold>,
  pub readonly rows: Count,
  pub readonly columns: Count,
} where folds.size > 0
  claim @rows == span_before(@folds, 0, false) and @columns == span_before(@folds, 0, true)
  claim every index in 0..@folds.size { flap_fits(@folds, index) }
  claim @size % (2 * @rows * @columns) == 0

// How many pages wide (or else high) the paper is, just before the fold at this index.
pub spec fn span_before(folds: [Fold], index: Int, is_width: Bool) -> Int {
  decreases folds.size - index
  claim result >= 1

  if not (0 <= index < folds.size) { return 1 }
  after = span_before(folds, index + 1, is_width)
  if folds[index].edge.is_vertical() == is_width {
    after + (folds[index].width else after)
  } else {
    after
  }
}

// The flap is no wider than the paper that it lands on.
pub spec fn flap_fits(folds: [Fold], index: Int) -> Bool {
  require 0 <= index < folds.size

  if folds[index].width is some(width) {
    width <= span_before(folds, index + 1, folds[index].edge.is_vertical())
  }
}

pub Scheme is Equal

// Folds are numbered from 1.
pub type SchemeError =
  | unreadable
  | unreadable_fold(fold: Int)
  | no_folds
  | flap_too_wide(fold: Int)
  | loose_leaf(fold: Int)
  | too_many_folds(size: Int)
  | partial_sheet(size: Int, sheet_size: Int)

pub SchemeError is Shown {
  fn text(self) -> Text {
    match self {
      :unreadable => "expected a size and its folds, such as 16=right,top,left"
      :unreadable_fold(fold) => "fold {fold} isn't a fold, such as left, top-under or top:1"
      :no_folds => "a signature needs at least one fold"
      :flap_too_wide(fold) => "fold {fold} moves more than half of the paper"
      :loose_leaf(fold) =>
        "fold {fold} makes a leaf that isn't held at the spine, and would fall out when trimmed"
      :too_many_folds(size) => "these folds make a sheet of more than {size} pages"
      :partial_sheet(size, sheet_size) =>
        "these folds make a sheet of {sheet_size} pages, and {size} isn't a multiple of that"
    }
  }
}

pub fn Scheme.new(size: Count, take folds: List<Fold>) -> Scheme {
  claim if succeeds { result.size == size and result.folds == old folds }

  spine = folds.last() else fail SchemeError.no_folds

  // The folded bundle is one page large. Opening it a fold at a time gives the sheet's size.
  var rows = 1, columns = 1
  for index, fold in reverse folds {
    invariant rows == span_before(folds, index, false)
      and columns == span_before(folds, index, true)
    invariant every later in index..folds.size { flap_fits(folds, later) }

    edit span = if fold.edge.is_vertical() { columns } else { rows }
    width: Int = fold.width else span
    if width > span { fail SchemeError.flap_too_wide(index + 1) }

    // Leaves are sewn in pairs through the spine, so a fold parallel to it can't split a pair.
    is_parallel = index < folds.size - 1 and fold.edge.is_vertical() == spine.edge.is_vertical()
    if is_parallel and width % 2 == 1 { fail SchemeError.loose_leaf(index + 1) }

    span += width
    if 2 * rows * columns > size { fail SchemeError.too_many_folds(size) }
  }

  sheet_size = 2 * rows * columns
  if size % sheet_size != 0 { fail SchemeError.partial_sheet(size, sheet_size) }
  Scheme { size, folds, rows, columns }
}

// Reads a scheme such as "16=right,top,left".
pub fn Scheme.parse(text: Str) -> Scheme {
  (digits, some(words)) = text.cut('=') else fail SchemeError.unreadable
  size = parse_count(digits.trim()) else fail SchemeError.unreadable
  var folds = List<Fold>()
  for word in words.split(',') {
    fold = Fold.parse(word.trim()) else fail SchemeError.unreadable_fold(folds.size + 1)
    folds.push(fold)
  }

  Scheme(size, folds)
}

pub Scheme is Shown {
  fn text(self) -> Text { "{@size}={@folds.map(fold => "{fold}").join(",")}" }
}

pub fn Scheme.leaves_per_sheet(self) -> Int { @rows * @columns }

pub fn Scheme.sheet_count(self) -> Int { @size / (2 * @leaves_per_sheet()) }

// The edge of the folded bundle that the last crease lies along.
pub fn Scheme.spine(self) -> Edge { @folds[@folds.size - 1].edge }
