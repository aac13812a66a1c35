// Places one signature's pages on its sheets, by tracing each leaf of the finished bundle back
// through the folds to the flat sheet.
//
// This is what the simulation checks, so it mustn't share code with folding.stet or bindery.stet.
import ./counts { Count }
import ./plans { Rotation, Sheet, Side, Signature, Slot }
import ./schemes { Edge, Fold, Scheme }

// `pages` has the signature's page numbers in reading order, with none for each blank.
pub fn lay_out(scheme: Scheme, pages: [Count?]) -> Signature {
  require pages.size == scheme.size
  claim result.scheme == scheme

  leaves = trace_leaves(scheme)
  sheets = List.filled_by(scheme.sheet_count(), index => {
    // The sheets around this one take as many pages from the start as from the end.
    outside = index * leaves.size
    own = pages[outside..pages.size - outside]
    print_sheet(scheme, leaves, own.first_items(leaves.size) + own.last_items(leaves.size))
  })

  Signature { scheme, sheets }
}

fn print_sheet(scheme: Scheme, leaves: [Leaf], pages: [Count?]) -> Sheet {
  blank_side = List.filled(scheme.rows, List.filled(scheme.columns, Slot.blank))
  var sheet = Sheet { front: blank_side, back: blank_side }
  for index, page in pages {
    number = page else continue
    leaf = leaves[index / 2]
    is_recto = index % 2 == 0

    // The back is the side that faces up, so the front is seen from the other direction.
    side: Side = if is_recto == leaf.is_recto_up { :back } else { :front }
    column = if side is :back { leaf.column } else { scheme.columns - 1 - leaf.column }
    sheet.side(side)[leaf.row][column] = :page(number, rotation(leaf.head, side))
  }

  sheet
}

table rotation(head: Edge, side: Side) -> Rotation {
  :top    | _      => :upright
  :bottom | _      => :upside_down
  :left   | :back  => :head_left
  :left   | :front => :head_right
  :right  | :back  => :head_right
  :right  | :front => :head_left
}

// Where a leaf is on the table, at some stage of unfolding.
type Leaf { row: Int = 0, column: Int = 0, layers_above: Int, head: Edge, is_recto_up: Bool = true }

// Returns where each of a sheet's leaves lies when it's flat, in reading order.
fn trace_leaves(scheme: Scheme) -> List<Leaf> {
  creases = creases_of(scheme)
  List.filled_by(scheme.leaves_per_sheet(), layers_above => {
    var leaf = Leaf { layers_above, head: head_beside(scheme.spine()) }
    for crease in reverse creases { leaf.unfold(crease) }
    leaf
  })
}

table head_beside(spine: Edge) -> Edge {
  :left   => :top
  :top    => :right
  :right  => :bottom
  :bottom => :left
}

// A fold, and how thick the paper was before it. The pile that's `distance` from the moving edge
// and `offset` along the crease had `from_edge[distance] * along[offset]` layers.
type Crease { fold: Fold, width: Int, from_edge: List<Int>, along: List<Int> }

fn creases_of(scheme: Scheme) -> List<Crease> {
  var by_row = List.filled(scheme.rows, 1), by_column = List.filled(scheme.columns, 1)
  var creases = List<Crease>()
  for fold in scheme.folds {
    along = copy (if fold.edge.is_vertical() { by_row } else { by_column })
    edit thickness = if fold.edge.is_vertical() { by_column } else { by_row }
    width: Int = fold.width else (thickness.size / 2)
    if is_far(fold.edge) { thickness.reverse() }
    creases.push(Crease { fold, width, from_edge: thickness, along })

    for distance in 0..width { thickness[2 * width - 1 - distance] += thickness[distance] }
    thickness.remove_range(0, width)
    if is_far(fold.edge) { thickness.reverse() }
  }

  creases
}

// Rows and columns are counted toward these edges.
fn is_far(edge: Edge) -> Bool { edge is :right | :bottom }

fn Leaf.unfold(edit self, crease: Crease) {
  Crease { fold, width, from_edge, along } = crease
  (index, offset) = if fold.edge.is_vertical() { (@column, @row) } else { (@row, @column) }
  from_crease = if is_far(fold.edge) { from_edge.size - width - 1 - index } else { index }

  // The leaf's pile is made of two, one above the other: the flap's, and the one that stayed put.
  flap = if from_crease < width { from_edge[width - 1 - from_crease] * along[offset] } else { 0 }
  stayed = from_edge[width + from_crease] * along[offset]
  is_flap_upper = fold.direction is :over
  upper = if is_flap_upper { flap } else { stayed }
  is_in_flap = (@layers_above < upper) == is_flap_upper
  if @layers_above >= upper { @layers_above -= upper }

  if is_in_flap {
    @layers_above = flap - 1 - @layers_above
    @is_recto_up = not @is_recto_up
    if @head.is_vertical() == fold.edge.is_vertical() { @head = opposite(@head) }
  }

  distance = if is_in_flap { width - 1 - from_crease } else { width + from_crease }
  unfolded = if is_far(fold.edge) { from_edge.size - 1 - distance } else { distance }
  if fold.edge.is_vertical() { @column = unfolded } else { @row = unfolded }
}

table opposite(edge: Edge) -> Edge {
  :left   => :right
  :right  => :left
  :top    => :bottom
  :bottom => :top
}
