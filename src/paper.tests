// A third opinion on folding, which shares no logic with the layout or the simulation. Each piece
// of paper is a rigid body in space, and a fold is a half turn about a line. x runs to the right, y
// toward the binder and z up from the table. A page is 2 units wide, so its center is at odd x and
// y.
import sim
import ./bindery { Face }
import ./plans { Position, Rotation, Sheet, Side, Signature, Slot }
import ./samples { any_signature }
import ./schemes { Direction, Edge, Fold, Scheme }

type Vector { x: Int, y: Int, z: Int }

// One side of a piece. `normal` points out of it, and `top` and `right` are its printed directions.
type Print { at: Position, center: Vector, normal: Vector, top: Vector, right: Vector }

// Lists every position on the front, and then on the back, in the order that a plan does.
fn flat_sheet(rows: Int, columns: Int, signature: Int = 1, sheet: Int = 1) -> List<Print> {
  var prints = List<Print>()
  for (side, facing) in [(Side.front, -1), (Side.back, 1)] {
    for row in 0..rows {
      for column in 0..columns {
        prints.push(Print {
          at: Position { signature, sheet, side, row: row + 1, column: column + 1 },
          center: Vector { x: columns + facing * (2 * column + 1 - columns), y: 2 * row + 1, z: 0 },
          normal: Vector { x: 0, y: 0, z: facing },
          top: Vector { x: 0, y: -1, z: 0 },
          right: Vector { x: facing, y: 0, z: 0 },
        })
      }
    }
  }

  prints
}

table toward(edge: Edge) -> Vector {
  :left   => Vector { x: -1, y: 0, z: 0 }
  :right  => Vector { x: 1, y: 0, z: 0 }
  :top    => Vector { x: 0, y: -1, z: 0 }
  :bottom => Vector { x: 0, y: 1, z: 0 }
}

fn Vector.dot(self, other: Vector) -> Int { @x * other.x + @y * other.y + @z * other.z }

fn Vector.cross(self, b: Vector) -> Vector {
  Vector { x: @y * b.z - @z * b.y, y: @z * b.x - @x * b.z, z: @x * b.y - @y * b.x }
}

// A half turn about the level line that's `crease` along `outward`, and `height` above the table.
fn Vector.swung(self, outward: Vector, crease: Int = 0, height: Int = 0) -> Vector {
  shift = 2 * (crease - @dot(outward))
  Vector { x: @x + shift * outward.x, y: @y + shift * outward.y, z: 2 * height - @z }
}

// A height that all of the paper is within, above the table and below it.
fn clearance(prints: [Print]) -> Int {
  1 + (prints.map(print => print.center.z.abs()).max() else 0)
}

fn folded(take prints: List<Print>, folds: [Fold]) -> List<Print> {
  for fold in folds {
    outward = toward(fold.edge)
    reaches = prints.map(print => print.center.dot(outward)).sorted()
    furthest = reaches[reaches.size - 1]
    crease = if fold.width is some(width) {
      furthest + 1 - 2 * width
    } else {
      (reaches[0] + furthest) / 2
    }

    height = if fold.direction is :over { clearance(prints) } else { -clearance(prints) }
    for edit print in prints {
      if print.center.dot(outward) < crease { continue }
      print.center = print.center.swung(outward, crease, height)
      print.normal = print.normal.swung(outward)
      print.top = print.top.swung(outward)
      print.right = print.right.swung(outward)
    }
  }

  prints
}

// The model finds this for itself, since the code that it checks relies on `Scheme.spine`.
fn spine_of(signature: Signature) -> Edge {
  signature.scheme.folds[signature.scheme.folds.size - 1].edge
}

// Returns the folded signature's faces, from the top down.
//
// Nested sheets, opened at their spines, are a stack with the innermost on the inside of the
// crease. So this makes every fold but the last in each sheet, stacks them, and closes the whole
// stack.
fn bundle(signature: Signature, number: Int, first_sheet: Int) -> List<Print> {
  scheme = signature.scheme
  last = scheme.folds.size - 1
  inward = if scheme.folds[last].direction is :over { 1 } else { -1 }
  var stack = List<Print>()
  for index in 0..signature.sheets.size {
    flat = flat_sheet(scheme.rows, scheme.columns, number, first_sheet + index)
    var open = folded(flat, scheme.folds[..last])
    lift = inward * index * 2 * clearance(open)
    for edit print in open { print.center.z += lift }
    stack += open
  }

  folded(stack, scheme.folds[last..]).sorted_by(print => (-print.center.z, -print.normal.z))
}

// How a reader sees a page turned, when the bundle lies with its spine on their left.
fn seen(print: Print, printed: Rotation, spine: Edge) -> Rotation {
  sign = if printed is :upright | :head_right { 1 } else { -1 }
  head = if printed is :upright | :upside_down { print.top } else { print.right }
  away = sign * head.dot(Vector { x: 0, y: 0, z: 1 }.cross(toward(spine)))
  leftward = sign * head.dot(toward(spine)) * print.normal.z
  match (away, leftward) {
    (1, _) => :upright
    (-1, _) => :upside_down
    (_, 1) => :head_left
    else => :head_right
  }
}

// Binds the sheets as paper in space, and returns the faces from the top of the book down.
pub fn read_book(signatures: [Signature]) -> List<Face> {
  var faces = List<Face>(), first_sheet = 1
  for index, signature in signatures {
    spine = spine_of(signature)
    for print in bundle(signature, index + 1, first_sheet) {
      Sheet { front, back } = signature.sheets[print.at.sheet - first_sheet]
      grid = if print.at.side is :front { front } else { back }
      slot: Slot = match grid[print.at.row - 1][print.at.column - 1] {
        :blank => :blank
        :page(number, printed) => :page(number, seen(print, printed, spine))
      }

      faces.push(Face { printed_at: print.at, slot })
    }

    first_sheet += signature.sheets.size
  }

  faces
}

// Which edges of a position, as it's printed, end up at the book's spine and at its head.
pub data Binding { at: Position, spine: Edge, head: Edge }

// Returns them for each face of a signature that's bound by itself, from the top down.
pub fn bindings(signature: Signature) -> List<Binding> {
  spine = toward(spine_of(signature))
  head = Vector { x: 0, y: 0, z: 1 }.cross(spine)
  bundle(signature, 1, 1).map(print => {
    Binding { at: print.at, spine: print.edge_toward(spine), head: print.edge_toward(head) }
  })
}

fn Print.edge_toward(self, direction: Vector) -> Edge {
  match (@top.dot(direction), @right.dot(direction)) {
    (1, _) => :top
    (-1, _) => :bottom
    (_, 1) => :right
    else => :left
  }
}

test "the simulation reads any sheets as paper in space would" (_seed: u64) {
  signatures = List.filled_by(1 + Sim.below(3), _ => any_signature())
  expect bindery.bind(signatures) == read_book(signatures)
}

test "the simulation nests two sheets as paper would, for any three folds or fewer" {
  var folds = List<Fold>()
  for _ in 0..each(1..4) {
    folds.push(Fold { edge: each(Edge.all), direction: each(Direction.all) })
  }

  signature = samples.numbered(Scheme(4 << folds.size, folds))
  expect bindery.bind([signature]) == read_book([signature])
}

test "the model agrees with the traditional imposition of two nested quartos" {
  signature = samples.nested_quartos()
  expect read_book([signature]).map(face => face.slot)
    == samples.row_of(List.filled_by(16, index => index + 1))
}

// The thread goes through the last crease, so it holds a leaf only if the paper carries on across
// that line: just before the last fold, a neighbor from the flat sheet lies in the other pile.
fn every_leaf_is_sewn(rows: Int, columns: Int, folds: [Fold]) -> Bool {
  flat = flat_sheet(rows, columns)
  open = folded(flat, folds[..folds.size - 1])
  pieces = List.filled_by(flat.size, index => index)
  pieces.all(a => pieces.any(b => is_beside(open[a], open[b]) and is_beside(flat[a], flat[b])))
}

fn is_beside(a: Print, b: Print) -> Bool {
  (a.center.x - b.center.x).abs() + (a.center.y - b.center.y).abs() == 2
}

test "folds are refused exactly when trimming would cut a leaf loose" (_seed: u64) {
  var folds = List<Fold>(), rows = 1, columns = 1
  for _ in 0..=Sim.below(6) {
    edge = sim.one_of(Edge.all)
    edit span = if edge is :left | :right { columns } else { rows }
    width = 1 + Sim.below(span)
    folds.insert(0, Fold { edge, direction: sim.one_of(Direction.all), width })
    span += width
  }

  if every_leaf_is_sewn(rows, columns, folds) {
    scheme = Scheme(2 * rows * columns, folds)
    expect (scheme.rows, scheme.columns) == (rows, columns)
  } else {
    expect Scheme(2 * rows * columns, folds) fails :loose_leaf(_)
  }
}
