// A third opinion on folding, which shares no logic with the layout or the simulation. Each piece
// of paper is a rigid body in space, and a fold is a half turn about a line. x runs to the right, y
// toward the binder and z up from the table. A page is 2 units wide, so its center is at odd x and
// y.
import sim
import ./bindery
import ./plans { Grid, Rotation, Sheet, Signature, Slot }
import ./samples { any_scheme }
import ./schemes { Direction, Edge, Fold, Scheme }

type Vector { x: Int, y: Int, z: Int }

// One side of a piece. `normal` points out of it, and `top` and `right` are its printed directions.
type Print { number: Int, center: Vector, normal: Vector, top: Vector, right: Vector }

// Numbers every position on the front, and then on the back, in the order that a plan lists them.
fn flat_sheet(rows: Int, columns: Int) -> List<Print> {
  var prints = List<Print>()
  for facing in [-1, 1] {
    for row in 0..rows {
      for column in 0..columns {
        prints.push(Print {
          number: prints.size + 1,
          center: Vector { x: columns + facing * (2 * column + 1 - columns), y: 2 * row + 1, z: 0 },
          normal: Vector { x: 0, y: 0, z: facing },
          top: Vector { x: 0, y: -1, z: 0 },
          right: Vector { x: facing, y: 0, z: 0 },
        })
      }
    }
  }

  prints
}

table toward(edge: Edge) -> Vector {
  :left   => Vector { x: -1, y: 0, z: 0 }
  :right  => Vector { x: 1, y: 0, z: 0 }
  :top    => Vector { x: 0, y: -1, z: 0 }
  :bottom => Vector { x: 0, y: 1, z: 0 }
}

fn Vector.dot(self, other: Vector) -> Int { @x * other.x + @y * other.y + @z * other.z }

fn Vector.cross(self, b: Vector) -> Vector {
  Vector { x: @y * b.z - @z * b.y, y: @z * b.x - @x * b.z, z: @x * b.y - @y * b.x }
}

// A half turn about the level line that's `crease` along `outward`, and `height` above the table.
fn Vector.swung(self, outward: Vector, crease: Int = 0, height: Int = 0) -> Vector {
  shift = 2 * (crease - @dot(outward))
  Vector { x: @x + shift * outward.x, y: @y + shift * outward.y, z: 2 * height - @z }
}

fn folded(take prints: List<Print>, folds: [Fold]) -> List<Print> {
  var clearance = 1
  for fold in folds {
    outward = toward(fold.edge)
    reaches = prints.map(print => print.center.dot(outward)).sorted()
    furthest = reaches[reaches.size - 1]
    crease = if fold.width is some(width) {
      furthest + 1 - 2 * width
    } else {
      (reaches[0] + furthest) / 2
    }

    height = if fold.direction is :over { clearance } else { -clearance }
    for edit print in prints {
      if print.center.dot(outward) < crease { continue }
      print.center = print.center.swung(outward, crease, height)
      print.normal = print.normal.swung(outward)
      print.top = print.top.swung(outward)
      print.right = print.right.swung(outward)
    }

    clearance *= 4
  }

  prints
}

// What a reader sees of a print, when the bundle lies with its spine on their left.
fn seen(print: Print, printed: Rotation, spine: Edge) -> Slot {
  sign = if printed is :upright | :head_right { 1 } else { -1 }
  head = if printed is :upright | :upside_down { print.top } else { print.right }
  away = sign * head.dot(Vector { x: 0, y: 0, z: 1 }.cross(toward(spine)))
  leftward = sign * head.dot(toward(spine)) * print.normal.z
  :page(print.number, match (away, leftward) {
    (1, _) => :upright
    (-1, _) => :upside_down
    (_, 1) => :head_left
    else => :head_right
  })
}

fn numbered(scheme: Scheme, first: Int, rotation: Rotation) -> Grid {
  List.filled_by(scheme.rows, row => {
    List.filled_by(
      scheme.columns,
      column => Slot.page(first + row * scheme.columns + column, rotation),
    )
  })
}

test "the simulation reads a sheet as paper in space would" (rotation: Rotation, _seed: u64) {
  drawn = any_scheme()
  scheme = Scheme(2 * drawn.rows * drawn.columns, drawn.folds)
  sheet = Sheet {
    front: numbered(scheme, 1, rotation),
    back: numbered(scheme, 1 + scheme.size / 2, rotation),
  }

  var prints = folded(flat_sheet(scheme.rows, scheme.columns), scheme.folds)
  prints.sort_by(print => (-print.center.z, -print.normal.z))
  spine = scheme.folds[scheme.folds.size - 1].edge
  expect bindery.bind([Signature { scheme, sheets: [sheet] }]).map(face => face.slot)
    == prints.map(print => seen(print, rotation, spine))
}

// The thread goes through the last crease, so it holds a leaf only if the paper carries on across
// that line: just before the last fold, a neighbor from the flat sheet lies in the other pile.
fn every_leaf_is_sewn(rows: Int, columns: Int, folds: [Fold]) -> Bool {
  flat = flat_sheet(rows, columns)
  open = folded(flat, folds[..folds.size - 1])
  open.all(
    a => open.any(b => is_beside(a, b) and is_beside(flat[a.number - 1], flat[b.number - 1]))
  )
}

fn is_beside(a: Print, b: Print) -> Bool {
  (a.center.x - b.center.x).abs() + (a.center.y - b.center.y).abs() == 2
}

test "folds are refused exactly when trimming would cut a leaf loose" (_seed: u64) {
  var folds = List<Fold>(), rows = 1, columns = 1
  for _ in 0..=Sim.below(6) {
    edge = sim.one_of(Edge.all)
    edit span = if edge is :left | :right { columns } else { rows }
    width = 1 + Sim.below(span)
    folds.insert(0, Fold { edge, direction: sim.one_of(Direction.all), width })
    span += width
  }

  if every_leaf_is_sewn(rows, columns, folds) {
    scheme = Scheme(2 * rows * columns, folds)
    expect (scheme.rows, scheme.columns) == (rows, columns)
  } else {
    expect Scheme(2 * rows * columns, folds) fails :loose_leaf(_)
  }
}
