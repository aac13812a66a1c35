// Measures a plan as the binder would by hand, a position at a time. It shares no logic with
// measuring.stet: it goes by how each page is turned, and by which hand its face is on.
import ./lengths { Length }
import ./measuring { Setup }
import ./paper
import ./plans { Plan, Position, Rotation, Side, Signature }
import ./samples { filled }
import ./schemes { Edge }

type Exact = Decimal(4)

fn exact(length: Length) -> Exact { Exact.units(length.units * 10) }

fn shown(length: Exact) -> Text { length.text().without_trailing_zeros() }

type Face { depth: Int, is_right_hand: Bool, rotation: Rotation }

// A blank is measured as a page in its place would be, so this fills the signature with pages.
fn faces_of(signature: Signature) -> Map<Position, Face> {
  size = signature.scheme.size
  full = filled(signature.scheme)
  var faces = Map<Position, Face>()
  for index, face in paper.read_book([full]) {
    at = face.printed_at
    :page(_, rotation) = full.sheets[at.sheet - 1].side(at.side)[at.row - 1][at.column - 1]
      else panic("it has no blanks")
    (leaves_before, leaves_after) = (index / 2, (size - 1 - index) / 2)
    faces[at] = Face {
      depth: min(leaves_before, leaves_after),
      is_right_hand: index % 2 == 0,
      rotation,
    }
  }

  faces
}

// Returns the space to the page's left and above it, once its panel is turned as it's printed.
fn margins(face: Face, setup: Setup, creep: Exact) -> (Exact, Exact) {
  gap = creep - exact(setup.thickness) * face.depth
  rest = creep + exact(setup.trim.fore_edge) - gap
  (left, right) = if face.is_right_hand { (gap, rest) } else { (rest, gap) }
  match face.rotation {
    :upright => (left, exact(setup.trim.head))
    :head_right => (exact(setup.trim.foot), left)
    :upside_down => (right, exact(setup.trim.foot))
    :head_left => (exact(setup.trim.head), right)
  }
}

// The width of the gripped strip, if it's along this edge of the paper's front.
fn strip(setup: Setup, edge: Edge) -> Exact? {
  grip = try setup.grip
  if grip.edge == edge { exact(grip.length) } else { none }
}

// Shares out the spare paper between two opposite edges, and returns the first one's share.
fn share(spare: Exact, first_strip: Exact?, second_strip: Exact?) -> Exact {
  match (first_strip, second_strip) {
    (some(first), _) => first
    (_, some(second)) => spare - second
    else => spare.div(2, :down)
  }
}

pub data Refusal { message: Text }

// Returns what the command should print.
pub fn measure(plan: Plan, setup: Setup) -> Text {
  Setup { page, trim, thickness, .. } = setup
  faces = plan.signatures.map(signature => faces_of(signature))
  depths = faces.flat_map(each => each.map((_, face) => face.depth))
  creep = exact(thickness) * (depths.max() else 0)
  wide = creep + exact(page.width) + exact(trim.fore_edge)
  high = exact(trim.head) + exact(page.height) + exact(trim.foot)
  var text = "book width {shown(exact(page.width) + creep)} height {shown(exact(page.height))}\n"
  (left_strip, right_strip) = (strip(setup, :left), strip(setup, :right))
  (top_strip, bottom_strip) = (strip(setup, :top), strip(setup, :bottom))
  var number = 0
  for index, signature in plan.signatures {
    is_sideways = faces[index].any((_, face) => face.rotation is :head_left | :head_right)
    (across, down) = if is_sideways { (high, wide) } else { (wide, high) }
    for sheet_index, sheet in signature.sheets {
      number += 1
      (rows, columns) = (sheet.front.size, sheet.front[0].size)
      (width, height) = (across * columns, down * rows)
      (paper_width, paper_height) = if setup.paper is some(stock) {
        (exact(stock.width), exact(stock.height))
      } else {
        (width, height)
      }

      needed_width = (left_strip else 0) + width + (right_strip else 0)
      needed_height = (top_strip else 0) + height + (bottom_strip else 0)
      if needed_width > paper_width or needed_height > paper_height {
        needs = "{shown(needed_width)}x{shown(needed_height)}"
        stock = "{shown(paper_width)}x{shown(paper_height)}"
        fail Refusal { message: "sheet {number} needs {needs}, but the paper is {stock}" }
      }

      top = share(paper_height - height, top_strip, bottom_strip)
      for side in Side.all {
        // Turning the paper over takes the strip to the other hand.
        left = match side {
          :front => share(paper_width - width, left_strip, right_strip)
          :back => share(paper_width - width, right_strip, left_strip)
        }

        text.add("sheet {number} {side.name} left {shown(left)} top {shown(top)}")
        text.add(" width {shown(width)} height {shown(height)}\n")
        for column in 1..columns { text.add("crease left {shown(left + across * column)}\n") }
        for row in 1..rows { text.add("crease top {shown(top + down * row)}\n") }
        for row, slots in sheet.side(side) {
          for column, slot in slots {
            at = Position {
              signature: 1,
              sheet: sheet_index + 1,
              side,
              row: row + 1,
              column: column + 1,
            }

            face = faces[index].get(at) else panic("every position is a face")
            (x, y) = margins(face, setup, creep)
            place = "left {shown(left + across * column + x)} top {shown(top + down * row + y)}"
            text.add(match slot {
              :blank => "blank {place}\n"
              :page(page_number, _) =>
                "page {page_number} {place} rotation {face.rotation.degrees}\n"
            })
          }
        }
      }
    }
  }

  text
}
