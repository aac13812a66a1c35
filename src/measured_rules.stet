// What the binder can count on in any measurements. The rules read only the numbers that are
// handed over, and know nothing of how those were worked out.
import ./folding { Layer }
import ./lengths { Distance, distance }
import ./measuring {
  Corner, Extent, MeasuredGrid, MeasuredSheet, MeasuredSignature, Outline, Setup,
}
import ./plans { Grid, Side, Signature }
import ./schemes { Edge }

// Each position of the plan is measured once, with the page or blank that the plan has there.
pub spec fn has_slots_of(signature: Signature, measured: MeasuredSignature) -> Bool {
  measured.sheets.size == signature.sheets.size and every index, sheet in signature.sheets {
    same_slots(sheet.front, measured.sheets[index].front)
      and same_slots(sheet.back, measured.sheets[index].back)
  }
}

pub spec fn same_slots(grid: Grid, measured: MeasuredGrid) -> Bool {
  measured.size == grid.size and every row, slots in grid {
    measured[row].size == slots.size
      and every column, slot in slots { measured[row][column].slot == slot }
  }
}

// No page crosses a crease, leaves its sheet or overlaps another.
pub spec fn keeps_pages_clear(measured: MeasuredSignature) -> Bool {
  every sheet in measured.sheets {
    is_clear(sheet.front, measured.front, measured)
      and is_clear(sheet.back, measured.back, measured)
  }
}

pub spec fn is_clear(grid: MeasuredGrid, outline: Outline, measured: MeasuredSignature) -> Bool {
  opaque
  every row, slots in grid {
    every column, each in slots {
      is_on_sheet(each.corner, outline.corner, measured)
        and crosses_no_crease(each.corner, outline, measured.page)
        and every other_row, others in grid {
          every other_column, other in others {
            (other_row == row and other_column == column)
              or are_apart(each.corner, other.corner, measured)
          }
        }
    }
  }
}

spec fn is_on_sheet(at: Corner, corner: Corner, measured: MeasuredSignature) -> Bool {
  MeasuredSignature { sheet, page, .. } = measured
  corner.left <= at.left
    and at.left + page.width <= corner.left + sheet.width
    and corner.top <= at.top
    and at.top + page.height <= corner.top + sheet.height
}

spec fn crosses_no_crease(at: Corner, outline: Outline, page: Extent) -> Bool {
  (every left in outline.vertical_creases { not (at.left < left < at.left + page.width) })
    and every top in outline.horizontal_creases { not (at.top < top < at.top + page.height) }
}

spec fn are_apart(one: Corner, other: Corner, measured: MeasuredSignature) -> Bool {
  page = measured.page
  one.left + page.width <= other.left
    or other.left + page.width <= one.left
    or one.top + page.height <= other.top
    or other.top + page.height <= one.top
}

// Each sheet lies wholly on the paper.
pub spec fn is_on_paper(measured: MeasuredSignature, setup: Setup) -> Bool {
  every side: Side {
    every edge: Edge { room_at(edge, side, measured, setup) >= 0 }
  }
}

// Neither side of a sheet reaches into the gripped strip.
pub spec fn keeps_off_strip(measured: MeasuredSignature, setup: Setup) -> Bool {
  if setup.grip is some(grip) {
    every side: Side {
      room_at(grip.edge, side, measured, setup) >= Int(distance(grip.length))
    }
  }
}

// A sheet is exactly the grip's length from its edge, and is centred any way that isn't gripped.
pub spec fn is_where_asked(measured: MeasuredSignature, setup: Setup) -> Bool {
  every side: Side {
    is_centred_across =
      room_at(:left, side, measured, setup) == room_at(:right, side, measured, setup)
    is_centred_down =
      room_at(:top, side, measured, setup) == room_at(:bottom, side, measured, setup)
    if setup.grip is some(grip) {
      room_at(grip.edge, side, measured, setup) == Int(distance(grip.length))
        and if grip.edge is :left | :right { is_centred_down } else { is_centred_across }
    } else {
      is_centred_across and is_centred_down
    }
  }
}

// The space between one side of a sheet and an edge of the paper. The edge is named from the front,
// so the left one is on the back's right.
spec fn room_at(edge: Edge, side: Side, measured: MeasuredSignature, setup: Setup) -> Int {
  paper = paper_for(measured.sheet, setup)
  Corner { left, top } = if side is :front { measured.front.corner } else { measured.back.corner }
  right = paper.width - left - measured.sheet.width
  Int(match edge {
    :left => if side is :front { left } else { right }
    :right => if side is :front { right } else { left }
    :top => top
    :bottom => paper.height - top - measured.sheet.height
  })
}

pub spec fn paper_for(sheet: Extent, setup: Setup) -> Extent {
  if setup.paper is some(paper) {
    Extent { width: distance(paper.width), height: distance(paper.height) }
  } else {
    sheet
  }
}

// The sheet's edges, its creases and its pages are each exactly behind those on the other side.
pub spec fn is_back_to_back(measured: MeasuredSignature, setup: Setup) -> Bool {
  paper_width = paper_for(measured.sheet, setup).width
  outlines_back_up(measured, paper_width)
    and every sheet in measured.sheets { backs_up(sheet, measured.page, paper_width) }
}

pub spec fn outlines_back_up(measured: MeasuredSignature, paper_width: Distance) -> Bool {
  opaque
  MeasuredSignature { front, back, sheet, .. } = measured
  count = front.vertical_creases.size
  is_behind(back.corner, front.corner, sheet.width, paper_width)
    and back.horizontal_creases == front.horizontal_creases
    and back.vertical_creases.size == count
    and every index, left in front.vertical_creases {
      left == paper_width - back.vertical_creases[count - 1 - index]
    }
}

pub spec fn backs_up(sheet: MeasuredSheet, page: Extent, paper_width: Distance) -> Bool {
  opaque
  sheet.back.size == sheet.front.size and every row, slots in sheet.front {
    sheet.back[row].size == slots.size and every column, front in slots {
      back = sheet.back[row][slots.size - 1 - column]
      is_behind(back.corner, front.corner, page.width, paper_width)
    }
  }
}

// The paper is turned over from left to right. So a face is as far from its left edge as the one
// behind it is from its right edge.
pub spec fn is_behind(back: Corner, front: Corner, width: Distance, paper_width: Distance) -> Bool {
  front.top == back.top and front.left == paper_width - (back.left + width)
}

// `leaves` are the folded signature's, from the top down. Each is pushed out by its depth times the
// thickness. Then the knife finds every page's head, foot and fore-edge in the same place, and
// takes just the trim and what sticks out. This measures the back of each sheet, which the front
// then follows, as the two are back to back.
pub spec fn lines_up(
  measured: MeasuredSignature,
  spine: Edge,
  leaves: [(Int, Layer)],
  setup: Setup,
  book: Extent,
) -> Bool {
  opaque
  every index, (sheet, layer) in leaves {
    is_measured(sheet, layer, measured)
      and leaf_lines_up(
        measured,
        spine,
        sheet,
        layer,
        min(index, leaves.size - 1 - index),
        setup,
        book,
      )
  }
}

pub spec fn is_measured(sheet: Int, layer: Layer, measured: MeasuredSignature) -> Bool {
  0 <= sheet < measured.sheets.size
    and 0 <= layer.row < measured.sheets[sheet].back.size
    and 0 <= layer.column < measured.sheets[sheet].back[layer.row].size
}

pub spec fn leaf_lines_up(
  measured: MeasuredSignature,
  spine: Edge,
  sheet: Int,
  layer: Layer,
  depth: Int,
  setup: Setup,
  book: Extent,
) -> Bool {
  require is_measured(sheet, layer, measured)

  at = measured.sheets[sheet].back[layer.row][layer.column].corner
  head = clockwise_from(spine)
  fore_edge = clockwise_from(head)
  foot = clockwise_from(fore_edge)
  pushed_out = distance(setup.thickness) * depth
  (width, height) = if spine.is_vertical() {
    (measured.page.width, measured.page.height)
  } else {
    (measured.page.height, measured.page.width)
  }

  width == distance(setup.page.width)
    and height == distance(setup.page.height)
    and height == book.height
    and margin(spine, at, layer, measured) == Int(book.width - width - pushed_out)
    and margin(fore_edge, at, layer, measured) == Int(distance(setup.trim.fore_edge) + pushed_out)
    and margin(head, at, layer, measured) == Int(distance(setup.trim.head))
    and margin(foot, at, layer, measured) == Int(distance(setup.trim.foot))
}

spec fn clockwise_from(edge: Edge) -> Edge {
  match edge {
    :left => :top
    :top => :right
    :right => :bottom
    :bottom => :left
  }
}

// The space between a page and one edge of the folded signature, as it lies on the table. On the
// flat sheet, that edge was a crease or the sheet's own edge.
spec fn margin(edge: Edge, at: Corner, layer: Layer, measured: MeasuredSignature) -> Int {
  MeasuredSignature { sheet, page, .. } = measured
  Outline { corner, vertical_creases, horizontal_creases } = measured.back
  left = at.left - (vertical_creases.get(layer.column - 1) else corner.left)
  top = at.top - (horizontal_creases.get(layer.row - 1) else corner.top)
  right =
    (vertical_creases.get(layer.column) else (corner.left + sheet.width)) - at.left - page.width
  bottom =
    (horizontal_creases.get(layer.row) else (corner.top + sheet.height)) - at.top - page.height
  Int(match edge {
    :left => if layer.is_flipped_sideways { right } else { left }
    :right => if layer.is_flipped_sideways { left } else { right }
    :top => if layer.is_flipped_endways { bottom } else { top }
    :bottom => if layer.is_flipped_endways { top } else { bottom }
  })
}
