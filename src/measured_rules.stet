// What the binder can count on in any measurements. The rules read only the numbers that are
// handed over, and know nothing of how those were worked out.
import ./lengths { distance }
import ./measuring { Corner, MeasuredGrid, MeasuredSheet, MeasuredSignature, Setup }
import ./plans { Grid, Signature }

// Each position of the plan is measured once, with the page or blank that the plan has there.
pub spec fn has_slots_of(signature: Signature, measured: MeasuredSignature) -> Bool {
  measured.sheets.size == signature.sheets.size and every index, sheet in signature.sheets {
    same_slots(sheet.front, measured.sheets[index].front)
      and same_slots(sheet.back, measured.sheets[index].back)
  }
}

pub spec fn same_slots(grid: Grid, measured: MeasuredGrid) -> Bool {
  measured.size == grid.size and every row, slots in grid {
    measured[row].size == slots.size
      and every column, slot in slots { measured[row][column].slot == slot }
  }
}

// No page crosses a crease, leaves its sheet or overlaps another.
pub spec fn keeps_pages_clear(measured: MeasuredSignature) -> Bool {
  every sheet in measured.sheets {
    is_clear(sheet.front, measured) and is_clear(sheet.back, measured)
  }
}

pub spec fn is_clear(grid: MeasuredGrid, measured: MeasuredSignature) -> Bool {
  opaque
  every row, slots in grid {
    every column, each in slots {
      is_on_sheet(each.corner, measured)
        and crosses_no_crease(each.corner, measured)
        and every other_row, others in grid {
          every other_column, other in others {
            (other_row == row and other_column == column)
              or are_apart(each.corner, other.corner, measured)
          }
        }
    }
  }
}

spec fn is_on_sheet(at: Corner, measured: MeasuredSignature) -> Bool {
  MeasuredSignature { corner, sheet, page, .. } = measured
  corner.left <= at.left
    and at.left + page.width <= corner.left + sheet.width
    and corner.top <= at.top
    and at.top + page.height <= corner.top + sheet.height
}

spec fn crosses_no_crease(at: Corner, measured: MeasuredSignature) -> Bool {
  (every left in measured.vertical_creases { not (at.left < left < at.left + measured.page.width) })
    and every top in measured.horizontal_creases {
      not (at.top < top < at.top + measured.page.height)
    }
}

spec fn are_apart(one: Corner, other: Corner, measured: MeasuredSignature) -> Bool {
  page = measured.page
  one.left + page.width <= other.left
    or other.left + page.width <= one.left
    or one.top + page.height <= other.top
    or other.top + page.height <= one.top
}

// Each sheet is the paper itself, or else lies in the middle of it.
pub spec fn is_centred(measured: MeasuredSignature, setup: Setup) -> Bool {
  MeasuredSignature { corner, sheet, .. } = measured
  if setup.paper is some(paper) {
    corner.left >= 0
      and 2 * corner.left + sheet.width == distance(paper.width)
      and corner.top >= 0
      and 2 * corner.top + sheet.height == distance(paper.height)
  } else {
    corner.left == 0 and corner.top == 0
  }
}

pub spec fn is_back_to_back(measured: MeasuredSignature) -> Bool {
  every sheet in measured.sheets { backs_up(sheet, measured) }
}

// The paper is turned over from left to right. So a face is as far from its left edge as the one
// behind it is from its right edge.
pub spec fn backs_up(sheet: MeasuredSheet, measured: MeasuredSignature) -> Bool {
  opaque
  paper_width = 2 * measured.corner.left + measured.sheet.width
  sheet.back.size == sheet.front.size and every row, slots in sheet.front {
    sheet.back[row].size == slots.size and every column, front in slots {
      back = sheet.back[row][slots.size - 1 - column]
      front.corner.top == back.corner.top
        and front.corner.left == paper_width - (back.corner.left + measured.page.width)
    }
  }
}
