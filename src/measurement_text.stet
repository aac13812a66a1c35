// Measurements as text, with a line for the book, and for each side, crease and position.
import ./measuring { Corner, Extent, MeasuredSlot, Measurements }
import ./plans { Side }

pub fn write(measurements: Measurements) -> Text {
  var text = "book {extent_text(measurements.book)}\n", sheet_number = 0
  for signature in measurements.signatures {
    size = extent_text(signature.sheet)
    for sheet in signature.sheets {
      sheet_number += 1
      for side in Side.all {
        outline = signature.outline(side)
        text.add("sheet {sheet_number} {side.name} {corner_text(outline.corner)} {size}\n")
        for left in outline.vertical_creases { text.add("crease left {left}\n") }
        for top in outline.horizontal_creases { text.add("crease top {top}\n") }
        for row in sheet.side(side) {
          for measured in row { text.add(slot_line(measured)) }
        }
      }
    }
  }

  text
}

fn slot_line(measured: MeasuredSlot) -> Text {
  corner = corner_text(measured.corner)
  match measured.slot {
    :blank => "blank {corner}\n"
    :page(number, rotation) => "page {number} {corner} rotation {rotation.degrees}\n"
  }
}

fn corner_text(corner: Corner) -> Text { "left {corner.left} top {corner.top}" }

fn extent_text(extent: Extent) -> Text { "width {extent.width} height {extent.height}" }
