// Measurements as text, with a line for the book, and for each side, crease and position.
import ./measuring { Corner, Extent, MeasuredSlot, Measurements }
import ./plans { Side }

pub fn write(measurements: Measurements) -> Text {
  var text = "book {extent_text(measurements.book)}\n", sheet_number = 0
  for signature in measurements.signatures {
    outline = "{corner_text(signature.corner)} {extent_text(signature.sheet)}"
    for sheet in signature.sheets {
      sheet_number += 1
      for side in Side.all {
        text.add("sheet {sheet_number} {side.name} {outline}\n")
        for left in signature.vertical_creases { text.add("crease left {left}\n") }
        for top in signature.horizontal_creases { text.add("crease top {top}\n") }
        for row in sheet.side(side) {
          for measured in row { text.add(slot_line(measured)) }
        }
      }
    }
  }

  text
}

fn slot_line(measured: MeasuredSlot) -> Text {
  corner = corner_text(measured.corner)
  match measured.slot {
    :blank => "blank {corner}\n"
    :page(number, rotation) => "page {number} {corner} rotation {rotation.degrees}\n"
  }
}

fn corner_text(corner: Corner) -> Text { "left {corner.left} top {corner.top}" }

fn extent_text(extent: Extent) -> Text { "width {extent.width} height {extent.height}" }
