// A table of where each page and blank is printed, in the book's reading order.
import unicode
import ./plans { Position, Slot }
import ./verification { Verified }

// The slot's rotation is as it's printed on the flat sheet.
pub data Placement { position: Position, slot: Slot }

pub fn placements(verified: Verified) -> List<Placement> {
  sheets = verified.plan.signatures.flat_map(signature => signature.sheets)
  verified.faces.map(face => {
    at = face.printed_at
    Placement { position: at, slot: sheets[at.sheet - 1].side(at.side)[at.row - 1][at.column - 1] }
  })
}

pub fn write(verified: Verified) -> Text {
  var rows: List<List<Text>> = [["page", "signature", "sheet", "side", "row", "column", "rotation"]]
  for placement in placements(verified) { rows.push(cells(placement)) }
  unicode.format_table(rows, [:right, :right, :right, :left, :right, :right, :right])
}

fn cells(placement: Placement) -> List<Text> {
  at = placement.position
  page: Text = if placement.slot is :page(number, _) { "{number}" } else { "blank" }
  degrees: Text = if placement.slot is :page(_, rotation) { "{rotation.degrees}" } else { "-" }
  [page, "{at.signature}", "{at.sheet}", at.side.name, "{at.row}", "{at.column}", degrees]
}
