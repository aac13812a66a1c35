// A table of where each page and blank is printed, in the book's reading order.
import unicode
import ./plans { Position, Signature, Slot, sheets_in, slot_at }
import ./verification { Verified }

// The slot's rotation is as it's printed on the flat sheet.
pub data Placement { position: Position, slot: Slot }

pub fn placements(verified: Verified) -> List<Placement> {
  claim result.map(each => each.position) == verified.faces.map(face => face.printed_at)
  claim every each in result {
    slot_at(verified.plan.signatures, each.position) == some(each.slot)
  }

  sheets = verified.plan.signatures.flat_map(signature => signature.sheets)
  verified.faces.map(face => {
    at = face.printed_at
    proof numbered_through(verified.plan.signatures, at)
    Placement { position: at, slot: sheets[at.sheet - 1].side(at.side)[at.row - 1][at.column - 1] }
  })
}

pub fn write(verified: Verified) -> Text {
  var rows: List<List<Text>> = [["page", "signature", "sheet", "side", "row", "column", "rotation"]]
  for placement in placements(verified) { rows.push(cells(placement)) }
  unicode.format_table(rows, [:right, :right, :right, :left, :right, :right, :right])
}

fn cells(placement: Placement) -> List<Text> {
  at = placement.position
  page: Text = if placement.slot is :page(number, _) { "{number}" } else { "blank" }
  degrees: Text = if placement.slot is :page(_, rotation) { "{rotation.degrees}" } else { "-" }
  [page, "{at.signature}", "{at.sheet}", at.side.name, "{at.row}", "{at.column}", degrees]
}

// A sheet's number finds it among all of the book's sheets.
proof fn numbered_through(signatures: [Signature], at: Position) {
  require slot_at(signatures, at) is not none

  spec sheets = signatures.flat_map(signature => signature.sheets)
  spec index = at.signature - 1
  claim sheets.get(at.sheet - 1)
    == signatures[index].sheets.get(at.sheet - 1 - sheets_in(signatures[..index]))

  sheets_add_up(signatures[..index])
}

proof fn sheets_add_up(signatures: [Signature]) {
  claim signatures.flat_map(signature => signature.sheets).size == sheets_in(signatures)

  if signatures.size > 0 { sheets_add_up(signatures[..signatures.size - 1]) }
}
