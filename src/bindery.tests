import ./samples { folio, octavo, row_of }

fn slots_read(signatures: [Signature]) -> List<Slot> { bind(signatures).map(face => face.slot) }

test "the traditional octavo reads from 1 to 16, upright" {
  expect slots_read([octavo()]) == row_of(List.filled_by(16, index => index + 1))
}

test "signatures are stacked, and each face says where it was printed" {
  faces = bind([folio(1, 2, 3, 4), folio(5, 6, 7, 0)])
  expect faces.map(face => face.slot) == row_of([1, 2, 3, 4, 5, 6, 7, 0])
  expect faces[6].printed_at == Position { signature: 2, sheet: 2, side: :back, row: 1, column: 2 }
}

test "a signature's sheets go one inside another" {
  sheets = folio(1, 2, 7, 8).sheets + folio(3, 4, 5, 6).sheets
  expect slots_read([Signature { scheme: Scheme.parse("8=left"), sheets }])
    == row_of([1, 2, 3, 4, 5, 6, 7, 8])
}

test "upright pages come out sideways if the spine runs across the sheet" {
  sheet = Sheet { front: [row_of([1]), row_of([4])], back: [row_of([2]), row_of([3])] }
  expect slots_read([Signature { scheme: Scheme.parse("4=top"), sheets: [sheet] }])
    == [:page(1, :head_right), :page(2, :head_left), :page(3, :head_left), :page(4, :head_right)]
}

test "sheets that don't fit their scheme are refused" {
  var short_row = octavo(), short_side = octavo()
  _ = short_row.sheets[0].back[1].pop()
  _ = short_side.sheets[0].front.pop()
  expect bind([octavo(), short_row]) fails :grid(2, :back, 2, 4)
  expect bind([short_side]) fails :grid(1, :front, 2, 4)
  expect bind([Signature { ..octavo(), sheets: [] }]) fails :sheet_count(1, 1, 0)
}
