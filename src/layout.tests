import ./bindery
import ./samples { any_scheme, filled, folio, nested_quartos, octavo, row_of }

test "an octavo gets the traditional imposition" {
  expect filled(Scheme.parse("16=right,top,left")) == octavo()
}

test "a quarto gets the traditional imposition" {
  expect filled(Scheme.parse("8=top,left")).sheets == [
    Sheet {
      front: [row_of([5, 4], :upside_down), row_of([8, 1])],
      back: [row_of([3, 6], :upside_down), row_of([2, 7])],
    },
  ]
}

test "the outer sheet has the first and last pages" {
  expect filled(Scheme.parse("8=left")).sheets
    == folio(1, 2, 7, 8).sheets + folio(3, 4, 5, 6).sheets
  expect filled(Scheme.parse("16=top,left")) == nested_quartos()
}

test "a spare position is an explicit blank" {
  expect lay_out(Scheme.parse("4=left"), [none, 1, 2, none]) == folio(0, 1, 2, 0)
}

test "whatever the folds, binding undoes the layout" (_seed: u64) {
  scheme = any_scheme()
  expect bindery.bind([filled(scheme)]).map(face => face.slot)
    == row_of(List.filled_by(scheme.size, index => index + 1))
}
