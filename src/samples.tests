// Sheets that are laid out by hand, for the tests of several modules.
import ./plans { Rotation, Sheet, Signature, Slot }
import ./schemes { Scheme }

// A row of pages that are all turned the same way. A 0 is a blank.
pub fn row_of(numbers: [Int], rotation: Rotation = :upright) -> List<Slot> {
  numbers.map(number => if number == 0 { Slot.blank } else { Slot.page(number, rotation) })
}

// A sheet that's folded once, and reads as these four pages.
pub fn folio(first: Int, second: Int, third: Int, fourth: Int) -> Signature {
  sheet = Sheet { front: [row_of([fourth, first])], back: [row_of([second, third])] }
  Signature { scheme: Scheme.parse("4=left"), sheets: [sheet] }
}

// The printers' traditional imposition of a common octavo.
pub fn octavo() -> Signature {
  sheet = Sheet {
    front: [row_of([5, 12, 9, 8], :upside_down), row_of([4, 13, 16, 1])],
    back: [row_of([7, 10, 11, 6], :upside_down), row_of([2, 15, 14, 3])],
  }

  Signature { scheme: Scheme.parse("16=right,top,left"), sheets: [sheet] }
}
