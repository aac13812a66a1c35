import ./paper
import ./planner
import ./plans { Position, Rotation }
import ./samples { any_handmade_plan, any_setup, book_of, small_book }
import ./schemes { Scheme }

fn planned(page_count: Int, schemes: [Str]) -> Verified {
  offered = schemes.map(text => Scheme.parse(text))
  sizes = offered.map(scheme => scheme.size)
  planner.plan_sequence(book_of(page_count, "back"), offered, sizes)
}

fn corners(grid: MeasuredGrid) -> Text {
  grid.flat_map(row => row.map(each => "{each.corner.left},{each.corner.top}")).join(" ")
}

test "a quarto's inner leaves have their pages nearer the spine" {
  Measurements { book, signatures } = measure(planned(7, ["8=top,left"]), small_book)
  expect book == Extent { width: distance(100.1), height: distance(150) }

  quarto = signatures[0]
  expect quarto.sheet == Extent { width: distance(210.2), height: distance(320) }
  expect quarto.front.vertical_creases == [distance(105.1)]
  expect quarto.front.horizontal_creases == [distance(160)]
  expect quarto.back == quarto.front
  expect corners(quarto.sheets[0].front) == "5.1,6 105.1,6 5,164 105.2,164"
  expect corners(quarto.sheets[0].back) == "5.1,6 105.1,6 5,164 105.2,164"
}

test "a thin signature allows for the creep of a thick one that comes later" {
  Measurements { book, signatures } = measure(planned(20, ["4=left", "16=left"]), small_book)
  expect book.width == distance(100.3)
  expect corners(signatures[0].sheets[0].front) == "5,4 105.6,4"
  expect signatures[1].sheets.map(sheet => corners(sheet.front))
    == ["5,4 105.6,4", "5.1,4 105.5,4", "5.2,4 105.4,4", "5.3,4 105.3,4"]
}

test "sideways pages have sideways panels" {
  folio = measure(planned(4, ["4=top"]), small_book).signatures[0]
  expect folio.page == Extent { width: distance(150), height: distance(100) }
  expect folio.sheet == Extent { width: distance(160), height: distance(210) }
  expect folio.front.vertical_creases.is_empty()
  expect folio.front.horizontal_creases == [distance(105)]
  expect folio.back == folio.front
  expect corners(folio.sheets[0].front) == "4,5 4,105"
  expect corners(folio.sheets[0].back) == "6,5 6,105"
}

test "a signature that's all blanks is measured as one full of pages is" {
  schemes = ["4=left", each("8=top,left", "8=left,bottom", "12=left:1,right-under,top")]
  blank = measure(planned(4, schemes), small_book).signatures[1]
  full = measure(planned(4 + Scheme.parse(schemes[1]).size, schemes), small_book).signatures[1]
  side = each(Side.all)
  expect corners(blank.sheets[0].side(side)) == corners(full.sheets[0].side(side))
}

fn on_paper(size: Str) -> Setup { Setup { ..small_book, paper: Dimensions.parse(size) } }

test "each sheet is centred on the paper, to half of the smallest length" {
  signatures = measure(planned(12, ["4=left", "8=top,left"]), on_paper("220.2x320.001")).signatures
  side = each(Side.all)
  outlines = signatures.map(signature => signature.outline(side))
  expect outlines.map(each => "{each.corner.left},{each.corner.top}") == ["5,80.0005", "5,0.0005"]
  expect outlines[1].vertical_creases == [distance(110.1)]
  expect "{outlines[1].horizontal_creases[0]}" == "160.0005"
  expect corners(signatures[0].sheets[0].back) == "10,84.0005 110.2,84.0005"
}

test "an exact fit is fine" {
  quarto = planned(8, ["8=top,left"])
  expect measure(quarto, on_paper("210.2x320")) == measure(quarto, small_book)
}

test "the first sheet that's too wide or too high is named, and is never turned to fit" {
  verified = planned(32, ["12=left", "4=top", "16=top,left"])
  (paper, sheet, needs) = each(
    ("210.599x1000", 1, "210.6x160"),
    ("1000x159.999", 1, "210.6x160"),
    ("210.6x160", 4, "160x210.6"),
    ("320x210.6", 5, "210.6x320"),
  )

  _ = measure(verified, on_paper(paper)) catch e {
    expect "{e}" == "sheet {sheet} needs {needs}, but the paper is {paper}"
    return
  }

  panic("the paper is too small")
}

fn gripped(size: Str, grip: Str) -> Setup { Setup { ..on_paper(size), grip: Grip.parse(grip) } }

test "sheets of any size lie against the gripped strip, and are centred the other way" {
  // The sheets are 210.2x160 and 160x210.2.
  verified = planned(12, ["4=left", "8=top"])
  (grip, fronts, backs) = each(
    ("top:15", "44.9,15 70,15", "44.9,15 70,15"),
    ("bottom:15", "44.9,75 70,24.8", "44.9,75 70,24.8"),
    ("left:15", "15,45 15,19.9", "74.8,45 125,19.9"),
    ("right:15", "74.8,45 125,19.9", "15,45 15,19.9"),
    ("left:0", "0,45 0,19.9", "89.8,45 140,19.9"),
  )

  signatures = measure(verified, gripped("300x250", grip)).signatures
  (side, expected) = each((Side.front, fronts), (Side.back, backs))
  places = signatures.map(signature => signature.outline(side).corner)
  expect places.map(corner => "{corner.left},{corner.top}").join(" ") == expected
}

test "creases, pages and blanks move with a gripped sheet, and stay back to back" {
  quarto = measure(planned(7, ["8=top,left"]), gripped("300x330", "left:15")).signatures[0]
  expect quarto.sheet == Extent { width: distance(210.2), height: distance(320) }
  expect quarto.front.vertical_creases == [distance(120.1)]
  expect quarto.back.vertical_creases == [distance(179.9)]
  expect quarto.outline(each(Side.all)).horizontal_creases == [distance(165)]
  expect corners(quarto.sheets[0].front) == "20.1,11 120.1,11 20,169 120.2,169"
  expect corners(quarto.sheets[0].back) == "79.9,11 179.9,11 79.8,169 180,169"
}

test "a sheet and its strip may fill the paper exactly, but no more" {
  quarto = planned(8, ["8=top,left"])
  edge = each(Edge.all)
  (width, height) = if edge is :left | :right { (225.2, 320.0) } else { (210.2, 335.0) }
  _ = measure(quarto, gripped("{width}x{height}", "{edge.name}:15"))

  paper = each("{(width - 0.001).to_fixed(3)}x{height}", "{width}x{(height - 0.001).to_fixed(3)}")
  _ = measure(quarto, gripped(paper, "{edge.name}:15")) catch e {
    expect "{e}" == "sheet 1 needs {width}x{height}, but the paper is {paper}"
    return
  }

  panic("the paper is too small")
}

// The space between a page and the crease or the sheet's edge that bounds its panel.
fn margin(signature: MeasuredSignature, at: Position, edge: Edge) -> Distance {
  MeasuredSignature { sheet, page, .. } = signature
  Outline { corner, vertical_creases, horizontal_creases } = signature.outline(at.side)
  across = [corner.left] + vertical_creases + [corner.left + sheet.width]
  down = [corner.top] + horizontal_creases + [corner.top + sheet.height]
  Corner { left, top } = signature.slot(at).corner
  match edge {
    :left => left - across[at.column - 1]
    :right => across[at.column] - left - page.width
    :top => top - down[at.row - 1]
    :bottom => down[at.row] - top - page.height
  }
}

fn MeasuredSignature.slot(self, at: Position) -> MeasuredSlot {
  @sheets[at.sheet - 1].side(at.side)[at.row - 1][at.column - 1]
}

table opposite(edge: Edge) -> Edge {
  :left   => :right
  :right  => :left
  :top    => :bottom
  :bottom => :top
}

table head_of(rotation: Rotation) -> Edge {
  :upright     => :top
  :head_right  => :right
  :upside_down => :bottom
  :head_left   => :left
}

test "folded as paper in space, the pages keep to their leaves and line up" (_seed: u64) {
  plan = any_handmade_plan()
  setup = Setup { ..any_setup(), paper: none, grip: none }
  Measurements { book, signatures } = measure(verification.verify(plan), setup)
  for index, signature in signatures {
    faces = paper.bindings(plan.signatures[index])
    for face_index, face in faces {
      expect Edge.all.all(edge => margin(signature, face.at, edge) >= 0)
      if signature.slot(face.at).slot is :page(_, rotation) {
        expect head_of(rotation) == face.head
      }

      // Every face is in the same place, so each is also back to back with the other on its leaf.
      pushed_out = distance(setup.thickness) * (min(face_index, faces.size - 1 - face_index) / 2)
      gap = margin(signature, face.at, face.spine)
      expect pushed_out + gap + distance(setup.page.width) == book.width
      expect margin(signature, face.at, opposite(face.spine))
        == pushed_out + distance(setup.trim.fore_edge)
      expect margin(signature, face.at, face.head) == distance(setup.trim.head)
      expect margin(signature, face.at, opposite(face.head)) == distance(setup.trim.foot)
    }
  }
}
