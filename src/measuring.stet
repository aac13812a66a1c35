// Works out where each page of a verified plan goes on its sheet, allowing for trim and creep.
//
// It places each page on its leaf in the folded signature, and then follows the leaf back to the
// flat sheet. So it goes by the folds alone, and a blank is measured just as a page is.
//
// The creases divide a flat sheet into a grid of panels. Folded, each panel is a leaf in a pile.
part proofs/measuring

import ./bindery
import ./folding { Layer }
import ./lengths { Dimensions, Distance, Grip, Length, Trim, distance }
import ./measured_rules as rules
import ./plans { Grid, Side, Signature, Slot, has_shape, sheets_in }
import ./schemes { Edge, Scheme }
import ./verification { Verified }

pub data Setup {
  page: Dimensions,  // when it's upright
  trim: Trim = Trim {},
  thickness: Length = 0,
  // the stock that each sheet is printed on, or none for the sheet itself
  paper: Dimensions? = none,
  // the strip that each sheet lies against, or none for the middle of the paper
  grip: Grip? = none,
} where grip is none or paper is not none, "a grip needs a paper"

pub data Extent { width: Distance, height: Distance }

pub Extent is Shown {
  fn text(self) -> Text { "{@width}x{@height}" }
}

// How far something's top left corner is from the paper's, on the side that you're looking at.
pub data Corner { left: Distance, top: Distance }

// `book` is the size of the trimmed book. The signatures, sheets, rows and columns are in the same
// order as the plan's.
pub data Measurements { book: Extent, signatures: List<MeasuredSignature> }

// All of a signature's sheets are the same size, and have the same outlines.
pub data MeasuredSignature {
  sheet: Extent,
  page: Extent,  // the space that one covers, however it's turned
  front: Outline,
  back: Outline,
  sheets: List<MeasuredSheet>,
}

// Where a sheet and its creases are on one side of the paper.
pub data Outline {
  corner: Corner,
  vertical_creases: List<Distance>,    // from the paper's left edge
  horizontal_creases: List<Distance>,  // from its top edge
}

pub fn MeasuredSignature.outline(self, side: Side) -> read Outline {
  match side {
    :front => @front
    :back => @back
  }
}

pub data MeasuredSheet { front: MeasuredGrid, back: MeasuredGrid }
pub type MeasuredGrid = List<List<MeasuredSlot>>
pub data MeasuredSlot { slot: Slot, corner: Corner }

pub fn MeasuredSheet.side(self, side: Side) -> read MeasuredGrid {
  match side {
    :front => @front
    :back => @back
  }
}

// `needs` counts any gripped strip.
pub data PaperTooSmall { sheet: Int, needs: Extent, paper: Extent }

pub PaperTooSmall is Shown {
  fn text(self) -> Text { "sheet {@sheet} needs {@needs}, but the paper is {@paper}" }
}

// Fails with `PaperTooSmall` for the first sheet that's too wide or too high.
pub fn measure(verified: Verified, setup: Setup) -> Measurements {
  claim never panics
  claim if setup.paper is none { succeeds }
  claim if succeeds { result.signatures.size == verified.plan.signatures.size }
  claim if succeeds {
    every index, measured in result.signatures {
      rules.has_slots_of(verified.plan.signatures[index], measured)
    }
  }

  claim if succeeds {
    every measured in result.signatures {
      rules.is_on_paper(measured, setup)
        and rules.keeps_off_strip(measured, setup)
        and rules.is_where_asked(measured, setup)
        and rules.keeps_pages_clear(measured)
        and rules.is_back_to_back(measured, setup)
    }
  }

  claim if succeeds {
    every index, signature in verified.plan.signatures {
      rules.lines_up(
        result.signatures[index],
        signature.scheme.spine(),
        bindery.leaves_of(signature),
        setup,
        result.book,
      )
    }
  }

  proof fewer_sheets_than_faces(verified.plan.signatures)
  deepest = greatest_depth(verified.plan.signatures)
  var signatures = List<MeasuredSignature>(), first_sheet = 1
  for done, signature in verified.plan.signatures {
    invariant signatures.size == done
    invariant first_sheet == sheets_in(verified.plan.signatures[..done]) + 1

    signatures.push(measure_signature(signature, first_sheet, setup, deepest))
    first_sheet += signature.sheets.size
  }

  Measurements { book: trimmed_book(setup, deepest), signatures }
}

fn trimmed_book(setup: Setup, deepest: Depth) -> Extent {
  Extent {
    width: distance(setup.page.width) + creep(setup, deepest),
    height: distance(setup.page.height),
  }
}

// How far the book's deepest leaf is pushed out by the leaves around it.
fn creep(setup: Setup, deepest: Depth) -> Distance { distance(setup.thickness) * deepest }

// How many leaves lie between a leaf and the nearer end of its signature. It's below the
// signature's size, which is a Count.
type Depth = Int where 0 <= it < 1 << 48

// A signature's deepest leaves are the two in its middle.
fn middle_depth(scheme: Scheme) -> Depth { (scheme.size / 2 - 1) / 2 }

fn greatest_depth(signatures: [Signature]) -> Depth {
  proved require signatures.size > 0
  claim every signature in signatures { middle_depth(signature.scheme) <= result }

  depths = signatures.map(signature => middle_depth(signature.scheme))
  depths.max() else panic("a verified plan has a signature")
}

fn measure_signature(
  signature: Signature,
  first_sheet: Int,
  setup: Setup,
  deepest: Depth,
) -> MeasuredSignature {
  proved require signature.has_right_shape()
  proved require middle_depth(signature.scheme) <= deepest
  spec leaves = bindery.leaves_of(signature)
  spec book = trimmed_book(setup, deepest)
  claim if setup.paper is none { succeeds }
  claim if succeeds { keeps_every_rule(result, signature, leaves, setup, book) }

  // A sheet is as large as its panels together, and has to fit the paper.
  scheme = signature.scheme
  panel = Panel { setup, deepest, spine: scheme.spine() }
  Extent { width, height } = panel.size()
  sheet = Extent { width: width * scheme.columns, height: height * scheme.rows }
  (front, back) = corners_on_paper(sheet, first_sheet, setup)

  // Where a page lies in its panel depends on how that panel is folded.
  poses = poses_of(signature)
  measured = MeasuredSignature {
    sheet,
    page: panel.page(),
    front: outline_at(front, panel.size(), scheme),
    back: outline_at(back, panel.size(), scheme),
    sheets: List.filled_by(signature.sheets.size, index => MeasuredSheet {
      front: measure_side(signature.sheets[index].front, :front, poses[index], panel, front),
      back: measure_side(signature.sheets[index].back, :back, poses[index], panel, back),
    }),
  }

  proof sheets_keep_rules(signature, measured, poses, panel)
  proof leaves_line_up(signature, measured, leaves, poses, panel, book)
  measured
}

// Returns a sheet's corner on the front of the paper, and on the back.
fn corners_on_paper(sheet: Extent, number: Int, setup: Setup) -> (Corner, Corner) {
  paper = if setup.paper is some(stock) {
    Extent { width: distance(stock.width), height: distance(stock.height) }
  } else {
    sheet
  }

  needs = with_strip(sheet, setup.grip)
  if needs.width > paper.width or needs.height > paper.height {
    fail PaperTooSmall { sheet: number, needs, paper }
  }

  spare = Extent { width: paper.width - sheet.width, height: paper.height - sheet.height }
  front = corner_on_front(spare, setup.grip)

  // The paper is turned from left to right, so the space on the front's right is on the back's
  // left.
  (front, Corner { left: spare.width - front.left, top: front.top })
}

fn with_strip(sheet: Extent, grip: Grip?) -> Extent {
  Grip { edge, length } = grip else return sheet
  if edge.is_vertical() {
    Extent { ..sheet, width: sheet.width + distance(length) }
  } else {
    Extent { ..sheet, height: sheet.height + distance(length) }
  }
}

// `spare` is how much larger the paper is than the sheet.
fn corner_on_front(spare: Extent, grip: Grip?) -> Corner {
  centred = Corner { left: spare.width / 2, top: spare.height / 2 }
  Grip { edge, length } = grip else return centred
  match edge {
    :left => Corner { ..centred, left: distance(length) }
    :right => Corner { ..centred, left: spare.width - distance(length) }
    :top => Corner { ..centred, top: distance(length) }
    :bottom => Corner { ..centred, top: spare.height - distance(length) }
  }
}

fn outline_at(corner: Corner, panel: Extent, scheme: Scheme) -> Outline {
  Outline {
    corner,
    vertical_creases: creases(corner.left, panel.width, scheme.columns),
    horizontal_creases: creases(corner.top, panel.height, scheme.rows),
  }
}

fn creases(edge: Distance, spacing: Distance, panels: Int) -> List<Distance> {
  List.filled_by(panels - 1, index => edge + spacing * (index + 1))
}

// How a panel lies once its signature is folded.
type Pose { depth: Depth = 0, is_flipped_sideways: Bool = false, is_flipped_endways: Bool = false }

// Returns each panel's pose by sheet, row and column, as the flat sheet lies with its back up.
fn poses_of(signature: Signature) -> List<List<List<Pose>>> {
  proved require signature.has_right_shape()
  claim are_poses_for(signature, result)
  claim every index in 0..signature.scheme.size / 2 {
    has_pose_of_leaf(result, bindery.leaves_of(signature), index)
  }

  flat = List.filled(signature.scheme.rows, List.filled(signature.scheme.columns, Pose {}))
  var poses = List.filled(signature.sheets.size, flat)
  leaves = bindery.leaves_of(signature)
  for index, (sheet, layer) in leaves {
    invariant are_poses_for(signature, poses)
    invariant every earlier in 0..index { has_pose_of_leaf(poses, leaves, earlier) }

    poses[sheet][layer.row][layer.column] = Pose {
      depth: min(index, leaves.size - 1 - index),
      is_flipped_sideways: layer.is_flipped_sideways,
      is_flipped_endways: layer.is_flipped_endways,
    }
  }

  poses
}

fn measure_side(
  grid: Grid,
  side: Side,
  poses: [List<Pose>],
  panel: Panel,
  sheet: Corner,
) -> MeasuredGrid {
  proved require poses.size == grid.size
  proved require every row, slots in grid { poses[row].size == slots.size }
  claim rules.same_slots(grid, result)
  claim is_placed(result, side, poses, panel, sheet)

  Extent { width, height } = panel.size()
  List.filled_by(grid.size, row => List.filled_by(grid[row].size, column => {
    // The front lay face down, so its columns ran from right to left on the table.
    pose = poses[row][if side is :front { grid[row].size - 1 - column } else { column }]
    (left, top) = panel.margins_when_flat(pose, side)
    corner = Corner {
      left: sheet.left + width * column + left,
      top: sheet.top + height * row + top,
    }

    MeasuredSlot { slot: grid[row][column], corner }
  }))
}

// The part of a sheet that becomes one leaf. `spine` is the edge that it's sewn along, as the
// folded signature lies on the table.
type Panel { setup: Setup, deepest: Depth, spine: Edge }

fn Panel.size(self) -> Extent {
  Setup { page, trim, .. } = @setup
  @turned(
    width: creep(@setup, @deepest) + distance(page.width) + distance(trim.fore_edge),
    height: distance(trim.head) + distance(page.height) + distance(trim.foot),
  )
}

fn Panel.page(self) -> Extent {
  @turned(distance(@setup.page.width), distance(@setup.page.height))
}

// Pages are printed sideways if the spine runs across the sheet.
fn Panel.turned(self, width: Distance, height: Distance) -> Extent {
  if @spine.is_vertical() {
    Extent { width, height }
  } else {
    Extent { width: height, height: width }
  }
}

// The space to the left of a leaf's page and above it, as the folded signature lies on the table.
// The head is the next edge clockwise from the spine.
fn Panel.margins_when_folded(self, depth: Depth) -> (Distance, Distance) {
  trim = @setup.trim
  pushed_out = distance(@setup.thickness) * depth
  gap = creep(@setup, @deepest) - pushed_out
  fore_edge = distance(trim.fore_edge) + pushed_out
  match @spine {
    :left => (gap, distance(trim.head))
    :top => (distance(trim.foot), gap)
    :right => (fore_edge, distance(trim.foot))
    :bottom => (distance(trim.head), fore_edge)
  }
}

// The same, on one side of the flat sheet. Each time that a leaf is turned over, two opposite
// margins change places, and the front is turned over once more to be seen.
fn Panel.margins_when_flat(self, pose: Pose, side: Side) -> (Distance, Distance) {
  (left, top) = @margins_when_folded(pose.depth)
  right = @size().width - @page().width - left
  bottom = @size().height - @page().height - top
  (
    if pose.is_flipped_sideways != (side is :front) { right } else { left },
    if pose.is_flipped_endways { bottom } else { top },
  )
}
