// Why the measurements keep their rules.
part of measuring

// All that `measure` claims of one signature.
spec fn keeps_every_rule(
  measured: MeasuredSignature,
  signature: Signature,
  leaves: [(Int, Layer)],
  setup: Setup,
  book: Extent,
) -> Bool {
  rules.has_slots_of(signature, measured)
    and rules.is_on_paper(measured, setup)
    and rules.keeps_off_strip(measured, setup)
    and rules.is_where_asked(measured, setup)
    and rules.keeps_pages_clear(measured)
    and rules.is_back_to_back(measured, setup)
    and rules.lines_up(measured, signature.scheme.spine(), leaves, setup, book)
}

spec fn are_poses_for(signature: Signature, poses: [List<List<Pose>>]) -> Bool {
  poses.size == signature.sheets.size and every sheet in poses {
    has_shape(sheet, signature.scheme.rows, signature.scheme.columns) and every row in sheet {
      every pose in row { 0 <= pose.depth <= middle_depth(signature.scheme) }
    }
  }
}

// The panels lie side by side, with a crease between each and the next.
spec fn is_ruled(measured: MeasuredSignature, panel: Extent, rows: Int, columns: Int) -> Bool {
  measured.sheet.width == panel.width * columns
    and measured.sheet.height == panel.height * rows
    and is_creased(measured.front, panel, rows, columns)
    and is_creased(measured.back, panel, rows, columns)
}

spec fn is_creased(outline: Outline, panel: Extent, rows: Int, columns: Int) -> Bool {
  outline.vertical_creases.size == columns - 1
    and outline.horizontal_creases.size == rows - 1
    and (every index, left in outline.vertical_creases {
      left == outline.corner.left + panel.width * (index + 1)
    })
    and every index, top in outline.horizontal_creases {
      top == outline.corner.top + panel.height * (index + 1)
    }
}

spec fn is_in_panel(
  at: Corner,
  row: Int,
  column: Int,
  sheet: Corner,
  panel: Extent,
  page: Extent,
) -> Bool {
  0 <= at.left - sheet.left - panel.width * column <= panel.width - page.width
    and 0 <= at.top - sheet.top - panel.height * row <= panel.height - page.height
}

spec fn keeps_to_panels(grid: MeasuredGrid, sheet: Corner, panel: Extent, page: Extent) -> Bool {
  every row, slots in grid {
    every column, each in slots { is_in_panel(each.corner, row, column, sheet, panel, page) }
  }
}

proof fn side_is_clear(
  grid: MeasuredGrid,
  outline: Outline,
  measured: MeasuredSignature,
  panel: Extent,
  rows: Int,
  columns: Int,
) {
  require has_shape(grid, rows, columns), is_ruled(measured, panel, rows, columns)
  require is_creased(outline, panel, rows, columns)
  require keeps_to_panels(grid, outline.corner, panel, measured.page)
  require measured.page.width > 0, measured.page.height > 0
  claim rules.is_clear(grid, outline, measured)
}

// Each page is at its leaf's margins from the corner of its panel.
spec fn is_placed(
  grid: MeasuredGrid,
  side: Side,
  poses: [List<Pose>],
  panel: Panel,
  sheet: Corner,
) -> Bool {
  opaque
  grid.size <= poses.size and every row, slots in grid {
    slots.size <= poses[row].size and every column, each in slots {
      pose = poses[row][if side is :front { slots.size - 1 - column } else { column }]
      margins = panel.margins_when_flat(pose, side)
      each.corner.left == sheet.left + panel.size().width * column + margins.0
        and each.corner.top == sheet.top + panel.size().height * row + margins.1
    }
  }
}

proof fn side_keeps_to_panels(
  grid: MeasuredGrid,
  side: Side,
  poses: [List<Pose>],
  panel: Panel,
  corner: Corner,
) {
  require is_placed(grid, side, poses, panel, corner)
  require every row in poses {
    every pose in row { pose.depth <= panel.deepest }
  }

  claim keeps_to_panels(grid, corner, panel.size(), panel.page())
}

proof fn sheet_keeps_rules(
  sheet: MeasuredSheet,
  measured: MeasuredSignature,
  poses: [List<Pose>],
  panel: Panel,
  rows: Int,
  columns: Int,
  paper_width: Distance,
) {
  require rules.is_behind(
    measured.back.corner, measured.front.corner, measured.sheet.width, paper_width,
  )
  require has_shape(sheet.front, rows, columns), has_shape(sheet.back, rows, columns)
  require is_ruled(measured, panel.size(), rows, columns), measured.page == panel.page()
  require is_placed(sheet.front, :front, poses, panel, measured.front.corner)
  require is_placed(sheet.back, :back, poses, panel, measured.back.corner)
  require every row in poses {
    every pose in row { pose.depth <= panel.deepest }
  }

  claim rules.is_clear(sheet.front, measured.front, measured),
    rules.is_clear(sheet.back, measured.back, measured)
  claim rules.backs_up(sheet, measured.page, paper_width)

  // Each of the front's pages is inside its own panel, which keeps it clear of everything else.
  side_keeps_to_panels(sheet.front, :front, poses, panel, measured.front.corner)
  side_is_clear(sheet.front, measured.front, measured, panel.size(), rows, columns)

  // So is each of the back's.
  side_keeps_to_panels(sheet.back, :back, poses, panel, measured.back.corner)
  side_is_clear(sheet.back, measured.back, measured, panel.size(), rows, columns)
}

proof fn sheets_keep_rules(
  signature: Signature,
  measured: MeasuredSignature,
  poses: [List<List<Pose>>],
  panel: Panel,
) {
  spec rows = signature.scheme.rows
  spec columns = signature.scheme.columns
  spec paper_width = rules.paper_for(measured.sheet, panel.setup).width

  require rules.is_behind(
    measured.back.corner, measured.front.corner, measured.sheet.width, paper_width,
  )
  require signature.has_right_shape(), rules.has_slots_of(signature, measured)
  require are_poses_for(signature, poses), middle_depth(signature.scheme) <= panel.deepest
  require is_ruled(measured, panel.size(), rows, columns), measured.page == panel.page()
  require every index, sheet in measured.sheets {
    is_placed(sheet.front, :front, poses[index], panel, measured.front.corner)
      and is_placed(sheet.back, :back, poses[index], panel, measured.back.corner)
  }

  claim rules.keeps_pages_clear(measured), rules.is_back_to_back(measured, panel.setup)

  prove every index, sheet in measured.sheets {
    rules.is_clear(sheet.front, measured.front, measured)
      and rules.is_clear(sheet.back, measured.back, measured)
      and rules.backs_up(sheet, measured.page, paper_width)
  } by {
    sheet_keeps_rules(sheet, measured, poses[index], panel, rows, columns, paper_width)
  }
}

// The panel that became the leaf at this index has that leaf's depth and flips.
spec fn has_pose_of_leaf(poses: [List<List<Pose>>], leaves: [(Int, Layer)], index: Int) -> Bool {
  require 0 <= index < leaves.size

  (sheet, layer) = leaves[index]
  0 <= sheet < poses.size
    and 0 <= layer.row < poses[sheet].size
    and 0 <= layer.column < poses[sheet][layer.row].size
    and poses[sheet][layer.row][layer.column].depth == min(index, leaves.size - 1 - index)
    and poses[sheet][layer.row][layer.column].is_flipped_sideways == layer.is_flipped_sideways
    and poses[sheet][layer.row][layer.column].is_flipped_endways == layer.is_flipped_endways
}

spec fn is_book_for(book: Extent, setup: Setup, deepest: Int) -> Bool {
  book.width == distance(setup.page.width) + distance(setup.thickness) * deepest
    and book.height == distance(setup.page.height)
}

proof fn one_leaf_lines_up(
  measured: MeasuredSignature,
  sheet: Int,
  layer: Layer,
  poses: [List<Pose>],
  panel: Panel,
  book: Extent,
  rows: Int,
  columns: Int,
) {
  require rules.is_measured(sheet, layer, measured),
    has_shape(measured.sheets[sheet].back, rows, columns),
    has_shape(poses, rows, columns)
  require is_ruled(measured, panel.size(), rows, columns), measured.page == panel.page()
  require is_placed(measured.sheets[sheet].back, :back, poses, panel, measured.back.corner)
  require is_book_for(book, panel.setup, panel.deepest)

  spec pose = poses[layer.row][layer.column]

  require pose.is_flipped_sideways == layer.is_flipped_sideways,
    pose.is_flipped_endways == layer.is_flipped_endways

  claim rules.leaf_lines_up(measured, panel.spine, sheet, layer, pose.depth, panel.setup, book)
}

proof fn leaves_line_up(
  signature: Signature,
  measured: MeasuredSignature,
  leaves: [(Int, Layer)],
  poses: [List<List<Pose>>],
  panel: Panel,
  book: Extent,
) {
  spec rows = signature.scheme.rows
  spec columns = signature.scheme.columns

  require signature.has_right_shape(),
    rules.has_slots_of(signature, measured),
    are_poses_for(signature, poses)
  require every index in 0..leaves.size { has_pose_of_leaf(poses, leaves, index) }
  require is_ruled(measured, panel.size(), rows, columns), measured.page == panel.page()
  require every index, sheet in measured.sheets {
    is_placed(sheet.back, :back, poses[index], panel, measured.back.corner)
  }

  require is_book_for(book, panel.setup, panel.deepest)

  claim rules.lines_up(measured, panel.spine, leaves, panel.setup, book)

  prove every sheet in measured.sheets { has_shape(sheet.back, rows, columns) }
  prove every index, (sheet, layer) in leaves {
    rules.is_measured(sheet, layer, measured)
      and rules.leaf_lines_up(
        measured,
        panel.spine,
        sheet,
        layer,
        min(index, leaves.size - 1 - index),
        panel.setup,
        book,
      )
  } by {
    one_leaf_lines_up(measured, sheet, layer, poses[sheet], panel, book, rows, columns)
  }
}

// So the sheets' numbers can't overflow.
proof fn fewer_sheets_than_faces(signatures: [Signature]) {
  require every signature in signatures { signature.has_right_shape() }
  claim sheets_in(signatures) <= signatures.sum(signature => signature.scheme.size)

  if signatures.size > 0 { fewer_sheets_than_faces(signatures[..signatures.size - 1]) }
}
