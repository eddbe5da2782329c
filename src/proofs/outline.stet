// The lemmas that carry the layout's rules over from cells to outlines.
part of outline

proof fn a_needed_point_is_covered(
  job: Job,
  placement: Placement,
  drawn: FinePoint,
  x: Int,
  y: Int,
) {
  require placement.piece < job.masks.size, needs(job.order.pattern(placement.piece), drawn)

  spec size = job.order.cell_mm

  require is_within(
    Square { left: job.end_mm() + x * size, bottom: y * size, size },
    locate_finely(job, placement, drawn),
  )

  claim 0 <= x - placement.x < job.masks[placement.piece].along(placement.pose)
  claim 0 <= y - placement.y < job.masks[placement.piece].across(placement.pose)
  claim placement.covers(job, x, y)

  // This can't call Pose.undo, since the cell isn't yet known to be in range of an Int.
  (mask, along, across) = (job.masks[placement.piece], x - placement.x, y - placement.y)
  (column, turned_row) = match placement.pose.turn {
    :zero => (along, across)
    :quarter => (across, mask.width - 1 - along)
    :half => (mask.length - 1 - along, mask.width - 1 - across)
    :three_quarters => (mask.length - 1 - across, along)
  }

  row = if placement.pose.is_mirrored { mask.width - 1 - turned_row } else { turned_row }
  pattern.a_mask_holds_all_of_its_piece_and_margin(
    job.order.pattern(placement.piece),
    mask,
    drawn,
    column,
    row,
  )
}

// Whether the point is in, or on the rim of, that cell of a grid that starts at `origin`.
spec fn is_in_cell(point: Point, origin: Point, cell_mm: Int, x: Int, y: Int) -> Bool {
  x * cell_mm <= point.x - origin.x <= (x + 1) * cell_mm
    and y * cell_mm <= point.y - origin.y <= (y + 1) * cell_mm
}

// The layout's rules are about cells. This carries them over to what's cut: a point of the drawing
// that's in a cell of the mask is put in a cell of the cloth that this placement covers.
// Unlike the lemma above, it includes a cell's rim, and the cells that the piece doesn't need.
pub proof fn the_drawing_stays_in_its_cells(
  job: Job,
  placement: Placement,
  drawn: Point,
  cell: Point,
  cut: Point,
) {
  require placement.piece < job.masks.size, cut == locate(job, placement, drawn)

  spec mask = job.masks[placement.piece]

  require mask.takes(cell.x, cell.y),
    is_in_cell(drawn, mask.origin, job.order.cell_mm, cell.x, cell.y)

  spec posed = placement.pose.apply(cell, mask.far_cell())
  spec x = placement.x + posed.x
  spec y = placement.y + posed.y
  claim placement.covers(job, x, y)
  claim is_in_cell(cut, Point { x: job.end_mm(), y: 0 }, job.order.cell_mm, x, y)
}

// This holds for any placement, so a piece changes its hand exactly when its pose is mirrored.
pub proof fn a_step_is_only_flipped_and_turned(
  job: Job,
  placement: Placement,
  from: Point,
  to: Point,
  cut_from: Point,
  cut_to: Point,
) {
  require placement.piece < job.masks.size
  require finely(cut_from) == locate_finely(job, placement, finely(from))
  require finely(cut_to) == locate_finely(job, placement, finely(to))

  spec dx = to.x - from.x
  spec dy = if placement.pose.is_mirrored { from.y - to.y } else { to.y - from.y }
  claim (cut_to.x - cut_from.x, cut_to.y - cut_from.y) == match placement.pose.turn {
    :zero => (dx, dy)
    :quarter => (-dy, dx)
    :half => (-dx, -dy)
    :three_quarters => (dy, -dx)
  }
}
