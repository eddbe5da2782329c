// From cells back to millimetres: the lines on the cloth that are cut.
import ./geometry { Point }
import ./job { Job }
import ./layout { Layout, Placement, a_cell_is_cut_once_and_from_real_cloth, is_sound }
import ./lays { Lay, are_sound, ply_mm }
import ./pattern { FinePoint, Square, is_within, needs }
import ./pose { bend }

// Where a point of the piece's drawing lies on the cloth. (0, 0) is a corner of the ply's cut end.
pub fn locate(job: Job, placement: Placement, drawn: Point) -> Point {
  require placement.piece < job.masks.size
  claim finely(result) == locate_finely(job, placement, finely(drawn))

  (mask, cell) = (job.masks[placement.piece], job.order.cell_mm)
  posed = placement.pose.apply(
    Point { x: drawn.x - mask.origin.x, y: drawn.y - mask.origin.y },
    Point { x: mask.length * cell, y: mask.width * cell },
  )

  Point { x: job.end_mm() + placement.x * cell + posed.x, y: placement.y * cell + posed.y }
}

spec fn finely(point: Point) -> FinePoint { FinePoint { x: point.x, y: point.y, scale: 1 } }

// The same, for the points between whole millimetres too.
spec fn locate_finely(job: Job, placement: Placement, drawn: FinePoint) -> FinePoint {
  require placement.piece < job.masks.size

  (mask, scale) = (job.masks[placement.piece], drawn.scale)
  cell = job.order.cell_mm * scale
  (left, up) = (drawn.x - mask.origin.x * scale, drawn.y - mask.origin.y * scale)
  bottom = if placement.pose.is_mirrored { mask.width * cell - up } else { up }
  (right, top) = (mask.length * cell - left, mask.width * cell - bottom)

  // Those are the point's distances from the sides of its box. A turn brings two to the axes.
  (x, y) = match placement.pose.turn {
    :zero => (left, bottom)
    :quarter => (top, left)
    :half => (right, top)
    :three_quarters => (bottom, right)
  }

  FinePoint { x: job.end_mm() * scale + placement.x * cell + x, y: placement.y * cell + y, scale }
}

// The corners to cut along, in the order in which they were drawn.
pub fn on_cloth(job: Job, placement: Placement) -> List<Point> {
  require placement.piece < job.masks.size

  // These are the same points that the claims about overlaps are about.
  spec drawn = job.order.pattern(placement.piece).corners
  claim result.size == drawn.size
  claim every i, corner in drawn {
    finely(result[i]) == locate_finely(job, placement, finely(corner))
  }

  job.order.pieces[placement.piece].corners().map(corner => locate(job, placement, corner))
}

// This is about the numbers that are printed, and mentions no mask.
pub proof fn every_corner_is_a_margin_inside_the_cloth(job: Job, layout: Layout, index: Size) {
  require is_sound(job, layout), index < layout.placements.size

  spec margin = job.order.margin_mm
  spec end = job.order.table?.end_mm else 0
  claim every corner in on_cloth(job, layout.placements[index]) {
    end + margin <= corner.x <= ply_mm(job, layout) - end - margin
      and margin <= corner.y <= job.order.cloth.width_mm - margin
  }

  placement = layout.placements[index]
  (mask, cell) = (job.masks[placement.piece], job.order.cell_mm)
  mul_monotonic(placement.x + mask.along(placement.pose), layout.length, cell)
  mul_monotonic(placement.y + mask.across(placement.pose), job.width(), cell)
}

// This goes by the table as it was ordered, and by no length that's worked out from it.
pub proof fn no_cut_runs_off_the_table(job: Job, lays: [Lay], lay: Size, index: Size) {
  require are_sound(job, lays), lay < lays.size, index < lays[lay].layout.placements.size

  claim if job.order.table is some(table) {
    clear = table.end_mm + job.order.margin_mm
    every corner in on_cloth(job, lays[lay].layout.placements[index]) {
      clear <= corner.x <= table.length_mm - clear
    }
  }

  every_corner_is_a_margin_inside_the_cloth(job, lays[lay].layout, index)
}

// `drawn` is any point of one piece or its margin, and `rival` is one of another's. The grid's
// lines are left out, since pieces may touch there, and no overlap is as thin as a line.
pub proof fn no_cloth_goes_to_two_pieces_or_their_margins(
  job: Job,
  layout: Layout,
  i: Size,
  drawn: FinePoint,
  j: Size,
  rival: FinePoint,
) {
  require is_sound(job, layout), i < layout.placements.size, j < layout.placements.size

  spec one = layout.placements[i]
  spec other = layout.placements[j]
  spec cut = locate_finely(job, one, drawn)
  spec cell = job.order.cell_mm * drawn.scale
  spec end = (job.order.table?.end_mm else 0) * drawn.scale

  require drawn.scale > 0, (cut.x - end).floor_mod(cell) != 0, cut.y.floor_mod(cell) != 0
  require needs(job.order.pattern(one.piece), drawn)

  claim if needs(job.order.pattern(other.piece), rival)
      and locate_finely(job, other, rival) == cut {
    i == j
  }

  claim end < cut.x < ply_mm(job, layout) * drawn.scale - end
  claim 0 < cut.y < job.order.cloth.width_mm * drawn.scale

  (x, y) = ((cut.x - end).floor_div(cell), cut.y.floor_div(cell))
  a_needed_point_is_covered(job, one, drawn, x, y)
  if needs(job.order.pattern(other.piece), rival) and locate_finely(job, other, rival) == cut {
    a_needed_point_is_covered(job, other, rival, x, y)
  }

  a_cell_is_cut_once_and_from_real_cloth(job, layout, i, j, x, y)
}

proof fn a_needed_point_is_covered(
  job: Job,
  placement: Placement,
  drawn: FinePoint,
  x: Int,
  y: Int,
) {
  require placement.piece < job.masks.size, needs(job.order.pattern(placement.piece), drawn)

  spec size = job.order.cell_mm

  require is_within(
    Square { left: job.end_mm() + x * size, bottom: y * size, size },
    locate_finely(job, placement, drawn),
  )

  claim 0 <= x - placement.x < job.masks[placement.piece].along(placement.pose)
  claim 0 <= y - placement.y < job.masks[placement.piece].across(placement.pose)
  claim placement.covers(job, x, y)

  // This can't call Pose.undo, since the cell isn't yet known to be in range of an Int.
  (mask, along, across) = (job.masks[placement.piece], x - placement.x, y - placement.y)
  (column, turned_row) = match placement.pose.turn {
    :zero => (along, across)
    :quarter => (across, mask.width - 1 - along)
    :half => (mask.length - 1 - along, mask.width - 1 - across)
    :three_quarters => (mask.length - 1 - across, along)
  }

  row = if placement.pose.is_mirrored { mask.width - 1 - turned_row } else { turned_row }
  pattern.a_mask_holds_all_of_its_piece_and_margin(
    job.order.pattern(placement.piece),
    mask,
    drawn,
    column,
    row,
  )
}

// Whether the point is in, or on the rim of, that cell of a grid that starts at `origin`.
spec fn is_in_cell(point: Point, origin: Point, cell_mm: Int, x: Int, y: Int) -> Bool {
  x * cell_mm <= point.x - origin.x <= (x + 1) * cell_mm
    and y * cell_mm <= point.y - origin.y <= (y + 1) * cell_mm
}

// The layout's rules are about cells. This carries them over to what's cut: a point of the drawing
// that's in a cell of the mask is put in a cell of the cloth that this placement covers.
pub proof fn the_drawing_stays_in_its_cells(
  job: Job,
  placement: Placement,
  drawn: Point,
  cell: Point,
  cut: Point,
) {
  require placement.piece < job.masks.size, cut == locate(job, placement, drawn)

  spec mask = job.masks[placement.piece]

  require mask.takes(cell.x, cell.y),
    is_in_cell(drawn, mask.origin, job.order.cell_mm, cell.x, cell.y)

  spec posed = placement.pose.apply(cell, mask.far_cell())
  spec x = placement.x + posed.x
  spec y = placement.y + posed.y
  claim placement.covers(job, x, y)
  claim is_in_cell(cut, Point { x: job.end_mm(), y: 0 }, job.order.cell_mm, x, y)
}

pub proof fn only_mirroring_changes_the_hand(
  job: Job,
  placement: Placement,
  drawn: [Point; 3],
  cut: [Point; 3],
) {
  require placement.piece < job.masks.size
  require cut[0] == locate(job, placement, drawn[0]),
    cut[1] == locate(job, placement, drawn[1]),
    cut[2] == locate(job, placement, drawn[2])

  spec before = bend(drawn[0], drawn[1], drawn[2])
  claim bend(cut[0], cut[1], cut[2]) == if placement.pose.is_mirrored { -before } else { before }
}

// This is about any three of the corners that are printed for a piece, and mentions no pose.
pub proof fn a_cut_has_the_shape_hand_and_grain_that_were_ordered(
  job: Job,
  layout: Layout,
  index: Size,
  cut: List<Point>,
  a: Size,
  b: Size,
  c: Size,
) {
  require is_sound(job, layout), index < layout.placements.size

  spec piece = job.order.pieces[layout.placements[index].piece]
  spec drawn = job.order.pattern(layout.placements[index].piece).corners

  require cut == on_cloth(job, layout.placements[index])
  require a < drawn.size, b < drawn.size, c < drawn.size

  spec dx = drawn[b].x - drawn[a].x
  spec dy = drawn[b].y - drawn[a].y
  spec along = cut[b].x - cut[a].x
  spec across = cut[b].y - cut[a].y
  spec is_two_way = job.order.cloth.direction == :two_way
  claim (along.abs() == dx.abs() and across.abs() == dy.abs())
    or (along.abs() == dy.abs() and across.abs() == dx.abs())
  claim piece.hand == :either or bend(cut[a], cut[b], cut[c]) == bend(drawn[a], drawn[b], drawn[c])
  claim if piece.grain == :lengthwise { along == dx or (is_two_way and along == -dx) }
  claim if piece.grain == :crosswise {
    if is_two_way { across == dx or across == -dx } else { across == dx and along == -dy }
  }

  placement = layout.placements[index]
  a_step_is_only_flipped_and_turned(job, placement, drawn[a], drawn[b], cut[a], cut[b])
  a_step_is_only_flipped_and_turned(job, placement, drawn[a], drawn[c], cut[a], cut[c])
  prove placement.pose.suits(piece.hand, piece.grain, job.order.cloth.direction)
}

// The same, for the plies that lie face down. `cut` has a piece's corners on such a ply, once it's
// turned end over end to lie as it came off the roll.
pub proof fn a_face_down_cut_has_the_hand_and_grain_that_were_ordered(
  job: Job,
  lay: Lay,
  index: Size,
  cut: List<Point>,
  a: Size,
  b: Size,
  c: Size,
) {
  require is_sound(job, lay.layout), index < lay.layout.placements.size, lay.spread(job) == :zigzag

  spec piece = job.order.pieces[lay.layout.placements[index].piece]
  spec drawn = job.order.pattern(lay.layout.placements[index].piece).corners
  spec top = on_cloth(job, lay.layout.placements[index])

  require cut.size == top.size, a < drawn.size, b < drawn.size, c < drawn.size
  require every i, corner in top {
    cut[i].x == ply_mm(job, lay.layout) - corner.x and cut[i].y == corner.y
  }

  spec dx = drawn[b].x - drawn[a].x
  spec dy = drawn[b].y - drawn[a].y
  spec along = cut[b].x - cut[a].x
  spec across = cut[b].y - cut[a].y
  spec is_two_way = job.order.cloth.direction == :two_way
  claim piece.hand == :either or bend(cut[a], cut[b], cut[c]) == bend(drawn[a], drawn[b], drawn[c])
  claim if piece.grain == :lengthwise { along == dx or (is_two_way and along == -dx) }
  claim if piece.grain == :crosswise {
    if is_two_way { across == dx or across == -dx } else { across == dx and along == -dy }
  }

  a_cut_has_the_shape_hand_and_grain_that_were_ordered(job, lay.layout, index, top, a, b, c)
}

proof fn a_step_is_only_flipped_and_turned(
  job: Job,
  placement: Placement,
  from: Point,
  to: Point,
  cut_from: Point,
  cut_to: Point,
) {
  require placement.piece < job.masks.size
  require finely(cut_from) == locate_finely(job, placement, finely(from))
  require finely(cut_to) == locate_finely(job, placement, finely(to))

  spec dx = to.x - from.x
  spec dy = if placement.pose.is_mirrored { from.y - to.y } else { to.y - from.y }
  claim (cut_to.x - cut_from.x, cut_to.y - cut_from.y) == match placement.pose.turn {
    :zero => (dx, dy)
    :quarter => (-dy, dx)
    :half => (-dx, -dy)
    :three_quarters => (dy, -dx)
  }
}
