// From cells back to millimetres: the lines on the cloth that are cut.
import ./geometry { Point }
import ./job { Job }
import ./layout { Layout, Placement, is_sound }
import ./pattern
import ./pose { bend }

// Where a point of the piece's drawing lies on the cloth. (0, 0) is a corner of the roll's start.
pub fn locate(job: Job, placement: Placement, drawn: Point) -> Point {
  (mask, cell) = (job.masks[placement.piece], job.order.cell_mm)
  posed = placement.pose.apply(
    Point { x: drawn.x - mask.origin.x, y: drawn.y - mask.origin.y },
    Point { x: mask.length * cell, y: mask.width * cell },
  )

  Point { x: placement.x * cell + posed.x, y: placement.y * cell + posed.y }
}

// The corners to cut along, in the order in which they were drawn.
pub fn on_cloth(job: Job, placement: Placement) -> List<Point> {
  job.order.pieces[placement.piece].corners().map(corner => locate(job, placement, corner))
}

// This is about the numbers that are printed, and mentions no mask.
pub proof fn every_corner_is_a_margin_inside_the_cloth(job: Job, layout: Layout, index: Size) {
  require is_sound(job, layout), index < layout.placements.size

  spec margin = job.order.margin_mm
  claim every corner in on_cloth(job, layout.placements[index]) {
    margin <= corner.x <= layout.length * job.order.cell_mm - margin
      and margin <= corner.y <= job.order.cloth.width_mm - margin
  }

  placement = layout.placements[index]
  (mask, cell) = (job.masks[placement.piece], job.order.cell_mm)
  prove pattern.is_in_box(job.order.pattern(placement.piece), mask)
  mul_monotonic(placement.x + mask.along(placement.pose), layout.length, cell)
  mul_monotonic(placement.y + mask.across(placement.pose), job.width(), cell)
}

// Whether the point is in, or on the rim of, that cell of a grid that starts at `origin`.
spec fn is_in_cell(point: Point, origin: Point, cell_mm: Int, x: Int, y: Int) -> Bool {
  x * cell_mm <= point.x - origin.x <= (x + 1) * cell_mm
    and y * cell_mm <= point.y - origin.y <= (y + 1) * cell_mm
}

// The layout's rules are about cells. This carries them over to what's cut: a point of the drawing
// that's in a cell of the mask is put in a cell of the cloth that this placement covers.
pub proof fn the_drawing_stays_in_its_cells(
  job: Job,
  placement: Placement,
  drawn: Point,
  cell: Point,
  cut: Point,
) {
  require placement.piece < job.masks.size, cut == locate(job, placement, drawn)

  spec mask = job.masks[placement.piece]

  require mask.takes(cell.x, cell.y),
    is_in_cell(drawn, mask.origin, job.order.cell_mm, cell.x, cell.y)

  spec posed = placement.pose.apply(cell, mask.far_cell())
  spec x = placement.x + posed.x
  spec y = placement.y + posed.y
  claim placement.covers(job, x, y)
  claim is_in_cell(cut, Point { x: 0, y: 0 }, job.order.cell_mm, x, y)
}

pub proof fn only_mirroring_changes_the_hand(
  job: Job,
  placement: Placement,
  drawn: [Point; 3],
  cut: [Point; 3],
) {
  require placement.piece < job.masks.size
  require cut[0] == locate(job, placement, drawn[0]),
    cut[1] == locate(job, placement, drawn[1]),
    cut[2] == locate(job, placement, drawn[2])

  spec before = bend(drawn[0], drawn[1], drawn[2])
  claim bend(cut[0], cut[1], cut[2]) == if placement.pose.is_mirrored { -before } else { before }
}
