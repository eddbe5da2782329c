// From cells back to millimetres: the lines on the cloth that are cut. outline_claims.stet has
// what is proved about them.
part outline_claims, proofs/outline

import ./geometry { Point }
import ./job { Job }
import ./layout { Layout, Placement, a_cell_is_cut_once_and_from_real_cloth, is_sound }
import ./lays { Lay, are_sound, ply_mm }
import ./pattern { FinePoint, Square, is_within, needs }
import ./pose { bend }

// Where a point of the piece's drawing lies on the cloth. (0, 0) is a corner of the ply's cut end.
pub fn locate(job: Job, placement: Placement, drawn: Point) -> Point {
  require placement.piece < job.masks.size
  claim finely(result) == locate_finely(job, placement, finely(drawn))

  (mask, cell) = (job.masks[placement.piece], job.order.cell_mm)
  posed = placement.pose.apply(
    Point { x: drawn.x - mask.origin.x, y: drawn.y - mask.origin.y },
    Point { x: mask.length * cell, y: mask.width * cell },
  )

  Point { x: job.end_mm() + placement.x * cell + posed.x, y: placement.y * cell + posed.y }
}

// The corners to cut along, in the order in which they were drawn.
pub fn on_cloth(job: Job, placement: Placement) -> List<Point> {
  require placement.piece < job.masks.size

  // These are the same points that the claims about overlaps are about.
  spec drawn = job.order.pattern(placement.piece).corners
  claim result.size == drawn.size
  claim every i, corner in drawn {
    finely(result[i]) == locate_finely(job, placement, finely(corner))
  }

  job.order.pieces[placement.piece].corners().map(corner => locate(job, placement, corner))
}

spec fn finely(point: Point) -> FinePoint { FinePoint { x: point.x, y: point.y, scale: 1 } }

// This is `locate`, for the points between whole millimetres too.
spec fn locate_finely(job: Job, placement: Placement, drawn: FinePoint) -> FinePoint {
  require placement.piece < job.masks.size

  (mask, scale) = (job.masks[placement.piece], drawn.scale)
  cell = job.order.cell_mm * scale
  (left, up) = (drawn.x - mask.origin.x * scale, drawn.y - mask.origin.y * scale)
  bottom = if placement.pose.is_mirrored { mask.width * cell - up } else { up }
  (right, top) = (mask.length * cell - left, mask.width * cell - bottom)

  // Those are the point's distances from the sides of its box. A turn brings two to the axes.
  (x, y) = match placement.pose.turn {
    :zero => (left, bottom)
    :quarter => (top, left)
    :half => (right, top)
    :three_quarters => (bottom, right)
  }

  FinePoint { x: job.end_mm() * scale + placement.x * cell + x, y: placement.y * cell + y, scale }
}
