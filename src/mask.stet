import ./geometry { Point }
import ./pose { Pose }

// The longest outline with the widest margins, in the smallest cells.
pub type Side = Int where 1 <= it <= 22_000

// The grid cells that a piece and its cutting margin take up, as the piece was drawn.
pub data Mask {
  origin: Point,    // where the corner of cell (0, 0) is in the drawing, in millimetres
  length: Side,     // cells along x
  width: Side,      // cells along y
  cells: List<u8>,  // row by row, and 0 where a cell is free
} where cells.size == length * width

// A cell outside the mask's box is free.
pub fn Mask.takes(self, x: Int, y: Int) -> Bool {
  0 <= x < @length and 0 <= y < @width and @cells[y * @length + x] != 0
}

// The cell at the opposite corner from (0, 0).
pub fn Mask.far_cell(self) -> Point { Point { x: @length - 1, y: @width - 1 } }

// The cells that the mask spans along the roll, and across it, in this pose.
pub fn Mask.along(self, pose: Pose) -> Side {
  if pose.turn.is_sideways { @width } else { @length }
}

pub fn Mask.across(self, pose: Pose) -> Side {
  if pose.turn.is_sideways { @length } else { @width }
}

// Like `takes`, for the mask in this pose, with its box's lowest corner at (0, 0).
pub fn Mask.takes_posed(self, pose: Pose, x: Int, y: Int) -> Bool {
  if not (0 <= x < @along(pose) and 0 <= y < @across(pose)) { return false }
  drawn = pose.undo(Point { x, y }, @far_cell())
  @takes(drawn.x, drawn.y)
}
