import ./geometry { Point }

// The longest outline with the widest margins, in the smallest cells.
pub type Side = Int where 1 <= it <= 22_000

// The grid cells that a piece and its cutting margin take up, as the piece was drawn.
pub data Mask {
  origin: Point,    // where the corner of cell (0, 0) is in the drawing, in millimetres
  length: Side,     // cells along x
  width: Side,      // cells along y
  cells: List<u8>,  // row by row, and 0 where a cell is free
} where cells.size == length * width

// A cell outside the mask's box is free.
pub fn Mask.takes(self, x: Int, y: Int) -> Bool {
  0 <= x < @length and 0 <= y < @width and @cells[y * @length + x] != 0
}
