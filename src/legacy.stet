// The old C module, which is in legacy/. legacy.c answers this port by calling it.
import glue
import ./mask { Mask }

// These are the limits in legacy/cutroom.h, within which its arithmetic can't overflow.
pub type Coordinate = Int where -10_000 <= it <= 10_000
pub type CellSize = Int where 1 <= it <= 1000
pub type Margin = Int where 0 <= it <= 1000

pub data Corner { x: Coordinate, y: Coordinate }

pub port Legacy {
  make_mask(outline: [Corner], cell_mm: CellSize, margin_mm: Margin) readonly -> Mask
    fails glue.LibraryError
}
