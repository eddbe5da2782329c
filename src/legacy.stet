// The old C module, which is in legacy/. legacy.c answers this port by calling it.
import glue
import tasks
import ./mask { Mask, Side }

// These are the limits in legacy/cutroom.h, within which its arithmetic can't overflow.
pub type Coordinate = Int where -10_000 <= it <= 10_000
pub type CellSize = Int where 1 <= it <= 1000
pub type Margin = Int where 0 <= it <= 1000

pub data Corner { x: Coordinate, y: Coordinate }

// A mask's bounding box, in cells. A turned one has its length and its width swapped.
pub data Bounds { length: Side, width: Side, may_lie_as_drawn: Bool, may_lie_turned: Bool }
pub data Spot { x: Size, y: Size, is_turned: Bool }

pub port Legacy {
  make_mask(outline: [Corner], cell_mm: CellSize, margin_mm: Margin) readonly -> Mask
    fails glue.LibraryError

  // Returns a spot for each box, in the same order.
  pack_boxes(boxes: [Bounds], cloth_width: Side) readonly -> List<Spot> fails glue.LibraryError
    guarded claim if succeeds { result.size == boxes.size }
}

// A call panics if the old module crashes, or its answer doesn't fit the types above. This makes
// that a failure like its others.
pub fn contained<R: Copy + Owned>(call: concurrent fn() -> R fails glue.LibraryError) -> R {
  tasks.isolated(() => call()) catch tasks.StopReport(_) {
    fail glue.LibraryError { message: "it crashed, or its answer was malformed" }
  }
}
