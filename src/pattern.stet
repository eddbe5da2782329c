// What a mask owes to its piece's outline and margin, and the check that the old module's masks
// meet that. The layout's rules are about masks, so they're worth nothing without this.
part proofs/pattern

import ./geometry { Point }
import ./legacy { CellSize, Margin }
import ./mask { Mask, Side }

// All that a mask is made from.
pub data Pattern { corners: List<Point>, margin_mm: Margin, cell_mm: CellSize }

data Edge { from: Point, to: Point }

fn Pattern.edge(self, index: Size) -> Edge {
  require index < @corners.size

  Edge {
    from: @corners[index],
    to: @corners[if index + 1 < @corners.size { index + 1 } else { 0 }],
  }
}

// The rules.

pub spec fn is_mask_of(pattern: Pattern, mask: Mask) -> Bool {
  is_in_box(pattern, mask)
    and has_tight_box(pattern, mask)
    and (every i in 0..pattern.corners.size { takes_margin(pattern, mask, pattern.edge(i)) })
    and (every y in 0..mask.width { takes_inside(pattern, mask, y) })
}

pub spec fn is_in_box(pattern: Pattern, mask: Mask) -> Bool {
  (margin, cell) = (pattern.margin_mm, pattern.cell_mm)
  every corner in pattern.corners {
    margin <= corner.x - mask.origin.x <= mask.length * cell - margin
      and margin <= corner.y - mask.origin.y <= mask.width * cell - margin
  }
}

// A box that's too large would pad the old method's length, and so overstate the saving.
spec fn has_tight_box(pattern: Pattern, mask: Mask) -> Bool {
  (corners, margin, cell) = (pattern.corners, pattern.margin_mm, pattern.cell_mm)
  (any corner in corners { corner.x - margin == mask.origin.x })
    and (any corner in corners { corner.y - margin == mask.origin.y })
    and (any corner in corners { corner.x + margin > mask.origin.x + (mask.length - 1) * cell })
    and (any corner in corners { corner.y + margin > mask.origin.y + (mask.width - 1) * cell })
}

spec fn takes_margin(pattern: Pattern, mask: Mask, edge: Edge) -> Bool {
  every y in 0..mask.width {
    every x in 0..mask.length {
      mask.takes(x, y) or is_clear(square_at(pattern, mask, x, y), edge, pattern.margin_mm)
    }
  }
}

// A cell, in the drawing's millimetres.
pub spec data Square { left: Int, bottom: Int, size: Int }

pub spec fn square_at(pattern: Pattern, mask: Mask, x: Int, y: Int) -> Square {
  size = pattern.cell_mm
  Square { left: mask.origin.x + x * size, bottom: mask.origin.y + y * size, size }
}

// In some direction, all of the square is at least a margin beyond both ends of the edge.
spec fn is_clear(square: Square, edge: Edge, margin: Int) -> Bool {
  any way: Point {
    is_beyond(square, edge.from, way, margin) and is_beyond(square, edge.to, way, margin)
  }
}

// `way` has any length but 0, which multiplies the gap. Comparing squares avoids a root.
spec fn is_beyond(square: Square, point: Point, way: Point, margin: Int) -> Bool {
  gap = gap_to(square, point, way)
  (way.x != 0 or way.y != 0)
    and gap >= 0
    and gap * gap >= margin * margin * (way.x * way.x + way.y * way.y)
}

spec fn gap_to(square: Square, point: Point, way: Point) -> Int {
  nearest_x = if way.x < 0 { square.left + square.size } else { square.left }
  nearest_y = if way.y < 0 { square.bottom + square.size } else { square.bottom }
  way.x * (nearest_x - point.x) + way.y * (nearest_y - point.y)
}

spec fn takes_inside(pattern: Pattern, mask: Mask, y: Int) -> Bool {
  every x in 0..mask.length {
    mask.takes(x, y) or not encloses(pattern, centre_of(square_at(pattern, mask, x, y)))
  }
}

// The point at (x / scale, y / scale) millimetres, so it can be at any fraction of one.
pub spec data FinePoint { x: Int, y: Int, scale: Int }

spec fn centre_of(square: Square) -> FinePoint {
  FinePoint { x: 2 * square.left + square.size, y: 2 * square.bottom + square.size, scale: 2 }
}

// A point is inside if the outline passes to its left an odd number of times.
spec fn encloses(pattern: Pattern, point: FinePoint) -> Bool {
  passes(pattern, point, pattern.corners.size) % 2 == 1
}

// How many of the outline's first edges pass to the left of the point.
spec fn passes(pattern: Pattern, point: FinePoint, edges: Size) -> Int {
  require edges <= pattern.corners.size
  claim result >= 0

  if edges == 0 { return 0 }
  passes(pattern, point, edges - 1)
    + if passes_left(pattern.edge(edges - 1), point) { 1 } else { 0 }
}

spec fn passes_left(edge: Edge, point: FinePoint) -> Bool {
  (low, high) = if edge.from.y < edge.to.y { (edge.from, edge.to) } else { (edge.to, edge.from) }
  low.y * point.scale <= point.y < high.y * point.scale
    and (point.y - low.y * point.scale) * (high.x - low.x)
      < (point.x - low.x * point.scale) * (high.y - low.y)
}

// The harm that those rules are there to prevent, for any point at all, and for cells outside the
// box too.
pub proof fn a_mask_holds_all_of_its_piece_and_margin(
  pattern: Pattern,
  mask: Mask,
  point: FinePoint,
  x: Int,
  y: Int,
) {
  require is_mask_of(pattern, mask), needs(pattern, point)
  require is_within(square_at(pattern, mask, x, y), point)
  claim is_taken(mask, x, y)

  if not is_taken(mask, x, y) { a_free_cell_is_not_needed(pattern, mask, point, x, y) }
}

// This is Mask.takes, for numbers of any size.
pub spec fn is_taken(mask: Mask, x: Int, y: Int) -> Bool {
  0 <= x < mask.length and 0 <= y < mask.width and mask.cells[y * mask.length + x] != 0
}

// The point is inside the outline, or no further than the margin from some point along an edge.
pub spec fn needs(pattern: Pattern, point: FinePoint) -> Bool {
  encloses(pattern, point) or any i in 0..pattern.corners.size {
    any step in 0..=point.scale { is_near(pattern.edge(i), step, point, pattern.margin_mm) }
  }
}

// This measures from the point that's step / scale of the way along the edge.
spec fn is_near(edge: Edge, step: Int, point: FinePoint, margin: Int) -> Bool {
  dx = point.x - (point.scale - step) * edge.from.x - step * edge.to.x
  dy = point.y - (point.scale - step) * edge.from.y - step * edge.to.y
  dx * dx + dy * dy <= margin * margin * point.scale * point.scale
}

// The rim is left out, since that's where two pieces may touch.
pub spec fn is_within(square: Square, point: FinePoint) -> Bool {
  point.scale > 0
    and square.left * point.scale < point.x < (square.left + square.size) * point.scale
    and square.bottom * point.scale < point.y < (square.bottom + square.size) * point.scale
}

// The check.

pub table Flaw  | description: Str {
  wrong_box     | "doesn't have the box of its outline and margin"
  gap_in_margin | "leaves out part of its outline or margin"
  gap_inside    | "leaves out part of its inside"
}

pub fn Pattern.find_flaw(self, mask: Mask) -> Flaw? {
  claim if result is none { is_mask_of(self, mask) }

  if not has_right_box(self, mask) { return :wrong_box }
  for i in 0..@corners.size {
    if not has_margin(self, mask, @edge(i)) { return :gap_in_margin }
  }

  for y in 0..mask.width {
    if not has_inside(self, mask, y) { return :gap_inside }
  }

  none
}

fn has_right_box(pattern: Pattern, mask: Mask) -> Bool {
  claim result == (is_in_box(pattern, mask) and has_tight_box(pattern, mask))

  just_spans(pattern, pattern.corners.map(corner => corner.x), mask.origin.x, mask.length)
    and just_spans(pattern, pattern.corners.map(corner => corner.y), mask.origin.y, mask.width)
}

// Whether these are the fewest cells that hold the coordinates with a margin at each end.
fn just_spans(pattern: Pattern, coordinates: [Int], start: Int, cells: Side) -> Bool {
  (some(low), some(high)) = (coordinates.min(), coordinates.max()) else return false
  needed = high - low + 2 * pattern.margin_mm
  start == low - pattern.margin_mm
    and (cells - 1) * pattern.cell_mm < needed <= cells * pattern.cell_mm
}

// Only the cells around the edge's own box can be too near to it.
fn has_margin(pattern: Pattern, mask: Mask, edge: Edge) -> Bool {
  claim if result { takes_margin(pattern, mask, edge) }

  (first_x, end_x) = cells_around(pattern, edge.from.x - mask.origin.x, edge.to.x - mask.origin.x)
  (first_y, end_y) = cells_around(pattern, edge.from.y - mask.origin.y, edge.to.y - mask.origin.y)
  for y in first_y..end_y {
    for x in first_x..end_x {
      if not (mask.takes(x, y) or is_shown_clear(pattern, mask, edge, x, y)) { return false }
    }
  }

  prove every y in 0..mask.width {
    every x in 0..mask.length {
      if not (first_x <= x < end_x and first_y <= y < end_y) {
        is_clear(square_at(pattern, mask, x, y), edge, pattern.margin_mm)
      }
    }
  } by {
    a_square_off_to_one_side_is_clear(square_at(pattern, mask, x, y), edge, pattern.margin_mm)
  }

  true
}

// The first cell that's nearer than the margin to the stretch from a to b, and the one after the
// last.
fn cells_around(pattern: Pattern, a: Int, b: Int) -> (Int, Int) {
  claim result.0 * pattern.cell_mm <= min(a, b) - pattern.margin_mm
  claim result.1 * pattern.cell_mm >= max(a, b) + pattern.margin_mm

  (margin, cell) = (pattern.margin_mm, pattern.cell_mm)
  ((min(a, b) - margin).floor_div(cell), (max(a, b) + margin).ceil_div(cell))
}

// The shortest way from an edge to a cell is at right angles to the edge, or starts at one of its
// ends.
fn is_shown_clear(pattern: Pattern, mask: Mask, edge: Edge, x: Int, y: Int) -> Bool {
  claim if result {
    is_clear(square_at(pattern, mask, x, y), edge, pattern.margin_mm)
  }

  (a, b, size) = (edge.from, edge.to, pattern.cell_mm)
  low = Point { x: mask.origin.x + x * size, y: mask.origin.y + y * size }
  clears(pattern, low, edge, Point { x: a.y - b.y, y: b.x - a.x })
    or clears(pattern, low, edge, Point { x: b.y - a.y, y: a.x - b.x })
    or clears(pattern, low, edge, way_to_cell(a, low, size))
    or clears(pattern, low, edge, way_to_cell(b, low, size))
}

// Here and below, `low` is a cell's lowest corner.
fn way_to_cell(from: Point, low: Point, size: CellSize) -> Point {
  Point {
    x: from.x.clamp(low.x, low.x + size) - from.x,
    y: from.y.clamp(low.y, low.y + size) - from.y,
  }
}

fn clears(pattern: Pattern, low: Point, edge: Edge, way: Point) -> Bool {
  spec square = Square { left: low.x, bottom: low.y, size: pattern.cell_mm }
  claim if result { is_clear(square, edge, pattern.margin_mm) }

  margin = pattern.margin_mm
  x = if way.x < 0 { low.x + pattern.cell_mm } else { low.x }
  y = if way.y < 0 { low.y + pattern.cell_mm } else { low.y }
  gap = min(
    way.x * (x - edge.from.x) + way.y * (y - edge.from.y),
    way.x * (x - edge.to.x) + way.y * (y - edge.to.y),
  )

  if gap < 0 or (way.x == 0 and way.y == 0) { return false }
  if gap * gap < margin * margin * (way.x * way.x + way.y * way.y) { return false }
  true
}

fn has_inside(pattern: Pattern, mask: Mask, y: Int) -> Bool {
  claim result == takes_inside(pattern, mask, y)

  columns = crossings(pattern, mask, y)
  for x in 0..mask.length {
    if not mask.takes(x, y) and count_up_to(columns, x) % 2 == 1 { return false }
  }

  true
}

fn count_up_to(columns: [Int], x: Int) -> Size {
  proved require columns.is_sorted()
  claim result == columns.count(column => column <= x)

  columns.partition_point(column => column <= x)
}

// For each edge that crosses the row's centre line, the first column whose centre is past it.
fn crossings(pattern: Pattern, mask: Mask, y: Int) -> List<Int> {
  claim result.is_sorted()
  claim every x in 0..mask.length {
    centre = centre_of(square_at(pattern, mask, x, y))
    result.count(column => column <= x) == passes(pattern, centre, pattern.corners.size)
  }

  var columns = List<Int>()
  for i in 0..pattern.corners.size {
    if column_past(pattern, mask, pattern.edge(i), y) is some(column) { columns.push(column) }
  }

  columns.sort()
  columns
}

// To keep them whole, lengths are doubled here, and `distance` and `step` are times the rise too.
fn column_past(pattern: Pattern, mask: Mask, edge: Edge, y: Int) -> Int? {
  claim every x in 0..mask.length {
    passes_left(edge, centre_of(square_at(pattern, mask, x, y)))
      == (result is some(column) and column <= x)
  }

  (low, high) = if edge.from.y < edge.to.y { (edge.from, edge.to) } else { (edge.to, edge.from) }
  (cell, rise) = (pattern.cell_mm, high.y - low.y)
  above_low = 2 * (mask.origin.y + y * cell - low.y) + cell
  if not (0 <= above_low < 2 * rise) { return none }

  first_centre = 2 * (mask.origin.x - low.x) + cell
  (distance, step) = (above_low * (high.x - low.x) - first_centre * rise, 2 * cell * rise)
  column = distance.floor_div(step) + 1
  prove every x in 0..mask.length {
    passes_left(edge, centre_of(square_at(pattern, mask, x, y))) == (column <= x)
  } by {
    centre = centre_of(square_at(pattern, mask, x, y))
    prove centre.y - low.y * 2 == above_low
    prove (centre.x - low.x * 2) * rise == first_centre * rise + x * step
    if column <= x { mul_monotonic(column, x, step) } else { mul_monotonic(x, column - 1, step) }
  }

  column
}
