// These tests call the real C module.
import random
import ./geometry { Point }
import ./pattern { Pattern }
import ./samples { SmallMargin, outfits, random_pattern, real_mask }

fn corners(points: [(Coordinate, Coordinate)]) -> List<Corner> {
  points.map(((x, y)) => Corner { x, y })
}

// The rows from the top down, as they'd be drawn.
fn drawing(mask: Mask) -> List<Text> {
  List.filled_by(mask.width, row => {
    var line = ""
    for x in 0..mask.length {
      line.add(if mask.takes(x, mask.width - 1 - row) { "#" } else { "." })
    }

    line
  })
}

test "a mask keeps an outline's hollow" {
  cup = corners([(0, 0), (50, 0), (50, 30), (40, 30), (40, 10), (10, 10), (10, 30), (0, 30)])
  expect drawing(Legacy.make_mask(cup, 10, 0)) == ["#...#", "#...#", "#####"]
  expect drawing(Legacy.make_mask(cup, 10, 10))
    == ["###.###", "###.###", "#######", "#######", "#######"]
}

test "a cell that's only partly inside is taken, and one that's only touched is free" {
  expect drawing(Legacy.make_mask(corners([(0, 0), (30, 0), (0, 30)]), 10, 0))
    == ["#..", "##.", "###"]
  expect drawing(Legacy.make_mask(corners([(0, 0), (31, 0), (0, 30)]), 10, 0))
    == ["##..", "###.", "####"]
}

test "a margin is round at a corner, and moves the origin" {
  mask = Legacy.make_mask(corners([(-7, 3), (-6, 3), (-6, 4), (-7, 4)]), 1, 4)
  expect (mask.origin.x, mask.origin.y) == (-11, -1)
  expect drawing(mask)[..3] == [".#######.", "#########", "#########"]
}

test "the largest outline, cells and margin don't overflow" {
  mask =
    Legacy.make_mask(corners([(-10_000, -10_000), (10_000, -10_000), (10_000, 10_000)]), 1000, 1000)
  expect (mask.length, mask.width) == (22, 22)
  expect drawing(mask)[0] == "...................###"
  expect drawing(mask)[11] == "........##############"
}

test "an outline that isn't a shape is refused" {
  outline = corners(each([], [(0, 0), (5, 5)], [(0, 0), (5, 0), (9, 0)]))
  expect Legacy.make_mask(outline, 5, 5) fails glue.LibraryError { .. }
}

// A plain model, in floats: how far a point is from a shape, which is 0 inside it.
fn distance_to(outline: [Corner], x: F64, y: F64) -> F64 {
  var nearest = F64.infinity(), is_inside = false
  for i, a in outline {
    b = outline[(i + 1) % outline.size]
    (dx, dy, px, py) = (F64(b.x - a.x), F64(b.y - a.y), x - F64(a.x), y - F64(a.y))
    along = if a == b { 0.0 } else { ((px * dx + py * dy) / (dx * dx + dy * dy)).clamp(0.0, 1.0) }
    nearest = min(nearest, ((px - along * dx).powi(2) + (py - along * dy).powi(2)).sqrt())
    if (F64(a.y) > y) != (F64(b.y) > y) and px < py * dx / dy { is_inside = not is_inside }
  }

  if is_inside { 0.0 } else { nearest }
}

// The least distance from the shape to the middle of any of a cell's half-millimetre squares.
fn sampled_distance(outline: [Corner], low_x: Int, low_y: Int, cell_mm: Int) -> F64 {
  var nearest = F64.infinity()
  for i in 0..2 * cell_mm {
    for j in 0..2 * cell_mm {
      (x, y) = (F64(low_x) + F64(i) / 2.0 + 0.25, F64(low_y) + F64(j) / 2.0 + 0.25)
      nearest = min(nearest, distance_to(outline, x, y))
    }
  }

  nearest
}

type Near = Int where -9 <= it <= 9
type Dot { x: Near, y: Near }
type MoreDots = List<Dot> where it.size <= 5
type SmallCell = Int where 1 <= it <= 5

test "a mask takes the cells within the margin of any outline, and no others" (
  dots: [Dot; 3],
  more: MoreDots,
  cell_mm: SmallCell,
  margin_mm: SmallMargin,
) {
  outline = (dots.map(dot => dot) + more).map(dot => Corner { x: dot.x, y: dot.y })
  if outline.all(c => c.x == outline[0].x) or outline.all(c => c.y == outline[0].y) {
    expect Legacy.make_mask(outline, cell_mm, margin_mm) fails glue.LibraryError { .. }
    return
  }

  mask = Legacy.make_mask(outline, cell_mm, margin_mm)
  for x in -1..=mask.length {
    for y in -1..=mask.width {
      (low_x, low_y) = (mask.origin.x + x * cell_mm, mask.origin.y + y * cell_mm)
      distance = sampled_distance(outline, low_x, low_y, cell_mm)
      if distance <= F64(margin_mm) { expect mask.takes(x, y) }

      // Every point of a cell is within 0.36 mm of a sample.
      if distance > F64(margin_mm) + 0.36 { expect not mask.takes(x, y) }
    }
  }
}

// Sampling is too slow for large cells. This is how far a point is from a cell that's centred on
// (0, 0), and is negative inside it.
fn distance_from_cell(x: F64, y: F64, half_cell: F64) -> F64 {
  (dx, dy) = (x.abs() - half_cell, y.abs() - half_cell)
  if dx > 0.0 and dy > 0.0 { (dx * dx + dy * dy).sqrt() } else { max(dx, dy) }
}

// Along an edge, that distance falls and then rises, so a search by thirds finds the least.
fn edge_to_cell(a: Corner, b: Corner, x: F64, y: F64, half_cell: F64) -> F64 {
  (from_x, from_y, dx, dy) = (F64(a.x) - x, F64(a.y) - y, F64(b.x - a.x), F64(b.y - a.y))
  var low = 0.0, high = 1.0
  for _ in 0..70 {
    (early, late) = (low + (high - low) / 3.0, high - (high - low) / 3.0)
    at_early = distance_from_cell(from_x + early * dx, from_y + early * dy, half_cell)
    at_late = distance_from_cell(from_x + late * dx, from_y + late * dy, half_cell)
    if at_early < at_late { high = late } else { low = early }
  }

  distance_from_cell(from_x + low * dx, from_y + low * dy, half_cell)
}

// Whether the cell with this centre should be taken, or none if it's too close for floats to tell.
fn model_takes(outline: [Corner], margin: F64, x: F64, y: F64, half_cell: F64) -> Bool? {
  from_centre = distance_to(outline, x, y)
  if from_centre <= margin { return true }
  if from_centre > margin + 1.5 * half_cell { return false }

  var nearest = F64.infinity()
  for i, a in outline {
    nearest = min(nearest, edge_to_cell(a, outline[(i + 1) % outline.size], x, y, half_cell))
  }

  if (nearest - margin).abs() < 0.000001 { none } else { nearest < margin }
}

fn expect_modelled_mask(pattern: Pattern) {
  mask = real_mask(pattern)
  expect pattern.find_flaw(mask) is none

  outline = corners(pattern.corners.map(p => (Coordinate(p.x), Coordinate(p.y))))
  half_cell = F64(pattern.cell_mm) / 2.0
  for x in -1..=mask.length {
    for y in -1..=mask.width {
      centre_x = F64(mask.origin.x + x * pattern.cell_mm) + half_cell
      centre_y = F64(mask.origin.y + y * pattern.cell_mm) + half_cell
      expected = model_takes(outline, F64(pattern.margin_mm), centre_x, centre_y, half_cell)
      if expected is some(is_taken) { expect (x, y, mask.takes(x, y)) == (x, y, is_taken) }
    }
  }
}

test "a mask matches its model anywhere in the drawing, with any cell and margin" (seed: u64) {
  var rng = random.new(seed)
  expect_modelled_mask(random_pattern(edit rng))
}

test "a mask matches its model at the limits of the old module's arithmetic" {
  dart: List<(Int, Int)> = [(-10_000, -10_000), (10_000, -9_999), (-3_001, -4_567), (9_999, 10_000)]
  sliver: List<(Int, Int)> = [(-10_000, 9_997), (10_000, 10_000), (9_000, 9_998)]
  speck: List<(Int, Int)> = [(10_000, -10_000), (10_000, -9_999), (9_999, -10_000)]
  (points, cell_mm, margin_mm) = each(
    (dart, 1000, 1000),
    (dart, 999, 0),
    (dart, 97, 1000),
    (sliver, 1, 1),
    (speck, 7, 1000),
    (speck, 1000, 0),
  )

  is_sideways = each(false, true)
  outline = points.map(((x, y)) => if is_sideways { Point { x: y, y: x } } else { Point { x, y } })
  expect_modelled_mask(Pattern { corners: outline, margin_mm, cell_mm })
}

test "the masks of real garments match their model" {
  garments = outfits()
  for index in 0..garments.pieces.size { expect_modelled_mask(garments.pattern(index)) }
}

fn fixed(length: Side, width: Side) -> Bounds {
  Bounds { length, width, may_lie_as_drawn: true, may_lie_turned: false }
}

fn packed(boxes: [Bounds], cloth_width: Side) -> List<(Int, Int, Bool)> {
  Legacy.pack_boxes(boxes, cloth_width).map(spot => (Int(spot.x), Int(spot.y), spot.is_turned))
}

test "boxes go longest first, each in the first column with room" {
  expect packed([fixed(2, 4), fixed(9, 6), fixed(5, 5), fixed(5, 5)], 10)
    == [(0, 6, false), (0, 0, false), (9, 0, false), (9, 5, false)]
  expect packed([], 10).is_empty()
}

test "a box turns if that makes it shorter and it still fits, or if it has to" {
  expect packed([Bounds { ..fixed(8, 3), may_lie_turned: true }], 8) == [(0, 0, true)]
  expect packed([Bounds { ..fixed(8, 3), may_lie_turned: true }], 7) == [(0, 0, false)]
  expect packed([Bounds { ..fixed(3, 8), may_lie_turned: true }], 7) == [(0, 0, true)]
  expect packed([Bounds { ..fixed(3, 8), may_lie_as_drawn: false, may_lie_turned: true }], 8)
    == [(0, 0, true)]
}

test "a box that fits in no allowed way is refused" {
  expect packed([fixed(3, 8)], 7) fails glue.LibraryError {
    message: "a box is wider than the cloth",
  }
}
