import random
import ./samples { random_pattern, real_mask }

fn pattern_of(points: [(Int, Int)], cell_mm: CellSize, margin_mm: Margin) -> Pattern {
  Pattern { corners: points.map(((x, y)) => Point { x, y }), margin_mm, cell_mm }
}

fn solid(origin: Point, length: Side, width: Side) -> Mask {
  Mask { origin, length, width, cells: List.filled(length * width, u8(1)) }
}

test "a mask whose origin has moved is refused, however far" {
  wedge = pattern_of([(3, 3), (40, 3), (3, 27)], 10, 3)
  mask = real_mask(wedge)
  expect wedge.find_flaw(mask) is none

  moved = each(-1, 1, 50, Int.min_value(), Int.max_value())
  origin = each(Point { x: moved, y: 0 }, Point { x: 0, y: moved })
  expect wedge.find_flaw(Mask { ..mask, origin }) == :wrong_box
}

test "a box that's a cell too small or too large is refused" {
  wedge = pattern_of([(3, 3), (40, 3), (3, 27)], 10, 3)
  origin = Point { x: 0, y: 0 }
  expect wedge.find_flaw(solid(origin, 5, 3)) is none
  expect wedge.find_flaw(solid(origin, each(4, 6), 3)) == :wrong_box
  expect wedge.find_flaw(solid(origin, 5, each(2, 4))) == :wrong_box
}

fn without_cell(take mask: Mask, x: Int, y: Int) -> Mask {
  mask.cells[y * mask.length + x] = 0
  mask
}

test "a cell that an edge passes through can't be free, even with no margin" {
  wedge = pattern_of([(0, 0), (31, 0), (0, 30)], 10, 0)
  mask = real_mask(wedge)
  expect wedge.find_flaw(mask) is none

  (x, y) = each((3, 0), (2, 1), (1, 2), (0, 2))
  expect wedge.find_flaw(without_cell(mask, x, y)) == :gap_in_margin
}

test "a cell of the margin can't be free, beside an edge or round a corner" {
  dot = pattern_of([(-7, 3), (-6, 3), (-6, 4), (-7, 4)], 1, 5)
  mask = real_mask(dot)
  expect not mask.takes(1, 0)  // This one is exactly 5 mm from the corner.
  expect dot.find_flaw(mask) is none

  (x, y) = each((5, 0), (0, 5), (5, 10), (10, 5), (2, 0), (1, 1), (9, 9), (10, 2), (2, 10))
  expect dot.find_flaw(without_cell(mask, x, y)) == :gap_in_margin
}

test "a cell inside the outline can't be free, though one in a hollow can" {
  points = [(0, 0), (50, 0), (50, 30), (40, 30), (40, 10), (10, 10), (10, 30), (0, 30)]
  cup = pattern_of(points, 10, 0)
  mask = real_mask(cup)
  expect not mask.takes(2, 1) and cup.find_flaw(mask) is none

  (x, y) = each((0, 0), (2, 0), (0, 2), (4, 1))
  expect cup.find_flaw(without_cell(mask, x, y)) == :gap_inside
}

// It's proved that the check refuses a mask that lacks a cell. This shows that it asks for no more
// cells than the old module takes, and no fewer.
test "a real mask of any size passes, and has no cell to spare" (seed: u64) {
  var rng = random.new(seed)
  pattern = random_pattern(edit rng)
  mask = real_mask(pattern)
  expect pattern.find_flaw(mask) is none

  y = rng.below(mask.width)
  for x in 0..mask.length {
    if mask.takes(x, y) {
      expect pattern.find_flaw(without_cell(mask, x, y)) is not none
    }
  }
}
