import ./legacy { Coordinate, Corner, Legacy }

fn pattern_of(points: [(Int, Int)], cell_mm: CellSize, margin_mm: Margin) -> Pattern {
  Pattern { corners: points.map(((x, y)) => Point { x, y }), margin_mm, cell_mm }
}

fn real_mask(pattern: Pattern) -> Mask {
  outline = pattern.corners.map(p => Corner { x: Coordinate(p.x), y: Coordinate(p.y) })
  Legacy.make_mask(outline, pattern.cell_mm, pattern.margin_mm)
}

fn solid(origin: Point, length: Side, width: Side) -> Mask {
  Mask { origin, length, width, cells: List.filled(length * width, u8(1)) }
}

test "a mask whose origin has moved is refused, however far" {
  wedge = pattern_of([(3, 3), (40, 3), (3, 27)], 10, 3)
  mask = real_mask(wedge)
  expect wedge.find_flaw(mask) is none

  moved = each(-1, 1, 50, Int.min_value(), Int.max_value())
  origin = each(Point { x: moved, y: 0 }, Point { x: 0, y: moved })
  expect wedge.find_flaw(Mask { ..mask, origin }) == :wrong_box
}

test "a box that's a cell too small or too large is refused" {
  wedge = pattern_of([(3, 3), (40, 3), (3, 27)], 10, 3)
  origin = Point { x: 0, y: 0 }
  expect wedge.find_flaw(solid(origin, 5, 3)) is none
  expect wedge.find_flaw(solid(origin, each(4, 6), 3)) == :wrong_box
  expect wedge.find_flaw(solid(origin, 5, each(2, 4))) == :wrong_box
}
