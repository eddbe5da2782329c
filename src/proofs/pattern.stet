// The lemmas behind pattern.stet's claims.
part of pattern

proof fn a_square_off_to_one_side_is_clear(square: Square, edge: Edge, margin: Margin) {
  require square.left >= max(edge.from.x, edge.to.x) + margin
    or square.bottom >= max(edge.from.y, edge.to.y) + margin
    or square.left + square.size <= min(edge.from.x, edge.to.x) - margin
    or square.bottom + square.size <= min(edge.from.y, edge.to.y) - margin
  claim is_clear(square, edge, margin)

  way = if square.left >= max(edge.from.x, edge.to.x) + margin {
    Point { x: 1, y: 0 }
  } else if square.bottom >= max(edge.from.y, edge.to.y) + margin {
    Point { x: 0, y: 1 }
  } else if square.left + square.size <= min(edge.from.x, edge.to.x) - margin {
    Point { x: -1, y: 0 }
  } else {
    Point { x: 0, y: -1 }
  }

  prove is_beyond(square, edge.from, way, margin) and is_beyond(square, edge.to, way, margin)
}

proof fn a_free_cell_is_not_needed(pattern: Pattern, mask: Mask, point: FinePoint, x: Int, y: Int) {
  require is_mask_of(pattern, mask), not is_taken(mask, x, y)
  require is_within(square_at(pattern, mask, x, y), point)
  claim not needs(pattern, point)

  (square, margin, cell) = (square_at(pattern, mask, x, y), pattern.margin_mm, pattern.cell_mm)
  count = pattern.corners.size
  if 0 <= x < mask.length and 0 <= y < mask.width {
    a_clear_square_is_all_in_or_all_out(pattern, square, point, centre_of(square), count)
  } else {
    // The cell is past one of the box's four sides, and so a margin beyond every corner.
    if x < 0 { mul_monotonic(x, -1, cell) }
    if y < 0 { mul_monotonic(y, -1, cell) }
    if x >= mask.length { mul_monotonic(mask.length, x, cell) }  // the box's far end
    if y >= mask.width { mul_monotonic(mask.width, y, cell) }    // the box's fourth side
    prove every i in 0..count { is_clear(square, pattern.edge(i), margin) } by {
      a_square_off_to_one_side_is_clear(square, pattern.edge(i), margin)
    }

    way = if 0 <= x < mask.length {
      Point { x: 0, y: if y < 0 { -1 } else { 1 } }
    } else {
      Point { x: if x < 0 { -1 } else { 1 }, y: 0 }
    }

    a_square_beyond_every_corner_is_outside(pattern, square, way, point, count)
  }

  prove every i in 0..count {
    every step in 0..=point.scale { not is_near(pattern.edge(i), step, point, margin) }
  } by {
    a_clear_square_is_not_near(square, pattern.edge(i), margin, step, point)
  }
}

// The margin.

proof fn a_clear_square_is_not_near(
  square: Square,
  edge: Edge,
  margin: Margin,
  step: Int,
  point: FinePoint,
) {
  require is_clear(square, edge, margin), is_within(square, point), 0 <= step <= point.scale
  claim not is_near(edge, step, point, margin)

  prove every way: Point {
    if is_beyond(square, edge.from, way, margin) and is_beyond(square, edge.to, way, margin) {
      not is_near(edge, step, point, margin)
    }
  } by {
    (scale, rest) = (point.scale, point.scale - step)
    gap = min(gap_to(square, edge.from, way), gap_to(square, edge.to, way))
    (from, to) = (lead(point, edge.from, way), lead(point, edge.to, way))
    a_point_within_leads_by_more_than_the_gap(square, point, edge.from, way, gap)
    a_point_within_leads_by_more_than_the_gap(square, point, edge.to, way, gap)

    dx = point.x - rest * edge.from.x - step * edge.to.x
    dy = point.y - rest * edge.from.y - step * edge.to.y
    a_mean_is_above(way.x * dx + way.y * dy, from, rest, to, step, gap * scale)
    far_along_a_way_is_far(way, dx, dy, gap, scale, margin)
  }
}

// How far the point is past the corner in that direction, times the scale and the way's length.
spec fn lead(point: FinePoint, corner: Point, way: Point) -> Int {
  way.x * (point.x - corner.x * point.scale) + way.y * (point.y - corner.y * point.scale)
}

proof fn a_point_within_leads_by_more_than_the_gap(
  square: Square,
  point: FinePoint,
  corner: Point,
  way: Point,
  gap: Int,
) {
  require is_within(square, point), way.x != 0 or way.y != 0, gap <= gap_to(square, corner, way)
  claim lead(point, corner, way) > gap * point.scale

  dx = point.x - (if way.x < 0 { square.left + square.size } else { square.left }) * point.scale
  dy = point.y - (if way.y < 0 { square.bottom + square.size } else { square.bottom }) * point.scale
  prove way.x * dx + way.y * dy > 0
}

proof fn a_mean_is_above(mean: Int, a: Int, a_weight: Int, b: Int, b_weight: Int, low: Int) {
  require a_weight >= 0, b_weight >= 0, a_weight + b_weight > 0, a > low, b > low
  require mean * (a_weight + b_weight) == a * a_weight + b * b_weight
  claim mean > low
}

// This is the Cauchy-Schwarz inequality.
proof fn far_along_a_way_is_far(way: Point, dx: Int, dy: Int, gap: Int, scale: Int, margin: Int) {
  spec along = way.x * dx + way.y * dy
  spec norm = way.x * way.x + way.y * way.y

  require gap >= 0, scale > 0, along > gap * scale, gap * gap >= margin * margin * norm

  claim dx * dx + dy * dy > margin * margin * scale * scale

  aside = way.x * dy - way.y * dx

  // By Pythagoras, the distance splits into a part along the way and a part to one side.
  prove (dx * dx + dy * dy) * norm == along * along + aside * aside
  prove aside * aside >= 0 and norm >= 0
  product_grows(gap * scale + 1, gap * scale + 1, along, along)
  mul_monotonic(margin * margin * norm, gap * gap, scale * scale)
}

// The inside.

spec fn is_above(point: FinePoint, corner: Point) -> Bool { corner.y * point.scale <= point.y }

spec fn straddles(edge: Edge, point: FinePoint) -> Bool {
  is_above(point, edge.from) != is_above(point, edge.to)
}

proof fn the_way_tells_the_side(
  square: Square,
  edge: Edge,
  way: Point,
  margin: Margin,
  point: FinePoint,
) {
  require is_beyond(square, edge.from, way, margin), is_beyond(square, edge.to, way, margin)
  require is_within(square, point)
  claim passes_left(edge, point) == (straddles(edge, point) and way.x > 0)

  (low, high) = if edge.from.y < edge.to.y { (edge.from, edge.to) } else { (edge.to, edge.from) }
  if straddles(edge, point) {
    a_point_within_leads_by_more_than_the_gap(square, point, low, way, 0)
    a_point_within_leads_by_more_than_the_gap(square, point, high, way, 0)
    a_point_that_leads_both_ends_is_on_that_side(low, high, way, point)
  }
}

proof fn a_point_that_leads_both_ends_is_on_that_side(
  low: Point,
  high: Point,
  way: Point,
  point: FinePoint,
) {
  spec below = point.y - low.y * point.scale
  spec above = high.y * point.scale - point.y
  spec side = (point.x - low.x * point.scale) * (high.y - low.y) - below * (high.x - low.x)

  require point.scale > 0,
    below >= 0,
    above > 0,
    lead(point, low, way) > 0,
    lead(point, high, way) > 0

  claim (side > 0) == (way.x > 0)

  prove way.x * side * point.scale == above * lead(point, low, way) + below * lead(point, high, way)
}

// The strip runs leftwards from the square, between the two points' heights.
spec fn is_in_strip(corner: Point, square: Square, one: FinePoint, other: FinePoint) -> Bool {
  corner.x <= square.left and is_above(one, corner) != is_above(other, corner)
}

// An edge passes left of just one of the points exactly when it enters or leaves the strip. The
// outline ends where it began, so it does that an even number of times.
proof fn a_clear_square_is_all_in_or_all_out(
  pattern: Pattern,
  square: Square,
  one: FinePoint,
  other: FinePoint,
  edges: Size,
) {
  require 1 <= edges <= pattern.corners.size, is_within(square, one), is_within(square, other)
  require every i in 0..pattern.corners.size {
    is_clear(square, pattern.edge(i), pattern.margin_mm)
  }

  claim (passes(pattern, one, edges) % 2 == passes(pattern, other, edges) % 2)
    == (is_in_strip(pattern.corners[0], square, one, other)
      == is_in_strip(pattern.edge(edges - 1).to, square, one, other))

  if edges > 1 {
    a_clear_square_is_all_in_or_all_out(pattern, square, one, other, edges - 1)
  }

  an_edge_that_passes_one_point_crosses_the_strip(
    square,
    pattern.edge(edges - 1),
    pattern.margin_mm,
    one,
    other,
  )
}

proof fn an_edge_that_passes_one_point_crosses_the_strip(
  square: Square,
  edge: Edge,
  margin: Margin,
  one: FinePoint,
  other: FinePoint,
) {
  require is_clear(square, edge, margin), is_within(square, one), is_within(square, other)

  spec passes_alike = passes_left(edge, one) == passes_left(edge, other)
  spec stays =
    is_in_strip(edge.from, square, one, other) == is_in_strip(edge.to, square, one, other)
  claim passes_alike == stays

  prove every way: Point {
    if is_beyond(square, edge.from, way, margin) and is_beyond(square, edge.to, way, margin) {
      passes_alike == stays
    }
  } by {
    the_way_tells_the_side(square, edge, way, margin, one)
    the_way_tells_the_side(square, edge, way, margin, other)
    the_way_tells_the_strip(square, edge.from, way, margin, one, other)
    the_way_tells_the_strip(square, edge.to, way, margin, one, other)
  }
}

proof fn the_way_tells_the_strip(
  square: Square,
  corner: Point,
  way: Point,
  margin: Margin,
  one: FinePoint,
  other: FinePoint,
) {
  require is_beyond(square, corner, way, margin), is_within(square, one), is_within(square, other)

  spec is_level = is_above(one, corner) != is_above(other, corner)
  claim is_in_strip(corner, square, one, other) == (is_level and way.x > 0)

  if is_level { prove square.bottom < corner.y < square.bottom + square.size }
}

proof fn a_square_beyond_every_corner_is_outside(
  pattern: Pattern,
  square: Square,
  way: Point,
  point: FinePoint,
  edges: Size,
) {
  require 1 <= edges <= pattern.corners.size, is_within(square, point)
  require every corner in pattern.corners { is_beyond(square, corner, way, 0) }

  spec shortcut = Edge { from: pattern.corners[0], to: pattern.edge(edges - 1).to }
  claim (passes(pattern, point, edges) % 2 == 1) == (straddles(shortcut, point) and way.x > 0)

  if edges > 1 {
    a_square_beyond_every_corner_is_outside(pattern, square, way, point, edges - 1)
  }

  the_way_tells_the_side(square, pattern.edge(edges - 1), way, 0, point)
}
