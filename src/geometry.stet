// x runs along the roll and y runs across it. With x to the right, y is up.
pub data Point { x: Int, y: Int }

// Which side of the line from a to b a point is on: 1 for the left, -1 for the right and 0 for on
// it.
fn side(a: Point, b: Point, point: Point) -> Int {
  ((b.x - a.x) * (point.y - a.y) - (b.y - a.y) * (point.x - a.x)).sign()
}

fn is_on_edge(a: Point, b: Point, point: Point) -> Bool {
  min(a.x, b.x) <= point.x <= max(a.x, b.x)
    and min(a.y, b.y) <= point.y <= max(a.y, b.y)
    and side(a, b, point) == 0
}

fn edges_cross(a: Point, b: Point, c: Point, d: Point) -> Bool {
  side(a, b, c) * side(a, b, d) < 0 and side(c, d, a) * side(c, d, b) < 0
}

// The area inside an outline that isn't tangled, doubled so that it's a whole number.
pub fn twice_area(corners: [Point]) -> Int {
  var total = 0
  for i, a in corners {
    b = corners[(i + 1) % corners.size]
    total += a.x * b.y - a.y * b.x
  }

  total.abs()
}

// Returns a corner at or just before a place where the closed outline crosses or touches itself.
pub fn find_tangle(corners: [Point]) -> Point? {
  require corners.size >= 3

  for i, a in corners {
    after_i = (i + 1) % corners.size
    b = corners[after_i]
    for j, c in corners {
      if j != i and j != after_i and is_on_edge(a, b, c) { return c }
      if j > i and edges_cross(a, b, c, corners[(j + 1) % corners.size]) { return a }
    }
  }

  none
}
