fn label_on(points: [(Int, Int)]) -> Label {
  Label(points.map(((x, y)) => Point { x, y }), Point { x: 1, y: 0 }, 40.0)
}

test "a label is in the middle at its full size, if there's room" {
  expect label_on([(0, 0), (400, 0), (400, 201), (0, 201)])
    == Label { x: 200.0, y: 100.5, size: 40.0 }
}

test "the smallest and the thinnest outlines have room for some label" {
  (near, far) = each(((1, 0), (0, 1)), ((20_000, 0), (0, 1)), ((19_999, 9_999), (20_000, 10_000)))
  expect 0.0 < label_on([(0, 0), near, far]).size < 0.5
}
