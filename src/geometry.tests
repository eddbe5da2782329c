fn tangle_in(points: [(Int, Int)]) -> Point? { find_tangle(points.map(((x, y)) => Point { x, y })) }

test "an outline may have hollows, run either way and have corners along a straight edge" {
  cup = [(0, 0), (2, 0), (5, 0), (5, 3), (4, 3), (4, 1), (1, 1), (1, 3), (0, 3)]
  expect tangle_in(cup) is none
  expect tangle_in(cup.reversed()) is none
}

test "crossing, touching and doubling back are tangles" {
  expect tangle_in([(0, 0), (4, 4), (4, 0), (0, 4)]) == Point { x: 0, y: 0 }
  expect tangle_in([(0, 0), (4, 0), (4, 4), (2, 0), (0, 4)]) == Point { x: 2, y: 0 }
  expect tangle_in([(0, 0), (9, 0), (4, 0), (4, 4)]) == Point { x: 4, y: 0 }
  expect tangle_in([(0, 0), (1, 1), (2, 2)]) == Point { x: 1, y: 1 }
}
