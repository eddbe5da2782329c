import random

fn tangle_in(points: [(Int, Int)]) -> Point? { find_tangle(points.map(((x, y)) => Point { x, y })) }

test "an outline may have hollows, run either way and have corners along a straight edge" {
  cup = [(0, 0), (2, 0), (5, 0), (5, 3), (4, 3), (4, 1), (1, 1), (1, 3), (0, 3)]
  expect tangle_in(cup) is none
  expect tangle_in(cup.reversed()) is none
}

test "crossing, touching and doubling back are tangles" {
  expect tangle_in([(0, 0), (4, 4), (4, 0), (0, 4)]) == Point { x: 0, y: 0 }
  expect tangle_in([(0, 0), (4, 0), (4, 4), (2, 0), (0, 4)]) == Point { x: 2, y: 0 }
  expect tangle_in([(0, 0), (9, 0), (4, 0), (4, 4)]) == Point { x: 4, y: 0 }
  expect tangle_in([(0, 0), (1, 1), (2, 2)]) == Point { x: 1, y: 1 }
}

// The plain version walks each edge in steps so short that, on a grid of 3 by 4 points, every
// crossing is on one. The outline is tangled if the walk ever comes to a place twice.
fn plainly_tangled(corners: [(Int, Int)]) -> Bool {
  steps = 2520  // Each cross product of two edges there divides this, unless it's 0.
  var visited = Set<(Int, Int)>()
  for i, (x, y) in corners {
    (next_x, next_y) = corners[(i + 1) % corners.size]
    for step in 0..steps {
      place = (x * steps + (next_x - x) * step, y * steps + (next_y - y) * step)
      if not visited.add(place) { return true }
    }
  }

  false
}

test "an outline is tangled exactly when a walk along it comes to a place twice" (seed: u64) {
  var points = List.filled_by(12, i => (Int(i) % 3, Int(i) / 3)), rng = random.new(seed)
  rng.shuffle(edit points)
  for count in 3..=7 {
    expect (tangle_in(points[..count]) is not none) == plainly_tangled(points[..count])
  }
}
