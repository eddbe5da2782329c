fn names(poses: [Pose]) -> Text {
  poses.map(pose => "{if pose.is_mirrored { "m" } else { "" }}{pose.turn.degrees}").join(" ")
}

test "each grain allows its own turns" {
  hand: Hand = each(:left_only, :right_only)
  expect names(allowed(hand, :lengthwise, :one_way)) == "0"
  expect names(allowed(hand, :lengthwise, :two_way)) == "0 180"
  expect names(allowed(hand, :crosswise, :one_way)) == "90"
  expect names(allowed(hand, :crosswise, :two_way)) == "90 270"
  expect names(allowed(hand, :free, each(Direction.all))) == "0 90 180 270"
}

test "a piece for either hand may be mirrored too, unless that reverses the nap" {
  expect names(allowed(:either, :lengthwise, :one_way)) == "0 m0"
  expect names(allowed(:either, :crosswise, :two_way)) == "90 270 m90 m270"
  expect names(allowed(:either, :crosswise, :one_way)) == "90"
}

test "turns are counterclockwise, and come after mirroring" {
  (point, far) = (Point { x: 1, y: 2 }, Point { x: 10, y: 6 })
  moved = allowed(:either, :free, :two_way).map(pose => pose.apply(point, far))
  expect moved.map(p => (p.x, p.y))
    == [(1, 2), (4, 1), (9, 4), (2, 9), (1, 4), (2, 1), (9, 2), (4, 9)]
}

test "a fold swaps the ends of a piece's box, and not its sides" (pose: Pose) {
  (point, far) = (Point { x: 1, y: 2 }, Point { x: 10, y: 6 })
  (on_top, along) = (pose.apply(point, far), if pose.turn.is_sideways { 6 } else { 10 })
  expect pose.folded().apply(point, far) == Point { x: along - on_top.x, y: on_top.y }
}
