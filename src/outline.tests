import ./order { Order }
import ./pose { Pose }
import ./samples { order_of, piece }

test "an outline is posed within its mask, and keeps its margin" {
  // With the margin this is 36 mm by 26 mm, so its mask has 4 mm to spare each way.
  wedge = piece("wedge", 1, [(-1, 5), (2, 5), (-1, 7)])
  job = Job(Order { ..order_of(100, :two_way, [wedge]), margin_mm: 3 })
  (pose, expected) = each(
    (Pose { is_mirrored: false, turn: :zero }, [(23, 13), (53, 13), (23, 33)]),
    (Pose { is_mirrored: true, turn: :zero }, [(23, 37), (53, 37), (23, 17)]),
    (Pose { is_mirrored: false, turn: :quarter }, [(47, 13), (47, 43), (27, 13)]),
  )

  expect on_cloth(job, Placement { piece: 0, pose, x: 2, y: 1 }).map(p => (p.x, p.y)) == expected
}
