import ./nesting { Effort }
import ./order { Order, Piece }
import ./pose { Pose, Turn }
import ./samples { hook, order_of, piece }

test "a mirrored piece says yes, in a report of the nested layout" {
  // On one-way cloth, the ess only fits into the zed if it's mirrored.
  zed = piece("zed", 1, [(0, 0), (2, 0), (2, 1), (3, 1), (3, 2), (1, 2), (1, 1), (0, 1)])
  ess = piece("ess", 1, [(0, 2), (2, 2), (2, 1), (3, 1), (3, 0), (1, 0), (1, 1), (0, 1)])

  // A sixth is 16.67%, which is rounded down.
  expect text(Plan(order_of(20, :one_way, [zed, Piece { ..ess, hand: :either }]), Effort {
    tries: 1,
  })) == """
    Bounding boxes  60 mm
    Nested          50 mm
    Saved           10 mm  (16.6%)

    #  Piece  Along (mm)  Across (mm)  Turn  Mirrored
    1  zed          0-30         0-20     0  no
    2  ess         20-50         0-20     0  yes

    """
}

test "a row gives each pose, and the outline's ranges without its margin" {
  // With the margin this is 36 mm by 26 mm, so its mask has 4 mm to spare each way.
  order = order_of(100, :two_way, [Piece { ..hook(1), hand: :either, grain: :free }])
  plan = Plan(Order { ..order, margin_mm: 3 }, Effort { tries: 1 })
  (is_mirrored, turn, expected) = each(
    (false, Turn.zero, "7 hook 23-53 13-33 0 no"),
    (false, Turn.quarter, "7 hook 27-47 13-43 90 no"),
    (false, Turn.half, "7 hook 27-57 17-37 180 no"),
    (false, Turn.three_quarters, "7 hook 23-43 17-47 270 no"),
    (true, Turn.zero, "7 hook 23-53 17-37 0 yes"),
    (true, Turn.quarter, "7 hook 23-43 13-43 90 yes"),
    (true, Turn.half, "7 hook 27-57 13-33 180 yes"),
    (true, Turn.three_quarters, "7 hook 27-47 17-47 270 yes"),
  )

  placement = Placement { piece: 0, pose: Pose { is_mirrored, turn }, x: 2, y: 1 }
  expect row(plan, 7, placement).join(" ") == expected
}
