import ./legacy { Legacy, Spot }
import ./order { Piece }
import ./samples { bar, hook, order_of }

test "the old method leaves a piece's whole box to it" {
  expect Plan(order_of(20, :two_way, [hook(2)])).boxed.length == 6
  expect Plan(order_of(40, :two_way, [hook(2)])).boxed.length == 3
}

test "the old method turns a piece that's on the crosswise grain" {
  plan = Plan(order_of(50, :one_way, [Piece { ..bar(1, 5), grain: :crosswise }]))
  expect plan.boxed.placements.map(placement => placement.pose.turn) == [:quarter]
  expect plan.boxed.length == 1
}

test "a wrong answer from the old module is refused" {
  (second, fault) = each(
    (Spot { x: 2, y: 0, is_turned: false }, Fault.overlap),
    (Spot { x: 3, y: 1, is_turned: false }, Fault.off_cloth),
    (Spot { x: 3, y: 0, is_turned: true }, Fault.wrong_pose),
  )

  Legacy.pack_boxes.answer_next([Spot { x: 0, y: 0, is_turned: false }, second])
  _ = Plan(order_of(20, :two_way, [hook(2)])) catch BadOldLayout(e) {
    expect e.fault == fault
    return
  }

  panic("the layout was accepted")
}
