import ./order { Piece }
import ./samples { bar, job_of, on_table, order_of }

test "poses that give the same cells, or don't fit across, aren't tried" {
  job = job_of(each(10, 20), :two_way, [Piece { ..bar(1, 3), hand: :either, grain: :free }])
  expect all_of(job, 0).map(shape => shape.pose) == [Pose { is_mirrored: false, turn: :zero }]
}

test "poses that are too long for the table aren't tried" {
  job = Job(on_table(order_of(30, :two_way, [Piece { ..bar(1, 3), grain: :free }]), 29))
  expect all_of(job, 0).map(shape => shape.pose.turn) == [:quarter]
}
