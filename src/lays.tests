import ./layout { Placement }
import ./order { Piece }
import ./pose { Direction, Grain, Hand, Pose }
import ./samples { hook, job_of, on_table, order_of, with_zigzag }

// So many hooks, one after another.
fn hooks(job: Job, count: Size, plies: Plies = 1) -> Lay {
  pose = Pose { is_mirrored: false, turn: :zero }
  placements = List.filled_by(count, i => Placement { piece: 0, pose, x: 3 * i, y: 0 })
  Lay { plies, layout: Layout.of(job, placements) }
}

test "a missing or extra piece is a fault" {
  job = job_of(20, :two_way, [hook(2)])
  expect find_fault(job, [hooks(job, 2)]) is none
  expect find_fault(job, []) == :wrong_quantity
  expect find_fault(job, [hooks(job, each(0, 1, 3))]) == :wrong_quantity
}

test "every ply of every lay counts towards a quantity" {
  job = Job(on_table(order_of(20, :two_way, [hook(7)]), 100, 0, 4))
  expect find_fault(job, [hooks(job, 2, 3), hooks(job, 1)]) is none
  expect find_fault(job, [hooks(job, 2, each(2, 4)), hooks(job, 1)]) == :wrong_quantity
  expect find_fault(job, [hooks(job, 2, 3), hooks(job, 1), hooks(job, 0)])
    == :in_layout(:wrong_length)
}

test "a lay has to fit the table with both of its ends, and in its plies" {
  (length_mm, max_plies, fits) = each((74, 2, true), (73, 2, false), (74, 1, false))
  job = Job(on_table(order_of(20, :two_way, [hook(4)]), length_mm, 7, max_plies))
  expect find_fault(job, [hooks(job, 2, 2)]) == if fits { none } else { :off_table }
  expect cloth_mm(job, [hooks(job, 2, 2)]) == 148
}

test "two lays of the same plies that would fit the table together are a fault" {
  (end_mm, spare_mm) = (each(0, 7), each(-1, 0))
  job = Job(on_table(order_of(20, :two_way, [hook(12)]), 90 + 2 * end_mm + spare_mm, end_mm, 2))
  expect find_fault(job, [hooks(job, 2, 2), hooks(job, 2, 2), hooks(job, 2), hooks(job, 1, 2)])
    == if spare_mm == 0 { :joinable } else { none }
}

test "without a table, there's one lay of one ply" {
  job = job_of(20, :two_way, [hook(2)])
  expect find_fault(job, [hooks(job, 1, 2)]) == :off_table
  expect find_fault(job, [hooks(job, 1), hooks(job, 1)]) == :off_table
}

// How a lay of one hook is spread on a zigzag table, in each pose that the hook is allowed.
fn spread_of(hand: Hand, grain: Grain, direction: Direction, plies: Plies = 2) -> Spread {
  order = order_of(30, direction, [Piece { ..hook(1), hand, grain }])
  job = Job(with_zigzag(on_table(order, 100, 0, 500)))
  placement = Placement { piece: 0, pose: each(job.allowed_poses(0)), x: 0, y: 0 }
  Lay { plies, layout: Layout.of(job, [placement]) }.spread(job)
}

test "a lay may be zigzag with any number of plies but one" {
  expect spread_of(:either, each(Grain.all), :two_way, each(2, 3, 500)) == :zigzag
  expect spread_of(:either, :lengthwise, :two_way, 1) == :face_up
}

test "a lay with a left-only or right-only piece is face up" {
  expect spread_of(each(:left_only, :right_only), each(Grain.all), each(Direction.all)) == :face_up
}

test "on one-way cloth, only free pieces may be spread zigzag" {
  expect spread_of(:either, each(:lengthwise, :crosswise), :one_way) == :face_up
  expect spread_of(:either, :free, :one_way) == :zigzag
}
