import ./layout { Placement }
import ./pose { Pose }
import ./samples { hook, job_of, on_table, order_of }

// So many hooks, one after another.
fn hooks(job: Job, count: Size, plies: Plies = 1) -> Lay {
  pose = Pose { is_mirrored: false, turn: :zero }
  placements = List.filled_by(count, i => Placement { piece: 0, pose, x: 3 * i, y: 0 })
  Lay { plies, layout: Layout.of(job, placements) }
}

test "a missing or extra piece is a fault" {
  job = job_of(20, :two_way, [hook(2)])
  expect find_fault(job, [hooks(job, 2)]) is none
  expect find_fault(job, []) == :wrong_quantity
  expect find_fault(job, [hooks(job, each(0, 1, 3))]) == :wrong_quantity
}

test "every ply of every lay counts towards a quantity" {
  job = Job(on_table(order_of(20, :two_way, [hook(7)]), 100, 0, 4))
  expect find_fault(job, [hooks(job, 2, 3), hooks(job, 1)]) is none
  expect find_fault(job, [hooks(job, 2, each(2, 4)), hooks(job, 1)]) == :wrong_quantity
  expect find_fault(job, [hooks(job, 2, 3), hooks(job, 1), hooks(job, 0)]) == :wrong_length
}

test "a lay has to fit the table with both of its ends, and in its plies" {
  (length_mm, max_plies, fits) = each((74, 2, true), (73, 2, false), (74, 1, false))
  job = Job(on_table(order_of(20, :two_way, [hook(4)]), length_mm, 7, max_plies))
  expect find_fault(job, [hooks(job, 2, 2)]) == if fits { none } else { :off_table }
  expect cloth_mm(job, [hooks(job, 2, 2)]) == 148
}

test "without a table, there's one lay of one ply" {
  job = job_of(20, :two_way, [hook(2)])
  expect find_fault(job, [hooks(job, 1, 2)]) == :off_table
  expect find_fault(job, [hooks(job, 1), hooks(job, 1)]) == :off_table
}
