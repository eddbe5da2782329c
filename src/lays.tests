import ./layout { Placement }
import ./pose { Pose }
import ./samples { hook, job_of }

// So many hooks, one after another.
fn hooks(job: Job, count: Size, plies: Plies = 1) -> Lay {
  pose = Pose { is_mirrored: false, turn: :zero }
  placements = List.filled_by(count, i => Placement { piece: 0, pose, x: 3 * i, y: 0 })
  Lay { plies, layout: Layout.of(job, placements) }
}

test "a missing or extra piece is a fault" {
  job = job_of(20, :two_way, [hook(2)])
  expect find_fault(job, [hooks(job, 2)]) is none
  expect find_fault(job, []) == :wrong_quantity
  expect find_fault(job, [hooks(job, each(0, 1, 3))]) == :wrong_quantity
}
