import ./order { Piece }
import ./pose { Turn }
import ./samples { bar, hook, job_of }

fn at(piece: Size, x: Size, y: Size, turn: Turn = :zero, is_mirrored: Bool = false) -> Placement {
  Placement { piece, pose: Pose { is_mirrored, turn }, x, y }
}

fn fault_in(job: Job, placements: [Placement]) -> Fault? {
  Layout.of(job, placements).find_fault(job)
}

test "boxes may overlap, but cells may not" {
  job = job_of(20, :two_way, [hook(2)])
  expect fault_in(job, [at(0, 0, 0), at(0, 1, 0, :half)]) is none
  expect fault_in(job, [at(0, 0, 0), at(0, 0, 0, :half)]) == :overlap
  expect fault_in(job, [at(0, 2, 0), at(0, 0, 0)]) == :overlap
}

test "an overlap is found past a piece that lies between the two" {
  job = job_of(20, :two_way, [bar(1, 9), Piece { ..bar(2, 1), name: "dot" }])
  expect fault_in(job, [at(0, 0, 0), at(1, 1, 1), at(1, 8, 0)]) == :overlap
  expect fault_in(job, [at(0, 0, 0), at(1, 1, 1), at(1, 9, 0)]) is none
}

test "an unknown piece is a fault" {
  job = job_of(20, :two_way, [hook(2)])
  expect Layout { placements: [at(1, 0, 0)], length: 3 }.find_fault(job) == :unknown_piece
}

test "a mirrored one-handed piece, or one against the nap or the grain, is a fault" {
  job = job_of(30, :one_way, [Piece { ..hook(1), hand: each(:left_only, :right_only) }])
  expect fault_in(job, [at(0, 0, 0, is_mirrored: true)]) == :wrong_pose
  expect fault_in(job, [at(0, 0, 0, each(:quarter, :half, :three_quarters))]) == :wrong_pose
}

test "a cell that's only partly on the cloth is off it" {
  expect fault_in(job_of(30, :one_way, [hook(1)]), [at(0, 0, 1)]) is none
  expect fault_in(job_of(29, :one_way, [hook(1)]), [at(0, 0, 1)]) == :off_cloth
}

test "the length has to be exact, and the list in order" {
  job = job_of(20, :one_way, [hook(2)])
  placements: List<Placement> = [at(0, 0, 0), at(0, 3, 0)]
  expect Layout { placements, length: 5 }.find_fault(job) == :off_cloth
  expect Layout { placements, length: 6 }.find_fault(job) is none
  expect Layout { placements, length: 7 }.find_fault(job) == :wrong_length
  expect Layout { placements: placements.reversed(), length: 6 }.find_fault(job) == :out_of_order
}

test "a bare stretch of the roll is a fault, at its start or between pieces" {
  job = job_of(20, :two_way, [bar(1, 9), Piece { ..bar(2, 1), name: "dot" }])
  expect fault_in(job, [at(0, 0, 0), at(1, 1, 1), at(1, 9, 1)]) is none
  expect fault_in(job, [at(0, 0, 0), at(1, 1, 1), at(1, 10, 1)]) == :bare_stretch
  expect fault_in(job, [at(0, 1, 0), at(1, 1, 1), at(1, 9, 1)]) == :bare_stretch
}
