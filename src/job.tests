import ./order { Piece }
import ./samples { bar, hook, job_of }

test "a job has a mask for each piece, and a copy for each one ordered" {
  job = job_of(29, :one_way, [hook(2), bar(1, 4)])
  expect job.masks.map(mask => mask.cells) == [[1, 1, 1, 1, 0, 0], [1, 1, 1, 1]]
  expect job.width() == 2
  expect job.copies() == [0, 0, 1]
}

test "a piece has to fit across the cloth in a pose that it's allowed" {
  expect job_of(19, :two_way, [hook(1)]) fails TooWide {
    name: "hook",
    needed_mm: 20,
    usable_mm: 10,
  }

  expect job_of(5, :two_way, [bar(1, 1)]) fails TooWide { name: "bar", needed_mm: 10, usable_mm: 0 }
  expect job_of(20, :two_way, [Piece { ..hook(1), grain: :crosswise }]) fails TooWide {
    needed_mm: 30,
    ..,
  }

  expect job_of(20, :two_way, [Piece { ..hook(1), grain: :free }]).width() == 2
}
