import ./order
import ./samples { Sample, bar, job_of, piece }

const outfits: [u8] = embed "../examples/outfits.json"

test "another order is found where largest first is poor" {
  block = piece("block", 1, [(0, 0), (4, 0), (4, 2), (0, 2)])
  wall = piece("wall", 1, [(0, 0), (2, 0), (2, 3), (0, 3)])
  job = job_of(30, :one_way, [block, wall, bar(1, 5)])
  expect nest(job, Effort { tries: 1 }).length == 11
  expect nest(job, Effort {}).length == 7
}

test "small changes beat every sorted order on real garments" {
  job = Job(order.read(outfits))
  expect nest(job, Effort { tries: 60 }).length < nest(job, Effort { tries: 4 }).length
}

type FewTries = Int where 1 <= it <= 20

test "a seed repeats its layout, and more tries never need more cloth" (
  sample: Sample,
  seed: u64,
  tries: FewTries,
  more: FewTries,
) {
  job = Job(sample.order())
  layout = nest(job, Effort { tries, seed })
  expect nest(job, Effort { tries, seed }) == layout
  expect nest(job, Effort { tries: tries + more, seed }).length <= layout.length
}

expect [1, 30, 3000, 1_000_000].map(count => usual_tries(count)) == [2000, 2000, 20, 4]
