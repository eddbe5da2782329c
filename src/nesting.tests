import random
import ./order { Order, Piece, Quantity }
import ./samples { Sample, SmallTable, bar, block_wall_and_bar, on_table, order_of, outfits, piece }

fn nested(job: Job, effort: Effort) -> List<Lay> {
  nest(job, rounds.of(job), effort).flat_map(round => round)
}

fn cloth_mm(job: Job, effort: Effort) -> Int { lays.cloth_mm(job, nested(job, effort)) }

test "another order is found where largest first is poor" {
  job = Job(block_wall_and_bar())
  expect cloth_mm(job, Effort { tries: 1 }) == 110
  expect cloth_mm(job, Effort {}) == 70
}

test "small changes beat every sorted order on real garments" {
  job = Job(outfits())
  expect cloth_mm(job, Effort { tries: 60 }) < cloth_mm(job, Effort { tries: 4 })
}

fn lengths_mm(order: Order) -> List<Int> {
  job = Job(order)
  nested(job, Effort {}).map(lay => lay.length_mm(job)).sorted()
}

// One takes two cells along the roll, and a pair takes three.
fn stair(quantity: Quantity) -> Piece {
  piece("stair", quantity, [(0, 0), (2, 0), (2, 1), (1, 1), (1, 2), (0, 2)])
}

test "lays are left short where filling them would part a pair, unless their ends cost more" {
  stairs = order_of(20, :two_way, [stair(30)])
  expect lengths_mm(on_table(stairs, 54, 2)) == List.filled(15, 34)
  expect lengths_mm(on_table(stairs, 90, 20)) == List.filled(10, 90)
}

test "of two plans with the same cloth, the one with fewer lays is chosen" {
  expect lengths_mm(on_table(order_of(20, :two_way, [stair(6)]), 60, 5)) == [60, 60]

  bars = order_of(10, :one_way, [bar(2, 4), bar(4, 3)])
  expect lengths_mm(on_table(bars, 100)) == [100, 100]
}

test "some lays are left short though another needs the whole table" {
  slab = piece("slab", 1, [(0, 0), (5, 0), (5, 2), (0, 2)])
  expect lengths_mm(on_table(order_of(20, :two_way, [slab, stair(4)]), 50)) == [30, 30, 50]
}

fn with_quantity(take order: Order, quantity: Int) -> Job {
  for edit piece in order.pieces { piece.quantity = Quantity(quantity) }
  Job(order)
}

// The tables have one ply, since more are chosen without weighing cloth.
test "a multiple of a small order takes no more cloth than cutting that order over and over" (
  sample: Sample,
  table: SmallTable,
  seed: u64,
) {
  var rng = random.new(seed)
  garments = samples.random_garments(edit rng)
  orders = [
    garments,
    on_table(garments, 1300 + rng.below(7000), 20),
    sample.order(),
    sample.order_on(SmallTable { ..table, max_plies: 1 }),
  ]

  for order in orders {
    (copies, times) = (1 + rng.below(6 / order.pieces.size), 2 + rng.below(6))
    once_mm = cloth_mm(with_quantity(order, copies), Effort { tries: 1 })
    expect cloth_mm(with_quantity(order, copies * times), Effort { tries: 8 }) <= times * once_mm
  }
}

type FewTries = Int where 1 <= it <= 20

test "a seed repeats its layout, and more tries never need more cloth" (
  sample: Sample,
  table: SmallTable,
  seed: u64,
  tries: FewTries,
  more: FewTries,
) {
  for job in [Job(sample.order()), Job(sample.order_on(table))] {
    found = nested(job, Effort { tries, seed })
    expect nested(job, Effort { tries, seed }) == found
    expect cloth_mm(job, Effort { tries: tries + more, seed }) <= lays.cloth_mm(job, found)
  }
}

test "more tries never need more cloth for many copies of a few garments" (seed: u64) {
  set_time_limit(120s)
  var rng = random.new(seed)
  order = samples.random_garments(edit rng)
  job = Job(each(order, samples.on_random_table(order, edit rng)))
  expect [45, 30, 21, 12, 7, 4, 2, 1]
    .map(tries => cloth_mm(job, Effort { tries, seed }))
    .is_sorted()
}

expect [1, 30, 3000, 1_000_000].map(count => usual_tries(count)) == [2000, 2000, 20, 4]
