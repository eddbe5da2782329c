import ./order { Quantity }
import ./rounds { one_by_one }
import ./samples { bar, job_of }

// Each piece is one cell, on cloth that's one cell wide. The budget is the work of so many tries
// of the whole round.
fn splits_of(quantities: [Quantity], tries: Int) -> List<Split> {
  job = job_of(10, :one_way, quantities.map(quantity => bar(quantity, 1)))
  shapes = shape.by_piece(job)
  pieces = rounds.singly(job).pieces
  affordable(splits(pieces, shapes, job.width()), tries * work(pieces))
}

fn described(quantities: [Quantity], tries: Int) -> Text {
  splits_of(quantities, tries)
    .map(split => "{split.times} x {one_by_one(split.short)} + {one_by_one(split.rest)}")
    .join(", ")
}

test described {
  [1, 1], 99       => ""
  [4], 2           => "4 x [0] + [], 2 x [0, 0] + [], 1 x [0, 0, 0] + [0]"
  [4], 1           => "4 x [0] + [], 2 x [0, 0] + []"
  [4, 2, 1], 1     => "4 x [0] + [1, 1, 2], 2 x [0, 0, 1] + [2]"
  [2, 1, 1, 1], 99 => ""
}

test "a long layout isn't repeated" {
  expect splits_of([60], 99).map(split => Int(split.times)) == [60, 30, 20, 15, 12, 10]
}

test "many odd pieces aren't laid out again for every split" {
  quantities: List<Quantity> = [600] + List.filled(100, Quantity(1))
  expect splits_of(quantities, 2).size == 2
}

test "every split adds up to its round" (quantities: [Quantity; 3]) {
  for split in splits_of(quantities, 99) {
    (short, rest) = (one_by_one(split.short), one_by_one(split.rest))
    for index, quantity in quantities {
      repeated = split.times * short.count(piece => piece == index)
      expect repeated + rest.count(piece => piece == index) == quantity
    }
  }
}
