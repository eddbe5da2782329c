import ./order { Order, Quantity }
import ./samples { Few, bar, on_table, order_of }

fn bars(quantities: [Quantity]) -> Order {
  order_of(10, :one_way, quantities.map(quantity => bar(quantity, 1)))
}

fn described(quantities: [Quantity], max_plies: Plies) -> Text {
  rounds = of(Job(on_table(bars(quantities), 10, 0, max_plies)))
  rounds.map(round => "{round.plies} x {one_by_one(round.pieces)}").join(", ")
}

test described {
  [6, 2, 6], 8          => "6 x [0, 2], 2 x [1]"
  [11, 4], 50           => "4 x [0, 0, 1], 3 x [0]"
  [10, 10, 1], 8        => "8 x [0, 1], 2 x [0, 1], 1 x [2]"
  [9, 10, 11, 3, 3], 8  => "3 x [0, 0, 0, 1, 1, 1, 2, 2, 2, 3, 4], 1 x [1, 2, 2]"
  [5, 5, 5, 8, 3, 1], 8 => "5 x [0, 1, 2, 3], 3 x [3, 4], 1 x [5]"
  [2, 2], 1             => "1 x [0, 0, 1, 1]"
  [1001], 500           => "500 x [0, 0], 1 x [0]"
}

test "a sample outfit gets a round of its own" {
  outfit = [1, 1, 1, 1, 1, 2, 1, 1, 1, 1, 1, 1, 2]
  quantities = [1, 40, 50].flat_map(count => outfit.map(pieces => Quantity(count * pieces)))
  rounds = of(Job(on_table(bars(quantities), 6000, 20, 50)))
  expect rounds.map(round => (Int(round.plies), outline_count(round.pieces)))
    == [(40, 30), (10, 15), (1, 15)]
}

test "without a table, there's one round of one ply" {
  last = each(2, 1)
  pieces: List<Copies> = [Copies { piece: 0, count: 2 }, Copies { piece: 1, count: last }]
  expect of(Job(bars([2, Quantity(last)]))) == [Round { plies: 1, pieces }]
}

test "the rounds add up to the order, and each has fewer plies than the last" (
  quantities: List<Quantity>,
  max_plies: Plies,
) {
  rounds = of(Job(on_table(bars(quantities), 10, 0, max_plies)))
  for index, quantity in quantities {
    expect rounds.sum(
      round => round.plies * one_by_one(round.pieces).count(piece => piece == index)
    ) == quantity
  }

  for i, round in rounds {
    expect round.plies <= if i == 0 { max_plies } else { rounds[i - 1].plies - 1 }
    expect not round.pieces.is_empty()
  }
}

fn first_plies(quantities: [Quantity], max_plies: Plies) -> Plies {
  of(Job(on_table(bars(quantities), 10, 0, max_plies)))[0].plies
}

type Bulk = u16 where 10 <= it <= 7000

// Each kind is ordered again as a sample, so the samples tie with the bulk for most kinds.
test "samples of up to a tenth of an order don't change its first round's plies" (
  outfit: [Few; 5],
  sample_count: Few,
  bulk: Bulk,
  max_plies: Plies,
) {
  small = outfit.map(pieces => Quantity(pieces * sample_count))
  large = small.map(quantity => Quantity(quantity * bulk))
  expect first_plies(small + large, max_plies) == first_plies(large, max_plies)
}
