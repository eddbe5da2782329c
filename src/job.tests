import ./order { Piece }
import ./samples { bar, hook, job_of, on_table, order_of }

test "a job has a mask for each piece" {
  job = job_of(29, :one_way, [hook(2), bar(1, 4)])
  expect job.masks.map(mask => mask.cells) == [[1, 1, 1, 1, 0, 0], [1, 1, 1, 1]]
  expect job.width() == 2
}

test "a piece has to fit across the cloth in a pose that it's allowed" {
  expect job_of(19, :two_way, [hook(1)]) fails TooWide {
    name: "hook",
    needed_mm: 20,
    usable_mm: 10,
  }

  expect job_of(5, :two_way, [bar(1, 1)]) fails TooWide { name: "bar", needed_mm: 10, usable_mm: 0 }
  expect job_of(20, :two_way, [Piece { ..hook(1), grain: :crosswise }]) fails TooWide {
    needed_mm: 30,
    ..,
  }

  expect job_of(20, :two_way, [Piece { ..hook(1), grain: :free }]).width() == 2
}

test "a piece has to fit between a lay's ends, by whole cells" {
  order = order_of(20, :two_way, [hook(1)])
  expect Job(on_table(order, each(44, 53), 7)).room() == 3

  table_mm = each(43, 14, 1)
  expect Job(on_table(order, table_mm, 7)) fails TooLong { name: "hook", needed_mm: 44, .. }
}

test "a piece has to fit the cloth and the table in the same pose" {
  bag = Piece { ..hook(1), grain: :free }
  expect Job(on_table(order_of(30, :one_way, [bag]), 20)).room() == 2
  expect Job(on_table(order_of(29, :one_way, [bag]), 20)) fails TooLong { needed_mm: 30, .. }
}

test "the table isn't blamed for an order that's refused without one" {
  order = order_of(10, :one_way, [bar(1, 9), hook(1)])
  expect Job(on_table(order, 20)) fails TooWide { name: "hook", .. }
}
