import ./samples { bar, on_table, order_of }

test "less cloth is cheaper, with each lay's ends, and then fewer lays are" {
  job = Job(on_table(order_of(10, :one_way, [bar(1, 1)]), 100, 5))
  expect Cost.of_one_ply(job, [2, 3]) == Cost { cloth_mm: 70, lay_count: 2 }
  expect Cost.of_one_ply(job, [2, 3]) < Cost.of_one_ply(job, [7])
  expect Cost.of_one_ply(job, [6]) < Cost.of_one_ply(job, [2, 3])
}
