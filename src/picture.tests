import ./order { Piece }
import ./samples { Sample, hook, order_of }
import ./search { Effort }

test "a piece is drawn as it's seen on the table, and not mirrored" {
  picture = text(Plan(order_of(30, :one_way, [hook(1)])))
  expect picture.count(`<polygon points="0,30 30,30 30,20 10,20 10,10 0,10"`) == 2
  expect picture.contains("Nested: 30 mm") and picture.contains("Bounding boxes: 30 mm")
}

test "a name can't add markup" {
  picture = text(Plan(order_of(30, :one_way, [Piece { ..hook(1), name: "<b> & c" }])))
  expect picture.contains("<title>&lt;b&gt; &amp; c</title>")
}

test "every piece is drawn once for each method" (sample: Sample) {
  plan = Plan(sample.order(), Effort { tries: 1 })
  expect text(plan).count("<polygon") == 2 * plan.job.copies().size
}
