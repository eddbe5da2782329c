import ./nesting { Effort }
import ./order { Piece }
import ./pose { Pose, Turn }
import ./samples { Sample, bar, hook, on_table, order_of, with_zigzag }

test "a piece is drawn as it's seen on the table, and not mirrored" {
  picture = text(Plan(order_of(30, :one_way, [hook(1)])))
  expect picture.count(`<polygon points="0,30 30,30 30,20 10,20 10,10 0,10"`) == 2
  expect picture.contains("Nested: 30 mm") and picture.contains("Bounding boxes: 30 mm")
}

test "each pose has its own outline, and an arrow that points as its grain does" {
  job = Job(order_of(50, :two_way, [Piece { ..hook(1), hand: :either, grain: :free }]))
  [right, up, left, down] = [(1, 0), (0, -1), (-1, 0), (0, 1)]
  (is_mirrored, turn, corners, heading) = each(
    (false, Turn.zero, "20,40 50,40 50,30 30,30 30,20 20,20", right),
    (false, Turn.quarter, "40,40 40,10 30,10 30,30 20,30 20,40", up),
    (false, Turn.half, "50,20 20,20 20,30 40,30 40,40 50,40", left),
    (false, Turn.three_quarters, "20,10 20,40 30,40 30,20 40,20 40,10", down),
    (true, Turn.zero, "20,20 50,20 50,30 30,30 30,40 20,40", right),
    (true, Turn.quarter, "20,40 20,10 30,10 30,30 40,30 40,40", up),
    (true, Turn.half, "50,40 20,40 20,30 40,30 40,20 50,20", left),
    (true, Turn.three_quarters, "40,10 40,40 30,40 30,20 20,20 20,10", down),
  )

  placement = Placement { piece: 0, pose: Pose { is_mirrored, turn }, x: 2, y: 1 }
  drawn = piece(job, placement, 7, 15).text()
  expect drawn.contains("<polygon points=\"{corners}\"")
  expect drawn.contains(">7</text>")

  arrow = arrow_in(drawn)
  (tail, tip) = (arrow[0], arrow[3])
  expect (sign(tip.0 - tail.0), sign(tip.1 - tail.1)) == heading
}

fn sign(value: F64) -> Int {
  if value > 0.0 { 1 } else if value < 0.0 { -1 } else { 0 }
}

fn arrow_in(svg: Str) -> List<(F64, F64)> {
  rest = svg.cut_text("<polyline points=\"").1 else panic("the picture has no arrow")
  rest.cut('"').0.words().map(pair => {
    [x, y] = pair.split(',').filter_map(number => number.to_float()) else panic("it isn't a point")
    (x, y)
  })
}

test "a short piece's arrow is on it, and not on the next piece" {
  band = samples.piece("band", 1, [(0, 0), (5, 0), (5, 70), (0, 70)])
  for (x, y) in arrow_in(text(Plan(order_of(1500, :one_way, [band])))) {
    expect 0.0 < x < 50.0 and 800.0 < y < 1500.0
  }
}

test "a name can't add markup" {
  picture = text(Plan(order_of(30, :one_way, [Piece { ..hook(1), name: "<b> & c" }])))
  expect picture.contains("<title>&lt;b&gt; &amp; c</title>")
}

test "a name can't put a character in the picture that XML forbids" {
  name = each("a\u{fffe}", "a\u{ffff}")
  picture = text(Plan(order_of(30, :one_way, [Piece { ..hook(1), name }])))
  expect picture.count("<title>a\u{fffd}</title>") == 2
}

test "every piece is drawn once for each method" (sample: Sample) {
  plan = Plan(sample.order(), Effort { tries: 1 })
  expect text(plan).count("<polygon") == 2 * plan.job.order.pieces.sum(kind => Int(kind.quantity))
}

fn headings_in(svg: Str) -> List<Str> {
  texts = svg.lines().filter(line => line.starts_with(`<text x="0"`))
  texts.map(line => line.trim_suffix("</text>").cut('>').1 else "")
}

test "each lay is drawn once, with its ends, and the longest is in view" {
  picture = text(Plan(on_table(order_of(20, :two_way, [hook(6)]), 54, 7, 3)))
  expect headings_in(picture) == [
    "Nested: 162 mm",
    "Lay 1: 54 mm, 3 plies",
    "Bounding boxes: 264 mm",
    "Lay 1: 44 mm, 3 plies",
    "Lay 2: 44 mm, 3 plies",
  ]

  expect (picture.count(`<rect width="54"`), picture.count(`<rect width="44"`)) == (1, 2)
  expect picture.count(`<polygon points="7,20 37,20 37,10 17,10 17,0 7,0"`) == 3
  expect picture.contains(`viewBox="-2 0 58 72"`)
}

test "each method's lays are spread by the pieces that they hold" {
  // The left-only bar nests in the hook's hollow, but its box needs a lay of its own.
  order = order_of(20, :two_way, [Piece { ..hook(2), hand: :either }, bar(2, 2)])
  expect headings_in(text(Plan(with_zigzag(on_table(order, 30, 0, 2))))) == [
    "Nested: 60 mm",
    "Lay 1: 30 mm, 2 plies",
    "Bounding boxes: 100 mm",
    "Lay 1: 30 mm, 2 plies, zigzag",
    "Lay 2: 20 mm, 2 plies",
  ]
}
