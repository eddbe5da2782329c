const yoke = `{"name":"yoke","quantity":2,"hand":"left_only","grain":"crosswise","outline":[[0,0],[90,0],[0,-40]]}`

fn order_of(pieces: Str) -> Text {
  `{"cloth":{"width_mm":1500,"direction":"one_way"},"margin_mm":3,"pieces":[` + pieces + "]}"
}

test "an order is read, with cells of 5 mm unless it says otherwise" {
  piece = Piece {
    name: "yoke",
    quantity: 2,
    hand: :left_only,
    grain: :crosswise,
    outline: [(0, 0), (90, 0), (0, -40)],
  }

  cloth = Cloth { width_mm: 1500, direction: :one_way }
  expect read(order_of(yoke)) == Order { cloth, margin_mm: 3, cell_mm: 5, pieces: [piece] }
}

test "an outline may repeat a point, or end where it began" {
  order = read(order_of(yoke.replace("[90,0],[0,-40]", "[90,0],[90,0],[0,-40],[0,0],[0,0]")))
  expect order.pieces[0].corners().map(p => (p.x, p.y)) == [(0, 0), (90, 0), (0, -40)]
}

type Repeats = Int where 0 <= it <= 2

// The masks are checked against `corners`, and the proofs take it on trust.
test "however its points are repeated, an outline keeps each corner, in order" (
  repeats: [Repeats; 6],
) {
  drawn: List<(Coordinate, Coordinate)> = [(0, 0), (5, 0), (9, 0), (4, 2), (0, 7)]
  var piece = copy read(order_of(yoke)).pieces[0]
  piece.outline.clear()
  for i, point in drawn { piece.outline.grow_by(1 + repeats[i], point) }
  piece.outline.grow_by(repeats[5], drawn[0])
  expect piece.corners() == drawn.map(((x, y)) => Point { x, y })
}

test "a value that's missing, misspelled or out of range is refused, and named" {
  (right, wrong, path) = each(
    (`"hand":"left_only",`, "", "pieces[0].hand"),
    ("left_only", "left", "pieces[0].hand"),
    (`"grain":"crosswise",`, "", "pieces[0].grain"),
    (`,"direction":"one_way"`, "", "cloth.direction"),
    (`"quantity":2`, `"quantity":0`, "pieces[0].quantity"),
    (`"quantity":2`, `"quantity":65536`, "pieces[0].quantity"),
    ("yoke", " ", "pieces[0].name"),
    ("yoke", `yo\u001bke`, "pieces[0].name"),
    ("90", "10001", "pieces[0].outline[1][0]"),
    ("90", "90.5", "pieces[0].outline[1][0]"),
    ("1500", "0", "cloth.width_mm"),
    (`"margin_mm":3`, `"margin_mm":-1`, "margin_mm"),
    (`"margin_mm":3`, `"margin_mm":3,"cell_mm":0`, "cell_mm"),
    (`"margin_mm":3`, `"margin_mm":3,"cells_mm":2`, "cells_mm"),
  )

  _ = read(order_of(yoke).replace(right, wrong)) catch json.Error(e) {
    expect e.path == path
    return
  }

  panic("the order was accepted")
}

test "a name may have invisible characters, but is blank if it has no others" {
  blank = each("\u{200b}", " \u{feff} ", "\u{3164}\u{200c}")
  expect read(order_of(yoke.replace("yoke", blank))) fails json.Error { path: "pieces[0].name", .. }
  expect read(order_of(yoke.replace("yoke", "yo{blank}ke"))).pieces[0].name == "yo{blank}ke"
}

test "an order that can't be cut as written is refused" {
  expect read(order_of("")) fails Mistake.no_pieces
  expect read(order_of("{yoke},{yoke.replace("yoke", "Yoke ")}")) fails Mistake.repeated_name(
    "Yoke "
  )
  expect read(order_of(yoke.replace("[0,-40]", "[0,0]"))) fails Mistake.too_few_corners("yoke")
  expect read(order_of(yoke.replace("[0,-40]", "[40,0]"))) fails Mistake.tangled("yoke", Point {
    x: 40,
    y: 0,
  })
}

fn with_table(table: Str) -> Text {
  order_of(yoke).replace(`"pieces"`, `"table":` + table + `,"pieces"`)
}

test "a table is read, up to its limits" {
  expect read(with_table(`{"length_mm":1,"end_mm":0,"max_plies":1}`)).table
    == Table { length_mm: 1, end_mm: 0, max_plies: 1 }
  expect read(with_table(`{"length_mm":100000,"end_mm":1000,"max_plies":500}`)).table
    == Table { length_mm: 100_000, end_mm: 1000, max_plies: 500 }
}

test "a table is refused unless it has its three whole numbers in range, and no unknown field" {
  good = `{"length_mm":6000,"end_mm":20,"max_plies":8}`
  (right, wrong, path) = each(
    (good, "null", "table"),
    (good, "[6000,20,8]", "table"),
    (`"length_mm":6000,`, "", "table.length_mm"),
    ("6000", "0", "table.length_mm"),
    ("6000", "100001", "table.length_mm"),
    ("6000", `"6000"`, "table.length_mm"),
    (`"end_mm":20,`, "", "table.end_mm"),
    ("20", "-1", "table.end_mm"),
    ("20", "1001", "table.end_mm"),
    ("20", "20.5", "table.end_mm"),
    (`,"max_plies":8`, "", "table.max_plies"),
    ("8", "0", "table.max_plies"),
    ("8", "501", "table.max_plies"),
    ("8", `8,"width_mm":1`, "table.width_mm"),
  )

  _ = read(with_table(good.replace(right, wrong))) catch json.Error(e) {
    expect e.path == path
    return
  }

  panic("the order was accepted")
}

fn with_spread(value: Str) -> Text {
  with_table(`{"length_mm":6000,"end_mm":20,"max_plies":8,"spread":` + value + "}")
}

test "a table is spread face up unless it says zigzag" {
  expect read(with_spread(`"zigzag"`)).table?.spread == :zigzag
  expect read(with_spread(`"face_up"`)).table?.spread == :face_up
  expect read(with_table(`{"length_mm":6000,"end_mm":20,"max_plies":8}`)).table?.spread == :face_up
}

test "any other spread is refused, and named" {
  value = each(
    `"folded"`,
    `"Zigzag"`,
    `""`,
    "null",
    "true",
    "1",
    `["zigzag"]`,
    `{"zigzag":null}`,
    `{"zigzag":[]}`,
  )
  expect read(with_spread(value)) fails json.Error { path: "table.spread", .. }
}
