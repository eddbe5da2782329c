// The old layout is the measure of every saving, and a loose one would pass the layout's check.
import random
import ./order { Order, Piece, Table }
import ./pose { Direction, Grain, Hand }
import ./samples { on_table, order_of, outfits, piece }

fn cells_for(order: Order, coordinates: [Int]) -> Int {
  sorted = coordinates.sorted()
  (sorted[sorted.size - 1] - sorted[0] + 2 * order.margin_mm).ceil_div(order.cell_mm)
}

type PlainBox = (Int, Int, Int, Int)  // x, y, length and width

// The plain version works from the order and README.md, with no masks or poses. It gives none if a
// piece doesn't fit.
fn plainly_packed(order: Order) -> List<PlainBox>? {
  width = order.cloth.width_mm / order.cell_mm
  var waiting = List<(Int, Int)>()
  for piece in order.pieces {
    x = cells_for(order, piece.outline.map(corner => Int(corner.0)))
    y = cells_for(order, piece.outline.map(corner => Int(corner.1)))
    ways: List<(Int, Int)> = match piece.grain {
      :lengthwise => [(x, y)]
      :crosswise => [(y, x)]
      :free => [(x, y), (y, x)]
    }

    waiting.grow_by(piece.quantity, try ways.filter(way => way.1 <= width).min())
  }

  // Filling one column at a time puts each box in the first column with room.
  waiting.sort_by(((along, across)) => (-along, -across))
  var packed = List<PlainBox>(), start = 0
  while not waiting.is_empty() {
    column_length = waiting[0].0
    var used = 0
    while waiting.find_where(box => used + box.1 <= width) is some(at) {
      (along, across) = waiting.remove(at)
      packed.push((start, used, along, across))
      used += across
    }

    start += column_length
  }

  packed
}

// The plain packing's columns are already longest first, and each starts with its longest box.
fn plainly_divided(packed: [PlainBox], order: Order, table: Table) -> List<List<PlainBox>>? {
  room_mm = table.length_mm - 2 * table.end_mm
  var lays = List<List<PlainBox>>(), used = List<Int>()
  for (start, _, length, _) in packed.filter(box => box.1 == 0) {
    if length * order.cell_mm > room_mm { return none }
    at = used.find_where(cells => (cells + length) * order.cell_mm <= room_mm) else lays.size
    lays.grow_to(at + 1, [])
    used.grow_to(at + 1, 0)
    for (x, y, along, across) in packed {
      if x == start { lays[at].push((used[at], y, along, across)) }
    }

    used[at] += length
  }

  lays
}

fn expect_plain_packing(order: Order) {
  packed = plainly_packed(order) else {
    expect Job(order) fails job.TooWide { .. }
    return
  }

  var expected: List<List<PlainBox>> = [packed]
  if order.table is some(table) {
    expected = plainly_divided(packed, order, table) else {
      expect Job(order) fails job.TooLong { .. }
      return
    }
  }

  fitting = Job(order)
  boxes = lays_for(fitting, rounds.singly(fitting)).map(lay => {
    lay.layout.placements.map(at => {
      mask = fitting.masks[at.piece]
      (Int(at.x), Int(at.y), Int(mask.along(at.pose)), Int(mask.across(at.pose)))
    })
  })

  expect boxes == expected
}

test "real garments are packed as the plain version packs them" {
  expect_plain_packing(outfits())
  expect_plain_packing(on_table(outfits(), 2000, 20))
}

test "any order is packed as the plain version packs it, or refused if a piece is too large" (
  seed: u64,
) {
  var rng = random.new(seed), pieces = List<Piece>()
  for i in 0..=rng.below(12) {
    (x, y) = (1 + rng.below(12), 1 + rng.below(12))
    wedge = piece("wedge {i}", u16(1 + rng.below(6)), [(0, 0), (x, 0), (0, y)])
    pieces.push(Piece { ..wedge, hand: Hand.all[rng.below(3)], grain: Grain.all[rng.below(3)] })
  }

  wedges = order_of(90 + rng.below(200), Direction.all[rng.below(2)], pieces)
  on_roll = Order { ..wedges, margin_mm: rng.below(8), cell_mm: 4 + rng.below(12) }
  expect_plain_packing(on_roll)
  expect_plain_packing(on_table(on_roll, 100 + rng.below(300), rng.below(20)))
}
