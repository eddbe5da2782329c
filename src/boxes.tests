// The old layout is the measure of every saving, and a loose one would pass the layout's check.
import random
import ./order { Order, Piece }
import ./pose { Direction, Grain, Hand }
import ./samples { order_of, piece }

const outfits: [u8] = embed "../examples/outfits.json"

fn cells_for(order: Order, coordinates: [Int]) -> Int {
  sorted = coordinates.sorted()
  (sorted[sorted.size - 1] - sorted[0] + 2 * order.margin_mm).ceil_div(order.cell_mm)
}

// The plain version works from the order and NOTES.md, with no masks or poses. It gives each box's
// x, y, length and width, or none if a piece doesn't fit.
fn plainly_packed(order: Order) -> List<(Int, Int, Int, Int)>? {
  width = order.cloth.width_mm / order.cell_mm
  var waiting = List<(Int, Int)>()
  for piece in order.pieces {
    x = cells_for(order, piece.outline.map(corner => Int(corner.0)))
    y = cells_for(order, piece.outline.map(corner => Int(corner.1)))
    ways: List<(Int, Int)> = match piece.grain {
      :lengthwise => [(x, y)]
      :crosswise => [(y, x)]
      :free => [(x, y), (y, x)]
    }

    waiting.grow_by(piece.quantity, try ways.filter(way => way.1 <= width).min())
  }

  // Filling one column at a time puts each box in the first column with room.
  waiting.sort_by(((along, across)) => (-along, -across))
  var packed = List<(Int, Int, Int, Int)>(), start = 0
  while not waiting.is_empty() {
    column_length = waiting[0].0
    var used = 0
    while waiting.find_where(box => used + box.1 <= width) is some(at) {
      (along, across) = waiting.remove(at)
      packed.push((start, used, along, across))
      used += across
    }

    start += column_length
  }

  packed
}

fn expect_plain_packing(order: Order) {
  expected = plainly_packed(order) else {
    expect Job(order) fails job.TooWide { .. }
    return
  }

  fitting = Job(order)
  boxes = pack(fitting, fitting.copies()).placements.map(at => {
    mask = fitting.masks[at.piece]
    (Int(at.x), Int(at.y), Int(mask.along(at.pose)), Int(mask.across(at.pose)))
  })

  expect boxes == expected
}

test "real garments are packed as the plain version packs them" {
  expect_plain_packing(order.read(outfits))
}

test "any order is packed as the plain version packs it, or refused if a piece is too wide" (
  seed: u64,
) {
  var rng = random.new(seed), pieces = List<Piece>()
  for i in 0..=rng.below(12) {
    (x, y) = (1 + rng.below(12), 1 + rng.below(12))
    wedge = piece("wedge {i}", u16(1 + rng.below(6)), [(0, 0), (x, 0), (0, y)])
    pieces.push(Piece { ..wedge, hand: Hand.all[rng.below(3)], grain: Grain.all[rng.below(3)] })
  }

  wedges = order_of(90 + rng.below(200), Direction.all[rng.below(2)], pieces)
  expect_plain_packing(Order { ..wedges, margin_mm: rng.below(8), cell_mm: 4 + rng.below(12) })
}
