// Small orders that several modules' tests share.
import ./job { Job }
import ./legacy { Coordinate }
import ./order { Cloth, ClothWidth, Order, Piece, Quantity }
import ./pose { Direction, Grain, Hand }

// A left-only piece on the lengthwise grain, with an outline in cells of 10 mm.
pub fn piece(name: Str, quantity: Quantity, cells: [(Int, Int)]) -> Piece {
  outline = cells.map(((x, y)) => (Coordinate(10 * x), Coordinate(10 * y)))
  Piece { name, quantity, hand: :left_only, grain: :lengthwise, outline }
}

//   #..
//   ###
pub fn hook(quantity: Quantity) -> Piece {
  piece("hook", quantity, [(0, 0), (3, 0), (3, 1), (1, 1), (1, 2), (0, 2)])
}

pub fn bar(quantity: Quantity, length: Int) -> Piece {
  piece("bar", quantity, [(0, 0), (length, 0), (length, 1), (0, 1)])
}

// An order with cells of 10 mm and no margin.
pub fn order_of(width_mm: ClothWidth, direction: Direction, pieces: [Piece]) -> Order {
  Order { cloth: Cloth { width_mm, direction }, margin_mm: 0, cell_mm: 10, pieces }
}

pub fn job_of(width_mm: ClothWidth, direction: Direction, pieces: [Piece]) -> Job {
  Job(order_of(width_mm, direction, pieces))
}

// The types below are for generated orders.
pub type Height = Int where 1 <= it <= 30
pub type Few = u16 where 1 <= it <= 3
pub type SmallMargin = Int where 0 <= it <= 4
pub type SmallWidth = Int where 50 <= it <= 90

// An outline that zigzags above and below a spine, which gives it hollows on both sides.
pub data Zigzag { up: [Height; 4], down: [Height; 4], quantity: Few, hand: Hand, grain: Grain }

pub data Sample {
  first: Zigzag,
  others: [Zigzag?; 3],
  width_mm: SmallWidth,
  direction: Direction,
  margin_mm: SmallMargin,
}

fn Zigzag.piece(self, name: Str) -> Piece {
  var outline = List<(Coordinate, Coordinate)>()
  for i, up in @up { outline.push((10 * i, up / 2 + 1)) }
  for i, down in reverse @down { outline.push((10 * i, -down / 2)) }
  Piece { name, quantity: @quantity, hand: @hand, grain: @grain, outline }
}

// Every piece fits across the cloth in any pose.
pub fn Sample.order(self) -> Order {
  var pieces: List<Piece> = [@first.piece("first")]
  for i, other in @others {
    if other is some(zigzag) { pieces.push(zigzag.piece("other {i}")) }
  }

  Order {
    cloth: Cloth { width_mm: @width_mm, direction: @direction },
    margin_mm: @margin_mm,
    cell_mm: 4,
    pieces,
  }
}
