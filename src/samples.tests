// Small orders that several modules' tests share.
import ./job { Job }
import ./legacy { Coordinate }
import ./order { Cloth, ClothWidth, Order, Piece, Quantity }
import ./pose { Direction }

// A left-only piece on the lengthwise grain, with an outline in cells of 10 mm.
pub fn piece(name: Str, quantity: Quantity, cells: [(Int, Int)]) -> Piece {
  outline = cells.map(((x, y)) => (Coordinate(10 * x), Coordinate(10 * y)))
  Piece { name, quantity, hand: :left_only, grain: :lengthwise, outline }
}

//   #..
//   ###
pub fn hook(quantity: Quantity) -> Piece {
  piece("hook", quantity, [(0, 0), (3, 0), (3, 1), (1, 1), (1, 2), (0, 2)])
}

pub fn bar(quantity: Quantity, length: Int) -> Piece {
  piece("bar", quantity, [(0, 0), (length, 0), (length, 1), (0, 1)])
}

// An order with cells of 10 mm and no margin.
pub fn order_of(width_mm: ClothWidth, direction: Direction, pieces: [Piece]) -> Order {
  Order { cloth: Cloth { width_mm, direction }, margin_mm: 0, cell_mm: 10, pieces }
}

pub fn job_of(width_mm: ClothWidth, direction: Direction, pieces: [Piece]) -> Job {
  Job(order_of(width_mm, direction, pieces))
}
