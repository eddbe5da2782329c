// Small orders that several modules' tests share.
import random
import ./geometry { Point }
import ./job { Job }
import ./legacy { Coordinate, Corner, Legacy }
import ./mask { Mask }
import ./order { Cloth, ClothWidth, EndLength, Order, Piece, Plies, Quantity, Table, TableLength }
import ./pattern { Pattern }
import ./pose { Direction, Grain, Hand }

// A left-only piece on the lengthwise grain, with an outline in cells of 10 mm.
pub fn piece(name: Str, quantity: Quantity, cells: [(Int, Int)]) -> Piece {
  outline = cells.map(((x, y)) => (Coordinate(10 * x), Coordinate(10 * y)))
  Piece { name, quantity, hand: :left_only, grain: :lengthwise, outline }
}

//   #..
//   ###
pub fn hook(quantity: Quantity) -> Piece {
  piece("hook", quantity, [(0, 0), (3, 0), (3, 1), (1, 1), (1, 2), (0, 2)])
}

pub fn bar(quantity: Quantity, length: Int) -> Piece {
  piece("bar", quantity, [(0, 0), (length, 0), (length, 1), (0, 1)])
}

// An order with cells of 10 mm and no margin.
pub fn order_of(width_mm: ClothWidth, direction: Direction, pieces: [Piece]) -> Order {
  Order { cloth: Cloth { width_mm, direction }, margin_mm: 0, cell_mm: 10, pieces }
}

pub fn job_of(width_mm: ClothWidth, direction: Direction, pieces: [Piece]) -> Job {
  Job(order_of(width_mm, direction, pieces))
}

// By area, the wall comes second, and keeps the bar from lying beside the block.
pub fn block_wall_and_bar() -> Order {
  block = piece("block", 1, [(0, 0), (4, 0), (4, 2), (0, 2)])
  wall = piece("wall", 1, [(0, 0), (2, 0), (2, 3), (0, 3)])
  order_of(30, :one_way, [block, wall, bar(1, 5)])
}

const outfits_json: [u8] = embed "../examples/outfits.json"

// The example in README.md, which has real garments.
pub fn outfits() -> Order { order.read(outfits_json) }

// Copies of one of the example's pieces, on one-way cloth.
pub fn copies_of(name: Str, quantity: Quantity, width_mm: ClothWidth = 1400) -> Order {
  example = outfits()
  named = example.pieces.first_where(piece => piece.name == name) else panic("no such piece")
  cloth = Cloth { width_mm, direction: :one_way }
  Order { ..example, cloth, pieces: [Piece { ..named, quantity }] }
}

pub fn fronts(quantity: Quantity) -> Order { copies_of("trouser front, left", quantity) }

pub fn on_table(
  order: Order,
  length_mm: TableLength,
  end_mm: EndLength = 0,
  max_plies: Plies = 1,
) -> Order {
  Order { ..order, table: Table { length_mm, end_mm, max_plies } }
}

pub fn with_zigzag(order: Order) -> Order {
  table = order.table else panic("only a table has a spread")
  Order { ..order, table: Table { ..table, spread: :zigzag } }
}

// The types below are for generated orders.
pub type Height = Int where 1 <= it <= 30
pub type Few = u16 where 1 <= it <= 3
pub type SmallMargin = Int where 0 <= it <= 4
pub type SmallWidth = Int where 50 <= it <= 90

// Its outline rises and falls above and below a spine, which gives it hollows on both sides.
pub data JaggedPiece { up: [Height; 4], down: [Height; 4], quantity: Few, hand: Hand, grain: Grain }

pub data Sample {
  first: JaggedPiece,
  others: [JaggedPiece?; 3],
  width_mm: SmallWidth,
  direction: Direction,
  margin_mm: SmallMargin,
}

fn JaggedPiece.piece(self, name: Str) -> Piece {
  var outline = List<(Coordinate, Coordinate)>()
  for i, up in @up { outline.push((10 * i, up / 2 + 1)) }
  for i, down in reverse @down { outline.push((10 * i, -down / 2)) }
  Piece { name, quantity: @quantity, hand: @hand, grain: @grain, outline }
}

// Every piece fits across the cloth in any pose.
pub fn Sample.order(self) -> Order {
  var pieces: List<Piece> = [@first.piece("first")]
  for i, other in @others {
    if other is some(jagged) { pieces.push(jagged.piece("other {i}")) }
  }

  Order {
    cloth: Cloth { width_mm: @width_mm, direction: @direction },
    margin_mm: @margin_mm,
    cell_mm: 4,
    pieces,
  }
}

pub type SmallRoom = Int where 44 <= it <= 160
pub type SmallEnd = Int where 0 <= it <= 4
pub type FewPlies = Int where 1 <= it <= 3

pub data SmallTable { room_mm: SmallRoom, end_mm: SmallEnd, max_plies: FewPlies }

// Every piece fits the table in any pose.
pub fn Sample.order_on(self, table: SmallTable) -> Order {
  on_table(@order(), table.room_mm + 2 * table.end_mm, table.end_mm, table.max_plies)
}

// Many copies of a few of the example's pieces, on a coarse grid.
pub fn random_garments(edit rng: random.Rng) -> Order {
  var pieces = outfits().pieces
  rng.shuffle(edit pieces)
  pieces.truncate(1 + rng.below(3))
  for edit piece in pieces { piece.quantity = Quantity(1 + rng.below(60)) }
  cloth = Cloth { width_mm: 900 + rng.below(700), direction: Direction.all[rng.below(2)] }
  Order { cloth, margin_mm: 3, cell_mm: 25, pieces }
}

// Any of the example's pieces fits it.
pub fn on_random_table(order: Order, edit rng: random.Rng) -> Order {
  on_table(order, 1300 + rng.below(7000), 10 * rng.below(3), 1 + rng.below(3))
}

// Coordinates, cells and margins each cover their whole range, but in proportion to one another, so
// that the mask stays within 60 cells each way. The outline may cross itself.
pub fn random_pattern(edit rng: random.Rng) -> Pattern {
  cell_mm = 1 + rng.below([5, 50, 1000][rng.below(3)])

  // Round numbers put edges exactly on the grid's lines, and exactly a margin from them.
  unit = [1, cell_mm.ceil_div(2), cell_mm][rng.below(3)]
  margin_mm = unit * rng.below(min([0, 2, 10][rng.below(3)] * cell_mm, 1000) / unit + 1)
  side = min(40 * cell_mm, 20_000)
  (left, bottom) = (rng.below(20_001 - side) - 10_000, rng.below(20_001 - side) - 10_000)
  loop {
    var corners = List<Point>()
    for _ in 0..3 + rng.below(8) {
      (x, y) = (rng.below(side / unit + 1), rng.below(side / unit + 1))
      corners.push(Point { x: left + unit * x, y: bottom + unit * y })
    }

    if corners[0].x != corners[1].x and corners[0].y != corners[2].y {
      return Pattern { corners, margin_mm, cell_mm }
    }
  }
}

pub fn real_mask(pattern: Pattern) -> Mask {
  outline = pattern.corners.map(p => Corner { x: Coordinate(p.x), y: Coordinate(p.y) })
  Legacy.make_mask(outline, pattern.cell_mm, pattern.margin_mm)
}
