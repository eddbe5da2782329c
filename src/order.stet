// What the user asks for, as it's written in an order file. All lengths are in millimetres.
import json { Json }
import unicode
import ./geometry { Point }
import ./legacy { CellSize, Coordinate, Margin }
import ./pattern { Pattern }
import ./pose { Direction, Grain, Hand }

pub type ClothWidth = Int where 1 <= it <= 10_000
pub type Quantity = u16 where it >= 1
pub type TableLength = Int where 1 <= it <= 100_000
pub type EndLength = Int where 0 <= it <= 1000
pub type Plies = Int where 1 <= it <= 500

pub type Name = Text
  where it.chars.any(c => not (c.is_space() or unicode.is_default_ignorable(c))), "can't be blank",
    it.chars.all(c => not c.is_unsafe_to_print()), "can't have control characters"

// Hand, grain and direction have no defaults, since a wrong guess at one would spoil the cloth.
pub data Piece {
  name: Name,
  quantity: Quantity,
  hand: Hand,
  grain: Grain,
  outline: List<(Coordinate, Coordinate)>,
}

pub data Cloth { width_mm: ClothWidth, direction: Direction }

// Zigzag folds the cloth back at each end of a lay, so every other ply lies face down.
pub type Spread = face_up | zigzag

pub Spread is Json

// Every lay on the table leaves end_mm clear at each of its ends.
pub data Table {
  length_mm: TableLength,
  end_mm: EndLength,
  max_plies: Plies,
  spread: Spread = :face_up,
}

pub data Order {
  cloth: Cloth,
  margin_mm: Margin,
  cell_mm: CellSize = 5,
  table: Table? = none,
  pieces: List<Piece>,
}

Order is Json { null_is_none = false }

pub type Mistake = no_pieces | repeated_name(Text) | too_few_corners(Text) | tangled(Text, Point)

pub Mistake is Shown {
  fn text(self) -> Text {
    match self {
      :no_pieces => "the order has no pieces"
      :repeated_name(name) => "two pieces are named \"{name}\""
      :too_few_corners(name) => "the outline of \"{name}\" needs at least three corners"
      :tangled(name, near) =>
        "the outline of \"{name}\" crosses or touches itself near [{near.x}, {near.y}]"
    }
  }
}

// The outline without any point that repeats the one before it, or closes it by repeating the
// first.
pub fn Piece.corners(self) -> List<Point> {
  var corners = @outline.map(((x, y)) => Point { x, y })
  corners.dedup()
  if corners.size > 1 and corners[0] == corners[corners.size - 1] { _ = corners.pop() }
  corners
}

pub fn Order.pattern(self, index: Size) -> Pattern {
  Pattern { corners: @pieces[index].corners(), margin_mm: @margin_mm, cell_mm: @cell_mm }
}

pub fn read(source: [u8]) -> Order {
  order = json.decode_strict<Order>(source)
  if order.pieces.is_empty() { fail Mistake.no_pieces }

  var names = Set<Text>()
  for piece in order.pieces {
    if not names.add(unicode.name_key(piece.name)) { fail Mistake.repeated_name(piece.name) }
    corners = piece.corners()
    if corners.size < 3 { fail Mistake.too_few_corners(piece.name) }
    if geometry.find_tangle(corners) is some(near) { fail Mistake.tangled(piece.name, near) }
  }

  order
}
