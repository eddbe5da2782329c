// Orders for main.tests to give the command. These types aren't the program's, so that they can
// hold a bad order, leave a field out, and notice if one is renamed.
import json { Json }

pub data Cloth { width_mm: Int, direction: Text }
pub data Table { length_mm: Int, end_mm: Int, max_plies: Int, spread: Text? = none }
pub data Piece { name: Text, quantity: Int, hand: Text, grain: Text, outline: List<(Int, Int)> }

pub data Input {
  cloth: Cloth,
  margin_mm: Int = 0,
  cell_mm: Int? = none,
  table: Table? = none,
  pieces: List<Piece>,
}

Input is Json

// A field that's none is left out.
pub fn Input.text(self) -> Text { json.encode(self) }

pub fn one_way(width_mm: Int) -> Cloth { Cloth { width_mm, direction: "one_way" } }
pub fn two_way(width_mm: Int) -> Cloth { Cloth { width_mm, direction: "two_way" } }

pub fn piece(
  name: Str,
  quantity: Int,
  outline: [(Int, Int)],
  hand: Str = "left_only",
  grain: Str = "lengthwise",
) -> Piece {
  Piece { name, quantity, hand, grain, outline }
}

pub fn rectangle(length: Int, width: Int) -> List<(Int, Int)> {
  [(0, 0), (length, 0), (length, width), (0, width)]
}

// Two fit together if one is turned by 180°.
pub const step: List<(Int, Int)> = [(0, 0), (200, 0), (200, 50), (100, 50), (100, 100), (0, 100)]

// Two take 200 mm of cloth that is 250 wide. Sliding more does worse than repeating that pair.
pub const gusset: List<(Int, Int)> = [
  (0, 0),
  (100, 0),
  (100, 50),
  (200, 50),
  (200, 150),
  (100, 150),
  (100, 100),
  (50, 100),
  (50, 50),
  (0, 50),
]
