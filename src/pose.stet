// The ways that a piece can lie on the cloth, and which of them its hand and its grain allow.
// A piece is drawn with its grain line along x, and its arrow pointing towards greater x.
import json { Json }
import ./geometry { Point }

// Turns are counterclockwise.
pub table Turn   | degrees: Int | is_sideways: Bool {
  zero           | 0            | false
  quarter        | 90           | true
  half           | 180          | false
  three_quarters | 270          | true
}

// Mirroring comes before turning. It flips the piece over its grain line, so the arrow stays put.
pub data Pose { is_mirrored: Bool, turn: Turn }

pub type Hand = left_only | right_only | either
pub type Grain = lengthwise | crosswise | free

// One-way cloth has a nap or a print that looks different upside down.
pub type Direction = one_way | two_way

pub Hand is Json
pub Grain is Json
pub Direction is Json

table allows_turn(grain: Grain, direction: Direction, turn: Turn) -> Bool {
  :free       | _        | _               => true
  :lengthwise | _        | :zero           => true
  :lengthwise | :two_way | :half           => true
  :crosswise  | _        | :quarter        => true
  :crosswise  | :two_way | :three_quarters => true
  _           | _        | _               => false
}

// A crosswise piece's grain line lies across the roll, so flipping it reverses the nap.
table allows_mirroring(hand: Hand, grain: Grain, direction: Direction) -> Bool {
  :left_only or :right_only | _          | _        => false
  :either                   | :crosswise | :one_way => false
  :either                   | _          | _        => true
}

pub fn Pose.suits(self, hand: Hand, grain: Grain, direction: Direction) -> Bool {
  (not @is_mirrored or allows_mirroring(hand, grain, direction))
    and allows_turn(grain, direction, @turn)
}

// The unmirrored ones come first.
pub fn allowed(hand: Hand, grain: Grain, direction: Direction) -> List<Pose> {
  var poses = List<Pose>()
  for is_mirrored in [false, true] {
    for turn in Turn.all {
      pose = Pose { is_mirrored, turn }
      if pose.suits(hand, grain, direction) { poses.push(pose) }
    }
  }

  poses
}

// The pose in which the same cut leaves a piece on a face-down ply. A fold swaps the ply's ends and
// not its sides, so it mirrors the piece, and reverses a grain arrow that points along the roll.
pub fn Pose.folded(self) -> Pose {
  turn: Turn = match @turn {
    :zero => :half
    :half => :zero
    :quarter | :three_quarters => @turn
  }

  Pose { is_mirrored: not @is_mirrored, turn }
}

// Where a point of the box from (0, 0) to `far` goes, when the box is posed and then put back with
// its lowest corner at (0, 0).
pub fn Pose.apply(self, point: Point, far: Point) -> Point {
  x = point.x
  y = if @is_mirrored { far.y - point.y } else { point.y }
  match @turn {
    :zero => Point { x, y }
    :quarter => Point { x: far.y - y, y: x }
    :half => Point { x: far.x - x, y: far.y - y }
    :three_quarters => Point { x: y, y: far.x - x }
  }
}

// The point that `apply` sends to this one.
pub fn Pose.undo(self, point: Point, far: Point) -> Point {
  claim @apply(result, far) == point

  (x, y) = match @turn {
    :zero => (point.x, point.y)
    :quarter => (point.y, far.y - point.x)
    :half => (far.x - point.x, far.y - point.y)
    :three_quarters => (far.x - point.y, point.x)
  }

  Point { x, y: if @is_mirrored { far.y - y } else { y } }
}

// These say what an allowed pose does to the cloth that's cut, whatever the table above says.

// Positive if the path from a through b to c bends left, and negative if it bends right.
pub spec fn bend(a: Point, b: Point, c: Point) -> Int {
  (b.x - a.x) * (c.y - a.y) - (b.y - a.y) * (c.x - a.x)
}

pub proof fn a_left_piece_never_becomes_a_right_one(
  pose: Pose,
  hand: Hand,
  grain: Grain,
  direction: Direction,
  far: Point,
  a: Point,
  b: Point,
  c: Point,
) {
  require hand is :left_only | :right_only, pose.suits(hand, grain, direction)
  claim bend(pose.apply(a, far), pose.apply(b, far), pose.apply(c, far)) == bend(a, b, c)
}

pub proof fn the_grain_arrow_points_the_required_way(
  pose: Pose,
  hand: Hand,
  grain: Grain,
  direction: Direction,
  far: Point,
  tail: Point,
  head: Point,
) {
  require pose.suits(hand, grain, direction), head.y == tail.y, head.x > tail.x

  spec along = pose.apply(head, far).x - pose.apply(tail, far).x
  spec across = pose.apply(head, far).y - pose.apply(tail, far).y
  claim if grain == :lengthwise { across == 0 and (along > 0 or direction == :two_way) }
  claim if grain == :crosswise { along == 0 and (across > 0 or direction == :two_way) }
}

// A nap or a print runs along the roll, wherever the grain arrow points. So of any two points of a
// piece, the same one has to be further up it in every copy.
pub proof fn the_nap_runs_the_same_way_over_every_copy(
  one: Pose,
  other: Pose,
  hand: Hand,
  grain: Grain,
  far: Point,
  a: Point,
  b: Point,
) {
  require grain != :free, one.suits(hand, grain, :one_way), other.suits(hand, grain, :one_way)
  claim one.apply(b, far).x - one.apply(a, far).x == other.apply(b, far).x - other.apply(a, far).x
}
