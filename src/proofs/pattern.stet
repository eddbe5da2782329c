// The lemmas behind pattern.stet's claims.
part of pattern

proof fn a_square_off_to_one_side_is_clear(square: Square, edge: Edge, margin: Margin) {
  require square.left >= max(edge.from.x, edge.to.x) + margin
    or square.bottom >= max(edge.from.y, edge.to.y) + margin
    or square.left + square.size <= min(edge.from.x, edge.to.x) - margin
    or square.bottom + square.size <= min(edge.from.y, edge.to.y) - margin
  claim is_clear(square, edge, margin)

  way = if square.left >= max(edge.from.x, edge.to.x) + margin {
    Point { x: 1, y: 0 }
  } else if square.bottom >= max(edge.from.y, edge.to.y) + margin {
    Point { x: 0, y: 1 }
  } else if square.left + square.size <= min(edge.from.x, edge.to.x) - margin {
    Point { x: -1, y: 0 }
  } else {
    Point { x: 0, y: -1 }
  }

  prove is_beyond(square, edge.from, way, margin) and is_beyond(square, edge.to, way, margin)
}
