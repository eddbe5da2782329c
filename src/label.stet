// Finds room on a piece for its number and its grain arrow, so that neither strays onto another.
import ./geometry { Point }

// The number fits within `size` of (x, y), and the arrow runs on from there to twice as far.
pub data Label { x: F64, y: F64, size: F64 }

// `heading` is a step of one millimetre in the arrow's direction.
pub fn Label.new(outline: [Point], heading: Point, largest_size: F64) -> Label {
  var label = roomiest(outline)
  label.size = min(label.size, largest_size)
  loop {
    (x, y) = label.offset(heading, 1.5, 0.0)
    if clearance(outline, x, y) >= label.size / 2.0 { return label }
    label.size *= 0.9
  }
}

// The point that's so many sizes ahead of the centre, and so many to one side.
pub fn Label.offset(self, heading: Point, ahead: F64, aside: F64) -> (F64, F64) {
  (dx, dy) = (@size * F64(heading.x), @size * F64(heading.y))
  (@x + ahead * dx - aside * dy, @y + ahead * dy + aside * dx)
}

// Tries a line at each sixteenth of the outline's height. A tie goes to the one nearest the middle.
fn roomiest(outline: [Point]) -> Label {
  heights = outline.map(corner => corner.y)
  (some(low), some(high)) = (heights.min(), heights.max()) else panic("an outline has corners")
  sixteenths = List.filled_by(15, i => i + 1).sorted_by(sixteenth => (sixteenth - 8).abs())
  labels = sixteenths.map(sixteenth => {
    y = F64(low + (high - low) * sixteenth / 16) + 0.5  // The half keeps it off every corner.
    x = middle_of_longest_stretch(outline, y)
    Label { x, y, size: clearance(outline, x, y) }
  })

  labels.min_by(label => -label.size) else panic("there's always a line to try")
}

// The line at y is inside the outline from its first crossing to its second, and so on.
fn middle_of_longest_stretch(outline: [Point], y: F64) -> F64 {
  var crossings = List<F64>()
  for i, a in outline {
    b = outline[(i + 1) % outline.size]
    if (F64(a.y) < y) != (F64(b.y) < y) {
      crossings.push(F64(a.x) + (y - F64(a.y)) * F64(b.x - a.x) / F64(b.y - a.y))
    }
  }

  crossings.sort_by(x => x)
  stretches = crossings.chunks(2).map(pair => (pair[0], pair[1]))
  (start, end) =
    stretches.max_by(((from, to)) => to - from) else panic("the line crosses the outline")
  (start + end) / 2.0
}

// How far a mark may reach from the point, which stops a tenth short of the nearest edge.
fn clearance(outline: [Point], x: F64, y: F64) -> F64 {
  var nearest = F64.infinity()
  for i, a in outline {
    b = outline[(i + 1) % outline.size]
    (dx, dy, px, py) = (F64(b.x - a.x), F64(b.y - a.y), x - F64(a.x), y - F64(a.y))
    along = ((px * dx + py * dy) / (dx * dx + dy * dy)).clamp(0.0, 1.0)
    nearest = min(nearest, (px - along * dx).powi(2) + (py - along * dy).powi(2))
  }

  0.9 * nearest.sqrt()
}
