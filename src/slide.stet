// Lays pieces on the cloth one at a time, each at the first place along the roll where its mask
// fits. That may be in the hollow of an earlier piece, or in a gap that's closed on all sides.
// The lays are put end to end on one set of lanes, with `room` cells for each.
import ./lane { Lane }
import ./layout { Layout, Placement }
import ./shape { Shape }

// A piece to lay. If it doesn't name one of the piece's shapes, it gets whichever lies furthest
// back. If it closes the lays so far, they grow no longer, though their gaps may still be filled.
pub data Step { piece: Size, shape: Size? = none, closes_lays: Bool = false }

pub data SlidLayouts {
  layouts: List<Layout>,  // one for each lay
  // The sum of the lanes' ends. Of two layouts of one length, the one with less is nearer to
  // shrinking.
  reach: Int,
}

type Fit { shape: Size, x: Int, y: Int, centre: Int }

// The first lays may be closed, and keep their lengths. The others may grow to fill their room.
type Limits { room: Int, closed: [Layout] }

// shapes[piece] lists that piece's shapes, which all fit in the width and the room.
pub fn lay_out(shapes: [List<Shape>], width: Size, room: Int, steps: [Step]) -> SlidLayouts {
  mean_length = steps.sum(step => Int(shapes[step.piece][0].along)) / steps.size
  var lanes = List.filled(width, Lane(mean_length))

  // For each piece, shape and y, an x before which it's known not to fit. The cloth only fills up,
  // so the next copy can start from there, and no shape passes over the roll more than once.
  var resume = List.filled(shapes.size, List<List<Int>>())

  var layouts = List<Layout>(), closed_count = 0
  for step in steps {
    own = shapes[step.piece]
    edit known = resume[step.piece]
    if known.is_empty() {
      known = own.map(shape => List.filled(width - shape.across + 1, 0))
    }

    if step.closes_lays { closed_count = layouts.size }
    limits = Limits { room, closed: layouts[..closed_count] }
    fit = best_fit(lanes, limits, own, step.shape, edit known)
    shape = own[fit.shape]
    for run in shape.runs { lanes[fit.y + run.row].occupy(fit.x + run.start, run.length) }

    (lay, x) = (fit.x / room, fit.x % room)
    if lay == layouts.size { layouts.push(Layout { placements: [], length: 0 }) }
    edit layout = layouts[lay]
    layout.placements.push(Placement { piece: step.piece, pose: shape.pose, x, y: fit.y })
    layout.length = max(layout.length, x + shape.along)
  }

  for edit layout in layouts { layout.sort() }
  SlidLayouts { layouts, reach: lanes.sum(lane => lane.end) }
}

// The fit whose centre is furthest back. A tie goes to the earlier shape, and then to the lower y.
fn best_fit(
  lanes: [Lane],
  limits: Limits,
  shapes: [Shape],
  only: Size?,
  edit resume: [List<Int>],
) -> Fit {
  var best: Fit? = none
  for index, shape in shapes {
    if only is some(chosen) and chosen != index { continue }
    for y, edit x in resume[index] {
      limit = if best is some(fit) { fit.centre - shape.centre } else { Int.max_value() }
      x = slide(lanes[y..], limits, shape, x, limit)
      if x < limit { best = Fit { shape: index, x, y, centre: x + shape.centre } }
    }
  }

  best else panic("every piece fits in an empty lay, and the roll has no end")
}

// Moves the shape forward from `from` until it fits, or is at or past the limit, and returns its x.
fn slide(lanes: [Lane], limits: Limits, shape: Shape, from: Int, limit: Int) -> Int {
  var x = from
  while x < limit {
    lay = x / limits.room
    last = lay * limits.room + (limits.closed.get(lay)?.length else limits.room) - shape.along
    x = slide_in_lay(lanes, shape, x, min(limit, last + 1))
    if x <= last { break }
    x = max(x, (lay + 1) * limits.room)
  }

  x
}

// Each run that collides jumps straight to its next room, so no place that fits is passed over.
fn slide_in_lay(lanes: [Lane], shape: Shape, from: Int, limit: Int) -> Int {
  var x = from, at = 0
  while x < limit and at < shape.runs.size {
    run = shape.runs[at]
    room = lanes[run.row].first_room(x + run.start, run.length) - run.start
    at = if room == x { at + 1 } else { 0 }
    x = room
  }

  x
}
