// Lays pieces on the cloth one at a time, each at the first place along the roll where its mask
// fits. That may be in the hollow of an earlier piece, or in a gap that's closed on all sides.
import ./lane { Lane }
import ./layout { Placement }
import ./shape { Shape }

// A piece to lay. If it doesn't name one of the piece's shapes, it gets whichever lies furthest
// back.
pub data Step { piece: Size, shape: Size? = none }

pub data Outcome {
  placements: List<Placement>,
  length: Int,
  // The sum of the lanes' ends. Of two layouts of one length, the one with less is nearer to
  // shrinking.
  reach: Int,
}

type Fit { shape: Size, x: Int, y: Int, centre: Int }

// shapes[piece] lists that piece's shapes, which all fit in the width.
pub fn lay_out(shapes: [List<Shape>], width: Size, steps: [Step]) -> Outcome {
  var lanes = List.filled_by(width, _ => Lane())

  // For each piece, shape and y, an x before which it's known not to fit. The cloth only fills up,
  // so the next copy can start from there, and no shape passes over the roll more than once.
  var resume = shapes.map(own => own.map(shape => List.filled(width - shape.across + 1, 0)))

  var placements = List<Placement>(), length = 0
  for step in steps {
    fit = best_fit(lanes, shapes[step.piece], step.shape, edit resume[step.piece])
    shape = shapes[step.piece][fit.shape]
    for run in shape.runs { lanes[fit.y + run.row].occupy(fit.x + run.start, run.length) }
    placements.push(Placement { piece: step.piece, pose: shape.pose, x: fit.x, y: fit.y })
    length = max(length, fit.x + shape.along)
  }

  Outcome { placements, length, reach: lanes.sum(lane => lane.end()) }
}

// The fit whose centre is furthest back. A tie goes to the earlier shape, and then to the lower y.
fn best_fit(lanes: [Lane], shapes: [Shape], only: Size?, edit resume: [List<Int>]) -> Fit {
  var best: Fit? = none
  for index, shape in shapes {
    if only is some(chosen) and chosen != index { continue }
    for y, edit x in resume[index] {
      limit = if best is some(fit) { fit.centre - shape.centre } else { Int.max_value() }
      x = slide(lanes[y..], shape, x, limit)
      if x < limit { best = Fit { shape: index, x, y, centre: x + shape.centre } }
    }
  }

  best else panic("every piece fits across the cloth, and the roll has no end")
}

// Moves the shape forward from `from` until it fits, or is at or past the limit, and returns its x.
// Each run that collides jumps straight to its next room, so no place that fits is passed over.
fn slide(lanes: [Lane], shape: Shape, from: Int, limit: Int) -> Int {
  var x = from, at = 0
  while x < limit and at < shape.runs.size {
    run = shape.runs[at]
    room = lanes[run.row].first_room(x + run.start, run.length) - run.start
    at = if room == x { at + 1 } else { 0 }
    x = room
  }

  x
}
