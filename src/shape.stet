// A mask in one pose, as runs of cells along the roll. That's the form in which it slides quickly.
import ./job { Job }
import ./mask { Mask, Side }
import ./pose { Pose }

pub data Run { row: Size, start: Size, length: Side }

pub data Shape {
  pose: Pose,
  along: Side,
  across: Side,
  area: Int,
  centre: Int,  // the mean x of its cells
  runs: List<Run>,
}

pub fn Shape.new(mask: Mask, pose: Pose) -> Shape {
  (along, across) = (mask.along(pose), mask.across(pose))
  var runs = List<Run>(), area = 0, moment = 0
  for row in 0..across {
    for x in 0..along {
      if not mask.takes_posed(pose, x, row) { continue }
      area += 1
      moment += x
      if mask.takes_posed(pose, x - 1, row) {
        runs[runs.size - 1].length += 1
      } else {
        runs.push(Run { row, start: x, length: 1 })
      }
    }
  }

  // Neighbouring rows tend to fit or collide together. In this order, by the row's bits read
  // backwards, each run is far from those before it, so the first few find most collisions.
  runs.sort_by(run => u64(run.row).reverse_bits())
  Shape { pose, along, across, area, centre: moment / area, runs }
}

// The shapes of all the job's pieces, by the piece's index.
pub fn by_piece(job: Job) -> List<List<Shape>> {
  List.filled_by(job.masks.size, piece => all_of(job, piece))
}

// The different shapes that a piece may take and that fit the cloth and the table. Of two poses
// that give the same cells, the first is kept, so a symmetrical piece isn't mirrored for nothing.
fn all_of(job: Job, piece: Size) -> List<Shape> {
  mask = job.masks[piece]
  var shapes = List<Shape>()
  for pose in job.allowed_poses(piece) {
    if mask.across(pose) > job.width() or mask.along(pose) > job.room() { continue }
    shape = Shape(mask, pose)
    if not shapes.any(other => other.runs == shape.runs) { shapes.push(shape) }
  }

  shapes
}
