import random
import ./job { Job }
import ./order { Piece }
import ./pose { Pose }
import ./samples { Sample, bar, hook, job_of, piece }

fn laid(job: Job, pieces: [Size]) -> Outcome {
  shapes = List.filled_by(job.masks.size, piece => shape.all_of(job, piece))
  lay_out(shapes, job.width(), pieces.map(piece => Step { piece }))
}

fn places(outcome: Outcome) -> List<(Int, Int, Int)> {
  outcome.placements.map(p => (Int(p.x), Int(p.y), p.pose.turn.degrees))
}

test "a piece turns into another's hollow, unless the cloth is one-way" {
  expect places(laid(job_of(20, :two_way, [hook(2)]), [0, 0])) == [(0, 0, 0), (1, 0, 180)]
  expect places(laid(job_of(20, :one_way, [hook(2)]), [0, 0])) == [(0, 0, 0), (3, 0, 0)]
}

test "a piece goes into a gap that's closed on all sides" {
  cup = piece("cup", 2, [(0, 0), (4, 0), (4, 2), (3, 2), (3, 1), (1, 1), (1, 2), (0, 2)])
  outcome = laid(job_of(20, :one_way, [cup, bar(1, 2)]), [0, 0, 1])
  expect places(outcome) == [(0, 0, 0), (4, 0, 0), (1, 1, 0)]
  expect (outcome.length, outcome.reach) == (8, 16)
}

test "a step can name its shape" {
  job = job_of(20, :two_way, [hook(1)])
  expect places(lay_out([shape.all_of(job, 0)], 2, [Step { piece: 0, shape: 1 }])) == [(0, 0, 180)]
}

test "poses that give the same cells, or don't fit across, aren't tried" {
  job = job_of(each(10, 20), :two_way, [Piece { ..bar(1, 3), hand: :either, grain: :free }])
  expect shape.all_of(job, 0).map(shape => shape.pose) == [Pose { is_mirrored: false, turn: :zero }]
}

fn cells_of(job: Job, placement: Placement) -> List<(Int, Int)> {
  var cells = List<(Int, Int)>()
  mask = job.masks[placement.piece]
  for x in placement.x..placement.x + mask.along(placement.pose) {
    for y in placement.y..placement.y + mask.across(placement.pose) {
      if placement.covers(job, x, y) { cells.push((x, y)) }
    }
  }

  cells
}

// The plain version tries every pose at every cell, and keeps the first with the least mean x.
fn plainly_laid(job: Job, pieces: [Size]) -> List<Placement> {
  var taken = Set<(Int, Int)>(), placements = List<Placement>()
  for piece in pieces {
    var fits = List<(Int, Placement)>()
    for pose in job.allowed_poses(piece) {
      cells = cells_of(job, Placement { piece, pose, x: 0, y: 0 })
      for y in 0..=job.width() - job.masks[piece].across(pose) {
        var x = 0
        while cells.any(cell => taken.has((cell.0 + x, cell.1 + y))) { x += 1 }
        fits.push((x + cells.sum(cell => cell.0) / cells.size, Placement { piece, pose, x, y }))
      }
    }

    (_, best) = fits.min_by(fit => fit.0) else panic("a sample's pieces fit")
    taken.extend(cells_of(job, best))
    placements.push(best)
  }

  placements
}

test "sliding finds the same places as trying every cell" (sample: Sample, seed: u64) {
  job = Job(sample.order())
  var pieces = job.copies(), rng = random.new(seed)
  rng.shuffle(edit pieces)
  expect laid(job, pieces).placements == plainly_laid(job, pieces)
}
