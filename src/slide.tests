import random
import ./job { Job }
import ./rounds
import ./samples { Sample, SmallTable, bar, hook, job_of, on_table, order_of, piece }

fn laid(job: Job, pieces: [Size]) -> SlidLayouts {
  laid_by(job, pieces.map(piece => Step { piece }))
}

fn laid_by(job: Job, steps: [Step]) -> SlidLayouts {
  lay_out(shape.by_piece(job), job.width(), job.room(), steps)
}

fn placements(slid: SlidLayouts) -> List<Placement> {
  slid.layouts.flat_map(layout => layout.placements)
}

fn places(slid: SlidLayouts) -> List<(Int, Int, Int)> {
  placements(slid).map(p => (Int(p.x), Int(p.y), p.pose.turn.degrees))
}

fn lengths(slid: SlidLayouts) -> List<Int> { slid.layouts.map(layout => layout.length) }

test "a piece turns into another's hollow, unless the cloth is one-way" {
  expect places(laid(job_of(20, :two_way, [hook(2)]), [0, 0])) == [(0, 0, 0), (1, 0, 180)]
  expect places(laid(job_of(20, :one_way, [hook(2)]), [0, 0])) == [(0, 0, 0), (3, 0, 0)]
}

test "a piece goes into a gap that's closed on all sides" {
  cup = piece("cup", 2, [(0, 0), (4, 0), (4, 2), (3, 2), (3, 1), (1, 1), (1, 2), (0, 2)])
  slid = laid(job_of(20, :one_way, [cup, bar(1, 2)]), [0, 0, 1])
  expect places(slid) == [(0, 0, 0), (1, 1, 0), (4, 0, 0)]
  expect placements(slid).map(placement => Int(placement.piece)) == [0, 1, 0]
  expect lengths(slid) == [8] and slid.reach == 16
}

test "a step can name its shape" {
  job = job_of(20, :two_way, [hook(1)])
  expect places(lay_out(shape.by_piece(job), 2, 3, [Step { piece: 0, shape: 1 }])) == [(0, 0, 180)]
}

test "a piece that doesn't fit a lay starts another, and a later one goes back" {
  slid = laid(Job(on_table(order_of(20, :one_way, [hook(2), bar(1, 4)]), 50)), [0, 0, 1])
  expect slid.layouts.map(layout => layout.placements.size) == [2, 1]
  expect places(slid) == [(0, 0, 0), (1, 1, 0), (0, 0, 0)]
  expect lengths(slid) == [5, 3]
}

fn cells_of(job: Job, placement: Placement) -> List<(Int, Int)> {
  var cells = List<(Int, Int)>()
  mask = job.masks[placement.piece]
  for x in placement.x..placement.x + mask.along(placement.pose) {
    for y in placement.y..placement.y + mask.across(placement.pose) {
      if placement.covers(job, x, y) { cells.push((x, y)) }
    }
  }

  cells
}

// The plain version tries every pose at every cell, and keeps the first with the least mean x.
fn plain_fit(job: Job, lay: [Placement], room: Int, piece: Size) -> Placement? {
  taken = Set.of(lay.flat_map(placement => cells_of(job, placement)))
  var fits = List<(Int, Placement)>()
  for pose in job.allowed_poses(piece) {
    cells = cells_of(job, Placement { piece, pose, x: 0, y: 0 })
    for y in 0..=job.width() - job.masks[piece].across(pose) {
      var x = 0
      while cells.any(cell => taken.has((cell.0 + x, cell.1 + y))) { x += 1 }
      if x + job.masks[piece].along(pose) > room { continue }
      fits.push((x + cells.sum(cell => cell.0) / cells.size, Placement { piece, pose, x, y }))
    }
  }

  fits.min_by(fit => fit.0).map(fit => fit.1)
}

fn plainly_laid(job: Job, steps: [Step]) -> List<Layout> {
  var lays = List<List<Placement>>(), rooms = List<Int>()
  for step in steps {
    if step.closes_lays { rooms = lays.map(lay => Layout.of(job, lay).length) }
    for at in 0..=lays.size {
      lays.grow_to(at + 1, [])
      rooms.grow_to(at + 1, job.room())
      placement = plain_fit(job, lays[at], rooms[at], step.piece) else continue
      lays[at].push(placement)
      break
    }
  }

  lays.map(lay => Layout.of(job, lay))
}

test "sliding finds the same places as trying every cell" (
  sample: Sample,
  table: SmallTable,
  seed: u64,
) {
  for job in [Job(sample.order()), Job(sample.order_on(table))] {
    var pieces = rounds.one_by_one(rounds.singly(job).pieces), rng = random.new(seed)
    rng.shuffle(edit pieces)
    has_table = job.order.table is not none
    steps = pieces.map(piece => Step { piece, closes_lays: has_table and rng.below(5) == 0 })
    expect laid_by(job, steps).layouts == plainly_laid(job, steps)
  }
}
