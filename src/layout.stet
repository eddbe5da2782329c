// Where the pieces lie on one length of cloth, the rules for that, and the check of those rules.
import ./job { Job }
import ./mask { Mask }
import ./pose { Pose }

// One copy of the job's piece at this index, with the lowest corner of its mask's box at cell (x,
// y).
pub data Placement { piece: Size, pose: Pose, x: Size, y: Size }

// The placements are in order along the roll. The length is in cells.
pub data Layout { placements: List<Placement>, length: Int }

pub fn Layout.of(job: Job, take placements: List<Placement>) -> Layout {
  length = placements.map(placement => placement.end(job)).max() else 0
  var layout = Layout { placements, length }
  layout.sort()
  layout
}

pub fn Layout.sort(edit self) { @placements.sort_by(placement => (placement.x, placement.y)) }

// The first x that's past the piece.
pub fn Placement.end(self, job: Job) -> Int { @x + job.masks[@piece].along(@pose) }

// The first y that's above the piece.
fn Placement.top(self, job: Job) -> Int { @y + job.masks[@piece].across(@pose) }

pub fn Placement.covers(self, job: Job, x: Int, y: Int) -> Bool {
  x >= @x and y >= @y and job.masks[@piece].takes_posed(@pose, x - @x, y - @y)
}

// The rules.

pub spec fn is_sound(job: Job, layout: Layout) -> Bool {
  are_known(job, layout.placements)
    and has_allowed_poses(job, layout.placements)
    and is_on_cloth(job, layout)
    and ends_at_a_piece(job, layout)
    and has_no_bare_stretch(job, layout.placements)
    and has_no_overlap(job, layout.placements)
}

spec fn are_known(job: Job, placements: [Placement]) -> Bool {
  every placement in placements { placement.piece < job.masks.size }
}

spec fn has_allowed_poses(job: Job, placements: [Placement]) -> Bool {
  require are_known(job, placements)

  every placement in placements {
    piece = job.order.pieces[placement.piece]
    placement.pose.suits(piece.hand, piece.grain, job.order.cloth.direction)
  }
}

spec fn is_on_cloth(job: Job, layout: Layout) -> Bool {
  require are_known(job, layout.placements)

  every placement in layout.placements {
    placement.end(job) <= layout.length and placement.top(job) <= job.width()
  }
}

// These two make the length exact, so that neither method's can be padded.
spec fn ends_at_a_piece(job: Job, layout: Layout) -> Bool {
  require are_known(job, layout.placements)

  any placement in layout.placements { placement.end(job) == layout.length }
}

spec fn has_no_bare_stretch(job: Job, placements: [Placement]) -> Bool {
  require are_known(job, placements)

  every placement in placements {
    placement.x == 0 or any earlier in placements { earlier.x < placement.x <= earlier.end(job) }
  }
}

spec fn has_no_overlap(job: Job, placements: [Placement]) -> Bool {
  require are_known(job, placements)

  every i in 0..placements.size {
    every j in i + 1..placements.size { are_apart(job, placements[i], placements[j]) }
  }
}

spec fn are_apart(job: Job, a: Placement, b: Placement) -> Bool {
  require a.piece < job.masks.size, b.piece < job.masks.size

  every x in a.x..a.end(job) {
    every y in a.y..a.top(job) { not (a.covers(job, x, y) and b.covers(job, x, y)) }
  }
}

pub spec fn is_in_order(placements: [Placement]) -> Bool {
  every i in 0..placements.size {
    every j in i + 1..placements.size { placements[i].x <= placements[j].x }
  }
}

// The harm that those rules are there to prevent, for any cell at all, and in millimetres of cloth.
pub proof fn a_cell_is_cut_once_and_from_real_cloth(
  job: Job,
  layout: Layout,
  i: Size,
  j: Size,
  x: Int,
  y: Int,
) {
  require is_sound(job, layout), i < layout.placements.size, j < layout.placements.size
  require layout.placements[i].covers(job, x, y)
  claim if layout.placements[j].covers(job, x, y) { i == j }
  claim 0 <= x < layout.length
  claim 0 <= y and (y + 1) * job.order.cell_mm <= job.order.cloth.width_mm
}

// The check.

pub table Fault | description: Str {
  unknown_piece | "has a piece that wasn't ordered"
  wrong_pose    | "mirrors or turns a piece in a way that isn't allowed"
  off_cloth     | "has a piece that's off the cloth"
  wrong_length  | "doesn't end where its last piece does"
  out_of_order  | "doesn't list its pieces in order along the roll"
  bare_stretch  | "leaves a stretch of the roll bare"
  overlap       | "has two pieces that overlap"
}

pub fn Layout.find_fault(self, job: Job) -> Fault? {
  claim (result is none) == (is_sound(job, self) and is_in_order(@placements))

  if @placements.any(placement => placement.piece >= job.masks.size) { return :unknown_piece }
  if any_wrong_pose(job, @placements) { return :wrong_pose }
  if any_off_cloth(job, self) { return :off_cloth }
  if any_spare_length(job, self) { return :wrong_length }
  if any_out_of_order(@placements) { return :out_of_order }
  if any_bare_stretch(job, @placements) { return :bare_stretch }
  if any_overlap(job, @placements) { return :overlap }
  none
}

fn any_wrong_pose(job: Job, placements: [Placement]) -> Bool {
  proved require are_known(job, placements)
  claim result == not has_allowed_poses(job, placements)

  for placement in placements {
    piece = job.order.pieces[placement.piece]
    if not placement.pose.suits(piece.hand, piece.grain, job.order.cloth.direction) { return true }
  }

  false
}

fn any_off_cloth(job: Job, layout: Layout) -> Bool {
  proved require are_known(job, layout.placements)
  claim result == not is_on_cloth(job, layout)

  for placement in layout.placements {
    if placement.end(job) > layout.length or placement.top(job) > job.width() { return true }
  }

  false
}

fn any_spare_length(job: Job, layout: Layout) -> Bool {
  proved require are_known(job, layout.placements)
  claim result == not ends_at_a_piece(job, layout)

  layout.placements.all(placement => placement.end(job) != layout.length)
}

fn any_out_of_order(placements: [Placement]) -> Bool {
  claim result == not is_in_order(placements)

  for i in 1..placements.size {
    if placements[i - 1].x > placements[i].x { return true }
  }

  false
}

fn any_bare_stretch(job: Job, placements: [Placement]) -> Bool {
  proved require are_known(job, placements), is_in_order(placements)
  claim result == not has_no_bare_stretch(job, placements)

  var reached = 0
  for at, placement in placements {
    invariant reached >= 0 and every i in 0..at { placements[i].end(job) <= reached }
    invariant reached == 0 or any i in 0..at { placements[i].end(job) == reached }

    if placement.x > reached { return true }
    reached = max(reached, placement.end(job))
  }

  false
}

fn any_overlap(job: Job, placements: [Placement]) -> Bool {
  proved require are_known(job, placements), is_in_order(placements)
  claim result == not has_no_overlap(job, placements)

  for i, first in placements {
    for j in i + 1..placements.size {
      if placements[j].x >= first.end(job) { break }  // The rest start further along still.
      if overlap(job, first, placements[j]) { return true }
    }
  }

  false
}

fn overlap(job: Job, a: Placement, b: Placement) -> Bool {
  require a.piece < job.masks.size, b.piece < job.masks.size
  claim result == not are_apart(job, a, b)

  for x in max(a.x, b.x)..min(a.end(job), b.end(job)) {
    for y in max(a.y, b.y)..min(a.top(job), b.top(job)) {
      if a.covers(job, x, y) and b.covers(job, x, y) { return true }
    }
  }

  false
}
