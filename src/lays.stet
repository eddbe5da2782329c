// The lays that an order is cut from, the rules for them, and the check of those rules.
import ./job { Job }
import ./layout { Layout, is_in_order, is_sound }
import ./order { Plies, Spread }

// A stack of equal lengths of cloth, and the layout that's cut through them all.
pub data Lay { plies: Plies, layout: Layout }

// The length of one ply, with its ends.
pub fn Lay.length_mm(self, job: Job) -> Int {
  claim result == ply_mm(job, @layout)
  claim if is_sound(job, @layout) { is_just_enough(job, @layout, result - 2 * job.end_mm()) }

  job.lay_mm(@layout.length)
}

// A length that's too short would cut a piece off, and one that's too long would misstate the
// saving.
spec fn is_just_enough(job: Job, layout: Layout, length_mm: Int) -> Bool {
  require is_sound(job, layout)

  (every placement in layout.placements { placement.end(job) * job.order.cell_mm <= length_mm })
    and (any placement in layout.placements { placement.end(job) * job.order.cell_mm == length_mm })
}

// The layout is made for the top ply alone, so it can only be spread zigzag if its pieces may also
// lie as they would on the face-down plies.
pub fn Lay.spread(self, job: Job) -> Spread {
  claim if is_sound(job, @layout) { (result == :zigzag) == should_zigzag(job, self) }

  if not job.asks_for_zigzag() or @plies == 1 { return :face_up }
  may_fold = @layout.placements.all(placement => {
    piece = job.order.pieces[placement.piece]
    placement.pose.folded().suits(piece.hand, piece.grain, job.order.cloth.direction)
  })

  if may_fold { :zigzag } else { :face_up }
}

// The rule in the order's own terms. No pose comes into it, so turning a piece wouldn't change it.
spec fn should_zigzag(job: Job, lay: Lay) -> Bool {
  require is_sound(job, lay.layout)

  table = job.order.table else return false
  table.spread == :zigzag
    and lay.plies > 1
    and (every placement in lay.layout.placements {
      piece = job.order.pieces[placement.piece]
      piece.hand == :either and (job.order.cloth.direction == :two_way or piece.grain == :free)
    })
}

pub fn cloth_mm(job: Job, lays: [Lay]) -> Int {
  claim result == cloth_in(job, lays)

  lays.sum(lay => lay.plies * lay.length_mm(job))
}

pub spec fn cloth_in(job: Job, lays: [Lay]) -> Int {
  lays.sum(lay => lay.plies * ply_mm(job, lay.layout))
}

pub spec fn ply_mm(job: Job, layout: Layout) -> Int {
  layout.length * job.order.cell_mm
    + if job.order.table is some(table) { 2 * table.end_mm } else { 0 }
}

// The rules.

pub spec fn are_sound(job: Job, lays: [Lay]) -> Bool {
  has_ordered_quantities(job, lays)
    and fit_the_table(job, lays)
    and (every lay in lays {
      is_sound(job, lay.layout) and is_in_order(lay.layout.placements)
    })
    and cannot_be_joined(job, lays)
}

// Without a table, everything is cut from one length of cloth.
spec fn fit_the_table(job: Job, lays: [Lay]) -> Bool {
  table = job.order.table else return lays.size == 1 and lays[0].plies == 1
  every lay in lays {
    ply_mm(job, lay.layout) <= table.length_mm and lay.plies <= table.max_plies
  }
}

spec fn has_ordered_quantities(job: Job, lays: [Lay]) -> Bool {
  every index, piece in job.order.pieces {
    lays.sum(lay => lay.plies * lay.layout.placements.count(placement => placement.piece == index))
      == piece.quantity
  }
}

// Two lays that could be spread as one would waste two ends on every ply, and the cutter's time.
spec fn cannot_be_joined(job: Job, lays: [Lay]) -> Bool {
  table = job.order.table else return true
  every j in 0..lays.size {
    every i in 0..j {
      together = ply_mm(job, lays[i].layout) + ply_mm(job, lays[j].layout) - 2 * table.end_mm
      lays[i].plies != lays[j].plies or together > table.length_mm
    }
  }
}

// The check.

pub type Fault = wrong_quantity | off_table | joinable | in_layout(layout.Fault)

pub fn Fault.description(self) -> Str {
  match self {
    :wrong_quantity => "has a piece in the wrong quantity"
    :off_table => "doesn't fit the table"
    :joinable => "has two lays that would fit the table together"
    :in_layout(fault) => fault.description
  }
}

pub fn find_fault(job: Job, lays: [Lay]) -> Fault? {
  claim (result is none) == are_sound(job, lays)

  if any_wrong_quantity(job, lays) { return :wrong_quantity }
  if any_off_table(job, lays) { return :off_table }
  for lay in lays {
    if lay.layout.find_fault(job) is some(fault) { return :in_layout(fault) }
  }

  if any_joinable(job, lays) { return :joinable }
  none
}

fn any_wrong_quantity(job: Job, lays: [Lay]) -> Bool {
  claim result == not has_ordered_quantities(job, lays)

  for index, piece in job.order.pieces {
    cut = lays.sum(
      lay => lay.plies * lay.layout.placements.count(placement => placement.piece == index)
    )
    if cut != piece.quantity { return true }
  }

  false
}

fn any_off_table(job: Job, lays: [Lay]) -> Bool {
  claim result == not fit_the_table(job, lays)

  table = job.order.table else return lays.size != 1 or lays[0].plies != 1
  lays.any(lay => lay.length_mm(job) > table.length_mm or lay.plies > table.max_plies)
}

fn any_joinable(job: Job, lays: [Lay]) -> Bool {
  claim result == not cannot_be_joined(job, lays)

  table = job.order.table else return false
  var shortest = Map<Plies, Size>()  // which lay so far is the shortest, for each number of plies
  for at, lay in lays {
    invariant every plies, i in shortest { i < at and lays[i].plies == plies }
    invariant every i in 0..at {
      shortest.get(lays[i].plies) is some(k) and lays[k].layout.length <= lays[i].layout.length
    }

    if shortest.get(lay.plies) is some(i) {
      if job.lay_mm(lays[i].layout.length + lay.layout.length) <= table.length_mm { return true }
      if lays[i].layout.length <= lay.layout.length { continue }
    }

    shortest[lay.plies] = at
  }

  false
}
