// What makes one way of cutting a round better than another.
import ./job { Job }
import ./lays { Lay, cloth_in }

// Costs compare field by field, so the least cloth is best, and then the fewest lays.
pub data Cost { cloth_mm: Int, lay_count: Int }

pub Cost is Ordered

pub fn Cost.of_lays(job: Job, round: [Lay]) -> Cost {
  claim result.cloth_mm == cloth_in(job, round)

  Cost { cloth_mm: lays.cloth_mm(job, round), lay_count: round.size }
}

// The cost of one ply of lays that have so many cells between their ends. A round's lays all have
// the same plies, so that's enough to compare the ways to cut it.
pub fn Cost.of_one_ply(job: Job, lengths: [Int]) -> Cost {
  Cost { cloth_mm: lengths.sum(cells => job.lay_mm(cells)), lay_count: lengths.size }
}
