// Everything that's printed comes from a Plan, and no Plan can be made without its claims.
import ./boxes
import ./cost { Cost }
import ./job { Job }
import ./layout
import ./lays { Fault, Lay, are_sound, cloth_in }
import ./nesting { Effort }
import ./order { Order }
import ./rounds

pub type Plan {
  pub readonly job: Job,
  pub readonly boxed: List<Lay>,
  pub readonly nested: List<Lay>,
}
  claim are_sound(@job, @boxed)
  claim are_sound(@job, @nested)
  claim cloth_in(@job, @nested) <= cloth_in(@job, @boxed)

pub data BadOldLayout { fault: Fault }

pub BadOldLayout is Shown {
  fn text(self) -> Text { "the old module's layout {@fault.description()}" }
}

pub fn Plan.new(order: Order, effort: Effort = Effort {}) -> Plan {
  claim if succeeds { result.job.order == order }

  job = Job(order)
  all_rounds = rounds.of(job)
  packed = all_rounds.map(round => boxes.lays_for(job, round)) catch layout.Fault(fault) {
    fail BadOldLayout { fault: :in_layout(fault) }
  }

  boxed = in_cutting_order(job, packed)
  if lays.find_fault(job, boxed) is some(fault) { fail BadOldLayout { fault } }

  nested = in_cutting_order(job, best_of_each(job, nesting.nest(job, all_rounds, effort), packed))
  if lays.find_fault(job, nested) is some(fault) {
    panic("the nested layout {fault.description()}")
  }

  Plan { job, boxed, nested }
}

// Sliding is greedy, so now and then a round's old lays are better. Then those are the ones to cut.
fn best_of_each(job: Job, found: [List<Lay>], packed: [List<Lay>]) -> List<List<Lay>> {
  claim cloth_in_all(job, result) <= cloth_in_all(job, packed)

  var best = copy packed
  for i, round in found {
    if Cost.of_lays(job, round) <= Cost.of_lays(job, best[i]) { best[i] = round }
  }

  best
}

spec fn cloth_in_all(job: Job, by_round: [List<Lay>]) -> Int {
  by_round.sum(round => cloth_in(job, round))
}

fn in_cutting_order(job: Job, by_round: [List<Lay>]) -> List<Lay> {
  claim cloth_in(job, result) == cloth_in_all(job, by_round)

  var all = List<Lay>()
  for round in by_round { all.extend(round) }
  all.sort_by(lay => (-lay.plies, -lay.length_mm(job)))
  all
}

pub fn Plan.boxed_mm(self) -> Int {
  claim result == cloth_in(@job, @boxed)

  lays.cloth_mm(@job, @boxed)
}

pub fn Plan.nested_mm(self) -> Int {
  claim result == cloth_in(@job, @nested)
  claim result <= @boxed_mm()

  lays.cloth_mm(@job, @nested)
}
