// Everything that's printed comes from a Plan, and no Plan can be made without its claims.
import ./boxes
import ./job { Job }
import ./layout { Fault }
import ./lays { Lay, are_sound, cloth_in }
import ./order { Order }
import ./search { Effort }

pub type Plan {
  pub readonly job: Job,
  pub readonly boxed: List<Lay>,
  pub readonly nested: List<Lay>,
}
  claim are_sound(@job, @boxed)
  claim are_sound(@job, @nested)
  claim cloth_in(@job, @nested) <= cloth_in(@job, @boxed)

pub data BadOldLayout { fault: Fault }

pub BadOldLayout is Shown {
  fn text(self) -> Text { "the old module's layout {@fault.description}" }
}

pub fn Plan.new(order: Order, effort: Effort = Effort {}) -> Plan {
  claim if succeeds { result.job.order == order }

  job = Job(order)
  packed = boxes.pack(job) catch Fault(fault) { fail BadOldLayout { fault } }
  boxed: List<Lay> = [Lay { plies: 1, layout: packed }]
  if lays.find_fault(job, boxed) is some(fault) { fail BadOldLayout { fault } }

  found: List<Lay> = [Lay { plies: 1, layout: search.nest(job, effort) }]
  if lays.find_fault(job, found) is some(fault) { panic("the nested layout {fault.description}") }

  // Sliding is greedy, so now and then the old layout is shorter. Then that's the one to cut.
  nested = if lays.cloth_mm(job, found) <= lays.cloth_mm(job, boxed) { found } else { boxed }
  Plan { job, boxed, nested }
}

pub fn Plan.boxed_mm(self) -> Int {
  claim result == cloth_in(@job, @boxed)

  lays.cloth_mm(@job, @boxed)
}

pub fn Plan.nested_mm(self) -> Int {
  claim result == cloth_in(@job, @nested)
  claim result <= @boxed_mm()

  lays.cloth_mm(@job, @nested)
}
