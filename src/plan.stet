// Everything that's printed comes from a Plan, and no Plan can be made without its claims.
import ./boxes
import ./job { Job }
import ./layout { Fault, Layout, is_in_order, is_sound }
import ./order { Order }
import ./search { Effort }

pub type Plan { pub readonly job: Job, pub readonly boxed: Layout, pub readonly nested: Layout }
  claim is_sound(@job, @boxed)
  claim is_sound(@job, @nested)
  claim is_in_order(@boxed.placements) and is_in_order(@nested.placements)
  claim @nested.length <= @boxed.length

pub data BadOldLayout { fault: Fault }

pub BadOldLayout is Shown {
  fn text(self) -> Text { "the old module's layout {@fault.description}" }
}

pub fn Plan.new(order: Order, effort: Effort = Effort {}) -> Plan {
  claim if succeeds { result.job.order == order }

  job = Job(order)
  boxed = boxes.pack(job) catch Fault(fault) { fail BadOldLayout { fault } }
  if boxed.find_fault(job) is some(fault) { fail BadOldLayout { fault } }

  found = search.nest(job, effort)
  if found.find_fault(job) is some(fault) { panic("the nested layout {fault.description}") }

  // Sliding is greedy, so now and then the old layout is shorter. Then that's the one to cut.
  nested = if found.length <= boxed.length { found } else { boxed }
  Plan { job, boxed, nested }
}

// A length that's too short would cut a piece off, and one that's too long would misstate the
// saving.
spec fn is_just_enough(job: Job, layout: Layout, length_mm: Int) -> Bool {
  require is_sound(job, layout)

  (every placement in layout.placements { placement.end(job) * job.order.cell_mm <= length_mm })
    and (any placement in layout.placements { placement.end(job) * job.order.cell_mm == length_mm })
}

pub fn Plan.boxed_mm(self) -> Int {
  claim is_just_enough(@job, @boxed, result)

  @boxed.length * @job.order.cell_mm
}

pub fn Plan.nested_mm(self) -> Int {
  claim is_just_enough(@job, @nested, result)
  claim result <= @boxed_mm()

  @nested.length * @job.order.cell_mm
}
