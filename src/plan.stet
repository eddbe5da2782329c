// Everything that's printed comes from a Plan, and no Plan can be made without its claims.
import ./boxes
import ./job { Job }
import ./layout { Fault, Layout, is_sound }
import ./order { Order }

pub type Plan { pub readonly job: Job, pub readonly boxed: Layout }
  claim is_sound(@job, @boxed)

pub data BadOldLayout { fault: Fault }

pub BadOldLayout is Shown {
  fn text(self) -> Text { "the old module's layout {@fault.description}" }
}

pub fn Plan.new(order: Order) -> Plan {
  claim if succeeds { result.job.order == order }

  job = Job(order)
  boxed = boxes.pack(job) catch Fault(fault) { fail BadOldLayout { fault } }
  if boxed.find_fault(job) is some(fault) { fail BadOldLayout { fault } }

  Plan { job, boxed }
}
