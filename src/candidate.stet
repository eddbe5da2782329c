// One way to cut a whole round. A round has many, so only the one that's chosen has its layouts
// copied out and joined.
import ./cost { Cost }
import ./job { Job }
import ./joining
import ./layout { Layout }

// A layout that's cut so many times.
pub data Part { layout: Layout, times: Size }

pub fn parts_of(layouts: [Layout], times: Size = 1) -> List<Part> {
  layouts.map(layout => Part { layout, times })
}

// The cost is that of the parts once they're joined.
pub type Candidate { parts: List<Part>, pub readonly cost: Cost }

pub fn Candidate.new(job: Job, take parts: List<Part>) -> Candidate {
  var lengths = List<Int>()
  for part in parts { lengths.grow_by(part.times, part.layout.length) }
  Candidate { parts, cost: Cost.of_one_ply(job, joining.joined_lengths(job, lengths)) }
}

pub fn Candidate.joined(self, job: Job) -> List<Layout> {
  var layouts = List<Layout>()
  for part in @parts { layouts.grow_by(part.times, part.layout) }
  joining.joined(job, layouts)
}
