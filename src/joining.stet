// Puts layouts end to end in lays that fit the table. They go longest first, each in the first lay
// with room, so no two of those lays would fit the table together. Without a table, there's one.
import ./job { Job }
import ./layout { Layout, Placement }

pub fn joined(job: Job, take parts: List<Layout>) -> List<Layout> {
  parts.sort_by(part => -part.length)
  var layouts = List<Layout>()
  for i, lay in lay_for_each(job, parts.map(part => part.length)) {
    layouts.grow_to(lay + 1, Layout { placements: [], length: 0 })
    edit chosen = layouts[lay]
    for placement in parts[i].placements {
      chosen.placements.push(Placement { ..placement, x: chosen.length + placement.x })
    }

    chosen.length += parts[i].length
  }

  layouts
}

// The lengths of the lays that `joined` makes of layouts with these lengths.
pub fn joined_lengths(job: Job, take lengths: List<Int>) -> List<Int> {
  lengths.sort_by(length => -length)
  var used = List<Int>()
  for i, lay in lay_for_each(job, lengths) {
    used.grow_to(lay + 1, 0)
    used[lay] += lengths[i]
  }

  used
}

fn lay_for_each(job: Job, lengths: [Int]) -> List<Size> {
  var chosen = List<Size>(), used = List<Int>()
  for alike in lengths.chunks_by(length => length) {
    var lay = 0  // A lay that's too full for one of these is too full for the next.
    for length in alike {
      while lay < used.size and used[lay] + length > job.room() { lay += 1 }
      used.grow_to(lay + 1, 0)
      used[lay] += length
      chosen.push(lay)
    }
  }

  chosen
}
