// The old method's layout, which is the one to beat.
import ./job { Job }
import ./layout { Layout, Placement }
import ./lays { Lay }
import ./legacy { Bounds, Legacy }
import ./mask { Side }
import ./pose { Pose }
import ./rounds { Round }

// Mirroring and half turns make no difference to a box, so it only needs one pose for each way.
fn first_pose(job: Job, piece: Size, is_sideways: Bool) -> Pose? {
  job.allowed_poses(piece).first_where(pose => pose.turn.is_sideways == is_sideways)
}

// The old module knows nothing of tables, so its one layout is divided into lays afterwards.
pub fn lays_for(job: Job, round: Round) -> List<Lay> {
  packed = pack(job, round.outlines)

  // Moving the columns would hide an overlap or a bare stretch between them.
  if packed.find_fault(job) is some(fault) { fail fault }
  layouts = if job.order.table is none { [packed] } else { divided(job, packed) }
  layouts.map(layout => Lay { plies: round.plies, layout })
}

// Puts the columns, longest first, each in the first lay with room.
fn divided(job: Job, packed: Layout) -> List<Layout> {
  columns = packed.placements
    .chunks_by(placement => placement.x)
    .map(boxes => { Layout.of(job, moved_to(0, boxes)) })

  var layouts = List<Layout>()
  for alike in columns.sorted_by(column => -column.length).chunks_by(column => column.length) {
    var at = 0  // A lay that's too full for one of these is too full for the next.
    for column in alike {
      while at < layouts.size and layouts[at].length + column.length > job.room() { at += 1 }
      if at == layouts.size { layouts.push(Layout { placements: [], length: 0 }) }

      edit chosen = layouts[at]
      chosen.placements.append(moved_to(chosen.length, column.placements))
      chosen.length += column.length
    }
  }

  layouts
}

fn moved_to(x: Size, column: [Placement]) -> List<Placement> {
  column.map(placement => Placement { ..placement, x })
}

fn pack(job: Job, copies: [Size]) -> Layout {
  boxes = copies.map(piece => Bounds {
    length: job.masks[piece].length,
    width: job.masks[piece].width,
    may_lie_as_drawn: first_pose(job, piece, false) is not none,
    may_lie_turned: first_pose(job, piece, true) is not none,
  })

  width = Side(job.width())
  spots = legacy.contained(() => Legacy.pack_boxes(boxes, width))
  var placements = List<Placement>()
  for i, spot in spots {
    pose = first_pose(job, copies[i], spot.is_turned) else fail layout.Fault.wrong_pose
    placements.push(Placement { piece: copies[i], pose, x: spot.x, y: spot.y })
  }

  Layout.of(job, placements)
}
