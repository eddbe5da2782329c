// The old method's layout, which is the one to beat.
import ./job { Job }
import ./joining
import ./layout { Layout, Placement }
import ./lays { Lay }
import ./legacy { Bounds, Legacy }
import ./mask { Side }
import ./pose { Pose }
import ./rounds { Round }

// Mirroring and half turns make no difference to a box, so it only needs one pose for each way.
fn first_pose(job: Job, piece: Size, is_sideways: Bool) -> Pose? {
  job.allowed_poses(piece).first_where(pose => pose.turn.is_sideways == is_sideways)
}

// The old module knows nothing of tables, so its one layout is divided into lays afterwards.
pub fn lays_for(job: Job, round: Round) -> List<Lay> {
  packed = pack(job, rounds.one_by_one(round.pieces))

  // Moving the columns would hide an overlap or a bare stretch between them.
  if packed.find_fault(job) is some(fault) { fail fault }
  if job.order.table is none { return [Lay { plies: round.plies, layout: packed }] }
  joining.joined(job, columns(job, packed)).map(layout => Lay { plies: round.plies, layout })
}

fn columns(job: Job, packed: Layout) -> List<Layout> {
  packed.placements
    .chunks_by(placement => placement.x)
    .map(boxes => Layout.of(job, boxes.map(placement => Placement { ..placement, x: 0 })))
}

fn pack(job: Job, pieces: [Size]) -> Layout {
  boxes = pieces.map(piece => Bounds {
    length: job.masks[piece].length,
    width: job.masks[piece].width,
    may_lie_as_drawn: first_pose(job, piece, false) is not none,
    may_lie_turned: first_pose(job, piece, true) is not none,
  })

  width = Side(job.width())
  spots = legacy.contained(() => Legacy.pack_boxes(boxes, width))
  var placements = List<Placement>()
  for i, spot in spots {
    pose = first_pose(job, pieces[i], spot.is_turned) else fail layout.Fault.wrong_pose
    placements.push(Placement { piece: pieces[i], pose, x: spot.x, y: spot.y })
  }

  Layout.of(job, placements)
}
