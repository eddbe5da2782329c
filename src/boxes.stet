// The old method's layout, which is the one to beat.
import ./job { Job }
import ./layout { Layout, Placement }
import ./legacy { Bounds, Legacy }
import ./mask { Side }
import ./pose { Pose }

// Mirroring and half turns make no difference to a box, so it only needs one pose for each way.
fn first_pose(job: Job, piece: Size, is_sideways: Bool) -> Pose? {
  job.allowed_poses(piece).first_where(pose => pose.turn.is_sideways == is_sideways)
}

pub fn pack(job: Job) -> Layout {
  copies = job.copies()
  boxes = copies.map(piece => Bounds {
    length: job.masks[piece].length,
    width: job.masks[piece].width,
    may_lie_as_drawn: first_pose(job, piece, false) is not none,
    may_lie_turned: first_pose(job, piece, true) is not none,
  })

  width = Side(job.width())
  spots = legacy.contained(() => Legacy.pack_boxes(boxes, width))
  var placements = List<Placement>()
  for i, spot in spots {
    pose = first_pose(job, copies[i], spot.is_turned) else fail layout.Fault.wrong_pose
    placements.push(Placement { piece: copies[i], pose, x: spot.x, y: spot.y })
  }

  Layout.of(job, placements)
}
