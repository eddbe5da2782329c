// The plan as JSON, for a cutting machine or another program. All lengths are in millimetres.
import json { Json }
import ./job { Job }
import ./lays { Lay }
import ./order { Spread }
import ./outline
import ./plan { Plan }

data Cut { piece: Text, turn_degrees: Int, is_mirrored: Bool, outline: List<(Int, Int)> }

// It has a `spread` only if the order asks for zigzag.
data CuttingLay { length_mm: Int, plies: Int, spread: Spread? = none, cuts: List<Cut> }

// It has `lays` if the order has a table, and otherwise `cuts`.
data CuttingPlan {
  cloth_width_mm: Int,
  bounding_box_length_mm: Int,
  nested_length_mm: Int,
  cuts: List<Cut>? = none,
  lays: List<CuttingLay>? = none,
}

CuttingPlan is Json

pub fn text(plan: Plan) -> Text {
  var exported = CuttingPlan {
    cloth_width_mm: plan.job.order.cloth.width_mm,
    bounding_box_length_mm: plan.boxed_mm(),
    nested_length_mm: plan.nested_mm(),
  }

  if plan.job.order.table is none {
    exported.cuts = cuts_in(plan.job, plan.nested[0])
  } else {
    exported.lays = plan.nested.map(lay => CuttingLay {
      length_mm: lay.length_mm(plan.job),
      plies: lay.plies,
      spread: if plan.job.asks_for_zigzag() { lay.spread(plan.job) } else { none },
      cuts: cuts_in(plan.job, lay),
    })
  }

  json.encode(exported) + "\n"
}

fn cuts_in(job: Job, lay: Lay) -> List<Cut> {
  lay.layout.placements.map(placement => Cut {
    piece: job.order.pieces[placement.piece].name,
    turn_degrees: placement.pose.turn.degrees,
    is_mirrored: placement.pose.is_mirrored,
    outline: outline.on_cloth(job, placement).map(corner => (corner.x, corner.y)),
  })
}
