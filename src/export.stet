// The plan as JSON, for a cutting machine or another program. All lengths are in millimetres.
import json { Json }
import ./outline
import ./plan { Plan }

data Cut { piece: Text, turn_degrees: Int, is_mirrored: Bool, outline: List<(Int, Int)> }

data CuttingLayout {
  cloth_width_mm: Int,
  bounding_box_length_mm: Int,
  nested_length_mm: Int,
  cuts: List<Cut>,
}

CuttingLayout is Json

pub fn text(plan: Plan) -> Text {
  cuts = plan.nested[0].layout.placements.map(placement => Cut {
    piece: plan.job.order.pieces[placement.piece].name,
    turn_degrees: placement.pose.turn.degrees,
    is_mirrored: placement.pose.is_mirrored,
    outline: outline.on_cloth(plan.job, placement).map(corner => (corner.x, corner.y)),
  })

  layout = CuttingLayout {
    cloth_width_mm: plan.job.order.cloth.width_mm,
    bounding_box_length_mm: plan.boxed_mm(),
    nested_length_mm: plan.nested_mm(),
    cuts,
  }

  json.encode(layout) + "\n"
}
