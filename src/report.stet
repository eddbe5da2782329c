// The plan as text: the cloth that each method needs, and where each piece lies.
import unicode
import ./geometry
import ./job { Job }
import ./layout { Placement }
import ./lays { Lay }
import ./outline
import ./plan { Plan }

pub fn text(plan: Plan) -> Text {
  var report = lengths(plan)
  for index, lay in plan.nested {
    report.add("\n")
    if plan.job.order.table is not none { report.add("{heading(plan.job, index + 1, lay)}\n") }
    report.add(cutting_list(plan, lay))
  }

  report
}

// Plies are chosen without weighing cloth, so a lay may have too few outlines to fill its width.
pub fn warnings(plan: Plan) -> List<Text> {
  order = plan.job.order
  twice_areas = order.pieces.map(piece => geometry.twice_area(piece.corners()))
  var lines = List<Text>()
  for index, lay in plan.nested {
    twice_used = lay.layout.placements.sum(placement => twice_areas[placement.piece])
    between_ends = lay.layout.length * order.cell_mm * order.cloth.width_mm
    if lay.plies > 1 and is_under_half(twice_used, between_ends) {
      lines.push("lay {index + 1} uses under half of its cloth, so a lower max_plies may save some")
    }
  }

  lines
}

// An outline's area may end in a half, so it's kept doubled. Being under half of the cloth's area
// is the same as its double being under all of it, and that needs no rounding.
fn is_under_half(twice_used: Int, cloth_area: Int) -> Bool { twice_used < cloth_area }

pub fn heading(job: Job, number: Int, lay: Lay) -> Text {
  spread = if lay.spread(job) == :zigzag { ", zigzag" } else { "" }
  "Lay {number}: {lay.length_mm(job)} mm, {lay.plies.with_noun("ply", "plies")}{spread}"
}

fn cutting_list(plan: Plan, lay: Lay) -> Text {
  var rows: List<List<Text>> = [["#", "Piece", "Along (mm)", "Across (mm)", "Turn", "Mirrored"]]
  for index, placement in lay.layout.placements { rows.push(row(plan, index + 1, placement)) }
  unicode.format_table(rows, [:right, :left, :right, :right, :right])
}

fn lengths(plan: Plan) -> Text {
  saved = plan.boxed_mm() - plan.nested_mm()
  per_mille = 1000 * saved / plan.boxed_mm()  // Rounding down never overstates the saving.
  rows: List<List<Text>> = [
    ["Bounding boxes", "{plan.boxed_mm()} mm"],
    ["Nested", "{plan.nested_mm()} mm"],
    ["Saved", "{saved} mm", "({per_mille / 10}.{per_mille % 10}%)"],
  ]

  unicode.format_table(rows, [:left, :right])
}

fn row(plan: Plan, number: Int, placement: Placement) -> List<Text> {
  corners = outline.on_cloth(plan.job, placement)
  [
    "{number}",
    plan.job.order.pieces[placement.piece].name,
    span(corners.map(corner => corner.x)),
    span(corners.map(corner => corner.y)),
    "{placement.pose.turn.degrees}",
    if placement.pose.is_mirrored { "yes" } else { "no" },
  ]
}

fn span(values: [Int]) -> Text {
  (some(low), some(high)) = (values.min(), values.max()) else panic("an outline has corners")
  "{low}-{high}"
}
