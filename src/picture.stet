// The plan as an SVG picture, with the nested layout above the old one. A unit is a millimetre.
import markup
import ./geometry { Point }
import ./job { Job }
import ./layout { Layout, Placement }
import ./outline
import ./plan { Plan }

pub fn text(plan: Plan) -> Text {
  width = plan.job.order.cloth.width_mm
  gap = width.ceil_div(12)  // Lettering and spacing go by the cloth's width, to suit any scale.
  nested = roll(plan.job, plan.nested, "Nested", gap, gap)
  boxed = roll(plan.job, plan.boxed, "Bounding boxes", width + 2 * gap, gap)
  view = "{-gap} 0 {max(plan.boxed_mm(), width) + 2 * gap} {2 * width + 3 * gap}"
  picture: Html = """
    <svg xmlns="http://www.w3.org/2000/svg" viewBox="{view}" font-family="sans-serif">
    {nested}{boxed}</svg>

    """

  picture.xml()
}

fn roll(job: Job, layout: Layout, title: Str, top: Int, gap: Int) -> Html {
  length = layout.length * job.order.cell_mm
  var pieces = List<Html>()
  for index, placement in layout.placements { pieces.push(piece(job, placement, index + 1, gap)) }

  """
    <g transform="translate(0 {top})">
    <text x="0" y="{-gap / 5}" font-size="{gap.ceil_div(2)}">{title}: {length} mm</text>
    <rect width="{length}" height="{job.order.cloth.width_mm}" fill="#ece7dc"/>
    {pieces}</g>

    """
}

const colors: List<Text> = [
  "#8ecae6", "#f4a261", "#a7c957", "#e5989b", "#cdb4db", "#f6d365", "#76c7b7",
  "#b8c0ff", "#d4a373", "#c7e9b0", "#ffc8dd", "#9db4c0", "#f28482",
]

// The outline, with its number, and an arrow that points as its grain line does.
fn piece(job: Job, placement: Placement, number: Int, gap: Int) -> Html {
  size = gap.ceil_div(3)
  middle = label_point(job, placement.piece)
  label = on_page(job, outline.locate(job, placement, middle))
  corners = outline.on_cloth(job, placement).map(corner => on_page(job, corner))
  (neck, barb) = (3 * size / 2, size / 5)
  drawn_arrow = [(size, 0), (neck, 0), (neck, barb), (2 * size, 0), (neck, -barb), (neck, 0)]
  arrow = drawn_arrow.map(((x, y)) => {
    on_page(job, outline.locate(job, placement, Point { x: middle.x + x, y: middle.y + y }))
  })

  name = job.order.pieces[placement.piece].name
  color = colors[placement.piece % colors.size]
  """
    <polygon points="{listed(corners)}" fill="{color}" stroke="#333"><title>{name}</title></polygon>
    <polyline points="{listed(arrow)}" fill="#333" stroke="#333" stroke-width="{size.ceil_div(20)}"/>
    <text x="{label.x}" y="{label.y + size / 3}" font-size="{size}" text-anchor="middle">{number}</text>

    """
}

// SVG's y runs down the page. Without this, every left piece would be drawn as a right one.
fn on_page(job: Job, point: Point) -> Point {
  Point { x: point.x, y: job.order.cloth.width_mm - point.y }
}

fn listed(points: [Point]) -> Text { points.map(point => "{point.x},{point.y}").join(" ") }

// A point of the drawing that's on the piece, as its box's centre may not be: the middle one of the
// cells in its mask's middle column.
fn label_point(job: Job, piece: Size) -> Point {
  (mask, cell) = (job.masks[piece], job.order.cell_mm)
  x = mask.length / 2
  rows = List.filled_by(mask.width, y => y).filter(y => mask.takes(x, y))
  y = rows[rows.size / 2]
  Point { x: mask.origin.x + x * cell + cell / 2, y: mask.origin.y + y * cell + cell / 2 }
}
