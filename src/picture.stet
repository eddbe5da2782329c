// The plan as an SVG picture, with the nested lays above the old ones. A unit is a millimetre.
import markup
import ./geometry { Point }
import ./job { Job }
import ./label { Label }
import ./layout { Placement }
import ./lays { Lay }
import ./outline
import ./plan { Plan }
import ./report

pub fn text(plan: Plan) -> Text {
  width = plan.job.order.cloth.width_mm
  gap = width.ceil_div(12)  // Lettering and spacing go by the cloth's width, to suit any scale.
  var bottom = 0
  nested = method(plan.job, plan.nested, "Nested: {plan.nested_mm()} mm", gap, edit bottom)
  boxed = method(plan.job, plan.boxed, "Bounding boxes: {plan.boxed_mm()} mm", gap, edit bottom)
  length = max(longest_mm(plan.job, plan.nested), longest_mm(plan.job, plan.boxed))
  view = "{-gap} 0 {max(length, width) + 2 * gap} {bottom + gap}"
  picture: Html = """
    <svg xmlns="http://www.w3.org/2000/svg" viewBox="{view}" font-family="sans-serif">
    {nested}{boxed}</svg>

    """

  picture.xml()
}

fn longest_mm(job: Job, lays: [Lay]) -> Int {
  lays.map(lay => lay.length_mm(job)).max() else panic("a plan has a lay")
}

// Draws one method's lays below `bottom`, and moves that down past them.
fn method(job: Job, lays: [Lay], title: Str, gap: Int, edit bottom: Int) -> List<Html> {
  has_table = job.order.table is not none
  var drawn = List<Html>()
  if has_table {
    bottom += gap
    drawn.push("""
      <text x="0" y="{bottom}" font-size="{gap.ceil_div(2)}" font-weight="bold">{title}</text>

      """)
  }

  for index, lay in lays {
    heading: Text = if has_table { report.heading(job, index + 1, lay) } else { title }
    drawn.push(ply(job, lay, heading, bottom + gap, gap))
    bottom += gap + job.order.cloth.width_mm
  }

  drawn
}

fn ply(job: Job, lay: Lay, heading: Str, top: Int, gap: Int) -> Html {
  var pieces = List<Html>()
  for index, placement in lay.layout.placements {
    pieces.push(piece(job, placement, index + 1, gap))
  }

  """
    <g transform="translate(0 {top})">
    <text x="0" y="{-gap / 5}" font-size="{gap.ceil_div(2)}">{heading}</text>
    <rect width="{lay.length_mm(job)}" height="{job.order.cloth.width_mm}" fill="#ece7dc"/>
    {pieces}</g>

    """
}

const colors: List<Text> = [
  "#8ecae6", "#f4a261", "#a7c957", "#e5989b", "#cdb4db", "#f6d365", "#76c7b7",
  "#b8c0ff", "#d4a373", "#c7e9b0", "#ffc8dd", "#9db4c0", "#f28482",
]

const arrow_shape: List<(F64, F64)> = [
  (1.0, 0.0),
  (1.5, 0.0),
  (1.5, 0.2),
  (2.0, 0.0),
  (1.5, -0.2),
  (1.5, 0.0),
]

// The outline, with its number, and an arrow that points as its grain line does.
fn piece(job: Job, placement: Placement, number: Int, gap: Int) -> Html {
  corners = outline.on_cloth(job, placement).map(corner => on_page(job, corner))
  heading = grain_heading(job, placement)
  label = Label(corners, heading, F64(gap) / 3.0)
  arrow = arrow_shape.map(((ahead, aside)) => {
    (x, y) = label.offset(heading, ahead, aside)
    "{mm(x)},{mm(y)}"
  })

  font = label.size * min(1.0, 3.0 / F64("{number}".size))  // There's room for three digits.
  name = job.order.pieces[placement.piece].name
  color = colors[placement.piece % colors.size]
  """
    <polygon points="{listed(corners)}" fill="{color}" stroke="#333"><title>{name}</title></polygon>
    <polyline points="{arrow.join(" ")}" fill="#333" stroke="#333" stroke-width="{mm(label.size / 20.0)}"/>
    <text x="{mm(label.x)}" y="{mm(label.y + font / 3.0)}" font-size="{mm(font)}" text-anchor="middle">{number}</text>

    """
}

// SVG's y runs down the page. Without this, every left piece would be drawn as a right one.
fn on_page(job: Job, point: Point) -> Point {
  Point { x: point.x, y: job.order.cloth.width_mm - point.y }
}

fn listed(points: [Point]) -> Text { points.map(point => "{point.x},{point.y}").join(" ") }

// Where a step along the drawing's grain line goes on the page.
fn grain_heading(job: Job, placement: Placement) -> Point {
  tail = on_page(job, outline.locate(job, placement, Point { x: 0, y: 0 }))
  head = on_page(job, outline.locate(job, placement, Point { x: 1, y: 0 }))
  Point { x: head.x - tail.x, y: head.y - tail.y }
}

fn mm(length: F64) -> Text { length.to_fixed(2) }
