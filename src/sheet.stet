// Lays out the views, a chart of the route and the report on one SVG sheet.
import codec
import markup
import shading { Vec2, vec2 }
import ./clearance { diameter_in_cells }
import ./drawn { DrawnField }
import ./grid { Axis }
import ./highlights { smoothed }
import ./image { Image }
import ./palette { Paint, css }
import ./png
import ./render { render }
import ./report
import ./route { Route }
import ./sample { Sample }
import ./scale { Scale }
import ./section { Section, heat_colors, hottest }
import ./study { Study }
import ./survey { Survey }
import ./view { Camera, View, position_of }

data Panel { x: F32, y: F32, width: F32, height: F32 }

const main_panel = Panel { x: 0.0, y: 0.0, width: 800.0, height: 800.0 }
const other_panel = Panel { x: 800.0, y: 0.0, width: 400.0, height: 400.0 }
const section_panel = Panel { x: 824.0, y: 452.0, width: 352.0, height: 296.0 }
const chart_panel = Panel { x: 824.0, y: 872.0, width: 352.0, height: 140.0 }
const report_top = 880
const line_height = 21

// The room between the slice's title and its key. A ball that goes beyond it is cut off.
const ball_panel = Panel { x: 808.0, y: 444.0, width: 384.0, height: 312.0 }

// `pixels` is the width of the main view's image. The layout is the same whatever it is.
pub fn sheet(study: Study, field: DrawnField, view: View, pixels: Size) -> Text {
  sample = study.sample
  survey = study.survey
  lines = report.lines(study)
  height = max(report_top + line_height * lines.size + 10, 1056)
  main = render(field, survey, view, pixels)
  other_view = View { ..view, cut: if view.cut == :off { :wedge } else { :off } }
  other = render(field, survey, other_view, pixels.ceil_div(2))
  chart: Html = if survey.route is some(route) {
    route_chart(sample.scale, survey, route)
  } else {
    ""
  }

  page: Html = """
    <svg xmlns="http://www.w3.org/2000/svg" width="1200" height="{height}" viewBox="0 0 1200 {height}"
      font-family="sans-serif" font-size="14" fill="#d7e8ee">
    <rect width="1200" height="{height}" fill="{Paint.water.css()}"/>
    {picture(main, main_panel)}{view_notes(survey, view, main_panel)}
    {picture(other, other_panel)}{view_notes(survey, other_view, other_panel)}
    {section_figure(sample, survey, Section(survey, study.design.through))}
    <path d="M800 0V{height}M0 800H1200M800 400H1200" fill="none" stroke="#22405a"/>
    {legend()}
    {report_text(lines)}
    {chart}
    </svg>

    """
  page.text()
}

fn caption(x: F32, y: F32, words: Str) -> Html {
  "<text x='{x}' y='{y}' fill='#8fb3c4'>{words}</text>"
}

fn label(x: F32, y: F32, anchor: Str, words: Str) -> Html {
  "<text x='{x}' y='{y}' text-anchor='{anchor}' font-size='12'>{words}</text>"
}

fn picture(image: Image, panel: Panel) -> Html {
  source = Url.picture("data:image/png;base64,{codec.base64(png.encode(image))}") else {
    panic("a PNG is a picture")
  }

  "<image x='{panel.x}' y='{panel.y}' width='{panel.width}' height='{panel.height}' href='{source}'/>"
}

// A view's title, and the axes that the report's positions are given on.
fn view_notes(survey: Survey, view: View, panel: Panel) -> List<Html> {
  camera = Camera(view, survey.kinds.grid, survey.route.map(route => route.doorway_cell()))
  origin = vec2(panel.x + 42.0, panel.y + panel.height - 36.0)
  var notes: List<Html> = [
    caption(panel.x + 24.0, panel.y + 32.0, if view.cut == :off { "Whole" } else { "Cut open" }),
  ]
  for axis in Axis.all {
    arm = vec2(camera.right.component(Int(axis)), -camera.up.component(Int(axis)))
    notes.push("<polyline points='{points_text([origin, origin + arm * 20.0])}' stroke='#8fb3c4'/>")
    notes.push(label(origin.x + arm.x * 29.0, origin.y + arm.y * 29.0 + 4.0, "middle", axis.name))
  }

  notes
}

fn points_text(points: [Vec2]) -> Text {
  points.map(point => "{F64(point.x).to_fixed(1)},{F64(point.y).to_fixed(1)}").join(" ")
}

fn legend() -> List<Html> {
  entries = [
    (Paint.cut, "cut face"),
    (Paint.route, "widest route"),
    (Paint.doorway, "ball in doorway"),
    (Paint.sealed, "sealed pocket"),
    (Paint.loose, "loose piece"),
  ]

  List.filled_by(entries.size, at => legend_entry(31 + 152 * at, entries[at].0, entries[at].1))
}

fn legend_entry(x: Int, paint: Paint, words: Str) -> Html {
  "<circle cx='{x}' cy='833' r='7' fill='{paint.css()}'/><text x='{x + 14}' y='838'>{words}</text>"
}

fn report_text(lines: [report.Line]) -> List<Html> {
  var texts = List<Html>()
  for at, line in lines {
    y = report_top + line_height * at
    texts.push("{caption(24.0, F32(y), line.label)}<text x='104' y='{y}'>{line.text}</text>\n")
  }

  texts
}

fn section_figure(sample: Sample, survey: Survey, section: Section) -> Html {
  image = section.image(survey, sample.outside)
  zoom = min(section_panel.width / F32(image.width), section_panel.height / F32(image.height))
  size = vec2(F32(image.width), F32(image.height)) * zoom
  corner = vec2(section_panel.x, section_panel.y)
    + (vec2(section_panel.width, section_panel.height) - size) / 2.0
  var overlay = List<Html>()
  if survey.route is some(route) {
    path = smoothed(route.cells).map(point => corner + section.project(image, point) * zoom)
    center = corner + section.project(image, position_of(route.doorway_cell())) * zoom
    radius = F32(diameter_in_cells(route.ball)) * zoom / 2.0
    overlay.push("""
      <polyline points="{points_text(path)}" fill="none" stroke="{Paint.route.css()}" stroke-width="2" stroke-dasharray="5 3"/>
      <clipPath id="slice"><rect x="{ball_panel.x}" y="{ball_panel.y}" width="{ball_panel.width}" height="{ball_panel.height}"/></clipPath>
      <circle cx="{center.x}" cy="{center.y}" r="{radius}" fill="{Paint.doorway.css()}" clip-path="url(#slice)"/>
      """)
  }

  place = if survey.route is none { "middle" } else { "doorway" }
  """
    {caption(824.0, 432.0, "Clearance in a slice through the {place}")}
    <g image-rendering="pixelated">{picture(image, section_panel)}</g>
    {overlay}
    {heat_key(sample.scale, survey)}
    """
}

fn heat_key(scale: Scale, survey: Survey) -> Html {
  var stops = List<Html>()
  for at, color in heat_colors {
    stops.push("<stop offset='{F32(at) / F32(heat_colors.size - 1)}' stop-color='{css(color)}'/>")
  }

  """
    <linearGradient id="heat" color-interpolation="linearRGB">{stops}</linearGradient>
    <rect x="842" y="768" width="230" height="10" fill="url(#heat)"/>
    {label(824.0, 778.0, "start", "0")}
    {label(1176.0, 778.0, "end", "{scale.diameter(hottest(survey))} mm ball")}
    """
}

// The size of ball that fits at each cell of the route. What's over three times the ball's own size
// is off the top of the chart, or a large chamber would flatten the rest.
fn route_chart(scale: Scale, survey: Survey, route: Route) -> Html {
  Panel { x: left, y: top, width, height } = chart_panel
  right = left + width
  bottom = top + height
  sizes = route.cells.map(cell => F32(diameter_in_cells(survey.clearance.at(cell))))
  ball = F32(diameter_in_cells(route.ball))
  ceiling = if sizes.any(size => size > 1.5 * ball) { 3.0 * ball } else { 1.5 * ball }
  points = List.filled_by(sizes.size, at => {
    vec2(
      left + width * F32(at) / F32(sizes.size - 1),
      bottom - height * min(sizes[at] / ceiling, 1.0),
    )
  })

  level = bottom - height * ball / ceiling
  """
    {caption(824.0, 838.0, "Clearance along the route")}
    <polygon points="{left},{bottom} {points_text(points)} {right},{bottom}" fill="{Paint.route.css()}" opacity="0.16"/>
    <polyline points="{points_text(points)}" fill="none" stroke="{Paint.route.css()}" stroke-width="2"/>
    <path d="M{left} {level}H{right}" stroke="{Paint.doorway.css()}" stroke-dasharray="3 4"/>
    <circle cx="{points[route.doorway].x}" cy="{level}" r="5" fill="{Paint.doorway.css()}"/>
    {label(left + 6.0, level + 20.0, "start", "{scale.diameter(route.ball)} mm ball")}
    {label(left + width / 2.0, top - 6.0, "middle", "{scale.rounded_down(F64(ceiling) * scale.cell)} mm or more")}
    <path d="M{left} {top}H{right}" stroke="#22405a"/>
    {label(left, bottom + 18.0, "start", "way in")}
    {label(right, bottom + 18.0, "end", "way out")}
    """
}
