// Draws the pattern cuts as SVG. Each gets a plot of the full circle and a close-up of the beam.
import markup
import vectors { vec2 }
import ./design { Design }
import ./far_field { Cut, Plane, sample_angle }
import ./lobes
import ./report
import ./surface { Point }
import ./svg { Area, label, pixels }

const coded_color = "#1459b8"
const exact_color = "#f2a03d"

// A plot runs from `-span` to `span` degrees, and from `depth_db` below `peak` up to it.
data Plot { area: Area, span: F64, peak: F64, depth_db: Int }

fn Plot.x(self, angle: F64) -> F64 { @area.left + @area.width * (angle / @span + 1.0) / 2.0 }

// A null is infinitely deep, so it's drawn on the bottom edge.
fn Plot.y(self, level: F64) -> F64 {
  depth = if level > 0.0 { -lobes.decibels(level / @peak) / F64(@depth_db) } else { 1.0 }
  @area.top + @area.height * min(depth, 1.0)
}

pub fn draw(design: Design, cuts: [Cut]) -> Text {
  peak = cuts.flat_map(cut => [cut.coded.max() else 0.0, cut.exact.max() else 0.0]).max() else 0.0
  depth_db = depth_for(design)
  var body: List<Html> = [
    key(820.0, coded_color, "from the codes"),
    key(990.0, exact_color, "before quantizing"),
  ]
  for index, cut in cuts {
    top = 142.0 + 370.0 * F64(index)
    title = match cut.plane {
      :azimuth => "Azimuth cut"
      :elevation => "Elevation cut"
    }

    body.push(svg.heading(80.0, top - 14.0, title))
    body.push(label(1160.0, top - 14.0, report.describe_lobes(cut), :end))

    full = Plot {
      area: Area { left: 80.0, top, width: 690.0, height: 280.0 },
      span: 180.0,
      peak,
      depth_db,
    }

    close = Plot {
      ..full,
      area: Area { ..full.area, left: 830.0, width: 330.0 },
      span: close_span(cut),
    }

    body.append([
      axes(full, 6, cut.plane),
      curves(full, cut),
      axes(close, 2, cut.plane),
      curves(close, cut),
    ])
    body.push(level_caption(full.area))
  }

  svg.document("Pattern cuts", design, 120.0 + 370.0 * F64(cuts.size), body)
}

// Leaves room below the sidelobes that the taper aims for.
fn depth_for(design: Design) -> Int {
  :taylor(sidelobe_db) = design.taper else return 60
  if sidelobe_db <= 40.0 { 60 } else if sidelobe_db <= 70.0 { 90 } else { 120 }
}

// Returns a round number of degrees that takes in the main lobe and its nearest neighbors.
fn close_span(cut: Cut) -> F64 {
  measured = lobes.measure(cut.coded) else return 90.0
  wanted = 3.0 * measured.width + measured.peak_offset.abs()
  decade = F64(10.0).pow(wanted.log10().floor())
  multiple = [1.0, 2.0, 3.0, 4.0, 6.0].first_where(n => n * decade >= wanted) else 10.0
  min(multiple * decade, 90.0)
}

fn key(x: F64, color: Str, text: Str) -> Html {
  """
    <rect x="{x}" y="33" width="28" height="3" fill="{color}"/>{label(x + 36.0, 39.0, text)}
    """
}

fn level_caption(area: Area) -> Html {
  """
    <g transform="translate({area.left - 44.0} {area.top + area.height / 2.0}) rotate(-90)">{label(0.0, 0.0, "dB below the peak", :middle)}</g>
    """
}

// `ticks` is how many angles are marked on each side of the beam.
fn axes(plot: Plot, ticks: Int, plane: Plane) -> Html {
  area = plot.area
  var parts = List<Html>()
  for db in 0..=plot.depth_db by 10 {
    y = area.top + area.height * F64(db) / F64(plot.depth_db)
    parts.push(grid_line(vec2(area.left, y), vec2(area.right(), y)))
    parts.push(label(area.left - 8.0, y + 4.0, "{-db}", :end))
  }

  for tick in -ticks..=ticks {
    angle = (plot.span * F64(tick) / F64(ticks)).round_to(9)
    x = plot.x(angle)
    parts.push(grid_line(vec2(x, area.top), vec2(x, area.bottom())))
    parts.push(label(x, area.bottom() + 18.0, "{angle}°", :middle))
  }

  caption = "angle from the beam, toward higher {plane.name}"
  parts.push(label(plot.x(0.0), area.bottom() + 38.0, caption, :middle))
  Html.join(parts)
}

fn grid_line(from: Point, to: Point) -> Html {
  """
    <line x1="{pixels(from.x)}" y1="{pixels(from.y)}" x2="{pixels(to.x)}" y2="{pixels(to.y)}" stroke="#e1e5eb"/>
    """
}

fn curves(plot: Plot, cut: Cut) -> Html {
  """
    <g fill="none" stroke-linejoin="round">
    <polyline points="{svg.point_list(trace_points(plot, cut.exact))}" stroke="{exact_color}" stroke-width="1.6"/>
    <polyline points="{svg.point_list(trace_points(plot, cut.coded))}" stroke="{coded_color}" stroke-width="1.2"/>
    </g>
    """
}

// Where many samples share a pixel, only the highest and the lowest are kept, so the file stays
// small and no lobe goes missing.
fn trace_points(plot: Plot, levels: [F64]) -> List<Point> {
  var points = List<Point>()
  for index, level in levels {
    angle = sample_angle(index, levels.size)
    if angle.abs() <= plot.span { points.push(vec2(plot.x(angle), plot.y(level))) }
  }

  var kept = List<Point>()
  for column in points.chunks_by(point => point.x.floor()) {
    highest = column.find_min_by(point => point.y) else panic("a chunk isn't empty")
    lowest = column.find_max_by(point => point.y) else panic("a chunk isn't empty")
    kept.push(column[min(highest, lowest)])
    if highest != lowest { kept.push(column[max(highest, lowest)]) }
  }

  kept
}
