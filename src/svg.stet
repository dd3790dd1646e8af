// What the two pictures have in common.
import markup
import vectors { vec2 }
import extra/space
import ./design { Design }
import ./report
import ./surface { Point }

// A rectangle of the picture, in pixels from its top left.
pub data Area { left: F64, top: F64, width: F64, height: F64 }

pub fn Area.right(self) -> F64 { @left + @width }
pub fn Area.bottom(self) -> F64 { @top + @height }

pub fn pixels(length: F64) -> F64 { length.round_to(2) }

// Returns the value of a polyline's or a polygon's `points`.
pub fn point_list(points: [Point]) -> Text {
  points.map(point => "{pixels(point.x)},{pixels(point.y)}").join(" ")
}

pub type Anchor = start | middle | end

pub fn label(x: F64, y: F64, text: Str, anchor: Anchor = :start) -> Html {
  """
    <text x="{pixels(x)}" y="{pixels(y)}" text-anchor="{anchor.name}">{text}</text>
    """
}

pub fn heading(x: F64, y: F64, text: Str) -> Html {
  """
    <text x="{pixels(x)}" y="{pixels(y)}" font-size="15" font-weight="bold" fill="#1c2430">{text}</text>
    """
}

// Returns a whole file, with a title and the design at its top. Those take up 100 pixels.
pub fn document(title: Str, design: Design, height: F64, body: [Html]) -> Text {
  (array, steering) = report.describe_design(design)
  page: Html = """
    <svg xmlns="http://www.w3.org/2000/svg" width="1200" height="{height}" viewBox="0 0 1200 {height}" font-family="sans-serif" font-size="12" fill="#4a5565">
    <rect width="1200" height="{height}" fill="white"/>
    <text x="40" y="42" font-size="22" font-weight="bold" fill="#1c2430">{title}</text>
    {label(40.0, 66.0, array)}
    {label(40.0, 84.0, steering)}
    {Html.join(body)}
    </svg>

    """
  page.xml()
}

// Maps meters, with y up, to pixels.
pub data Fit { center: Point, pixel_center: Point, pixels_per_meter: F64 }

// Centers the outlines in the area, as large as they go without being stretched.
pub fn Fit.of(outlines: [List<Point>], area: Area) -> Fit {
  var bounds = space.Bounds.empty<F64>()
  for outline in outlines {
    for point in outline { bounds = bounds.expand_to_point(vectors.Vec3.of(point, 0.0)) }
  }

  meters_per_pixel = max(bounds.size().x / area.width, bounds.size().y / area.height)
  Fit {
    center: bounds.center().xy(),
    pixel_center: vec2(area.left + area.width / 2.0, area.top + area.height / 2.0),
    pixels_per_meter: vectors.reciprocal(meters_per_pixel) else 1.0,  // Any scale fits a point.
  }
}

pub fn Fit.to_pixels(self, point: Point) -> Point {
  offset = (point - @center) * @pixels_per_meter
  @pixel_center + vec2(offset.x, -offset.y)
}
