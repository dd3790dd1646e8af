// Draws the element map as SVG: the surface in three dimensions and laid flat, colored by each kind
// of code.
import codec
import colors
import markup
import math { tau }
import vectors
import ./design { Design }
import ./surface { Direction, Point, Vector }
import ./svg { Area, Fit, label, pixels }
import ./tiles { Tile }
import ./weights { Weight, WeightTable }

const beyond_horizon_color = "#e3e6eb"
const too_weak_color = "#9aa3b0"
const dead_color = "#000000"
const inside_color = "#f3f4f7"

table Layer  | title: Str {
  attenuator | "Attenuator codes"
  phase      | "Phase codes"
}

// The lowest and the highest code that an active element can have.
fn Layer.range(self, design: Design) -> (Int, Int) {
  match self {
    :attenuator => (design.attenuator.min_code else 1, design.attenuator.max_code)
    :phase => (0, design.shifter.code_count - 1)
  }
}

// Drive runs from dark violet to bright yellow. Phase goes around the hues, since it wraps.
fn Layer.color(self, design: Design, code: Int) -> Text {
  match self {
    :attenuator => {
      share = F64(code) / F64(design.attenuator.max_code)
      oklch(0.32 + 0.56 * share, 0.15, 0.85 + 0.42 * share)
    }
    :phase => oklch(0.72, 0.13, design.shifter.turns(code))
  }
}

fn oklch(lightness: F64, chroma: F64, hue_turns: F64) -> Text {
  hue = tau * hue_turns
  color = colors.oklab(lightness, chroma * hue.cos(), chroma * hue.sin())
  "#{codec.hex([color.red(), color.green(), color.blue()])}"
}

fn Layer.fill(self, design: Design, weight: Weight) -> Text {
  code = match self {
    :attenuator => weight.attenuator_code
    :phase => weight.phase_code
  }

  match weight.status() {
    :active => @color(design, code)
    :beyond_horizon => beyond_horizon_color
    :too_weak => too_weak_color
    :dead => dead_color
  }
}

pub fn draw(table: WeightTable) -> Text {
  var body: List<Html> = [counts_key(table)]
  for layer in Layer.all {
    top = 128.0 + 380.0 * F64(Int(layer))
    body.push(svg.heading(40.0, top, layer.title))
    body.push(color_bar(table.design, layer, 920.0, top - 11.0))
    area = Area { left: 40.0, top: top + 30.0, width: 310.0, height: 290.0 }
    body.push(solid_view(table, layer, area))
    body.push(unrolled_view(table, layer, Area { ..area, left: 430.0, width: 710.0 }))
  }

  svg.document("Element map", table.design, 880.0, body)
}

// The viewer is above the array and to one side of the beam, so that the beam's arrow shows. It's
// the side that's nearer azimuth 0, where a partial arc has its elements.
fn viewer_for(beam: Direction) -> Direction {
  azimuth = beam.azimuth.floor_mod(360.0)
  Direction {
    azimuth: if azimuth < 180.0 { azimuth - 40.0 } else { azimuth - 320.0 },
    elevation: 22.0,
  }
}

fn solid_view(table: WeightTable, layer: Layer, area: Area) -> Html {
  design = table.design
  viewer = viewer_for(design.beam)
  to_screen = viewer.frame().transpose()
  reach = tiles.visible_reach(design.surface, viewer)

  // The surface is convex, so its outside can hide its inside, but never the other way around.
  var inside = List<Face>(), outside = List<Face>()
  for index, weight in table.weights {
    tile = Tile.of(design, weight.exact.element)
    for part in tile.within(viewer.azimuth + 180.0, 180.0 - reach) {
      inside.push(Face { index, tile: part, fill: inside_color })
    }

    for part in tile.within(viewer.azimuth, reach) {
      outside.push(Face { index, tile: part, fill: layer.fill(design, weight) })
    }
  }

  faces = inside + outside
  var outlines = faces.map(face => {
    face.tile.outline(
      (azimuth, slant) => to_screen.apply(design.surface.point_at(azimuth, slant)).xy()
    )
  })

  (tail, head) = beam_ends(table)
  ends = [to_screen.apply(tail).xy(), to_screen.apply(head).xy()]
  outlines.push(copy ends[..])
  fit = Fit.of(outlines, area)
  parts = List.filled_by(faces.size, i => {
    polygon(table.weights[faces[i].index], fit, outlines[i], faces[i].fill)
  })

  "{tile_group(design, fit, parts)}{beam_arrow(fit.to_pixels(ends[0]), fit.to_pixels(ends[1]))}"
}

// The part of an element's tile that shows one side to the viewer. `index` is its row in the table.
data Face { index: Int, tile: Tile, fill: Text }

// The arrow starts at the middle of the active elements, or of all of them if none is active.
fn beam_ends(table: WeightTable) -> (Vector, Vector) {
  design = table.design
  has_beam = table.counts().active > 0
  var total = vectors.Vec3.zero<F64>(), count = 0
  for weight in table.weights {
    if has_beam and weight.attenuator_code == 0 { continue }
    total += weight.exact.element.position
    count += 1
  }

  tail = total / F64(count)
  height = design.grid.length() + design.grid.row_spacing
  width = design.surface.radius * min(design.grid.arc.to_radians(), 2.0)
  (tail, tail + design.beam.frame().z * 0.6 * max(width, height))
}

fn beam_arrow(tail: Point, head: Point) -> Html {
  along = (head - tail).normalize_or_zero()
  neck = head - along * 13.0
  caption = head + along * 20.0
  barb = along.perpendicular() * 5.5
  """
    <polyline points="{svg.point_list([tail, neck])}" stroke="#1c2430" stroke-width="2.5" stroke-linecap="round"/>
    <polygon points="{svg.point_list([head, neck + barb, neck - barb])}" fill="#1c2430"/>
    {label(caption.x, caption.y + 4.0, "beam", :middle)}
    """
}

fn unrolled_view(table: WeightTable, layer: Layer, area: Area) -> Html {
  design = table.design
  outlines = table.weights.map(weight => {
    tile = Tile.of(design, weight.exact.element)
    tile.outline((azimuth, slant) => tiles.unroll(design.surface, azimuth, slant))
  })

  fit = Fit.of(outlines, area)
  var parts = List<Html>()
  for index, weight in table.weights {
    parts.push(polygon(weight, fit, outlines[index], layer.fill(design, weight)))
  }

  "{tile_group(design, fit, parts)}{azimuth_labels(design, fit)}"
}

// A browser shows the title when the pointer is over the tile.
fn polygon(weight: Weight, fit: Fit, outline: [Point], fill: Str) -> Html {
  element = weight.exact.element
  points = svg.point_list(outline.map(point => fit.to_pixels(point)))
  codes = "attenuator {weight.attenuator_code}, phase {weight.phase_code}"
  """
    <polygon points="{points}" fill="{fill}"><title>row {element.row}, column {element.column}: {codes}</title></polygon>

    """
}

// The gaps between tiles shrink with the tiles, so that they don't wash out a dense array.
fn tile_group(design: Design, fit: Fit, parts: [Html]) -> Html {
  width = design.surface.radius * design.grid.arc.to_radians() / F64(design.grid.columns)
  gap = min(0.06 * min(width, design.grid.row_spacing) * fit.pixels_per_meter, 1.5)
  """
    <g stroke="white" stroke-width="{pixels(gap)}" stroke-linejoin="round">{Html.join(parts)}</g>
    """
}

// Marks azimuths along the base, and leaves out any that would crowd one that's there.
fn azimuth_labels(design: Design, fit: Fit) -> Html {
  slant = -design.grid.row_spacing / 2.0 - 18.0 / fit.pixels_per_meter
  var parts = List<Html>(), placed = List<Point>()
  for eighth in [0, 4, -4, 2, -2, 1, -1, 3, -3] {
    azimuth = design.grid.arc * F64(eighth) / 8.0
    at = fit.to_pixels(tiles.unroll(design.surface, azimuth, slant))
    if placed.any(other => (other - at).length() < 44.0) { continue }
    placed.push(at)
    parts.push(label(at.x, at.y + 4.0, "{azimuth.round_to(2)}°", :middle))
  }

  Html.join(parts)
}

fn color_bar(design: Design, layer: Layer, left: F64, top: F64) -> Html {
  (low, high) = layer.range(design)
  bands = min(high - low + 1, 64)
  width = 192.0 / F64(bands)
  var parts = List.filled_by(bands, band => {
    code = low + (high - low) * band / max(bands - 1, 1)
    swatch(left + width * F64(band), top, width + 1.0, layer.color(design, code))
  })

  parts.push(label(left - 8.0, top + 10.0, "{low}", :end))
  parts.push(label(left + 200.0, top + 10.0, "{high}"))
  Html.join(parts)
}

fn counts_key(table: WeightTable) -> Html {
  counts = table.counts()
  is_calibrated = table.design.calibration is not none
  left = if is_calibrated { 640.0 } else { 790.0 }
  var parts: List<Html> = [
    label(left - 30.0, 39.0, "{counts.active} of {table.weights.size} active", :end),
    key_entry(left, beyond_horizon_color, "{counts.beyond_horizon} beyond the horizon"),
    key_entry(left + 220.0, too_weak_color, "{counts.too_weak} too weak"),
  ]
  if is_calibrated {
    parts.push(key_entry(left + 370.0, dead_color, "{counts.dead} dead"))
  }

  Html.join(parts)
}

fn key_entry(left: F64, fill: Str, text: Str) -> Html {
  "{swatch(left, 29.0, 12.0, fill)}{label(left + 18.0, 39.0, text)}"
}

fn swatch(left: F64, top: F64, width: F64, fill: Str) -> Html {
  """
    <rect x="{pixels(left)}" y="{pixels(top)}" width="{pixels(width)}" height="12" fill="{fill}"/>
    """
}
