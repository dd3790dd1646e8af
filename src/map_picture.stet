// Draws the element map as SVG: the surface laid flat, colored by each kind of code.
import codec
import colors
import markup
import math { tau }
import ./design { Design }
import ./svg { Area, Point, label, pixels }
import ./tiles { Fit, Tile }
import ./weights { Weight, WeightTable }

const beyond_horizon_color = "#e3e6eb"
const too_weak_color = "#9aa3b0"

table Layer  | title: Str {
  attenuator | "Attenuator codes"
  phase      | "Phase codes"
}

// The lowest and the highest code that an active element can have.
fn Layer.range(self, design: Design) -> (Int, Int) {
  match self {
    :attenuator => (1, design.attenuator.max_code)
    :phase => (0, design.shifter.code_count - 1)
  }
}

// Amplitude runs from dark violet to bright yellow. Phase goes around the hues, since it wraps.
fn Layer.color(self, design: Design, code: Int) -> Text {
  match self {
    :attenuator => {
      share = F64(code) / F64(design.attenuator.max_code)
      oklch(0.32 + 0.56 * share, 0.15, 0.85 + 0.42 * share)
    }
    :phase => oklch(0.72, 0.13, design.shifter.turns(code))
  }
}

fn oklch(lightness: F64, chroma: F64, hue_turns: F64) -> Text {
  hue = tau * hue_turns
  color = colors.oklab(lightness, chroma * hue.cos(), chroma * hue.sin())
  "#{codec.hex([color.red(), color.green(), color.blue()])}"
}

fn Layer.fill(self, design: Design, weight: Weight) -> Text {
  code = match self {
    :attenuator => weight.attenuator_code
    :phase => weight.phase_code
  }

  match weight.status(design) {
    :active => @color(design, code)
    :beyond_horizon => beyond_horizon_color
    :too_weak => too_weak_color
  }
}

pub fn draw(table: WeightTable) -> Text {
  var body: List<Html> = [counts_key(table)]
  for layer in Layer.all {
    top = 128.0 + 380.0 * F64(Int(layer))
    body.push(svg.heading(40.0, top, layer.title))
    body.push(color_bar(table.design, layer, 920.0, top - 11.0))
    area = Area { left: 70.0, top: top + 30.0, width: 1060.0, height: 290.0 }
    body.push(unrolled_view(table, layer, area))
  }

  svg.document("Element map", table.design, 880.0, body)
}

fn unrolled_view(table: WeightTable, layer: Layer, area: Area) -> Html {
  design = table.design
  outlines = table.weights.map(weight => {
    tile = Tile.of(design, weight.exact.element)
    tile.outline((azimuth, slant) => tiles.unroll(design.surface, azimuth, slant))
  })

  fit = Fit.of(outlines, area)
  var parts = List<Html>()
  for index, weight in table.weights {
    parts.push(polygon(weight, fit, outlines[index], layer.fill(design, weight)))
  }

  "{tile_group(design, fit, parts)}{azimuth_labels(design, fit)}"
}

// A browser shows the title when the pointer is over the tile.
fn polygon(weight: Weight, fit: Fit, outline: [Point], fill: Str) -> Html {
  element = weight.exact.element
  points = svg.point_list(outline.map(point => fit.to_pixels(point)))
  codes = "attenuator {weight.attenuator_code}, phase {weight.phase_code}"
  """
    <polygon points="{points}" fill="{fill}"><title>row {element.row}, column {element.column}: {codes}</title></polygon>

    """
}

// The gaps between tiles shrink with the tiles, so that they don't wash out a dense array.
fn tile_group(design: Design, fit: Fit, parts: [Html]) -> Html {
  width = design.surface.radius * design.grid.arc.to_radians() / F64(design.grid.columns)
  gap = min(0.06 * min(width, design.grid.row_spacing) * fit.pixels_per_meter, 1.5)
  """
    <g stroke="white" stroke-width="{pixels(gap)}" stroke-linejoin="round">{Html.join(parts)}</g>
    """
}

// Marks azimuths along the base, and leaves out any that would crowd one that's there.
fn azimuth_labels(design: Design, fit: Fit) -> Html {
  slant = -design.grid.row_spacing / 2.0 - 18.0 / fit.pixels_per_meter
  var parts = List<Html>(), placed = List<Point>()
  for eighth in [0, 4, -4, 2, -2, 1, -1, 3, -3] {
    azimuth = design.grid.arc * F64(eighth) / 8.0
    at = fit.to_pixels(tiles.unroll(design.surface, azimuth, slant))
    if placed.any(other => (other - at).length() < 44.0) { continue }
    placed.push(at)
    parts.push(label(at.x, at.y + 4.0, "{azimuth.round_to(2)}°", :middle))
  }

  Html.join(parts)
}

fn color_bar(design: Design, layer: Layer, left: F64, top: F64) -> Html {
  (low, high) = layer.range(design)
  bands = min(high - low + 1, 64)
  width = 192.0 / F64(bands)
  var parts = List.filled_by(bands, band => {
    code = low + (high - low) * band / max(bands - 1, 1)
    swatch(left + width * F64(band), top, width + 1.0, layer.color(design, code))
  })

  parts.push(label(left - 8.0, top + 10.0, "{low}", :end))
  parts.push(label(left + 200.0, top + 10.0, "{high}"))
  Html.join(parts)
}

fn counts_key(table: WeightTable) -> Html {
  counts = table.counts()
  Html.join([
    label(760.0, 39.0, "{counts.active} of {table.weights.size} active", :end),
    swatch(790.0, 29.0, 12.0, beyond_horizon_color),
    label(808.0, 39.0, "{counts.beyond_horizon} beyond the horizon"),
    swatch(1010.0, 29.0, 12.0, too_weak_color),
    label(1028.0, 39.0, "{counts.too_weak} too weak"),
  ])
}

fn swatch(left: F64, top: F64, width: F64, fill: Str) -> Html {
  """
    <rect x="{pixels(left)}" y="{pixels(top)}" width="{pixels(width)}" height="12" fill="{fill}"/>
    """
}
