// The outline of some elements as it's seen from the beam, which is what a taper is laid over.
//
// From above or below, a cylinder's outline is a curved band. A taper over the box around it would
// be cut short in every column, which raises the sidelobes by as much as 11 dB. So each element is
// tapered over the outline's height on the upright line through that element.
import extra/space
import ./design { Design }
import ./surface { Element, Point }
import ./tiles { Tile }

data Span { low: F64, high: F64 }

fn Span.around(values: [F64]) -> Span {
  require not values.is_empty()

  var span = Span { low: values[0], high: values[0] }
  for value in values { span.include(value) }
  span
}

fn Span.include(edit self, value: F64) {
  @low = min(@low, value)
  @high = max(@high, value)
}

// A piece of the outline, as a polygon.
data Piece { corners: List<Point>, across: Span }

// It's in the beam's frame, where x is across and y is up.
pub type Aperture {
  design: Design,
  to_beam: space.Mat3<F64>,
  across: Span,
  pieces: List<Piece>,
  has_area: Bool,  // false if every element is edge-on
  noise: F64,      // the longest distance that's only rounding error
}

// The elements are in the order of their rows.
pub fn Aperture.of(design: Design, elements: [Element]) -> Aperture {
  to_beam = design.beam.frame().transpose()
  var whole = space.Bounds.empty<F64>()
  for element in elements { whole = whole.union(footprint(to_beam, element)) }

  var pieces = List<Piece>()
  for _, column in elements.group_by(element => element.azimuth.bits()) {
    for tile in column_tiles(design, column) {
      corners = tile.outline(
        (azimuth, slant) => to_beam.apply(design.surface.point_at(azimuth, slant)).xy(),
        step: 1.0,
      )
      pieces.push(Piece { across: Span.around(corners.map(corner => corner.x)), corners })
    }
  }

  Aperture {
    design,
    to_beam,
    across: Span { low: whole.low.x, high: whole.high.x },
    pieces,
    has_area: elements.any(element => facing(design, element) != 0.0),
    noise: 2e-12 * (whole.size().length() + whole.center().length()),
  }
}

// Returns how far across and how far up the aperture one of its elements is, each from -1 to 1.
pub fn Aperture.locate(self, element: Element) -> (F64, F64) {
  center = @to_beam.apply(element.position).xy()

  // Without an area, every element would be on the rim, where a taper can silence them all.
  height = if @has_area { @height_through(center) } else { @column_height(element) }
  (@position_in(@across, center.x), @position_in(height, center.y))
}

// The cosine of the angle from an element's boresight to the beam.
fn facing(design: Design, element: Element) -> F64 {
  element.frame.z.dot(design.beam.frame().z).round_to(13)
}

// The box around an element's whole share of the surface. With only its center, a taper that ends
// at 0 would waste the outermost elements.
fn footprint(to_beam: space.Mat3<F64>, element: Element) -> space.Bounds<F64> {
  center = to_beam.apply(element.position)
  axes = to_beam.times(element.frame)
  reach = (axes.x.abs() * element.width + axes.y.abs() * element.height) / 2.0
  space.Bounds { low: center - reach, high: center + reach }
}

// Returns a column's share of the surface. It's split down the middle, so that its outline has
// corners straight above and below the elements.
fn column_tiles(design: Design, column: [Element]) -> List<Tile> {
  (first, last) = (column[0], column[column.size - 1])
  whole = Tile { ..Tile.of(design, first), top: Tile.of(design, last).top }
  halves = [Tile { ..whole, to: first.azimuth }, Tile { ..whole, from: first.azimuth }]

  // A wide column can wrap out of sight, where it would seem to be taller. So it keeps to the side
  // that its elements are on, unless they're edge-on.
  (beam, cosine) = (design.beam, facing(design, first))
  reach = tiles.visible_reach(design.surface, beam)
  halves.flat_map(half => {
    if cosine > 0.0 {
      half.within(beam.azimuth, reach)
    } else if cosine < 0.0 {
      half.within(beam.azimuth + 180.0, 180.0 - reach)
    } else {
      [half]
    }
  })
}

// Returns the part of the upright line through a point that's between the outline's edges.
fn Aperture.height_through(self, point: Point) -> Span {
  var height = Span { low: point.y, high: point.y }
  for piece in @pieces {
    if point.x < piece.across.low - @noise or point.x > piece.across.high + @noise { continue }
    for index, corner in piece.corners {
      next = piece.corners[(index + 1) % piece.corners.size]
      (here, there) = (corner.x - point.x, next.x - point.x)
      if here.abs() <= @noise { height.include(corner.y) }
      if here * there < 0.0 {
        height.include((corner.y * there - next.y * here) / (there - here))
      }
    }
  }

  height
}

// Returns the heights that an element's column runs between.
fn Aperture.column_height(self, element: Element) -> Span {
  ends = [-element.height / 2.0, @design.grid.length() + element.height / 2.0]
  Span.around(ends.map(slant => @to_beam.apply(@design.surface.point_at(element.azimuth, slant)).y))
}

// Returns where a coordinate is in a span, from -1 to 1.
fn Aperture.position_in(self, span: Span, coordinate: F64) -> F64 {
  size = span.high - span.low

  // Seen exactly edge-on, an aperture has no width, and what's left of it is rounding error.
  if size <= @noise { return 0.0 }

  // This measures from the edges, since the center of a narrow span that's far from the origin is
  // rounded by enough to put an element on the rim outside it, where a taper is negative.
  (((coordinate - span.low) - (span.high - coordinate)) / size).round_to(12)
}
