// The outline of some elements as it's seen from the beam, which is what a taper is laid over.
//
// From above or below, a cylinder's outline is a curved band. A taper over the box around it would
// be cut short in every column, which raises the sidelobes by as much as 11 dB. So the outline is
// sliced into upright strips, and each strip is tapered over its own height.
import vectors
import extra/space
import ./surface { Direction, Element }

// It's odd, so that an element in the middle isn't on the line between two strips.
const strip_count = 255

type Bounds = space.Bounds<F64>

// The boxes are in the beam's frame, where x is across and y is up.
pub type Aperture { to_beam: space.Mat3<F64>, whole: Bounds, strips: List<Bounds> }
  where strips.size == strip_count

pub fn Aperture.of(elements: [Element], beam: Direction) -> Aperture {
  to_beam = beam.frame().transpose()
  footprints = elements.map(element => footprint(to_beam, element))
  var whole = space.Bounds.empty<F64>()
  for box in footprints { whole = whole.union(box) }

  var strips = List.filled(strip_count, space.Bounds.empty<F64>())
  for box in footprints {
    for index in strip_at(whole, box.low.x)..=strip_at(whole, box.high.x) {
      strips[index] = strips[index].union(box)
    }
  }

  Aperture { to_beam, whole, strips }
}

// Returns how far across and how far up the aperture one of its elements is, each from -1 to 1.
pub fn Aperture.locate(self, element: Element) -> (F64, F64) {
  center = @to_beam.apply(element.position)
  strip = @strips[strip_at(@whole, center.x)]
  (position_in(@whole, 0, center.x), position_in(strip, 1, center.y))
}

// The box around an element's whole share of the surface. With only its center, a taper that ends
// at 0 would waste the outermost elements.
fn footprint(to_beam: space.Mat3<F64>, element: Element) -> Bounds {
  center = to_beam.apply(element.position)
  axes = to_beam.times(element.frame)
  reach = (axes.x.abs() * element.width + axes.y.abs() * element.height) / 2.0
  space.Bounds { low: center - reach, high: center + reach }
}

// Strips are counted from the middle, so that mirrored elements get mirrored strips.
fn strip_at(whole: Bounds, x: F64) -> Int {
  middle = strip_count / 2
  offset = (position_in(whole, 0, x) * F64(middle)).round_to(6).round()
  middle + (offset.to_int(-middle, middle) else panic("the aperture holds its elements"))
}

// Returns where a coordinate is on one axis of a box, from -1 to 1.
fn position_in(box: Bounds, axis: vectors.Axis, coordinate: F64) -> F64 {
  size = box.size().component(axis)

  // Seen exactly edge-on, an aperture has no width, and what's left of it is rounding error.
  if size <= 2e-12 * (box.size().length() + box.center().length()) { return 0.0 }

  // This measures from the edges, since the center of a narrow box that's far from the origin is
  // rounded by enough to put an element on the rim outside it, where a taper is negative.
  (from_low, to_high) =
    (coordinate - box.low.component(axis), box.high.component(axis) - coordinate)
  ((from_low - to_high) / size).round_to(12)
}
