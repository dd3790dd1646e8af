// The pattern that the whole array radiates, along two great circles through the beam.
import math { tau }
import parallel
import extra/space
import ./design { Design }
import ./excitation
import ./surface { Element, Vector }
import ./weights { WeightTable }

// With this many, a sample is never more than 0.05 dB below its lobe's peak.
const samples_per_lobe = 16.0
const min_samples = 3600

data Complex { re: F64, im: F64 }
Complex is vector

fn Complex.polar(magnitude: F64, turns: F64) -> Complex {
  unit = space.direction(tau * turns)
  Complex { re: unit.x, im: unit.y } * magnitude
}

fn Complex.times(self, other: Complex) -> Complex {
  Complex { re: @re * other.re - @im * other.im, im: @re * other.im + @im * other.re }
}

fn Complex.magnitude(self) -> F64 { @re.hypot(@im) }

// An element that radiates, with what its channel puts out from the codes and before quantizing.
data Source { element: Element, coded: Complex, exact: Complex }

fn sources(table: WeightTable) -> List<Source> {
  design = table.design

  // An element that's too weak has only a drive, and one that's raised may have only a code.
  in_use = table.weights.filter(weight => weight.exact.drive > 0.0 or weight.attenuator_code > 0)
  in_use.map(weight => {
    channel = design.channel(weight.exact.element)
    Source {
      element: weight.exact.element,
      coded: Complex.polar(
        design.attenuator.drive(weight.attenuator_code) * channel.gain,
        design.shifter.turns(weight.phase_code) + channel.turns,
      ),
      exact: Complex.polar(weight.exact.drive * channel.gain, weight.exact.turns + channel.turns),
    }
  })
}

// Returns the field's magnitude toward a unit vector, from the codes and from the exact weights.
fn field(design: Design, radiating: [Source], toward: Vector) -> (F64, F64) {
  turns_per_meter = toward / design.wavelength()
  var coded = Complex { re: 0.0, im: 0.0 }, exact = Complex { re: 0.0, im: 0.0 }
  for source in radiating {
    gain = design.pattern.gain(source.element.to_local(toward))
    if gain == 0.0 { continue }
    arrival = Complex.polar(gain, source.element.position.dot(turns_per_meter))
    coded += source.coded * arrival
    exact += source.exact * arrival
  }

  (coded.magnitude(), exact.magnitude())
}

// Returns the field in the steering direction before quantizing, and then the uncalibrated design's
// on perfect channels. There the signals are all in step, so their magnitudes add.
pub fn beam_fields(table: WeightTable) -> (F64, F64) {
  design = table.design
  var calibrated = 0.0, ideal = 0.0
  for weight in table.weights {
    exact = weight.exact
    gain = design.pattern.gain(excitation.local_beam(exact.element, design.beam))
    calibrated += exact.drive * design.channel(exact.element).gain * gain
    ideal += exact.amplitude * gain
  }

  (calibrated, ideal)
}

// The azimuth cut leaves the beam level, and the elevation cut leaves it toward +z.
pub type Plane = azimuth | elevation

// The field's magnitude at equal steps around a full circle. The beam is at the middle sample,
// whose index is half the size. A lone element at full drive, on a channel of the median gain,
// gives 1 at its boresight.
pub data Cut { plane: Plane, coded: List<F64>, exact: List<F64> }

// Returns how far a sample is from the beam, in degrees.
pub fn sample_angle(index: Int, count: Int) -> F64 { 360.0 * F64(index - count / 2) / F64(count) }

pub fn cut(table: WeightTable, plane: Plane) -> Cut {
  design = table.design
  radiating = sources(table)
  frame = design.beam.frame()
  sideways = match plane {
    :azimuth => frame.x
    :elevation => frame.y
  }

  count = sample_count(design, radiating)
  fields = parallel.filled_by(count, index => {
    turned = space.direction_from_degrees(sample_angle(index, count))
    field(design, radiating, frame.z * turned.x + sideways * turned.y)
  })

  Cut { plane, coded: fields.map(pair => pair.0), exact: fields.map(pair => pair.1) }
}

// An aperture of n wavelengths has lobes that are at least 1/n radians wide.
fn sample_count(design: Design, radiating: [Source]) -> Int {
  bounds = space.Bounds.from_points(radiating.map(source => source.element.position))
  lobes = tau * bounds.size().length() / design.wavelength()
  needed = (lobes * samples_per_lobe).to_int() else panic("a design's size is limited")
  max(needed.round_up(4), min_samples)
}
