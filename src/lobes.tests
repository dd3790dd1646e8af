import ./design { Design }
import ./far_field { Plane }
import ./model
import ./samples { Extreme, ring }
import ./surface { Direction, Grid, Surface }
import ./weights

fn measured(shape: fn(F64) -> F64) -> Lobes? {
  measure(List.filled_by(3600, index => shape(sample_angle(index, 3600))))
}

fn bump(angle: F64, center: F64) -> F64 { (-(angle - center).powi(2) / 50.0).exp() }

test "a sinc's peak, width and sidelobe, even between samples" {
  lobes =
    measured(angle => ((angle - 1.234).sin() / (angle - 1.234)).abs()) else panic("it has one")
  expect lobes.peak_offset.is_near(1.234, 0.001)
  expect lobes.width.is_near(2.783, 0.003)
  expect lobes.sidelobe_db is some(level) and level.is_near(-13.26, 0.02)
}

test "a grating lobe that's higher than the beam is reported above 0 dB" {
  behind = each(-180.0, -60.0, 179.9)
  lobes = measured(angle => bump(angle, -2.0) + 2.0 * bump(angle, behind)) else panic("it has one")
  expect lobes.peak_offset.is_near(-2.0, 0.001)
  expect lobes.sidelobe_db is some(level) and level.is_near(6.02, 0.01)
}

test "a lone lobe has no sidelobes" {
  lobes = measured(angle => max(angle.to_radians().cos(), 0.0)) else panic("it has one")
  expect lobes.width.is_near(90.0, 0.001)
  expect lobes.sidelobe_db is none
}

type Offset = Int where -30 <= it <= 30

test "nothing is stronger than the beam and its sidelobe admit" (a: Offset, b: Offset, gain: u8) {
  levels = List.filled_by(3600, index => {
    angle = sample_angle(index, 3600)
    bump(angle, 0.0) + F64(gain) / 32.0 * bump(angle, F64(a)) + bump(angle, F64(b)) / 2.0
  })

  lobes = measure(levels) else panic("it has one")
  peak = levels[1800 + ((lobes.peak_offset * 10.0).round().to_int() else panic("it's an angle"))]
  admitted_db = max(lobes.sidelobe_db else 0.0, 0.0)
  expect decibels((levels.max() else panic("it isn't empty")) / peak) <= admitted_db + 0.05
}

// A level that's some steps of 3 dB below the beam's, and then some ripples of 0.03 dB. So a dip is
// often just over or just under 0.1 dB, and a sample just inside or outside the half-power points.
type Depth { steps: Steps, ripples: Ripples }
type Steps = Int where 0 <= it <= 2
type Ripples = Int where 0 <= it <= 7

test "the sidelobe is the highest peak with a dip of over 0.1 dB each way" (depths: List<Depth>) {
  // These go once around the circle from the beam, and end at it again.
  around: List<F64> =
    [0.0] + depths.map(depth => -3.0 * F64(depth.steps) - 0.03 * F64(depth.ripples)) + [0.0]
  size = around.size - 1
  levels = List.filled_by(size, i => model.from_db(around[(i - size / 2).floor_mod(size)]))

  var highest: F64? = none
  for index in 1..size {
    level = around[index]
    is_peak = level >= around[index - 1] and level >= around[index + 1]
    is_parted = [around[..index], around[index + 1..]].all(way => {
      way.any(db => db < -3.0103) and way.any(db => db < level - 0.1)
    })

    if is_peak and is_parted { highest = max(highest else level, level) }
  }

  expect measure(levels)?.sidelobe_db.map(db => db.round_to(6)) == highest.map(db => db.round_to(6))
}

test "a broad lobe that's finely sampled isn't its own sidelobe" {
  count = 400_000
  levels = List.filled_by(count, i => max((sample_angle(i, count) - 20.0).to_radians().cos(), 0.0))
  expect measure(levels) is some(lobes) and lobes.sidelobe_db is none
}

type Degrees = Int where -89 <= it <= 89
type Decades = Int where -250 <= it <= 8

// Expects the figures of a lobe of cos^`exponent` whose top is `scale`. There may be a spike of 1
// behind it.
fn check_lobe(count: Int, exponent: F64, center: F64, scale: F64, has_spike: Bool) {
  var levels = List.filled_by(count, index => {
    scale * max((sample_angle(index, count) - center).to_radians().cos(), 0.0).pow(exponent)
  })

  if has_spike { levels[0] = 1.0 }
  if levels[count / 2] == 0.0 {
    expect measure(levels) is none
    return
  }

  lobes = measure(levels) else panic("it has one")
  expect lobes.peak_offset.is_near(center, 0.01)
  expect lobes.width.is_near(2.0 * F64(0.5).pow(0.5 / exponent).acos().to_degrees(), 0.01)
  if has_spike {
    expect lobes.sidelobe_db is some(level) and level.is_near(-20.0 * scale.log10(), 0.01)
  } else {
    expect lobes.sidelobe_db is none
  }
}

test "a lobe is measured from its top, however far off or faint it is" (
  center: Degrees,
  decades: Decades,
  has_spike: Bool,
) {
  exponent = each(0.1, 1.0, 20.0, 700.0)
  check_lobe(3600, exponent, F64(center) + 0.03, F64(10.0).powi(decades), has_spike)
}

test "a lobe is measured from its top, however finely it's sampled" {
  (exponent, center) = each((0.1, 20.0), (20.0, -70.0), (700.0, 69.75), (700.0, -69.75))
  check_lobe(400_000, exponent, center, 1.0, has_spike: false)
}

test "a lobe that's 6,000 dB below another still has real figures" {
  check_lobe(3600, 1.0, 20.0, 1e-310, has_spike: true)
}

test "a lobe of the smallest float is as wide as a strong one" {
  expect measured(angle => if angle == 0.0 { 5e-324 } else { 0.0 })
    == measured(angle => if angle == 0.0 { 1.0 } else { 0.0 })
}

test "a flat top is measured from the steering direction, even beside a higher step" {
  count = each(3600, 40_000)
  levels = List.filled_by(count, index => {
    angle = sample_angle(index, count)
    if angle.abs() > 90.0 { 0.0 } else if angle > 30.0 { 2.0 } else { 1.0 + 1e-15 * angle.sin() }
  })

  expect measure(levels)?.peak_offset == 0.0
}

test "a null in the steering direction has no main lobe, even if rounding leaves a trace" {
  left_over = each(0.0, 1e-16)
  expect measured(angle => angle.to_radians().sin().abs() + left_over) is none
}

test "a tall column's beam is found from where its field underflows" {
  // Here the field is a few of the smallest floats, so rounding makes it jitter as it rises.
  azimuth = each(69.76, 69.78, 69.8, -69.8)
  design = Design {
    ..ring,
    surface: Surface { radius: 100.0 },
    grid: Grid { rows: 2, columns: 1, row_spacing: 1000.0 },
    pattern: :cosine(700.0, 700.0),
    weighting: :taper_only,
    beam: Direction { azimuth, elevation: 0.0 },
    cutoff: 75.0,
  }

  lobes = measure(far_field.cut(weights.compute(design), :azimuth).coded) else panic("no beam")
  expect lobes.peak_offset.is_near(-azimuth, 0.01) and lobes.sidelobe_db is none
}

test "any design's cuts have only real figures" (extreme: Extreme, plane: Plane) {
  table = weights.compute(extreme.design(wavelengths: 30.0))
  lobes = measure(far_field.cut(table, plane).coded) else return
  expect [lobes.peak_offset, lobes.width, lobes.sidelobe_db else 0.0].all(x => x.is_finite())
}

test "a flat or silent pattern has no main lobe" {
  expect measured(angle => 1.0 + 1e-15 * angle.sin()) is none
  expect measured(_ => 0.0) is none
}

test "a ring that's stronger to its sides than along its axis has sidelobes" {
  design = Design {
    ..ring,
    surface: Surface { radius: 1.0, half_angle: 15.0 },
    pattern: :cosine(2.0, 2.0),
    beam: Direction { azimuth: 0.0, elevation: 90.0 },
    cutoff: 75.0,
  }

  levels = far_field.cut(weights.compute(design), :elevation).coded
  strongest_db = decibels((levels.max() else panic("a cut isn't empty")) / levels[1800])
  expect strongest_db > 3.0
  expect measure(levels)?.sidelobe_db is some(level) and level.is_near(strongest_db, 1e-9)
}
