import ./calibration { Reading }
import ./hardware { Attenuator, MaxCode }
import ./model
import ./samples { Extreme, Few, Sketch, Survey, calibrated, faulty_ring, ring, with_min_code }
import ./surface { Direction, Grid, Surface }

test "a ring's codes, worked out by hand" {
  weights = compute(Design { ..ring, weighting: :matched }).weights[3..10]
  expect weights.map(weight => weight.attenuator_code) == [0, 32, 55, 63, 55, 32, 0]

  // The elements are 0, 0.5, 0.866 and 1 wavelength ahead of the axis.
  expect weights.map(weight => weight.phase_code) == [0, 32, 9, 0, 9, 32, 0]
}

test "an element that rounds to code 0 is counted as inactive" {
  coarse = Design { ..ring, taper: :hann, attenuator: Attenuator { max_code: 3 } }
  expect compute(coarse).counts() == Counts { active: 3, beyond_horizon: 7, too_weak: 2, dead: 0 }
}

test "a dead channel is counted as dead, unless it's beyond the horizon" {
  table = compute(faulty_ring())
  expect table.weights[..9].map(weight => weight.status())
    == List.filled(4, Status.beyond_horizon) + [:dead, :too_weak, :active, :active, :dead]
  expect table.counts() == Counts { active: 2, beyond_horizon: 7, too_weak: 1, dead: 2 }
}

test "toward the beam, every signal arrives within half a code of in step" (sketch: Sketch) {
  design = sketch.design()
  (azimuth, elevation) = (design.beam.azimuth.to_radians(), design.beam.elevation.to_radians())
  count = F64(design.shifter.code_count)
  for weight in compute(design).weights {
    at = weight.exact.element.position
    lead = (at.x * azimuth.cos() + at.y * azimuth.sin()) * elevation.cos() + at.z * elevation.sin()
    turns = lead / 0.0299792458 + F64(weight.phase_code) / count
    expect (turns - turns.round()).abs() <= 0.500001 / count + 1e-13
  }
}

test "no active element faces further from the beam than the cutoff" (sketch: Sketch) {
  design = sketch.design()
  lean = design.surface.half_angle.to_radians()
  elevation = design.beam.elevation.to_radians()
  for weight in compute(design).weights {
    apart = (weight.exact.element.azimuth - design.beam.azimuth).to_radians()
    cosine = lean.cos() * elevation.cos() * apart.cos() + lean.sin() * elevation.sin()
    is_beyond = cosine < design.cutoff.to_radians().cos() - 1e-12
    expect is_beyond == (weight.status() == :beyond_horizon)
    if is_beyond { expect weight.attenuator_code == 0 }
  }
}

test "a symmetric array that's steered straight ahead gets symmetric codes" (sketch: Sketch) {
  design = Sketch { ..sketch, azimuth: 0, skew: 0, is_staggered: false }.design()
  codes = compute(design).weights.map(weight => (weight.attenuator_code, weight.phase_code))
  for row in codes.chunks(design.grid.columns) { expect row == row.reversed() }
}

// The claims are about calls that return, and each strength is checked as it's made.
test "any design that's accepted gets a table" (extreme: Extreme) {
  design = extreme.design(wavelengths: 100_000.0)
  expect design.problem() is none
  expect compute(design).weights.size == design.grid.rows * design.grid.columns
}

test "a calibrated ring's codes, worked out by hand" {
  readings: List<Reading?> = [
    :working(-20.0, 90.0),
    :working(6.0, -405.0),
    :dead,
    :working(-3.0, 0.0),
    none,
    none,
  ]
  weights =
    compute(calibrated(ring, [none, none, none, none] + readings + [none, none])).weights[4..9]

  // The first is limited to a boost of 6 dB, so the others are 12, 3 and 6 dB below it.
  expect weights.map(weight => weight.attenuator_code) == [63, 16, 0, 45, 32]

  // With no calibration, these are 32, 9, 0, 9 and 32.
  expect weights.map(weight => weight.phase_code) == [16, 17, 0, 9, 32]
}

test "no calibration switches on an element that's off, or changes a dead one's phase" (
  sketch: Sketch,
  survey: Survey,
) {
  design = sketch.design()
  (plain, channels) = (compute(design).weights, model.channels(design, survey))
  for index, weight in compute(survey.of(design)).weights {
    if channels[index] is none or plain[index].status() == :beyond_horizon {
      expect weight.attenuator_code == 0
    } else if plain[index].exact.drive == 0.0 {
      expect weight.attenuator_code == (design.attenuator.min_code else 0)
    }

    if channels[index] is none { expect weight.phase_code == plain[index].phase_code }
  }
}

test "through its channel, every signal arrives in step" (sketch: Sketch, survey: Survey) {
  design = survey.of(sketch.design())
  beam = model.unit(design.beam.azimuth, design.beam.elevation)
  (channels, count) = (model.channels(design, survey), F64(design.shifter.code_count))
  for index, weight in compute(design).weights {
    channel = channels[index] else continue
    turns = model.radiator(design, index).position.dot(beam) / 0.0299792458
      + channel.degrees / 360.0
      + F64(weight.phase_code) / count
    expect (turns - turns.round()).abs() <= 0.500001 / count + 1e-13
  }
}

fn attenuator_codes(design: Design) -> List<Int> {
  compute(design).weights.map(weight => weight.attenuator_code)
}

test "codes below the lowest are raised to it, and the others stay" {
  // The amplitudes in view are 0.5, 0.866 and 1, and the ring's other elements are beyond the
  // horizon.
  (step_db, min_code, expected) = each(
    (none, 32, [0, 32, 55, 63]),
    (none, 33, [0, 33, 55, 63]),
    (none, 63, [0, 63, 63, 63]),
    (some(0.05), 1, [0, 1, 38, 63]),
    (some(0.05), 40, [0, 40, 40, 63]),
  )
  attenuator = Attenuator { max_code: 63, step_db, min_code }
  expect attenuator_codes(Design { ..ring, weighting: :matched, attenuator })[3..7] == expected
}

test "a lowest code switches on a channel that was too weak, but not one that's dead" {
  design = with_min_code(faulty_ring(), 5)
  expect attenuator_codes(design) == [0, 0, 0, 0, 0, 5, 63, 63, 0, 0, 0, 0]
  expect compute(design).counts() == Counts { active: 3, beyond_horizon: 7, too_weak: 0, dead: 2 }
}

test "an element within the horizon is raised even if its drive is 0" {
  // Two elements are edge-on to the beam, so they have no gain toward it.
  design = Design { ..ring, cutoff: 90.0, weighting: each(:equalize, :matched) }
  expect attenuator_codes(design)[2..4] == [0, 0]
  expect attenuator_codes(with_min_code(design, 5))[2..4] == [0, 5]
}

test "a lowest code changes only the low attenuator codes of working elements in view" (
  sketch: Sketch,
  survey: Survey?,
  wanted: MaxCode,
) {
  plain =
    with_min_code(survey.map(measured => measured.of(sketch.design())) else sketch.design(), none)
  min_code = min(wanted, plain.attenuator.max_code)
  raised = compute(with_min_code(plain, min_code)).weights
  for index, before in compute(plain).weights {
    expected = match before.status() {
      :beyond_horizon | :dead => 0
      :active if before.attenuator_code >= min_code => before.attenuator_code
      :active | :too_weak => min_code
    }

    expect raised[index] == Weight { ..before, attenuator_code: expected }
  }
}

type Tenths = Int where -1000 <= it <= 1000
type StepFifths = Int where 1 <= it <= 15

test "any gain that's measured to 0.1 dB gets the nearest step, and a tie the higher" (
  first: Tenths,
  second: Tenths,
  fifths: StepFifths,
) {
  // The two elements are mirrored, so only their gains set them apart.
  pair = Design {
    ..ring,
    grid: Grid { rows: 1, columns: 2, row_spacing: 0.5, arc: 90.0 },
    beam: Direction { azimuth: 0.0, elevation: 0.0 },
    attenuator: Attenuator { max_code: 255, step_db: F64(fifths) / 5.0 },
  }

  readings: List<Reading?> = [first, second].map(tenths => :working(F64(tenths) / 10.0, 0.0))
  expected = [first, second].map(tenths => {
    max(255 - (tenths - min(first, second) + fifths - 1) / (2 * fifths), 0)
  })

  expect attenuator_codes(calibrated(pair, readings, max_correction: 100.0)) == expected
}

// Returns the linear code that's nearest to a fraction, in whole numbers. A tie goes up.
fn nearest_code(max_code: Int, numerator: Int, denominator: Int) -> Int {
  (2 * max_code * numerator + denominator) / (2 * denominator)
}

type Rows = Int where 1 <= it <= 300

test "a cone's rows get the nearest linear codes, and a tie the higher, however many are dead" (
  dead: Rows?,
  working: Few,
  max_code: Rows,
) {
  // The rows stop one short of the tip, so their amplitudes fall in equal steps toward 0.
  rows = (dead else 0) + working
  cone = Design {
    ..ring,
    surface: Surface { radius: 0.01 * F64(rows), half_angle: 30.0 },
    grid: Grid { rows, columns: 1, row_spacing: 0.02, arc: 1.0 },
    attenuator: Attenuator { max_code },
  }

  readings: List<Reading?> =
    List.filled_by(rows, row => if row < rows - working { :dead } else { none })
  expect attenuator_codes(if dead is none { cone } else { calibrated(cone, readings) })[rows
      - working..]
    == List.filled_by(working, row => nearest_code(max_code, working - row, working))
}

test "a tie that comes from a taper or an element's pattern goes to the higher code" {
  column = Design { ..ring, grid: Grid { rows: 3, columns: 1, row_spacing: 0.5 } }

  // Three elements, at -45, 0 and 45 degrees.
  fan = Design {
    ..ring,
    grid: Grid { rows: 1, columns: 3, row_spacing: 0.5, arc: 135.0 },
    beam: Direction { azimuth: 0.0, elevation: 0.0 },
    weighting: :matched,
  }

  // The first element's drive is this fraction.
  boosted: List<Reading?> = [none, none, :working(-20.0, 0.0)]
  (design, numerator, denominator) = each(
    (Design { ..column, taper: :cosine }, 1, 2),
    (Design { ..column, taper: :hann }, 1, 4),
    (Design { ..column, taper: :hamming }, 31, 100),
    (calibrated(Design { ..column, taper: :hann }, boosted, max_correction: 20.0), 1, 10),
    (Design { ..fan, pattern: :cosine(2.0, 2.0) }, 1, 2),
    (Design { ..fan, pattern: :cosine(14.0, 14.0) }, 1, 128),
    (Design { ..fan, pattern: :cosine(28.0, 28.0) }, 1, 16_384),
  )
  for max_code in [denominator / 2, denominator / 2 * 7] {
    expect attenuator_codes(Design { ..design, attenuator: Attenuator { max_code } })[0]
      == nearest_code(max_code, numerator, denominator)
  }
}

test "a drive that misses halfway by more than rounding isn't a tie" {
  (gain, code) = each((1.500000001, 29), (30.500000001, 0))
  design = Design { ..ring, attenuator: Attenuator { max_code: 31, step_db: 1.0 } }
  expect attenuator_codes(calibrated(design, [none, none, :working(gain, 0.0), none]))[6] == code
}
