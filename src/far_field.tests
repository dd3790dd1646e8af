import math { pi }
import ./hardware { Attenuator, PhaseShifter }
import ./lobes
import ./model { Signal }
import ./samples { Sketch, Survey, calibrated, ring, with_min_code }
import ./surface { Direction, Grid }

test "a steered column has the textbook pattern of a line array" {
  column = Design {
    ..ring,
    grid: Grid { rows: 8, columns: 1, row_spacing: 0.5 },
    pattern: :isotropic,
    beam: Direction { azimuth: 0.0, elevation: 30.0 },
  }

  pattern = cut(weights.compute(column), :elevation)
  for index, level in pattern.coded {
    half_step = pi / 2.0 * ((30.0 + sample_angle(index, 3600)).to_radians().sin() - 0.5)
    expected = if half_step.abs() < 1e-9 { 8.0 } else { (8.0 * half_step).sin() / half_step.sin() }
    expect level.is_near(expected.abs(), 1e-6)
    expect pattern.exact[index].is_near(expected.abs(), 1e-6)
  }
}

test "an element's pattern turns with it" {
  // The two elements face -45 and 45 degrees, and only the second is within the horizon.
  pair = Design {
    ..ring,
    grid: Grid { rows: 1, columns: 2, row_spacing: 0.5, arc: 180.0 },
    pattern: :cosine(1.0, 2.0),
    beam: Direction { azimuth: 45.0, elevation: 0.0 },
  }

  at_60_degrees = each(1200, 2400)
  expect cut(weights.compute(pair), :azimuth).coded[at_60_degrees].is_near(0.5, 1e-9)
  expect cut(weights.compute(pair), :elevation).coded[at_60_degrees].is_near(0.25, 1e-9)

  off_center = weights.compute(Design { ..pair, beam: Direction { azimuth: 25.0, elevation: 0.0 } })
  expect cut(off_center, :azimuth).coded[2000].is_near(1.0, 1e-9)
}

test "elements that are edge-on to a whole cut add nothing to it" {
  // Two columns are exactly 90 degrees from the beam, and the cutoff decides whether they're on.
  design = Design {
    ..ring,
    grid: Grid { rows: 4, columns: 12, row_spacing: 0.5 },
    pattern: each(:cosine(0.0, 0.0), :cosine(0.1, 0.1)),
    weighting: :taper_only,
    beam: Direction { azimuth: each(15.0, 45.0, 75.0), elevation: 10.0 },
  }

  with_them = cut(weights.compute(Design { ..design, cutoff: 90.0 }), :elevation)
  without = cut(weights.compute(Design { ..design, cutoff: 89.0 }), :elevation)
  expect lobes.measure(with_them.coded) == lobes.measure(without.coded)
}

test "the coded pattern comes from the codes" {
  crude = Design {
    ..ring,
    weighting: :matched,
    attenuator: Attenuator { max_code: 1 },
    shifter: PhaseShifter { code_count: 1 },
  }

  pattern = cut(weights.compute(crude), :azimuth)
  expect pattern.exact[1800].is_near(3.0, 1e-9)

  // All five are at full drive and phase 0. The outer two cancel the middle one.
  expect pattern.coded[1800].is_near(F64(3.0).sqrt(), 1e-9)
}

test "exact weights add up fully toward the beam" (sketch: Sketch) {
  design = Design { ..sketch.design(), pattern: :cardioid }
  table = weights.compute(design)
  expected = table.weights.sum(weight => {
    weight.exact.drive * (1.0 + weight.exact.off_axis.to_radians().cos()) / 2.0
  })

  expect field(design, sources(table), design.beam.frame().z).1.is_near(expected, 1e-6)
}

test "a larger array gets more samples" {
  tall = Design { ..ring, grid: Grid { rows: 2, columns: 1, row_spacing: 1000.0 } }
  expect sample_count(tall, sources(weights.compute(tall))) == 100_532
}

test "a cut matches a plain sum over the table's codes" (sketch: Sketch, plane: Plane) {
  design = model.mild_design(Sketch { ..sketch, rows: min(sketch.rows, 3) })
  (azimuth, elevation) = (design.beam.azimuth, design.beam.elevation)
  sideways = match plane {
    :azimuth => model.unit(azimuth + 90.0, 0.0)
    :elevation => model.unit(azimuth, elevation + 90.0)
  }

  table = weights.compute(design)
  signals = table.weights.map(weight => Signal {
    size: design.attenuator.drive(weight.attenuator_code),
    turns: F64(weight.phase_code) / F64(design.shifter.code_count),
  })

  levels = cut(table, plane).coded
  for sample in 7..levels.size by 211 {
    angle = tau * F64(sample) / F64(levels.size) - pi
    toward = model.unit(azimuth, elevation) * angle.cos() + sideways * angle.sin()
    expect levels[sample].is_near(model.field(design, signals, toward), 1e-9)
  }
}

test "channels that are fully corrected radiate the uncalibrated pattern" {
  // The element with the weakest channel is at full drive, so the whole pattern is 5 dB down.
  measured = calibrated(ring, [:working(-5.0, 100.0), :working(3.0, -700.0), none])
  plane = each(Plane.all)
  plain = cut(weights.compute(ring), plane).exact
  for index, level in cut(weights.compute(measured), plane).exact {
    expect level.is_near(plain[index] * model.from_db(-5.0), 1e-9)
  }
}

test "both curves match a plain sum through the measured channels" (
  sketch: Sketch,
  survey: Survey,
) {
  design = survey.of(model.mild_design(Sketch { ..sketch, rows: min(sketch.rows, 3) }))
  (table, channels) = (weights.compute(design), model.channels(design, survey))
  (azimuth, elevation) = (design.beam.azimuth, design.beam.elevation)
  pattern = cut(table, :elevation)
  for is_coded in [true, false] {
    signals = List.filled_by(table.weights.size, index => {
      channel = channels[index] else return Signal { size: 0.0, turns: 0.0 }
      weight = table.weights[index]
      (drive, shift) = if is_coded {
        (design.attenuator.drive(weight.attenuator_code), design.shifter.turns(weight.phase_code))
      } else {
        (weight.exact.drive, weight.exact.turns)
      }

      Signal {
        size: drive * model.from_db(channel.gain_db),
        turns: shift + channel.degrees / 360.0,
      }
    })

    scale = signals.sum(signal => signal.size)
    levels = if is_coded { pattern.coded } else { pattern.exact }
    for sample in 7..levels.size by 211 {
      toward = model.unit(azimuth, elevation + 360.0 * F64(sample) / F64(levels.size) - 180.0)
      expect levels[sample].is_near(model.field(design, signals, toward), 1e-9 * scale)
    }
  }
}

test "the beam's fields are the exact pattern's, with and without the calibration" (
  sketch: Sketch,
  survey: Survey,
) {
  plain = model.mild_design(sketch)
  (measured, beam) = (survey.of(plain), plain.beam.frame().z)
  table = weights.compute(measured)
  radiating = sources(table)
  (through_channels, ideal) = beam_fields(table)
  scale = radiating.sum(source => source.exact.magnitude())
  expect through_channels.is_near(field(measured, radiating, beam).1, 1e-9 * scale)
  expect ideal.is_near(field(plain, sources(weights.compute(plain)), beam).1, 1e-9)
}

test "a raised element radiates from its code, even if its drive is 0" {
  // Seven elements are in view, and `equalize` gives the two that are edge-on no drive.
  design = Design {
    ..ring,
    pattern: :isotropic,
    cutoff: 90.0,
    shifter: PhaseShifter { code_count: 4_294_967_296 },
  }

  plain = cut(weights.compute(design), :azimuth)
  raised = cut(weights.compute(with_min_code(design, 63)), :azimuth)
  expect raised.coded[1800].is_near(7.0, 1e-9)
  expect raised.exact == plain.exact
}
