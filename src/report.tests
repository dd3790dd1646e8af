import ./calibration { CorrectionDb, GainDb, Reading }
import ./far_field { sample_angle }
import ./hardware { Attenuator, MaxCode }
import ./pattern { ElementPattern }
import ./samples { Extreme, Sketch, Survey, calibrated, faulty_ring, ring, with_min_code }
import ./surface { Direction, Grid, Surface }
import ./svg_reader { to_number }

test "the summary tells the elements beyond the horizon from those that are too weak" {
  coarse = Design { ..ring, taper: :hann, attenuator: Attenuator { max_code: 3 } }
  expect summary(weights.compute(coarse), [])
    == "elements: 12\nactive: 3\ninactive: 9 (7 beyond the horizon, 2 too weak)\n"
}

test "with a calibration, the summary and the table say which elements are dead" {
  table = weights.compute(faulty_ring())
  expect summary(table, []).lines()[2] == "inactive: 10 (7 beyond the horizon, 1 too weak, 2 dead)"
  expect table_csv(table).lines()[5].starts_with("0,4,0,32,dead,0.000000,180.000,60.000,")
  expect summary(weights.compute(calibrated(ring, [])), []).lines()[2]
    == "inactive: 7 (7 beyond the horizon, 0 too weak, 0 dead)"
}

test "the raised count leaves out the dead, those beyond the horizon and those already there" {
  expect summary(weights.compute(with_min_code(faulty_ring(), 63)), []).lines()[1..4] == [
    "active: 3",
    "inactive: 9 (7 beyond the horizon, 0 too weak, 2 dead)",
    "raised: 1 to code 63",
  ]
}

test "a lowest code's line counts the codes that differ, and the calibration's line stays" (
  sketch: Sketch,
  survey: Survey,
  wanted: MaxCode,
) {
  design = survey.of(sketch.design())
  min_code = min(wanted, design.attenuator.max_code)
  before = weights.compute(with_min_code(design, none))
  after = weights.compute(with_min_code(design, min_code))
  var changed = 0
  for index, weight in after.weights {
    if weight.attenuator_code != before.weights[index].attenuator_code { changed += 1 }
  }

  expect summary(after, []).lines()[3..]
    == ["raised: {changed} to code {min_code}", summary(before, []).lines()[3]]
}

fn calibration_line(design: Design) -> Text {
  summary(weights.compute(design), []).lines().last() else panic("a summary isn't empty")
}

test "the last line counts over the whole grid, and gives the change in the beam" {
  (readings, expected): (List<Reading?>, Str) = each(
    ([], "0 listed, 0 dead, 0 limited, beam 0.0 dB"),
    ([:working(-0.04, 90.0), none, none], "4 listed, 0 dead, 0 limited, beam 0.0 dB"),

    // The five elements in view give 0.5, 0.866, 1, 0.866 and 0.5, and here the middle one is lost.
    ([:dead, none, none, none, none, none], "2 listed, 2 dead, 0 limited, beam -2.7 dB"),

    // Here the middle one is 20 dB down, and the others are turned down by 6 dB.
    (
      [:working(-20.0, 0.0), none, none, none, none, none],
      "2 listed, 0 dead, 2 limited, beam -8.1 dB",
    ),
    ([:dead], "12 listed, 12 dead, 0 limited, no beam"),
  )
  expect calibration_line(calibrated(ring, readings)) == "calibration: {expected}"
}

test "a beam that's stronger than the median's has no plus sign" {
  in_view: List<Reading?> =
    List.filled_by(12, column => if 4 <= column <= 8 { :working(2.0, 0.0) } else { none })
  expect calibration_line(calibrated(ring, in_view)).ends_with(" limited, beam 2.0 dB")
}

test "channels that aren't listed count as limited" {
  expect calibration_line(calibrated(ring, [:working(7.0, 0.0), :working(7.0, 0.0), none]))
    .starts_with("calibration: 8 listed, 0 dead, 4 limited, ")
}

test "an element that's on but silent toward the beam gives no beam" {
  (pattern, turned) =
    each((ElementPattern.cardioid, 180.0), (ElementPattern.cosine(0.0, 0.0), 90.0))
  silent = Design {
    ..ring,
    surface: Surface { radius: 1.0, half_angle: each(0.0, 20.0, 35.0) },
    grid: Grid { rows: 1, columns: 1, row_spacing: 0.5 },
    pattern,
    weighting: :taper_only,
    cutoff: 180.0,
  }

  lean = if turned == 180.0 { -silent.surface.half_angle } else { 0.0 }
  beam = Direction { azimuth: turned, elevation: lean }
  expect calibration_line(calibrated(Design { ..silent, beam }, [])).ends_with(" limited, no beam")
}

test "any calibrated design's last line has only real numbers" (extreme: Extreme) {
  line = calibration_line(extreme.survey.of(extreme.design(wavelengths: 100_000.0)))
  (_, some(level)) = line.cut_text(" limited, beam ") else {
    expect line.ends_with(" limited, no beam")
    return
  }

  expect to_number(level.trim_suffix(" dB")).is_finite() and level != "-0.0 dB"
}

// A main lobe whose field falls by a tenth with each degree, and a sidelobe at 90 degrees.
fn two_lobes(center: F64, sidelobe: F64) -> List<F64> {
  List.filled_by(360, index => {
    angle = sample_angle(index, 360)
    if angle == 90.0 { sidelobe } else { max(1.0 - (angle - center).abs() / 10.0, 0.0) }
  })
}

test "a cut is described by what the codes give, and not by the exact weights" {
  cut = Cut { plane: :azimuth, coded: two_lobes(-2.0, 0.1), exact: two_lobes(0.0, 0.001) }
  expect describe_lobes(cut) == "beamwidth 5.86°, peak offset -2.00°, highest sidelobe -20.0 dB"
  expect describe_lobes(Cut { ..cut, coded: List.filled(360, 0.0) }) == "no beam"
}

test "each line of the CSV reads back as its element's weight" (sketch: Sketch) {
  design = sketch.design()
  table = weights.compute(design)
  lines = table_csv(table).lines().map(line => line.split(',').map(cell => "{cell}"))
  expect lines.size == 1 + sketch.rows * sketch.columns
  for index, weight in table.weights {
    [row, column, attenuator, phase, status, amplitude, degrees, off_axis, x, y, z] =
      lines[index + 1] else panic("a line has 11 cells")
    expect (row.to_int(), column.to_int()) == (index / sketch.columns, index % sketch.columns)
    expect (attenuator.to_int(), phase.to_int()) == (weight.attenuator_code, weight.phase_code)
    expect status == weight.status().name

    exact = weight.exact
    expect to_number(amplitude).is_near(exact.drive, 5.01e-7)
    expect to_number(off_axis).is_near(exact.off_axis, 5.01e-4)
    for axis, cell in [x, y, z] {
      expect to_number(cell).is_near(exact.element.position.component(axis), 5.01e-7)
    }

    turns_apart = to_number(degrees) / 360.0 - exact.turns
    expect 0.0 <= to_number(degrees) < 360.0
    expect turns_apart.is_near(turns_apart.round(), 5.01e-4 / 360.0)
  }
}

test "perfect channels give the same table as no calibration" (
  sketch: Sketch,
  extreme: Extreme,
  gain: GainDb,
  max_correction: CorrectionDb,
) {
  design =
    each(sketch.design(), Design { ..extreme.design(wavelengths: 100_000.0), calibration: none })
  expected = table_csv(weights.compute(design))
  perfect: List<List<Reading?>> = [[], [:working(0.0, 0.0), none], [:working(gain, -0.0)]]
  for readings in perfect {
    expect table_csv(weights.compute(calibrated(design, readings, max_correction))) == expected
  }
}

test "a tiny negative number has no minus sign" {
  expect [-0.004, -0.0, -0.006].map(value => fixed(value, 2)) == ["0.00", "0.00", "-0.01"]
}

test "a picture's caption gives the whole design" {
  cone = Design {
    ..ring,
    surface: Surface { radius: 2.0, half_angle: 20.0 },
    grid: Grid { rows: 3, columns: 4, row_spacing: 0.5, arc: 120.0 },
    frequency: 10.0,
    taper: :taylor(30.0),
    weighting: :taper_only,
    beam: Direction { azimuth: -40.0, elevation: 5.0 },
    attenuator: Attenuator { max_code: 31, step_db: 0.25 },
  }

  (array, steering) = describe_design(cone)
  expect array.split_text(" · ").list() == [
    "20° cone of radius 2 m",
    "3 × 4 elements over 120°",
    "row spacing 0.5 m",
    "10 GHz",
    "element cos:1",
  ]
  expect steering.split_text(" · ").list() == [
    "Beam at azimuth -40°, elevation 5°",
    "cutoff 60°",
    "taper taylor:30",
    "weighting taper-only",
    "attenuator codes 0 to 31, 0.25 dB apart",
    "64 phase codes",
  ]
  expect describe_design(ring).0.starts_with("Cylinder of radius 1 m")
  expect describe_design(ring).1.contains("attenuator codes 0 to 63, linear")
}
