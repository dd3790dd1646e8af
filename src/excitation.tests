import ./model
import ./samples { Sketch, Survey, calibrated, ring }
import ./surface { Grid, Surface }

fn drives(design: Design) -> List<F64> { excite(design).map(excited => excited.drive.round_to(4)) }

test "an element that's exactly at the cutoff stays on, on both sides" {
  expect drives(ring) == [0.0, 0.0, 0.0, 0.0, 1.0, 1.0, 1.0, 1.0, 1.0, 0.0, 0.0, 0.0]
  expect drives(Design { ..ring, cutoff: 59.999999 })[4..9] == [0.0, 1.0, 1.0, 1.0, 0.0]
}

test "each weighting uses the element's gain in its own way" {
  narrow = Design { ..ring, pattern: :cosine(2.0, 0.5) }
  expect drives(Design { ..narrow, weighting: :taper_only })[6..9] == [1.0, 1.0, 1.0]
  expect drives(Design { ..narrow, weighting: :matched })[6..9] == [1.0, 0.75, 0.25]
  expect drives(Design { ..narrow, weighting: :equalize })[6..9] == [0.5, 0.5774, 1.0]
}

test "equalizing boosts a nearly blind element by only 20 dB" {
  expect drives(Design { ..ring, pattern: :cosine(40.0, 40.0) })[6..9] == [0.1, 1.0, 1.0]
}

test "equalizing turns down a cone's crowded upper rows" {
  cone = Design {
    ..ring,
    surface: Surface { radius: 1.0, half_angle: 30.0 },
    grid: Grid { rows: 3, columns: 1, row_spacing: 0.5 },
  }

  expect drives(cone) == [1.0, 0.75, 0.5]
}

test "the taper spans the elements in view, and half a spacing beyond them" {
  column = Design { ..ring, grid: Grid { rows: 3, columns: 1, row_spacing: 0.5 }, taper: :cosine }
  expect drives(column) == [0.5, 1.0, 0.5]

  // The aperture reaches sin 60° + (pi / 12) cos 60° = 0.9969 m to each side.
  expect drives(Design { ..ring, taper: :cosine })[4..9] == [0.2048, 0.7054, 1.0, 0.7054, 0.2048]
}

test "a beam that only grazes the elements switches none on" {
  beam = Direction { azimuth: 10.0, elevation: 90.0 }
  grazing = Design { ..ring, beam, cutoff: 90.0, weighting: each(:equalize, :matched) }
  expect drives(grazing) == List.filled(12, 0.0)
}

test "an aperture that's edge-on is tapered along its length" {
  edge_on = Design {
    ..ring,
    grid: Grid { rows: 3, columns: 1, row_spacing: 0.5 },
    beam: Direction { azimuth: 90.0, elevation: 0.0 },
    cutoff: 90.0,
    taper: :cosine,
    weighting: :taper_only,
  }

  expect drives(edge_on) == [0.5, 1.0, 0.5]
}

test "a mast that's steered along its axis isn't silenced by a taper" {
  end_fire = Design {
    ..ring,
    pattern: :isotropic,
    beam: Direction { azimuth: 0.0, elevation: each(90.0, -90.0) },
    cutoff: 90.0,
    taper: :hann,
    weighting: :matched,
  }

  expect drives(end_fire).all(share => share > 0.0)
}

test "elements that are off don't change the others, whatever switched them off" (sketch: Sketch) {
  // A higher exponent could make an element that's on look as if it's off.
  design = Design { ..sketch.design(), pattern: each(:isotropic, :cardioid, :cosine(1.0, 0.5)) }
  on = excite(Design { ..design, taper: :uniform }).filter(excited => excited.drive > 0.0)
  tightest = on.map(excited => excited.off_axis).max() else return
  expect drives(design) == drives(Design { ..design, cutoff: tightest })
}

test "an element on the rim of a narrow aperture doesn't get a negative drive" {
  sliver = Design {
    ..ring,
    surface: Surface { radius: 0.3 },
    grid: Grid { rows: 1, columns: 3, row_spacing: 0.5, arc: each(2.0, 0.001) },
    beam: Direction { azimuth: 90.0, elevation: 0.0 },
    cutoff: 180.0,
    taper: :cosine,
    weighting: :taper_only,
  }

  expect excite(sliver).map(excited => excited.drive) == [1.0, 0.0, 1.0]
}

test "angles and phases match spherical trigonometry" (sketch: Sketch) {
  design = sketch.design()
  lean = design.surface.half_angle.to_radians()
  elevation = design.beam.elevation.to_radians()
  for excited in excite(design) {
    apart = (excited.element.azimuth - design.beam.azimuth).to_radians()
    cosine = lean.cos() * elevation.cos() * apart.cos() + lean.sin() * elevation.sin()
    expect excited.off_axis.to_radians().cos().is_near(cosine, 1e-9)

    slant = 0.01 * F64(excited.element.row)
    head_start = (0.1 - slant * lean.sin()) * elevation.cos() * apart.cos()
      + slant * lean.cos() * elevation.sin()
    expect excited.turns.is_near(-head_start / 0.0299792458, 1e-9)
  }
}

test "drives run from 0 to 1, and the strongest is 1" (sketch: Sketch) {
  all = excite(sketch.design()).map(excited => excited.drive)
  expect all.all(share => 0.0 <= share <= 1.0)
  expect all.has(1.0) or all.all(share => share == 0.0)
}

// The claims would allow any drives whose strongest is 1, or none at all.
test "drives match a plain model of each weighting" (sketch: Sketch) {
  design = model.mild_design(sketch)
  beam = model.unit(design.beam.azimuth, design.beam.elevation)
  all = excite(design)
  factors = List.filled_by(all.size, index => {
    if all[index].off_axis > design.cutoff { return 0.0 }
    radiator = model.radiator(design, index)
    parts = radiator.parts(beam).map(part => part.round_to(13))  // `local_beam` rounds them too.
    (facing, gain) = (parts.z, model.gain(design, parts))
    match design.weighting {
      :taper_only => 1.0
      :matched => gain
      :equalize => if facing > 0.0 { radiator.radius * min(facing / gain, 10.0) } else { 0.0 }
    }
  })

  var on = List<Element>()
  for index, excited in all {
    if factors[index] > 0.0 { on.push(excited.element) }
  }

  aperture = Aperture.of(design, on)
  expected = List.filled_by(all.size, index => {
    if factors[index] == 0.0 { return 0.0 }
    (across, up) = aperture.locate(all[index].element)
    design.taper.at(across) * design.taper.at(up) * factors[index]
  })

  strongest = expected.max() else panic("a grid isn't empty")
  for index, excited in all {
    relative_to_strongest = if strongest > 0.0 { expected[index] / strongest } else { 0.0 }
    expect excited.drive.is_near(relative_to_strongest, 1e-9)
  }
}

test "an amplitude is the drive that there would be with no calibration" (
  sketch: Sketch,
  survey: Survey,
) {
  design = sketch.design()
  expected = excite(design).map(excited => excited.drive)
  for given in [design, survey.of(design)] {
    expect excite(given).map(excited => excited.amplitude) == expected
  }
}

test "a drive is the unrounded amplitude over its channel's gain" (sketch: Sketch, survey: Survey) {
  design = sketch.design()
  (plain, channels) = (excite(design), model.channels(design, survey))
  in_use = plain.filter(excited => untapered(design, excited.element, excited.held_off) > 0.0)
  aperture = Aperture.of(design, in_use.map(excited => excited.element))
  strengths =
    plain.map(excited => F64(strength(design, aperture, excited.element, excited.held_off)))
  full = strengths.max() else panic("a grid isn't empty")
  needed = List.filled_by(plain.size, index => {
    channel = channels[index] else return 0.0
    if plain[index].amplitude == 0.0 { return 0.0 }
    strengths[index] / full / model.from_db(channel.corrected_db)
  })

  strongest = needed.max() else panic("a grid isn't empty")
  for index, excited in excite(survey.of(design)) {
    expected = if strongest > 0.0 { needed[index] / strongest } else { 0.0 }
    expect excited.drive.is_near(expected, 1e-9)
  }
}

test "no calibration boosts an amplitude that rounds to 0" {
  // The amplitudes in view are 1 in the middle, 0.866^200 beside it, and far less at the ends.
  narrow = Design { ..ring, pattern: :cosine(200.0, 200.0), weighting: :matched }
  boosted = calibrated(narrow, [none, :working(-100.0, 0.0), none, none], max_correction: 100.0)
  expect excite(boosted)[5..7].map(excited => excited.drive) == [0.0, 1.0]
}
