// Whole arrays get the sidelobes that their tapers aim for.
import ./design { Design }
import ./far_field { Plane }
import ./hardware { Attenuator, PhaseShifter }
import ./lobes { measure }
import ./samples { ring }
import ./surface { Direction, Grid, Surface }
import ./weights

test "an equalized cylinder has the sidelobes of its taper, wherever it's steered" {
  design = Design {
    ..ring,
    surface: Surface { radius: 5.0 },
    grid: Grid { rows: 16, columns: 96, row_spacing: 0.5 },
    pattern: :cosine(1.5, 1.5),
    taper: :taylor(25.0),
    beam: Direction { azimuth: each(0.0, 131.0), elevation: each(0.0, -30.0) },
    attenuator: Attenuator { max_code: 1023 },
    shifter: PhaseShifter { code_count: 1024 },
  }

  plane = each(Plane.all)
  lobes = measure(far_field.cut(weights.compute(design), plane).coded) else panic("no beam")
  if plane == :elevation and design.beam.elevation != 0.0 {
    // The slope of cos^1.5 pulls a beam that's 8.5 degrees wide about 0.4 degrees toward broadside.
    expect lobes.peak_offset.is_near(0.4, 0.05)
  } else {
    expect lobes.peak_offset.abs() < 0.01
  }

  expect lobes.sidelobe_db is some(level) and level.is_near(-25.0, 1.5)
}

test "a mast with no cutoff still has the sidelobes of its taper" {
  design = Design {
    ..ring,
    surface: Surface { radius: 5.0 },
    grid: Grid { rows: 12, columns: 64, row_spacing: 0.5 },
    taper: :taylor(30.0),
    weighting: each(:equalize, :matched),
    beam: Direction { azimuth: 0.0, elevation: 30.0 },
    cutoff: 180.0,
  }

  lobes = measure(far_field.cut(weights.compute(design), :elevation).coded) else panic("no beam")
  expect lobes.sidelobe_db is some(level) and level < -28.0
}

test "four panels around a mast have the sidelobes of their taper" {
  design = Design {
    ..ring,
    surface: Surface { radius: 5.0 },
    grid: Grid { rows: 16, columns: 4, row_spacing: 0.5 },
    pattern: :isotropic,
    taper: :taylor(30.0),
    beam: Direction { azimuth: 10.0, elevation: 20.0 },
    cutoff: 45.0,
    attenuator: Attenuator { max_code: 1023 },
    shifter: PhaseShifter { code_count: 1024 },
  }

  // One panel is on. It has a mirror image of its beam behind it, so this only looks ahead.
  levels = far_field.cut(weights.compute(design), :elevation).coded
  ahead = List.filled_by(levels.size, i => if 700 <= i <= 2500 { levels[i] } else { 0.0 })
  lobes = measure(ahead) else panic("no beam")
  expect lobes.sidelobe_db is some(level) and level < -29.0
}

test "a wide, shallow ring that's steered upward has the sidelobes of its taper" {
  design = Design {
    ..ring,
    surface: Surface { radius: 33.0 },
    grid: Grid { rows: 2, columns: 420, row_spacing: 0.5 },
    taper: :taylor(35.0),
    beam: Direction { azimuth: 3.0, elevation: 30.0 },
  }

  lobes = measure(far_field.cut(weights.compute(design), :azimuth).coded) else panic("no beam")
  expect lobes.sidelobe_db is some(level) and level < -33.0
}
