// The options: where each one goes, their defaults, and the mistakes that are refused.
import server/scenarios { CommandResult, run_command }
import ../cut_picture
import ../design { Design }
import ../far_field
import ../main { check_refused, half_ring_of_3, saved, with_tool }
import ../map_picture
import ../report
import ../samples { Sketch }
import ../weights

fn command_line(design: Design) -> Text {
  (surface, grid, attenuator) = (design.surface, design.grid, design.attenuator)
  words: List<Text> = [
    if surface.half_angle == 0.0 { "cylinder" } else { "cone --half-angle {surface.half_angle}" },
    "--radius {surface.radius} --rows {grid.rows} --columns {grid.columns}",
    "--row-spacing {grid.row_spacing} --arc {grid.arc}",
    if grid.is_staggered { "--stagger" } else { "" },
    "--frequency {design.frequency} --element {design.pattern} --taper {design.taper}",
    "--weighting {design.weighting.name.replace("_", "-")} --cutoff {design.cutoff}",
    "--azimuth {design.beam.azimuth} --elevation {design.beam.elevation}",
    "--attenuator-max {attenuator.max_code} --phase-codes {design.shifter.code_count}",
    if attenuator.step_db is some(step) { "--attenuator-step {step}" } else { "" },
    if attenuator.min_code is some(code) { "--attenuator-min {code}" } else { "" },
  ]
  words.filter(word => not word.is_empty()).join(" ")
}

// The pictures' captions name each of these options but `--stagger` and `--attenuator-min`, so
// none of the others can be dropped unnoticed.
test "each option reaches the design, and each result its own file" (sketch: Sketch)
    with scenarios {
  design = Sketch { ..sketch, rows: min(sketch.rows, 3), columns: min(sketch.columns, 4) }.design()
  table = weights.compute(design)
  cuts = [far_field.cut(table, :azimuth), far_field.cut(table, :elevation)]
  with_tool(() => {
    expect run_command("{command_line(design)} --out out")
      == CommandResult { stdout: report.summary(table, cuts) }
    expect saved("weights.csv") == report.table_csv(table)
    expect saved("map.svg") == map_picture.draw(table)
    expect saved("cuts.svg") == cut_picture.draw(design, cuts)
  })
}

test "the options that are left out have their defaults" with scenarios {
  with_tool(() => {
    _ = run_command("cylinder --radius 1 --rows 1 --columns 3 --row-spacing 1 --frequency 1 -o out")
    defaults = [
      "over 360°",
      "element cos:1<",
      "azimuth 0°, elevation 0° · cutoff 75° · taper uniform · weighting equalize",
      "attenuator codes 0 to 63, linear · 64 phase codes",
    ]
    for words in defaults { expect saved("map.svg").contains(words) }
  })
}

table Mistake         | arguments: Str                                | message: Str {
  flat                | "--radius 0"                                  | "--radius"
  no_rows             | "--rows 0"                                    | "has to be at least 1"
  overhead            | "--elevation 91"                              | "has to be from -90 to 90"
  not_a_number        | "--cutoff NaN"                                | "--cutoff"
  no_codes            | "--phase-codes 0"                             | "--phase-codes"
  no_step             | "--attenuator-step 0"                         | "has to be above 0"
  pattern             | "--element horn"                              | "cos:Q"
  taper               | "--taper taylor:5"                            | "from 14 to 100"
  leaning_cylinder    | "--half-angle 10"                             | "--half-angle is only for a cone"
  wide_arc            | "--arc 361"                                   | "at most 360"
  wide_cutoff         | "--cutoff 181"                                | "has to be from 0 to 180"
  no_amplitudes       | "--attenuator-max 0"                          | "--attenuator-max"
  wide_amplitudes     | "--attenuator-max 4294967296"                 | "--attenuator-max"
  wide_phases         | "--phase-codes 4294967297"                    | "--phase-codes"
  tiny                | "--row-spacing 9e-10"                         | "has to be from 1e-9 to 1e9"
  huge                | "--radius 1.1e9"                              | "has to be from 1e-9 to 1e9"
  no_calibration      | "--max-correction 6"                          | "--max-correction needs --calibration"
  big_correction      | "--calibration a-file --max-correction 100.1" | "has to be from 0 to 100"
  negative_correction | "--calibration a-file --max-correction -0.1"  | "has to be from 0 to 100"
  hertz               | "--frequency 1e10"                            | "over 100,000 wavelengths"
}

test "a mistake in the options is refused, and nothing is saved" with scenarios {
  mistake = each(Mistake.all)
  with_tool(() => {
    check_refused("{half_ring_of_3} {mistake.arguments} --out out", 2, mistake.message)
  })
}

test "a cone needs a half angle, and room for its rows" with scenarios {
  cone = "cone --radius 1 --rows 3 --columns 4 --row-spacing 1 --frequency 1 --out out"
  with_tool(() => {
    check_refused(cone, 2, "a cone needs --half-angle")
    check_refused("{cone} --half-angle 30", 2, "at or past the cone's tip")
  })
}

test "a cone whose top row is exactly at its tip is refused" with scenarios {
  // The ninth row is 0.12 m up the side, where the radius has shrunk by all of its 0.06 m.
  cone = "cone --half-angle 30 --radius 0.06 --rows 9 --columns 8 --row-spacing 0.015"
  with_tool(() => check_refused("{cone} --frequency 10 --out out", 2, "tip"))
}
