// These tests run the real main on a simulated machine.
import server/scenarios { CommandResult, check_concurrent, read_file, run_command }

// Three elements, at -60, 0 and 60 degrees. The wavelength is 1 m.
const three =
  "cylinder --radius 1 --rows 1 --columns 3 --arc 180 --row-spacing 0.5 --frequency 0.299792458"

fn with_tool(scene: fn()) {
  scenarios.run(main, autostart: false, files: [("a-file", "")], scene)
}

fn saved(name: Str) -> Text { read_file("out/{name}") else panic("{name} wasn't saved") }

test "a small array's table and counts, worked out by hand" with scenarios {
  with_tool(() => {
    result = run_command("{three} --azimuth 30 --out out")
    expect (result.exit_code, result.stderr) == (0, "")
    expect result.stdout.starts_with(
      "elements: 3\nactive: 2\ninactive: 1 (1 beyond the horizon, 0 too weak)\n"
    )
    expect saved("weights.csv").lines() == [
      "row,column,attenuator_code,phase_code,status,amplitude,phase_deg,off_axis_deg,x_m,y_m,z_m",
      "0,0,0,0,beyond_horizon,0.000000,0.000,90.000,0.500000,-0.866025,0.000000",
      "0,1,63,9,active,1.000000,48.231,30.000,1.000000,0.000000,0.000000",
      "0,2,63,9,active,1.000000,48.231,30.000,0.500000,0.866025,0.000000",
    ]
  })
}

test "the printed count is the number of nonzero codes in the saved table" with scenarios {
  cone = "cone --radius 0.05 --half-angle 20 --rows 4 --columns 8 --stagger --row-spacing 0.015"
  beam = each("--elevation 90", "--elevation -90", "--azimuth -100 --elevation 30 --cutoff 120")
  hardware = each(
    "--attenuator-max 3 --phase-codes 5",
    "--attenuator-max 3 --attenuator-step 2 --phase-codes 5",
  )
  with_tool(() => {
    result = run_command(
      "{cone} --frequency 3 --element cos:1,1.5 --taper taylor:35 {beam} {hardware} -o out"
    )
    rows = saved("weights.csv").lines()[1..].map(line => line.split(',').map(cell => "{cell}"))
    expect rows.size == 32
    expect rows.all(cells => cells[2] is "0" | "1" | "2" | "3")
    expect rows.all(cells => cells[3] is "0" | "1" | "2" | "3" | "4")
    active = rows.count(cells => cells[2] != "0")
    expect result.stdout.starts_with("elements: 32\nactive: {active}\ninactive: {32 - active} (")
  })
}

test "each option reaches the design" with scenarios {
  cone = "cone --radius 1 --half-angle 30 --rows 2 --columns 1 --arc 120 --stagger --row-spacing 1"
  beam = "--frequency 0.299792458 --azimuth 60 --elevation 30 --cutoff 52"
  shaping = "--element cardioid --weighting matched --attenuator-max 100 --attenuator-step 0.1"
  with_tool(() => {
    expect run_command("{cone} {beam} {shaping} --phase-codes 360 -o out").exit_code == 0

    // The first element has cos = 0.625, so a gain of 0.8125 or -1.8 dB.
    expect saved("weights.csv").lines()[1..] == [
      "0,0,82,204,active,0.812500,204.115,51.318,1.000000,0.000000,0.000000",
      "1,0,100,48,active,1.000000,48.231,0.000,0.250000,0.433013,0.866025",
    ]
  })
}

test "the summary describes the beam, or says that there's none" with scenarios {
  with_tool(() => {
    expect run_command("{three} --cutoff 10 --element cos:1,2 --out out").stdout.lines()[3..] == [
      "azimuth cut: beamwidth 90.00°, peak offset 0.00°, no sidelobes",
      "elevation cut: beamwidth 65.53°, peak offset 0.00°, no sidelobes",
    ]
    expect run_command("{three} --azimuth 180 --out out") == CommandResult {
      stdout: """
        elements: 3
        active: 0
        inactive: 3 (3 beyond the horizon, 0 too weak)
        azimuth cut: no beam
        elevation cut: no beam

        """,
    }
  })
}

table Mistake      | arguments: Str        | message: Str {
  flat             | "--radius 0"          | "--radius"
  no_rows          | "--rows 0"            | "has to be at least 1"
  overhead         | "--elevation 91"      | "has to be from -90 to 90"
  not_a_number     | "--cutoff NaN"        | "--cutoff"
  no_codes         | "--phase-codes 0"     | "--phase-codes"
  no_step          | "--attenuator-step 0" | "has to be above 0"
  pattern          | "--element horn"      | "cos:Q"
  taper            | "--taper taylor:5"    | "from 14 to 100"
  leaning_cylinder | "--half-angle 10"     | "--half-angle is only for a cone"
  hertz            | "--frequency 1e10"    | "over 100,000 wavelengths"
}

test "a mistake in the options is refused, and nothing is saved" with scenarios {
  mistake = each(Mistake.all)
  with_tool(() => {
    result = run_command("{three} {mistake.arguments} --out out")
    expect (result.exit_code, result.stdout) == (2, "")
    expect result.stderr.contains(mistake.message)
    expect read_file("out/weights.csv") is none
  })
}

test "a cone needs a half angle, and room for its rows" with scenarios {
  cone = "cone --radius 1 --rows 3 --columns 4 --row-spacing 1 --frequency 1 --out out"
  with_tool(() => {
    expect run_command(cone).stderr.contains("a cone needs --half-angle")
    expect run_command("{cone} --half-angle 30").stderr.contains("at or past the cone's tip")
  })
}

test "results that can't be saved aren't reported" with scenarios {
  with_tool(() => {
    result = run_command("{three} --out a-file")
    expect (result.exit_code, result.stdout) == (1, "")
    expect result.stderr.contains("a-file")
  })
}

test "two runs into one folder act as if one ran after the other" with scenarios {
  with_tool(() => check_concurrent("{three} --out out", "{three} --azimuth 30 --out out"))
}
