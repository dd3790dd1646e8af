// What the tests in command/ share. They run the real main on a simulated machine, and have a file
// for each subject.
import server/scenarios { CommandResult, read_file, run_command, write_file }

// The arrays that several tests share. Each gives only a shape, a grid and a frequency.

// Its elements are at -60, 0 and 60 degrees. The wavelength is 1 m.
pub const half_ring_of_3 =
  "cylinder --radius 1 --rows 1 --columns 3 --arc 180 --row-spacing 0.5 --frequency 0.299792458"

// Its elements are at -6, 0 and 6 degrees, and all have full amplitude.
const panel_1_by_3 =
  "cylinder --radius 0.15 --rows 1 --columns 3 --arc 18 --row-spacing 0.015 --frequency 10"

pub const panel_6_by_12 =
  "cylinder --radius 0.1 --rows 6 --columns 12 --arc 100 --row-spacing 0.015 --frequency 10"

// The wavelength is 1 m.
pub const column_of_5 =
  "cylinder --radius 1 --rows 5 --columns 1 --row-spacing 0.5 --frequency 0.299792458"

const column_of_12 =
  "cylinder --radius 0.15 --rows 12 --columns 1 --row-spacing 0.015 --frequency 10"

// The array of README.md's calibration example.
pub const cylinder_4_by_24 =
  "cylinder --radius 0.06 --rows 4 --columns 24 --row-spacing 0.015 --frequency 10"

pub fn ring_of(columns: Int, radius: F64) -> Text {
  "cylinder --radius {radius} --rows 1 --columns {columns} --row-spacing 0.015 --frequency 10"
}

// The first line of a calibration file.
pub const header = "row,column,gain_db,phase_deg"

// The machine starts with one empty file, named a-file.
pub fn with_tool(scene: fn()) {
  scenarios.run(main, autostart: false, files: [("a-file", "")], scene)
}

pub fn run_calibrated(arguments: Str, file: Str) -> CommandResult {
  write_file("cal.csv", file)
  run_command("{arguments} --calibration cal.csv --out out")
}

pub fn saved(name: Str) -> Text { read_file("out/{name}") else panic("{name} wasn't saved") }

// Returns one column of the saved table, without its heading.
pub fn saved_column(heading: Str) -> List<Text> {
  lines = saved("weights.csv").lines().map(line => line.split(',').map(cell => "{cell}"))
  index = lines[0].find("{heading}") else panic("no column is headed {heading}")
  lines[1..].map(cells => cells[index])
}

// Returns every name on the disk, and each file's text.
fn disk_contents() -> List<(Text, Text?)> {
  io.walk(".", enter: _ => true).map(entry => (entry.name, read_file(entry.name)))
}

// A run that's refused gives its reason first, prints no summary and leaves the disk as it was.
pub fn check_refused(arguments: Str, exit_code: Int, reason: Str) {
  before = disk_contents()
  result = run_command(arguments)
  expect (result.exit_code, result.stdout) == (exit_code, "")
  expect result.stderr.lines()[0].contains(reason)
  expect disk_contents() == before
}

test "the summary describes the beam, or says that there's none" with scenarios {
  with_tool(() => {
    result = run_command("{half_ring_of_3} --cutoff 10 --element cos:1,2 --out out")
    expect result.stdout.lines()[3..] == [
      "azimuth cut: beamwidth 90.00°, peak offset 0.00°, no sidelobes",
      "elevation cut: beamwidth 65.53°, peak offset 0.00°, no sidelobes",
    ]
    expect run_command("{half_ring_of_3} --azimuth 180 --out out") == CommandResult {
      stdout: """
        elements: 3
        active: 0
        inactive: 3 (3 beyond the horizon, 0 too weak)
        azimuth cut: no beam
        elevation cut: no beam

        """,
    }
  })
}

test "a tiny ripple on the main lobe's flank isn't a sidelobe" with scenarios {
  ring = "{ring_of(32, radius: 0.08)} --element cos:0.75 --taper hamming --phase-codes 16"
  (azimuth, offset) = each(("28", "-0.21"), ("28.02", "-0.23"))
  with_tool(() => {
    expect run_command("{ring} --azimuth {azimuth} --out out") == CommandResult {
      stdout: """
        elements: 32
        active: 13
        inactive: 19 (19 beyond the horizon, 0 too weak)
        azimuth cut: beamwidth 14.42°, peak offset {offset}°, highest sidelobe -27.5 dB
        elevation cut: beamwidth 84.08°, peak offset 0.00°, no sidelobes

        """,
    }
  })
}

test "two rings whose highest sidelobes depend on a shallow dip" with scenarios {
  ring = "{ring_of(24, radius: 0.05)} --phase-codes 16 --out out"
  with_tool(() => {
    expect run_command("{ring} --taper hamming --azimuth 4") == CommandResult {
      stdout: """
        elements: 24
        active: 10
        inactive: 14 (14 beyond the horizon, 0 too weak)
        azimuth cut: beamwidth 22.49°, peak offset -0.35°, highest sidelobe -26.9 dB
        elevation cut: beamwidth 83.99°, peak offset 0.00°, no sidelobes

        """,
    }

    expect run_command("{ring} --taper hann --azimuth 8") == CommandResult {
      stdout: """
        elements: 24
        active: 9
        inactive: 15 (14 beyond the horizon, 1 too weak)
        azimuth cut: beamwidth 24.73°, peak offset -0.31°, highest sidelobe -23.7 dB
        elevation cut: beamwidth 85.47°, peak offset 0.00°, no sidelobes

        """,
    }
  })
}

test "a beam that's 70 degrees off isn't reported as on target" with scenarios {
  with_tool(() => {
    expect run_command("{column_of_12} --element cos:20 --azimuth 70 --out out") == CommandResult {
      stdout: """
        elements: 12
        active: 12
        inactive: 0 (0 beyond the horizon, 0 too weak)
        azimuth cut: beamwidth 21.27°, peak offset -70.00°, no sidelobes
        elevation cut: beamwidth 7.92°, peak offset 0.00°, highest sidelobe -17.9 dB

        """,
    }
  })
}

test "the beam is found from the faintest field, and not from none" with scenarios {
  (steering, expected) = each(
    ("cos:700 --azimuth 69", "beamwidth 3.61°, peak offset -69.00°, no sidelobes"),
    ("cos:20 --azimuth 90", "no beam"),
    ("cos:1 --azimuth 90", "no beam"),
    ("cardioid --azimuth 180", "no beam"),
  )
  all_on = "--weighting taper-only --cutoff 180"
  with_tool(() => {
    result = run_command("{column_of_12} {all_on} --element {steering} --out out")
    expect result.stdout.lines()[3] == "azimuth cut: {expected}"
  })
}

test "a gain that's halfway between two steps gets the higher code" with scenarios {
  hardware = "--attenuator-max 31 --attenuator-step 1"
  with_tool(() => {
    for steps in 0..31 {
      _ = run_calibrated("{panel_1_by_3} {hardware}", "{header}\n0,1,{steps}.5,0\n")
      expect saved_column("attenuator_code") == ["31", "{31 - steps}", "31"]
    }
  })
}

test "a channel that's half a step below code 1 stays on" with scenarios {
  hardware = "--attenuator-max 31 --attenuator-step 1"
  with_tool(() => {
    result = run_calibrated("{panel_1_by_3} {hardware}", "{header}\n0,1,30.5,0\n")
    expect result == CommandResult {
      stdout: """
        elements: 3
        active: 3
        inactive: 0 (0 beyond the horizon, 0 too weak, 0 dead)
        azimuth cut: beamwidth 32.89°, peak offset 0.00°, highest sidelobe -17.0 dB
        elevation cut: beamwidth 89.94°, peak offset 0.00°, no sidelobes
        calibration: 1 listed, 0 dead, 0 limited, beam 0.0 dB

        """,
    }
  })
}

test "a cone's sixths of full amplitude get the higher of two linear codes" with scenarios {
  cone = "cone --half-angle 30 --radius 0.06 --rows 6 --columns 1 --arc 18 --row-spacing 0.02"
  with_tool(() => {
    _ = run_command("{cone} --frequency 10 --elevation 30 --out out")
    expect saved_column("attenuator_code") == ["63", "53", "42", "32", "21", "11"]
    result = run_command("{cone} --frequency 10 --elevation 30 --attenuator-max 3 --out out")
    expect result == CommandResult {
      stdout: """
        elements: 6
        active: 6
        inactive: 0 (0 beyond the horizon, 0 too weak)
        azimuth cut: beamwidth 90.00°, peak offset 0.00°, no sidelobes
        elevation cut: beamwidth 14.05°, peak offset 0.00°, highest sidelobe -12.9 dB

        """,
    }
  })
}
