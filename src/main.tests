// What the tests in command/ share. They run the real main on a simulated machine, and have a file
// for each subject.
import server/scenarios { CommandResult, read_file, run_command, write_file }

// The arrays that several tests share. Each gives only a shape, a grid and a frequency.

// Its elements are at -60, 0 and 60 degrees. The wavelength is 1 m.
pub const half_ring_of_3 =
  "cylinder --radius 1 --rows 1 --columns 3 --arc 180 --row-spacing 0.5 --frequency 0.299792458"

// Its elements are at -6, 0 and 6 degrees, and all have full amplitude.
pub const panel_1_by_3 =
  "cylinder --radius 0.15 --rows 1 --columns 3 --arc 18 --row-spacing 0.015 --frequency 10"

pub const panel_6_by_12 =
  "cylinder --radius 0.1 --rows 6 --columns 12 --arc 100 --row-spacing 0.015 --frequency 10"

// The wavelength is 1 m.
pub const column_of_5 =
  "cylinder --radius 1 --rows 5 --columns 1 --row-spacing 0.5 --frequency 0.299792458"

pub const column_of_12 =
  "cylinder --radius 0.15 --rows 12 --columns 1 --row-spacing 0.015 --frequency 10"

// The array of README.md's calibration example.
pub const cylinder_4_by_24 =
  "cylinder --radius 0.06 --rows 4 --columns 24 --row-spacing 0.015 --frequency 10"

pub fn ring_of(columns: Int, radius: F64) -> Text {
  "cylinder --radius {radius} --rows 1 --columns {columns} --row-spacing 0.015 --frequency 10"
}

// The first line of a calibration file.
pub const header = "row,column,gain_db,phase_deg"

// The machine starts with one empty file, named a-file.
pub fn with_tool(scene: fn()) {
  scenarios.run(main, autostart: false, files: [("a-file", "")], scene)
}

pub fn run_calibrated(arguments: Str, file: Str) -> CommandResult {
  write_file("cal.csv", file)
  run_command("{arguments} --calibration cal.csv --out out")
}

pub fn saved(name: Str) -> Text { read_file("out/{name}") else panic("{name} wasn't saved") }

// Returns one column of the saved table, without its heading.
pub fn saved_column(heading: Str) -> List<Text> {
  lines = saved("weights.csv").lines().map(line => line.split(',').map(cell => "{cell}"))
  index = lines[0].find("{heading}") else panic("no column is headed {heading}")
  lines[1..].map(cells => cells[index])
}

// Returns every name on the disk, and each file's text.
fn disk_contents() -> List<(Text, Text?)> {
  io.walk(".", enter: _ => true).map(entry => (entry.name, read_file(entry.name)))
}

// A run that's refused gives its reason first, prints no summary and leaves the disk as it was.
pub fn check_refused(arguments: Str, exit_code: Int, reason: Str) {
  before = disk_contents()
  result = run_command(arguments)
  expect (result.exit_code, result.stdout) == (exit_code, "")
  expect result.stderr.lines()[0].contains(reason)
  expect disk_contents() == before
}
