// Reads a calibration file, which is a CSV with one channel on each line.
import ./calibration { GainDb, PhaseDegrees, Reading, Readings }
import ./surface { Grid }

pub table Mistake | message: LogLine {
  header          | "expected the header row,column,gain_db,phase_deg"
  field_count     | "expected four fields"
  position        | "the row and the column have to be whole numbers"
  outside         | "the channel is outside the grid (rows and columns count from 0)"
  gain            | "the gain has to be dead, or a number from -100 to 100"
  phase           | "the phase has to be a number from -36000 to 36000"
  repeated        | "the channel is already listed"
}

// Every line counts, from 1.
pub data BadLine { number: Int, mistake: Mistake }

pub fn read(contents: [u8], grid: Grid) -> Readings {
  // A byte that isn't UTF-8 is only a mistake in a field that's read, and there it's a bad number.
  text = contents.utf8_lossy()
  var listed: Readings = Map(), has_header = false
  for index, line in text.lines() {
    if line.is_blank() { continue }
    number = index + 1
    fields = line.split(',').map(field => unquoted(field.trim()))
    if has_header {
      add_channel(edit listed, fields, grid) catch mistake { fail BadLine { number, mistake } }
    } else if fields == ["row", "column", "gain_db", "phase_deg"] {
      has_header = true
    } else {
      fail BadLine { number, mistake: :header }
    }
  }

  if not has_header { fail BadLine { number: 1, mistake: :header } }
  listed
}

// The csv library isn't used, since it lets a stray quote in an ignored field swallow later lines.
fn unquoted(field: Str) -> Str { field.strip_prefix("\"")?.strip_suffix("\"") else field }

fn add_channel(edit listed: Readings, fields: [Str], grid: Grid) {
  [row_field, column_field, gain, phase] = fields else fail Mistake.field_count
  row = row_field.to_int() else fail Mistake.position
  column = column_field.to_int() else fail Mistake.position
  if not (0 <= row < grid.rows and 0 <= column < grid.columns) { fail Mistake.outside }
  if listed.has((row, column)) { fail Mistake.repeated }
  listed[(row, column)] = read_reading(gain, phase)
}

fn read_reading(gain: Str, phase: Str) -> Reading {
  if gain == "dead" { return :dead }
  :working(read_gain(gain) else fail Mistake.gain, read_phase(phase) else fail Mistake.phase)
}

fn read_gain(field: Str) -> GainDb? { GainDb.of(try field.to_float()) }
fn read_phase(field: Str) -> PhaseDegrees? { PhaseDegrees.of(try field.to_float()) }
