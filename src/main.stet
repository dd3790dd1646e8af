// conformal SHAPE OPTIONS --out FOLDER
//
// Exits with 1 if the calibration file can't be read or the results can't be saved or printed, and
// with 2 for a mistake in the options or in that file.
import cli
import io
import ./calibration { Calibration }
import ./calibration_file { BadLine }
import ./cut_picture
import ./far_field { Plane }
import ./map_picture
import ./options { Options }
import ./report
import ./weights

// Each file is replaced whole. The lock keeps two runs from leaving a mix of their files.
fn save_all(folder: Path, files: [(Str, Text)]) {
  io.make_folders(folder)
  _lock = io.lock("{folder}/")
  for (name, contents) in files { io.save("{folder}/{name}", contents) }
}

fn main() -> u8 {
  given = cli.read<Options>("conformal") catch e { return cli.report(e) }
  var design = given.design()
  if design.problem() is some(problem) {
    return cli.report(cli.invalid("conformal", problem.message))
  }

  if given.calibration is some(file) {
    listed = calibration_file.read(io.read(file.path()), design.grid) catch e {
      return match e {
        io.Error(error) => io.report(1, "conformal: {error}")
        BadLine(bad) => io.report(2, "conformal: {file}, line {bad.number}: {bad.mistake.message}")
      }
    }

    design.calibration = Calibration(design.grid, listed, given.max_correction_db())
  }

  table = weights.compute(design)
  cuts = Plane.all.map(plane => far_field.cut(table, plane))

  // The table comes last, so that a new table is never left beside old pictures.
  files: List<(Str, Text)> = [
    ("map.svg", map_picture.draw(table)),
    ("cuts.svg", cut_picture.draw(design, cuts)),
    ("weights.csv", report.table_csv(table)),
  ]
  save_all(given.out.path(), files) catch e { return io.report(1, "conformal: {e}") }

  io.write_stdout(report.summary(table, cuts)) catch e {
    return io.report(1, "conformal: the summary was lost: {e}")
  }

  0
}
