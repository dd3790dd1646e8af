// conformal SHAPE OPTIONS --out FOLDER
//
// Exits with 1 if the calibration file can't be read or the results can't be saved or printed, and
// with 2 for a mistake in the options or in that file.
import cli
import io
import ./calibration { Calibration }
import ./calibration_file { BadLine }
import ./cut_picture
import ./far_field { Plane }
import ./map_picture
import ./options { Options }
import ./report
import ./weights

// Nothing is saved until each file that was read has been found not to be one of the results.
claim before save_all(folder, _) {
  every io.read(file, _) returned _ { is_a_result(file, folder) returned false }
}

claim never uses files except [io.read, is_a_result, save_all]

// The names are written out, since a path with a name from data can't follow every link.
fn is_a_result(file: Path, folder: Path) -> Bool {
  io.is_same_file(file, "{folder}/map.svg")
    or io.is_same_file(file, "{folder}/cuts.svg")
    or io.is_same_file(file, "{folder}/weights.csv")
}

// Each file is replaced whole. The lock keeps two runs from leaving a mix of their files.
fn save_all(folder: Path, files: [(Str, Text)]) {
  io.make_folders(folder)
  _lock = io.lock("{folder}/")
  for (name, contents) in files { io.save("{folder}/{name}", contents) }
}

fn main() -> u8 {
  given = cli.read<Options>("conformal") catch e { return cli.report(e) }
  var design = given.design()
  if design.problem() is some(problem) {
    return cli.report(cli.invalid("conformal", problem.message))
  }

  if given.calibration is some(file) {
    listed = calibration_file.read(io.read(file.path()), design.grid) catch e {
      return match e {
        io.Error(error) => io.report(1, "conformal: {error}")
        BadLine(bad) => io.report(2, "conformal: {file}, line {bad.number}: {bad.mistake.message}")
      }
    }

    would_be_replaced = is_a_result(file.path(), given.out.path()) catch e {
      return io.report(1, "conformal: {e}")
    }

    if would_be_replaced {
      return cli.report(cli.invalid("conformal", "--calibration is one of the results in --out"))
    }

    design.calibration = Calibration(design.grid, listed, given.max_correction_db())
  }

  table = weights.compute(design)
  cuts = Plane.all.map(plane => far_field.cut(table, plane))

  // The table comes last, so that a new table is never left beside old pictures.
  files: List<(Str, Text)> = [
    ("map.svg", map_picture.draw(table)),
    ("cuts.svg", cut_picture.draw(design, cuts)),
    ("weights.csv", report.table_csv(table)),
  ]
  save_all(given.out.path(), files) catch e { return io.report(1, "conformal: {e}") }

  io.write_stdout(report.summary(table, cuts)) catch e {
    return io.report(1, "conformal: the summary was lost: {e}")
  }

  0
}
