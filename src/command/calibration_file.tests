// Calibration files that are refused: bad ones, unreadable ones, and those that a run would
// replace.
import file_details
import io
import system
import server/scenarios { CommandResult, read_file, run_command, write_file }
import ../main { check_refused, cylinder_4_by_24, half_ring_of_3, header, with_tool }

test "a calibration file's first bad line is named, and nothing is saved" with scenarios {
  (file, message) = each(
    ("{header}\n1,13,-2,40\n\n2,12,0,0\n1,13,dead,\n", "line 5: the channel is already listed"),
    ("{header}\n3,23,0,0\n4,0,0,0\n0,0,loud,0\n", "line 3: the channel is outside the grid"),
  )
  with_tool(() => {
    write_file("cal.csv", file)
    design = "{cylinder_4_by_24} --taper taylor:25 --azimuth 20"
    check_refused("{design} --calibration cal.csv --out out", 2, message)
  })
}

test "an old table that's given as the calibration is still refused for its header" with scenarios {
  with_tool(() => {
    _ = run_command("{half_ring_of_3} --out out")
    paths = "--calibration out/weights.csv --out out"
    check_refused("{half_ring_of_3} {paths}", 2, "line 1: expected the header")
  })
}

test "a bad file that the table would replace is refused for its own fault" with scenarios {
  with_tool(() => {
    write_file("out/weights.csv", "row,column,attenuator_code,phase_code\n0,0,0,0\n")
    check_refused("{cylinder_4_by_24} --calibration out/weights.csv --out out", 2, "header")
  })
}

test "a calibration file that can't be read is named, and nothing is saved" with scenarios {
  name = each("cal.csv", "folder", "a-file/cal.csv")
  with_tool(() => {
    write_file("folder/other.csv", header)
    design = "{cylinder_4_by_24} --taper taylor:25 --azimuth 20"
    check_refused("{design} --calibration {name} --out out", 1, name)
  })
}

const measurements = "{header}\n1,13,-2,47\n2,12,dead,\n"

test "a calibration file that the table would replace is refused" with scenarios {
  with_tool(() => {
    write_file("out/weights.csv", measurements)
    paths = "--calibration out/weights.csv --out ./out/../out/"
    check_refused("{cylinder_4_by_24} --azimuth 20 {paths}", 2, "--calibration")
  })
}

type Route = plain | dotted | absolute | linked_folder | link_to_it | link_from_it | hard_link

// Puts the measurements at out/`name`, and returns another path to them.
fn plant_measurements(name: Str, route: Route) -> Text {
  place = system.any_path("out/{name}")
  write_file(if route is :link_from_it { "cal.csv" } else { "out/{name}" }, measurements)
  match route {
    :plain => return "out/{name}"
    :dotted => return "./out/../out//{name}"
    :absolute => return "{io.real_path("out")}/{name}"
    :linked_folder => return "alias/{name}"
    :link_to_it => file_details.make_symlink(place, "cal.csv")
    :link_from_it => file_details.make_symlink("../cal.csv", place)
    :hard_link => file_details.make_hard_link(place, "cal.csv")
  }

  "cal.csv"
}

test "a run is refused just if a result is its calibration file, by any route" with scenarios {
  (route, folder) = (each(Route.all), each("out", "./out/../out/", "alias"))
  with_tool(() => {
    // The names come from a run, so that a result that's added later is tried too.
    _ = run_command("{half_ring_of_3} --out first")
    results = io.list_names("first")
    io.make_folders("out")
    file_details.make_symlink("out", "alias")

    for name in results + ["weights.csv.old"] {
      file = plant_measurements(name, route)
      arguments = "{cylinder_4_by_24} --azimuth 20 --calibration {file} --out {folder}"
      if results.has(name) {
        check_refused(arguments, 2, "--calibration")
      } else {
        result = run_command(arguments)
        expect (result.exit_code, result.stderr) == (0, "")
      }

      expect io.read_text(system.any_path(file)) == measurements
      io.remove("out/{name}")
      io.remove("cal.csv")
    }
  })
}

test "a calibration file may share the results' folder, or a result's name" with scenarios {
  (file, folder) = each(("out/weights.csv", "other"), ("out/cal.csv", "out"))
  with_tool(() => {
    write_file(file, measurements)
    result = run_command("{cylinder_4_by_24} --azimuth 20 --calibration {file} --out {folder}")
    expect result == CommandResult {
      stdout: """
        elements: 96
        active: 39
        inactive: 57 (56 beyond the horizon, 0 too weak, 1 dead)
        azimuth cut: beamwidth 12.93°, peak offset -0.10°, highest sidelobe -12.0 dB
        elevation cut: beamwidth 25.02°, peak offset 0.01°, highest sidelobe -14.8 dB
        calibration: 2 listed, 1 dead, 0 limited, beam -2.3 dB

        """,
    }

    expect read_file(file) == measurements
  })
}
