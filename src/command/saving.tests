// Saving the results, when the disk fails and when two runs share a folder.
import server/scenarios { check_concurrent, run_command, set_disk_fault }
import ../main { check_refused, half_ring_of_3, saved, with_tool }

test "results that can't be saved aren't reported" with scenarios {
  with_tool(() => check_refused("{half_ring_of_3} --out a-file", 1, "a-file"))
}

fn saved_files() -> List<Text> {
  ["map.svg", "cuts.svg", "weights.csv"].map(name => saved(name))
}

test "a failing disk leaves whole files, and never a new table beside old pictures" with scenarios {
  good_syncs = each(0..7)  // A run syncs once for the folder, and twice for each file.
  with_tool(() => {
    _ = run_command("{half_ring_of_3} --azimuth 30 --out out")
    new_files = saved_files()
    _ = run_command("{half_ring_of_3} --out out")
    old_files = saved_files()

    set_disk_fault(:error_after(good_syncs))
    result = run_command("{half_ring_of_3} --azimuth 30 --out out")
    set_disk_fault(:ok)
    expect (result.exit_code, result.stdout) == (1, "")

    files = saved_files()
    for index, file in files { expect file == old_files[index] or file == new_files[index] }
    if files[2] == new_files[2] { expect files == new_files }
  })
}

test "two runs into one folder act as if one ran after the other" with scenarios {
  with_tool(() => {
    check_concurrent("{half_ring_of_3} --out out", "{half_ring_of_3} --azimuth 30 --out out")
  })
}
