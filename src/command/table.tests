// The saved table and the printed counts.
import server/scenarios { run_command }
import ../main { column_of_5, half_ring_of_3, ring_of, saved, saved_column, with_tool }

test "a small array's table and counts, worked out by hand" with scenarios {
  with_tool(() => {
    result = run_command("{half_ring_of_3} --azimuth 30 --out out")
    expect (result.exit_code, result.stderr) == (0, "")
    expect result.stdout.starts_with(
      "elements: 3\nactive: 2\ninactive: 1 (1 beyond the horizon, 0 too weak)\n"
    )
    expect saved("weights.csv").lines() == [
      "row,column,attenuator_code,phase_code,status,amplitude,phase_deg,off_axis_deg,x_m,y_m,z_m",
      "0,0,0,0,beyond_horizon,0.000000,0.000,90.000,0.500000,-0.866025,0.000000",
      "0,1,63,9,active,1.000000,48.231,30.000,1.000000,0.000000,0.000000",
      "0,2,63,9,active,1.000000,48.231,30.000,0.500000,0.866025,0.000000",
    ]
  })
}

test "a cone's table, worked out by hand" with scenarios {
  cone = "cone --radius 1 --half-angle 30 --rows 2 --columns 1 --arc 120 --stagger --row-spacing 1"
  beam = "--frequency 0.299792458 --azimuth 60 --elevation 30 --cutoff 52"
  shaping = "--element cardioid --weighting matched --attenuator-max 100 --attenuator-step 0.1"
  with_tool(() => {
    expect run_command("{cone} {beam} {shaping} --phase-codes 360 -o out").exit_code == 0

    // The first element has cos = 0.625, so a gain of 0.8125 or -1.8 dB.
    expect saved("weights.csv").lines()[1..] == [
      "0,0,82,204,active,0.812500,204.115,51.318,1.000000,0.000000,0.000000",
      "1,0,100,48,active,1.000000,48.231,0.000,0.250000,0.433013,0.866025",
    ]
  })
}

test "a tapered column's table and counts, worked out by hand" with scenarios {
  with_tool(() => {
    result = run_command("{column_of_5} --taper hann --attenuator-max 5 --out out")
    expect result.stdout.lines()[..3]
      == ["elements: 5", "active: 3", "inactive: 2 (0 beyond the horizon, 2 too weak)"]

    // The amplitudes are cos² of 72, 36 and 0 degrees.
    expect saved("weights.csv").lines()[1..4] == [
      "0,0,0,0,too_weak,0.095492,0.000,0.000,1.000000,0.000000,0.000000",
      "1,0,3,0,active,0.654508,0.000,0.000,1.000000,0.000000,0.500000",
      "2,0,5,0,active,1.000000,0.000,0.000,1.000000,0.000000,1.000000",
    ]
  })
}

test "the printed count is the number of nonzero codes in the saved table" with scenarios {
  cone = "cone --radius 0.05 --half-angle 20 --rows 4 --columns 8 --stagger --row-spacing 0.015"
  beam = each("--elevation 90", "--elevation -90", "--azimuth -100 --elevation 30 --cutoff 120")
  hardware = each(
    "--attenuator-max 3 --phase-codes 5",
    "--attenuator-max 3 --attenuator-step 2 --phase-codes 5",
  )
  with_tool(() => {
    result = run_command(
      "{cone} --frequency 3 --element cos:1,1.5 --taper taylor:35 {beam} {hardware} -o out"
    )
    attenuator_codes = saved_column("attenuator_code")
    expect attenuator_codes.size == 32
    expect attenuator_codes.all(code => code is "0" | "1" | "2" | "3")
    expect saved_column("phase_code").all(code => code is "0" | "1" | "2" | "3" | "4")
    active = attenuator_codes.count(code => code != "0")
    expect result.stdout.starts_with("elements: 32\nactive: {active}\ninactive: {32 - active} (")
  })
}

test "a cutoff of a seventh of a turn takes in three of seven columns" with scenarios {
  with_tool(() => {
    result = run_command("{ring_of(7, radius: 0.03)} --cutoff 51.42857142857143 --out out")
    expect result.stdout.lines()[1] == "active: 3"
  })
}

test "on any ring, a column is on at its own angle and off just short of it" with scenarios {
  columns = each(5..=13)
  column = each(columns / 2 + 1..columns)
  angle = 360.0 * (F64(column) + 0.5) / F64(columns) - 180.0
  (cutoff, is_beyond) = each((angle, false), (angle - 2e-9, true))
  with_tool(() => {
    _ = run_command("{ring_of(columns, radius: 0.03)} --cutoff {cutoff} --out out")
    lines = saved("weights.csv").lines()[1..]
    for index in [column, columns - 1 - column] {
      expect lines[index].contains("beyond_horizon") == is_beyond
    }
  })
}
