// Drives that are halfway between two attenuator codes.
import server/scenarios { CommandResult, run_command }
import ../main { header, panel_1_by_3, run_calibrated, saved_column, with_tool }

test "a gain that's halfway between two steps gets the higher code" with scenarios {
  hardware = "--attenuator-max 31 --attenuator-step 1"
  with_tool(() => {
    for steps in 0..31 {
      _ = run_calibrated("{panel_1_by_3} {hardware}", "{header}\n0,1,{steps}.5,0\n")
      expect saved_column("attenuator_code") == ["31", "{31 - steps}", "31"]
    }
  })
}

test "a channel that's half a step below code 1 stays on" with scenarios {
  hardware = "--attenuator-max 31 --attenuator-step 1"
  with_tool(() => {
    result = run_calibrated("{panel_1_by_3} {hardware}", "{header}\n0,1,30.5,0\n")
    expect result == CommandResult {
      stdout: """
        elements: 3
        active: 3
        inactive: 0 (0 beyond the horizon, 0 too weak, 0 dead)
        azimuth cut: beamwidth 32.89°, peak offset 0.00°, highest sidelobe -17.0 dB
        elevation cut: beamwidth 89.94°, peak offset 0.00°, no sidelobes
        calibration: 1 listed, 0 dead, 0 limited, beam 0.0 dB

        """,
    }
  })
}

test "a cone's sixths of full amplitude get the higher of two linear codes" with scenarios {
  cone = "cone --half-angle 30 --radius 0.06 --rows 6 --columns 1 --arc 18 --row-spacing 0.02"
  with_tool(() => {
    _ = run_command("{cone} --frequency 10 --elevation 30 --out out")
    expect saved_column("attenuator_code") == ["63", "53", "42", "32", "21", "11"]
    result = run_command("{cone} --frequency 10 --elevation 30 --attenuator-max 3 --out out")
    expect result == CommandResult {
      stdout: """
        elements: 6
        active: 6
        inactive: 0 (0 beyond the horizon, 0 too weak)
        azimuth cut: beamwidth 90.00°, peak offset 0.00°, no sidelobes
        elevation cut: beamwidth 14.05°, peak offset 0.00°, highest sidelobe -12.9 dB

        """,
    }
  })
}
