// Raising low codes with --attenuator-min.
import server/scenarios { CommandResult, run_command }
import ../main {
  check_refused, column_of_5, cylinder_4_by_24, header, panel_6_by_12, run_calibrated, saved,
  with_tool,
}

test "--attenuator-min raises a code, and leaves the rest of its line" with scenarios {
  with_tool(() => {
    _ = run_command("{column_of_5} --taper hann --attenuator-max 5 --attenuator-min 2 --out out")
    expect saved("weights.csv").lines()[1..4] == [
      "0,0,2,0,active,0.095492,0.000,0.000,1.000000,0.000000,0.000000",
      "1,0,3,0,active,0.654508,0.000,0.000,1.000000,0.000000,0.500000",
      "2,0,5,0,active,1.000000,0.000,0.000,1.000000,0.000000,1.000000",
    ]
  })
}

test "a taper's edges are held on a 5-bit attenuator's scale" with scenarios {
  wide = "cylinder --radius 0.15 --rows 12 --columns 20 --arc 112 --row-spacing 0.015"
  hardware = "--attenuator-max 31 --attenuator-step 0.5 --attenuator-min 1"
  with_tool(() => {
    result = run_command("{wide} --frequency 10 --taper hamming {hardware} --out out")
    expect result == CommandResult {
      stdout: """
        elements: 240
        active: 240
        inactive: 0 (0 beyond the horizon, 0 too weak)
        raised: 128 to code 1
        azimuth cut: beamwidth 7.70°, peak offset 0.00°, highest sidelobe -25.6 dB
        elevation cut: beamwidth 10.64°, peak offset 0.00°, highest sidelobe -25.9 dB

        """,
    }
  })
}

test "a linear attenuator's lowest codes are raised" with scenarios {
  with_tool(() => {
    result = run_command("{panel_6_by_12} --taper hann --azimuth 12 --attenuator-min 8 --out out")
    expect result == CommandResult {
      stdout: """
        elements: 72
        active: 72
        inactive: 0 (0 beyond the horizon, 0 too weak)
        raised: 40 to code 8
        azimuth cut: beamwidth 13.62°, peak offset -0.22°, highest sidelobe -27.9 dB
        elevation cut: beamwidth 22.50°, peak offset 0.00°, highest sidelobe -33.5 dB

        """,
    }
  })
}

test "the raised line is printed even if no code was changed" with scenarios {
  with_tool(() => {
    result = run_command("{panel_6_by_12} --taper taylor:21 --attenuator-min 3 --out out")
    expect result == CommandResult {
      stdout: """
        elements: 72
        active: 72
        inactive: 0 (0 beyond the horizon, 0 too weak)
        raised: 0 to code 3
        azimuth cut: beamwidth 11.23°, peak offset 0.00°, highest sidelobe -21.4 dB
        elevation cut: beamwidth 19.04°, peak offset 0.00°, highest sidelobe -21.7 dB

        """,
    }
  })
}

test "the lowest code can be the highest" with scenarios {
  hardware = "--attenuator-max 15 --attenuator-min 15"
  with_tool(() => {
    result = run_command("{panel_6_by_12} --taper taylor:30 --azimuth -10 {hardware} --out out")
    expect result == CommandResult {
      stdout: """
        elements: 72
        active: 72
        inactive: 0 (0 beyond the horizon, 0 too weak)
        raised: 70 to code 15
        azimuth cut: beamwidth 10.06°, peak offset 0.12°, highest sidelobe -12.9 dB
        elevation cut: beamwidth 16.92°, peak offset 0.00°, highest sidelobe -13.9 dB

        """,
    }
  })
}

test "a staggered cone's codes are raised" with scenarios {
  cone = "cone --radius 0.12 --half-angle 20 --rows 6 --columns 10 --arc 80 --row-spacing 0.015"
  beam = "--frequency 10 --taper cosine --elevation 20"
  hardware = "--attenuator-max 31 --attenuator-step 0.5 --attenuator-min 6"
  with_tool(() => {
    expect run_command("{cone} --stagger {beam} {hardware} --out out") == CommandResult {
      stdout: """
        elements: 60
        active: 60
        inactive: 0 (0 beyond the horizon, 0 too weak)
        raised: 18 to code 6
        azimuth cut: beamwidth 12.70°, peak offset 0.03°, highest sidelobe -21.1 dB
        elevation cut: beamwidth 20.80°, peak offset 0.07°, highest sidelobe -25.8 dB

        """,
    }
  })
}

test "codes are raised after the calibration" with scenarios {
  file = "{header}\n0,0,12,-20\n2,5,-2.5,45\n5,9,-9,10\n"
  with_tool(() => {
    result =
      run_calibrated("{panel_6_by_12} --taper taylor:25 --azimuth 8 --attenuator-min 10", file)
    expect result == CommandResult {
      stdout: """
        elements: 72
        active: 72
        inactive: 0 (0 beyond the horizon, 0 too weak, 0 dead)
        raised: 8 to code 10
        azimuth cut: beamwidth 11.69°, peak offset -0.11°, highest sidelobe -23.6 dB
        elevation cut: beamwidth 19.74°, peak offset 0.02°, highest sidelobe -24.3 dB
        calibration: 3 listed, 0 dead, 1 limited, beam -2.2 dB

        """,
    }
  })
}

test "dead channels and those beyond the horizon aren't raised" with scenarios {
  design = "{cylinder_4_by_24} --taper hann --azimuth 20"
  file = "{header}\n1,13,dead,\n0,9,dead,\n2,1,dead,\n2,12,-3,25\n"
  with_tool(() => {
    result = run_calibrated("{design} --attenuator-min 12", file)
    expect result == CommandResult {
      stdout: """
        elements: 96
        active: 38
        inactive: 58 (56 beyond the horizon, 0 too weak, 2 dead)
        raised: 27 to code 12
        azimuth cut: beamwidth 15.25°, peak offset -0.09°, highest sidelobe -16.8 dB
        elevation cut: beamwidth 29.97°, peak offset -0.02°, highest sidelobe -28.4 dB
        calibration: 4 listed, 3 dead, 0 limited, beam -3.3 dB

        """,
    }
  })
}

test "a channel that's far too strong spoils the sidelobes once it's raised" with scenarios {
  design = "{cylinder_4_by_24} --taper taylor:25 --azimuth 20"
  hardware = "--attenuator-max 31 --attenuator-step 0.5"
  (gain, lowest, sidelobe) = each(
    ("40", "", "-16.6"),
    ("40", "--attenuator-min 1", "-5.2"),
    ("dead", "--attenuator-min 1", "-16.6"),
  )
  file = "{header}\n1,13,dead,\n2,1,dead,\n0,14,{gain},-20\n1,2,-20,0\n"
  with_tool(() => {
    result = run_calibrated("{design} {hardware} {lowest}", file)
    expect result.stdout.contains("highest sidelobe {sidelobe} dB\nelevation cut:")
  })
}

test "a lowest code that the attenuator doesn't have is refused, and nothing is saved"
    with scenarios {
  value = each("32 --attenuator-max 31", "0", "64", "-1", "1.5", "low", "99999999999999999999")
  with_tool(() => {
    check_refused("{panel_6_by_12} --attenuator-min {value} --out out", 2, "--attenuator-min")
  })
}

test "the help lists --attenuator-min, with its warning" with scenarios {
  with_tool(() => {
    expect run_command("--help").stdout.lines().any(line => {
      line.contains("--attenuator-min N") and line.contains("can raise the sidelobes")
    })
  })
}
