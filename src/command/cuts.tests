// The summary's lines about the cuts: beamwidths, peak offsets and sidelobes.
import server/scenarios { CommandResult, run_command }
import ../main { column_of_12, half_ring_of_3, ring_of, with_tool }

test "the summary describes the beam, or says that there's none" with scenarios {
  with_tool(() => {
    result = run_command("{half_ring_of_3} --cutoff 10 --element cos:1,2 --out out")
    expect result.stdout.lines()[3..] == [
      "azimuth cut: beamwidth 90.00°, peak offset 0.00°, no sidelobes",
      "elevation cut: beamwidth 65.53°, peak offset 0.00°, no sidelobes",
    ]
    expect run_command("{half_ring_of_3} --azimuth 180 --out out") == CommandResult {
      stdout: """
        elements: 3
        active: 0
        inactive: 3 (3 beyond the horizon, 0 too weak)
        azimuth cut: no beam
        elevation cut: no beam

        """,
    }
  })
}

test "a beam that's 70 degrees off isn't reported as on target" with scenarios {
  with_tool(() => {
    expect run_command("{column_of_12} --element cos:20 --azimuth 70 --out out") == CommandResult {
      stdout: """
        elements: 12
        active: 12
        inactive: 0 (0 beyond the horizon, 0 too weak)
        azimuth cut: beamwidth 21.27°, peak offset -70.00°, no sidelobes
        elevation cut: beamwidth 7.92°, peak offset 0.00°, highest sidelobe -17.9 dB

        """,
    }
  })
}

test "the beam is found from the faintest field, and not from none" with scenarios {
  (steering, expected) = each(
    ("cos:700 --azimuth 69", "beamwidth 3.61°, peak offset -69.00°, no sidelobes"),
    ("cos:20 --azimuth 90", "no beam"),
    ("cos:1 --azimuth 90", "no beam"),
    ("cardioid --azimuth 180", "no beam"),
  )
  all_on = "--weighting taper-only --cutoff 180"
  with_tool(() => {
    result = run_command("{column_of_12} {all_on} --element {steering} --out out")
    expect result.stdout.lines()[3] == "azimuth cut: {expected}"
  })
}

test "elements that are on have no beam at the very edge of their lobe" with scenarios {
  column = "cylinder --radius 0.15 --rows 4 --columns 1 --row-spacing 0.015 --frequency 10"
  with_tool(() => {
    result = run_command("{column} --weighting taper-only --azimuth 90 --cutoff 90 --out out")
    expect result == CommandResult {
      stdout: """
        elements: 4
        active: 4
        inactive: 0 (0 beyond the horizon, 0 too weak)
        azimuth cut: no beam
        elevation cut: no beam

        """,
    }
  })
}

test "a grating lobe that's stronger than the beam is a sidelobe above 0 dB" with scenarios {
  column = "cylinder --radius 0.15 --rows 8 --columns 1 --row-spacing 0.024 --frequency 10"
  with_tool(() => {
    result = run_command("{column} --elevation 55 --out out")
    expect result == CommandResult {
      stdout: """
        elements: 8
        active: 8
        inactive: 0 (0 beyond the horizon, 0 too weak)
        azimuth cut: beamwidth 45.49°, peak offset 0.00°, highest sidelobe -15.4 dB
        elevation cut: beamwidth 12.83°, peak offset -1.84°, highest sidelobe 3.7 dB

        """,
    }
  })
}

test "a tiny ripple on the main lobe's flank isn't a sidelobe" with scenarios {
  ring = "{ring_of(32, radius: 0.08)} --element cos:0.75 --taper hamming --phase-codes 16"
  (azimuth, offset) = each(("28", "-0.21"), ("28.02", "-0.23"))
  with_tool(() => {
    expect run_command("{ring} --azimuth {azimuth} --out out") == CommandResult {
      stdout: """
        elements: 32
        active: 13
        inactive: 19 (19 beyond the horizon, 0 too weak)
        azimuth cut: beamwidth 14.42°, peak offset {offset}°, highest sidelobe -27.5 dB
        elevation cut: beamwidth 84.08°, peak offset 0.00°, no sidelobes

        """,
    }
  })
}

test "two rings whose highest sidelobes depend on a shallow dip" with scenarios {
  ring = "{ring_of(24, radius: 0.05)} --phase-codes 16 --out out"
  with_tool(() => {
    expect run_command("{ring} --taper hamming --azimuth 4") == CommandResult {
      stdout: """
        elements: 24
        active: 10
        inactive: 14 (14 beyond the horizon, 0 too weak)
        azimuth cut: beamwidth 22.49°, peak offset -0.35°, highest sidelobe -26.9 dB
        elevation cut: beamwidth 83.99°, peak offset 0.00°, no sidelobes

        """,
    }

    expect run_command("{ring} --taper hann --azimuth 8") == CommandResult {
      stdout: """
        elements: 24
        active: 9
        inactive: 15 (14 beyond the horizon, 1 too weak)
        azimuth cut: beamwidth 24.73°, peak offset -0.31°, highest sidelobe -23.7 dB
        elevation cut: beamwidth 85.47°, peak offset 0.00°, no sidelobes

        """,
    }
  })
}
