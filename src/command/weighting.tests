// Whole designs with the weightings other than the default.
import server/scenarios { CommandResult, run_command }
import ../main { with_tool }

test "matched cardioids stay on past 90 degrees, up to the cutoff" with scenarios {
  array = "cylinder --radius 0.06 --rows 5 --columns 24 --row-spacing 0.015 --frequency 10"
  shaping = "--element cardioid --weighting matched --taper cosine"
  beam = "--azimuth -130 --elevation -20 --cutoff 100"
  with_tool(() => {
    result = run_command("{array} {shaping} {beam} --out out")
    expect result == CommandResult {
      stdout: """
        elements: 120
        active: 55
        inactive: 65 (55 beyond the horizon, 10 too weak)
        azimuth cut: beamwidth 16.50°, peak offset -0.04°, highest sidelobe -23.3 dB
        elevation cut: beamwidth 27.24°, peak offset 0.71°, highest sidelobe -26.7 dB

        """,
    }
  })
}

test "a cone that's steered along its axis with taper-only has the same two cuts" with scenarios {
  cone = "cone --half-angle 40 --radius 0.06 --rows 4 --columns 16 --row-spacing 0.015"
  shaping = "--frequency 10 --element cos:1.5,1 --weighting taper-only"
  with_tool(() => {
    result = run_command("{cone} {shaping} --elevation 90 --phase-codes 12 --out out")
    expect result == CommandResult {
      stdout: """
        elements: 64
        active: 64
        inactive: 0 (0 beyond the horizon, 0 too weak)
        azimuth cut: beamwidth 13.20°, peak offset 0.00°, highest sidelobe -13.5 dB
        elevation cut: beamwidth 13.20°, peak offset 0.00°, highest sidelobe -13.5 dB

        """,
    }
  })
}
