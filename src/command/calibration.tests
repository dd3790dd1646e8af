// What a calibration does to the table and the summary.
import server/scenarios { CommandResult }
import ../main { cylinder_4_by_24, half_ring_of_3, header, run_calibrated, saved, with_tool }

// Returns a calibration file. Each group holds several of its lines, with spaces between them.
fn file_of(groups: [Text]) -> Text { "{header}\n{groups.join(" ").replace(" ", "\n")}\n" }

test "a calibrated array's table, worked out by hand" with scenarios {
  with_tool(() => {
    // The median is 2 dB, so the first is limited, and driven 16 dB harder than the last.
    file = "{header}\n0,2,12,-400\n0,1,dead,9\n0,0,-8,30"
    result = run_calibrated("{half_ring_of_3} --phase-codes 360", file)
    expect (result.exit_code, result.stderr) == (0, "")
    expect saved("weights.csv").lines()[1..] == [
      "0,0,63,150,active,1.000000,150.000,60.000,0.500000,-0.866025,0.000000",
      "0,1,0,0,dead,0.000000,0.000,0.000,1.000000,0.000000,0.000000",
      "0,2,10,220,active,0.158489,220.000,60.000,0.500000,0.866025,0.000000",
    ]
    expect saved("map.svg").contains(">1 dead<")
    expect saved("cuts.svg").contains(result.stdout.lines()[3].trim_prefix("azimuth cut: "))
  })
}

test "a mast's gains and phases are corrected" with scenarios {
  file = "{header}\n1,13,-2,47\n2,12,2.5,-135\n0,10,-0.7,400.5\n3,15,0.4,180\n2,0,-5,12\n"
  with_tool(() => {
    result =
      run_calibrated("{cylinder_4_by_24} --taper taylor:25 --azimuth 20 --elevation 10", file)
    expect result == CommandResult {
      stdout: """
        elements: 96
        active: 40
        inactive: 56 (56 beyond the horizon, 0 too weak, 0 dead)
        azimuth cut: beamwidth 15.60°, peak offset -0.11°, highest sidelobe -21.2 dB
        elevation cut: beamwidth 29.69°, peak offset -0.94°, highest sidelobe -27.9 dB
        calibration: 5 listed, 0 dead, 0 limited, beam -2.0 dB

        """,
    }
  })
}

test "a spreadsheet's file, with dead, strong and feeble channels" with scenarios {
  file = "\u{feff}{header}\r\n1, 13, dead, 77.5\r\n\r\n2,1,dead,\r\n0,14,40,-20\r\n1,2,-20,0"
  with_tool(() => {
    result = run_calibrated("{cylinder_4_by_24} --taper taylor:25 --azimuth 20", file)
    expect result == CommandResult {
      stdout: """
        elements: 96
        active: 38
        inactive: 58 (56 beyond the horizon, 1 too weak, 1 dead)
        azimuth cut: beamwidth 14.93°, peak offset -0.13°, highest sidelobe -16.4 dB
        elevation cut: beamwidth 29.54°, peak offset -0.01°, highest sidelobe -25.1 dB
        calibration: 4 listed, 2 dead, 1 limited, beam -0.6 dB

        """,
    }
  })
}

// The median is -1.3 dB, so the first channel is exactly at the default limit.
const cone_channels: List<Text> = [
  "0,0,-7.3,-209.6 0,1,-1.0,35.4 0,2,-0.4,-104.0",
  "0,3,-1.9,83.1 0,4,-0.8,100.6 0,5,-2.1,-347.6",
  "1,0,-1.6,-389.5 1,1,-0.2,270.0 1,2,-15.0,-192.5",
  "1,3,-1.2,-212.5 1,4,-0.9,396.5 1,5,0.6,-23.8",
  "2,0,-2.4,269.2 2,1,-1.4,-18.9 2,2,-0.5,111.3",
  "2,3,-1.7,-279.5 2,4,-1.1,107.9 2,5,-2.0,294.4",
]

test "--max-correction trades the beam's strength for its sidelobes" with scenarios {
  cone = "cone --radius 0.06 --half-angle 15 --rows 3 --columns 6 --arc 90 --row-spacing 0.015"
  beam = "--frequency 10 --azimuth 10 --elevation 25 --attenuator-step 0.5 --phase-codes 16"
  file = file_of(cone_channels)
  with_tool(() => {
    expect run_calibrated("{cone} {beam}", file) == CommandResult {
      stdout: """
        elements: 18
        active: 18
        inactive: 0 (0 beyond the horizon, 0 too weak, 0 dead)
        azimuth cut: beamwidth 18.69°, peak offset -0.58°, highest sidelobe -12.3 dB
        elevation cut: beamwidth 33.41°, peak offset -0.93°, highest sidelobe -12.6 dB
        calibration: 18 listed, 0 dead, 1 limited, beam -6.3 dB

        """,
    }

    expect run_calibrated("{cone} {beam} --max-correction 20", file) == CommandResult {
      stdout: """
        elements: 18
        active: 18
        inactive: 0 (0 beyond the horizon, 0 too weak, 0 dead)
        azimuth cut: beamwidth 18.96°, peak offset -0.63°, highest sidelobe -13.9 dB
        elevation cut: beamwidth 33.86°, peak offset -0.97°, highest sidelobe -13.6 dB
        calibration: 18 listed, 0 dead, 0 limited, beam -13.1 dB

        """,
    }
  })
}

// Only the columns in view are listed, so the other channels hold the median at 0 dB.
const sector_channels: List<Text> = [
  "0,7,-11,70 0,8,-10,80 0,9,-12,90 0,10,-11,100 0,11,-10,110",
  "0,12,-12,120 0,13,-11,130 0,14,-10,140 0,15,-12,150 0,16,-11,160",
  "1,7,-10,30 1,8,-12,40 1,9,-11,50 1,10,-10,60 1,11,-12,70",
  "1,12,-11,80 1,13,-10,90 1,14,-12,100 1,15,-11,110 1,16,-10,120",
]

test "a sector that's measured well below 0 dB has every channel limited" with scenarios {
  array = "cylinder --radius 0.06 --rows 2 --columns 24 --row-spacing 0.015 --frequency 10"
  file = file_of(sector_channels)
  with_tool(() => {
    result = run_calibrated("{array} --taper taylor:25 --max-correction 3", file)
    expect result == CommandResult {
      stdout: """
        elements: 48
        active: 20
        inactive: 28 (28 beyond the horizon, 0 too weak, 0 dead)
        azimuth cut: beamwidth 15.52°, peak offset -0.05°, highest sidelobe -20.4 dB
        elevation cut: beamwidth 49.39°, peak offset -0.23°, no sidelobes
        calibration: 20 listed, 0 dead, 20 limited, beam -11.0 dB

        """,
    }
  })
}

test "there's no beam if every channel in view is dead" with scenarios {
  array = "cylinder --radius 0.06 --rows 2 --columns 3 --row-spacing 0.015 --frequency 10"
  file = "{header}\n0,1,dead,\n1,1,dead,\n"
  with_tool(() => {
    expect run_calibrated("{array} --taper taylor:25 --azimuth 20", file) == CommandResult {
      stdout: """
        elements: 6
        active: 0
        inactive: 6 (4 beyond the horizon, 0 too weak, 2 dead)
        azimuth cut: no beam
        elevation cut: no beam
        calibration: 2 listed, 2 dead, 0 limited, no beam

        """,
    }
  })
}
