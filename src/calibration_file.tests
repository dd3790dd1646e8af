const grid = Grid { rows: 2, columns: 3, row_spacing: 1.0 }
const header = "row,column,gain_db,phase_deg"

test "a file may have CRLF, a byte-order mark, blank lines, spaces and quotes" {
  file = each(
    "{header}\n1,2,-1.5,400\n0,1,dead,\n",
    "\u{feff}{header}\r\n0,1,dead,77\r\n\r\n1,2,-1.5,400",
    "\u{feff}\n \t\n row , column,gain_db ,\tphase_deg \n 1 , 2 , -1.5 , 4e2 \n  \n0,1, dead , \n\n",
    "\"row\",\"column\",\"gain_db\",\"phase_deg\"\n0,1,\"dead\",\"\"\n1,2, \"-1.5\" ,+400\n",
  )
  expect read(file, grid) == Map.of_pairs([((1, 2), Reading.working(-1.5, 400.0)), ((0, 1), :dead)])
}

test "a file may list no channels" { expect read(header, grid).size == 0 }

test "the ends of each range are accepted" {
  expect read("{header}\n0,0,-100,36000\n1,2,100,-36000", grid).values()
    == [:working(-100.0, 36_000.0), :working(100.0, -36_000.0)]
}

test "a dead channel's phase is ignored, whatever it holds" (noise: List<u8>) {
  phase = each(concat(["n/a"]), concat(["1e9"]), concat(["\"open"]), [0xb0], noise)
  field = phase.filter(byte => byte != ',' and byte != '\n')
  expect read(concat(["{header}\n0,0,dead,", field, "\n0,1,2,3"]), grid).values()
    == [:dead, :working(2.0, 3.0)]
}

test "a wrong or missing header is refused" {
  (file, number) = each(
    ("", 1),
    ("\n \n", 1),
    ("0,0,1,2\n", 1),
    ("row,column,phase_deg,gain_db\n", 1),
    ("row,column,gain_db\n", 1),
    ("{header},note\n", 1),
    ("\n\r\nRow,column,gain_db,phase_deg\n{header}\n", 3),
  )
  expect read(file, grid) fails BadLine { number, mistake: :header }
}

test "the first bad line is named, counting blank ones" {
  (line, mistake) = each(
    ("0,0,1", Mistake.field_count),
    ("0,0,dead", Mistake.field_count),
    ("0,0,1,2,", Mistake.field_count),
    (",,,", Mistake.position),
    ("{header}", Mistake.position),
    ("0,0.5,1,2", Mistake.position),
    ("99999999999999999999,0,1,2", Mistake.position),
    ("-1,0,1,2", Mistake.outside),
    ("0,-1,1,2", Mistake.outside),
    ("2,0,1,2", Mistake.outside),
    ("0,3,dead,", Mistake.outside),
    ("0,0,,2", Mistake.gain),
    ("0,0,DEAD,2", Mistake.gain),
    ("0,0,nan,2", Mistake.gain),
    ("0,0,100.01,2", Mistake.gain),
    ("0,0,-100.01,2", Mistake.gain),
    ("0,0,1,", Mistake.phase),
    ("0,0,1,inf", Mistake.phase),
    ("0,0,1,36000.1", Mistake.phase),
    ("0,0,1,-36000.1", Mistake.phase),
    ("1,1,0,0", Mistake.repeated),
    ("01,+1,dead,", Mistake.repeated),
  )
  expect read("\n{header}\r\n1,1,0,0\n\n{line}\nworse\n", grid) fails BadLine { number: 5, mistake }
}

test "a byte that isn't UTF-8 makes its line bad" {
  expect read(concat(["{header}\n0,0,1,2", [0xb0]]), grid) fails BadLine {
    number: 2,
    mistake: :phase,
  }
}

test "channels read back as they were written, in any order" (written: [(Bool, u8, Reading)]) {
  var expected: Readings = Map(), file = "{header}\n"
  for (is_upper, place, reading) in written {
    (row, column) = (if is_upper { 1 } else { 0 }, Int(place) % 3)
    if expected.has((row, column)) { continue }
    expected[(row, column)] = reading
    file.add(match reading {
      :dead => "{row},{column},dead,\n"
      :working(gain, phase) => "{row},{column},{gain},{phase}\n"
    })
  }

  expect read(file, grid) == expected
}
