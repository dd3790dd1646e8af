import ./samples { ring }

test "a cone's rows have to stop short of its tip" {
  cone = Design { ..ring, surface: Surface { radius: 0.45, half_angle: 30.0 } }
  expect Design { ..cone, grid: Grid { rows: 3, columns: 4, row_spacing: 0.3 } }.problem() is none

  // The fourth row is at the tip, though 3 * 0.3 rounds to just under 0.9.
  grid = Grid { rows: each(4, 5), columns: 4, row_spacing: 0.3 }
  expect Design { ..cone, grid }.problem() == :past_the_tip
}

test "a frequency in hertz is refused" {
  expect Design { ..ring, frequency: 14_000.0 }.problem() is none
  expect Design { ..ring, frequency: each(15_000.0, 1e10, 1e308) }.problem() == :too_large
}

test "a surface's length counts toward its size" {
  (row_spacing, problem) = each((49_000.0, none), (51_000.0, some(Problem.too_large)))
  expect Design { ..ring, grid: Grid { rows: 3, columns: 1, row_spacing } }.problem() == problem
}
