import ./samples { Sketch, ring }

test "a tile names its element's codes, and is gray if it's off" {
  table = weights.compute(ring)
  (layer, code) = each((Layer.attenuator, 63), (Layer.phase, 9))
  view = unrolled_view(table, layer, Area { left: 0.0, top: 0.0, width: 99.0, height: 99.0 }).xml()
  expect view.count("<polygon") == 12
  expect view.count(beyond_horizon_color) == 7
  expect view.contains(
    "{layer.color(ring, code)}\"><title>row 0, column 5: attenuator 63, phase 9<"
  )
}

test "every design gives a map with its active count and only real numbers" (sketch: Sketch) {
  table = weights.compute(sketch.design())
  picture = draw(table)
  active = table.weights.count(weight => weight.attenuator_code != 0)
  expect picture.contains(">{active} of {sketch.rows * sketch.columns} active<")
  expect not picture.contains("NaN") and not picture.contains("Infinity")
}

test "an array that rounds to a single point can be drawn" {
  speck = Design {
    ..ring,
    surface: surface.Surface { radius: 1e9 },
    grid: surface.Grid { rows: 1, columns: 8, row_spacing: 1e-9, arc: 5e-324 },
    frequency: 1e-8,
    beam: Direction { azimuth: 0.0, elevation: 90.0 },
  }

  picture = draw(weights.compute(speck))
  expect not picture.contains("NaN") and not picture.contains("Infinity")
}
