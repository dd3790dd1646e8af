import ./samples { Sketch, ring }

test "a tile names its element's codes, and is gray if it's off" {
  table = weights.compute(ring)
  (layer, code) = each((Layer.attenuator, 63), (Layer.phase, 9))
  view = unrolled_view(table, layer, Area { left: 0.0, top: 0.0, width: 99.0, height: 99.0 }).xml()
  expect view.count("<polygon") == 12
  expect view.count(beyond_horizon_color) == 7
  expect view.contains(
    "{layer.color(ring, code)}\"><title>row 0, column 5: attenuator 63, phase 9<"
  )
}

test "every design gives a map with its active count and only real numbers" (sketch: Sketch) {
  table = weights.compute(sketch.design())
  picture = draw(table)
  active = table.weights.count(weight => weight.attenuator_code != 0)
  expect picture.contains(">{active} of {sketch.rows * sketch.columns} active<")
  expect not picture.contains("NaN") and not picture.contains("Infinity")
}
