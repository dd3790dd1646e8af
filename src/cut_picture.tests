import ./samples { Sketch }
import ./weights

const plot = Plot {
  area: Area { left: 100.0, top: 10.0, width: 360.0, height: 60.0 },
  span: 180.0,
  peak: 5.0,
  depth_db: 60,
}

test "a level is drawn by its dB below the peak, and a null on the bottom edge" {
  expect [5.0, 0.5, 1e-9, 0.0].map(level => pixels(plot.y(level))) == [10.0, 30.0, 70.0, 70.0]
}

test "a lobe that's much narrower than a pixel is still drawn" {
  var levels = List.filled(36_000, 0.05)
  levels[27_037] = 5.0
  points = trace_points(plot, levels)
  expect points.size <= 720
  expect points.any(point => point.y == 10.0 and point.x.is_near(370.37, 1e-6))
}

test "every design gives a picture with four plots and only real numbers" (sketch: Sketch) {
  design = Sketch { ..sketch, rows: min(sketch.rows, 2) }.design()
  table = weights.compute(design)
  picture = draw(design, Plane.all.map(plane => far_field.cut(table, plane)))
  expect picture.count("<polyline") == 8
  expect not picture.contains("NaN") and not picture.contains("Infinity")
}
