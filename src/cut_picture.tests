import ./samples { Sketch, ring }
import ./svg_reader { Tag, is_well_nested, key_color, tags }
import ./taper
import ./weights

const plot = Plot {
  area: Area { left: 100.0, top: 10.0, width: 360.0, height: 60.0 },
  span: 180.0,
  peak: 5.0,
  depth_db: 60,
}

test "a level is drawn by its dB below the peak, and a null on the bottom edge" {
  expect [5.0, 0.5, 1e-9, 0.0].map(level => pixels(plot.y(level))) == [10.0, 30.0, 70.0, 70.0]
}

test "a lobe that's much narrower than a pixel is still drawn" {
  var levels = List.filled(36_000, 0.05)
  levels[27_037] = 5.0
  points = trace_points(plot, levels)
  expect points.size <= 720
  expect points.any(point => point.y == 10.0 and point.x.is_near(370.37, 1e-6))
}

// A sample for each degree of the circle, of which only one isn't silent.
fn spike(degrees: Int, level: F64) -> List<F64> {
  List.filled_by(360, index => if index == 180 + degrees { level } else { 0.0 })
}

const spikes: List<Cut> = [
  Cut { plane: :azimuth, coded: spike(-60, 0.5), exact: spike(30, 5.0) },
  Cut { plane: :elevation, coded: spike(120, 0.05), exact: spike(-90, 0.5) },
]

// Returns the labels of the angle and the level that a curve's highest point is on.
fn read_peak(picture: Str, curve: Tag) -> (Text, Text) {
  top = curve.points().min_by(point => point.y) else panic("a curve has points")
  labels = tags(picture, "text")
  angle = labels.first_where(tag => tag.text.ends_with("°") and tag.number("x") == top.x)
  level = labels.first_where(tag => tag.number("y").is_near(top.y + 4.0, 0.011))
  (angle?.text else "none", level?.text else "none")
}

test "each curve has its key's color, and is read off the axes at its own angle and level" {
  picture = draw(ring, spikes)
  (key, in_azimuth, in_elevation) = each(
    ("from the codes", ("-60°", "-20"), ("120°", "-40")),
    ("before quantizing", ("30°", "0"), ("-90°", "-20")),
  )
  color = key_color(picture, key)
  [azimuth, _, elevation, _] = tags(picture, "polyline")
      .filter(tag => { tag.attribute("stroke") == color })
    else panic("each cut has a full plot and a close-up")

  expect read_peak(picture, azimuth) == in_azimuth
  expect read_peak(picture, elevation) == in_elevation
}

test "a close-up is read off its own axis" {
  picture = draw(ring, [Cut { plane: :azimuth, coded: spike(0, 1.0), exact: spike(-1, 0.1) }])
  curves = tags(picture, "polyline").filter(tag => tag.attribute("stroke") == exact_color)
  expect read_peak(picture, curves[1]) == ("-1°", "-20")
}

test "each cut is headed by its plane and its own measurements" {
  cuts = [spikes[0], Cut { ..spikes[1], coded: spike(0, 1.0) }]
  texts = tags(draw(ring, cuts), "text").map(tag => tag.text)
  for index, title in ["Azimuth cut", "Elevation cut"] {
    heading = texts.find("{title}") else panic("nothing says {title}")
    expect texts[heading + 1] == report.describe_lobes(cuts[index])

    captions = texts.filter(text => text.starts_with("angle from the beam"))
    expect captions[2 * index..2 * index + 2].all(text => text.ends_with(cuts[index].plane.name))
  }
}

test "the close-up takes in three beamwidths to each side, in a round number of degrees" {
  // The beam's field is 1 over an odd number of samples, so it's 0.41 of a sample narrower.
  (samples, span) = each((1, 2.0), (3, 10.0), (9, 30.0), (13, 40.0), (101, 90.0))
  coded = List.filled_by(360, index => if (index - 180).abs() <= samples / 2 { 1.0 } else { 0.0 })
  expect close_span(Cut { ..spikes[0], coded }) == span
}

test "the close-up widens for a peak that's off the steering direction" {
  var coded = spike(-1, 1.0)
  coded[180] = 0.01  // With no field in the steering direction, there would be no beam.
  expect close_span(Cut { ..spikes[0], coded }) == 3.0
}

test "a plot goes at least 20 dB below a Taylor taper's sidelobes" (level: taper.SidelobeDb) {
  expect F64(depth_for(Design { ..ring, taper: :taylor(level) })) >= level + 20.0
}

test "every design gives a picture with four plots and only real numbers" (sketch: Sketch) {
  design = Sketch { ..sketch, rows: min(sketch.rows, 2) }.design()
  table = weights.compute(design)
  picture = draw(design, Plane.all.map(plane => far_field.cut(table, plane)))
  expect is_well_nested(picture)
  expect picture.count("<polyline") == 8
  expect not picture.contains("NaN") and not picture.contains("Infinity")
}
