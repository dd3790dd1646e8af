import ./hardware { Attenuator, PhaseShifter }
import ./samples { Extreme, Sketch, calibrated, faulty_ring, ring }
import ./svg_reader { Tag, is_well_nested, key_color, tags }

test "a tile names its element's codes, and is gray if it's off" {
  table = weights.compute(ring)
  (layer, code) = each((Layer.attenuator, 63), (Layer.phase, 9))
  view = unrolled_view(table, layer, Area { left: 0.0, top: 0.0, width: 99.0, height: 99.0 }).xml()
  expect view.count("<polygon") == 12
  expect view.count(beyond_horizon_color) == 7
  expect view.contains(
    "{layer.color(ring, code)}\"><title>row 0, column 5: attenuator 63, phase 9<"
  )
}

// Returns the part of a picture from one heading up to the next.
fn section(picture: Str, heading: Str) -> Str {
  (_, some(rest)) = picture.cut_text(">{heading}</text>") else panic("nothing says {heading}")
  rest.cut_text("font-weight").0
}

// Returns the tiles of the solid view and of the unrolled one.
fn views(layer: Str) -> (List<Tag>, List<Tag>) {
  [_, solid, unrolled] = layer.split_text("<g ").list() else panic("a layer has two views")
  (tags(solid.cut_text("</g>").0, "polygon"), tags(unrolled, "polygon"))
}

test "the key counts each kind of inactive element, in the color of its tiles" {
  coarse = Design { ..ring, taper: :hann, attenuator: Attenuator { max_code: 3 } }
  picture = draw(weights.compute(coarse))
  expect picture.contains(">3 of 12 active<")

  (_, unrolled) = views(section(picture, each("Attenuator codes", "Phase codes")))
  fills = unrolled.map(tile => tile.attribute("fill"))
  (beyond, weak) = (key_color(picture, "7 beyond the horizon"), key_color(picture, "2 too weak"))
  expect fills
      .map(fill => if fill == beyond { "-" } else if fill == weak { "w" } else { "#" })
      .join("")
    == "----w###w---"
}

test "dead elements within the horizon have a count and a color of their own" {
  picture = draw(weights.compute(faulty_ring()))
  expect is_well_nested(picture) and picture.contains(">2 of 12 active<")

  layer = section(picture, each("Attenuator codes", "Phase codes"))
  (solid, unrolled) = views(layer)
  key = ["7 beyond the horizon", "1 too weak", "2 dead"].map(words => key_color(picture, words))
  marks = unrolled.map(tile => if key.find(tile.attribute("fill")) is some(at) {
    "-wx"[at..at + 1]
  } else {
    "#"
  })

  expect marks.join("") == "----xw##x---"
  expect solid.any(tile => tile.text.contains("column 4:") and tile.attribute("fill") == key[2])
  expect not tags(layer, "rect").any(band => band.attribute("fill") == key[2])
}

test "the key only counts dead elements if there's a calibration" {
  expect draw(weights.compute(calibrated(ring, []))).contains(">0 dead<")
  expect not draw(weights.compute(ring)).contains("dead")
}

test "an active tile has its code's color on the bar, in both views" (sketch: Sketch) {
  min_code: Int? = each(none, 3, 7)
  design = Design {
    ..sketch.design(),
    attenuator: Attenuator { max_code: 7, min_code },
    shifter: PhaseShifter { code_count: 12 },
  }

  table = weights.compute(design)
  picture = draw(table)
  for (heading, lowest, highest) in [
    ("Attenuator codes", min_code else 1, 7),
    ("Phase codes", 0, 11),
  ] {
    layer = section(picture, heading)
    bar = tags(layer, "rect").map(tag => tag.attribute("fill"))
    expect bar.size == highest - lowest + 1 and Set.of(bar).size == bar.size
    expect tags(layer, "text")[..2].map(tag => tag.text) == ["{lowest}", "{highest}"]

    (solid, unrolled) = views(layer)
    expect unrolled.size == table.weights.size
    for index, weight in table.weights {
      (tile, attenuator, phase) = (unrolled[index], weight.attenuator_code, weight.phase_code)
      (row, column) = (index / sketch.columns, index % sketch.columns)
      expect tile.text == "row {row}, column {column}: attenuator {attenuator}, phase {phase}"

      fill = tile.attribute("fill")
      code = if heading == "Phase codes" { phase } else { attenuator }
      expect bar.find(fill) == if attenuator == 0 { none } else { code - lowest }
      for face in solid.filter(face => face.text == tile.text) {
        expect face.attribute("fill") == fill or face.attribute("fill") == inside_color
      }
    }
  }
}

test "a bar with more codes than bands still runs from the lowest to the highest" {
  fine = Design { ..ring, attenuator: Attenuator { max_code: 1023 } }
  bar = tags(color_bar(fine, :attenuator, 0.0, 0.0).xml(), "rect").map(tag => tag.attribute("fill"))
  expect [bar[0], bar[bar.size - 1]] == [1, 1023].map(code => Layer.attenuator.color(fine, code))
}

test "the arrow starts at the middle of the active elements" {
  // The five of them are at 0, 30 and 60 degrees to each side of the beam.
  (tail, _) = beam_ends(weights.compute(ring))
  expect (tail - ring.beam.frame().z * (2.0 + F64(3.0).sqrt()) / 5.0).length() < 1e-12
}

test "the unrolled view has row 0 at the bottom, and each column over its azimuth" {
  grid = surface.Grid { rows: 2, columns: 2, row_spacing: 0.5, arc: 180.0 }
  layer = section(draw(weights.compute(Design { ..ring, grid })), "Phase codes")
  [first, right, above, _] = views(layer).1.map(tile => tile.center()) else panic("it has four")
  expect right.x > first.x and above.y < first.y

  marks = tags(layer, "text").filter(tag => tag.text is "-45°" | "45°").sorted_by(tag => tag.text)
  expect marks[0].number("x").is_near(first.x, 0.02) and marks[1].number("x").is_near(right.x, 0.02)
}

test "the solid view shows the side that faces the beam, with the arrow leaving it" {
  // The viewer is 40 degrees nearer to azimuth 0 than the beam is.
  (azimuth, facing, behind, side) = each((15.0, 6, 0, 1.0), (-75.0, 3, 9, -1.0))
  table = weights.compute(Design { ..ring, beam: Direction { azimuth, elevation: 0.0 } })
  layer = section(draw(table), "Attenuator codes")
  (solid, _) = views(layer)
  front = solid.find_where(tile => tile.text.contains("column {facing}:")) else panic("it's drawn")
  back = solid.find_where(tile => tile.text.contains("column {behind}:")) else panic("it's drawn")
  expect solid[front].attribute("fill") == Layer.attenuator.color(ring, 63)
  expect solid[back].attribute("fill") == inside_color and back < front

  [tail, neck] = tags(layer, "polyline")[0].points() else panic("the arrow is straight")
  expect side * (neck.x - tail.x) > 0.0 and side * (solid[front].center().x - tail.x) > 0.0
}

test "any design that's accepted gets a map with only real numbers" (extreme: Extreme) {
  picture = draw(weights.compute(extreme.design(wavelengths: 100_000.0)))
  expect not picture.contains("NaN") and not picture.contains("Infinity")
}

test "every design gives a map with its active count and only real numbers" (sketch: Sketch) {
  table = weights.compute(sketch.design())
  picture = draw(table)
  active = table.weights.count(weight => weight.attenuator_code != 0)
  expect is_well_nested(picture)
  expect picture.contains(">{active} of {sketch.rows * sketch.columns} active<")
  expect not picture.contains("NaN") and not picture.contains("Infinity")
}

test "an array that rounds to a single point can be drawn" {
  speck = Design {
    ..ring,
    surface: surface.Surface { radius: 1e9 },
    grid: surface.Grid { rows: 1, columns: 8, row_spacing: 1e-9, arc: 5e-324 },
    frequency: 1e-8,
    beam: Direction { azimuth: 0.0, elevation: 90.0 },
  }

  picture = draw(weights.compute(speck))
  expect not picture.contains("NaN") and not picture.contains("Infinity")
}
