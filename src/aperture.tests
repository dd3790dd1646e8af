import ./samples { Sketch }
import ./surface { Grid, Surface }

test "seen from above, each column of a cylinder still spans the aperture's height" {
  grid = Grid { rows: 5, columns: 61, row_spacing: 0.5, arc: 120.0 }
  elements = surface.place(Surface { radius: 4.0 }, grid)
  aperture = Aperture.of(elements, Direction { azimuth: 0.0, elevation: 40.0 })
  for element in elements {
    expect aperture.locate(element).1.is_near(0.4 * F64(element.row - 2), 0.1)
  }
}

test "every element is inside the aperture" (sketch: Sketch) {
  design = sketch.design()
  elements = surface.place(design.surface, design.grid)
  aperture = Aperture.of(elements, design.beam)
  for element in elements {
    (across, up) = aperture.locate(element)
    expect across.abs() <= 1.0 and up.abs() <= 1.0
  }
}

test "an edge-on element is exactly on the rim" {
  grid = Grid { rows: 1, columns: 7, row_spacing: 0.01, arc: 120.0 }
  elements = surface.place(Surface { radius: 0.1 }, grid)
  aperture = Aperture.of(elements, Direction { azimuth: 270.0, elevation: 0.0 })
  expect aperture.locate(elements[3]) == (1.0, 0.0)
}

test "a sliver of a cylinder that's seen from the side still holds its elements" {
  grid = Grid { rows: 1, columns: each(3, 5), row_spacing: 0.5, arc: each(3.0, 1.0, 0.1, 0.001) }
  elements = surface.place(Surface { radius: each(0.1, 0.3, 1.0) }, grid)
  aperture = Aperture.of(elements, Direction { azimuth: 90.0, elevation: 0.0 })
  expect aperture.locate(elements[grid.columns / 2]) == (-1.0, 0.0)
}
