import math { pi }
import ./design { Design }
import ./excitation
import ./samples { Sketch, ring }
import ./surface { Direction, Grid, Surface }

fn seen_from(beam: Direction, shape: Surface, grid: Grid) -> (List<Element>, Aperture) {
  elements = surface.place(shape, grid)
  (elements, Aperture.of(Design { ..ring, surface: shape, grid, beam }, elements))
}

test "seen from above, each column of a cylinder still spans the aperture's height" {
  grid = Grid { rows: 5, columns: 61, row_spacing: 0.5, arc: 120.0 }
  beam = Direction { azimuth: 0.0, elevation: 40.0 }
  (elements, aperture) = seen_from(beam, Surface { radius: 4.0 }, grid)
  for element in elements {
    expect aperture.locate(element).1.is_near(0.4 * F64(element.row - 2), 1e-9)
  }
}

fn facing_within(design: Design, degrees: F64) -> List<Element> {
  surface.place(design.surface, design.grid)
    .filter(element => excitation.off_axis(element, design.beam) < degrees)
}

test "on any cylinder, only an element's row decides how far up it is" (sketch: Sketch) {
  var design = Sketch { ..sketch, half_angle: 0 }.design()
  design.grid.columns *= each(1, 7, 60)
  elements = facing_within(design, 90.0)

  // A staggered column that's alone is shorter, since it has just the odd rows or the even ones.
  if elements.all(element => element.row % 2 == elements[0].row % 2) and sketch.rows > 1 { return }

  aperture = Aperture.of(design, elements)
  for element in elements {
    expected = F64(2 * element.row + 1) / F64(design.grid.rows) - 1.0
    expect aperture.locate(element).1.is_near(expected, 1e-6)
  }
}

test "a lone wide column that faces away or is edge-on is tapered over its own height" {
  grid = Grid { rows: 5, columns: 1, row_spacing: 0.5 }
  beam = Direction { azimuth: each(90.0, 100.0, 180.0, -135.0), elevation: 30.0 }
  (elements, aperture) = seen_from(beam, Surface { radius: 4.0 }, grid)
  expect elements.map(element => aperture.locate(element).1) == [-0.8, -0.4, 0.0, 0.4, 0.8]
}

// Returns heights at which an upright line meets the elements' part of a cone, as a beam at azimuth
// 0 sees it. It tries rings from the bottom edge to the top one, and azimuths out to the side edge.
fn scan_cone(design: Design, elements: [Element], x: F64) -> List<F64> {
  (grid, lean) = (design.grid, design.surface.half_angle.to_radians())
  (bottom, length) = (-grid.row_spacing / 2.0, F64(grid.rows) * grid.row_spacing)
  last = elements.map(element => element.azimuth).max() else panic("some face the beam")
  reach = last.to_radians() + pi / F64(grid.columns)

  var crossings = List<(F64, F64)>()  // Each is an azimuth, and a distance up the surface.
  for step in 0..=100 {
    share = F64(step) / 100.0
    slant = bottom + share * length
    nearer = (x.abs() / (design.surface.radius - slant * lean.sin())).asin()
    crossings.append([(nearer, slant), (pi - nearer, slant)])

    radius = x.abs() / (share * reach).sin()
    crossings.push((share * reach, (design.surface.radius - radius) / lean.sin()))
  }

  elevation = design.beam.elevation.to_radians()
  crossings
    .filter(((around, slant)) => around <= reach and bottom <= slant <= bottom + length)
    .map(((around, slant)) => {
      radius = design.surface.radius - slant * lean.sin()
      slant * lean.cos() * elevation.cos() - radius * around.cos() * elevation.sin()
    })
}

test "on a cone, an element is placed between the outline's edges above and below it" {
  design = Design {
    ..ring,
    surface: Surface { radius: 6.0, half_angle: each(20.0, 60.0) },
    grid: Grid { rows: each(2, 7), columns: each(24, 90), row_spacing: 0.5 },
    beam: Direction { azimuth: 0.0, elevation: each(-20.0, 0.0, 45.0, 80.0, 90.0) },
  }

  elements = facing_within(design, 80.0)
  if elements.is_empty() { return }
  aperture = Aperture.of(design, elements)
  elevation = design.beam.elevation.to_radians()
  for element in elements {
    at = element.position
    heights = scan_cone(design, elements, at.y).sorted()
    (low, high) = (heights[0], heights[heights.size - 1])
    expected = 2.0 * (at.z * elevation.cos() - at.x * elevation.sin() - low) / (high - low) - 1.0
    expect aperture.locate(element).1.is_near(expected, 0.005)
  }
}

test "every element is inside the aperture" (sketch: Sketch) {
  design = sketch.design()
  elements = surface.place(design.surface, design.grid)
  aperture = Aperture.of(design, elements)
  for element in elements {
    (across, up) = aperture.locate(element)
    expect across.abs() <= 1.0 and up.abs() <= 1.0
  }
}

test "an edge-on element is exactly on the rim" {
  grid = Grid { rows: 1, columns: 7, row_spacing: 0.01, arc: 120.0 }
  beam = Direction { azimuth: 270.0, elevation: 0.0 }
  (elements, aperture) = seen_from(beam, Surface { radius: 0.1 }, grid)
  expect aperture.locate(elements[3]) == (1.0, 0.0)
}

test "a sliver of a cylinder that's seen from the side still holds its elements" {
  grid = Grid { rows: 1, columns: each(3, 5), row_spacing: 0.5, arc: each(3.0, 1.0, 0.1, 0.001) }
  beam = Direction { azimuth: 90.0, elevation: 0.0 }
  (elements, aperture) = seen_from(beam, Surface { radius: each(0.1, 0.3, 1.0) }, grid)
  expect aperture.locate(elements[grid.columns / 2]) == (-1.0, 0.0)
}
