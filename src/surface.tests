fn is_close(a: Vector, b: Vector) -> Bool { (a - b).length() < 1e-9 }

test "a cylinder's elements face straight out" {
  elements =
    place(Surface { radius: 2.0 }, Grid { rows: 2, columns: 3, row_spacing: 0.5, arc: 270.0 })
  expect elements.map(element => element.azimuth) == [-90.0, 0.0, 90.0, -90.0, 0.0, 90.0]
  last = elements[5]
  expect (last.row, last.column) == (1, 2)
  expect last.position == vec3(0.0, 2.0, 0.5)
  expect last.frame.z == vec3(0.0, 1.0, 0.0)
  expect last.frame.y == vec3(0.0, 0.0, 1.0)
  expect last.width.is_near(tau / 2.0, 1e-12)
}

test "a cone's rows shrink, and its elements lean toward the tip" {
  cone = Surface { radius: 2.0, half_angle: 30.0 }
  top = place(cone, Grid { rows: 2, columns: 1, row_spacing: 2.0 })[1]
  root_3 = F64(3.0).sqrt()
  expect is_close(top.position, vec3(1.0, 0.0, root_3))
  expect top.width.is_near(tau, 1e-12)
  expect is_close(top.frame.z, vec3(root_3 / 2.0, 0.0, 0.5))
  expect is_close(top.to_local(vec3(0.0, 0.0, 1.0)), vec3(0.0, root_3 / 2.0, 0.5))
  expect is_close(top.to_local(vec3(0.0, 1.0, 0.0)), vec3(1.0, 0.0, 0.0))
}

test "a staggered grid moves each odd row on by half a column" {
  grid = Grid { rows: 3, columns: 2, row_spacing: 1.0, is_staggered: true }
  expect place(Surface { radius: 1.0 }, grid).map(element => element.azimuth)
    == [-90.0, 90.0, 0.0, 180.0, -90.0, 90.0]
}

test "each element's frame follows the surface under it" (half_angle: HalfAngle, arc: Arc) {
  surface = Surface { radius: 1.0, half_angle }
  for element in place(surface, Grid { rows: 2, columns: 5, row_spacing: 0.25, arc }) {
    (azimuth, slant) = (element.azimuth, element.slant)
    across = surface.point_at(azimuth + 1.0, slant) - surface.point_at(azimuth - 1.0, slant)
    upward = surface.point_at(azimuth, slant + 0.1) - element.position
    expect is_close(element.frame.x, across.normalize_or_zero())
    expect is_close(element.frame.y, upward.normalize_or_zero())
    expect is_close(element.frame.z, across.cross(upward).normalize_or_zero())
  }
}
