import ./samples { ring }
import ./surface { Grid, HalfAngle }

test "unrolling keeps distances along the surface" (half_angle: HalfAngle) {
  cone = Surface { radius: 2.0, half_angle }
  for azimuth in [-170.0, 0.0, 33.0] {
    flat = unroll(cone, azimuth + 0.01, 0.5001) - unroll(cone, azimuth, 0.5)
    curved = cone.point_at(azimuth + 0.01, 0.5001) - cone.point_at(azimuth, 0.5)
    expect flat.length().is_near(curved.length(), 1e-9)
  }
}

test "a tile stops at the cone's tip" {
  cone = Design {
    ..ring,
    surface: Surface { radius: 1.0, half_angle: 90.0 },
    grid: Grid { rows: 2, columns: 4, row_spacing: 0.75 },
  }

  expect Tile.of(cone, surface.place(cone.surface, cone.grid)[7])
    == Tile { from: 90.0, to: 180.0, bottom: 0.375, top: 1.0 }
}

test "a fit centers the drawing, with y up and no stretching" {
  area = Area { left: 10.0, top: 20.0, width: 64.0, height: 64.0 }
  fit = Fit.of([[vec2(0.0, 0.0), vec2(4.0, 2.0)]], area)
  expect fit.to_pixels(vec2(0.0, 0.0)) == vec2(10.0, 68.0)
  expect fit.to_pixels(vec2(4.0, 2.0)) == vec2(74.0, 36.0)
}
