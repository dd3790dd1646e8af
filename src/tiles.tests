import ./samples { ring }
import ./surface { Grid, HalfAngle }

test "unrolling keeps distances along the surface" (half_angle: HalfAngle) {
  cone = Surface { radius: 2.0, half_angle }
  for azimuth in [-170.0, 0.0, 33.0] {
    flat = unroll(cone, azimuth + 0.01, 0.5001) - unroll(cone, azimuth, 0.5)
    curved = cone.point_at(azimuth + 0.01, 0.5001) - cone.point_at(azimuth, 0.5)
    expect flat.length().is_near(curved.length(), 1e-9)
  }
}

test "a tile stops at the cone's tip" {
  cone = Design {
    ..ring,
    surface: Surface { radius: 1.0, half_angle: 90.0 },
    grid: Grid { rows: 2, columns: 4, row_spacing: 0.75 },
  }

  expect Tile.of(cone, surface.place(cone.surface, cone.grid)[7])
    == Tile { from: 90.0, to: 180.0, bottom: 0.375, top: 1.0 }
}

test "a tile is clipped to the side that faces the viewer, even across the seam" {
  whole = Tile { from: -180.0, to: 180.0, bottom: 0.0, top: 1.0 }
  expect whole.within(350.0, 90.0).map(part => (part.from, part.to)) == [(-100.0, 80.0)]
  expect whole.within(170.0, 90.0).map(part => (part.from, part.to))
    == [(-180.0, -100.0), (80.0, 180.0)]
  expect whole.within(10.0, 0.0).is_empty()
}

test "the surface is edge-on to the viewer where its visible side ends" {
  viewer = Direction { azimuth: 0.0, elevation: 22.0 }
  cone = Surface { radius: 1.0, half_angle: each(0.0, 20.0, 60.0) }
  expect cone.normal_at(visible_reach(cone, viewer)).frame().z.dot(viewer.frame().z).abs() < 1e-12
  expect visible_reach(Surface { radius: 1.0, half_angle: 90.0 }, viewer) == 180.0
}
