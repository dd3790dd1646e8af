// Each element's share of the surface, which the map draws and the aperture's outline is made of.
import vectors { vec2 }
import ./design { Design }
import ./surface { Direction, Element, Point, Surface }

// A piece of the surface, between two azimuths and two distances up it.
pub data Tile { from: F64, to: F64, bottom: F64, top: F64 }

pub fn Tile.of(design: Design, element: Element) -> Tile {
  half_width = design.grid.arc / F64(design.grid.columns) / 2.0
  to_tip = design.surface.radius / design.surface.half_angle.to_radians().sin().abs()
  Tile {
    from: element.azimuth - half_width,
    to: element.azimuth + half_width,
    bottom: element.slant - element.height / 2.0,
    top: min(element.slant + element.height / 2.0, to_tip),
  }
}

// Returns the parts of the tile that are within `reach` degrees of an azimuth.
pub fn Tile.within(self, azimuth: F64, reach: F64) -> List<Tile> {
  middle = (@from + @to) / 2.0
  nearest = azimuth + 360.0 * ((middle - azimuth) / 360.0).round()
  [nearest - 360.0, nearest, nearest + 360.0].filter_map(center => {
    (from, to) = (max(@from, center - reach), min(@to, center + reach))
    if from < to { Tile { ..self, from, to } } else { none }
  })
}

// Returns how far to each side of a distant viewer's azimuth the surface faces that viewer.
pub fn visible_reach(surface: Surface, viewer: Direction) -> F64 {
  cosine = -surface.half_angle.to_radians().tan() * viewer.elevation.to_radians().tan()
  if cosine <= -1.0 { 180.0 } else if cosine >= 1.0 { 0.0 } else { cosine.acos().to_degrees() }
}

// Returns the tile's corners, with points along its curved edges that are at most `step` degrees
// apart. `project` takes an azimuth and a distance up the surface.
pub fn Tile.outline(self, project: fn(F64, F64) -> Point, step: F64 = 8.0) -> List<Point> {
  steps = 1 + (((@to - @from) / step).to_int() else panic("a tile is at most a turn wide"))

  // Weighing both ends gives mirrored tiles exactly mirrored points.
  azimuths = List.filled_by(steps + 1, i => (@from * F64(steps - i) + @to * F64(i)) / F64(steps))
  azimuths.map(azimuth => project(azimuth, @bottom))
    + azimuths.reversed().map(azimuth => project(azimuth, @top))
}

// Returns where a point lands when the surface is cut open at the back and laid flat, seen from
// outside. A cone becomes part of a ring, and a cylinder is the limit of that.
pub fn unroll(surface: Surface, azimuth: F64, slant: F64) -> Point {
  around = azimuth.to_radians()
  fanned = around * surface.half_angle.to_radians().sin()
  sag = surface.radius * around * (fanned / 2.0).sin() * sinc(fanned / 2.0)
  vec2(surface.radius_at(slant) * around * sinc(fanned), slant * fanned.cos() + sag)
}

fn sinc(x: F64) -> F64 {
  if x == 0.0 { 1.0 } else { x.sin() / x }
}
