// Places a grid of elements on a cylinder or a cone. The surface's axis is z, and the first row is
// at z = 0. Lengths are in meters, and angles in degrees.
import math { tau }
import vectors { vec3 }
import extra/space

pub type Vector = vectors.Vec3<F64>
pub type Point = vectors.Vec2<F64>

// No sum or product of a few such lengths can overflow or underflow.
pub type Meters = F64 where 1e-9 <= it <= 1e9, "has to be from 1e-9 to 1e9"

pub type Count = Int where it >= 1, "has to be at least 1"
pub type Arc = F64 where 0.0 < it <= 360.0, "has to be above 0 and at most 360"
pub type HalfAngle = F64 where 0.0 <= it <= 90.0, "has to be from 0 to 90"
pub type Azimuth = F64 where -360.0 <= it <= 360.0, "has to be from -360 to 360"
pub type Elevation = F64 where -90.0 <= it <= 90.0, "has to be from -90 to 90"

// Two angles that should be equal are, once they've both been through this.
pub fn round_angle(degrees: F64) -> F64 { degrees.round_to(9) }

// Azimuth runs from +x toward +y, and elevation from the xy plane toward +z.
pub data Direction { azimuth: Azimuth, elevation: Elevation }

// Returns the right-handed frame whose z points in this direction. Its x is level and points toward
// higher azimuth, and its y points toward higher elevation.
pub fn Direction.frame(self) -> space.Mat3<F64> {
  around = space.direction_from_degrees(F64(@azimuth))
  up = space.direction_from_degrees(F64(@elevation))
  outward = vectors.Vec3.of(around * up.x, up.y)
  across = vec3(-around.y, around.x, 0.0)
  space.Mat3 { x: across, y: outward.cross(across), z: outward }
}

// A cone that narrows toward +z, with `radius` at the first row. A cylinder's half angle is 0.
pub data Surface { radius: Meters, half_angle: HalfAngle = 0.0 }

// Returns the radius at a distance up the surface from the first row.
pub fn Surface.radius_at(self, slant: F64) -> F64 {
  @radius - slant * space.direction_from_degrees(F64(@half_angle)).y
}

pub fn Surface.point_at(self, azimuth: F64, slant: F64) -> Vector {
  height = slant * space.direction_from_degrees(F64(@half_angle)).x
  vectors.Vec3.of(space.direction_from_degrees(azimuth) * @radius_at(slant), height)
}

pub fn Surface.normal_at(self, azimuth: Azimuth) -> Direction {
  Direction { azimuth, elevation: @half_angle }
}

// The columns share `arc` equally, and are centered on azimuth 0. `row_spacing` is measured along
// the surface. In a staggered grid, each odd row is moved on by half a column.
pub data Grid {
  rows: Count,
  columns: Count,
  row_spacing: Meters,
  arc: Arc = 360.0,
  is_staggered: Bool = false,
}

// The distance along the surface from the first row to the last.
pub fn Grid.length(self) -> F64 { F64(@rows - 1) * @row_spacing }

pub data Element {
  row: Int,
  column: Int,
  azimuth: F64,
  slant: F64,  // the distance up the surface from the first row
  position: Vector,
  frame: space.Mat3<F64>,  // z is the boresight, and y points up the surface
  width: F64,              // of its share of the surface
  height: F64,
}

// Rotates a direction into the element's frame.
pub fn Element.to_local(self, direction: Vector) -> Vector { @frame.transpose().apply(direction) }

// Whether this is the element that belongs at an index, in a list that goes row by row.
pub spec fn is_listed_at(surface: Surface, grid: Grid, index: Int, element: Element) -> Bool {
  0 <= element.row < grid.rows
    and 0 <= element.column < grid.columns
    and index == element.row * grid.columns + element.column
    and identical(element, element_at(surface, grid, element.row, element.column))
}

// Returns the elements row by row, from the bottom.
pub fn place(surface: Surface, grid: Grid) -> List<Element> {
  claim result.size == grid.rows * grid.columns
  claim every index, element in result { is_listed_at(surface, grid, index, element) }

  var elements = List<Element>()
  for row in 0..grid.rows {
    for column in 0..grid.columns { elements.push(element_at(surface, grid, row, column)) }
  }

  elements
}

fn element_at(surface: Surface, grid: Grid, row: Int, column: Int) -> Element {
  shift = if grid.is_staggered and row % 2 == 1 { 0.5 } else { 0.0 }
  azimuth = (F64(column) + shift - F64(grid.columns - 1) / 2.0) * grid.arc / F64(grid.columns)
  slant = F64(row) * grid.row_spacing
  Element {
    row,
    column,
    azimuth,
    slant,
    position: surface.point_at(azimuth, slant),
    frame: surface.normal_at(azimuth).frame(),
    width: surface.radius_at(slant) * tau * grid.arc / 360.0 / F64(grid.columns),
    height: grid.row_spacing,
  }
}
