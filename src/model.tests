// A plain model of the array in textbook trigonometry. It uses none of the program's frames or
// patterns, so that a slip in those can't be in both.
import vectors { vec3 }
import ./design { Design }
import ./samples { Sketch }
import ./surface { Vector }

// A sketch whose exponents are mild enough that two ways of rounding give the same pattern.
pub fn mild_design(sketch: Sketch) -> Design {
  design = sketch.design()
  :cosine(across, along) = design.pattern else return design
  Design { ..design, pattern: :cosine(min(across, 3.0), min(along, 2.0)) }
}

pub fn unit(azimuth_degrees: F64, elevation_degrees: F64) -> Vector {
  (azimuth, elevation) = (azimuth_degrees.to_radians(), elevation_degrees.to_radians())
  vec3(elevation.cos() * azimuth.cos(), elevation.cos() * azimuth.sin(), elevation.sin())
}

pub data Radiator { radius: F64, position: Vector, across: Vector, along: Vector, normal: Vector }

// Returns the element at an index of the table.
pub fn radiator(design: Design, index: Int) -> Radiator {
  (grid, lean) = (design.grid, design.surface.half_angle)
  (row, column) = (index / grid.columns, index % grid.columns)
  shares = F64(column) + if grid.is_staggered and row % 2 == 1 { 1.0 } else { 0.5 }
  azimuth = grid.arc * (shares / F64(grid.columns) - 0.5)
  along = unit(azimuth, lean + 90.0)
  position = unit(azimuth, 0.0) * design.surface.radius + along * F64(row) * grid.row_spacing
  Radiator {
    radius: position.x.hypot(position.y),
    position,
    across: unit(azimuth + 90.0, 0.0),
    along,
    normal: unit(azimuth, lean),
  }
}

// Returns a direction's parts across the surface, along it and out of it.
pub fn Radiator.parts(self, toward: Vector) -> Vector {
  vec3(@across.dot(toward), @along.dot(toward), @normal.dot(toward))
}

pub fn gain(design: Design, parts: Vector) -> F64 {
  match design.pattern {
    :isotropic => 1.0
    :cardioid => (1.0 + parts.z) / 2.0
    :cosine(_, _) if parts.z < 1e-14 => 0.0  // It's behind, or edge-on apart from rounding.
    :cosine(across, along) => {
      around = parts.y.atan2(parts.x)
      around.cos().powi(2) * parts.z.pow(across) + around.sin().powi(2) * parts.z.pow(along)
    }
  }
}
