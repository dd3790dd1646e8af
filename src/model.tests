// A plain model of the array in textbook trigonometry. It uses none of the program's frames or
// patterns, so that a slip in those can't be in both.
import math { tau }
import vectors { vec3 }
import ./calibration { Reading }
import ./design { Design }
import ./samples { Sketch, Survey }
import ./surface { Vector }

// A sketch whose exponents are mild enough that two ways of rounding give the same pattern.
pub fn mild_design(sketch: Sketch) -> Design {
  design = sketch.design()
  :cosine(across, along) = design.pattern else return design
  Design { ..design, pattern: :cosine(min(across, 3.0), min(along, 2.0)) }
}

pub fn unit(azimuth_degrees: F64, elevation_degrees: F64) -> Vector {
  (azimuth, elevation) = (azimuth_degrees.to_radians(), elevation_degrees.to_radians())
  vec3(elevation.cos() * azimuth.cos(), elevation.cos() * azimuth.sin(), elevation.sin())
}

pub data Radiator { radius: F64, position: Vector, across: Vector, along: Vector, normal: Vector }

// Returns the element at an index of the table.
pub fn radiator(design: Design, index: Int) -> Radiator {
  (grid, lean) = (design.grid, design.surface.half_angle)
  (row, column) = (index / grid.columns, index % grid.columns)
  shares = F64(column) + if grid.is_staggered and row % 2 == 1 { 1.0 } else { 0.5 }
  azimuth = grid.arc * (shares / F64(grid.columns) - 0.5)
  along = unit(azimuth, lean + 90.0)
  position = unit(azimuth, 0.0) * design.surface.radius + along * F64(row) * grid.row_spacing
  Radiator {
    radius: position.x.hypot(position.y),
    position,
    across: unit(azimuth + 90.0, 0.0),
    along,
    normal: unit(azimuth, lean),
  }
}

// Returns a direction's parts across the surface, along it and out of it.
pub fn Radiator.parts(self, toward: Vector) -> Vector {
  vec3(@across.dot(toward), @along.dot(toward), @normal.dot(toward))
}

pub fn gain(design: Design, parts: Vector) -> F64 {
  match design.pattern {
    :isotropic => 1.0
    :cardioid => (1.0 + parts.z) / 2.0
    :cosine(_, _) if parts.z < 1e-14 => 0.0  // It's behind, or edge-on apart from rounding.
    :cosine(across, along) => {
      around = parts.y.atan2(parts.x)
      around.cos().powi(2) * parts.z.pow(across) + around.sin().powi(2) * parts.z.pow(along)
    }
  }
}

// What an element's channel puts out, with its phase in turns.
pub data Signal { size: F64, turns: F64 }

// Returns the field's magnitude toward a unit vector, from a signal for each index of the table.
// It's for a sketch, whose frequency is 10 GHz.
pub fn field(design: Design, signals: [Signal], toward: Vector) -> F64 {
  var re = 0.0, im = 0.0
  for index, signal in signals {
    element = radiator(design, index)
    size = signal.size * gain(design, element.parts(toward))
    turns = element.position.dot(toward) / 0.0299792458 + signal.turns
    re += size * (tau * turns).cos()
    im += size * (tau * turns).sin()
  }

  re.hypot(im)
}

// A working channel. Its gains are in dB from the median.
pub data Measured { gain_db: F64, corrected_db: F64, degrees: F64 }

// Returns each channel of the table, or none for one that's dead.
pub fn channels(design: Design, survey: Survey) -> List<Measured?> {
  readings = List.filled_by(design.grid.rows * design.grid.columns, index => {
    listed = if survey.readings.is_empty() {
      none
    } else {
      survey.readings[index % survey.readings.size]
    }

    listed else Reading.working(0.0, 0.0)
  })

  var middle =
    readings.filter_map(reading => if reading is :working(db, _) { F64(db) } else { none })
  middle.sort_by(db => db)
  while middle.size > 2 { middle = copy middle[1..middle.size - 1] }

  readings.map(reading => {
    :working(db, degrees) = reading else return none
    gain_db = db - middle.sum() / F64(middle.size)
    Measured { gain_db, corrected_db: max(gain_db, -survey.max_correction), degrees }
  })
}

pub fn from_db(db: F64) -> F64 { (db * F64(10.0).ln() / 20.0).exp() }
