// Designs that several modules' tests share.
import ./calibration { Calibration, CorrectionDb, Reading, Readings }
import ./design { Design, Weighting }
import ./hardware { Attenuator, MaxCode, PhaseShifter }
import ./pattern { ElementPattern }
import ./surface { Direction, Grid, Surface }
import ./taper { Taper }

// One ring of 12 elements, at -165, -135 … 165 degrees. The wavelength is 1 m.
pub const ring = Design {
  surface: Surface { radius: 1.0 },
  grid: Grid { rows: 1, columns: 12, row_spacing: 0.5 },
  frequency: 0.299792458,
  pattern: :cosine(1.0, 1.0),
  taper: :uniform,
  weighting: :equalize,
  beam: Direction { azimuth: 15.0, elevation: 0.0 },
  cutoff: 60.0,
  attenuator: Attenuator { max_code: 63 },
  shifter: PhaseShifter { code_count: 64 },
}

pub type Few = Int where 1 <= it <= 9
pub type Fifteens = Int where 0 <= it <= 6

// A small design for a test to generate. Its angles are multiples of 15 degrees, so it's full of
// ties, until it's skewed.
pub data Sketch {
  rows: Few,
  columns: Few,
  is_staggered: Bool,
  is_full_ring: Bool,
  half_angle: Fifteens,
  azimuth: u8,
  elevation: Fifteens,
  looks_down: Bool,
  skew: Fifteens,
  cutoff: Few,
  pattern: ElementPattern,
  taper: Taper,
  weighting: Weighting,
  attenuator: Attenuator,
  shifter: PhaseShifter,
}

pub fn Sketch.design(self) -> Design {
  Design {
    surface: Surface { radius: 0.1, half_angle: 15.0 * F64(@half_angle) },
    grid: Grid {
      rows: @rows,
      columns: @columns,
      row_spacing: 0.01,
      arc: if @is_full_ring { 360.0 } else { 120.0 },
      is_staggered: @is_staggered,
    },
    frequency: 10.0,
    pattern: @pattern,
    taper: @taper,
    weighting: @weighting,
    beam: Direction {
      azimuth: 15.0 * F64(Int(@azimuth) % 24) - 1.7 * F64(@skew),
      elevation: F64(@elevation) * if @looks_down { -15.0 } else { 15.0 },
    },
    cutoff: 15.0 * F64(12 - @cutoff),
    attenuator: @attenuator,
    shifter: @shifter,
  }
}

// Gives a design's channels these readings, row by row, and repeats them until the grid is full.
// A channel whose reading is none isn't listed.
pub fn calibrated(
  design: Design,
  readings: [Reading?],
  max_correction: CorrectionDb = 6.0,
) -> Design {
  grid = design.grid
  var listed: Readings = Map()
  for index in 0..grid.rows * grid.columns {
    if not readings.is_empty() and readings[index % readings.size] is some(reading) {
      listed[(index / grid.columns, index % grid.columns)] = reading
    }
  }

  Design { ..design, calibration: Calibration(grid, listed, max_correction) }
}

// The ring, with each status. Its five elements in view are in columns 4 to 8. The outer two are
// dead, and the one in column 5 has 60 dB of gain, so its drive is too weak for code 1. The other
// two get code 63. Column 0 is dead too, but is among the seven beyond the horizon.
pub fn faulty_ring() -> Design { calibrated(ring, [:dead, :working(60.0, 0.0), none, none]) }

pub fn with_min_code(design: Design, min_code: MaxCode?) -> Design {
  Design { ..design, attenuator: Attenuator { ..design.attenuator, min_code } }
}

// A calibration for a test to generate.
pub data Survey { readings: List<Reading?>, max_correction: CorrectionDb }

pub fn Survey.of(self, design: Design) -> Design { calibrated(design, @readings, @max_correction) }

// A design with few elements, and any other values that the options accept. The frequency is
// lowered until the surface is at most `wavelengths` across, and a cone's rows stop short of its
// tip.
pub data Extreme { any_design: Design, rows: Few, columns: Few, survey: Survey }

pub fn Extreme.design(self, wavelengths: F64) -> Design {
  var design = @any_design
  design.grid = Grid { ..design.grid, rows: @rows, columns: @columns }
  while design.problem() == :past_the_tip { design.grid.rows -= 1 }
  if design.calibration is not none { design = @survey.of(design) }  // This one fits the grid.

  size = design.grid.length().hypot(2.0 * design.surface.radius)
  Design { ..design, frequency: min(design.frequency, 0.29979 * wavelengths / size) }
}
