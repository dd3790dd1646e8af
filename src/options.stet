// The command line.
import cli
import ./calibration { CorrectionDb }
import ./design { Cutoff, Design, Gigahertz, Weighting }
import ./hardware { Attenuator, CodeCount, MaxCode, PhaseShifter, StepDb }
import ./pattern { ElementPattern }
import ./surface { Arc, Azimuth, Count, Direction, Elevation, Grid, HalfAngle, Meters, Surface }
import ./taper { Taper }

pub type Shape = cylinder | cone

// Computes beam weights for a conformal antenna array. SHAPE is cylinder or cone, and its axis is
// z.
pub data Options {
  shape: Shape,
  radius: Meters,  // at the first row
  half_angle: HalfAngle?,  // between a cone's axis and its side
  rows: Count,  // rings of elements, counted from the base
  columns: Count,  // elements in each row
  row_spacing: Meters,  // along the surface
  arc: Arc = 360.0,  // how far around the columns go, centered on azimuth 0
  stagger: Bool,  // move each odd row on by half a column
  frequency: Gigahertz,  // of the signal
  element: ElementPattern = :cosine(1.0, 1.0),  // isotropic, cardioid, cos:Q or cos:ACROSS,ALONG
  taper: Taper = :uniform,  // uniform, cosine, hann, hamming or taylor:DB
  weighting: Weighting = :equalize,  // how an element's gain affects its amplitude
  azimuth: Azimuth = 0.0,  // of the beam, from +x toward +y
  elevation: Elevation = 0.0,  // of the beam, toward +z
  cutoff: Cutoff = 75.0,  // switch off elements that face further than this from the beam
  attenuator_max: MaxCode = 63,  // the code for full amplitude, where 0 is off
  attenuator_min: MaxCode?,  // raise lower codes to this, which can raise the sidelobes
  attenuator_step: StepDb?,  // between codes, if they aren't linear in amplitude
  phase_codes: CodeCount = 64,  // how many codes make a full turn
  calibration: cli.File?,  // a CSV of measured channels: row,column,gain_db,phase_deg
  max_correction: CorrectionDb?,  // the most to boost a weak channel by (6 by default)
  out: cli.File,  // the folder to save the results in
}
  where shape == :cone or half_angle is none, "--half-angle is only for a cone",
    shape == :cylinder or half_angle is not none, "a cone needs --half-angle",
    max_correction is none or calibration is not none, "--max-correction needs --calibration",
    (attenuator_min else 1) <= attenuator_max, "--attenuator-min is above --attenuator-max"

pub Options is cli.Cli {
  shape as "SHAPE"
  radius as "--radius METERS"
  half_angle as "--half-angle DEGREES"
  row_spacing as "--row-spacing METERS"
  arc as "--arc DEGREES"
  frequency as "--frequency GHZ"
  element as "--element PATTERN"
  taper as "--taper TAPER"
  weighting as "--weighting"
  azimuth as "--azimuth DEGREES"
  elevation as "--elevation DEGREES"
  cutoff as "--cutoff DEGREES"
  attenuator_step as "--attenuator-step DB"
  calibration as "--calibration FILE"
  max_correction as "--max-correction DB"
  out as "-o --out FOLDER"
}

pub fn Options.max_correction_db(self) -> CorrectionDb { @max_correction else 6.0 }

// The calibration is left out, since it's in a file.
pub fn Options.design(self) -> Design {
  Design {
    surface: Surface { radius: @radius, half_angle: @half_angle else 0.0 },
    grid: Grid {
      rows: @rows,
      columns: @columns,
      row_spacing: @row_spacing,
      arc: @arc,
      is_staggered: @stagger,
    },
    frequency: @frequency,
    pattern: @element,
    taper: @taper,
    weighting: @weighting,
    beam: Direction { azimuth: @azimuth, elevation: @elevation },
    cutoff: surface.round_angle(@cutoff),  // as each element's angle is
    attenuator: Attenuator {
      max_code: @attenuator_max,
      step_db: @attenuator_step,
      min_code: @attenuator_min,
    },
    shifter: PhaseShifter { code_count: @phase_codes },
  }
}
