// All that the engineer gives.
import ./calibration { Calibration, Channel }
import ./hardware { Attenuator, PhaseShifter }
import ./pattern { ElementPattern }
import ./surface { Direction, Element, Grid, Surface }
import ./taper { Taper }

const light_meters_per_ns = 0.299792458

// A pattern cut needs about 100 samples for each wavelength of size. An array that's larger than
// this has a length or its frequency in the wrong unit.
const max_wavelengths = 100_000.0

pub type Gigahertz = F64 where it > 0.0 and it.is_finite(), "has to be above 0"
pub type Cutoff = F64 where 0.0 <= it <= 180.0, "has to be from 0 to 180"

// How an element's amplitude depends on its gain toward the beam.
// - `equalize` corrects for the gain and for how densely the elements are packed as seen from the
//   beam, so that the field across the aperture follows the taper.
// - `matched` multiplies the taper by the gain. With a uniform taper, that gives the strongest beam
//   for the power.
// - `taper_only` ignores the gain.
pub type Weighting = equalize | matched | taper_only

pub data Design {
  surface: Surface,
  grid: Grid,
  frequency: Gigahertz,
  pattern: ElementPattern,
  taper: Taper,
  weighting: Weighting,
  beam: Direction,
  cutoff: Cutoff,
  attenuator: Attenuator,
  shifter: PhaseShifter,
  calibration: Calibration? = none,
}

pub table Problem | message: LogLine {
  past_the_tip    | "the top row is at or past the cone's tip"
  too_large       | "the surface is over 100,000 wavelengths across (lengths are in meters, and the frequency in GHz)"
}

// In meters.
pub fn Design.wavelength(self) -> F64 { light_meters_per_ns / @frequency }

// Without a calibration, every channel is taken to be perfect.
pub fn Design.channel(self, element: Element) -> Channel {
  // The table's claims go by this function, so these tie it to what was listed for the element.
  spec reading = @calibration?.listed.get((element.row, element.column))
  claim result.is_dead == (reading is some(:dead))
  claim result.turns == if reading is some(:working(_, phase)) { phase / 360.0 } else { 0.0 }

  measured = @calibration else return calibration.perfect
  measured.channel(element.row, element.column)
}

// Returns the reason that the design has no weights, if there is one.
pub fn Design.problem(self) -> Problem? {
  length = @grid.length()

  // The margin is for a row that's meant to be at the tip, and misses it by a rounding error.
  if @surface.radius_at(length) <= @surface.radius * 1e-12 { return :past_the_tip }
  if length.hypot(2.0 * @surface.radius) / @wavelength() > max_wavelengths { return :too_large }
  none
}
