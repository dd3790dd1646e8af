// Measures the main lobe and the sidelobes of a pattern cut.
import ./far_field { sample_angle }

// Rounding error shows in four ways, and each has its own limit.

// A stretch of a cut is level while it stays within this share of where it began.
const level_tolerance = 1e-9

// A sample is a null if it's at most this share of both its neighbors.
const null_share = 1e-9

// A lobe's top is too flat to fit a parabola to, unless it bends by more than this share of itself.
const min_bend = 1e-9

// A sidelobe has to be above this share of the cut's highest point, which is 180 dB down.
const sidelobe_floor = 1e-9

// Near the smallest float, a share of a level underflows. There a difference of less than this is
// rounding error too.
const underflow = 1e-320

// A lobe has no slope where it stays level for this many degrees.
const level_degrees = 0.1

// A sample can be this far below its lobe's peak, so a smaller difference between lobes is a tie.
const sampling_error_db = 0.05

// A peak is a sidelobe only if the pattern dips further than this below it, on each way round to
// the main lobe. Whether the samples catch a shallower ripple is a matter of luck.
const sidelobe_dip_db = 0.1

// As a ratio of fields.
const half_power = F64(0.5).sqrt()

pub data Lobes {
  peak_offset: F64,   // from the steering direction to the main lobe's peak, in degrees
  width: F64,         // between the half-power points, in degrees
  sidelobe_db: F64?,  // the highest lobe outside the main one, relative to it
}

pub fn decibels(field_ratio: F64) -> F64 { 20.0 * field_ratio.log10() }

// The main lobe is the one that holds the steering direction, even if a grating lobe is higher.
// Returns none if there's no field in that direction, or if the pattern never falls to half of that
// lobe's power.
pub fn measure(levels: [F64]) -> Lobes? {
  strongest = try levels.max()
  (circle, steered) = (Circle { levels }, levels.size / 2)
  if circle.is_null(steered) { return none }
  top = circle.climb(steered)
  left = try circle.flank(top, -1)
  right = try circle.flank(top, 1)

  // The ratio of two levels can overflow, so they're compared in dB.
  top_db = decibels(circle.at(top))
  sidelobe = if decibels(strongest) - top_db > sampling_error_db {
    // A peak that's higher than the beam counts wherever it is, even between the half-power points.
    some(strongest)
  } else {
    // The highest sample between the two rises is at least as far above each one's dip.
    circle.highest(
      first: top + right.first_rise(),
      last: top - left.first_rise() + levels.size,
      floor: sidelobe_floor * strongest + underflow,
    )
  }

  step = 360.0 / F64(levels.size)
  Lobes {
    peak_offset: sample_angle(top, levels.size) + circle.vertex(top) * step,
    width: (left.half_width() + right.half_width()) * step,
    sidelobe_db: sidelobe.map(level => decibels(level) - top_db),
  }
}

// Samples whose last is followed by the first.
type Circle { levels: [F64] }

fn Circle.at(self, index: Int) -> F64 { @levels[index.floor_mod(@levels.size)] }

// Whether a sample is 0, or only the rounding error that's left where fields cancel.
fn Circle.is_null(self, index: Int) -> Bool {
  @at(index) <= null_share * min(@at(index - 1), @at(index + 1))
}

// Returns the index of the top of the lobe that holds `start`.
fn Circle.climb(self, start: Int) -> Int {
  var top = start
  while [1, -1].filter_map(step => @uphill(top, step)).max_by(index => @at(index)) is some(higher) {
    top = higher
  }

  top
}

// Returns the nearest sample to one side that's higher, unless the pattern falls or levels off
// first. Where the samples are close together, a slope may take several to stop being level.
fn Circle.uphill(self, from: Int, step: Int) -> Int? {
  level = @at(from)
  var distance = 1
  loop {
    next = @at(from + step * distance)
    if next > level + level_tolerance * level { return from + step * distance }
    if next < level - level_tolerance * level - underflow { return none }
    if 360.0 * F64(distance) / F64(@levels.size) >= level_degrees { return none }
    distance += 1
  }
}

// Returns how far the true peak is from the sample at `top`, by fitting a parabola.
fn Circle.vertex(self, top: Int) -> F64 {
  (before, after) = (@at(top - 1), @at(top + 1))
  bend = 2.0 * @at(top) - before - after
  if bend > min_bend * @at(top) { (after - before) / (2.0 * bend) } else { 0.0 }
}

// Returns the highest level from one index to another, or none if they're all at or below `floor`.
fn Circle.highest(self, first: Int, last: Int, floor: F64) -> F64? {
  var highest: F64? = none
  for index in first..=last {
    if @at(index) > (highest else floor) { highest = @at(index) }
  }

  highest
}

// One side of the main lobe. Its distances are in samples from the top.
type Flank {
  circle: Circle,
  top: Int,
  step: Int,  // -1 for the left side, and 1 for the right
  edge: Int,  // the distance to the first sample that's below half power
}

// Returns none if the pattern never falls to half power.
fn Circle.flank(self, top: Int, step: Int) -> Flank? {
  // This works in ratios, since half the power of a very faint lobe would round to all of it.
  var edge = 1
  while @at(top + step * edge) / @at(top) >= half_power {
    if edge == @levels.size { return none }
    edge += 1
  }

  Flank { circle: self, top, step, edge }
}

fn Flank.at(self, distance: Int) -> F64 { @circle.at(@top + @step * distance) }

// Returns the distance to the half-power point, which is between two samples.
fn Flank.half_width(self) -> F64 {
  (above, below) = (@at(@edge - 1), @at(@edge))
  F64(@edge - 1) + (1.0 - half_power * (@at(0) / above)) / (1.0 - below / above)
}

// Returns the distance to where the sidelobes start. That's the first sample past the edge to rise
// out of a dip by enough for a sidelobe, or a full turn if none does.
fn Flank.first_rise(self) -> Int {
  enough = F64(10.0).pow(sidelobe_dip_db / 20.0)
  var distance = @edge, dip = @at(@edge)
  while distance < @circle.levels.size and @at(distance) <= dip * enough {
    dip = min(dip, @at(distance))
    distance += 1
  }

  distance
}
