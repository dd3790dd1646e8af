// Measures the main lobe and the sidelobes of a pattern cut.
import ./far_field { sample_angle }

// A change of less than this share of a level is rounding error.
const noise = 1e-9

// Near the smallest float, so is a fall of less than this.
const underflow = 1e-320

// A lobe has no slope where it stays level for this many degrees.
const level_degrees = 0.1

// A sample can be this far below its lobe's peak, so a smaller difference between lobes is a tie.
const sampling_error_db = 0.05

// A peak is a sidelobe only if the pattern dips further than this below it, on each way round to
// the main lobe. Whether the samples catch a shallower ripple is a matter of luck.
const sidelobe_dip_db = 0.1

pub data Lobes {
  peak_offset: F64,   // from the steering direction to the main lobe's peak, in degrees
  width: F64,         // between the half-power points, in degrees
  sidelobe_db: F64?,  // the highest lobe outside the main one, relative to it
}

pub fn decibels(field_ratio: F64) -> F64 { 20.0 * field_ratio.log10() }

// The main lobe is the one that holds the steering direction, even if a grating lobe is higher.
// Returns none if there's no field in that direction, or if the pattern never falls to half of that
// lobe's power.
pub fn measure(levels: [F64]) -> Lobes? {
  strongest = try levels.max()
  (circle, steered) = (Circle { levels }, levels.size / 2)
  if circle.is_null(steered) { return none }
  top = circle.climb(steered)
  (left_half, left_rise) = try circle.descend(top, -1)
  (right_half, right_rise) = try circle.descend(top, 1)

  // The highest sample between the two rises is at least as far above each one's dip.
  var highest: F64? = none
  for index in top + right_rise..=top - left_rise + levels.size {
    if circle.at(index) > (highest else noise * strongest + underflow) {
      highest = circle.at(index)
    }
  }

  // A ripple between the half-power points is part of the main lobe, unless it's the higher one.
  // The ratio of two levels can overflow, so they're compared in dB.
  top_db = decibels(circle.at(top))
  if decibels(strongest) - top_db > sampling_error_db { highest = strongest }

  step = 360.0 / F64(levels.size)
  Lobes {
    peak_offset: sample_angle(top, levels.size) + circle.vertex(top) * step,
    width: (left_half + right_half) * step,
    sidelobe_db: highest.map(level => decibels(level) - top_db),
  }
}

// Samples whose last is followed by the first.
type Circle { levels: [F64] }

fn Circle.at(self, index: Int) -> F64 { @levels[index.floor_mod(@levels.size)] }

// Whether a sample is 0, or only the rounding error that's left where fields cancel.
fn Circle.is_null(self, index: Int) -> Bool {
  @at(index) <= noise * min(@at(index - 1), @at(index + 1))
}

// Returns the index of the top of the lobe that holds `start`.
fn Circle.climb(self, start: Int) -> Int {
  var top = start
  while [1, -1].filter_map(step => @uphill(top, step)).max_by(index => @at(index)) is some(higher) {
    top = higher
  }

  top
}

// Returns the nearest sample to one side that's higher, unless the pattern falls or levels off
// first. Where the samples are close together, a slope may take several to rise above the noise.
fn Circle.uphill(self, from: Int, step: Int) -> Int? {
  level = @at(from)
  var distance = 1
  loop {
    next = @at(from + step * distance)
    if next > level + noise * level { return from + step * distance }
    if next < level - noise * level - underflow { return none }
    if 360.0 * F64(distance) / F64(@levels.size) >= level_degrees { return none }
    distance += 1
  }
}

// Returns how far the true peak is from the sample at `top`, by fitting a parabola.
fn Circle.vertex(self, top: Int) -> F64 {
  (before, after) = (@at(top - 1), @at(top + 1))
  bend = 2.0 * @at(top) - before - after
  if bend > noise * @at(top) { (after - before) / (2.0 * bend) } else { 0.0 }
}

// Walks down one side of a lobe, and returns how many samples away its half-power point is, and the
// first sample after that to rise out of a dip by enough for a sidelobe. Returns none if there's no
// half-power point.
fn Circle.descend(self, top: Int, step: Int) -> (F64, Int)? {
  // This works in ratios, since half the power of a very faint lobe would round to all of it.
  half_power = F64(0.5).sqrt()
  var distance = 1
  while @at(top + step * distance) / @at(top) >= half_power {
    if distance == @levels.size { return none }
    distance += 1
  }

  (above, below) = (@at(top + step * (distance - 1)), @at(top + step * distance))
  crossing = F64(distance - 1) + (1.0 - half_power * (@at(top) / above)) / (1.0 - below / above)

  enough = F64(10.0).pow(sidelobe_dip_db / 20.0)
  var dip = below
  while distance < @levels.size and @at(top + step * distance) <= dip * enough {
    dip = min(dip, @at(top + step * distance))
    distance += 1
  }

  (crossing, distance)
}
