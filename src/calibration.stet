// What was measured of each element's channel, and how much of that is corrected.
import ./surface { Grid }

pub type GainDb = F64 where -100.0 <= it <= 100.0
pub type PhaseDegrees = F64 where -36_000.0 <= it <= 36_000.0
pub type CorrectionDb = F64 where 0.0 <= it <= 100.0, "has to be from 0 to 100"

// `phase` is how far the channel advances the signal.
pub type Reading = dead | working(gain: GainDb, phase: PhaseDegrees)

// By row and column.
pub type Readings = Map<(Int, Int), Reading>

const unlisted = Reading.working(0.0, 0.0)

// What a channel does to a signal. Its gains are ratios of fields, relative to the median channel.
pub data Channel {
  gain: F64,
  assumed_gain: F64,  // what its drive is divided by, which is more than `gain` if it's limited
  turns: F64,         // of phase advance
  is_limited: Bool = false,
  is_dead: Bool = false,
}

pub const perfect = Channel { gain: 1.0, assumed_gain: 1.0, turns: 0.0 }

pub type Calibration { pub readonly listed: Readings, median: GainDb, max_correction: CorrectionDb }

pub fn Calibration.new(
  grid: Grid,
  take listed: Readings,
  max_correction: CorrectionDb,
) -> Calibration {
  var gains = List<GainDb>()
  for row in 0..grid.rows {
    for column in 0..grid.columns {
      if (listed.get((row, column)) else unlisted) is :working(gain, _) { gains.push(gain) }
    }
  }

  // If every channel is dead, nothing is compared with the median.
  Calibration { listed, median: median(gains) else 0.0, max_correction }
}

fn median(gains: [GainDb]) -> GainDb? {
  if gains.is_empty() { return none }
  sorted = gains.sorted_by(gain => gain)
  (sorted[(sorted.size - 1) / 2] + sorted[sorted.size / 2]) / 2.0
}

pub fn Calibration.channel(self, row: Int, column: Int) -> Channel {
  reading = @listed.get((row, column)) else unlisted
  :working(gain, phase) = reading else return Channel { ..perfect, gain: 0.0, is_dead: true }

  // Without the rounding, noise would limit some channels that are exactly at the limit.
  relative = gain - @median
  is_limited = (-relative).round_to(9) > @max_correction.round_to(9)
  Channel {
    gain: field_ratio(relative),
    assumed_gain: field_ratio(if is_limited { -@max_correction } else { relative }),
    turns: phase / 360.0,
    is_limited,
  }
}

fn field_ratio(db: F64) -> F64 { F64(10.0).pow(db / 20.0) }
