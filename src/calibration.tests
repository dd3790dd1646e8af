// One row of channels, whose first few are listed.
fn row_of(columns: Int, readings: [Reading], max_correction: CorrectionDb = 6.0) -> List<Channel> {
  var listed: Readings = Map()
  for column, reading in readings { listed[(0, column)] = reading }
  measured = Calibration(Grid { rows: 1, columns, row_spacing: 1.0 }, listed, max_correction)
  List.filled_by(columns, column => measured.channel(0, column))
}

fn working(gains: [F64]) -> List<Reading> { gains.map(gain => Reading.working(gain, 0.0)) }

fn db(ratio: F64) -> F64 { (20.0 * ratio.log10()).round_to(9) }

fn gains_db(channels: [Channel]) -> List<F64> { channels.map(channel => db(channel.gain)) }

test "gains are relative to the median, which is the mean in dB of an even count's middle two" {
  expect gains_db(row_of(3, working([9.0, -1.0, 2.0]))) == [7.0, -3.0, 0.0]
  expect gains_db(row_of(4, working([40.0, -30.0, 0.0, 20.0]))) == [30.0, -40.0, -10.0, 10.0]
}

test "the median counts the channels that aren't listed, and not the dead ones" {
  expect gains_db(row_of(5, working([3.0, 4.0]))) == [3.0, 4.0, 0.0, 0.0, 0.0]
  expect gains_db(row_of(5, [Reading.dead, :dead] + working([3.0, 4.0]))[2..]) == [0.0, 1.0, -3.0]
}

test "a dead channel passes nothing, and has no phase to correct" {
  for channel in row_of(each(2, 3), [:dead, :dead])[..2] {
    expect (channel.is_dead, channel.is_limited) == (true, false)
    expect (channel.gain, channel.turns) == (0.0, 0.0)
  }
}

test "only a channel that's too far below the median is limited, and it keeps its phase" {
  channels = row_of(7, [:working(-20.0, 450.0), :working(-6.0, 0.0), :working(20.0, -90.0)])[..3]
  expect channels.map(channel => channel.is_limited) == [true, false, false]
  expect gains_db(channels) == [-20.0, -6.0, 20.0]
  expect channels.map(channel => db(channel.assumed_gain)) == [-6.0, -6.0, 20.0]
  expect channels.map(channel => channel.turns) == [1.25, 0.0, -0.25]
}

test "a channel that isn't listed can be limited" {
  expect row_of(3, working([7.0, 7.0])).map(channel => channel.is_limited) == [false, false, true]
}

test "a channel that's exactly at the limit isn't limited, whatever the median" {
  limit = each(0, 3, 60, 127)  // These are all in tenths of a dB.
  for middle in -800..=800 {
    gains = [middle - limit, middle, middle, middle + 1, middle + 1].map(n => F64(n) / 10.0)
    expect not row_of(5, working(gains), F64(limit) / 10.0)[0].is_limited

    just_past = [gains[0] - 2e-9] + gains[1..]
    expect row_of(5, working(just_past), F64(limit) / 10.0)[0].is_limited
  }
}

test "channels that all have one gain are perfect" (gain: GainDb, limit: CorrectionDb) {
  columns = each(1, 2, 3)
  expect row_of(columns, working(List.filled(columns, F64(gain))), limit)
    == List.filled(columns, perfect)
}
