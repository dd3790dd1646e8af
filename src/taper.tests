// The highest sidelobe of a line of 64 elements, in dB, from its Fourier transform.
fn highest_sidelobe_db(taper: Taper) -> F64 {
  positions = List.filled_by(64, i => (F64(i) - 31.5) / 32.0)
  samples = positions.map(x => (x, taper.at(x)))
  fields =
    List.filled_by(640, i => samples.sum(((x, weight)) => weight * (pi * x * F64(i) / 32.0).cos()))
  first_null = fields.find_where(field => field < 0.0) else panic("every taper has a null")
  highest = fields[first_null..].map(field => field.abs()).max() else panic("it isn't empty")
  20.0 * (highest / fields[0]).log10()
}

test "the classic tapers have their published sidelobes" {
  expect highest_sidelobe_db(:uniform).is_near(-13.3, 0.1)
  expect highest_sidelobe_db(:cosine).is_near(-23.0, 0.1)
  expect highest_sidelobe_db(:hann).is_near(-31.5, 0.1)
  expect highest_sidelobe_db(:hamming).is_near(-42.6, 0.2)
}

test "a Taylor taper has the sidelobes that it was asked for" {
  level = each(20.0, 25.0, 30.0, 40.0, 60.0)
  expect highest_sidelobe_db(:taylor(level)).is_near(-level, 1.0)
}

test "a taper is symmetric, and positive inside the aperture" (taper: Taper) {
  for i in 0..20 {
    position = F64(i) / 20.0
    expect taper.at(position) > 0.0
    expect taper.at(position) == taper.at(-position)
  }
}

test "a taper isn't negative on the rim" (taper: Taper) {
  expect taper.at(1.0) >= 0.0 and taper.at(-1.0) >= 0.0
}

test "no Taylor taper dips to 0 near the rim, whatever its n-bar" {
  for level in 14..=100 {
    for position in [0.96, 0.98, 0.99, 1.0] { expect Taper.taylor(F64(level)).at(position) > 0.0 }
  }
}

test "a taper reads back from its text" (taper: Taper) { expect Taper.read("{taper}") == taper }

test "a malformed taper is refused" {
  expect Taper.read(each("", "taylor", "taylor:", "taylor:-30", "taylor:13", "taylor:101")) is none
}
