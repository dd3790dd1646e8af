// Turns exact drives and phases into the codes that an attenuator and a phase shifter take.

// A code fits in a 32-bit register.
pub type MaxCode = Int where 1 <= it <= 4_294_967_295
pub type CodeCount = Int where 1 <= it <= 4_294_967_296

pub type StepDb = F64 where it > 0.0 and it.is_finite(), "has to be above 0"

// A drive is rounded to 12 places: `excitation.round_share` makes it a whole number of this many
// parts. README.md gives the allowance for ties that follows from that.
pub const drive_parts = 1e12

// A drive that's meant to be halfway between two codes can fall short in two ways. That rounding
// takes off up to half a part. And the rounding in the angles and positions that it comes from
// takes off a share of the drive itself.
const rounding_allowance = 0.5 / drive_parts
const geometry_allowance = 1e-11

// Code 0 is off, and `max_code` is full drive. Each code below that is `step_db` weaker than
// the one above it, or with no step, the drive is in proportion to the code.
// With a `min_code`, the codes from 1 up to just below it aren't used.
pub data Attenuator { max_code: MaxCode, step_db: StepDb? = none, min_code: MaxCode? = none }
  where (min_code else 1) <= max_code

// Returns the drive that a code gives, from 0 to 1.
pub fn Attenuator.drive(self, code: Int) -> F64 {
  if code == 0 { 0.0 } else { @level(F64(code)) }
}

// The scale as a smooth curve, which also has values between the codes.
fn Attenuator.level(self, position: F64) -> F64 {
  step_db = @step_db else return position / F64(@max_code)
  F64(10.0).pow((position - F64(@max_code)) * step_db / 20.0)
}

// The lowest drive that counts as halfway from the code below to this one.
fn Attenuator.threshold(self, code: Int) -> F64 {
  @level(F64(code) - 0.5) * (1.0 - geometry_allowance) - rounding_allowance
}

// Whether a drive is at least as near to this code, or to one above it, as to the code below.
fn Attenuator.reaches(self, drive: F64, code: Int) -> Bool {
  // However the level rounds or underflows, full drive reaches it and silence doesn't.
  drive >= 1.0 or (drive > 0.0 and drive >= @threshold(code))
}

// Returns the nearest code on the attenuator's scale. A tie goes to the higher one.
pub fn Attenuator.code(self, drive: F64) -> Int {
  // The allowance for ties, as README.md gives it. The claims have their own copy, so that they
  // fail if `threshold` or `drive_parts` changes it.
  spec half_of_12th_place = 5e-13
  spec share_of_level = 1e-11

  claim 0 <= result <= @max_code
  claim if drive <= 0.0 { result == 0 }
  claim if drive >= 1.0 { result == @max_code }

  // On a linear scale, it's off by at most half a code and that allowance. This counts in codes,
  // where `threshold` counts in drive, so their floats round differently, by a few times 1e-16 of
  // full drive. A drive that's right on a threshold would break the claim with no room for that.
  spec float_error = 1e-14
  claim if @step_db is none and 0.0 <= drive <= 1.0 {
    (F64(result) - drive * F64(@max_code)).abs()
      <= 0.5 + (half_of_12th_place + float_error + share_of_level * drive) * F64(@max_code)
  }

  // A tie goes up, even if rounding the drive to 12 places has left it short of halfway.
  claim if @step_db is none and 0.0 < drive < 1.0 and result < @max_code {
    (drive + half_of_12th_place) * F64(@max_code) < F64(result) + 0.5
  }

  // On either scale, the drive is between the levels that are half a code to each side, once
  // the allowance is taken off them.
  claim if 0.0 < drive < 1.0 {
    (result == 0
        or drive >= @level(F64(result) - 0.5) * (1.0 - share_of_level) - half_of_12th_place)
      and (result == @max_code
        or not drive >= @level(F64(result + 1) - 0.5) * (1.0 - share_of_level) - half_of_12th_place)
  }

  @search(drive, 0, @max_code)
}

// Returns `min_code` in place of any code below it, even 0.
pub fn Attenuator.raise(self, code: Int) -> Int {
  min_code = @min_code else return code
  max(code, min_code)
}

// A binary search keeps drives in order however `level` rounds, which a logarithm wouldn't
// guarantee: where two searches part, the stronger drive takes the upper half.
fn Attenuator.search(self, drive: F64, low: Int, high: Int) -> Int {
  require 0 <= low <= high <= @max_code
  claim low <= result <= high
  claim result == low or @reaches(drive, result)
  claim result == high or not @reaches(drive, result + 1)
  decreases high - low

  if low == high { return low }
  middle = (low + high + 1) / 2
  if @reaches(drive, middle) {
    @search(drive, middle, high)
  } else {
    @search(drive, low, middle - 1)
  }
}

pub proof fn quantizing_keeps_order(attenuator: Attenuator, weaker: F64, stronger: F64) {
  claim if weaker <= stronger { attenuator.code(weaker) <= attenuator.code(stronger) }

  search_keeps_order(attenuator, weaker, stronger, 0, attenuator.max_code)
}

proof fn search_keeps_order(
  attenuator: Attenuator,
  weaker: F64,
  stronger: F64,
  low: Int,
  high: Int,
) {
  require 0 <= low <= high <= attenuator.max_code
  claim if weaker <= stronger {
    attenuator.search(weaker, low, high) <= attenuator.search(stronger, low, high)
  }

  decreases high - low

  if low < high {
    middle = (low + high + 1) / 2
    search_keeps_order(attenuator, weaker, stronger, middle, high)
    search_keeps_order(attenuator, weaker, stronger, low, middle - 1)
  }
}

// Each code advances the phase by another 1/`code_count` of a turn.
pub data PhaseShifter { code_count: CodeCount }

// Returns the phase that a code gives, in turns.
pub fn PhaseShifter.turns(self, code: Int) -> F64 { F64(code) / F64(@code_count) }

// Whether this many steps are within half a step of a phase. The excess is a millionth of a step
// for settling ties, and the rounding of a float.
spec fn PhaseShifter.is_nearest(self, steps: Int, turns: F64) -> Bool {
  wanted = turns * F64(@code_count)
  (F64(steps) - wanted).abs() <= 0.500001 + 1e-15 * wanted.abs()
}

// Whether a code is within half a step of a phase, apart from whole turns.
pub spec fn PhaseShifter.gives(self, code: Int, turns: F64) -> Bool {
  any steps: Int {
    @is_nearest(steps, turns) and (steps - code) % @code_count == 0
  }
}

// Returns the nearest code to a phase. A tie goes to the later one.
pub fn PhaseShifter.code(self, turns: F64) -> Int {
  require turns.abs() <= 1e6
  claim 0 <= result < @code_count
  claim @gives(result, turns)

  @wrap(@steps(turns))
}

// Returns the whole number of steps that's nearest to a phase, before it's wrapped.
pub fn PhaseShifter.steps(self, turns: F64) -> Int {
  require turns.abs() <= 1e6
  claim never panics
  claim @is_nearest(result, turns)

  // Rounding off the noise first gives mirrored elements the same code when they're on a tie.
  // It's written out because the prover can't follow `round_to` or `round_half_ceiling`.
  millionths = (turns * F64(@code_count) * 1e6).round()
  nearest = (millionths / 1e6 + 0.5).floor()
  nearest.to_int() else panic("a million turns of 2^32 steps fit in an Int")
}

// Returns the code that gives the same phase as this many steps.
pub fn PhaseShifter.wrap(self, steps: Int) -> Int {
  claim 0 <= result < @code_count
  claim (steps - result) % @code_count == 0

  steps.floor_mod(@code_count)
}
