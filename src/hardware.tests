import ./model { from_db }

const linear = Attenuator { max_code: 63 }
const half_db = Attenuator { max_code: 63, step_db: 0.5 }

test "a linear attenuator rounds to the nearest code" {
  expect [0.0, 0.007, 0.008, 0.25, 0.5, 1.0].map(a => linear.code(a)) == [0, 0, 1, 16, 32, 63]
}

test "a stepped attenuator rounds to the nearest step, and is off below its range" {
  levels = [0.0, -0.24, -0.26, -6.0, -31.0, -31.24, -31.26]
  expect levels.map(db => half_db.code(from_db(db))) == [63, 63, 62, 51, 1, 1, 0]
  expect half_db.drive(51).is_near(from_db(-6.0), 1e-12)
  expect half_db.drive(0) == 0.0
}

test "a tie between two codes goes to the higher one" {
  expect [0.125, 0.375, 0.875].map(a => Attenuator { max_code: 4 }.code(a)) == [1, 2, 4]
}

// The claims on `code` take the stepped scale from `level`, so this checks it with a logarithm.
test "a stepped code is within half a step in dB" (max_code: MaxCode, step: u8, loss: u16) {
  (step_db, loss_db) = (F64(Int(step) + 1) / 20.0, F64(loss) / 300.0)
  code = Attenuator { max_code, step_db }.code(from_db(-loss_db))
  steps_too_low = F64(max_code - code) - loss_db / step_db
  expect steps_too_low <= 0.500001

  // A drive that's 5e-13 short of a tie goes up, and far down the scale that's part of a step.
  rounding_db = 20.0 * (1.0 + 5e-13 / from_db(-loss_db)).log10()
  expect code == 0 or steps_too_low >= -0.500001 - rounding_db / step_db
}

test "each code's own drive gives that code" {
  attenuator = each(linear, half_db, Attenuator { max_code: 1 })
  for code in 0..=attenuator.max_code { expect attenuator.code(attenuator.drive(code)) == code }
}

test "full drive gets the top code, and silence gets zero" (attenuator: Attenuator) {
  expect attenuator.code(1.0) == attenuator.max_code
  expect attenuator.code(0.0) == 0
}

test "a phase rounds to the nearest step, and wraps in both directions" {
  shifter = PhaseShifter { code_count: 8 }
  phases = [0.0, 0.06, 0.07, 0.95, 1.0, -0.125, -2.25, 7.5]
  expect phases.map(turns => shifter.code(turns)) == [0, 0, 1, 0, 0, 7, 6, 4]
}

test "noise doesn't decide a tie between two phase codes" {
  shifter = PhaseShifter { code_count: 8 }
  noise = each(-1e-14, 0.0, 1e-14)
  expect [0.0625, -0.0625, -0.1875].map(turns => shifter.steps(turns + noise)) == [1, 0, -1]
}

test "the most turns and the finest steps fit" {
  expect PhaseShifter { code_count: 4_294_967_296 }.steps(-1e6) == -4_294_967_296_000_000
}
