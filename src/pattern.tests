import vectors { vec3 }

test "every pattern is 1 at boresight" (pattern: ElementPattern) {
  expect pattern.gain(vec3(0.0, 0.0, 1.0)) == 1.0
}

test "a cosine pattern has its own exponent in each plane" {
  pattern = ElementPattern.cosine(1.0, 2.0)
  expect pattern.gain(vec3(0.6, 0.0, 0.8)).is_near(0.8, 1e-12)
  expect pattern.gain(vec3(0.0, -0.6, 0.8)).is_near(0.64, 1e-12)
  expect pattern.gain(vec3(2.0, 2.0, 1.0) / 3.0).is_near((1.0 / 3.0 + 1.0 / 9.0) / 2.0, 1e-12)
}

test "what each pattern radiates to the side and behind" {
  patterns: List<ElementPattern> = [:isotropic, :cardioid, :cosine(0.0, 0.0)]
  expect patterns.map(pattern => pattern.gain(vec3(1.0, 0.0, 0.0))) == [1.0, 0.5, 0.0]
  expect patterns.map(pattern => pattern.gain(vec3(0.0, 0.0, -1.0))) == [1.0, 0.0, 0.0]
}

test "a pattern reads back from its text" (pattern: ElementPattern) {
  expect ElementPattern.read("{pattern}") == pattern
}

test "a malformed pattern is refused" {
  text = each("", "cos", "cos:", "cos:-1", "cos:1,", "cos:1,2,3", "cos:NaN", "cos:1e999", "patch")
  expect ElementPattern.read(text) is none
}
