test "a fit centers the drawing, with y up and no stretching" {
  area = Area { left: 10.0, top: 20.0, width: 64.0, height: 64.0 }
  fit = Fit.of([[vec2(0.0, 0.0), vec2(4.0, 2.0)]], area)
  expect fit.to_pixels(vec2(0.0, 0.0)) == vec2(10.0, 68.0)
  expect fit.to_pixels(vec2(4.0, 2.0)) == vec2(74.0, 36.0)
}
