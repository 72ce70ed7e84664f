fn is_near(value: F64, expected: F64) -> Bool { (value - expected).abs() < 1e-9 }

// The unknowns are a line's height at 0, and its slope.
fn line_through(points: [(F64, F64)]) -> Equations {
  var equations = Equations.new(2)
  for (x, y) in points { equations.add([1.0, x], y) }
  equations
}

test "finds the textbook line through four points" {
  values = line_through([(1.0, 6.0), (2.0, 5.0), (3.0, 7.0), (4.0, 10.0)]).solve()
  expect is_near(values[0], 3.5) and is_near(values[1], 1.4)
}

test "a point's leverage is 1 only if the line has to pass through it" {
  expect is_near(line_through([(0.0, 1.0), (5.0, 2.0)]).variance_of([1.0, 5.0]), 1.0)

  three = line_through([(-1.0, 0.0), (0.0, 9.0), (1.0, 0.0)])
  expect is_near(three.variance_of([1.0, 0.0]), 1.0 / 3.0)
  expect is_near(three.variance_of([1.0, 1.0]), 5.0 / 6.0)
}

test "points that are far from the origin keep their precision" {
  values = line_through([(1e9, 0.0), (1e9 + 1.0, 2.0), (1e9 + 2.0, 4.0)]).solve()
  expect (values[1] - 2.0).abs() < 1e-5
}
