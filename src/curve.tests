test "the error is the distance to the furthest reading, and one code is still accepted" {
  target = Target { low: 10.0, high: 10.5 }
  expect target.error(10.0) == 0.5 and target.error(12.0) == 2.0 and target.error(9.0) == 1.5
  expect target.accepts(9.5) and target.accepts(11.0)
  expect not target.accepts(9.4921875) and not target.accepts(11.0078125)
}
