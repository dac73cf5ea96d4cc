import half { F16 }
import ./controller { Line }
import ./curve { Target }
import ./samples { CodeBits, rounded_knot }

type Eighths = Int where 0 <= it <= 8 * 1023
type Width = Int where 1 <= it <= 1023

// Each level's readings are a code either side of the controller's output, so only this span fits.
fn keeps_span(first: F32, last: F32, width: Int) -> Bool {
  (start, end) = (rounded_knot(0.0, first), rounded_knot(F32(width), last))
  var cone = Cone.new(start.output.to_f32(), tightest(start.output.to_f32()))
  for level in 1..width {
    cone.extend(tightest(Line.between(start, end).at(F32(level))))
    if cone.is_empty() { return false }
  }

  cone.might_fit(end.output.to_f32())
}

fn tightest(output: F32) -> Target { Target { low: F64(output) - 1.0, high: F64(output) + 1.0 } }

test "a span that fits is never ruled out" (first: Eighths, last: Eighths, width: Width) {
  expect keeps_span(F32(first) / 8.0, F32(last) / 8.0, width)
}

test "a span that fits between any two halves is never ruled out" (
  first: CodeBits,
  last: CodeBits,
  width: Width,
) {
  expect keeps_span(F16.from_bits(first).to_f32(), F16.from_bits(last).to_f32(), width)
}

fn cone_over(readings: [F64]) -> Cone {
  var cone = Cone.new(0.0, Target { low: readings[0], high: readings[0] })
  for reading in readings[1..] { cone.extend(Target { low: reading, high: reading }) }
  cone
}

test "lines that plainly miss are ruled out" {
  cone = cone_over([0.0, 10.0, 20.0])
  expect cone.might_fit(30.0) and not cone.might_fit(32.0) and not cone.might_fit(28.0)
  expect cone_over([0.0, 10.0, 30.0]).is_empty()
}

test "squared errors, worked by hand" {
  // The line 0, 1, 2 is off by 0.5, 1 and 0. The best slope is 1.2, which is off by 0.5, 0.8, 0.4.
  cone = cone_over([0.5, 2.0, 2.0])
  expect (cone.squared_error(3.0) - 1.25).abs() < 1e-5
  expect (cone.least_squared_error() - 1.05).abs() < 1e-5
}
