import ./curve { Target }
import ./samples { diagonal_curve, diagonal_knots, diagonal_registers, rounded_knot }

test "a span's worst level is the first of equals" {
  curve = diagonal_curve([(63, 9.0), (70, 0.5), (80, -0.5), (128, 9.0)])
  expect span_around(diagonal_registers(), curve, each(64, 100, 127))
    == Span { index: 1, first: 64, last: 127, worst_level: 70, error: 0.5 }
}

test "a span that lies between two levels isn't listed" {
  var knots = diagonal_knots()
  (knots[1], knots[2]) = (rounded_knot(64.25, 64.25), rounded_knot(64.75, 64.75))
  found = all_spans(Registers.of(knots) else panic("the inputs rise"), diagonal_curve([]))
  expect found[..2].map(span => (span.index, span.first, span.last)) == [(0, 0, 64), (2, 65, 191)]
  expect found.size == 14
}

test "an error that isn't a number counts as the worst" {
  var curve = diagonal_curve([(10, 5.0), (900, 2.0)])
  curve.targets[500] = Target { low: 0.0 / 0.0, high: 500.0 }
  expect worst_level(diagonal_registers(), curve, 0, 1023) == 500
}
