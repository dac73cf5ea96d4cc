import ./samples { diagonal_curve, diagonal_registers }

test "an error of exactly one code is approved" {
  curve = diagonal_curve([(0, 1.0), (300, -1.0), (1023, 1.0)])
  expect approve(diagonal_registers(), curve).registers == diagonal_registers()
}

test "the least bit over one code is refused, at either end and on either side of a knot" {
  (level, index) = each((0, 0), (63, 0), (64, 1), (1023, 14))
  curve = diagonal_curve([(level, each(1.000001, -1.000001))])
  expect approve(diagonal_registers(), curve) fails Refusal {
    span: Span { index, worst_level: level, .. },
  }
}

test "a refusal names the worst miss, or the first of equals" {
  curve = diagonal_curve([(10, 2.0), (200, -5.0), (400, 5.0), (700, 3.0)])
  span = Span { index: 3, first: 192, last: 255, worst_level: 200, error: 5.0 }
  expect approve(diagonal_registers(), curve) fails Refusal { span }
}
