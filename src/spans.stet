// How far each level and each span is from the curve. The verdict and the report both use these.
import ./controller { Level, Registers, SpanIndex, level_count, spans_are_in_order, top_level }
import ./curve { Curve }

// A span's levels are `first..=last`, and `error` is the largest among them.
pub data Span { index: SpanIndex, first: Level, last: Level, worst_level: Level, error: F64 }

pub spec fn is_accurate(span: Span, registers: Registers, curve: Curve) -> Bool {
  (every level in 0..1024 {
    (registers.span_of(level) == span.index) == (span.first <= level <= span.last)
  })
    and span.first <= span.worst_level <= span.last
    and span.error == error_at(registers, curve, span.worst_level)
    and every level in span.first..span.last + 1 { error_at(registers, curve, level) <= span.error }
}

// Returns the distance from the controller's output to the level's furthest reading.
pub fn error_at(registers: Registers, curve: Curve, level: Level) -> F64 {
  spec above = F64(registers.output(level)) - curve.targets[level].low
  spec below = curve.targets[level].high - F64(registers.output(level))

  claim result == if above.is_nan() or below.is_nan() { F64.infinity() } else { max(above, below) }

  error = curve.targets[level].error(registers.output(level))
  if error.is_nan() { F64.infinity() } else { error }  // A NaN would lose every comparison.
}

// Returns the level in `first..=last` with the largest error, or the first of equals.
pub fn worst_level(registers: Registers, curve: Curve, first: Level, last: Level) -> Level {
  require first <= last

  claim first <= result <= last
  claim every level in first..last + 1 {
    error_at(registers, curve, level) <= error_at(registers, curve, result)
  }

  var worst = first
  for level in first + 1..last + 1 {
    if error_at(registers, curve, level) > error_at(registers, curve, worst) { worst = level }
  }

  worst
}

// Returns the span that a level is in.
pub fn span_around(registers: Registers, curve: Curve, level: Level) -> Span {
  claim is_accurate(result, registers, curve) and result.first <= level <= result.last

  (first, last) = levels_around(registers, level)
  worst = worst_level(registers, curve, first, last)
  error = error_at(registers, curve, worst)
  Span { index: registers.span_of(level), first, last, worst_level: worst, error }
}

fn levels_around(registers: Registers, level: Level) -> (Level, Level) {
  claim result.0 <= level <= result.1
  claim every other in 0..1024 {
    (registers.span_of(other) == registers.span_of(level)) == (result.0 <= other <= result.1)
  }

  index = registers.span_of(level)
  var first = level, last = level
  while first > 0 and registers.span_of(first - 1) == index { first -= 1 }

  while last < top_level and registers.span_of(last + 1) == index {
    invariant last >= level and registers.span_of(last) == index

    last += 1
  }

  prove every other in 0..first { registers.span_of(other) < index } by {
    spans_are_in_order(registers, other, first - 1)
    spans_are_in_order(registers, first - 1, first)
  }

  prove every other in last + 1..1024 { registers.span_of(other) > index } by {
    spans_are_in_order(registers, last, last + 1)
    spans_are_in_order(registers, last + 1, other)
  }

  (first, last)
}

// Returns each span that has a level in it, in order.
pub fn all_spans(registers: Registers, curve: Curve) -> List<Span> {
  claim every span in result { is_accurate(span, registers, curve) }
  claim every level in 0..1024 {
    any span in result { span.first <= level <= span.last }
  }

  var found = List<Span>(), next: Size = 0
  while next < level_count {
    span = span_around(registers, curve, next)
    found.push(span)
    next = span.last + 1
  }

  found
}
