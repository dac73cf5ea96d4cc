import random
import ./controller { Knot, Line, Registers, knot_count }
import ./curve { Curve, Target }
import ./plain_controller { model_output, one, units }
import ./plain_search { can_fit, is_close, plain_knots }
import ./report
import ./samples { curve_of, rounded_knot }
import ./spans { error_at }
import ./verdict { Refusal, approve }

// What a path's misses cost, as the sum of their squared widths, and then its squared error.
type Score = (Int, F64)

fn level_of(knot: Knot) -> Int {
  knot.input.to_f32().to_int() else panic("an input is finite")
}

// Scores one span a level at a time, without the cone or its running sums.
fn span_score(start: Knot, end: Knot, targets: [Target]) -> Score {
  (first, width) = (level_of(start), level_of(end) - level_of(start))
  rise = F64(end.output.to_f32() - start.output.to_f32())
  var error = F64(width) * (rise / 4096.0).powi(2)
  for step in 0..width {
    target = targets[first + step]
    output = Line.between(start, end).at(F32(first + step))
    if not is_close(F64(output), target) { return (width * width, 0.0) }
    error += (F64(start.output.to_f32()) + rise * F64(step) / F64(width) - target.middle()).powi(2)
  }

  // The top level belongs to the last span, though it's on the knot that ends it.
  top = targets.size - 1
  if first + width == top and not is_close(F64(end.output.to_f32()), targets[top]) {
    return (width * width, 0.0)
  }

  (0, error)
}

fn end_score(knot: Knot, targets: [Target]) -> Score {
  (0, (F64(knot.output.to_f32()) - targets[targets.size - 1].middle()).powi(2))
}

fn plus(a: Score, b: Score) -> Score { (a.0 + b.0, a.1 + b.1) }

// The plain version tries a span between every two candidates, and works forward.
fn plain_best_score(targets: [Target]) -> Score {
  knots = plain_knots(targets).map(((_, knot)) => knot)
  unreached: Score = (1 << 40, 0.0)
  var scores = List.filled(knots.size, [unreached; knot_count]), best = unreached
  for j, end in knots {
    if level_of(end) == 0 { scores[j][0] = (0, 0.0) }
    for i, start in knots[..j] {
      if level_of(start) == level_of(end) { break }
      span = span_score(start, end, targets)
      for spans in 1..knot_count {
        score = plus(scores[i][spans - 1], span)
        if score < scores[j][spans] { scores[j][spans] = score }
      }
    }

    total = plus(scores[j][15], end_score(end, targets))
    if level_of(end) == targets.size - 1 and total < best { best = total }
  }

  best
}

// A short, bright curve whose slope wanders. The rougher ones don't fit.
fn wandering(seed: Int, size: Int, roughness: F64) -> List<Target> {
  var rng = random.new(u64(seed)), code = 512.0, slope = 0.0
  List.filled_by(size, _ => {
    slope += (rng.float() - 0.5) * roughness
    code += slope
    Target { low: code, high: code + F64(rng.below(3)) * 0.6 }
  })
}

// A short curve that bends upward from this code, with noise.
fn dark(seed: Int, size: Int, black: F64, roughness: F64) -> List<Target> {
  var rng = random.new(u64(seed))
  bend = rng.float() * 0.1
  List.filled_by(size, level => {
    code = max(black + bend * F64(level).pow(2.2) + (rng.float() - 0.5) * roughness, -1.0)
    Target { low: code, high: code + F64(rng.below(3)) * 0.3 }
  })
}

test "the path is as good as the plain version's" {
  expect_best_path(wandering(each(0..4), each(16, 24, 40), each(0.5, 3.0, 9.0)))
}

test "the path is as good on dark curves, where the candidates are dense" {
  expect_best_path(dark(each(0..2), each(17, 36), each(0.0, 6.0, 100.0), each(0.0, 2.5, 5.0)))
}

test "the path is as good on generated curves" (seed: u16, black: u8, roughness: u8) {
  expect_best_path(dark(seed, 16 + seed % 16, F64(black), F64(roughness) / 32.0))
}

test "the misses are as narrow wherever readings disagree" (seed: u16, black: u8, place: u8) {
  var targets = dark(seed, 16 + seed % 32, F64(black) + 2.0, F64(seed % 3))
  edit target = targets[each(0, place % targets.size, targets.size - 1)]
  target = Target { low: target.low - 1.1, high: target.high + 1.1 }
  expect_best_path(targets)
}

fn expect_best_path(targets: [Target]) {
  path = cheapest_path(targets)
  expect level_of(path[0]) == 0 and level_of(path[15]) == targets.size - 1

  var score = end_score(path[15], targets)
  for span in 0..15 {
    expect level_of(path[span]) < level_of(path[span + 1])
    score = plus(score, span_score(path[span], path[span + 1], targets))
  }

  best = plain_best_score(targets)
  expect score.0 == best.0
  if best.0 == 0 { expect (score.1 - best.1).abs() < 1e-3 }
}

// Returns random registers whose outputs are candidates, and that may fall as well as rise.
fn random_registers(edit rng: random.Rng) -> Registers {
  var levels = List.filled_by(1022, i => i + 1)
  rng.shuffle(edit levels)
  var knots = [rounded_knot(0.0, 0.0); knot_count]
  for i, level in [0] + levels[..14].sorted() + [1023] {
    knots[i] = rounded_knot(F32(level), F32(rng.below(8 * 1023 + 1)) / 8.0)
  }

  Registers.of(knots) else panic("the levels are distinct")
}

fn fits_whole(curve: Curve) -> Bool {
  registers = propose(curve)
  List.filled_by(1024, level => error_at(registers, curve, level)).all(error => error <= 1.0)
}

test "a curve that's a full code away from some registers, at every level, is still fitted" {
  var rng = random.new(u64(each(0..12)))
  hidden = random_registers(edit rng)
  curve = curve_of(level => F64(hidden.output(level)) + if rng.below(2) == 0 { -1.0 } else { 1.0 })
  expect fits_whole(curve)
}

fn gamma(level: Int, exponent: F64) -> F64 { 1023.0 * (F64(level) / 1023.0).pow(exponent) }

test "a gamma of 2.2 fits" {
  curve = curve_of(level => gamma(level, 2.2))
  expect fits_whole(curve)
}

test "the only spans that miss are those with bad readings" {
  glitches = Map.of_pairs([(300, 50.0), (800, -4.0)])
  curve = curve_of(level => gamma(level, 2.2) + (glitches.get(level) else 0.0))
  registers = propose(curve)
  for level in 0..1024 {
    if error_at(registers, curve, level) > 1.0 {
      expect registers.span_of(level) == registers.span_of(if level < 550 { 300 } else { 800 })
    }
  }
}

// Plays the controller from the knots by the model in whole numbers, and checks the report by that.
fn expect_fit(curve: Curve) {
  registers = approve(propose(curve), curve).registers
  knots = registers.knots
  rows = report.text(registers, curve, has_styles: false).lines()
  for level, target in curve.targets {
    exact = if knots.find_where(knot => units(knot.input) > level * one) is some(end) {
      model_output(knots[end - 1], knots[end], level)
    } else {
      units(knots[15].output)
    }

    output = F64(exact) / F64(one)
    expect is_close(output, target) and 0.0 <= output <= 1023.0
    printed = rows[level + 1].words().list()
    expect printed[0] == "{level}" and printed[3] == output.to_fixed(3)
    expect printed[4] == (output - target.low).abs().to_fixed(3)
  }
}

// test/flashed.py can only try curves that the command accepts, so the others are tried here.
test "a falling curve is fitted" { expect_fit(curve_of(level => gamma(1023 - level, 2.2))) }

test "a black curve is fitted, through its noise" {
  var rng = random.new(1)
  expect_fit(curve_of(_ => (rng.float() - 0.5) * 1.8))
}

test "a dim curve is fitted" {
  set_time_limit(120s)  // Dark, gentle curves are the slowest to search.

  expect_fit(curve_of(level => gamma(level, 2.2) / 10.0))
}

test "readings that are far apart at either end are refused, in a narrow span" {
  (level, target) = each(
    (0, Target { low: 0.0, high: 512.0 }),
    (0, Target { low: -1.0, high: 1.2 }),
    (1023, Target { low: 512.0, high: 1023.0 }),
    (1023, Target { low: 1021.8, high: 1024.0 }),
  )

  var curve = curve_of(at => gamma(at, 2.2))
  curve.targets[level] = target
  expect approve(propose(curve), curve) fails Refusal { span }
    and span.first <= level <= span.last
    and span.last - span.first <= 1
}

// A gamma curve with two readings at each level, which are `spread` codes either side of it.
fn measured_twice(exponent: F64, brightness: F64, spread: F64) -> Curve {
  var curve = curve_of(level => gamma(level, exponent) * brightness)
  for edit target in curve.targets {
    target = Target { low: target.low - spread, high: target.high + spread }
  }

  curve
}

// Each curve only just fits with this spread, and a ten-thousandth of a code more is too much. So
// a search that overlooks a few candidates or spans refuses the first.
fn expect_limit(exponent: F64, brightness: F64, widest: F64) {
  (spread, has_fit) = each((widest, true), (widest + 0.0001, false))
  curve = measured_twice(exponent, brightness, spread)
  expect can_fit(curve.targets) == has_fit
  expect fits_whole(curve) == has_fit
}

test "a gamma of 2.2 is only refused once the plain search finds no fit" {
  set_time_limit(120s)
  expect_limit(2.2, 1.0, 0.259)
}

test "a gamma of 2.6 is only refused once the plain search finds no fit" {
  set_time_limit(120s)
  expect_limit(2.6, 1.0, 0.1527)
}

test "a dim panel is only refused once the plain search finds no fit" {
  set_time_limit(120s)
  expect_limit(2.2, 0.25, 0.8097)
}
