import ./curve { Target }
import ./plain_search { plain_outputs }

fn outputs(low: F64, high: F64) -> List<F32> {
  candidates(7, Target { low, high }).map(knot => knot.output.to_f32())
}

test "bright outputs are every half within a code" {
  expect outputs(600.0, 600.0) == [599.0, 599.5, 600.0, 600.5, 601.0]
  expect outputs(512.1, 512.1) == [511.25, 511.5, 511.75, 512.0, 512.5, 513.0]
}

test "dark outputs are eighths of a code, and the half that's closest" {
  expect outputs(10.0, 10.0) == List.filled_by(17, i => 9.0 + F32(i) / 8.0)
  expect outputs(9.25, 10.875) == [9.875, 10.0, 10.0625, 10.125, 10.25]
}

test "outputs stay between black and white" {
  expect outputs(-0.75, -0.75) == [0.0, 0.125, 0.25]
  expect outputs(1023.5, 1023.5) == [1022.5, 1023.0]
  expect candidates(0, Target { low: -0.0, high: -0.0 })[0].output.bits() == 0
}

test "readings that no output can satisfy still get one knot" {
  expect outputs(100.0, 110.0) == [105.0]
}

test "no level is changed by rounding" {
  for level in 0..1024 {
    knots = candidates(level, Target { low: 1.0, high: 1.0 })
    expect knots.all(knot => knot.input.to_f32() == F32(level))
  }
}

test "the candidates are those that NOTES.md lists, at any brightness" (
  level: Level,
  sixty_fourths: SixtyFourths,
  nudge: i8,
  spread: u8,
) {
  low = (F64(sixty_fourths) / 64.0 + F64(nudge) * 1e-4).clamp(-1.0, 1024.0)
  target = Target { low, high: min(low + F64(spread) / 64.0, 1024.0) }
  expect candidates(level, target).map(knot => F64(knot.output.to_f32())) == plain_outputs(target)
}

type SixtyFourths = Int where -64 <= it <= 1024 * 64

test "the candidates are right on a sweep from black to white" {
  spread = each(0.0, 0.7, 1.95)
  for step in -32..=1022 * 32 {
    target = Target { low: F64(step) / 32.0, high: F64(step) / 32.0 + spread }
    expect outputs(target.low, target.high).map(code => F64(code)) == plain_outputs(target)
  }
}
