import half { F16 }
import random
import ./plain_controller { model_output, one, rounded, units }
import ./samples { CodeBits, diagonal_knots, diagonal_registers, rounded_knot }

fn accepts_with(index: Int, knot: Knot) -> Bool {
  var knots = diagonal_knots()
  knots[index] = knot
  Registers.of(knots) is not none
}

test "inputs have to run from zero to the top level" {
  expect Registers.of(diagonal_knots()) is not none
  expect not accepts_with(0, rounded_knot(1.0, 0.0))
  expect not accepts_with(15, rounded_knot(1022.5, 1023.0))
  expect not accepts_with(15, rounded_knot(1024.0, 1023.0))
}

test "a span can't be reversed, or become empty by rounding" {
  expect not accepts_with(9, rounded_knot(500.0, 576.0))
  expect not accepts_with(9, rounded_knot(512.2, 576.0))
  expect accepts_with(9, rounded_knot(512.3, 576.0))
}

test "a register can't be negative, infinite or a NaN" {
  bits = each(u16(0x8000), 0xBC00, 0x7C00, 0xFC00, 0x7E00)
  expect not accepts_with(3, Knot { ..diagonal_knots()[3], output: F16.from_bits(bits) })
  expect not accepts_with(0, Knot { ..diagonal_knots()[0], input: F16.from_bits(bits) })
}

test "each level is in one span, and a knot's level gives its output" {
  registers = diagonal_registers()
  for level in 0..level_count { expect registers.span_of(level) == min(level / 64, 14) }
  for level in 0..=896 { expect registers.output(level) == F32(level) }
  expect registers.output(1023) == 1023.0
}

test "each step is rounded, worked by hand" {
  // A third becomes 1365/4096. Times 1000 that's 333.25195, which becomes 333.25.
  expect Line.between(rounded_knot(0.0, 0.0), rounded_knot(3.0, 1000.0)).at(1.0) == 333.25

  // Halves above 512 are 0.5 apart, so 600.25 and 600.75 are ties, and go to the even neighbor.
  line = Line.between(rounded_knot(0.0, 600.0), rounded_knot(4.0, 601.0))
  expect line.at(1.0) == 600.0 and line.at(3.0) == 601.0
}

test "interpolation matches a model in whole numbers" (
  a: CodeBits,
  b: CodeBits,
  first_output: CodeBits,
  last_output: CodeBits,
) {
  if a == b { return }
  start = Knot { input: F16.from_bits(min(a, b)), output: F16.from_bits(first_output) }
  end = Knot { input: F16.from_bits(max(a, b)), output: F16.from_bits(last_output) }
  for level in units(start.input).ceil_div(one)..units(end.input).ceil_div(one) {
    output = Line.between(start, end).at(F32(level))
    expect F64(output) * F64(one) == F64(model_output(start, end, level))
  }
}

// The claims take this rounding on trust, so it's tried wherever its answer changes.
test "rounding goes to the nearest half, and a tie to the even one" {
  sign = each(F32(1.0), -1.0)
  for bits in 0..0x7BFF {
    below = F32(units(F16.from_bits(u16(bits)))) / F32(one)
    above = F32(units(F16.from_bits(u16(bits + 1)))) / F32(one)
    tie = (below + above) / 2.0
    expect F16.from_bits(u16(bits)).to_f32() == below
    expect to_half(sign * below) == sign * below
    expect to_half(sign * F32.from_bits(tie.bits() - 1)) == sign * below
    expect to_half(sign * tie) == sign * if bits % 2 == 0 { below } else { above }
    expect to_half(sign * F32.from_bits(tie.bits() + 1)) == sign * above
  }
}

test "every fraction of the way between two whole levels matches the model" {
  for run in 1..level_count {
    line = Line.between(rounded_knot(0.0, 0.0), rounded_knot(F32(run), 1.0))
    for level in 0..run {
      expect F64(line.at(F32(level))) * F64(one) == F64(rounded(level * one, run))
    }
  }
}

test "a whole bank matches the model, wherever its knots are" (seed: u64) {
  var rng = random.new(seed), inputs = Set.of([0, 0x63FE])
  while inputs.size < knot_count { inputs.add(0x63FE - rng.below(0x2000)) }  // These are from 4 up.

  var knots = diagonal_knots()
  for i, input in inputs.keys().sorted() {
    knots[i] = Knot {
      input: F16.from_bits(u16(input)),
      output: F16.from_bits(u16(rng.below(0x63FF))),
    }
  }

  registers = Registers.of(knots) else panic("the inputs are distinct")
  expect registers.output(top_level) == knots[15].output.to_f32()
  for i in 0..span_count {
    for level in units(knots[i].input).ceil_div(one)..units(knots[i + 1].input).ceil_div(one) {
      expected = model_output(knots[i], knots[i + 1], level)
      expect F64(registers.output(level)) * F64(one) == F64(expected)
    }
  }
}
