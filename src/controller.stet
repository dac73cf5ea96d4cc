// The controller: what its registers may hold, and the level that it computes from them.
import half { F16 }
import ./arithmetic { interpolated }

pub const level_count = 1024
pub const top_level = level_count - 1
pub const knot_count = 16
pub const span_count = knot_count - 1

pub type Level = Int where 0 <= it <= top_level

// Span n runs from knot n to knot n + 1.
pub type SpanIndex = Int where 0 <= it < span_count

// Both registers are in codes.
pub data Knot { input: F16, output: F16 }

// A bank of registers that the controller can safely interpolate.
pub type Registers { pub readonly knots: [Knot; knot_count] }
  claim is_well_formed(@knots)

pub spec fn is_well_formed(knots: [Knot; knot_count]) -> Bool {
  knots[0].input.to_f32() == 0.0
    and knots[15].input.to_f32() == 1023.0
    and (every i in 0..15 { knots[i].input.to_f32() < knots[i + 1].input.to_f32() })
    and (every knot in knots { is_writable(knot.input) and is_writable(knot.output) })
}

// Whether the sign bit is clear, and the exponent isn't that of an infinity or a NaN.
pub spec fn is_writable(register: F16) -> Bool {
  register.bits() >> 15 == 0 and (register.bits() >> 10) & 0b11111 != 0b11111
}

// Returns none if the knots break one of the controller's rules.
pub fn Registers.of(knots: [Knot; knot_count]) -> Registers? {
  claim (result is not none) == is_well_formed(knots)
  claim if result is some(registers) { registers.knots == knots }

  infinity_bits: u16 = 0x7C00  // Every NaN and every negative number has higher bits than this.
  for knot in knots {
    if max(knot.input.bits(), knot.output.bits()) >= infinity_bits { return none }
  }

  for span in 0..span_count {
    if not (knots[span].input.to_f32() < knots[span + 1].input.to_f32()) { return none }
  }

  if knots[0].input.to_f32() != 0.0 { return none }
  if knots[span_count].input.to_f32() != F32(top_level) { return none }
  Registers { knots }
}

// A level on a knot belongs to the span that starts there, and the top level to the last span.
pub fn Registers.span_of(self, level: Level) -> SpanIndex {
  claim @knots[result].input.to_f32() <= F32(level)
  claim F32(level) < @knots[result + 1].input.to_f32() or result == span_count - 1

  var span: SpanIndex = 0
  while span < span_count - 1 and @knots[span + 1].input.to_f32() <= F32(level) { span += 1 }
  span
}

// Returns what the controller puts out for a level, in codes.
pub fn Registers.output(self, level: Level) -> F32 {
  // Each level is on a knot or between two, so these leave none out.
  claim every knot in @knots {
    if knot.input.to_f32() == F32(level) { identical(result, knot.output.to_f32()) }
  }

  claim every i in 0..15 {
    (start, end) = (@knots[i], @knots[i + 1])
    if start.input.to_f32() < F32(level) < end.input.to_f32() {
      x = F16.from_f32(F32(level))
      identical(result, interpolated(x, start.input, start.output, end.input, end.output).to_f32())
    }
  }

  span = @span_of(level)
  proof level_is_exact(level)
  proof is_only_span(self, level, span)

  (start, end) = (@knots[span], @knots[span + 1])
  if start.input.to_f32() == F32(level) { return start.output.to_f32() }
  if level == top_level { return end.output.to_f32() }
  Line.between(start, end).at(F32(level))
}

// One span's straight line. Each field holds a half-precision value.
pub type Line { input: F32, output: F32, run: F32, rise: F32 }

pub inline fn Line.between(start: Knot, end: Knot) -> Line {
  input = start.input.to_f32()
  output = start.output.to_f32()
  Line {
    input,
    output,
    run: to_half(end.input.to_f32() - input),
    rise: to_half(end.output.to_f32() - output),
  }
}

pub inline fn Line.at(self, level: F32) -> F32 {
  fraction = to_half(to_half(level - @input) / @run)
  to_half(@output + to_half(fraction * @rise))
}

// An F32 has 24 bits, which is twice a half's 11 and two more. That's enough for one operation in
// F32 and then this rounding to give just what the operation would in half precision.
inline fn to_half(x: F32) -> F32 { F16.from_f32(x).to_f32() }

// The controller is never left to choose between two knots for one level, however far apart they
// are in the bank.
pub proof fn no_two_knots_share_an_input(registers: Registers) {
  claim every second in 0..16 {
    every first in 0..second {
      registers.knots[first].input.to_f32() < registers.knots[second].input.to_f32()
    }
  }
}

// A level that lies in one span is past every earlier knot, and short of every later one.
proof fn is_only_span(registers: Registers, level: Level, span: SpanIndex) {
  spec knots = registers.knots

  require knots[span].input.to_f32() <= F32(level)
  require F32(level) < knots[span + 1].input.to_f32() or span == 14

  claim every i in 0..span { knots[i].input.to_f32() < F32(level) }
  claim every i in span + 1..16 {
    F32(level) < knots[i].input.to_f32() or (i == 15 and level == 1023)
  }

  claim if level == 1023 { span == 14 and knots[15].input.to_f32() == F32(level) }

  no_two_knots_share_an_input(registers)
}

// Each span's levels are an unbroken run.
pub proof fn spans_are_in_order(registers: Registers, earlier: Level, later: Level) {
  require earlier <= later
  claim registers.span_of(earlier) <= registers.span_of(later)

  no_two_knots_share_an_input(registers)
}

// A register holds any level exactly. The prover can't see that, so the build tries them all.
pub proof fn level_is_exact(level: Level) {
  spec register = F16.from_f32(F32(level))

  claim identical(register.to_f32(), F32(level)) and register.bits() < 0x7C00

  prove levels_are_exact
  prove try_each_level()
}

const levels_are_exact: Bool = try_each_level()

fn try_each_level() -> Bool {
  claim result == every level in 0..1024 { is_exact(level) }

  for level in 0..level_count {
    if not is_exact(level) { return false }
  }

  true
}

fn is_exact(level: Level) -> Bool {
  register = F16.from_f32(F32(level))
  register.to_f32().bits() == F32(level).bits() and register.bits() < 0x7C00
}
