// Decides whether registers may be flashed. Nothing here trusts the search that proposed them.
import ./controller { Level, Registers, top_level }
import ./curve { Curve, Target, tolerance }
import ./meaning { is_curve_of, measurement_on, range_holds_reading }
import ./spans { Span, error_at, is_accurate, span_around, worst_level }

// Registers, with the curve that they were checked against. Only `approve` makes one.
pub type Approved { pub readonly registers: Registers, pub readonly curve: Curve }
  claim every level in 0..1024 { is_within_one_code(@registers, @curve, level) }

// Names the span that misses by the most.
pub data Refusal { span: Span }

spec fn is_within_one_code(registers: Registers, curve: Curve, level: Level) -> Bool {
  output = F64(registers.output(level))
  output - curve.targets[level].low <= 1.0 and curve.targets[level].high - output <= 1.0
}

pub fn approve(registers: Registers, curve: Curve) -> Approved fails Refusal {
  claim succeeds == every level in 0..1024 { is_within_one_code(registers, curve, level) }
  claim if succeeds {
    identical(result.registers, registers) and identical(result.curve, curve)
  }

  claim if fails Refusal { span } {
    is_accurate(span, registers, curve)
      and span.error > 1.0
      and not is_within_one_code(registers, curve, span.worst_level)
      and every level in 0..1024 { error_at(registers, curve, level) <= span.error }
  }

  worst = span_around(registers, curve, worst_level(registers, curve, 0, top_level))
  if worst.error > tolerance { fail Refusal { span: worst } }
  Approved { registers, curve }
}

// Measurements that contradict each other are never flashed, whatever the controller computes.
pub proof fn readings_agree(approved: Approved, level: Level) {
  spec target = approved.curve.targets[level]

  require -1.0 <= target.low <= target.high <= 1024.0

  claim target.high - target.low <= 2.000001

  spec output = F64(approved.registers.output(level))
  prove output - target.low <= 1.0 and target.high - output <= 1.0
  prove -4.0 <= output <= 2048.0
}

// No line of the file has a reading that's more than one code from what the controller puts out.
pub proof fn every_reading_is_met(approved: Approved, lines: [List<u8>], at: Int) {
  require is_curve_of(approved.curve, lines) and 0 <= at < lines.size

  claim if measurement_on(lines[at]) is some(measured) {
    (F64(approved.registers.output(measured.level)) - measured.reading).abs() <= 1.000000001
  }

  if measurement_on(lines[at]) is some(measured) {
    range_holds_reading(lines, at, measured)
    spec output = F64(approved.registers.output(measured.level))
    near_both_ends(output, approved.curve.targets[measured.level], measured.reading)
  }
}

proof fn near_both_ends(output: F64, target: Target, code: F64) {
  require -1.0 <= target.low <= code <= target.high <= 1024.0
  require output - target.low <= 1.0 and target.high - output <= 1.0

  claim (output - code).abs() <= 1.000000001

  prove -4.0 <= output <= 2048.0
}
