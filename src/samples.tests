// Knots, curves and readings that several modules' tests share.
import half { F16 }
import ./brightness { Brightness }
import ./codes { Codes }
import ./controller { Knot, Registers, knot_count, level_count, span_count }
import ./curve { Curve, Target }
import ./plausibility { check_brightness }
import ./readings { Readings }
import ./shades { Gamma, Shades, shades_of }

// The bits of a half from 0 to 1023.
pub type CodeBits = u16 where it <= 0x63FE

pub fn rounded_knot(input: F32, output: F32) -> Knot {
  Knot { input: F16.from_f32(input), output: F16.from_f32(output) }
}

// The inputs are 0, 64, 128 … 896 and 1023, and each output equals its input.
pub fn diagonal_knots() -> [Knot; knot_count] {
  var knots = [rounded_knot(1023.0, 1023.0); knot_count]
  for i in 0..span_count { knots[i] = rounded_knot(F32(64 * i), F32(64 * i)) }
  knots
}

pub fn diagonal_registers() -> Registers {
  Registers.of(diagonal_knots()) else panic("the diagonal is well formed")
}

// A curve with one reading at each level.
pub fn curve_of(reading: fn(Int) -> F64) -> Curve {
  var targets = [Target { low: 0.0, high: 0.0 }; level_count]
  for level, edit target in targets {
    code = reading(level)
    target = Target { low: code, high: code }
  }

  Curve { targets }
}

// The diagonal, with each of these levels moved by so many codes.
pub fn diagonal_curve(moved: [(Int, F64)]) -> Curve {
  offsets = Map.of_pairs(moved)
  curve_of(level => F64(level) + (offsets.get(level) else 0.0))
}

// These two take lines that are separated by semicolons.
pub fn codes_of(text: Str) -> Codes { with_lines(Codes.new(), text) }

pub fn brightness_of(text: Str) -> Brightness { with_lines(Brightness.new(), text) }

fn with_lines<T: Readings>(take readings: T, text: Str) -> T {
  for line in text.split(';') { readings.add_line(line) }
  readings
}

// These two take the same lines, and first check what the program is proved to have checked.
pub fn curve_from(text: Str) -> Curve {
  codes = codes_of(text)
  codes.ranges.check_ends()
  codes.curve()
}

pub fn shades_from(text: Str, gamma: Gamma) -> Shades {
  brightness = brightness_of(text)
  check_brightness(brightness)
  shades_of(brightness, gamma)
}
