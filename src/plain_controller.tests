// A model of the controller that uses no floats. It counts in the smallest half, and shares no
// arithmetic with controller.stet, which it judges.
import half { F16 }
import ./controller { Knot }

// The smallest half is 2^-24.
pub const one = 1 << 24

pub fn units(register: F16) -> Int {
  (exponent, fraction) = (Int(register.bits()) / 1024, Int(register.bits()) % 1024)
  if exponent == 0 { fraction } else { (1024 + fraction) << (exponent - 1) }
}

// Rounds a ratio to 11 significant bits, with ties going to the even one.
pub fn rounded(numerator: Int, denominator: Int = 1) -> Int {
  var step = 1
  while numerator.abs() / denominator >= 2048 * step { step *= 2 }
  step * (numerator.mul_div(1, denominator * step, :half_even) else panic("it fits"))
}

pub fn model_output(start: Knot, end: Knot, level: Int) -> Int {
  run = rounded(units(end.input) - units(start.input))
  rise = rounded(units(end.output) - units(start.output))
  fraction = rounded(rounded(level * one - units(start.input)) * one, run)
  rounded(units(start.output) + rounded(fraction * rise, one))
}
