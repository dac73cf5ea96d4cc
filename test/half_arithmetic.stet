// The controller's model does each operation in an F32, and then rounds it to a half. This checks
// that rounding twice never changes the answer, for every two halves from 0 to 1023. A negative
// operand only changes the sign, or swaps + and -.
import half { F16 }
import parallel

// An F64 holds the exact sum, difference or product of two halves, and is too close to their
// quotient to round it differently.
fn is_rounded_once(a: F32, b: F32) -> Bool {
  (x, y) = (F64(a), F64(b))
  is_same_half(a + b, x + y)
    and is_same_half(a - b, x - y)
    and is_same_half(a * b, x * y)
    and (b == 0.0 or is_same_half(a / b, x / y))
}

fn is_same_half(single: F32, exact: F64) -> Bool {
  F16.from_f32(single).bits() == F16.from_f64(exact).bits()
}

fn main() -> u8 {
  // The check would show nothing if `from_f64` went by way of an F32, which loses this nudge.
  past_tie = 2049.0 + 1e-9
  if is_same_half(F32(past_tie), past_tie) { panic("from_f64 only rounds once") }

  halves = List.filled_by(0x63FF, bits => F16.from_bits(u16(bits)).to_f32())
  for i, is_right in parallel.map(halves, a => halves.all(b => is_rounded_once(a, b))) {
    if not is_right {
      Console.print("an operation on {halves[i]} is rounded wrongly")
      return 1
    }
  }

  0
}
