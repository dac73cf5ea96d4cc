// Readings as whole numbers, so that they can be added and compared as they were written. In
// floats, 16.1 - 6.1 is more than 10.
//
// Each unit has its own scale.
// - Brightness may be in any unit, however small, and its limit is a share of the readings
//   themselves. So it keeps every digit, in units of 1e-400.
// - Codes have a fixed limit of ten, so they're rounded down to units of 1e-15. A code that has
//   more places is too small to fall from, and rounding it never moves a fall to it across the
//   limit. The finer scale would accept the same curves, but could name a different fall, since
//   NOTES.md counts two as equal if they agree to 15 places.
import big { Integer }
import ./meaning { digits_of, exact_digits_of }
import ./parsing { Unit }

pub type CodeDigits = Decimal(15)

// Returns the digits that the reading prints as, on its unit's scale.
pub fn in_decimal(reading: F64, unit: Unit) -> Integer {
  claim digits_of(reading, unit) == result.value()

  if unit is :brightness { return exact_digits(reading) }
  digits = CodeDigits.from_float(reading, :floor) else panic("a reading is finite")
  Integer.from_int(digits.units)
}

// No float prints with more places than this, or with more zeros before the point.
const places = 400

type Powers { of_ten: List<Integer> }
  claim @of_ten.size == 801 and every n in 0..801 { @of_ten[n].value() == Int(10).power(n) }

fn Powers.new() -> Powers {
  var of_ten = List<Integer>()
  for n in 0..2 * places + 1 { of_ten.push(Integer.from_int(10).pow(n)) }
  Powers { of_ten }
}

// Working one out for each reading would take far longer than reading it.
const powers: Powers = Powers.new()

// Returns all the digits that the reading prints as, which is brightness's scale.
pub fn exact_digits(reading: F64) -> Integer {
  claim exact_digits_of(reading) == result.value()

  (digits, exponent) = reading.decimal_digits() else panic("a reading is finite")
  powers.of_ten[places + exponent].mul_int(digits)
}
