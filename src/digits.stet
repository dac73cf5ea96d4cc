// Readings as whole numbers, so that they can be added and compared as they were written. In
// floats, 16.1 - 6.1 is more than 10.
import big { Integer }
import ./meaning { exact_digits_of }

// No float prints with more places than this, or with more zeros before the point.
const places = 400

type Powers { of_ten: List<Integer> }
  claim @of_ten.size == 801 and every n in 0..801 { @of_ten[n].value() == Int(10).power(n) }

fn Powers.new() -> Powers {
  var of_ten = List<Integer>()
  for n in 0..2 * places + 1 { of_ten.push(Integer.from_int(10).pow(n)) }
  Powers { of_ten }
}

// Working one out for each reading would take far longer than reading it.
const powers: Powers = Powers.new()

// Returns all the digits that the reading prints as, in units of 1e-400.
pub fn exact_digits(reading: F64) -> Integer {
  claim exact_digits_of(reading) == result.value()

  (digits, exponent) = reading.decimal_digits() else panic("a reading is finite")
  powers.of_ten[places + exponent].mul_int(digits)
}
