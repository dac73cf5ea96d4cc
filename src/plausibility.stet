// Turns away readings that no real panel gives.
import ./controller { Level, top_level }
import ./curve { Readings }
import ./meaning { digits_of, fall_between, holds_up, is_bright, is_largest_fall, range_at }

// Falls are worked out in decimal, since in floats 16.1 - 6.1 is more than 10.
type Digits = Decimal(15)
type Codes = Digits where -1 <= it <= 1024

const max_fall: Codes = 10
pub const min_white = 512.0

// The highest reading at the first level, and the lowest at the second.
pub data Fall { first: Level, second: Level, from: F64, to: F64 }

pub data DimWhite {}

// Returns the digits that the reading prints as. One that has more than fifteen places is too small
// to fall from, and rounding it down never moves a fall to it across the limit.
fn in_decimal(reading: F64) -> Codes {
  claim digits_of(reading) == result.units

  digits = Digits.from_float(reading, :floor) else panic("a reading is finite")
  Codes.of(digits) else panic("a reading is from -1 to 1024")
}

// Returns the largest fall, if that's over the limit. Of equal falls it takes the one that ends
// first, and then the one that starts last.
pub fn largest_fall(readings: Readings) -> Fall? {
  proved require readings.unit is :codes
  claim if result is none { holds_up(readings.lines) }
  claim if result is some(fall) { is_largest_fall(fall, readings.lines) }

  spec lines = readings.lines
  var peak: (Level, F64)? = none, largest: Fall? = none, depth = max_fall.units
  for level, measured in readings.measured {
    // The peak is the last of the highest readings so far.
    invariant if peak is none {
      every done in 0..level { range_at(lines, done) is none }
    }

    invariant if peak is some((first, from)) {
      first < level
        and range_at(lines, first) is some(top)
        and identical(top.high, from)
        and digits_of(from) is some(highest)
        and every done in 0..level {
          if range_at(lines, done) is some(other) and digits_of(other.high) is some(high) {
            high <= highest and (high < highest or done <= first)
          }
        }
    }

    invariant if largest is none { depth == max_fall.units }
    invariant if largest is some(fall) {
      fall.first < fall.second < level
        and depth > max_fall.units
        and range_at(lines, fall.first) is some(start)
        and identical(fall.from, start.high)
        and range_at(lines, fall.second) is some(end)
        and identical(fall.to, end.low)
        and fall_between(lines, fall.first, fall.second) == depth
    }

    invariant every second in 0..level {
      every first in 0..second {
        if fall_between(lines, first, second) is some(other) {
          other <= depth
            and if other == depth and largest is some(fall) {
              second > fall.second or (second == fall.second and first <= fall.first)
            }
        }
      }
    }

    range = measured else continue
    (low, high) = (in_decimal(range.low), in_decimal(range.high))
    if peak is some((first, from)) {
      drop = in_decimal(from).units - low.units
      if drop > depth {
        (largest, depth) = (Fall { first, second: level, from, to: range.low }, drop)
      }

      if high < in_decimal(from) { continue }
    }

    peak = (level, range.high)
  }

  largest
}

// Whether any reading at the top level is too low, as it is if it wasn't scaled to codes.
pub fn has_dim_white(readings: Readings) -> Bool {
  claim if range_at(readings.lines, 1023) is not none { result == not is_bright(readings.lines) }

  readings.measured[top_level] is some(white) and white.low < min_white
}
