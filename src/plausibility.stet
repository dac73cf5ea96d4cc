// Turns away readings that no real panel gives.
import big { Integer }
import ./brightness { Brightness }
import ./codes { Codes }
import ./controller { Level, top_level }
import ./digits { CodeDigits, in_decimal }
import ./meaning {
  agrees_below, digits_of, disagrees_at, fall_between, has_contrast, has_ends, holds_up, is_bright,
  is_far_below_white, is_largest_fall, is_plausible, limit_of, range_at,
}
import ./readings { MissingEnd, Ranges }

const max_fall: CodeDigits = 10
pub const min_white = 512.0

// From this level up, no real panel is less than a quarter of the way from black to white.
const first_bright_level = 768

// The highest reading at the first level, and the lowest at the second.
pub data Fall { first: Level, second: Level, from: F64, to: F64 }

pub data DimWhite {}

// White isn't above black.
pub data NoContrast {}

pub data Disagreement { level: Level }

// White is too far above this level, which is the highest other one that was measured.
pub data HighWhite { level: Level }

// Fails with the first thing that's wrong with readings in codes.
pub fn check_codes(codes: Codes) fails MissingEnd | Fall | DimWhite {
  spec lines = codes.lines()

  claim succeeds == (has_ends(lines) and holds_up(lines, :codes) and is_bright(lines))
  claim (fails MissingEnd(_)) == not has_ends(lines)
  claim if fails Fall(fall) { is_largest_fall(fall, lines, :codes) }
  claim if fails DimWhite(_) { holds_up(lines, :codes) and not is_bright(lines) }

  codes.ranges.check_ends()
  if largest_fall(codes.ranges, ten_codes()) is some(fall) { fail fall }
  if has_dim_white(codes) { fail DimWhite {} }
}

// Fails with the first thing that's wrong with readings of brightness.
pub fn check_brightness(brightness: Brightness)
    fails MissingEnd | NoContrast | Disagreement | Fall | HighWhite {
  spec lines = brightness.lines()

  claim succeeds == is_plausible(lines)
  claim (fails MissingEnd(_)) == not has_ends(lines)
  claim (fails NoContrast(_)) == (has_ends(lines) and not has_contrast(lines))
  claim if fails Disagreement { level } {
    disagrees_at(lines, level) and agrees_below(lines, level)
  }

  claim if fails Fall(fall) {
    agrees_below(lines, 1024) and is_largest_fall(fall, lines, :brightness)
  }

  claim if fails HighWhite { level } {
    agrees_below(lines, 1024) and holds_up(lines, :brightness) and is_far_below_white(lines, level)
  }

  brightness.ranges.check_ends()
  if brightness.above_black(top_level).compare(Integer.from_int(0)) <= 0 { fail NoContrast {} }

  limit = hundredth_of_range(brightness)
  for level, measured in brightness.ranges.at {
    range = measured else continue
    gap = in_decimal(range.high, :brightness).sub(in_decimal(range.low, :brightness))
    if gap.compare(limit) > 0 { fail Disagreement { level } }
  }

  if largest_fall(brightness.ranges, limit) is some(fall) { fail fall }
  check_white(brightness)
}

// Whether any reading at the top level is too low, as it is if it wasn't scaled to codes.
fn has_dim_white(codes: Codes) -> Bool {
  claim if range_at(codes.lines(), 1023) is not none { result == not is_bright(codes.lines()) }

  codes.ranges.at[top_level] is some(white) and white.low < min_white
}

// A white that's read once and mistyped too high neither falls nor disagrees, so it's held to the
// level that's measured next below it.
fn check_white(brightness: Brightness) fails HighWhite {
  spec lines = brightness.lines()

  proved require has_ends(lines)
  claim if succeeds {
    every level in 0..1024 { not is_far_below_white(lines, level) }
  }

  claim if fails HighWhite { level } { is_far_below_white(lines, level) }

  level = brightness.ranges.at[..top_level].find_last_where(range => range is not none) else never
  if level < first_bright_level { return }

  (height, whole) = brightness.share_of_white(level)
  if height.mul_int(4).compare(whole) < 0 { fail HighWhite { level } }
}

// Returns how far codes may fall, in the units of `in_decimal`.
fn ten_codes() -> Integer { Integer.from_int(max_fall.units) }

// Returns how far readings of brightness may fall or disagree, in the units of `in_decimal`.
fn hundredth_of_range(brightness: Brightness) -> Integer {
  proved require has_ends(brightness.lines())
  claim result.value() == limit_of(brightness.lines(), :brightness)

  (black, white) = (brightness.totals[0], brightness.totals[top_level])
  divisor = Integer.from_int(100).mul_int(black.count).mul_int(white.count)
  divide_down(brightness.above_black(top_level), divisor)
}

fn divide_down(number: Integer, divisor: Integer) -> Integer {
  proved require divisor.value() > 0
  claim result.value() == number.value().floor_div(divisor.value())

  (number.div_rem_floor(divisor) else never).quotient
}

// Returns the largest fall, if that's over the limit. Of equal falls it takes the one that ends
// first, and then the one that starts last.
fn largest_fall(ranges: Ranges, limit: Integer) -> Fall? {
  proved require limit.value() == limit_of(ranges.lines, ranges.unit)
  claim if result is none { holds_up(ranges.lines, ranges.unit) }
  claim if result is some(fall) { is_largest_fall(fall, ranges.lines, ranges.unit) }

  spec lines = ranges.lines
  unit = ranges.unit
  var peak: (Level, F64)? = none, largest: Fall? = none, depth = limit
  for level, measured in ranges.at {
    // The peak is the last of the highest readings so far.
    invariant if peak is none {
      every done in 0..level { range_at(lines, done) is none }
    }

    invariant if peak is some((first, from)) {
      first < level
        and range_at(lines, first) is some(top)
        and identical(top.high, from)
        and digits_of(from, unit) is some(highest)
        and every done in 0..level {
          if range_at(lines, done) is some(other) and digits_of(other.high, unit) is some(high) {
            high <= highest and (high < highest or done <= first)
          }
        }
    }

    invariant if largest is none { depth.value() == limit_of(lines, unit) }
    invariant if largest is some(fall) {
      fall.first < fall.second < level
        and depth.value() > limit_of(lines, unit)
        and range_at(lines, fall.first) is some(start)
        and identical(fall.from, start.high)
        and range_at(lines, fall.second) is some(end)
        and identical(fall.to, end.low)
        and fall_between(lines, unit, fall.first, fall.second) == depth.value()
    }

    invariant every second in 0..level {
      every first in 0..second {
        if fall_between(lines, unit, first, second) is some(other) {
          other <= depth.value()
            and if other == depth.value() and largest is some(fall) {
              second > fall.second or (second == fall.second and first <= fall.first)
            }
        }
      }
    }

    range = measured else continue
    (low, high) = (in_decimal(range.low, unit), in_decimal(range.high, unit))
    if peak is some((first, from)) {
      drop = in_decimal(from, unit).sub(low)
      if drop.compare(depth) > 0 {
        (largest, depth) = (Fall { first, second: level, from, to: range.low }, drop)
      }

      if high.compare(in_decimal(from, unit)) < 0 { continue }
    }

    peak = (level, range.high)
  }

  largest
}
