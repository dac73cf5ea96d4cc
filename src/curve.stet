// The measured curve, and how far an output is from it.
import big { Integer }
import ./controller { Level, level_count, top_level }
import ./digits { exact_digits }
import ./meaning {
  are_neighbors, is_between, is_straight, is_curve_of, is_understood, range_at, count_at, sum_at,
  has_ends, scaled_above_black,
}
import ./parsing { Unit, parse_line }

// How far an output may be from the curve, in codes.
pub const tolerance = 1.0

// The lowest and highest readings at one level, which are the same if it was measured once.
pub data Target { low: F64, high: F64 }

// Returns the distance to the furthest reading.
pub inline fn Target.error(self, output: F32) -> F64 {
  max(F64(output) - @low, @high - F64(output))
}

pub inline fn Target.accepts(self, output: F32) -> Bool { @error(output) <= tolerance }

pub fn Target.middle(self) -> F64 { (@low + @high) / 2.0 }

// What the knots are fitted to.
pub data Curve {
  targets: [Target; level_count],
  // If the targets are a correction, this says which of the panel's levels were measured.
  corrected_from: [Bool; level_count]? = none,
}

// A curve needs a reading at each end, since guessing beyond the readings would check nothing.
pub data MissingEnd { level: Level }

// How many readings a level has, and the sum of their `exact_digits`.
pub data Total { count: Int, sum: Integer }

// The readings so far, by level.
pub type Readings {
  pub readonly unit: Unit,
  pub readonly measured: [Target?; level_count],
  pub readonly totals: List<Total>,  // Only brightness is averaged, so codes aren't added up.
  pub readonly lines: ProofOnly<List<List<u8>>>,
}
  claim every line in @lines { is_understood(line, @unit) }
  claim every level in 0..1024 { identical(@measured[level], range_at(@lines, level)) }
  claim every measured in @measured {
    if measured is some(range) { -1.0 <= range.low <= range.high <= @unit.highest }
  }

  claim @totals.size == 1024
  claim if @unit is :brightness {
    every level in 0..1024 {
      @totals[level].count == count_at(@lines, level)
        and @totals[level].sum.value() == sum_at(@lines, level)
    }
  }

pub fn Readings.new(unit: Unit) -> Readings {
  claim result.lines.size == 0 and result.unit == unit

  totals = List.filled(level_count, Total { count: 0, sum: Integer.from_int(0) })
  Readings { unit, measured: [none; level_count], totals, lines: proof_only([]) }
}

pub fn Readings.add_line(edit self, line: [u8]) {
  claim if succeeds { @lines == old @lines + [line] }
  claim @unit == old @unit

  if parse_line(line, @unit) is some((level, reading)) {
    earlier = @measured[level] else Target { low: reading, high: reading }
    @measured[level] = Target { low: min(earlier.low, reading), high: max(earlier.high, reading) }
    if @unit is :brightness {
      @totals[level].count += 1
      @totals[level].sum = @totals[level].sum.add(exact_digits(reading))
    }
  }

  @lines = proof_only(@lines + [line])
}

pub fn Readings.check_ends(self) fails MissingEnd {
  claim succeeds == has_ends(@lines)

  for level in [0, top_level] {
    if @measured[level] is none { fail MissingEnd { level } }
  }
}

// Returns the level's average minus black's. It's multiplied by both of their counts, so that it's
// a whole number.
pub fn Readings.above_black(self, level: Level) -> Integer {
  proved require @unit is :brightness
  claim result.value() == scaled_above_black(@lines, level)

  (black, total) = (@totals[0], @totals[level])
  total.sum.mul_int(black.count).sub(black.sum.mul_int(total.count))
}

// Returns the level's and white's heights above black, on one scale.
pub fn Readings.share_of_white(self, level: Level) -> (Integer, Integer) {
  proved require @unit is :brightness

  (
    @above_black(level).mul_int(@totals[top_level].count),
    @above_black(top_level).mul_int(@totals[level].count),
  )
}

// Joins the measured levels with straight lines.
pub fn Readings.curve(self) -> Curve {
  proved require @unit is :codes and has_ends(@lines)
  claim is_curve_of(result, @lines) and result.corrected_from is none

  black = @measured[0] else never
  var targets = [black; level_count]
  var previous: Level = 0
  for level in 1..level_count {
    invariant previous < level and @measured[previous] is not none
    invariant every skipped in previous + 1..level { @measured[skipped] is none }
    invariant every done in 0..level {
      if @measured[done] is some(range) { identical(targets[done], range) }
    }

    invariant every last in 0..level {
      every first in 0..last {
        if are_neighbors(@lines, first, last) {
          last <= previous and is_straight(targets, first, last)
        }
      }
    }

    targets[level] = @measured[level] else continue
    fill_between(edit targets, previous, level)
    previous = level
  }

  Curve { targets }
}

fn fill_between(edit targets: [Target; level_count], first: Level, last: Level) {
  proved require first < last
  proved require -1.0 <= targets[first].low <= targets[first].high <= 1024.0
  proved require -1.0 <= targets[last].low <= targets[last].high <= 1024.0
  claim is_straight(targets, first, last)
  claim every level in 0..1024 {
    first < level < last or identical(targets[level], (old targets)[level])
  }

  (start, end) = (targets[first], targets[last])
  for level in first + 1..last {
    targets[level] = Target {
      low: blend(start.low, end.low, level - first, last - first),
      high: blend(start.high, end.high, level - first, last - first),
    }
  }
}

fn blend(start: F64, end: F64, step: Int, steps: Int) -> F64 {
  proved require -1.0 <= start <= 1024.0, -1.0 <= end <= 1024.0, 0 < step < steps < 1024
  claim is_between(result, start, end, step, steps)

  start + (end - start) * F64(step) / F64(steps)
}
