// The measured curve, and how far an output is from it.
import big { Integer }
import ./controller { Level, level_count, top_level }
import ./digits { exact_digits }
import ./meaning {
  are_neighbors, is_between, is_straight, is_curve_of, fields_of, is_gap, is_understood,
  measurement_on, range_at, count_at, sum_at, has_ends, scaled_above_black,
}

// How far an output may be from the curve, in codes.
pub const tolerance = 1.0

// What the readings are in. Noise may take a code a little past black or white, but no output could
// be within the tolerance of one that's further out than this.
pub table Unit | highest: F64 | out_of_range: BadLine {
  codes        | 1024.0       | :reading
  brightness   | 100000.0     | :brightness
}

type Reading = F64 where -1.0 <= it <= 100000.0

// The lowest and highest readings at one level, which are the same if it was measured once.
pub data Target { low: F64, high: F64 }

// Returns the distance to the furthest reading.
pub inline fn Target.error(self, output: F32) -> F64 {
  max(F64(output) - @low, @high - F64(output))
}

pub inline fn Target.accepts(self, output: F32) -> Bool { @error(output) <= tolerance }

pub fn Target.middle(self) -> F64 { (@low + @high) / 2.0 }

// What the knots are fitted to.
pub data Curve {
  targets: [Target; level_count],
  // If the targets are a correction, this says which of the panel's levels were measured.
  corrected_from: [Bool; level_count]? = none,
}

pub table BadLine | message: Str {
  fields          | "expected a level and a reading, such as \"512 223.1\""
  level           | "the level has to be a whole number from 0 to 1023"
  reading         | "the reading has to be a number of codes, from -1 to 1024"
  brightness      | "the reading has to be a number from -1 to 100000"
  ending          | "lines have to end in LF or CR LF, and not in a bare CR"
}

// A curve needs a reading at each end, since guessing beyond the readings would check nothing.
pub data MissingEnd { level: Level }

// How many readings a level has, and the sum of their `exact_digits`.
pub data Total { count: Int, sum: Integer }

// The readings so far, by level.
pub type Readings {
  pub readonly unit: Unit,
  pub readonly measured: [Target?; level_count],
  pub readonly totals: List<Total>,  // Only brightness is averaged, so codes aren't added up.
  pub readonly lines: ProofOnly<List<List<u8>>>,
}
  claim every line in @lines { is_understood(line, @unit) }
  claim every level in 0..1024 { identical(@measured[level], range_at(@lines, level)) }
  claim every measured in @measured {
    if measured is some(range) { -1.0 <= range.low <= range.high <= @unit.highest }
  }

  claim @totals.size == 1024
  claim if @unit is :brightness {
    every level in 0..1024 {
      @totals[level].count == count_at(@lines, level)
        and @totals[level].sum.value() == sum_at(@lines, level)
    }
  }

pub fn Readings.new(unit: Unit) -> Readings {
  claim result.lines.size == 0 and result.unit == unit

  totals = List.filled(level_count, Total { count: 0, sum: Integer.from_int(0) })
  Readings { unit, measured: [none; level_count], totals, lines: proof_only([]) }
}

// Reads a line such as "512 223.1" or "512,223.1". A # starts a comment.
pub fn Readings.add_line(edit self, line: [u8]) {
  claim if succeeds { @lines == old @lines + [line] }
  claim @unit == old @unit

  if parse_line(line, @unit) is some((level, reading)) {
    earlier = @measured[level] else Target { low: reading, high: reading }
    @measured[level] = Target { low: min(earlier.low, reading), high: max(earlier.high, reading) }
    if @unit is :brightness {
      @totals[level].count += 1
      @totals[level].sum = @totals[level].sum.add(exact_digits(reading))
    }
  }

  @lines = proof_only(@lines + [line])
}

// Returns none if the line is blank or a comment.
fn parse_line(line: [u8], unit: Unit) -> (Level, Reading)? fails BadLine {
  claim if succeeds { is_understood(line, unit) }
  claim if succeeds and result is none { measurement_on(line) is none }
  claim if succeeds and result is some((level, reading)) {
    measurement_on(line) is some(said) and said.level == level and identical(said.code, reading)
  }

  if line.trim().find('\r') is not none { fail BadLine.ending }

  content = line.cut('#').0.trim()
  if content.is_empty() { return none }

  (level_text, reading_text) = split_fields(content) else fail BadLine.fields
  level = parse_level(level_text) else fail BadLine.level
  reading = parse_reading(reading_text) else fail unit.out_of_range
  if reading > unit.highest { fail unit.out_of_range }
  (level, reading)
}

const separators = ascii_set(" \t,")

fn split_fields(content: [u8]) -> ([u8], [u8])? {
  claim if result is not none { result == fields_of(content) }

  first_end = try content.find_in(separators)
  rest = content[first_end..].trim_start()
  second = (rest.strip_prefix(",") else rest).trim_start()
  if second.is_empty() or second.find_in(separators) is not none { return none }

  spec gap = content.size - second.size - first_end
  prove gap >= 0 and second == content[first_end + gap..]
  prove not is_gap(second[0])
  prove every i in first_end..content.size - rest.size { is_gap(content[i]) }
  (content[..first_end], second)
}

fn parse_level(text: [u8]) -> Level? { Level.of(try text.to_int()) }

fn parse_reading(text: [u8]) -> Reading? { Reading.of(try text.to_float()) }

pub fn Readings.check_ends(self) fails MissingEnd {
  claim succeeds == has_ends(@lines)

  for level in [0, top_level] {
    if @measured[level] is none { fail MissingEnd { level } }
  }
}

// Returns the level's average minus black's. It's multiplied by both of their counts, so that it's
// a whole number.
pub fn Readings.above_black(self, level: Level) -> Integer {
  proved require @unit is :brightness
  claim result.value() == scaled_above_black(@lines, level)

  (black, total) = (@totals[0], @totals[level])
  total.sum.mul_int(black.count).sub(black.sum.mul_int(total.count))
}

// Returns the level's and white's heights above black, on one scale.
pub fn Readings.share_of_white(self, level: Level) -> (Integer, Integer) {
  proved require @unit is :brightness

  (
    @above_black(level).mul_int(@totals[top_level].count),
    @above_black(top_level).mul_int(@totals[level].count),
  )
}

// Joins the measured levels with straight lines.
pub fn Readings.curve(self) -> Curve {
  proved require @unit is :codes
  claim succeeds == (range_at(@lines, 0) is not none and range_at(@lines, 1023) is not none)
  claim if succeeds {
    is_curve_of(result, @lines) and result.corrected_from is none
  }

  @check_ends()
  black = @measured[0] else never
  var targets = [black; level_count]
  var previous: Level = 0
  for level in 1..level_count {
    invariant previous < level and @measured[previous] is not none
    invariant every skipped in previous + 1..level { @measured[skipped] is none }
    invariant every done in 0..level {
      if @measured[done] is some(range) { identical(targets[done], range) }
    }

    invariant every last in 0..level {
      every first in 0..last {
        if are_neighbors(@lines, first, last) {
          last <= previous and is_straight(targets, first, last)
        }
      }
    }

    targets[level] = @measured[level] else continue
    fill_between(edit targets, previous, level)
    previous = level
  }

  Curve { targets }
}

fn fill_between(edit targets: [Target; level_count], first: Level, last: Level) {
  proved require first < last
  proved require -1.0 <= targets[first].low <= targets[first].high <= 1024.0
  proved require -1.0 <= targets[last].low <= targets[last].high <= 1024.0
  claim is_straight(targets, first, last)
  claim every level in 0..1024 {
    first < level < last or identical(targets[level], (old targets)[level])
  }

  (start, end) = (targets[first], targets[last])
  for level in first + 1..last {
    targets[level] = Target {
      low: blend(start.low, end.low, level - first, last - first),
      high: blend(start.high, end.high, level - first, last - first),
    }
  }
}

fn blend(start: F64, end: F64, step: Int, steps: Int) -> F64 {
  proved require -1.0 <= start <= 1024.0, -1.0 <= end <= 1024.0, 0 < step < steps < 1024
  claim is_between(result, start, end, step, steps)

  start + (end - start) * F64(step) / F64(steps)
}
