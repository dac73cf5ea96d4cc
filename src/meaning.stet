// What a file of measurements says, for claims to use. It shares nothing with the code that it
// judges, which parses, collects and checks the readings, so keep it that way.
import ./curve { Curve, Target }
import ./parsing { Unit }
import ./plausibility { Fall }

// A file's lines, without the byte-order mark that a spreadsheet may put first.
pub spec fn lines_of(contents: [u8]) -> [List<u8>] {
  (contents.strip_prefix([0xEF, 0xBB, 0xBF]) else contents).parts('\n')
}

// Whether no line was passed over, each measured level has just the range of its readings, and the
// other levels lie on straight lines between their measured neighbors.
pub spec fn is_curve_of(curve: Curve, lines: [List<u8>]) -> Bool {
  (every line in lines { is_understood(line, :codes) })
    and range_at(lines, 0) is not none
    and range_at(lines, 1023) is not none
    and (every level in 0..1024 {
      if range_at(lines, level) is some(range) { identical(curve.targets[level], range) }
    })
    and every last in 0..1024 {
      every first in 0..last {
        if are_neighbors(lines, first, last) { is_straight(curve.targets, first, last) }
      }
    }
}

pub spec fn are_neighbors(lines: [List<u8>], first: Int, last: Int) -> Bool {
  range_at(lines, first) is not none
    and range_at(lines, last) is not none
    and every level in first + 1..last { range_at(lines, level) is none }
}

pub spec fn is_straight(targets: [Target; 1024], first: Int, last: Int) -> Bool {
  0 <= first < last < 1024 and every level in first + 1..last {
    is_between(
      targets[level].low,
      targets[first].low,
      targets[last].low,
      level - first,
      last - first,
    )
      and is_between(
        targets[level].high,
        targets[first].high,
        targets[last].high,
        level - first,
        last - first,
      )
  }
}

// Whether the code is `step` of `steps` along the way, to within a billionth.
pub spec fn is_between(code: F64, start: F64, end: F64, step: Int, steps: Int) -> Bool {
  opaque

  0 < step < steps < 1024
    and (code - (start * F64(steps - step) + end * F64(step)) / F64(steps)).abs() <= 1e-9
}

pub spec data Measurement { level: Int, reading: F64 }

spec fn content_of(line: [u8]) -> [u8] { line[..line.find('#') else line.size].trim() }

// A measurement is a whole number, then spaces or commas, and then a number that fills the rest.
pub spec fn measurement_on(line: [u8]) -> Measurement? {
  (level, reading) = try fields_of(content_of(line))
  if reading.size > 1 << 48 { return none }  // No program can hold so long a line.
  Measurement { level: try parsed_int(level), reading: try reading.to_float() }
}

pub spec fn fields_of(content: [u8]) -> ([u8], [u8])? {
  end = try content.find_where(byte => byte is ' ' | '\t' | ',')
  gap = try content[end..].find_where(byte => not is_gap(byte))
  (content[..end], content[end + gap..])
}

pub spec fn is_gap(byte: u8) -> Bool { byte.is_space() or byte == ',' }

// Whether it's just one line, and is blank, a comment, or a measurement that's in range.
pub spec fn is_understood(line: [u8], unit: Unit) -> Bool {
  highest = if unit is :codes { 1024.0 } else { 100000.0 }
  is_one_line(line)
    and (content_of(line).size == 0
      or (measurement_on(line) is some(m)
        and 0 <= m.level <= 1023
        and -1.0 <= m.reading <= highest))
}

// Some programs end a line with a bare CR, so text on both sides of one is really two lines.
spec fn is_one_line(line: [u8]) -> Bool {
  every byte in line.trim() { byte != '\r' }
}

// Returns the lowest and highest readings that the lines have for a level.
pub spec fn range_at(lines: [List<u8>], level: Int) -> Target? {
  last = lines.last() else return none
  earlier = range_at(lines[..lines.size - 1], level)
  measured = measurement_on(last) else return earlier
  if measured.level != level { return earlier }
  range = earlier else return Target { low: measured.reading, high: measured.reading }
  Target { low: min(range.low, measured.reading), high: max(range.high, measured.reading) }
}

// Returns how many readings the lines have for a level.
pub spec fn count_at(lines: [List<u8>], level: Int) -> Int {
  claim result >= 0 and (result == 0) == (range_at(lines, level) is none)

  last = lines.last() else return 0
  earlier = count_at(lines[..lines.size - 1], level)
  if measurement_on(last) is some(m) and m.level == level { earlier + 1 } else { earlier }
}

// Returns the sum of those readings, in units of 1e-400.
pub spec fn sum_at(lines: [List<u8>], level: Int) -> Int {
  last = lines.last() else return 0
  earlier = sum_at(lines[..lines.size - 1], level)
  measured = measurement_on(last) else return earlier
  if measured.level == level {
    earlier + (exact_digits_of(measured.reading) else 0)
  } else {
    earlier
  }
}

pub spec fn exact_digits_of(reading: F64) -> Int? {
  (digits, exponent) = try reading.decimal_digits()
  digits * Int(10).power(400 + exponent)
}

pub spec fn has_ends(lines: [List<u8>]) -> Bool {
  range_at(lines, 0) is not none and range_at(lines, 1023) is not none
}

// Returns the level's average minus black's, times both of their counts.
pub spec fn scaled_above_black(lines: [List<u8>], level: Int) -> Int {
  sum_at(lines, level) * count_at(lines, 0) - sum_at(lines, 0) * count_at(lines, level)
}

// Falls are worked out from the readings' decimal digits. For codes, that's in units of 1e-15.
type Digits = Decimal(15)
spec fn ten_codes() -> Int { 10_000_000_000_000_000 }

pub spec fn digits_of(reading: F64, unit: Unit) -> Int? {
  if unit is :brightness { return exact_digits_of(reading) }
  (try Digits.from_float(reading, :floor)).units
}

// Returns ten codes, or a hundredth of white minus black. Two readings are a whole number of units
// apart, so rounding this down doesn't change which are over it.
pub spec fn limit_of(lines: [List<u8>], unit: Unit) -> Int {
  if unit is :codes { return ten_codes() }
  divisor = 100 * count_at(lines, 0) * count_at(lines, 1023)
  if divisor > 0 { scaled_above_black(lines, 1023).floor_div(divisor) } else { 0 }
}

// Returns how far the second level's lowest reading is below the first's highest, if both have one.
pub spec fn fall_between(lines: [List<u8>], unit: Unit, first: Int, second: Int) -> Int? {
  high = try digits_of((try range_at(lines, first)).high, unit)
  low = try digits_of((try range_at(lines, second)).low, unit)
  high - low
}

// Whether no level has a reading that's more than the limit below one at a lower level.
pub spec fn holds_up(lines: [List<u8>], unit: Unit) -> Bool {
  every second in 0..1024 {
    every first in 0..second {
      if fall_between(lines, unit, first, second) is some(fall) { fall <= limit_of(lines, unit) }
    }
  }
}

// Whether both levels have those readings, they fall by more than the limit, and no other two
// levels fall further. Any that fall as far end later, or end there too and start earlier.
pub spec fn is_largest_fall(fall: Fall, lines: [List<u8>], unit: Unit) -> Bool {
  start = range_at(lines, fall.first) else return false
  end = range_at(lines, fall.second) else return false
  depth = fall_between(lines, unit, fall.first, fall.second) else return false
  fall.first < fall.second
    and identical(fall.from, start.high)
    and identical(fall.to, end.low)
    and depth > limit_of(lines, unit)
    and every second in 0..1024 {
      every first in 0..second {
        if fall_between(lines, unit, first, second) is some(other) {
          other <= depth
            and if other == depth {
              second > fall.second or (second == fall.second and first <= fall.first)
            }
        }
      }
    }
}

// Whether the level has two readings that are more than the limit apart.
pub spec fn disagrees_at(lines: [List<u8>], level: Int) -> Bool {
  fall_between(lines, :brightness, level, level) is some(gap) and gap > limit_of(lines, :brightness)
}

pub spec fn has_contrast(lines: [List<u8>]) -> Bool {
  has_ends(lines) and scaled_above_black(lines, 1023) > 0
}

pub spec fn agrees_below(lines: [List<u8>], end: Int) -> Bool {
  every level in 0..end { not disagrees_at(lines, level) }
}

// Whether this is the highest measured level below 1023, is 768 or more, and has an average that's
// less than a quarter of the way from black to white.
pub spec fn is_far_below_white(lines: [List<u8>], level: Int) -> Bool {
  768 <= level < 1023
    and are_neighbors(lines, level, 1023)
    and 4 * scaled_above_black(lines, level) * count_at(lines, 1023)
      < scaled_above_black(lines, 1023) * count_at(lines, level)
}

// Whether readings of brightness are within all their limits.
pub spec fn is_plausible(lines: [List<u8>]) -> Bool {
  has_contrast(lines)
    and agrees_below(lines, 1024)
    and holds_up(lines, :brightness)
    and every level in 0..1024 { not is_far_below_white(lines, level) }
}

// Whether even the lowest reading at the top level is at least 512.
pub spec fn is_bright(lines: [List<u8>]) -> Bool {
  range_at(lines, 1023) is some(white) and white.low >= 512.0
}

// No reading is lost, however many others its level has, and wherever they are in the file.
pub proof fn range_holds_reading(lines: [List<u8>], at: Int, measured: Measurement) {
  require every line in lines { is_understood(line, :codes) }
  require 0 <= at < lines.size and identical(measurement_on(lines[at]), measured)

  claim range_at(lines, measured.level) is some(range)
    and -1.0 <= range.low <= measured.reading <= range.high <= 1024.0

  range_is_in_bounds(lines[..lines.size - 1], measured.level)
  if at < lines.size - 1 { range_holds_reading(lines[..lines.size - 1], at, measured) }
}

proof fn range_is_in_bounds(lines: [List<u8>], level: Int) {
  require every line in lines { is_understood(line, :codes) }

  claim if range_at(lines, level) is some(range) { -1.0 <= range.low <= range.high <= 1024.0 }

  if lines.size > 0 { range_is_in_bounds(lines[..lines.size - 1], level) }
}
