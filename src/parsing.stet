// Parses one line of a file of measurements. Each unit has its own copy of the loop over the lines,
// so these functions are only inlined there if they say so.
import ./controller { Level }
import ./meaning { fields_of, is_gap, is_understood, measurement_on }

// What the readings are in. Noise may take a code a little past black or white, but no output could
// be within the tolerance of one that's further out than this.
pub table Unit | highest: F64 | out_of_range: BadLine {
  codes        | 1024.0       | :reading
  brightness   | 100000.0     | :brightness
}

pub type Reading = F64 where -1.0 <= it <= 100000.0

pub table BadLine | message: Str {
  fields          | "expected a level and a reading, such as \"512 223.1\""
  level           | "the level has to be a whole number from 0 to 1023"
  reading         | "the reading has to be a number of codes, from -1 to 1024"
  brightness      | "the reading has to be a number from -1 to 100000"
  ending          | "lines have to end in LF or CR LF, and not in a bare CR"
}

// Reads a line such as "512 223.1" or "512,223.1". A # starts a comment. Returns none if the line
// has no reading.
pub inline fn parse_line(line: [u8], unit: Unit) -> (Level, Reading)? fails BadLine {
  claim if succeeds { is_understood(line, unit) }
  claim if succeeds and result is none { measurement_on(line) is none }
  claim if succeeds and result is some((level, reading)) {
    measurement_on(line) is some(said) and said.level == level and identical(said.reading, reading)
  }

  if line.trim().find('\r') is not none { fail BadLine.ending }

  content = line.cut('#').0.trim()
  if content.is_empty() { return none }

  (level_text, reading_text) = split_fields(content) else fail BadLine.fields
  level = parse_level(level_text) else fail BadLine.level
  reading = parse_reading(reading_text) else fail unit.out_of_range
  if reading > unit.highest { fail unit.out_of_range }
  (level, reading)
}

const separators = ascii_set(" \t,")

inline fn split_fields(content: [u8]) -> ([u8], [u8])? {
  claim if result is not none { result == fields_of(content) }

  first_end = try content.find_in(separators)
  rest = content[first_end..].trim_start()
  second = (rest.strip_prefix(",") else rest).trim_start()
  if second.is_empty() or second.find_in(separators) is not none { return none }

  spec gap = content.size - second.size - first_end
  prove gap >= 0 and second == content[first_end + gap..]
  prove not is_gap(second[0])
  prove every i in first_end..content.size - rest.size { is_gap(content[i]) }
  (content[..first_end], second)
}

inline fn parse_level(text: [u8]) -> Level? { Level.of(try text.to_int()) }

inline fn parse_reading(text: [u8]) -> Reading? { Reading.of(try text.to_float()) }
