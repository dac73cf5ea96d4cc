// The measured curve, and how far an output is from it.
import ./controller { Level, level_count, top_level }

// How far an output may be from the curve, in codes.
pub const tolerance = 1.0

// A reading is in codes. Noise may take it a little past black or white, but no output code could
// be within the tolerance of one that's further out than this.
type Reading = F64 where -1.0 <= it <= 1024.0

// The lowest and highest readings at one level, which are the same if it was measured once.
pub data Target { low: F64, high: F64 }

// Returns the distance to the furthest reading.
pub inline fn Target.error(self, output: F32) -> F64 {
  max(F64(output) - @low, @high - F64(output))
}

pub inline fn Target.accepts(self, output: F32) -> Bool { @error(output) <= tolerance }

pub fn Target.middle(self) -> F64 { (@low + @high) / 2.0 }

pub data Curve { targets: [Target; level_count] }

pub table BadLine | message: Str {
  fields          | "expected a level and a reading, such as \"512 223.1\""
  level           | "the level has to be a whole number from 0 to 1023"
  reading         | "the reading has to be a number of codes, from -1 to 1024"
}

// A curve needs a reading at each end, since guessing beyond the readings would check nothing.
pub data MissingEnd { level: Level }

// The readings so far, by level.
pub type Readings { measured: [Target?; level_count] }

pub fn Readings.new() -> Readings { Readings { measured: [none; level_count] } }

// Reads a line such as "512 223.1" or "512,223.1". A # starts a comment.
pub fn Readings.add_line(edit self, line: [u8]) {
  content = line.cut('#').0.trim()
  if content.is_empty() { return }

  (level_text, reading_text) = split_fields(content) else fail BadLine.fields
  level = parse_level(level_text) else fail BadLine.level
  reading = parse_reading(reading_text) else fail BadLine.reading
  @add(level, reading)
}

const separators = ascii_set(" \t,")

fn split_fields(content: [u8]) -> ([u8], [u8])? {
  first_end = try content.find_in(separators)
  rest = content[first_end..].trim_start()
  second = (rest.strip_prefix(",") else rest).trim_start()
  if second.is_empty() or second.find_in(separators) is not none { return none }
  (content[..first_end], second)
}

fn parse_level(text: [u8]) -> Level? { Level.of(try text.to_int()) }

fn parse_reading(text: [u8]) -> Reading? { Reading.of(try text.to_float()) }

fn Readings.add(edit self, level: Level, reading: Reading) {
  earlier = @measured[level] else Target { low: reading, high: reading }
  @measured[level] = Target { low: min(earlier.low, reading), high: max(earlier.high, reading) }
}

// Joins the measured levels with straight lines.
pub fn Readings.curve(self) -> Curve {
  black = @measured[0] else fail MissingEnd { level: 0 }
  if @measured[top_level] is none { fail MissingEnd { level: top_level } }

  var targets = [black; level_count]
  var previous: Level = 0
  for level in 1..level_count {
    end = @measured[level] else continue
    start = targets[previous]
    for between in previous + 1..level {
      targets[between] = Target {
        low: blend(start.low, end.low, between - previous, level - previous),
        high: blend(start.high, end.high, between - previous, level - previous),
      }
    }

    targets[level] = end
    previous = level
  }

  Curve { targets }
}

fn blend(start: F64, end: F64, step: Int, steps: Int) -> F64 {
  start + (end - start) * F64(step) / F64(steps)
}
