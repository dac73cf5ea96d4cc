// What's kept of a file's readings, whichever unit they're in. codes.stet and brightness.stet each
// build on this.
import ./controller { Level, level_count, top_level }
import ./curve { Target }
import ./meaning { has_ends, is_understood, range_at }
import ./parsing { BadLine, Reading, Unit, parse_line }

// Readings that are collected a line at a time.
pub trait Readings {
  spec lines(self) -> [List<u8>]

  add_line(edit self, line: [u8]) fails BadLine
    claim if succeeds { @lines() == (old self).lines() + [line] }
}

// The lowest and highest readings so far, by level.
pub type Ranges {
  pub readonly unit: Unit,
  pub readonly at: [Target?; level_count],
  pub readonly lines: ProofOnly<List<List<u8>>>,
}
  claim every line in @lines { is_understood(line, @unit) }
  claim every level in 0..1024 { identical(@at[level], range_at(@lines, level)) }
  claim every measured in @at {
    if measured is some(range) { -1.0 <= range.low <= range.high <= @unit.highest }
  }

pub fn Ranges.new(unit: Unit) -> Ranges {
  claim result.lines.size == 0 and result.unit == unit

  Ranges { unit, at: [none; level_count], lines: proof_only([]) }
}

// Returns the line's level and reading, if it has them.
pub inline fn Ranges.add_line(edit self, line: [u8]) -> (Level, Reading)? fails BadLine {
  claim @lines == if succeeds { old @lines + [line] } else { old @lines }
  claim @unit == old @unit

  parsed = parse_line(line, @unit)
  if parsed is some((level, reading)) {
    earlier = @at[level] else Target { low: reading, high: reading }
    @at[level] = Target { low: min(earlier.low, reading), high: max(earlier.high, reading) }
  }

  @lines = proof_only(@lines + [line])
  parsed
}

// A curve needs a reading at each end, since guessing beyond the readings would check nothing.
pub data MissingEnd { level: Level }

pub fn Ranges.check_ends(self) fails MissingEnd {
  claim succeeds == has_ends(@lines)

  for level in [0, top_level] {
    if @at[level] is none { fail MissingEnd { level } }
  }
}
