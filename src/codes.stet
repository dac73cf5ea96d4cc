// Readings in output codes, which are the curve itself. They're what's read without --gamma.
import ./controller { Level, level_count }
import ./curve { Curve, Target }
import ./meaning { are_neighbors, has_ends, is_between, is_curve_of, is_straight }
import ./readings { Ranges, Readings }

pub type Codes { pub readonly ranges: Ranges }
  claim @ranges.unit is :codes

pub fn Codes.new() -> Codes {
  claim result.lines().size == 0

  Codes { ranges: Ranges.new(:codes) }
}

pub Codes is Readings {
  spec fn lines(self) -> [List<u8>] { @ranges.lines }

  fn add_line(edit self, line: [u8]) { _ = @ranges.add_line(line) }
}

// Joins the measured levels with straight lines.
pub fn Codes.curve(self) -> Curve {
  proved require has_ends(@lines())
  claim is_curve_of(result, @lines()) and result.corrected_from is none

  black = @ranges.at[0] else never
  var targets = [black; level_count]
  var previous: Level = 0
  for level in 1..level_count {
    invariant previous < level and @ranges.at[previous] is not none
    invariant every skipped in previous + 1..level { @ranges.at[skipped] is none }
    invariant every done in 0..level {
      if @ranges.at[done] is some(range) { identical(targets[done], range) }
    }

    invariant every last in 0..level {
      every first in 0..last {
        if are_neighbors(@lines(), first, last) {
          last <= previous and is_straight(targets, first, last)
        }
      }
    }

    targets[level] = @ranges.at[level] else continue
    fill_between(edit targets, previous, level)
    previous = level
  }

  Curve { targets }
}

fn fill_between(edit targets: [Target; level_count], first: Level, last: Level) {
  proved require first < last
  proved require -1.0 <= targets[first].low <= targets[first].high <= 1024.0
  proved require -1.0 <= targets[last].low <= targets[last].high <= 1024.0
  claim is_straight(targets, first, last)
  claim every level in 0..1024 {
    first < level < last or identical(targets[level], (old targets)[level])
  }

  (start, end) = (targets[first], targets[last])
  for level in first + 1..last {
    targets[level] = Target {
      low: blend(start.low, end.low, level - first, last - first),
      high: blend(start.high, end.high, level - first, last - first),
    }
  }
}

fn blend(start: F64, end: F64, step: Int, steps: Int) -> F64 {
  proved require -1.0 <= start <= 1024.0, -1.0 <= end <= 1024.0, 0 < step < steps < 1024
  claim is_between(result, start, end, step, steps)

  start + (end - start) * F64(step) / F64(steps)
}
