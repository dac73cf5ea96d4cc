// Readings of a panel's brightness, which are averaged. They're what's read with --gamma.
import big { Integer }
import ./controller { Level, level_count, top_level }
import ./digits { exact_digits }
import ./meaning { count_at, scaled_above_black, sum_at }
import ./readings { Ranges, Readings }

// How many readings a level has, and the sum of their `exact_digits`.
pub data Total { count: Int, sum: Integer }

pub type Brightness { pub readonly ranges: Ranges, pub readonly totals: List<Total> }
  claim @ranges.unit is :brightness
  claim @totals.size == 1024
  claim every level in 0..1024 {
    @totals[level].count == count_at(@ranges.lines, level)
      and @totals[level].sum.value() == sum_at(@ranges.lines, level)
  }

pub fn Brightness.new() -> Brightness {
  claim result.lines().size == 0

  totals = List.filled(level_count, Total { count: 0, sum: Integer.from_int(0) })
  Brightness { ranges: Ranges.new(:brightness), totals }
}

pub Brightness is Readings {
  spec fn lines(self) -> [List<u8>] { @ranges.lines }

  fn add_line(edit self, line: [u8]) {
    (level, reading) = @ranges.add_line(line) else return
    @totals[level].count += 1
    @totals[level].sum = @totals[level].sum.add(exact_digits(reading))
  }
}

// Returns the level's average minus black's. It's multiplied by both of their counts, so that it's
// a whole number.
pub fn Brightness.above_black(self, level: Level) -> Integer {
  claim result.value() == scaled_above_black(@lines(), level)

  (black, total) = (@totals[0], @totals[level])
  total.sum.mul_int(black.count).sub(black.sum.mul_int(total.count))
}

// Returns the level's and white's heights above black, on one scale.
pub fn Brightness.share_of_white(self, level: Level) -> (Integer, Integer) {
  (
    @above_black(level).mul_int(@totals[top_level].count),
    @above_black(top_level).mul_int(@totals[level].count),
  )
}
