// What the correction has to be, for claims to use, and why it never falls.
part of correction

// Whether it starts at 0, never falls from one level to the next, and never passes 1023.
pub spec fn is_rising(curve: Curve) -> Bool {
  curve.targets[0].low == 0.0
    and (every target in curve.targets { target.low == target.high and target.high <= 1023.0 })
    and every level in 1..1024 { curve.targets[level - 1].high <= curve.targets[level].low }
}

pub spec fn is_correction(curve: Curve, shades: Shades) -> Bool {
  curve.corrected_from is some(measured)
    and (every level in 0..1024 { measured[level] == (shades.at[level] is not none) })
    and every level in 1..1024 { is_wanted(shades, level, curve.targets[level].low) }
}

spec fn is_wanted(shades: Shades, level: Int, wanted: F64) -> Bool {
  any code in 0..1_023_001 {
    is_code_for(shades, level, code) and wanted == F64(code) / 1000.0
  }
}

// Whether the code, in thousandths, is where the shades first reach the level.
spec fn is_code_for(shades: Shades, level: Int, code: Int) -> Bool {
  any last in 1..1024 {
    any first in 0..last { is_crossing(shades, level, first, last, code) }
  }
}

// Whether that's between these two measured levels, and the straight line between their shades
// gets there within half a thousandth of the code.
spec fn is_crossing(shades: Shades, level: Int, first: Int, last: Int, code: Int) -> Bool {
  0 <= first < last < 1024
    and shades.at[first] is some(start)
    and shades.at[last] is some(end)
    and (every skipped in first + 1..last { shades.at[skipped] is none })
    and falls_short(shades, last, level)
    and end >= level * one_level
    and is_rounded(
      code - 1000 * first,
      1000 * (last - first) * (level * one_level - start),
      end - start,
    )
}

// Whether no measured level before `end` has a shade that reaches the level.
spec fn falls_short(shades: Shades, end: Int, level: Int) -> Bool {
  every measured in 0..min(end, 1024) {
    if shades.at[measured] is some(shade) { shade < level * one_level }
  }
}

// Whether it's the whole number nearest to the quotient, or the higher of two.
spec fn is_rounded(whole: Int, dividend: Int, divisor: Int) -> Bool {
  (2 * whole - 1) * divisor <= 2 * dividend < (2 * whole + 1) * divisor
}

// A higher level is reached between the same two measured levels, or between later ones.
proof fn never_falls(shades: Shades, level: Int, earlier: Int, code: Int) {
  require level > 1 and is_code_for(shades, level - 1, earlier) and is_code_for(shades, level, code)
  claim earlier <= code

  prove every last in 1..1024 {
    every first in 0..last {
      if is_crossing(shades, level, first, last, code) { earlier <= code }
    }
  } by {
    is_past_earlier(shades, level, earlier, first, last, code)
  }
}

proof fn is_past_earlier(
  shades: Shades,
  level: Int,
  earlier: Int,
  first: Int,
  last: Int,
  code: Int,
) {
  require level > 1 and is_code_for(shades, level - 1, earlier)
  require is_crossing(shades, level, first, last, code)
  claim earlier <= code

  prove every end in 1..1024 {
    every start in 0..end {
      if is_crossing(shades, level - 1, start, end, earlier) { earlier <= code }
    }
  } by {
    lies_between(shades, level - 1, start, end, earlier)
    lies_between(shades, level, first, last, code)
    prove end <= first or (start == first and end == last)
  }
}

proof fn lies_between(shades: Shades, level: Int, first: Int, last: Int, code: Int) {
  require is_crossing(shades, level, first, last, code)
  claim 1000 * first <= code <= 1000 * last
}

proof fn keeps_order(lower: Thousandths, higher: Thousandths) {
  require lower <= higher
  claim F64(lower) / 1000.0 <= F64(higher) / 1000.0
}
