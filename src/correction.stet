// The curve that brings a panel to the wanted gamma. It gives each level the lowest code whose
// shade is at least that level.
part correction_facts

import ./controller { Level, level_count }
import ./curve { Curve, Target }
import ./shades { Shades, one_level }

type Thousandths = Int where 0 <= it <= 1_023_000

pub fn correction(shades: Shades) -> Curve {
  claim is_correction(result, shades) and is_rising(result)

  var targets = [Target { low: 0.0, high: 0.0 }; level_count]
  spec var previous: Thousandths = 0
  for level in 1..level_count {
    invariant every target in targets { target.low == target.high and target.high <= 1023.0 }
    invariant every done in 1..level { is_wanted(shades, done, targets[done].low) }
    invariant every done in 1..level { targets[done - 1].high <= targets[done].low }
    invariant targets[level - 1].high == F64(previous) / 1000.0

    // This is what ties each level's code to the one before.
    invariant if level == 1 { previous == 0 } else { is_code_for(shades, level - 1, previous) }

    thousandths = code_for(shades, level)
    prove previous <= thousandths by {
      if level > 1 { never_falls(shades, level, previous, thousandths) }
    }

    code = in_codes(thousandths)
    proof keeps_order(previous, thousandths)
    targets[level] = Target { low: code, high: code }
    spec previous = thousandths
  }

  var corrected_from = [false; level_count]
  for level, shade in shades.at { corrected_from[level] = shade is not none }
  Curve { targets, corrected_from }
}

fn in_codes(code: Thousandths) -> F64 {
  claim identical(result, F64(code) / 1000.0) and 0.0 <= result <= 1023.0

  F64(code) / 1000.0
}

fn code_for(shades: Shades, level: Level) -> Thousandths {
  proved require level > 0
  claim is_code_for(shades, level, result)

  wanted = level * one_level
  var first = 0, start = 0
  for last in 1..level_count {
    invariant 0 <= first < last and shades.at[first] == start

    // No earlier shade has reached the level, so the first that does gives the lowest code.
    invariant falls_short(shades, last, level)

    end = shades.at[last] else continue
    if end >= wanted {
      part = (1000 * (last - first)).mul_div(wanted - start, end - start, :half_up) else never
      prove is_crossing(shades, level, first, last, 1000 * first + part)
      return 1000 * first + part
    }

    (first, start) = (last, end)
  }

  never  // White's shade reaches every level.
}
