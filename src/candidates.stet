// The knots that the search may choose from.
//
// Each input is a whole level. A half holds those exactly, so rounding can't merge two knots. The
// outputs needn't be on the curve: a gamma of 2.2 only fits with its knots a little below it.
import half { F16 }
import ./controller { Knot, Level, top_level }
import ./curve { Target }

// From 128 up, that's every half. Further down halves get so dense that trying all would take
// hours.
const steps_per_code = 8

// Returns the knots that are within the tolerance at their own level, by rising output. If there
// are none, it returns the closest, since the first and last levels need a knot whatever happens.
pub fn candidates(level: Level, target: Target) -> List<Knot> {
  var outputs = List<F32>()
  closest = nearest_output(target.middle())
  outputs.push(closest)

  center = (target.middle() * F64(steps_per_code)).round()
  for step in -steps_per_code..=steps_per_code {
    output = nearest_output((center + F64(step)) / F64(steps_per_code))
    if target.accepts(output) { outputs.push_unique(output) }
  }

  outputs.sort_by(output => output)
  outputs.map(output => Knot.rounded(F32(level), output))
}

// Returns the nearest half that's a possible output, which a reading past black or white isn't.
fn nearest_output(code: F64) -> F32 {
  if code <= 0.0 { return 0.0 }  // This also catches -0, whose sign bit mustn't reach a register.
  F16.from_f64(min(code, F64(top_level))).to_f32()
}
