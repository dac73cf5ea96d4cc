// The knots that the search may choose from.
//
// Each input is a whole level. A half holds those exactly, so rounding can't merge two knots. The
// outputs needn't be on the curve: a gamma of 2.2 only fits with its knots a little below it.
import half { F16 }
import ./controller { Knot, Level, is_writable, level_is_exact }
import ./curve { Target }

// From 128 up, that's every half. Further down halves get so dense that trying all would take
// hours.
const steps_per_code = 8

// A level has at most the step that's nearest its target, the steps within a code on either side of
// that, and the nearest half. The search needs a bound to show that its indexes fit in 32 bits.
pub const max_candidates = 1 + 2 * steps_per_code + 1

// Returns the knots that are within the tolerance at their own level, by rising output. If there
// are none, it returns the closest, since the first and last levels need a knot whatever happens.
pub fn candidates(level: Level, target: Target) -> List<Knot> {
  claim 1 <= result.size <= max_candidates
  claim every knot in result { is_candidate(knot, level) }

  var outputs: List<OutputBits> = [nearest_output(target.middle())]
  center = (target.middle() * F64(steps_per_code)).round()
  for step in -steps_per_code..=steps_per_code {
    output = nearest_output((center + F64(step)) / F64(steps_per_code))
    if target.accepts(F16.from_bits(output).to_f32()) { outputs.push_unique(output) }
  }

  outputs.sort()
  proof level_is_exact(level)
  outputs.map(output => Knot { input: F16.from_f32(F32(level)), output: F16.from_bits(output) })
}

pub spec fn is_candidate(knot: Knot, level: Int) -> Bool {
  0 <= level < 1024
    and knot.input.to_f32() == F32(level)
    and is_writable(knot.input)
    and is_writable(knot.output)
}

// The halves from 0 to 1023, whose bits are in the same order as their values.
type OutputBits = u16 where it <= white_bits
const white_bits = 0x63FE
const sign_bit = 0x8000

// Returns the nearest half that's a possible output, which a reading past black or white isn't.
fn nearest_output(code: F64) -> OutputBits {
  bits = F16.from_f64(code).bits()
  if bits >= sign_bit { 0 } else { min(bits, white_bits) }  // The sign bit catches -0 too.
}
