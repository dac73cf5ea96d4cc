// A slow, plain version of what the search may choose from, written from NOTES.md. It shares no
// code with candidates.stet, cone.stet or search.stet, which it judges.
import half { F16 }
import ./controller { Knot, Line }
import ./curve { Target }
import ./samples { rounded_knot }

// Every half from 0 to 1023, in order.
const halves: List<F64> = List.filled_by(0x63FF, bits => F64(F16.from_bits(u16(bits)).to_f32()))

pub fn is_close(output: F64, target: Target) -> Bool {
  (output - target.low).abs() <= 1.0 and (output - target.high).abs() <= 1.0
}

// The half that's nearest the curve, and the multiples of an eighth that are close enough.
pub fn plain_outputs(target: Target) -> List<F64> {
  middle = (target.low + target.high) / 2.0
  first = halves.partition_point(code => code < middle - 2.0)
  end = halves.partition_point(code => code <= middle + 2.0)

  // A tie goes to the half whose bits are even.
  var nearest = first
  for bits in first..end {
    if ((halves[bits] - middle).abs(), bits % 2) < ((halves[nearest] - middle).abs(), nearest % 2) {
      nearest = bits
    }
  }

  halves[first..end].filter(
    code => code == halves[nearest] or (code % 0.125 == 0.0 and is_close(code, target))
  )
}

// Returns each level's knots, from level 0 up.
pub fn plain_knots(targets: [Target]) -> List<(Int, Knot)> {
  var knots = List<(Int, Knot)>()
  for level, target in targets {
    for code in plain_outputs(target) { knots.push((level, rounded_knot(F32(level), F32(code)))) }
  }

  knots
}

// Whether any sixteen of those knots fit. It tries a span between every two of them.
pub fn can_fit(targets: [Target]) -> Bool {
  knots = plain_knots(targets)
    .filter(((level, knot)) => is_close(F64(knot.output.to_f32()), targets[level]))

  // Bit n is set if n spans that fit lead from level 0 to this knot.
  var reached = List.filled(knots.size, 0)
  for j, (last, end) in knots {
    if last == 0 { reached[j] = 1 }
    for i, (first, start) in knots[..j] {
      gained = (reached[i] << 1) & 0xFFFF & ~reached[j]
      if first < last
          and gained != 0
          and span_fits(Line.between(start, end), first, last, targets) {
        reached[j] |= gained
      }
    }

    if last == targets.size - 1 and reached[j] >> 15 == 1 { return true }
  }

  false
}

fn span_fits(line: Line, first: Int, last: Int, targets: [Target]) -> Bool {
  // A span that misses mostly does so in its middle, so that's tried first.
  middle = (first + last) / 2
  for level in middle..last {
    if not is_close(F64(line.at(F32(level))), targets[level]) { return false }
  }

  for level in first..middle {
    if not is_close(F64(line.at(F32(level))), targets[level]) { return false }
  }

  true
}
