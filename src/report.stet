// What the technician reads: every level's error, every span's, and where to measure again.
import unicode
import ./controller { Level, Registers, level_count, top_level }
import ./curve { Curve, Target, tolerance }
import ./spans { Span, all_spans, error_at }

// How many spans are highlighted when none misses.
const worst_count = 3

// Returns every span that misses, or else the few that come closest to it, worst first.
fn worst_spans(all: [Span]) -> List<Span> {
  claim every span in result {
    any given in all { identical(given, span) }
  }

  claim every span in all {
    if span.error > 1.0 {
      any named in result { identical(named, span) }
    }
  }

  claim if all.any(span => span.error > 1.0) {
    every span in result { span.error > 1.0 }
  }

  ranked = all.filter(span => span.error > 0.0).sorted_by(span => -span.error)
  misses = ranked.filter(span => span.error > tolerance)
  if misses.is_empty() { copy ranked.first_items(worst_count) } else { misses }
}

// The summary comes last, so that it's what is left on the screen.
pub fn text(registers: Registers, curve: Curve, has_styles: Bool) -> Text {
  all = all_spans(registers, curve)
  worst = worst_spans(all)
  highlighted = worst.map(span => span.index)

  heading = if curve.corrected_from is none { "measured" } else { "wanted" }
  var by_level: List<Row> = [Row { cells: ["level", "span", heading, "output", "error"] }]
  for level in 0..level_count {
    index = registers.span_of(level)
    error = error_at(registers, curve, level)
    output = F64(registers.output(level)).to_fixed(3)
    by_level.push(Row {
      cells: ["{level}", "{index}", target_text(curve.targets[level]), output, error_text(error)],
      mark: mark(error, highlighted.has(index)),
    })
  }

  var by_span: List<Row> = [Row { cells: ["span", "levels", "largest error", "at level"] }]
  for span in all {
    levels = "{span.first}-{span.last}"
    by_span.push(Row {
      cells: ["{span.index}", levels, error_text(span.error), "{span.worst_level}"],
      mark: mark(span.error, highlighted.has(span.index)),
    })
  }

  ending = summary(worst, curve)
  [format_rows(by_level, has_styles), format_rows(by_span, has_styles), ending].join("\n")
}

fn summary(worst: [Span], curve: Curve) -> Text {
  first = worst.first() else return "Every level matches the curve exactly.\n"
  var lines = if first.error > tolerance {
    "Not every level is within one code. Measure these spans again:\n"
  } else {
    "Every level is within one code. The worst spans are:\n"
  }

  for span in worst { lines.add("  {describe(span, curve)}\n") }
  lines
}

pub fn describe(span: Span, curve: Curve) -> Text {
  name = "span {span.index} (levels {span.first}-{span.last})"
  miss = "is off by {error_text(span.error)} at level {span.worst_level}"
  "{name} {miss}{readings_text(span, curve)}"
}

// A correction's levels aren't the ones that were measured, so this says which to take again.
pub fn readings_text(span: Span, curve: Curve) -> Text {
  claim if curve.corrected_from is none { result == "" }

  measured = curve.corrected_from else return ""
  (low, high) = (curve.targets[span.first].low, curve.targets[span.last].high)
  (from, to) = measured_around(measured, low, high)
  "; readings {from}-{to}"
}

// Returns the highest measured level at or below `low`, and the lowest at or above `high`. Both
// ends are always measured, and a correction never passes them.
fn measured_around(measured: [Bool; level_count], low: F64, high: F64) -> (Level, Level) {
  claim result.0 == 0 or (measured[result.0] and F64(result.0) <= low)
  claim every level in result.0 + 1..1024 { not (measured[level] and F64(level) <= low) }
  claim result.1 == 1023 or (measured[result.1] and F64(result.1) >= high)
  claim every level in 0..result.1 { not (measured[level] and F64(level) >= high) }

  var from: Level = top_level, to: Level = 0
  while from > 0 and not (measured[from] and F64(from) <= low) { from -= 1 }
  while to < top_level and not (measured[to] and F64(to) >= high) { to += 1 }
  (from, to)
}

fn target_text(target: Target) -> Text {
  low = target.low.to_fixed(3)
  if target.low == target.high { low } else { "{low}..{target.high.to_fixed(3)}" }
}

// A miss is never rounded down to 1.000, which would look like a pass.
pub fn error_text(error: F64) -> Text {
  (if error > tolerance { max(error, tolerance + 0.001) } else { error }).to_fixed(3)
}

table Mark | suffix: Str {
  plain    | ""
  worst    | "  *"
  miss     | "  * MISS"
}

fn mark(error: F64, is_in_worst_span: Bool) -> Mark {
  if error > tolerance { :miss } else if is_in_worst_span { :worst } else { :plain }
}

data Row { cells: List<Text>, mark: Mark = :plain }

fn format_rows(rows: [Row], has_styles: Bool) -> Text {
  require rows.size > 0

  right_aligned = List.filled(rows[0].cells.size, unicode.Align.right)
  var output = ""
  for i, line in unicode.format_table(rows.map(row => row.cells), right_aligned).lines() {
    row = rows.get(i) else panic("a table has one line for each row")
    marked = "{line}{row.mark.suffix}"
    output.add(if has_styles and row.mark != :plain { in_reverse_video(marked) } else { marked })
    output.push('\n')
  }

  output
}

fn in_reverse_video(line: Str) -> Text { "\u{1b}[7m{line}\u{1b}[0m" }
