// Follows the curve away from one knot, a level at a time, and answers two questions about any
// straight line from that knot in constant time: whether it could fit, and how well.
import ./curve { Target, tolerance }

// The most that rounding to half precision changes a number, as a share of its size.
const half_epsilon = 1.0 / 2048.0

// In the sums, a level's distance and its target's rise are both measured from the knot.
pub type Cone {
  origin: F64,
  width: F64 = 1.0,
  least_slope: F64 = -F64.infinity(),
  most_slope: F64 = F64.infinity(),
  distance_squared: F64 = 0.0,
  distance_times_rise: F64 = 0.0,
  rise_squared: F64,
}

// Covers just the knot's own level.
pub inline fn Cone.new(output: F32, target: Target) -> Cone {
  rise = target.middle() - F64(output)
  Cone { origin: F64(output), rise_squared: rise * rise }
}

// Covers one more level.
pub inline fn Cone.extend(edit self, target: Target) {
  distance = @width
  rise = target.middle() - @origin

  // The controller strays from the ideal line by three roundings that scale with the rise, and one
  // that scales with the output. The 16 covers an output that's off the middle, and errors of
  // errors. With less room than this, the cone would rule out lines that do fit.
  reach = tolerance + (3.0 * rise.abs() + target.middle().abs() + 16.0) * half_epsilon
  @least_slope = max(@least_slope, (target.high - reach - @origin) / distance)
  @most_slope = min(@most_slope, (target.low + reach - @origin) / distance)

  @distance_squared += distance * distance
  @distance_times_rise += distance * rise
  @rise_squared += rise * rise
  @width += 1.0
}

// Once no line can fit, no longer one can either.
pub inline fn Cone.is_empty(self) -> Bool { @least_slope > @most_slope }

// Whether a span might fit if it ends at this output, on the level after those that are covered.
pub inline fn Cone.might_fit(self, end: F32) -> Bool {
  @least_slope * @width <= F64(end) - @origin <= @most_slope * @width
}

// Estimates that span's squared error, as the ideal line's plus the controller's rounding noise.
// The noise is what spreads the knots out along a curve that's straight.
pub inline fn Cone.squared_error(self, end: F32) -> F32 {
  rise = F64(end) - @origin
  slope = rise * (1.0 / @width)
  ideal = slope * (slope * @distance_squared - 2.0 * @distance_times_rise) + @rise_squared
  noise = rise * half_epsilon / 2.0
  F32(ideal + @width * noise * noise)
}

// The squared error of the best line of any slope, which no span can beat.
pub inline fn Cone.least_squared_error(self) -> F32 {
  if @width == 1.0 { return F32(@rise_squared) }
  F32(@rise_squared - @distance_times_rise * @distance_times_rise / @distance_squared)
}
