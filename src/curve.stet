// The curve that the knots are fitted to, and how far an output is from it.
import ./controller { level_count }

// How far an output may be from the curve, in codes.
pub const tolerance = 1.0

// The lowest and highest values at one level. They're the same if it was measured once, and in a
// correction.
pub data Target { low: F64, high: F64 }

// Returns the distance to the furthest reading.
pub inline fn Target.error(self, output: F32) -> F64 {
  max(F64(output) - @low, @high - F64(output))
}

pub inline fn Target.accepts(self, output: F32) -> Bool { @error(output) <= tolerance }

pub fn Target.middle(self) -> F64 { (@low + @high) / 2.0 }

// This is either the measured codes or a correction.
pub data Curve {
  targets: [Target; level_count],
  // If the targets are a correction, this says which of the panel's levels were measured.
  corrected_from: [Bool; level_count]? = none,
}
