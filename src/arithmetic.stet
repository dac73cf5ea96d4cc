// The controller's arithmetic as NOTES.md gives it, for claims to use. It shares nothing with the
// code in controller.stet that it judges, so keep it that way.
import half { F16 }

// y0 + ((x - x0) / (x1 - x0)) * (y1 - y0)
pub spec fn interpolated(x: F16, x0: F16, y0: F16, x1: F16, y1: F16) -> F16 {
  sum(y0, product(quotient(difference(x, x0), difference(x1, x0)), difference(y1, y0)))
}

// Each operation is done in an F32, and rounded to the nearest half, with ties going to even.
spec fn sum(a: F16, b: F16) -> F16 { F16.from_f32(a.to_f32() + b.to_f32()) }

spec fn difference(a: F16, b: F16) -> F16 { F16.from_f32(a.to_f32() - b.to_f32()) }

spec fn product(a: F16, b: F16) -> F16 { F16.from_f32(a.to_f32() * b.to_f32()) }

spec fn quotient(a: F16, b: F16) -> F16 { F16.from_f32(a.to_f32() / b.to_f32()) }
