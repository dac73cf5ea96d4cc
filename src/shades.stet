// A measured level's shade, which is the level at which a perfect panel would be that bright.
import ./brightness { Brightness }
import ./controller { Level, level_count, top_level }
import ./meaning { is_plausible, range_at }

pub type Gamma = F64 where 1.0 <= it <= 3.0, "has to be a number from 1 to 3"

// A shade is rounded to twelve places, which is just coarser than the error in its floats. So one
// that's exactly a whole level stays so. If it fell short, the correction for that level would step
// over any dip that came next.
pub const one_level = 1_000_000_000_000
const white = top_level * one_level

// An average can be above white, but by no more than a hundredth, or the readings would fall.
const max_shade = 1034 * one_level
pub type Shade = Int where 0 <= it <= max_shade

pub type Shades { pub readonly at: [Shade?; level_count] }
  claim @at[0] == 0 and @at[1023] is some(top) and top >= 1023 * one_level

pub fn shades_of(brightness: Brightness, gamma: Gamma) -> Shades {
  proved require is_plausible(brightness.lines())
  claim every level in 0..1024 {
    (result.at[level] is none) == (range_at(brightness.lines(), level) is none)
  }

  var at: [Shade?; level_count] = [none; level_count]
  for level in 0..level_count {
    if brightness.ranges.at[level] is not none { at[level] = shade_at(brightness, level, gamma) }
  }

  Shades { at }
}

fn shade_at(brightness: Brightness, level: Level, gamma: Gamma) -> Shade {
  spec lines = brightness.lines()

  proved require is_plausible(lines)
  claim if level == 0 { result == 0 }
  claim if level == 1023 { result >= white }

  (height, whole) = brightness.share_of_white(level)
  if height.negative or height.is_zero() { return 0 }

  fraction = height.divide_to_float(whole) else panic("white is above black")
  units = (F64(white) * fraction.pow(1.0 / gamma)).round()
  shade = units.to_int(0, max_shade) else panic("no average is far above white")

  // Rounding mustn't change where a clipped white begins.
  if height.compare(whole) < 0 { min(shade, white - 1) } else { max(shade, white) }
}
