import ./samples { shades_from }
import ./shades { Gamma }

fn codes(text: Str, gamma: Gamma, levels: [Level]) -> List<F64> {
  curve = correction(shades_from(text, gamma))
  levels.map(level => curve.targets[level].low)
}

test "shades lie on straight lines between the measured levels" {
  expect codes("0 0;400 25;1023 100", 2.0, [0, 100, 511, 512, 1023])
    == [0.0, 78.201, 399.609, 400.609, 1023.0]
}

test "the correction steps over a crushed black" {
  expect codes("0 1;50 0;100 1;200 101;1023 1024", 1.0, [0, 1, 2]) == [0.0, 101.0, 102.0]
}

test "the correction steps over a dip, but not from a level that's reached just before it" {
  text = "0 0;100 300;110 295;120 305;1023 1023"
  expect codes(text, 1.0, [299, 300, 301]) == [99.667, 100.0, 116.0]
}

test "the correction stops where a clipped white begins" {
  expect codes("0 0;900 100;950 99.5;1023 100", 2.2, [1023]) == [900.0]
  expect codes("0 0;909 101;1023 100", 1.0, [1023]) == [900.0]
  expect codes("0 0;900 99.99999999999999;1023 100", 2.2, [1022, 1023]) == [899.12, 1023.0]
}

test "a tie in the fourth place goes up" {
  expect codes("0 0;1 16;1023 1023", 1.0, [1, 3]) == [0.063, 0.188]
}

type Noise = Int where -5 <= it <= 5

// The panel is flat below 200 and above 800, so there the noise is all that there is.
test "the correction rises from 0 to no more than 1023, however noisy the readings are" (
  gamma: Gamma,
  samples: List<(Level, Noise)>,
) {
  lines = samples
    .filter(((level, _)) => 0 < level < 1023)
    .map(((level, noise)) => "{level} {(2 * level).clamp(400, 1600) + noise}")

  text = (lines + ["0 400", "1023 1600"]).join(";")
  found = codes(text, gamma, List.filled_by(level_count, level => level))
  expect found[0] == 0.0 and found[1023] <= 1023.0
  for level in 1..level_count { expect found[level - 1] <= found[level] }
}
