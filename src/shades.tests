import ./samples { shades_from }

fn shade_of(text: Str, level: Level, gamma: Gamma) -> Shade? { shades_from(text, gamma).at[level] }

test "a shade is the level at which a perfect panel would be that bright" {
  text = each("0 0;400 25;1023 100", "0 -1;400 24;1023 99", "0 0;400 25e-300;1023 1e-298")
  expect shade_of(text, 400, 2.0) == 511_500_000_000_000
  expect shade_of(text, 400, 1.0) == 255_750_000_000_000
  expect (shade_of(text, 400, 2.2) else 0) / 1_000_000 == 544_768_517
  expect shade_of(text, 0, 2.2) == 0 and shade_of(text, 1023, 2.2) == white
  expect shade_of(text, 399, 2.2) is none
}

test "every level's readings are averaged, and not just its lowest and highest" {
  text = "0 1.9;0 1.9;0 2.2;400 26.9;400 26.9;400 26.9;400 27.3;1023 101.5;1023 102.5"
  expect shade_of(text, 400, 2.0) == 511_500_000_000_000
}

test "an average that's below black has a shade of 0" {
  expect shade_of("0 2;5 {each("2", "1.5", "1")};1023 102", 5, 2.2) == 0
}

test "only an average that's at least white has white's shade" {
  expect shade_of("0 0;900 0.15;1023 0.1499;1023 0.1501", 900, 2.2) == white
  expect shade_of("0 0;900 99.99999999999999;1023 100", 900, 3.0) == white - 1
  expect shade_of("0 0;900 101;1023 100", 900, 1.0) == 1_033_230_000_000_000
}

// With any other gamma, no shade between black and white is a whole level.
test "a shade that's exactly a whole level isn't rounded away from it" {
  power = each(1, 2, 3)
  var lines = List<Text>()
  for level in 0..level_count { lines.push("{level} {level.pow(power)}e-5") }
  shades = shades_from(lines.join(";"), F64(power))
  for level in 0..level_count { expect shades.at[level] == level * one_level }
}
