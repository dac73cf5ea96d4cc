import ./samples { brightness_of, codes_of }

fn fall_in(text: Str) -> Fall? { largest_fall(codes_of(text).ranges, ten_codes()) }

fn falling_levels(text: Str) -> (Level, Level)? {
  fall_in(text).map(fall => (fall.first, fall.second))
}

test falling_levels {
  "5 20;6 10"                   => none
  "5 20;6 9.99999999999999"     => (5, 6)
  "5 1024;6 1013.999999999999"  => (5, 6)
  "5 10;6 1e-300"               => none
  "5 10;6 -1e-300"              => (5, 6)
  "0 1024;1023 -1"              => (0, 1023)
  "5 30;6 24;7 18"              => (5, 7)  // The levels needn't be neighbors.
  "0 0;5 20;5 900;1023 1023"    => none    // One level's readings are never a fall.
  "5 20;5 900;6 889;6 950"      => (5, 6)  // But each of them counts against other levels.
  "5 30;6 30;7 10;8 10"         => (6, 7)
  "1 30.3;2 10.3;3 40.2;4 20.2" => (1, 2)  // In floats, the second fall is larger.
}

fn thousandths(count: Int) -> Text { (F64(count) / 1000.0).to_fixed(3) }

test "a fall of exactly ten codes is allowed from any reading, and a thousandth more isn't" {
  for low in -999..=1_014_000 by 997 {
    high = thousandths(low + 10_000)
    expect falling_levels("5 {high};6 {thousandths(low)}") is none
    expect falling_levels("5 {high};6 {thousandths(low - 1)}") == (5, 6)
  }
}

// There are few levels and steps, so that readings often share a level and falls often tie.
type Position = Int where 0 <= it <= 3
type Step = Int where 0 <= it <= 5
type Base = Int where -1000 <= it <= 990_000

test "the fall is the one that comparing every two lines finds" (
  base: Base,
  drawn: List<(Position, Step)>,
) {
  samples = drawn.map(((position, step)) => (341 * position, base + 5000 * step + step / 4))
  var falls = List<(Int, Int, Int, Int)>()
  for (first, high) in samples {
    for (second, low) in samples {
      if first < second and high - low > 10_000 { falls.push((first, second, high, low)) }
    }
  }

  expected = falls
    .min_by(((first, second, high, low)) => (low - high, second, -first))
    .map(((first, second, high, low)) => (first, second, F64(high) / 1000.0, F64(low) / 1000.0))

  found = fall_in(samples.map(((level, code)) => "{level} {thousandths(code)}").join(";"))
  expect found.map(fall => (Int(fall.first), Int(fall.second), fall.from, fall.to)) == expected
}

test "white is dim just when one of its own readings is below 512" (whites: List<Step>) {
  lines = ["1022 0"] + whites.map(step => "1023 {thousandths(511_999 + step)}")
  expect has_dim_white(codes_of(lines.join(";"))) == whites.has(0)
}

fn problem_with(text: Str) -> Text {
  readings = brightness_of(text) catch _ { return "bad line" }
  check_brightness(readings) catch e {
    return match e {
      MissingEnd(end) => "no {end.level}"
      NoContrast(_) => "no contrast"
      Disagreement(found) => "disagree at {found.level}"
      Fall(fall) => "{fall.first} to {fall.second}"
      HighWhite(found) => "above {found.level}"
    }
  }

  "fine"
}

test problem_with {
  "5 1;5 9"                                      => "no 0"
  "0 1;0 9"                                      => "no 1023"
  "0 5;1023 4"                                   => "no contrast"
  "0 0.15;1023 0.1;1023 0.2"                     => "no contrast"  // In floats, white is higher.
  "0 -1;1023 -0.999"                             => "fine"
  "0 0;1023 5e-324"                              => "fine"
  "0 0;5 15.1;5 16.1;1023 100"                   => "fine"
  "0 0;5 15.1;5 15.6;5 16.100000000001;1023 100" => "disagree at 5"
  "0 0;9 50;9 52;7 60;7 62;6 70;1023 100"        => "disagree at 7"
  "0 0;1023 99.5;1023 100.5"                     => "fine"  // The limit comes from the averages.
  "0 0;1023 99.5;1023 100.5;1023 99.99"          => "disagree at 1023"
  "0 -0.5;0 0.5;1023 100"                        => "fine"
  "0 -0.5;0 0.5;0 0.01;1023 100"                 => "disagree at 0"
  "0 0;5 16.1;6 15.1;1023 100"                   => "fine"
  "0 1e-300;5 16.1;6 15.1;1023 100"              => "5 to 6"
  "0 0;5 30;5 31;6 29.9;6 30.9;1023 100"         => "5 to 6"  // The averages only fall by 0.1.
  "0 0;5 5e4;6 4.9e4;1023 1e5"                   => "fine"
  "0 0;5 5e-20;6 4.9e-20;1023 1e-19"             => "fine"
  "0 0;5 5e-20;6 4.89e-20;1023 1e-19"            => "5 to 6"
  "0 0;5 101.1;1023 100"                         => "5 to 1023"
  "0 0;767 1;1023 100"                           => "fine"
  "0 0;768 24.999999999999996;1023 100"          => "above 768"
  "0 0;768 1;1022 25;1023 100"                   => "fine"  // Only the highest level counts.
  "0 0;768 25;1022 24.5;1023 100"                => "above 1022"
  "0 0.1;800 0.3;1023 0.9"                       => "fine"  // In floats, it's under a quarter.
  "0 1e-300;800 25;1023 100"                     => "above 800"
  "0 0;800 24.5;800 25.25;800 25.25;1023 100"    => "fine"
  "0 0;800 25;1023 99.9;1023 99.9;1023 100.21"   => "above 800"
  "0 0;5 30;800 20;1023 100"                     => "5 to 800"
}

type Bright = Int where 768 <= it <= 1022
type Tenths = Int where 10 <= it <= 30

test "a slipped point in white is caught on any panel that has another bright reading" (
  gamma: Tenths,
  bright: Bright,
  others: List<Level>,
) {
  (black, unit) = (each(0.0, 1.2, 50.0), each("e-1", "e-30"))
  var text = "0 {black}{unit}"
  for level in others.filter(other => other < top_level) + [bright] {
    share = (F64(level) / 1023.0).pow(F64(gamma) / 10.0)
    text.add(";{level} {(black + (1204.0 - black) * share).to_fixed(3)}{unit}")
  }

  expect problem_with("{text};1023 1204{unit}") == "fine"
  expect problem_with("{text};1023 {each("12040", "120400")}{unit}").starts_with("above")
}
