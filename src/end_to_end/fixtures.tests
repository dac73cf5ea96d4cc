// Files for the tests of the whole command.

// Unpacks readings that are written several to a line, with semicolons between them.
fn one_to_a_line(readings: Str) -> Text { readings.replace(";", "\n") }

// ---- Registers ----

// What an earlier run left in old.hex.
pub const old_registers = """
  0000 0000
  5440 5440
  5840 5840
  5A60 5A60
  5C40 5C40
  5D50 5D50
  5E60 5E60
  5F70 5F70
  6040 6040
  60C8 60C8
  6150 6150
  61D8 61D8
  6260 6260
  62EA 62EA
  6374 6374
  63FE 63FE

  """

// What the run before that left in the backup.
pub const earlier_backup = old_registers.replace("5440", "5441")

// ---- Curves in codes ----

pub const panel: [u8] = embed "../../examples/panel.txt"

// A curve that climbs from 512 to 1016 in steps, with a corner at each of these levels. Only one
// set of inputs can fit it, and bright levels have few candidates, so the search is quick.
const corners = [0, 64, 128, 192, 256, 320, 384, 448, 512, 576, 640, 704, 768, 832, 896, 1023]

pub fn stairs() -> Text {
  var text = ""
  for i, level in corners { text.add("{level} {512 + (i + 1) / 2 * 63}\n") }
  text
}

// Readings that are two codes apart leave each level one candidate, so the search is quicker still.
pub fn tight_stairs() -> Text {
  var text = ""
  for i, level in corners {
    code = if i == 15 { 864 } else { 513 + (i + 1) / 2 * 32 }
    text.add("{level} {code - 1}\n{level} {code + 1}\n")
  }

  text
}

// No output is within a code of both readings at level 100.
pub fn contradictory() -> Text { stairs() + "100 575\n100 581\n" }

// A gamma of 2.4 that's read at every 64th level, and is 50 too high at level 192.
pub const stray_gamma = """
  0 0.0
  64 1.32
  128 6.97
  192 68.45
  256 36.81
  320 62.88
  384 97.4
  448 141.01
  512 194.28
  576 257.74
  640 331.9
  704 417.2
  768 514.09
  832 622.97
  896 744.24
  960 878.26
  1023 1023.0

  """

// White's two readings are too far apart, and everything below it fits.
pub const bad_white = one_to_a_line("""
  0 0;128 64;192 128;256 160;320 256;384 304;448 400;512 448;576 560;640 608;704 720;768 752
  832 863;894 894;1022 1022;1023 1021.8;1023 1024
  """)

// A gamma of 1/2.2, which bends too much near black.
pub const steep = one_to_a_line("""
  0 0.0;1 43.8;2 60.1;3 72.2;4 82.3;5 91.1;6 99.0;7 106.1
  8 112.8;9 119.0;10 124.8;11 130.3;12 135.6;13 140.6;14 145.5;15 150.1
  16 154.6;32 211.8;48 254.7;64 290.2;80 321.2;96 349.0;112 374.3;128 397.7
  144 419.6;160 440.2;176 459.7;192 478.2;208 495.9;224 512.9;240 529.3;256 545.0
  272 560.2;288 575.0;304 589.3;320 603.2;336 616.7;352 629.9;368 642.8;384 655.3
  400 667.6;416 679.6;432 691.3;448 702.9;464 714.2;480 725.3;496 736.2;512 746.9
  528 757.4;544 767.7;560 777.9;576 787.9;592 797.8;608 807.5;624 817.1;640 826.6
  656 835.9;672 845.1;688 854.2;704 863.2;720 872.0;736 880.8;752 889.5;768 898.0
  784 906.5;800 914.8;816 923.1;832 931.3;848 939.4;864 947.4;880 955.3;896 963.2
  912 971.0;928 978.7;944 986.3;960 993.9;976 1001.4;992 1008.8;1008 1016.2;1023 1023.0
  """)

// ---- Readings of brightness ----

pub const brightness: [u8] = embed "../../examples/brightness.txt"

pub const five_readings = "0 0.1\n256 5.2\n512 24.9\n768 62.5\n1023 120.1\n"

pub const squared = one_to_a_line("""
  0 0.1;128 3.2;256 12.6;384 28.3;512 50.2;640 78.4;768 112.8;896 153.5;1023 200.1
  """)

// The sum of its report with a gamma of 2.2.
pub const squared_sum = "9cb1d60e0c22ac2699652c85884094035809cd35c1171c9c8e2e2d15b775c5eb"

// Its top half zigzags too much for sixteen knots.
pub const zigzag = one_to_a_line("""
  0 0.2;24 0.36;48 0.8;72 1.49;96 2.43;120 3.61;144 5.02;168 6.66
  192 8.53;216 10.62;240 12.93;264 15.45;288 18.19;312 21.15;336 24.32;360 27.69
  384 31.28;408 35.08;432 39.08;456 43.28;480 47.69;504 53.49;528 57.12;552 63.42
  576 67.35;600 74.15;624 78.38;648 85.68;672 90.21;696 97.99;720 102.81;744 111.09
  768 116.2;792 124.96;816 130.36;840 139.6;864 145.29;888 155.01;912 160.99;936 171.19
  960 177.45;984 188.12;1008 194.66;1023 200.2
  """)

// The brightness example, with white read once and typed as 1204 for 120.4.
pub const mistyped = one_to_a_line("""
  0 0.12;64 0.438;128 1.463;192 3.303;256 6.093;320 9.98;384 15.092;448 21.509;512 29.231
  576 38.173;640 48.171;704 59.011;768 70.477;832 82.396;896 94.685;960 107.375;1023 1204
  0 0.124;512 29.631;512 29.131
  """)
