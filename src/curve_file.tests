import system { FakeDisk, FakeStdin }
import ./curve { Target }

with Fs, Disk, FileInfo, FileControl = FakeDisk.new(), Stdin = FakeStdin.new([])

fn read_file(contents: [u8]) -> Curve {
  Fs.files["curve"] = copy contents
  read("curve", gamma: none)
}

test "a byte-order mark, CR LF and a missing last line feed change nothing" {
  (mark, ending) = (each("", "\u{feff}"), each("\n", "\r\n", " # a note\r\n"))
  curve = read_file("{mark}0 1{ending}5 2{ending}1023 1003{each("", ending)}")
  expect curve.targets[0].low == 1.0 and curve.targets[5].low == 2.0
  expect curve.targets[1023].low == 1003.0
}

test "a line can be longer than the reader's buffer" {
  padding = " ".repeat(each(4085, 4086, 4087, 200_000))
  curve = read_file("0 0\n5{padding}2.125\n1023 1003 #{padding}7 9\n")
  expect curve.targets[5] == Target { low: 2.125, high: 2.125 } and curve.targets[7].high < 5.0
}

test "a bad line is numbered from 1, counting blank ones" {
  expect read_file("x") fails BadFile { line_number: 1, problem: BadLine.fields }
  expect read_file("0 0\r\n\r\n# a\n5 x") fails BadFile { line_number: 4, problem: BadLine.reading }
}

test "input that arrives in two pieces is read whole, wherever it's cut" {
  contents = "\u{feff}0 0.5\r\n\n512 223.125\n1023 1023".bytes
  cut = each(1..contents.size)
  Stdin.input = copy contents[..cut]
  Stdin.after(1s, contents[cut..])
  expect read(none, gamma: none) == read_file(contents)
}

test "a comment doesn't swallow readings whose lines end in a bare CR" {
  contents = "0 0\n1023 1023\n# measured again\r512 900\r513 901\r"
  expect read_file(contents) fails BadFile { line_number: 3, problem: BadLine.ending }
}
