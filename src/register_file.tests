import system { FakeDisk }
import ./samples { diagonal_curve, diagonal_registers }
import ./verdict { approve }

with Fs, Disk, FileInfo, FileControl = FakeDisk.new()

// Registers that are told apart by their first output.
fn registers(mark: Int) -> List<u8> {
  concat(["0000 000{mark}\n", "5440 5440\n".repeat(14), "63FE 63FE\n"])
}

test "whatever else a file holds is kept, even beside registers" (other: List<u8>) {
  hex = image.encode(approve(diagonal_registers(), diagonal_curve([])))
  Fs.files["output"] = each(other, hex + other, other + hex)
  expect may_replace("output") == other.is_empty()
}

test "the old registers go to a backup that's new, is empty or has earlier ones" {
  Fs.files["output"] = registers(1)
  earlier: List<u8>? = each(none, List<u8>(), registers(0), registers(2))
  if earlier is some(contents) { Fs.files["backup"] = contents }

  expect back_up("output", registers(2), "backup") is :copied
  expect io.read("backup") == registers(1) and io.read("output") == registers(1)
}

test "the backup is left alone if no registers would be lost" {
  Fs.files["empty"] = []
  Fs.files["same"] = registers(2)
  Fs.files["other"] = concat(["0512 0223\n".repeat(16)])
  Fs.files["backup"] = registers(0)
  Fs.files["notes"] = concat(["0 0\n"])
  before = copy Fs.files

  output: Path = each("new", "empty", "same", "other", "/dev/null")
  expected: Outcome = if output.display() == "same" { :same_registers } else { :no_registers }
  backup: Path = each("backup", "unmade", "missing/backup", "notes", "/dev/null")
  expect back_up(output, registers(2), backup) == expected
  expect Fs.files == before
}

test "a backup never replaces anything but registers" (other: List<u8>) {
  if other.is_empty() { return }

  contents = each(other, registers(0) + other, other + registers(0))
  Fs.files["output"] = registers(1)
  Fs.files["backup"] = contents
  expect back_up("output", registers(2), "backup") fails Obstacle.holds_other
  expect io.read("backup") == contents
}

test "a place that wouldn't keep the copy is refused" {
  Fs.files["output"] = registers(1)
  io.make_folders("folder")
  expect back_up("output", registers(2), "./output") fails Obstacle.is_register_file
  expect back_up("output", registers(2), each("/dev/null", "folder")) fails Obstacle.not_a_file
}

test "a full disk leaves the earlier backup" {
  Fs.files["output"] = registers(1)
  Fs.files["backup"] = registers(0)
  Fs.free_bytes = each(0, 100)
  expect back_up("output", registers(2), "backup") fails io.Error { reason: :full, .. }
  expect io.read("backup") == registers(0)
}

test "however long the disk fails, a copy is never left without a word or reported falsely" {
  Fs.files["output"] = registers(1)
  Fs.files["backup"] = registers(0)
  Fs.failing_calls = [each(0..60)] + List.filled(each(0, 1, 2, 20), 0)

  says_copied: Bool? = (back_up("output", registers(2), "backup") is :copied) catch e {
    if e is CopyLeft { is_certain: false, .. } { none } else { e is CopyLeft(_) }
  }

  expect Fs.files["output"] == registers(1)
  if says_copied is some(is_copied) {
    expect Fs.files["backup"] == registers(if is_copied { 1 } else { 0 })
  }
}
