import system { FakeDisk }
import ./samples { diagonal_curve, diagonal_registers }
import ./verdict { approve }

with Fs, Disk, FileInfo, FileControl = FakeDisk.new()

test "whatever else a file holds is kept, even beside registers" (other: List<u8>) {
  registers = image.encode(approve(diagonal_registers(), diagonal_curve([])))
  Fs.files["output"] = each(other, registers + other, other + registers)
  expect may_replace("output") == other.is_empty()
}
