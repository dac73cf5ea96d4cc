// The copy of the registers that a run is about to replace.
import io
import ./register_file

// Why a file can't be given the copy.
pub table Obstacle | message: Str {
  is_register_file | "is the register file"
  not_a_file       | "isn't a regular file"
  holds_other      | "isn't a register file, so it won't be replaced"
}

// Copies the registers in `output` to `backup`, unless there are none or they're the same as `hex`.
pub fn keep(output: Path, hex: [u8], backup: Path) fails Obstacle | io.Error {
  held = register_file.registers_in(output) else return
  if held == hex { return }

  if io.is_same_file(output, backup) { fail Obstacle.is_register_file }
  if io.stat(backup) is some(existing) and existing.kind is not :file { fail Obstacle.not_a_file }
  if not register_file.may_replace(backup) { fail Obstacle.holds_other }

  write(backup, held)
}

// Unlike `io.save`, this refuses a name such as /dev/fd/3, which is written in place and not
// synced.
fn write(backup: Path, held: [u8]) fails io.Error { io.save_with(backup, add => add(held)) }
