// The copy of the registers that a run is about to replace.
import io
import ./register_file

// Why a file can't be given the copy.
pub table Obstacle | message: Str {
  is_register_file | "is the register file"
  not_a_file       | "isn't a regular file"
  holds_other      | "isn't a register file, so it won't be replaced"
}

// The register file can't be replaced, so a copy would cost the earlier backup for nothing.
pub data Unreplaceable { cause: io.Error }

// The write failed, but the copy is in the backup anyway, as it is if only the last sync fails. If
// the backup couldn't be read to find out, that isn't certain.
pub data CopyLeft { cause: io.Error, is_certain: Bool }

pub type Outcome = no_registers | same_registers | copied

// Copies the registers in `output` to `backup`, unless there are none or they're the same as `hex`.
pub fn keep(output: Path, hex: [u8], backup: Path) -> Outcome
    fails Obstacle | Unreplaceable | CopyLeft | io.Error {
  held = register_file.registers_in(output) else return :no_registers
  if held == hex { return :same_registers }

  if io.is_same_file(output, backup) { fail Obstacle.is_register_file }
  earlier = io.stat(backup)
  if earlier is some(existing) and existing.kind is not :file { fail Obstacle.not_a_file }
  if not register_file.may_replace(backup) { fail Obstacle.holds_other }
  register_file.check_writable(output) catch cause { fail Unreplaceable { cause } }

  write(backup, held) catch cause {
    is_left = (io.stat(backup) != earlier and register_file.registers_in(backup) == held) catch _ {
      fail CopyLeft { cause, is_certain: false }
    }

    if is_left { fail CopyLeft { cause, is_certain: true } }
    fail cause
  }

  :copied
}

// Unlike `io.save`, this refuses a name such as /dev/fd/3, which is written in place and not
// synced.
fn write(backup: Path, held: [u8]) fails io.Error { io.save_with(backup, add => add(held)) }
