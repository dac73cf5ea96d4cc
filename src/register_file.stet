// Replaces the register file, without losing measurements or, with --backup, the old registers.
//
// 1. `check` runs before the search, so that a slip in a name is reported at once.
// 2. `replace` runs once new registers are approved. It copies the old ones to the backup, if there
//    is one, checks the register file again, and saves.
//
// The search can take seconds, and the files can change meanwhile. So `replace` relies on nothing
// that `check` saw.
import cli
import io
import unix { FileInfo }
import ./failure { Failure }
import ./image

pub data RegisterFile {
  file: cli.File,
  backup: cli.File?,
  curve_origin: io.Stat?,  // This comes from `origin`.
}

pub fn RegisterFile.check(self) fails Failure {
  @check_replaceable()

  // A backup that can't be looked at is only a problem once there's something to copy to it.
  backup = @backup else return
  is_register_file = io.is_same_file(@file.path(), backup.path()) catch _ { return }
  if is_register_file {
    fail Failure { exit: :bad_input, message: "the backup would be the register file" }
  }
}

pub fn RegisterFile.replace(self, hex: [u8]) fails Failure {
  backup = @backup else return @save(hex)
  outcome = back_up(@file.path(), hex, backup.path()) catch e {
    fail match e {
      Obstacle(obstacle) => not_backed_up("{backup.text()} {obstacle.message}")
      Unreplaceable { cause } => not_saved(cause)
      CopyLeft { cause, is_certain } => noting_copy(not_backed_up("{cause}"), backup, is_certain)
      io.Error(cause) => not_backed_up("{cause}")
    }
  }

  match outcome {
    :no_registers => @save(hex)
    :same_registers => {}  // They have no copy, so a save that's cut off could lose them.
    :copied => @save(hex) catch failure { fail noting_copy(failure, backup, is_certain: true) }
  }
}

fn RegisterFile.save(self, hex: [u8]) fails Failure {
  // The file may have been written to since it was first checked, even by the report.
  if not is_stream(@file.path()) { @check_replaceable() }

  io.save(@file.path(), hex) catch cause { fail not_saved(cause) }
}

fn RegisterFile.check_replaceable(self) fails Failure {
  (is_curve, is_replaceable) = (
    would_overwrite(@curve_origin, @file.path()),
    may_replace(@file.path()),
  ) catch e {
    fail Failure { exit: :not_written, message: "{e}" }
  }

  if is_curve {
    fail Failure { exit: :bad_input, message: "the registers would overwrite the curve" }
  }

  if not is_replaceable {
    fail Failure { exit: :bad_input, message: "{@file.text()} {Obstacle.holds_other.message}" }
  }
}

fn not_saved(cause: io.Error) -> Failure {
  Failure { exit: :not_written, message: "can't write the registers: {cause}" }
}

fn not_backed_up(reason: Str) -> Failure {
  Failure { exit: :not_written, message: "can't write the backup: {reason}" }
}

// The earlier backup is gone by now, so the technician has to be told what has taken its place.
fn noting_copy(failure: Failure, backup: cli.File, is_certain: Bool) -> Failure {
  doubt = if is_certain { "" } else { "can't tell whether " }
  note = "{backup.text()} now holds the registers from before this run"
  Failure { ..failure, message: "{failure.message}; {doubt}{note}" }
}

// ---- The backup ----

type Outcome = no_registers | same_registers | copied

// Why a file can't be written over.
table Obstacle     | message: Str {
  is_register_file | "is the register file"
  not_a_file       | "isn't a regular file"
  holds_other      | "isn't a register file, so it won't be replaced"
}

// The register file can't be replaced, so a copy would cost the earlier backup for nothing.
data Unreplaceable { cause: io.Error }

// The write failed, but the copy is in the backup anyway, as it is if only the last sync fails. If
// the backup couldn't be read to find out, that isn't certain.
data CopyLeft { cause: io.Error, is_certain: Bool }

// Copies the registers in `output` to `backup`, unless there are none or they're the same as `hex`.
fn back_up(output: Path, hex: [u8], backup: Path) -> Outcome
    fails Obstacle | Unreplaceable | CopyLeft | io.Error {
  held = registers_in(output) else return :no_registers
  if held == hex { return :same_registers }

  // `check` asked this too, but a link may have been made since, or it may have had no answer. A
  // copy in the register file itself would be lost to the save.
  if io.is_same_file(output, backup) { fail Obstacle.is_register_file }

  earlier = io.stat(backup)
  if earlier is some(existing) and existing.kind is not :file { fail Obstacle.not_a_file }
  if not may_replace(backup) { fail Obstacle.holds_other }
  check_writable(output) catch cause { fail Unreplaceable { cause } }

  write_backup(backup, held) catch cause {
    // The backup may have held these same registers all along, and then nothing was lost. A write
    // that got through has put a new file in its place, which has a different stat.
    is_left = (io.stat(backup) != earlier and registers_in(backup) == held) catch _ {
      fail CopyLeft { cause, is_certain: false }
    }

    if is_left { fail CopyLeft { cause, is_certain: true } }
    fail cause
  }

  :copied
}

// Unlike `io.save`, this refuses a name such as /dev/fd/3, which is written in place and not
// synced.
fn write_backup(backup: Path, held: [u8]) fails io.Error { io.save_with(backup, add => add(held)) }

// ---- Questions about files ----

// Returns the file that the curve's path leads to. Standard input has no origin even if it's a
// file, since that may be a shell's copy of the curve, as it is for a here-document.
pub fn origin(path: Path?) -> io.Stat? fails io.Error {
  claim if succeeds and path is some(named) { io.stat(named) returned result }
  claim if succeeds and path is none { result is none }

  io.stat(try path)
}

// Whether `output` is known to be the file that the curve came from, which is `source`.
fn would_overwrite(source: io.Stat?, output: Path) -> Bool fails io.Error {
  claim if succeeds and not result {
    any io.stat(path) returned found {
      path == output
        and if found is some(existing) and source is some(file) {
          existing.device != file.device or existing.inode != file.inode
        }
    }
  }

  existing = io.stat(output) else return false
  source is some(file) and file.is_same_file(existing)
}

// What would be lost by writing over a file. A new file, an empty one or a device has nothing.
type Contents = nothing | registers(List<u8>) | other

fn contents_of(file: Path) -> Contents fails io.Error {
  existing = io.stat(file) else return :nothing
  if existing.kind is not :file or existing.size == 0 { return :nothing }
  if existing.size != image.size { return :other }

  contents = io.read(file)
  if image.is_image(contents) { :registers(contents) } else { :other }
}

// Whether writing over the file would lose nothing but earlier registers.
fn may_replace(output: Path) -> Bool fails io.Error {
  claim if succeeds and result {
    any io.stat(path) returned found {
      path == output
        and if found is some(existing) and existing.kind is :file and existing.size > 0 {
          any io.read(from, _) returned contents { from == output and image.is_image(contents) }
        }
    }
  }

  contents_of(output) is not :other
}

// Returns the file's bytes, if they're registers.
fn registers_in(output: Path) -> List<u8>? fails io.Error {
  claim if succeeds and result is some(held) {
    image.is_image(held)
      and any io.read(from, _) returned contents { from == output and contents == held }
  }

  // Registers are never overlooked.
  claim if succeeds and result is none {
    any io.stat(path) returned found {
      path == output
        and if found is some(existing) and existing.kind is :file and existing.size == 160 {
          any io.read(from, _) returned contents { from == output and not image.is_image(contents) }
        }
    }
  }

  if contents_of(output) is :registers(held) { held } else { none }
}

type Abandoned {}

// Fails as a save would if the file, which has to exist, or its folder is read-only. To find out
// about the folder, it begins a save and abandons it.
fn check_writable(output: Path) fails io.Error {
  claim never uses files except [files.read, io.save_with]
  claim io.save_with never returned _

  if FileInfo.check_access(output, :write) is :failed(reason) { fail io.error(output, reason) }

  io.save_with(output, _ => fail Abandoned {}) catch e {
    // It's invalid for a name such as /dev/fd/3, which is written in place and needs no folder.
    if e is io.Error { reason, .. } and reason is not :invalid { fail io.error(output, reason) }
  }
}

// Whether the name is that of standard output or standard error. A save adds to those, so it loses
// nothing even if they're redirected to a file.
pub fn is_stream(output: Path) -> Bool {
  output.display() is "/dev/stdout" | "/dev/stderr" | "/dev/fd/1" | "/dev/fd/2"
}
