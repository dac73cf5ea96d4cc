// The file that the registers go to, and whether what it holds now may be lost.
import io
import unix { FileInfo }
import ./image

// What would be lost by writing over a file. A new file, an empty one or a device has nothing.
type Contents = nothing | registers(List<u8>) | other

fn contents_of(file: Path) -> Contents fails io.Error {
  existing = io.stat(file) else return :nothing
  if existing.kind is not :file or existing.size == 0 { return :nothing }
  if existing.size != image.size { return :other }

  contents = io.read(file)
  if image.is_image(contents) { :registers(contents) } else { :other }
}

// Whether writing over the file would lose nothing but earlier registers.
pub fn may_replace(output: Path) -> Bool fails io.Error {
  claim if succeeds and result {
    any io.stat(path) returned found {
      path == output
        and if found is some(existing) and existing.kind is :file and existing.size > 0 {
          any io.read(from, _) returned contents { from == output and image.is_image(contents) }
        }
    }
  }

  contents_of(output) is not :other
}

// Returns the file's bytes, if they're registers.
pub fn registers_in(output: Path) -> List<u8>? fails io.Error {
  claim if succeeds and result is some(held) {
    image.is_image(held)
      and any io.read(from, _) returned contents { from == output and contents == held }
  }

  // Registers are never overlooked.
  claim if succeeds and result is none {
    any io.stat(path) returned found {
      path == output
        and if found is some(existing) and existing.kind is :file and existing.size == 160 {
          any io.read(from, _) returned contents { from == output and not image.is_image(contents) }
        }
    }
  }

  if contents_of(output) is :registers(held) { held } else { none }
}

type Abandoned {}

// Fails as a save would if the file, which has to exist, or its folder is read-only. To find out
// about the folder, it begins a save and abandons it.
pub fn check_writable(output: Path) fails io.Error {
  claim never uses files except [files.read, io.save_with]
  claim io.save_with never returned _

  if FileInfo.check_access(output, :write) is :failed(reason) { fail io.error(output, reason) }

  io.save_with(output, _ => fail Abandoned {}) catch e {
    // It's invalid for a name such as /dev/fd/3, which is written in place and needs no folder.
    if e is io.Error { reason, .. } and reason is not :invalid { fail io.error(output, reason) }
  }
}

// Whether the name is that of standard output or standard error. A save adds to those, so it loses
// nothing even if they're redirected to a file.
pub fn is_stream(output: Path) -> Bool {
  output.display() is "/dev/stdout" | "/dev/stderr" | "/dev/fd/1" | "/dev/fd/2"
}
