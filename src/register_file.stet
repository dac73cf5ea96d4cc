// The file that the registers go to, and whether what it holds now may be lost.
import io
import unix { FileInfo }
import ./image

// It may if it's empty or has earlier registers. A new file or a device has nothing to lose.
pub fn may_replace(output: Path) -> Bool fails io.Error {
  claim if succeeds and result {
    any io.stat(path) returned found {
      path == output
        and if found is some(existing) and existing.kind is :file and existing.size > 0 {
          any io.read(from, _) returned contents { from == output and image.is_image(contents) }
        }
    }
  }

  existing = io.stat(output) else return true
  if existing.kind is not :file or existing.size == 0 { return true }
  existing.size == image.size and image.is_image(io.read(output))
}

// Returns the file's bytes, if they're registers.
pub fn registers_in(output: Path) -> List<u8>? fails io.Error {
  claim if succeeds and result is some(held) {
    image.is_image(held)
      and any io.read(from, _) returned contents { from == output and contents == held }
  }

  // Registers are never overlooked.
  claim if succeeds and result is none {
    any io.stat(path) returned found {
      path == output
        and if found is some(existing) and existing.kind is :file and existing.size == 160 {
          any io.read(from, _) returned contents { from == output and not image.is_image(contents) }
        }
    }
  }

  existing = try io.stat(output)
  if existing.kind is not :file or existing.size != image.size { return none }
  contents = io.read(output)
  if image.is_image(contents) { contents } else { none }
}

type Abandoned {}

// Fails as a save would if the file, which has to exist, or its folder is read-only. To find out
// about the folder, it begins a save and abandons it.
pub fn check_writable(output: Path) fails io.Error {
  claim never uses files except [files.read, io.save_with]
  claim io.save_with never returned _

  if FileInfo.check_access(output, :write) is :failed(reason) { fail io.error(output, reason) }

  io.save_with(output, _ => fail Abandoned {}) catch e {
    // It's invalid for a name such as /dev/fd/3, which is written in place and needs no folder.
    if e is io.Error { reason, .. } and reason is not :invalid { fail io.error(output, reason) }
  }
}

// Whether the name is that of standard output or standard error. A save adds to those, so it loses
// nothing even if they're redirected to a file.
pub fn is_stream(output: Path) -> Bool {
  output.display() is "/dev/stdout" | "/dev/stderr" | "/dev/fd/1" | "/dev/fd/2"
}
