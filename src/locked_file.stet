// A file that one run holds against all others, even while it replaces it.
//
// The lock is on the file itself, so it holds even against a run that comes by a symbolic link. It
// ends with the process. `io.save` would put an unlocked file in its place, so this takes the same
// steps, but locks the new file before it gets the name.
import file_details
import io
import system { Disk }

pub type LockedFile { path: Path, file: io.File }

// Creates the file if it's missing. Fails with `busy` if another run has it.
pub fn LockedFile.open(path: Path) -> LockedFile {
  loop {
    locked = LockedFile { path, file: io.open_to_write(path, durable: false) }
    locked.file.lock(0s)

    // Another run may have replaced the file, and let go of this one, since it was opened.
    if locked.has_name() { return locked }
  }
}

fn LockedFile.has_name(self) -> Bool {
  io.stat(@path) is some(named) and named.is_same_file(@file.stat())
}

pub fn LockedFile.read(self) -> List<u8> { @file.read_all() }

// After a crash or a power failure, the file has its old contents or the new, and never a part.
pub fn LockedFile.save(edit self, contents: [u8]) {
  claim before Disk.publish(_, _, _) { io.File.lock returned _ and io.File.sync returned _ }

  // If someone has removed or replaced the file, another run may have taken the new one.
  if not @has_name() { self = LockedFile.open(@path) }

  target = file_details.resolve_link(@path)
  name = target.name() else fail @file.error(:is_folder)
  folder = match Disk.open_to_change(:path(target)) {
    :ok(handle) => handle
    :failed(reason) => fail @file.error(reason)
  }

  draft = match Disk.draft(folder, name.bytes, :writable, none) {
    :ok(handle) => io.File.of(handle, @file.name)
    :failed(reason) => fail @file.error(reason)
  }

  publish(draft, contents) catch e {
    _ = Disk.unlink(draft.handle)  // If this fails too, the next save removes it.
    fail e
  }

  @file = draft
  io.sync_parent(target)
}

fn publish(draft: io.File, contents: [u8]) {
  draft.lock(0s)
  draft.add(contents)
  draft.sync()
  match Disk.publish(draft.handle, even_if_canceled: true, stays_open: true) {
    :done => {}
    :failed(reason) => fail draft.error(reason)
    :timed_out | :canceled | :malformed => fail draft.error(:other)
  }
}
