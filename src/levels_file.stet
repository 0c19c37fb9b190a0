// The file that --levels names, which a run starts from and keeps up to date.
import file_details
import io
import tasks
import ./findings { Findings }
import ./gauge { LastLevel }
import ./levels { Levels }
import ./locked_file { LockedFile }
import ./stations { Gauges, Station }

// A change has to be in the file within five seconds, and this leaves most of that for the disk.
const time_between_saves = 1s

// Each holds the message for the user. A file that's refused has been left as it was.
pub type Fault = refused(Text) | unwritable(Text)

pub type LevelsFile {
  file: LockedFile,
  pub readonly at_start: Levels,
  pub readonly write_error: Text? = none,  // Nothing more is saved after this.
}

// Locks and reads the file, and writes it at once, to find out whether it can be written.
pub fn LevelsFile.open(path: Path) -> LevelsFile fails Fault {
  check_readable(path) catch e { fail :refused("{e}") }
  var file = LockedFile.open(path) catch e {
    if e.reason == :busy { fail :refused("{path.display()} is in use by another run") }
    fail :unwritable("{e}")
  }

  contents = file.read() catch e { fail :refused("{e}") }
  saved = levels.parse(contents) catch e { fail :refused("{path.display()}: {e}") }
  file.save(levels.to_csv(saved)) catch e { fail :unwritable("{e}") }
  LevelsFile { file, at_start: saved }
}

// Locking needs the right to write, so its failure wouldn't say whether the file can be read.
fn check_readable(path: Path) {
  _ = file_details.open_regular_file(path) catch io.Error { reason: :missing | :not_folder, .. } {
    return
  }
}

// The levels as the output has left them. The decoder's own may be further on, while a write waits
// for its reader.
type Ledger { levels: Levels, is_saved: Bool = true }

shared port Written = Ledger { record, take_unsaved }

fn Ledger.record(edit self, touched: [(Station, LastLevel)]) {
  for (station, last) in touched {
    edit kept = @levels.get_or_insert(station, :never_had)
    if kept != last { (kept, @is_saved) = (last, false) }
  }
}

// Returns what the file should hold, or none if that hasn't changed since the last call.
fn Ledger.take_unsaved(edit self) -> List<u8>? {
  if @is_saved { return none }
  @is_saved = true
  levels.to_csv(@levels)
}

// Saves the levels while `work` runs, and when it ends or fails. `work` passes its findings to the
// function that it's given once they're all written, so the file never gets ahead of the output.
// It's canceled if a save fails.
pub fn LevelsFile.keep_up_to_date<E>(edit self, work: fn(fn(Findings, Gauges)) fails E) fails E {
  with Written = Ledger { levels: @at_start } {
    // The saves have a task of their own, since `work` may wait for hours to read or to write.
    tasks.cancel_when_with(
      edit self,
      () => work((found, gauges) => Written.record(levels.touched_by(found, gauges))),
      (edit file) => file.save_until_canceled(),
    ) catch e {
      @save()
      fail e
    }

    @save()
  }
}

// It saves when it's canceled too, since after a signal `work` may never get to end.
fn LevelsFile.save_until_canceled(edit self) {
  while @write_error is none {
    is_canceled = tasks.sleep(time_between_saves) is not :woke
    @save()
    if is_canceled { return }
  }
}

// A signal doesn't interrupt this.
fn LevelsFile.save(edit self) {
  if @write_error is not none { return }
  contents = Written.take_unsaved() else return
  tasks.uncanceled(forever, () => {
    sync_stream("/dev/stdout")
    sync_stream("/dev/stderr")
    @file.save(contents)
  }) catch e {
    @write_error = "{e}"
  }
}

// Output that's redirected to a file has to be on the disk first, or a power failure could leave
// the levels ahead of it. A pipe can't be synced, and nor can a file that this user can't open.
fn sync_stream(stream: Path) {
  {
    if io.stat(stream)?.kind == :file { io.sync(stream) }
  } catch io.Error { reason: :denied, .. } {}
}
