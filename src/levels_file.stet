// The file that --levels names, which a run starts from and keeps up to date.
import file_details
import io
import tasks
import ./findings { Findings }
import ./levels { Levels }
import ./locked_file { LockedFile }
import ./stations { Gauges }

// Each holds the message for the user. A file that's refused has been left as it was.
pub type Fault = refused(Text) | unwritable(Text)

pub type LevelsFile {
  file: LockedFile,
  pub readonly levels: Levels,
  pub readonly write_error: Text? = none,  // Nothing more is saved after this.
}

// Locks and reads the file, and writes it at once, to find out whether it can be written.
pub fn open(path: Path) -> LevelsFile fails Fault {
  check_readable(path) catch e { fail :refused("{e}") }
  var file = LockedFile.open(path) catch e {
    if e.reason == :busy { fail :refused("{path.display()} is in use by another run") }
    fail :unwritable("{e}")
  }

  contents = file.read() catch e { fail :refused("{e}") }
  saved = levels.parse(contents) catch e { fail :refused("{path.display()}: {e}") }
  file.save(levels.to_csv(saved)) catch e { fail :unwritable("{e}") }
  LevelsFile { file, levels: saved }
}

// Locking needs the right to write, so its failure wouldn't say whether the file can be read.
fn check_readable(path: Path) {
  _ = file_details.open_regular_file(path) catch io.Error { reason: :missing | :not_folder, .. } {
    return
  }
}

// Runs `work`, and then saves the levels even if it has failed. `work` passes its findings to the
// function that it's given once they're all written, so the file never gets ahead of the output.
pub fn LevelsFile.keep_up_to_date<E>(edit self, work: fn(fn(Findings, Gauges)) fails E) fails E {
  work((found, gauges) => {
    for (station, last) in levels.touched_by(found, gauges) { @levels[station] = last }
  }) catch e {
    @save()
    fail e
  }

  @save()
}

// A signal doesn't interrupt this.
fn LevelsFile.save(edit self) {
  tasks.uncanceled(forever, () => @file.save(levels.to_csv(@levels))) catch e {
    @write_error = "{e}"
  }
}
