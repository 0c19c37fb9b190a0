// Sends readings to standard output, and doubts to their file or to standard error.
import exec { Exec }
import io
import net { Net }
import tasks
import ./failure { Failure }
import ./findings { Findings }
import ./report

pub type Output {
  doubts_file: Path?,
  stderr: net.ConnId?,  // If this is none, writing to standard error blocks every task.
  pub readonly has_doubts: Bool = false,
  buffer: List<u8> = [],
}

// Writes the headers. A file of doubts that already has rows keeps them, and its header.
//
// The levels are saved by another task. So if the run `saves_levels`, a write to standard error
// mustn't block that task while it waits for a slow reader.
pub fn Output.start(take doubts_file: Path?, saves_levels: Bool) -> Output {
  stderr = if saves_levels { open_stderr() } else { none }
  if doubts_file is some(path) {
    io.append_lines(path, [], header: report.doubts_header) catch e {
      fail Failure.lost_output("{e}")
    }
  }

  io.write_stdout(report.readings_header) catch e { fail Failure.lost_output("{e}") }
  Output { doubts_file, stderr }
}

// Writes what has been found. A signal doesn't interrupt this.
pub fn Output.write(edit self, found: Findings) {
  tasks.uncanceled(forever, () => @write_findings(found))
}

fn Output.write_findings(edit self, found: Findings) {
  if not found.readings.is_empty() {
    @buffer.clear()
    report.add_readings(edit @buffer, found.readings)
    io.write_stdout(@buffer) catch e { fail Failure.lost_output("{e}") }
  }

  if not found.doubts.is_empty() {
    @buffer.clear()
    if @doubts_file is none and not @has_doubts { @buffer.extend(report.doubts_header) }
    report.add_doubts(edit @buffer, found.doubts)
    @write_doubts()
    @has_doubts = true
  }
}

fn Output.write_doubts(self) {
  if @doubts_file is some(path) {
    io.append_lines(path, @buffer, header: report.doubts_header) catch e {
      fail Failure.lost_output("{e}")
    }
  } else if not @write_stderr() {
    fail Failure.lost_output("standard error can't be written")
  }
}

fn Output.write_stderr(self) -> Bool {
  stream = @stderr else return Stderr.write(@buffer) is :done
  Net.write(stream, @buffer) is :sent
}

// Returns a way to write to standard error that lets other tasks run. It's none if there's no
// reader to wait for, or it can't be opened.
fn open_stderr() -> net.ConnId? {
  stream = io.stat("/dev/stderr") catch e { fail Failure.lost_output("{e}") }
  if stream?.kind is not some(:pipe | :socket) and not Terminal.is_terminal(:error) { return none }
  if Exec.standard_stream(:error) is :ok(conn) { conn } else { none }
}
