// The command line, and the checks that a file which is written isn't also used for something else.
import cli
import file_details
import io
import system { Stdin }
import ./failure { Failure }

// Decodes river gauge telegrams from FEED or standard input, and prints the readings as CSV.
pub data Options {
  feed: cli.FileOrDash?,
  stations: cli.File,  // a CSV file with the columns station and allowed_change_cm_per_day
  doubts: cli.File?,   // add the doubtful groups to this file, and not to standard error
  levels: cli.File?,   // start from the last levels in this CSV file, and keep it up to date
}

pub Options is cli.Cli { feed as "FEED" }

fn Options.is_input(self, path: Path) -> Bool {
  if io.is_same_file(path, @stations.path()) { return true }
  if @feed?.path() is some(feed) { return io.is_same_file(path, feed) }

  // Standard input has no name, but it may have been redirected from a file.
  Stdin.stat_file() is :ok(feed) and io.stat(path) is some(file) and file.is_same_file(feed)
}

pub fn Options.check_doubts_file(self) {
  doubts = @doubts else return
  is_taken = @is_input(doubts.path()) catch e { fail Failure.bad_input("{e}") }
  if is_taken { fail Failure.bad_input("--doubts is one of the inputs") }
}

pub fn Options.check_levels_file(self, path: Path) {
  if @is_input(path) {
    fail Failure.bad_input("--levels is the feed or the stations file")
  }

  if io.is_same_file(path, "/dev/stdout") or io.is_same_file(path, "/dev/stderr") {
    fail Failure.bad_input("--levels is where the output goes")
  }

  if @doubts is some(doubts) and lead_to_one_file(path, doubts.path()) {
    fail Failure.bad_input("--levels is the doubts file")
  }
}

// Unlike `io.is_same_file`, this also works for a file that doesn't exist yet.
fn lead_to_one_file(first: Path, second: Path) -> Bool {
  if io.is_same_file(first, second) { return true }
  {
    (one, other) = (file_details.resolve_link(first), file_details.resolve_link(second))
    io.is_within(one, other) and io.is_within(other, one)
  } catch io.Error { reason: :missing | :not_folder, .. } {
    false  // A folder that's absent is reported when its file is written.
  }
}
