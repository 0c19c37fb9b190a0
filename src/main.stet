// gauges --stations FILE [--doubts FILE] [--levels FILE] [FEED]
//
// Decodes a feed of river gauge telegrams as it arrives. README.md describes the format.

// No feed can make an index, a sum or a conversion fail, here or in any module that this imports.
must only panic explicitly

import cli
import exec { Exec }
import file_details
import io
import net { Net }
import sockets { Signals }
import system { Stdin }
import tasks
import ./decoder { Decoder }
import ./findings { Findings }
import ./levels
import ./levels_file { LevelsFile }
import ./report
import ./stations { Gauges }
import ./words { Splitter }

// If nobody takes the last of the output this long after a signal, the program ends anyway.
const time_to_stop = 5s

// Decodes river gauge telegrams from FEED or standard input, and prints the readings as CSV.
data Options {
  feed: cli.FileOrDash?,
  stations: cli.File,  // a CSV file with the columns station and allowed_change_cm_per_day
  doubts: cli.File?,   // add the doubtful groups to this file, and not to standard error
  levels: cli.File?,   // start from the last levels in this CSV file, and keep it up to date
}

Options is cli.Cli { feed as "FEED" }

// Each holds the message for the user.
type Failure = bad_input(Text) | lost_output(Text) | unsaved_levels(Text)

fn read_stations(file: cli.File) -> Gauges {
  text = io.read_text(file.path()) catch e { fail Failure.bad_input("{e}") }
  stations.parse(text) catch e { fail Failure.bad_input("{file.text()}: {e}") }
}

fn is_input(path: Path, options: Options) -> Bool {
  if io.is_same_file(path, options.stations.path()) { return true }
  if options.feed?.path() is some(feed) { return io.is_same_file(path, feed) }

  // Standard input has no name, but it may have been redirected from a file.
  Stdin.stat_file() is :ok(feed) and io.stat(path) is some(file) and file.is_same_file(feed)
}

fn check_doubts_file(options: Options) {
  doubts = options.doubts else return
  is_taken = is_input(doubts.path(), options) catch e { fail Failure.bad_input("{e}") }
  if is_taken { fail Failure.bad_input("--doubts is one of the inputs") }
}

fn check_levels_file(path: Path, options: Options) {
  if is_input(path, options) {
    fail Failure.bad_input("--levels is the feed or the stations file")
  }

  if io.is_same_file(path, "/dev/stdout") or io.is_same_file(path, "/dev/stderr") {
    fail Failure.bad_input("--levels is where the output goes")
  }

  if options.doubts is some(doubts) and lead_to_one_file(path, doubts.path()) {
    fail Failure.bad_input("--levels is the doubts file")
  }
}

// Unlike `io.is_same_file`, this also works for a file that doesn't exist yet.
fn lead_to_one_file(first: Path, second: Path) -> Bool {
  if io.is_same_file(first, second) { return true }
  {
    (one, other) = (file_details.resolve_link(first), file_details.resolve_link(second))
    io.is_within(one, other) and io.is_within(other, one)
  } catch io.Error { reason: :missing | :not_folder, .. } {
    false  // A folder that's absent is reported when its file is written.
  }
}

fn open_levels_file(options: Options) -> LevelsFile? {
  path = try options.levels?.path()
  check_levels_file(path, options) catch io.Error(e) { fail Failure.bad_input("{e}") }
  levels_file.open(path) catch fault {
    fail match fault {
      :refused(message) => Failure.bad_input(message)
      :unwritable(message) => Failure.unsaved_levels(message)
    }
  }
}

fn check_saved(kept: LevelsFile?) {
  if kept is some(file) and file.write_error is some(message) {
    fail Failure.unsaved_levels(message)
  }
}

type Output {
  doubts_file: Path?,
  stderr: net.ConnId?,
  has_doubts: Bool = false,
  buffer: List<u8> = [],
}

// Writes the headers. A file of doubts that already has rows keeps them, and its header.
fn Output.start(self) {
  if @doubts_file is some(path) {
    io.append_lines(path, [], header: report.doubts_header) catch e {
      fail Failure.lost_output("{e}")
    }
  }

  io.write_stdout(report.readings_header) catch e { fail Failure.lost_output("{e}") }
}

// Writes what has been found. A signal doesn't interrupt this.
fn Output.write(edit self, found: Findings) {
  tasks.uncanceled(forever, () => @write_findings(found))
}

fn Output.write_findings(edit self, found: Findings) {
  if not found.readings.is_empty() {
    @buffer.clear()
    report.add_readings(edit @buffer, found.readings)
    io.write_stdout(@buffer) catch e { fail Failure.lost_output("{e}") }
  }

  if not found.doubts.is_empty() {
    @buffer.clear()
    if @doubts_file is none and not @has_doubts { @buffer.extend(report.doubts_header) }
    report.add_doubts(edit @buffer, found.doubts)
    @write_doubts()
    @has_doubts = true
  }
}

fn Output.write_doubts(self) {
  if @doubts_file is some(path) {
    io.append_lines(path, @buffer, header: report.doubts_header) catch e {
      fail Failure.lost_output("{e}")
    }
  } else if not @write_stderr() {
    fail Failure.lost_output("standard error can't be written")
  }
}

fn Output.write_stderr(self) -> Bool {
  stream = @stderr else return Stderr.write(@buffer) is :done
  Net.write(stream, @buffer) is :sent
}

// `Stderr.write` blocks every task, so a slow reader would hold up the saving of the levels too.
// Writes to this don't. It's none if there's no reader to wait for, or it can't be opened.
fn open_stderr() -> net.ConnId? {
  stream = io.stat("/dev/stderr") catch e { fail Failure.lost_output("{e}") }
  if stream?.kind is not some(:pipe | :socket) and not Terminal.is_terminal(:error) { return none }
  if Exec.standard_stream(:error) is :ok(conn) { conn } else { none }
}

// Reads until the feed ends or fails, or this is canceled, and writes all that has arrived by then.
// After each write, `on_written` gets what was written, and the records as that has left them.
fn read_feed(
  edit feed: io.Reader,
  edit feed_decoder: Decoder,
  edit output: Output,
  on_written: fn(Findings, Gauges),
) {
  var splitter = Splitter.new(), found = Findings {}, read_error: Text? = none

  // Everything is written before each wait for more, since the feed may be quiet for hours.
  while tasks.yield_now() {
    size = feed.fill(1) catch e {
      if e.reason != :canceled { read_error = "{e}" }
      break
    }

    if size == 0 { break }
    splitter.split(feed.buffered(), word => feed_decoder.read(word, edit found))
    feed.skip(size)
    output.write(found)
    on_written(found, feed_decoder.gauges)
    found.readings.clear()
    found.doubts.clear()
  }

  splitter.finish(word => feed_decoder.read(word, edit found))
  feed_decoder.finish(edit found)
  output.write(found)
  on_written(found, feed_decoder.gauges)
  if read_error is some(message) { fail Failure.bad_input(message) }
}

// Returns whether there were any doubts.
fn run(options: Options) -> Bool {
  var gauges = read_stations(options.stations)
  check_doubts_file(options)
  var feed = io.reader_or_stdin(options.feed?.path()) catch e { fail Failure.bad_input("{e}") }
  var kept = open_levels_file(options)
  if kept is some(file) { levels.resume(edit gauges, file.at_start) }
  var feed_decoder = Decoder.new(gauges)
  var output = Output {
    doubts_file: options.doubts?.path(),
    stderr: if kept is none { none } else { open_stderr() },
  }

  output.start()

  (_, received) = sockets.until_signal([:int, :term, :hup], time_to_stop, () => {
    edit file = kept else return read_feed(edit feed, edit feed_decoder, edit output, (_, _) => {})
    file.keep_up_to_date(on_written => {
      read_feed(edit feed, edit feed_decoder, edit output, on_written)
    })
  }) catch failure {
    // Levels that weren't saved matter more than a feed that has failed.
    if failure is :bad_input(_) { check_saved(kept) }
    fail failure
  }

  check_saved(kept)
  if received is some(signal) { Signals.exit_with_signal(signal) }
  output.has_doubts
}

fn main() -> u8 {
  options = cli.read<Options>("gauges") catch e { return cli.report(e) }
  has_doubts = run(options) catch failure {
    return match failure {
      :bad_input(message) => io.report(2, "gauges: {system.unquoted_line(message)}")
      :lost_output(message) =>
        io.report(3, "gauges: output was lost: {system.unquoted_line(message)}")
      :unsaved_levels(message) =>
        io.report(3, "gauges: the levels can't be saved: {system.unquoted_line(message)}")
    }
  }

  if has_doubts { 1 } else { 0 }
}
