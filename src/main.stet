// gauges --stations FILE [--doubts FILE] [--levels FILE] [FEED]
//
// Decodes a feed of river gauge telegrams as it arrives. README.md describes the format.

// No feed can make an index, a sum or a conversion fail, here or in any module that this imports.
must only panic explicitly

import cli
import exec { Exec }
import io
import net { Net }
import sockets { Signals }
import tasks
import ./decoder { Decoder }
import ./failure { Failure }
import ./findings { Findings }
import ./levels
import ./levels_file { LevelsFile }
import ./options { Options }
import ./report
import ./stations { Gauges }
import ./words { Splitter }

// If nobody takes the last of the output this long after a signal, the program ends anyway.
const time_to_stop = 5s

fn read_stations(file: cli.File) -> Gauges {
  text = io.read_text(file.path()) catch e { fail Failure.bad_input("{e}") }
  stations.parse(text) catch e { fail Failure.bad_input("{file.text()}: {e}") }
}

fn open_levels_file(options: Options) -> LevelsFile? {
  path = try options.levels?.path()
  options.check_levels_file(path) catch io.Error(e) { fail Failure.bad_input("{e}") }
  levels_file.open(path) catch fault {
    fail match fault {
      :refused(message) => Failure.bad_input(message)
      :unwritable(message) => Failure.unsaved_levels(message)
    }
  }
}

fn check_saved(kept: LevelsFile?) {
  if kept is some(file) and file.write_error is some(message) {
    fail Failure.unsaved_levels(message)
  }
}

type Output {
  doubts_file: Path?,
  stderr: net.ConnId?,
  has_doubts: Bool = false,
  buffer: List<u8> = [],
}

// Writes the headers. A file of doubts that already has rows keeps them, and its header.
fn Output.start(self) {
  if @doubts_file is some(path) {
    io.append_lines(path, [], header: report.doubts_header) catch e {
      fail Failure.lost_output("{e}")
    }
  }

  io.write_stdout(report.readings_header) catch e { fail Failure.lost_output("{e}") }
}

// Writes what has been found. A signal doesn't interrupt this.
fn Output.write(edit self, found: Findings) {
  tasks.uncanceled(forever, () => @write_findings(found))
}

fn Output.write_findings(edit self, found: Findings) {
  if not found.readings.is_empty() {
    @buffer.clear()
    report.add_readings(edit @buffer, found.readings)
    io.write_stdout(@buffer) catch e { fail Failure.lost_output("{e}") }
  }

  if not found.doubts.is_empty() {
    @buffer.clear()
    if @doubts_file is none and not @has_doubts { @buffer.extend(report.doubts_header) }
    report.add_doubts(edit @buffer, found.doubts)
    @write_doubts()
    @has_doubts = true
  }
}

fn Output.write_doubts(self) {
  if @doubts_file is some(path) {
    io.append_lines(path, @buffer, header: report.doubts_header) catch e {
      fail Failure.lost_output("{e}")
    }
  } else if not @write_stderr() {
    fail Failure.lost_output("standard error can't be written")
  }
}

fn Output.write_stderr(self) -> Bool {
  stream = @stderr else return Stderr.write(@buffer) is :done
  Net.write(stream, @buffer) is :sent
}

// `Stderr.write` blocks every task, so a slow reader would hold up the saving of the levels too.
// Writes to this don't. It's none if there's no reader to wait for, or it can't be opened.
fn open_stderr() -> net.ConnId? {
  stream = io.stat("/dev/stderr") catch e { fail Failure.lost_output("{e}") }
  if stream?.kind is not some(:pipe | :socket) and not Terminal.is_terminal(:error) { return none }
  if Exec.standard_stream(:error) is :ok(conn) { conn } else { none }
}

// Reads until the feed ends or fails, or this is canceled, and writes all that has arrived by then.
// After each write, `on_written` gets what was written, and the records as that has left them.
fn read_feed(
  edit feed: io.Reader,
  edit feed_decoder: Decoder,
  edit output: Output,
  on_written: fn(Findings, Gauges),
) {
  var splitter = Splitter.new(), found = Findings {}, read_error: Text? = none

  // Everything is written before each wait for more, since the feed may be quiet for hours.
  while tasks.yield_now() {
    size = feed.fill(1) catch e {
      if e.reason != :canceled { read_error = "{e}" }
      break
    }

    if size == 0 { break }
    splitter.split(feed.buffered(), word => feed_decoder.read(word, edit found))
    feed.skip(size)
    output.write(found)
    on_written(found, feed_decoder.gauges)
    found.readings.clear()
    found.doubts.clear()
  }

  splitter.finish(word => feed_decoder.read(word, edit found))
  feed_decoder.finish(edit found)
  output.write(found)
  on_written(found, feed_decoder.gauges)
  if read_error is some(message) { fail Failure.bad_input(message) }
}

// Returns whether there were any doubts.
fn run(options: Options) -> Bool {
  var gauges = read_stations(options.stations)
  options.check_doubts_file()
  var feed = io.reader_or_stdin(options.feed?.path()) catch e { fail Failure.bad_input("{e}") }
  var kept = open_levels_file(options)
  if kept is some(file) { levels.resume(edit gauges, file.at_start) }
  var feed_decoder = Decoder.new(gauges)
  var output = Output {
    doubts_file: options.doubts?.path(),
    stderr: if kept is none { none } else { open_stderr() },
  }

  output.start()

  (_, received) = sockets.until_signal([:int, :term, :hup], time_to_stop, () => {
    edit file = kept else return read_feed(edit feed, edit feed_decoder, edit output, (_, _) => {})
    file.keep_up_to_date(on_written => {
      read_feed(edit feed, edit feed_decoder, edit output, on_written)
    })
  }) catch failure {
    // Levels that weren't saved matter more than a feed that has failed.
    if failure is :bad_input(_) { check_saved(kept) }
    fail failure
  }

  check_saved(kept)
  if received is some(signal) { Signals.exit_with_signal(signal) }
  output.has_doubts
}

fn main() -> u8 {
  options = cli.read<Options>("gauges") catch e { return cli.report(e) }
  has_doubts = run(options) catch failure { return failure.report() }
  if has_doubts { 1 } else { 0 }
}
