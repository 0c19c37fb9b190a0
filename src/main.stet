// gauges --stations FILE [--doubts FILE] [FEED]
//
// Decodes a feed of river gauge telegrams as it arrives. README.md describes the format.

// No feed can make an index, a sum or a conversion fail, here or in any module that this imports.
must only panic explicitly

import cli
import io
import sockets { Signals }
import system { Stdin }
import tasks
import ./decoder { Decoder }
import ./findings { Findings }
import ./report
import ./stations
import ./words { Splitter }

// If nobody takes the last of the output this long after a signal, the program ends anyway.
const time_to_stop = 5s

// Decodes river gauge telegrams from FEED or standard input, and prints the readings as CSV.
data Options {
  feed: cli.FileOrDash?,
  stations: cli.File,  // a CSV file with the columns station and allowed_change_cm_per_day
  doubts: cli.File?,   // add the doubtful groups to this file, and not to standard error
}

Options is cli.Cli { feed as "FEED" }

// Each holds the message for the user.
type Failure = bad_input(Text) | lost_output(Text)

fn read_stations(file: cli.File) -> stations.Gauges {
  text = io.read_text(file.path()) catch e { fail Failure.bad_input("{e}") }
  stations.parse(text) catch e { fail Failure.bad_input("{file.text()}: {e}") }
}

fn is_input(path: Path, options: Options) -> Bool {
  if io.is_same_file(path, options.stations.path()) { return true }
  if options.feed?.path() is some(feed) { return io.is_same_file(path, feed) }

  // Standard input has no name, but it may have been redirected from a file.
  Stdin.stat_file() is :ok(feed) and io.stat(path) is some(file) and file.is_same_file(feed)
}

fn check_doubts_file(options: Options) {
  doubts = options.doubts else return
  is_taken = is_input(doubts.path(), options) catch e { fail Failure.bad_input("{e}") }
  if is_taken { fail Failure.bad_input("--doubts is one of the inputs") }
}

type Output { doubts_file: Path?, has_doubts: Bool = false, buffer: List<u8> = [] }

// Writes the headers. A file of doubts that already has rows keeps them, and its header.
fn Output.start(self) {
  if @doubts_file is some(path) {
    io.append_lines(path, [], header: report.doubts_header) catch e {
      fail Failure.lost_output("{e}")
    }
  }

  io.write_stdout(report.readings_header) catch e { fail Failure.lost_output("{e}") }
}

// Writes what has been found, and empties it. A signal doesn't interrupt this.
fn Output.write(edit self, edit found: Findings) {
  tasks.uncanceled(forever, () => @write_findings(edit found))
}

fn Output.write_findings(edit self, edit found: Findings) {
  if not found.readings.is_empty() {
    @buffer.clear()
    report.add_readings(edit @buffer, found.readings)
    io.write_stdout(@buffer) catch e { fail Failure.lost_output("{e}") }
    found.readings.clear()
  }

  if not found.doubts.is_empty() {
    @buffer.clear()
    if @doubts_file is none and not @has_doubts { @buffer.extend(report.doubts_header) }
    report.add_doubts(edit @buffer, found.doubts)
    @write_doubts()
    @has_doubts = true
    found.doubts.clear()
  }
}

fn Output.write_doubts(self) {
  if @doubts_file is some(path) {
    io.append_lines(path, @buffer, header: report.doubts_header) catch e {
      fail Failure.lost_output("{e}")
    }
  } else if Stderr.write(@buffer) is :failed(_) {
    fail Failure.lost_output("standard error can't be written")
  }
}

// Reads until the feed ends or fails, or this is canceled, and writes all that has arrived by then.
fn read_feed(edit feed: io.Reader, edit feed_decoder: Decoder, edit output: Output) {
  var splitter = Splitter.new(), found = Findings {}, read_error: Text? = none

  // Everything is written before each wait for more, since the feed may be quiet for hours.
  while tasks.yield_now() {
    size = feed.fill(1) catch e {
      if e.reason != :canceled { read_error = "{e}" }
      break
    }

    if size == 0 { break }
    splitter.split(feed.buffered(), word => feed_decoder.read(word, edit found))
    feed.skip(size)
    output.write(edit found)
  }

  splitter.finish(word => feed_decoder.read(word, edit found))
  feed_decoder.finish(edit found)
  output.write(edit found)
  if read_error is some(message) { fail Failure.bad_input(message) }
}

// Returns whether there were any doubts.
fn run(options: Options) -> Bool {
  var feed_decoder = Decoder.new(read_stations(options.stations))
  check_doubts_file(options)
  var feed = io.reader_or_stdin(options.feed?.path()) catch e { fail Failure.bad_input("{e}") }
  var output = Output { doubts_file: options.doubts?.path() }
  output.start()

  (_, received) = sockets.until_signal([:int, :term, :hup], time_to_stop, () => {
    read_feed(edit feed, edit feed_decoder, edit output)
  })

  if received is some(signal) { Signals.exit_with_signal(signal) }
  output.has_doubts
}

fn main() -> u8 {
  options = cli.read<Options>("gauges") catch e { return cli.report(e) }
  has_doubts = run(options) catch failure {
    return match failure {
      :bad_input(message) => io.report(2, "gauges: {system.unquoted_line(message)}")
      :lost_output(message) =>
        io.report(3, "gauges: output was lost: {system.unquoted_line(message)}")
    }
  }

  if has_doubts { 1 } else { 0 }
}
