// gauges --stations FILE [--doubts FILE] [--levels FILE] [FEED]
//
// Decodes a feed of river gauge telegrams as it arrives. README.md describes the format.

// No feed can make an index, a sum or a conversion fail, here or in any module that this imports.
must only panic explicitly

import cli
import io
import sockets { Signals }
import ./decoder { Decoder }
import ./failure { Failure }
import ./feed
import ./levels
import ./levels_file { LevelsFile }
import ./options { Options }
import ./output { Output }
import ./stations { Gauges }

// If nobody takes the last of the output this long after a signal, the program ends anyway.
const time_to_stop = 5s

fn read_stations(file: cli.File) -> Gauges {
  text = io.read_text(file.path()) catch e { fail Failure.bad_input("{e}") }
  stations.parse(text) catch e { fail Failure.bad_input("{file.text()}: {e}") }
}

fn open_levels_file(options: Options) -> LevelsFile? {
  path = try options.levels?.path()
  options.check_levels_file(path) catch io.Error(e) { fail Failure.bad_input("{e}") }
  LevelsFile.open(path) catch fault {
    fail match fault {
      :refused(message) => Failure.bad_input(message)
      :unwritable(message) => Failure.unsaved_levels(message)
    }
  }
}

fn check_saved(levels_file: LevelsFile?) {
  if levels_file is some(file) and file.write_error is some(message) {
    fail Failure.unsaved_levels(message)
  }
}

// Returns whether there were any doubts.
fn run(options: Options) -> Bool {
  var gauges = read_stations(options.stations)
  options.check_doubts_file()
  var input = io.reader_or_stdin(options.feed?.path()) catch e { fail Failure.bad_input("{e}") }
  var levels_file = open_levels_file(options)
  if levels_file is some(file) { levels.resume(edit gauges, file.at_start) }
  var feed_decoder = Decoder.new(gauges)
  var output = Output.start(options.doubts?.path(), saves_levels: levels_file is not none)

  (_, received) = sockets.until_signal([:int, :term, :hup], time_to_stop, () => {
    if edit levels_file is some(file) {
      file.keep_up_to_date(on_written => {
        feed.read(edit input, edit feed_decoder, edit output, on_written)
      })
    } else {
      feed.read(edit input, edit feed_decoder, edit output, (_, _) => {})
    }
  }) catch failure {
    // Levels that weren't saved matter more than a feed that has failed.
    if failure is :bad_input(_) { check_saved(levels_file) }
    fail failure
  }

  check_saved(levels_file)
  if received is some(signal) { Signals.exit_with_signal(signal) }
  output.has_doubts
}

fn main() -> u8 {
  options = cli.read<Options>("gauges") catch e { return cli.report(e) }
  has_doubts = run(options) catch failure { return failure.report() }
  if has_doubts { 1 } else { 0 }
}
