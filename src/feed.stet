// Reads a feed as it arrives, and writes what the decoder finds in it.
import io
import tasks
import ./decoder { Decoder }
import ./failure { Failure }
import ./findings { Findings }
import ./output { Output }
import ./stations { Gauges }
import ./words { Splitter }

// Reads until the feed ends or fails, or this is canceled, and writes all that has arrived by then.
// After each write, `on_written` gets what was written, and the records as that has left them.
pub fn read(
  edit input: io.Reader,
  edit feed_decoder: Decoder,
  edit output: Output,
  on_written: fn(Findings, Gauges),
) {
  var splitter = Splitter.new(), found = Findings {}, read_error: Text? = none

  // Everything is written before each wait for more, since the feed may be quiet for hours.
  while tasks.yield_now() {
    size = input.fill(1) catch e {
      if e.reason != :canceled { read_error = "{e}" }
      break
    }

    if size == 0 { break }
    splitter.split(input.buffered(), word => feed_decoder.read(word, edit found))
    input.skip(size)
    deliver(edit found, feed_decoder.gauges, edit output, on_written)
  }

  splitter.finish(word => feed_decoder.read(word, edit found))
  feed_decoder.finish(edit found)
  deliver(edit found, feed_decoder.gauges, edit output, on_written)
  if read_error is some(message) { fail Failure.bad_input(message) }
}

// Writes the findings, and empties them. `on_written` has to come after the write, and not at all
// if that fails, since only this order keeps the levels file from getting ahead of the output.
fn deliver(
  edit found: Findings,
  gauges: Gauges,
  edit output: Output,
  on_written: fn(Findings, Gauges),
) {
  output.write(found)
  on_written(found, gauges)
  found.readings.clear()
  found.doubts.clear()
}
