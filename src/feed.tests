// Runs main on a fake line, which can hang up, run long or show whether it was read at all.
import file_details
import io
import sockets { FakeSignals, Signals }
import system { FakeDisk, FakeEnv, FakeLog, FakeStdout, Stdin, Stdout }
import tasks
import unix { Stderr }
import ./levels
import ./main as tool
import ./report
import ./runs { good, good_levels, good_rows }
import ./samples

// A line that delivers its text so many times, and then closes or hangs up.
shared type Line { text: List<u8> = [], repeats: Int = 1, hangs_up: Bool = false, at: Size = 0 }

Line is Stdin {
  fn read(self, _max_bytes: Int) -> Stdin.read { panic("a Reader only calls read_into") }

  fn read_into(edit self, edit into: [u8]) -> Stdin.read_into {
    if @repeats == 0 {
      return if @hangs_up { :failed(:other) } else { :closed }
    }

    size = min(into.size, @text.size - @at)
    into[..size].copy_from(@text[@at..@at + size])
    @at = (@at + size) % @text.size
    if @at == 0 { @repeats -= 1 }
    :ok(size)
  }

  fn open_file(self) -> Stdin.open_file { :stream }
  fn stat_file(self) -> Stdin.stat_file { :stream }
}

fn disk_with_stations() -> FakeDisk {
  var disk = FakeDisk.new()
  disk.files["stations"] = samples.station_list.bytes
  disk
}

with Fs, Disk, FileInfo, FileControl = disk_with_stations(),
  Env = FakeEnv { arguments: ["--stations", "stations"] },
  Stdin = Line {},
  Stdout, Console = FakeStdout.new(),
  Signals = FakeSignals.new(),
  Log = FakeLog {}

test "what arrived before the feed failed is still written" {
  Env.arguments += ["--doubts", "doubts"]
  Stdin.text = "{good[..good.size - 1]} LAO 01027 51202 07071 108".bytes
  Stdin.hangs_up = true
  expect tool.main() == 2
  expect Stdout.out == (report.readings_header + good_rows).bytes
  expect io.read_text("doubts")
    == report.doubts_header
      + "1,108,,garbled\n"
      + ["LAO", "01027", "51202", "07071"].map(word => "1,{word},,bad_closing\n").join("")
}

test "a feed that fails leaves the levels up to date" {
  Env.arguments += ["--levels", "levels.csv"]
  Stdin.text = good[..good.size - 1].bytes
  Stdin.hangs_up = true
  expect tool.main() == 2
  expect io.read_text("levels.csv") == good_levels
}

test "a levels file that can't be read or replaced is found out before any feed is read" {
  Env.arguments += ["--levels", "kept/levels.csv"]
  Stdin.text = good.bytes
  Fs.files["kept/levels.csv"] = levels.header.bytes
  (path, mode, exit_code): (Path, Int, u8) =
    each(("kept/levels.csv", 0o200, 2), ("kept/levels.csv", 0o444, 3), ("kept", 0o555, 3))
  file_details.chmod(path, mode)
  expect tool.main() == exit_code
  expect Stdin.read_into.calls.is_empty() and Stdout.out.is_empty()
  expect Fs.files.get("kept/levels.csv") == levels.header.bytes
}

shared type FullStderr {}

FullStderr is Stderr {
  fn write(self, _bytes: [u8]) -> Stderr.write { :failed(:full) }
}

test "no level is saved if its telegram's doubt is lost, even as the feed ends"
    with Stderr = FullStderr {} {
  Env.arguments += ["--levels", "levels.csv"]

  // With no end sign, the telegram is only read once the feed has ended.
  Stdin.text = "LAO 01027 51201 07072 10995 3?120 51201 07072 61688{each("", "\n", "=")}".bytes
  expect tool.main() == 3
  expect Stdout.out
    == (report.readings_header + "51201,2027-01-07T00:00:00Z,level,9.950,m,observed,no\n").bytes
  expect io.read_text("levels.csv") == levels.header
}

// These throw away what's written.
shared type NoStdout {}
shared type NoStderr {}

NoStdout is Stdout {
  fn write(self, _data: [u8]) {}
  fn flush(self) -> Stdout.flush { :done }
  fn write_unbuffered(self, _data: [u8], _more_ms: Int) -> Stdout.write_unbuffered { :done }
}

NoStderr is Stderr {
  fn write(self, _bytes: [u8]) -> Stderr.write { :done }
}

// Runs main on some 10 MB of this text, with 1 MB of memory. Returns its exit code.
fn run_in_little_memory(text: Str) -> u8 {
  piece = text.repeat(2000 / text.size + 1)
  with Env = FakeEnv { arguments: ["--stations", "stations"], trusts_arguments: true },
      Stdin = Line { text: piece.bytes, repeats: 5000 },
      Stdout = NoStdout {},
      Stderr = NoStderr {} {
    tasks.isolated(limits: tasks.Limits { memory: 1 << 20 }, () => tool.main())
  }
}

test "a long feed of telegrams takes little memory" {
  set_time_limit(120s)
  expect run_in_little_memory(good + "\n") == 0
}

test "a long feed of damage, of noise or of one endless word takes little memory" {
  set_time_limit(120s)
  expect run_in_little_memory(each(good.replace("33120 ", ""), "LAO 10845 ", "10845 ", "#")) == 1
}
