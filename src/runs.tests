// Helpers for the tests that run the real main on a simulated machine.
import server/scenarios { CommandResult, run_command }
import ./findings { Reason }
import ./levels
import ./main as tool
import ./report
import ./samples

// A telegram, its readings, and the levels file after it.
pub const good = "LAO 01027 51201 07072 10845 33120 51201 07072 61538="
pub const good_rows = """
  51201,2027-01-07T00:00:00Z,level,8.450,m,observed,yes
  51201,2027-01-07T00:00:00Z,discharge,3120.000,m3/s,observed,yes

  """
pub const good_levels = levels.header + "51201,2027-01-07T00:00:00Z,8.450,yes\n"

pub const with_levels = "--stations stations --levels levels.csv"

// The machine begins with the files `stations`, and `feed`, which holds `good`.
pub fn with_tool(stations: Str = samples.station_list, scene: fn()) {
  files = [("stations", stations.bytes), ("feed", good.bytes)]
  scenarios.run(tool.main, autostart: false, files: files, scene)
}

// Runs a feed, and expects just these rows, and the exit code that goes with them.
pub fn expect_findings(
  feed: Str,
  readings: Str,
  doubts: Str = "",
  arguments: Str = "--stations stations",
) {
  expect run_command(arguments, input: feed) == CommandResult {
    exit_code: if doubts.is_empty() { 0 } else { 1 },
    stdout: "{report.readings_header}{readings}\n",
    stderr: if doubts.is_empty() { "" } else { "{report.doubts_header}{doubts}\n" },
  }
}

// The rows that list each of these words.
pub fn doubts_for(line: Int, words: Str, reason: Reason, station: Str = "") -> Text {
  words.words().map(word => "{line},{word},{station},{reason}").join("\n")
}

pub fn refusal(message: Str) -> CommandResult {
  CommandResult { exit_code: 2, stderr: "gauges: {message}\n" }
}
