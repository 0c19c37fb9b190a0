// The stations' last levels as they're kept from one run to the next, and their form as CSV.
import csv
import time
import ./dialects { Dialect }
import ./findings { Findings }
import ./gauge { LastLevel, Level, Sighting }
import ./report
import ./stations { Gauges, Station }
import ./units { Thousandths }

// It may have stations that aren't listed today.
pub type Levels = Map<Station, LastLevel>

// Gives each listed station its saved level.
pub fn resume(edit gauges: Gauges, saved: Levels) {
  // A station gets its own level and no other, and keeps today's allowed change.
  claim every station: Station {
    gauges.get(station) == (old gauges).get(station)
      .map(record => record.resumed(saved.get(station) else record.last))
  }

  for station, last in saved {
    if edit gauges.get(station) is some(record) { record = record.resumed(last) }
  }
}

// The last levels of the stations whose records these findings may have changed. Going by the
// findings is much quicker than looking at every station after each piece of the feed.
pub fn touched_by(found: Findings, gauges: Gauges) -> List<(Station, LastLevel)> {
  var touched = List<(Station, LastLevel)>()
  for reading in found.readings {
    if reading.measurement == :level and gauges.get(reading.station) is some(record) {
      touched.push((reading.station, record.last))
    }
  }

  for doubt in found.doubts {
    if doubt.reason == :no_level_fits
        and doubt.station is some(station)
        and gauges.get(station) is some(record) {
      touched.push((station, record.last))
    }
  }

  touched
}

// The `checked` cell is the level's mark.
pub const header = "station,time,level_m,checked\n"

// There's a row for each station that has a time, in order of station.
pub fn to_csv(levels: Levels) -> List<u8> {
  var out = copy header.bytes, entries = levels.entry_list()
  entries.sort_by_int(entry => entry.key)
  for entry in entries {
    station = entry.key
    match entry.value {
      :never_had => {}
      :forgotten(moment) => out.extend("{station},{time.Timestamp.of(moment)},,\n")
      :known(last) => {
        out.extend("{station},{time.Timestamp.of(last.time)},")
        report.add_thousandths(edit out, millimeters_of(stations.dialect_of(station), last.level))
        out.extend(if last.is_checked { ",yes\n" } else { ",no\n" })
      }
    }
  }

  out
}

fn millimeters_of(dialect: Dialect, level: Level) -> Thousandths {
  units.usual_unit(dialect, :level).convert(level)
}

pub table Problem    | message: LogLine {
  missing_column     | "the columns have to include station, time, level_m and checked"
  other_column       | "the only columns allowed are station, time, level_m and checked"
  no_country         | "the station is in no country"
  station_twice      | "the station is there twice"
  bad_time           | "the time has to be real, and written as 2027-01-07T00:00:00Z"
  bad_level          | "the level has to be a number with at most three decimals"
  level_out_of_range | "the station's dialect couldn't send that level"
  bad_mark           | "the mark has to be yes or no"
  half_a_level       | "a level needs a mark, and a mark needs a level"
}

pub data BadLine { line: Size, problem: Problem }

BadLine is Shown {
  fn text(self) -> LogLine { "line {@line}: {@problem.message}" }
}

pub fn parse(contents: [u8]) -> Levels fails BadLine | csv.ParseError {
  var levels: Levels = Map()
  if contents.is_empty() { return levels }

  // A byte that isn't UTF-8 spoils only its own cell, which then has a line to report.
  text = contents.utf8_lossy()
  var rows = csv.named_reader(text, ',')
  columns = ["station", "time", "level_m", "checked"]
  if not columns.all(name => rows.names.has(name)) {
    fail BadLine { line: rows.line, problem: :missing_column }
  }

  // The next save would erase any other column.
  if rows.names.size > columns.size { fail BadLine { line: rows.line, problem: :other_column } }

  while rows.next() {
    (station, last) = read_row(rows) catch problem { fail BadLine { line: rows.line, problem } }
    if levels.has(station) { fail BadLine { line: rows.line, problem: :station_twice } }
    levels[station] = last
  }

  levels
}

fn cell(row: csv.Reader, column: Str) -> Str {
  row.get(column) else panic("the header has every column, and each row is as long")
}

fn read_row(row: csv.Reader) -> (Station, LastLevel) fails Problem {
  number = cell(row, "station").parse_digits(10) else fail :no_country
  station = Station.of(number) else fail :no_country
  moment = read_time(cell(row, "time")) else fail :bad_time
  meters = cell(row, "level_m")
  mark = cell(row, "checked")
  if meters.is_empty() != mark.is_empty() { fail :half_a_level }
  if meters.is_empty() { return (station, :forgotten(moment)) }

  millimeters = read_millimeters(meters)
  level = nearest_level(stations.dialect_of(station), millimeters) else fail :level_out_of_range
  if mark is not "yes" | "no" { fail :bad_mark }
  (station, :known(Sighting { level, time: moment, is_checked: mark == "yes" }))
}

// `time.parse` also takes offsets, fractions, small letters and leap seconds.
fn read_time(text: Str) -> Moment? {
  moment = try time.parse(text)
  if text.has('.') or "{time.Timestamp.of(moment)}" != text { none } else { moment }
}

fn read_millimeters(meters: Str) -> Thousandths fails Problem {
  (whole, fraction) = meters.trim_prefix("-").cut('.')
  decimals = fraction else "0"
  if whole.is_empty() or decimals.size is not 1..=3 { fail :bad_level }
  size = "{whole}{decimals.pad_end(3, '0')}".parse_digits(10) else fail :bad_level
  millimeters = Thousandths.of(size) else fail :level_out_of_range
  if meters.starts_with("-") { -millimeters } else { millimeters }
}

// Returns none if the dialect couldn't send it in full.
fn nearest_level(dialect: Dialect, millimeters: Thousandths) -> Level? {
  claim every level: Level { (result == level) == rounds_to(dialect, millimeters, level) }

  unit = units.usual_unit(dialect, :level)
  steps = (2 * millimeters * unit.denominator + unit.numerator).floor_div(2 * unit.numerator)
  Level.of(steps + unit.zero)
}

// Whether a height is within half a step of this level. A tie goes to the higher one.
spec fn rounds_to(dialect: Dialect, millimeters: Int, level: Int) -> Bool {
  step = if dialect == :myanmar { 3048 } else { 10_000 }
  micrometers = (level - if dialect == :vietnam { 500 } else { 0 }) * step
  -step <= 2 * (millimeters * 1000 - micrometers) < step
}

// However often a level is saved and read again, it doesn't drift.
pub proof fn level_reads_back(dialect: Dialect, level: Level) {
  claim nearest_level(dialect, millimeters_of(dialect, level)) == level
}
