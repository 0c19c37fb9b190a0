// The list of stations, which gives each one's allowed change, and whether it leaves out a dry
// day's rain.
import csv
import unicode
import ./dialects { Dialect }
import ./gauge { DailyChange, Gauge }
import ./words { Group, first_digit }

// The first digit is the country's. No month or time group begins with one of these, so a heading
// that has lost a group can't pass for a complete one.
pub type Station = Int where 40_000 <= it <= 89_999

pub fn dialect_of(station: Station) -> Dialect {
  claim result.country == first_digit(station)

  Dialect.all[first_digit(station) - 4]
}

type Answer = yes | no

data Entry {
  station: Station,
  allowed_change_cm_per_day: DailyChange,
  rain_left_out_if_dry: Answer?,
}

Entry is csv.Csv

pub data ListedTwice { station: Station }

ListedTwice is Shown {
  fn text(self) -> LogLine { "station {@station} is listed twice" }
}

const rain_left_out_column = "rain_left_out_if_dry"

pub data MistypedColumn { line: Size }

MistypedColumn is Shown {
  fn text(self) -> LogLine {
    "line {@line}: write {rain_left_out_column} in small letters, with no spaces around it"
  }
}

// This column is optional and others are ignored, so a near miss would pass for no in every row.
fn check_header(text: Str) {
  var rows = csv.reader(text, ',')
  if not rows.next() { return }
  if rows.row.any(
    name => name != rain_left_out_column and unicode.name_key(name) == rain_left_out_column
  ) {
    fail MistypedColumn { line: rows.line }
  }
}

pub type Gauges = Map<Station, Gauge>

pub fn parse(text: Str) -> Gauges {
  // Each station begins with no last level, and its levels are restored by its own dialect.
  claim if succeeds {
    every station, record in result {
      record.dialect == dialect_of(station) and record.last == :never_had
    }
  }

  check_header(text)
  var gauges: Gauges = Map()
  options = csv.RecordOptions { allow_missing: [rain_left_out_column] }
  for entry in csv.decode<Entry>(text, ',', options) {
    if gauges.has(entry.station) { fail ListedTwice { station: entry.station } }
    gauges[entry.station] = Gauge.new(
      dialect_of(entry.station),
      entry.allowed_change_cm_per_day,
      rain_left_out_if_dry: entry.rain_left_out_if_dry == :yes,
    )
  }

  gauges
}
