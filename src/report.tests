import csv
import ./findings { Reason }
import ./stations { Station }
import ./words { Word }

fn reading_row(value: Value, is_checked: Bool = true) -> Text {
  reading = Reading {
    station: 51_201,
    time: Moment.epoch(),
    measurement: :level,
    value,
    is_checked,
  }

  var out = List<u8>()
  add_readings(edit out, [reading])
  out.utf8_lossy()
}

fn doubt_rows(feed: [u8]) -> Text {
  var splitter = words.Splitter.new(), doubts = List<Doubt>(), out = List<u8>()
  splitter.split(concat([feed, "\n"]), word => doubts.push(Doubt {
    word,
    reason: :garbled,
    station: none,
  }))

  add_doubts(edit out, doubts)
  out.utf8_lossy()
}

test "a reading's row" {
  expect reading_row(:observed(8450)) == "51201,1970-01-01T00:00:00Z,level,8.450,m,observed,yes\n"
  expect reading_row(:restored(-20), is_checked: false)
    == "51201,1970-01-01T00:00:00Z,level,-0.020,m,restored,no\n"
}

test "a missing reading has an empty cell, and a zero doesn't" {
  expect reading_row(:missing).ends_with(",level,,m,missing,yes\n")
  expect reading_row(:observed(0)).ends_with(",level,0.000,m,observed,yes\n")
}

test "a value reads back exactly" (number: Thousandths) {
  cell = reading_row(:observed(number)).split(',').get(3) else panic("it has seven cells")
  expect cell.replace(".", "").to_int() == number and cell[cell.size - 4] == '.'
}

// Few hours, so that neighbors often share one.
type Hour = Int where 0 <= it <= 2

test "each reading has one row, with its own station, time, measurement and value" (
  cases: List<(Reading, Hour)>,
) {
  readings = cases.map(((reading, hour)) => Reading { ..reading, time: Moment.epoch() + 1h * hour })
  var out = List<u8>()
  add_readings(edit out, readings)
  rows = out.utf8_lossy().lines()
  expect rows.size == readings.size
  for at, (reading, hour) in cases {
    (number, status): (Text, Str) = match reading.value {
      :observed(n) => ((F64(n) / 1000.0).to_fixed(3), "observed")
      :restored(n) => ((F64(n) / 1000.0).to_fixed(3), "restored")
      :implied => ("0.000", "implied")
      :missing => ("", "missing")
    }

    Reading { station, measurement, is_checked, .. } = reading
    expect rows[at]
      == "{station},1970-01-01T0{hour}:00:00Z,{measurement},{number},"
        + "{measurement.symbol},{status},{if is_checked { "yes" } else { "no" }}"
  }
}

test "each doubt has one row, with its own line, station and reason" (
  cases: List<(u32, Reason, Station?)>,
) {
  var out = List<u8>()
  add_doubts(edit out, cases.map(((line, reason, station)) => Doubt {
    word: Word { line },
    reason,
    station,
  }))

  expect out.utf8_lossy()
    == cases
      .map(
        ((line, reason, station)) => "{line},,{station.map(each => "{each}") else ""},{reason}\n"
      )
      .join("")
}

test "a doubt's row" {
  var out = List<u8>()
  add_doubts(edit out, [Doubt { word: Word { line: 12 }, reason: :dropped, station: 51_201 }])
  expect out.utf8_lossy() == "12,,51201,dropped\n"
  expect doubt_rows("\n1,\"/x") == "2,1??/x,,garbled\n"
  expect doubt_rows("7".repeat(17)) == "1,7777777777777777...,,garbled\n"
}

test "no garbled word can break a row" (feed: List<u8>) {
  rows = doubt_rows(feed)
  expect rows.bytes.all(byte => byte is '\n' | '!'..='~')
  expect csv.rows(rows, ',').all(row => row.size == 4)
}
