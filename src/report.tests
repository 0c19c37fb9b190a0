import csv
import ./words { Word }

fn reading_row(value: Value, is_checked: Bool = true) -> Text {
  reading = Reading {
    station: 51_201,
    time: Moment.epoch(),
    measurement: :level,
    value,
    is_checked,
  }

  var out = List<u8>()
  add_readings(edit out, [reading])
  out.utf8_lossy()
}

fn doubt_rows(feed: [u8]) -> Text {
  var splitter = words.Splitter.new(), doubts = List<Doubt>(), out = List<u8>()
  splitter.split(concat([feed, "\n"]), word => doubts.push(Doubt {
    word,
    reason: :garbled,
    station: none,
  }))

  add_doubts(edit out, doubts)
  out.utf8_lossy()
}

test "a reading's row" {
  expect reading_row(:observed(8450)) == "51201,1970-01-01T00:00:00Z,level,8.450,m,observed,yes\n"
  expect reading_row(:restored(-20), is_checked: false)
    == "51201,1970-01-01T00:00:00Z,level,-0.020,m,restored,no\n"
}

test "a missing reading has an empty cell, and a zero doesn't" {
  expect reading_row(:missing).ends_with(",level,,m,missing,yes\n")
  expect reading_row(:observed(0)).ends_with(",level,0.000,m,observed,yes\n")
}

test "a value reads back exactly" (number: Thousandths) {
  cell = reading_row(:observed(number)).split(',').get(3) else panic("it has seven cells")
  expect cell.replace(".", "").to_int() == number and cell[cell.size - 4] == '.'
}

test "a doubt's row" {
  var out = List<u8>()
  add_doubts(edit out, [Doubt { word: Word { line: 12 }, reason: :dropped, station: 51_201 }])
  expect out.utf8_lossy() == "12,,51201,dropped\n"
  expect doubt_rows("\n1,\"/x") == "2,1??/x,,garbled\n"
  expect doubt_rows("7".repeat(17)) == "1,7777777777777777...,,garbled\n"
}

test "no garbled word can break a row" (feed: List<u8>) {
  rows = doubt_rows(feed)
  expect rows.bytes.all(byte => byte is '\n' | '!'..='~')
  expect csv.rows(rows, ',').all(row => row.size == 4)
}
