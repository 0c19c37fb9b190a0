// Writes readings and doubts as CSV. No cell can hold a comma or a quote, so none is quoted.
import time
import ./findings { Doubt, Reading, Value }
import ./units { Thousandths }
import ./words

pub const readings_header = "station,time,measurement,value,unit,status,checked\n"
pub const doubts_header = "line,group,station,reason\n"

pub fn add_readings(edit out: List<u8>, readings: [Reading]) {
  // Neighbors mostly share their time, which is slow to format.
  var shown: Moment? = none, time_text = ""
  for reading in readings {
    if shown != reading.time {
      shown = reading.time
      time_text = ",{time.Timestamp.of(reading.time)},"
    }

    out.extend_number(reading.station, 10)
    out.extend(time_text)
    out.extend(reading.measurement.name)
    out.push(',')
    add_value(edit out, reading.value)
    out.push(',')
    out.extend(reading.measurement.symbol)
    out.extend(status_cell(reading.value))
    out.extend(if reading.is_checked { "yes\n" } else { "no\n" })
  }
}

table status_cell(value: Value) -> Str {
  :observed(_) => ",observed,"
  :restored(_) => ",restored,"
  :implied     => ",implied,"
  :missing     => ",missing,"
}

fn add_value(edit out: List<u8>, value: Value) {
  // The cell is empty just when the reading is missing.
  claim (out.size == old out.size) == (value == :missing)

  match value {
    :observed(number) | :restored(number) => add_thousandths(edit out, number)
    :implied => add_thousandths(edit out, 0)
    :missing => {}
  }
}

pub fn add_thousandths(edit out: List<u8>, number: Thousandths) {
  if number < 0 { out.push('-') }
  size = number.abs()
  out.extend_number(size / 1000, 10)
  out.extend(['.', digit(size / 100), digit(size / 10), digit(size)])
}

fn digit(number: Size) -> u8 { '0' + u8(number % 10) }

pub fn add_doubts(edit out: List<u8>, doubts: [Doubt]) {
  for doubt in doubts {
    out.extend_number(doubt.word.line, 10)
    out.push(',')
    for byte in doubt.word.bytes() {
      out.push(if is_safe(byte) { byte } else { '?' })
    }

    if doubt.word.size > words.max_kept_bytes { out.extend("...") }
    out.push(',')
    if doubt.station is some(station) { out.extend_number(station, 10) }
    out.push(',')
    out.extend(doubt.reason.name)
    out.push('\n')
  }
}

// Anything else could break a row, act on a terminal or start a spreadsheet's formula. An end sign
// is always alone, so it starts none.
fn is_safe(byte: u8) -> Bool { byte is '0'..='9' | 'A'..='Z' | 'a'..='z' | '/' | '=' }
