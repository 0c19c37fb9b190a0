import sim
import ./samples { decode, telegram }

fn values(feed: Str) -> List<(units.Measurement, Value)> {
  decode(feed).readings.map(reading => (reading.measurement, reading.value))
}

fn doubts(feed: Str) -> Text {
  decode(feed).doubts.map(doubt => "{doubt.word.bytes().utf8_lossy()}:{doubt.reason}").join(" ")
}

fn is_refused(feed: Str, reason: Reason) -> Bool {
  found = decode(feed)
  found.readings.is_empty()
    and found.doubts.map(doubt => doubt.reason) == List.filled(feed.words().count() - 1, reason)
}

test "a telegram that arrives as it was sent gives checked readings and no doubts" {
  time = Moment.from_seconds(1_799_280_000)  // This is midnight UTC on 7 January 2027.
  reading = Reading {
    station: 51_201,
    time,
    measurement: :level,
    value: :observed(8450),
    is_checked: true,
  }

  expect decode(telegram(51_201, "10845")) == Findings { readings: [reading] }
}

test "the table changes with each call sign" {
  expect values(telegram(51_201, "10125") + telegram(61_301, "10125") + telegram(71_401, "00125"))
    == [(:level, :observed(1250)), (:rain, :observed(12_500)), (:level, :observed(1250))]
}

test "a missing reading, a zero and a group that's left out are three things" {
  expect values(telegram(51_201, "99999 {each("1////", "19999")}")) == [(:rain, :missing)]
  expect values(telegram(51_201, "99999 10000")) == [(:rain, :observed(0))]
  expect values(telegram(51_201, "99999")) == []
}

test "each station's short level is restored from its own last level" {
  feed = telegram(51_201, "11990")
    + telegram(51_202, "10020")
    + telegram(51_201, "20015", day: 8)
    + telegram(51_202, "20015", day: 8)
  expect values(feed)[2..] == [(:level, :restored(20_150)), (:level, :restored(150))]
}

test "a missing level leaves the last level alone" {
  feed =
    telegram(51_201, "11990") + telegram(51_201, each("1////", "2////")) + telegram(51_201, "20015")
  expect values(feed)[1..] == [(:level, :missing), (:level, :restored(20_150))]
}

test "a level that can't be restored is doubtful, and the rest is read" {
  feed = telegram(51_201, "20845 33120")
  expect values(feed) == [(:discharge, :observed(3_120_000))]
  expect doubts(feed) == "20845:no_last_level"
}

test "the groups after a garbled one are read, but unchecked" {
  garbled = each("33?20", "3320", "331120")
  feed = telegram(51_201, "10845 33120 40254 99999 10125").replace("33120", garbled)
  expect values(feed) == [
    (:level, :observed(8450)),
    (:water_temperature, :observed(25_400)),
    (:rain, :observed(12_500)),
  ]
  expect decode(feed).readings.all(reading => not reading.is_checked)
  expect doubts(feed) == "{garbled}:garbled"
}

test "a second fault can put a value under the wrong measurement, but never as checked" {
  feed = telegram(71_401, "00995 30250 30310").replace("00995 30250", "0099? 20250")
  expect values(feed) == [(:water_temperature, :observed(31_000))]
  expect doubts(feed) == "0099?:garbled 20250:meaning_unsure"
  expect decode(feed).readings.all(reading => not reading.is_checked)
}

test "an outage that joins two telegrams of one hour can misplace a value, but not as checked" {
  weather = telegram(51_201, "99999 10125 40300")
  river = telegram(51_201, "10995 33120 40254")
  feed = weather.cut_text("10125").0 + (river.cut_text("33120 ").1 else "")
  expect values(feed) == [(:air_temperature, :observed(25_400))]
  expect decode(feed).readings.all(reading => not reading.is_checked)
}

test "two outages close together can misplace a value, but not as checked" {
  feed = telegram(51_201, "99999 10125 20042 40300").replace(" 101", " ").replace(" 20", "")
  expect values(feed) == [(:evaporation, :observed(504_200)), (:air_temperature, :observed(30_000))]
  expect decode(feed).readings.all(reading => not reading.is_checked)
}

test "rain isn't taken for a level when its section's sign is lost" {
  feed = telegram(51_201, "99999 10125")
  expect values(feed.replace("99999 ", "")) == []
  expect doubts(feed.replace("99999 ", "")) == "10125:meaning_unsure :dropped"
  expect values(feed.replace("99999", "9?999")) == [(:rain, :observed(12_500))]
}

test "groups that run together are counted as dropped" {
  feed = telegram(51_201, "10845 33120 40254 99999 10125").replace("33120 ", "33120")
  expect values(feed) == []
  expect doubts(feed) == "3312040254:garbled 10845:next_to_gap 10125:next_to_gap :dropped :dropped"
}

test "the halves of two groups aren't read as one" {
  feed = telegram(51_201, "10845 33120 40254 99999").replace("845 33", "")
  expect values(feed) == [(:water_temperature, :observed(25_400))]
  expect doubts(feed) == "10120:next_to_gap :dropped"
}

test "a value late in a long body is listed too, if it may come before a gap" {
  feed = telegram(51_201, "10845 33120 40254 99999 10125 20042").replace("20042 ", "")

  // The group that's gone could also have been 88888, after the level.
  expect values(feed) == [(:water_temperature, :observed(25_400))]
  expect doubts(feed) == "10845:next_to_gap 33120:meaning_unsure 10125:next_to_gap :dropped"
}

test "a little noise between groups costs nothing" {
  feed = telegram(51_201, "10845 33120")
  expect decode(feed.replace(" ", " ## ")).readings == decode(feed).readings
}

test "a group that only begins like a sign is garbled" {
  expect doubts(telegram(51_201, "10845 91234")) == "91234:garbled"
}

test "a garbled sum is listed" {
  expect doubts("LAO 01027 51201 07070 51201 07070 1756?=") == "1756?:garbled"
}

test "a telegram that has lost its end sign is still read" {
  feed = telegram(51_201, "10845") + telegram(51_202, "10020")
  expect decode(feed.replace("=", "")) == decode(feed)
}

test "a refused telegram has each of its words listed" {
  expect is_refused(telegram(51_201, "10845").replace("10845", "10846"), :wrong_sum)
  expect is_refused(telegram(51_201, "10845").replace("LAO", "KHM"), :bad_heading)
  expect is_refused(telegram(51_299, "10845"), :unknown_station)
  expect is_refused(telegram(51_201, "33120 10845 70000"), :not_in_table)
}

test "the start of one station's telegram isn't joined to the end of another's" {
  first = telegram(51_201, "10845 33120")
  second = telegram(51_202, "10020 30450")
  expect is_refused(
    first.cut_text("33120").0 + "30450" + (second.cut_text("30450").1 else ""),
    :bad_closing,
  )
}

test "a telegram is read even if something runs into its call sign" {
  // These are a byte-order mark, a garbled line break and a telegram that was cut off.
  before = each("\u{feff}", "=#", "LAO 01027 51201 07071 109")
  expect values(before + telegram(51_202, "10020")) == [(:level, :observed(200))]
}

test "a telegram that never ends isn't kept" {
  found = decode("LAO" + " 10845".repeat(100) + " " + telegram(51_201, "10845"))
  expect found.doubts.count(doubt => doubt.reason == :too_many_groups) == 17
  expect found.doubts.count(doubt => doubt.reason == :outside_telegram) == 84
  expect found.readings.size == 1
}

// No two rounds have the same words. Each has telegrams that are read, doubted and refused.
fn varied_feed(round: Int) -> Text {
  day = round % 28 + 1
  hour = round / 28 % 24
  full = telegram(51_201, "1{1000 + round} 33120 40254 99999 10125", day, hour)
  short = telegram(51_201, "2{round.zero_pad(4)} 3////", day, hour)
  unknown = telegram(52_000 + round, "10845", day, hour)
  [full, short, full.replace("33120 ", ""), full.replace("33120", "33121"), unknown].join("")
    + "LAO{" {10_000 + round}".repeat(20)} noise{round} {"#".repeat(round)} "
}

test "however much it reads, the decoder takes no more memory" {
  var splitter = words.Splitter.new(), decoder = Decoder.new(samples.gauges), found = Findings {}
  found.readings.reserve(100)
  found.doubts.reserve(100)
  for round in 0..500 {
    feed = varied_feed(round)
    expect sim.bytes_allocated(() => splitter.split(feed, word => decoder.read(word, edit found)))
      == 0
    expect found.readings.size == 7
    found.readings.clear()
    found.doubts.clear()
  }
}
