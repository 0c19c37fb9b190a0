// Damages feeds whose true readings are known, and expects that nothing false is ever reported,
// and that no value is lost in silence.
import ./decoder { Decoder }
import ./dialects { Dialect, Kind }
import ./findings { Doubt, Findings, Reading }
import ./placing
import ./samples { all_bodies, decode, gauges_with_rain_left_out, gauges, telegram }
import ./stations
import ./units { Measurement }
import ./words { Splitter, Word }

data Fact { station: Int, time: Moment, measurement: Measurement, value: Int? }

fn fact(reading: Reading) -> Fact {
  value: Int? = match reading.value {
    :observed(number) | :restored(number) => number
    :implied => 0
    :missing => none
  }

  Fact { station: reading.station, time: reading.time, measurement: reading.measurement, value }
}

// The last two apply with `rain_left_out_if_dry`. `dry_day` has the zero that's implied if the
// body has no rain group, and `unsure_rain` is the rain that's listed as it ends a Cambodian body.
data Sent { text: Text, facts: List<Fact>, dry_day: List<Fact>, unsure_rain: Fact? }

// No two kinds of group, stations or days have the same value, so one that has moved will show.
fn send(station: Int, body: [(Int, Kind)], day: Int) -> Sent {
  dialect = stations.dialect_of(station)
  time =
    Moment.from_seconds(1_798_761_600 + (day - 1) * 86_400 + 7 * 3600 - dialect.utc_offset * 60)
  var groups = List<Text>(), facts = List<Fact>()
  for (digit, kind) in body {
    (measurement, unit) = units.meaning(dialect, kind) else {
      groups.push("{digit}".repeat(5))
      continue
    }

    field =
      (if measurement == :level { 1985 } else { 317 * Int(kind) }) + station % 10 * 10 + day * 2
    omitted = if kind != :short_level {
      10_000
    } else if dialect is :thailand | :vietnam {
      100
    } else {
      1000
    }

    is_missing = kind == :water_temperature and day % 2 == 0
    groups.push(if is_missing { "{digit}////" } else { "{digit}{(field % omitted).zero_pad(4)}" })
    value: Int? = if is_missing { none } else { unit.convert(field) }
    facts.push(Fact { station, time, measurement, value })
  }

  has_rain = body.any(group => group.1 == :rain)
  dry_day: List<Fact> = if has_rain {
    []
  } else {
    [Fact { station, time, measurement: :rain, value: 0 }]
  }

  is_unsure = dialect == :cambodia and body.last()?.1 == :rain
  unsure_rain: Fact? = if is_unsure { facts.last() } else { none }
  Sent { text: telegram(station, groups.join(" "), day: day), facts, dry_day, unsure_rain }
}

// One telegram that gives a station's level, the one to be damaged, and one from a neighbor.
data Scene { first: Sent, middle: Sent, last: Sent }

fn station_in(dialect: Dialect) -> Int {
  gauges.keys().first_where(number => stations.dialect_of(number) == dialect)
    else panic("each dialect has a station")
}

fn scenes(dialect: Dialect) -> List<Scene> {
  station = station_in(dialect)
  first = send(station, fullest_body(dialect), 1)
  last = send(51_202, fullest_body(:laos), 2)
  all_bodies(dialect).map(body => Scene { first, middle: send(station, body, 2), last })
}

fn fullest_body(dialect: Dialect) -> List<(Int, Kind)> {
  bodies = all_bodies(dialect).filter(body => body.any(group => group.1 == :level))
  bodies.max_by(body => body.size) else panic("each dialect has a level")
}

fn Scene.feed(self) -> Text { @first.text + @middle.text + @last.text }
fn Scene.facts(self) -> List<Fact> { @first.facts + @middle.facts + @last.facts }

// The signs that README.md gives for each call sign.
fn signs_after(word: [u8]) -> Str? {
  match word.utf8() else "" {
    "MMR" => "66666"
    "LAO" => "88888 99999 9////"
    "THA" => "55555"
    "KHM" => "66666 77777"
    "VNM" => "77777 88888"
    else => none
  }
}

// Gives each word a line of its own, so that a doubt shows which one it's about.
fn decode_with_a_line_each(feed: [u8]) -> Findings {
  var splitter = Splitter.new(), arrived = List<Word>()
  splitter.split(concat([feed, "\n"]), word => arrived.push(word))
  var feed_decoder = Decoder.new(gauges), found = Findings {}
  for at, word in arrived { feed_decoder.read(Word { ..word, line: at + 1 }, edit found) }
  feed_decoder.finish(edit found)
  found
}

// Each word of any feed is listed once as doubtful, or has one reading, or holds no value: it's a
// sign, or it's in the heading or the closing of a telegram that wasn't refused.
fn accounts_for_each_word(feed: [u8]) -> Bool {
  sent = samples.words_of(feed)
  found = decode_with_a_line_each(feed)
  var is_listed = List.filled(sent.size, false)
  for doubt in found.doubts {
    if doubt.reason == :dropped { continue }
    at = doubt.word.line - 1
    if is_listed[at] or doubt.word.bytes() != sent[at].first_items(16) { return false }
    is_listed[at] = true
  }

  var is_lost = List.filled_by(sent.size, at => not is_listed[at] and sent[at] != "=".bytes)
  var values = 0
  for start, call_sign in sent {
    signs = signs_after(call_sign) else continue
    if is_listed[start] { continue }
    var groups = List<Int>()
    for at in start + 1..sent.size {
      if sent[at] == "=".bytes or signs_after(sent[at]) is not none { break }
      if 4 <= sent[at].size <= 6 { groups.push(at) }
    }

    if groups.size < 6 { return false }
    body = groups[3..groups.size - 3]
    values += body.count(at => not is_listed[at] and not signs.bytes.words().has(sent[at]))
    for at in [start] + groups { is_lost[at] = false }
  }

  values == found.readings.size and not is_lost.has(true)
}

// Cambodia's rain group is its number of millimeters.
fn is_doubt_about(doubt: Doubt, rain: Fact) -> Bool {
  doubt.reason == :meaning_unsure
    and doubt.station == rain.station
    and doubt.word.group.map(group => group * 1000) == rain.value
}

// `rain_left_out_if_dry` changes no reading, doubt or last level, except that unsure rain is
// listed and not read. It adds a zero to the middle telegram at most, and never if that was sent
// with a rain group, even one that was missing.
fn Scene.implies_nothing_false(self, feed: [u8]) -> Bool {
  var plain = Decoder.new(gauges), left_out = Decoder.new(gauges_with_rain_left_out)
  var expected = samples.decode_with(edit plain, feed)
  var found = samples.decode_with(edit left_out, feed)
  if expected.readings.find_where(reading => fact(reading) == @middle.unsure_rain) is some(at) {
    rain = fact(expected.readings.remove(at))
    listed = found.doubts.find_where(doubt => is_doubt_about(doubt, rain)) else return false
    _ = found.doubts.remove(listed)
  }

  implied = found.readings.filter(reading => reading.value == :implied)
  found.readings.retain(reading => reading.value != :implied)
  found == expected
    and left_out.gauges.all((station, record) => plain.gauges.get(station)?.last == record.last)
    and (implied.is_empty() or implied.map(reading => fact(reading)) == @middle.dry_day)
}

// Nothing is false. If anything's lost there's a doubt, unless a telegram has left no trace at all.
fn Scene.survives(self, feed: [u8]) -> Bool {
  found = decode(feed)
  truth = @facts()
  has_vanished = feed.words().list() == (@first.text + @last.text).bytes.words().list()
  found.readings.all(reading => truth.has(fact(reading)))
    and (found.readings.size == truth.size or not found.doubts.is_empty() or has_vanished)
    and Set.of(found.readings.map(reading => fact(reading))).size == found.readings.size
    and accounts_for_each_word(feed)
    and @implies_nothing_false(feed)
}

// The same, and the telegrams on each side are read in full.
fn Scene.survives_with(self, middle: Str) -> Bool {
  feed = @first.text + middle + "\n" + @last.text
  facts = decode(feed).readings.map(reading => fact(reading))
  @survives(feed) and (@first.facts + @last.facts).all(each => facts.has(each))
}

test "every body of every dialect is read exactly" {
  for scene in scenes(each(Dialect.all)) {
    found = decode(scene.feed())
    expect found.readings.map(reading => fact(reading)) == scene.facts()
    expect found.doubts.is_empty()
  }
}

test "with rain_left_out_if_dry, every body with no rain group implies a dry day" {
  for scene in scenes(each(Dialect.all)) {
    var feed_decoder = Decoder.new(gauges_with_rain_left_out)
    found = samples.decode_with(edit feed_decoder, scene.feed())
    sure = scene.middle.facts.filter(sent => sent != scene.middle.unsure_rain)
    expect found.readings.map(reading => fact(reading))
      == scene.first.facts + sure + scene.middle.dry_day + scene.last.facts
    if scene.middle.unsure_rain is some(rain) {
      expect found.doubts is [doubt] and is_doubt_about(doubt, rain)
    } else {
      expect found.doubts.is_empty()
    }
  }
}

test "with rain_left_out_if_dry, whatever else is sent on a dry day is read truly or listed" {
  dialect = each(Dialect.all)
  station = station_in(dialect)
  first = send(station, fullest_body(dialect), 1)
  for body in all_bodies(dialect) {
    // Leaving the rain out can give a body that the table doesn't have.
    dry = send(station, body.filter(group => group.1 != :rain), 2)
    var feed_decoder = Decoder.new(gauges_with_rain_left_out)
    found = samples.decode_with(edit feed_decoder, first.text + dry.text)
    truth = first.facts + dry.facts + dry.dry_day
    expect found.readings.all(reading => truth.has(fact(reading)))
    expect found.readings.count(reading => reading.value != :implied) + found.doubts.size
      == first.facts.size + dry.facts.size
  }
}

// What a word may turn into, with the space after it.
fn manglings(word: Str) -> List<Text> {
  var found: List<Text> = ["", word, "{word} {word} ", "{word}7 ", "{word[1..]} ", "?{word[1..]} "]
  found += ["{word[..1]} {word[1..]} ", "= ", "LAO ", "THA ", "51202 ", "{word[..1]}//// "]
  for digit in 0..10 {
    found += ["{digit}{word[1..]} ", "{word[..word.size - 1]}{digit} ", "{digit}".repeat(5) + " "]
  }

  found
}

test "whatever one word turns into, nothing false is reported and the next telegram is read" {
  set_time_limit(120s)
  for scene in scenes(each(Dialect.all)) {
    sent = scene.middle.text.words().list()
    for at, word in sent {
      for mangled in manglings(word) {
        middle = sent[..at].join(" ") + " " + mangled + sent[at + 1..].join(" ")
        expect scene.survives_with(middle)
      }
    }
  }
}

table Fate  | word: Str {
  dropped   | ""
  garbled   | "1?3?5"
  shortened | "12"
}

test "however many words are dropped or unreadable, nothing false is reported" (
  dialect: Dialect,
  damage: List<(u8, Fate)>,
) {
  set_time_limit(120s)
  for scene in scenes(dialect) {
    var sent = scene.middle.text.words().list()
    for (place, fate) in damage { sent[Int(place) % sent.size] = fate.word }

    expect scene.survives_with(sent.join(" "))
  }
}

test "after any noise, the next telegram is read" (noise: List<u8>) {
  dialect = each(Dialect.all)
  sent = send(station_in(dialect), fullest_body(dialect), 2)
  feed = concat([noise, each("\n", ""), sent.text])
  expect decode(feed).readings.map(reading => fact(reading)) == sent.facts
  expect accounts_for_each_word(feed)
}

test "wherever a telegram is cut off, the next one is read" {
  first = each(Dialect.all)
  second = each(Dialect.all)
  cut = send(station_in(first), fullest_body(first), 1)
  next = send(station_in(second), fullest_body(second), 2)
  for size in 0..cut.text.size {
    feed = cut.text[..size] + next.text
    facts = decode(feed).readings.map(reading => fact(reading))
    expect facts == next.facts or facts == cut.facts + next.facts
    expect accounts_for_each_word(feed)
  }
}

test "wherever the line goes dead and comes back, nothing false is reported" {
  set_time_limit(120s)
  dialect = each(Dialect.all)
  for index, scene in scenes(dialect) {
    // There are thousands of cuts for each body, so this takes a spread of them.
    if index % 8 != 7 { continue }
    feed = scene.feed()
    truth = scene.facts()
    for from in 0..scene.first.text.size + scene.middle.text.size {
      for to in from + 1..feed.size {
        cut = feed[..from] + feed[to..]
        for reading in decode(cut).readings { expect truth.has(fact(reading)) }
      }
    }
  }
}

test "with rain_left_out_if_dry, no outage within a telegram turns its rain into a zero" {
  set_time_limit(120s)
  for scene in scenes(each(Dialect.all)) {
    sent = scene.middle.text
    for from in 0..sent.size {
      for to in from + 1..=sent.size {
        expect scene.implies_nothing_false(sent[..from] + sent[to..])
      }
    }
  }
}

// What's left if the line goes dead at any group of one body, and comes back at any of the other.
fn joins(first: Sent, second: Sent) -> List<Text> {
  start = first.text.words().list()
  end = second.text.words().list()
  var found = List<Text>()
  for from in 4..=start.size - 4 {
    for to in 4..=end.size - 4 { found.push((start[..from] + end[to..]).join(" ") + "\n") }
  }

  found
}

test "if an outage joins two telegrams of one hour, only a dry one that's intact implies a zero" {
  set_time_limit(120s)
  dialect = each(Dialect.all)
  size = each(0..=placing.max_groups)  // With different sizes, the closing gives the join away.
  bodies = all_bodies(dialect).filter(body => body.size == size)
  sent = bodies.map(body => send(station_in(dialect), body, 2))
  var feed_decoder = Decoder.new(gauges_with_rain_left_out)
  for first in sent {
    for second in sent {
      dry = [first, second].filter(one => not one.dry_day.is_empty())
      for feed in joins(first, second) {
        is_due = dry.any(one => one.text.words().list() == feed.words().list())
        found = samples.decode_with(edit feed_decoder, feed)
        expect found.readings.any(reading => reading.value == :implied) == is_due
      }
    }
  }
}

test "wherever the line goes dead within a full telegram, each word that's left is accounted for" {
  set_time_limit(120s)
  dialect = each(Dialect.all)
  sent = send(station_in(dialect), fullest_body(dialect), 2).text
  for from in 0..sent.size {
    for to in from + 1..=sent.size {
      expect accounts_for_each_word(sent[..from] + sent[to..] + sent)
    }
  }
}
