// Gathers a feed's words into telegrams, and turns each into readings and doubts.
//
// A telegram begins at a call sign. It ends at an end sign, or if that's lost, at the next call
// sign. Nothing in it is believed until then, since its closing has to agree with its heading.
import ./dialects { Dialect, Kind }
import ./dry_days
import ./envelope { Envelope, closing_size, heading_size }
import ./findings { Doubt, Findings, Reading, Reason, Value }
import ./gauge { Gauge, Level, Sighting }
import ./placing { Clue, Index, Placing, Sent }
import ./stations { Gauges, Station }
import ./units { Unit }
import ./words { Field, Group, Word, field, first_digit, missing_field }

part rules/decoder, proofs/decoder

const max_words = heading_size + placing.max_groups + closing_size

// `words` has only those that stand for a group.
type Telegram {
  dialect: Dialect,
  call_sign: Word,
  words: [Word; max_words] = [Word { line: 0 }; max_words],
  size: Size = 0,
} where size <= max_words

pub type Decoder { pub readonly gauges: Gauges, telegram: Telegram? = none }

pub fn Decoder.new(take gauges: Gauges) -> Decoder {
  claim identical(result.gauges, old gauges) and result.telegram is none

  Decoder { gauges }
}

pub inline fn Decoder.read(edit self, word: Word, edit found: Findings) {
  claim adds_to(found, old found) and has_taken(self, old self, word, added(found, old found))
  claim never panics
  claim terminates

  if stands_for_group(word) {
    @hold(word, edit found)
  } else if Dialect.with_call_sign(word.bytes()) is some(dialect) {
    @finish(edit found)
    @telegram = Telegram { dialect, call_sign: word }
  } else if @telegram is none {
    found.doubt(word, :outside_telegram)
  } else if word.is_end_sign() {
    @finish(edit found)
  } else {
    // This may be noise, part of a group or several groups. So it holds no place, and whatever it
    // has replaced counts as dropped.
    found.doubt(word, :garbled)
  }
}

// A group that has lost or gained a character still shows where it was. If one is split, only one
// of its parts can be this long.
fn stands_for_group(word: Word) -> Bool { (word.size - words.group_size).abs() <= 1 }

// Ends the telegram that's open, if there is one. Call it when the feed ends.
pub fn Decoder.finish(edit self, edit found: Findings) {
  claim adds_to(found, old found) and has_closed(@gauges, old self, added(found, old found))
  claim @telegram is none
  claim never panics
  claim terminates

  if @telegram is some(telegram) { telegram.decode(edit @gauges, edit found) }
  @telegram = none
}

inline fn Decoder.hold(edit self, word: Word, edit found: Findings) {
  edit telegram = @telegram else return found.doubt(word, :outside_telegram)
  if telegram.size < max_words {
    telegram.words[telegram.size] = word
    telegram.size += 1
    return
  }

  telegram.refuse(:too_many_groups, none, edit found)
  found.doubt(word, :too_many_groups)
  @telegram = none
}

// The words between the heading and the closing.
fn Telegram.body_words(self) -> [Word] {
  require @size >= heading_size + closing_size

  @words[heading_size..@size - closing_size]
}

fn Telegram.refuse(self, reason: Reason, station: Station?, edit found: Findings) {
  claim found.readings == (old found).readings
  claim found.doubts
    == (old found).doubts + @all_words().map(word => Doubt { word, reason, station })

  found.doubt(@call_sign, reason, station)
  for word in @words[..@size] { found.doubt(word, reason, station) }
}

fn Telegram.decode(self, edit gauges: Gauges, edit found: Findings) {
  claim adds_to(found, old found) and @is_settled(old gauges, gauges, added(found, old found))
  claim @has_sound_rain(old gauges, added(found, old found).readings)
  claim @invents_no_rain(old gauges, added(found, old found).readings)

  var groups: [Group?; max_words] = [none; max_words]
  for at in 0..@size { groups[at] = @words[at].group }
  prove groups[..@size] == @groups()
  opened = envelope.open(@dialect, groups[..@size]) catch fault {
    return @refuse(Reason.of_fault(fault), none, edit found)
  }

  station = opened.station
  edit station_gauge =
    gauges.get(station) else return @refuse(:unknown_station, station, edit found)

  body = @body_words()
  var clues: [Clue; placing.max_groups] = [0; placing.max_groups]
  for at, word in body { clues[at] = clue(@dialect, word) }
  prove clues[..body.size] == @clues()
  places = placing.place(@dialect, clues[..body.size], opened.dropped)
    else return @refuse(:not_in_table, station, edit found)

  spec record = station_gauge
  @read_body(opened, places, edit station_gauge, edit found)
  spec of_body = added(found, old found)
  implied = dry_days.implied_zero(station_gauge, opened, places)
  if implied is some(zero) { found.readings.push(zero) }
  @list_other_damage(opened, edit found)
  prove added(found, old found) == Added {
    readings: of_body.readings + @implied_rain(record),
    doubts: of_body.doubts + @other_doubts(),
  }

  proof is_read(self, old gauges, gauges, record, of_body)
  proof rain_is_sound(self, old gauges, record, of_body)
  proof no_rain_is_invented(self, old gauges, record, of_body)
}

fn Telegram.list_other_damage(self, opened: Envelope, edit found: Findings) {
  require @size > 0
  proved require @is_opened_as(opened)
  claim found.readings == (old found).readings
  claim found.doubts == (old found).doubts + @other_doubts()

  sum = @words[@size - 1]
  if sum.group is none { found.doubt(sum, :garbled, opened.station) }
  for _ in 0..opened.dropped {
    found.doubt(Word { line: @call_sign.line }, :dropped, opened.station)
  }
}

fn Telegram.read_body(
  self,
  opened: Envelope,
  places: Placing,
  edit station_gauge: Gauge,
  edit found: Findings,
) {
  require @size >= heading_size + closing_size
  proved require @is_opened_as(opened) and @is_placed_as(places)

  spec record = old station_gauge
  claim adds_to(found, old found)
  claim @accounts_for(@body().size, record, added(found, old found))
  claim @updates(station_gauge, record, added(found, old found))

  for at, word in @body_words() {
    // The claims hold of the words so far, and only a level among them can have changed the record.
    invariant @is_read_up_to(at, record, station_gauge, added(found, old found))

    spec step = Step { at, record, before: station_gauge, found: added(found, old found) }
    reading = @read_word(at, opened, places, edit station_gauge) catch reason {
      found.doubt(word, reason, opened.station)
      proof after_doubt(self, step, station_gauge, reason, added(found, old found))
      continue
    }

    if reading is some(each) { found.readings.push(each) }
    proof after_reading(self, step, station_gauge, reading, added(found, old found))
  }
}

// Returns none if the word is garbled, as it is if it begins like a sign but isn't one.
fn readable_group(dialect: Dialect, word: Word) -> Group? {
  group = try word.group
  digit = first_digit(group)
  if dialect.is_sign_digit(digit) and group != digit * 11_111 { none } else { group }
}

fn clue(dialect: Dialect, word: Word) -> Clue {
  first_digit(readable_group(dialect, word) else return placing.unreadable)
}

// Returns none for a sign.
fn Telegram.read_word(
  self,
  at: Index,
  opened: Envelope,
  places: Placing,
  edit station_gauge: Gauge,
) -> Reading? fails Reason {
  proved require at < @body().size and @is_opened_as(opened) and @is_placed_as(places)

  claim if succeeds { @may_give(at, result, old station_gauge, station_gauge) }
  claim if fails reason { @may_refuse(at, reason, old station_gauge, station_gauge) }

  body = @body_words()
  group = readable_group(@dialect, body[at]) else fail :garbled
  kind = places.kind(at) else fail :meaning_unsure
  proof kind_is_true(self, places, at, kind)
  (measurement, unit) = try units.meaning(@dialect, kind)

  // If the line went dead in this group and came back in a later one, it has that one's last
  // digits.
  if places.may_precede_gap[at] { fail :next_to_gap }

  ends_body = at == body.size - 1
  if dry_days.is_unsure_rain(station_gauge, @dialect, kind, ends_body) { fail :meaning_unsure }

  (value, is_checked) = read_value(
    kind,
    unit,
    field(group),
    opened,
    edit station_gauge,
  ) catch refusal {
    fail Reason.of_refusal(refusal)
  }

  Reading { station: opened.station, time: opened.time, measurement, value, is_checked }
}

// Returns the value, and whether it's checked.
fn read_value(
  kind: Kind,
  unit: Unit,
  digits: Field,
  opened: Envelope,
  edit station_gauge: Gauge,
) -> (Value, Bool) {
  // A reading that wasn't taken never becomes a number, or the station's last level.
  claim (succeeds and result.0 == :missing) == (digits == 9999)
  claim if digits == 9999 { station_gauge == old station_gauge }

  Envelope { time, is_checked, .. } = opened
  if digits == missing_field { return (:missing, is_checked) }
  if kind == :short_level {
    restored = station_gauge.restore(digits, time, is_checked)
    return (:restored(unit.convert(restored.level)), restored.is_checked)
  }

  if kind == :level {
    station_gauge.remember(Sighting { level: digits, time, is_checked })
  }

  (:observed(unit.convert(digits)), is_checked)
}
