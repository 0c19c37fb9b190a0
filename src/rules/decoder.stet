// The words that the decoder's claims use. They say what a telegram has to give, and not how.
part of decoder

// What arrived

spec fn Telegram.all_words(self) -> [Word] { [@call_sign] + @words[..@size] }
spec fn Telegram.groups(self) -> [Group?] { @words[..@size].map(word => word.group) }

spec fn Telegram.body(self) -> [Word] {
  if @size < 6 { [] } else { @words[3..@size - 3] }
}

spec fn Telegram.dropped(self) -> Int { (@words[2].group else 0) % 10 - @body().size }
spec fn Telegram.clues(self) -> [Clue] { @body().map(word => clue_in(@dialect, word)) }

// A body is damaged if a group was dropped or is unreadable. A false sign is unreadable, though it
// leaves the telegram checkable. A garbled sum is the other way around.
spec fn Telegram.has_damaged_body(self) -> Bool {
  @dropped() != 0 or @clues().has(placing.unreadable)
}

// The station that both ends name.
spec fn Telegram.station(self) -> Station? {
  if @size < 6 or @words[1].group != @words[@size - 3].group { return none }
  Station.of(try @words[1].group)
}

spec fn clue_in(dialect: Dialect, word: Word) -> Clue {
  group = word.group else return placing.unreadable
  is_false_sign = dialect.is_sign_digit(group / 10_000) and group % 11_111 != 0
  if is_false_sign { placing.unreadable } else { group / 10_000 }
}

// What was sent

// Whether this body could have been sent, and have lost groups or had them garbled on the way.
spec fn Telegram.could_be(self, body: [Sent]) -> Bool {
  placing.could_leave(body, @dialect, @clues(), @dropped())
}

spec fn Telegram.is_possible(self) -> Bool { placing.is_possible(@dialect, @clues(), @dropped()) }

spec fn Telegram.may_have_rain(self) -> Bool {
  placing.could_have(@dialect, @clues(), @dropped(), :rain)
}

// Whether this body would arrive as it has, undamaged, from a station that left out its rain group.
spec fn Telegram.is_dry_form_of(self, body: [Sent]) -> Bool {
  not @has_damaged_body()
    and placing.could_leave(body, @dialect, @clues(), 1)
    and every sent in body { sent.is_dropped == (sent.kind == :rain) }
}

// Whichever body was sent, the word that arrived at this place was sent as this kind, and the group
// that was sent after it wasn't dropped.
spec fn Telegram.must_be(self, at: Int, kind: Kind) -> Bool {
  opaque

  every body: List<Sent> {
    if @could_be(body) {
      every index, sent in body {
        if not sent.is_dropped and placing.arrived(body, index) == at {
          sent.kind == kind and (index + 1 == body.size or not body[index + 1].is_dropped)
        }
      }
    }
  }
}

// What may become of the body's word at one place, given the station's record

spec fn Telegram.is_sign(self, at: Int) -> Bool {
  group = @body().get(at)?.group else return false
  group % 11_111 == 0 and @dialect.is_sign_digit(group / 10_000)
}

// With `rain_left_out_if_dry`, a Cambodian station's rain could be its evaporation, if it's the
// last group in its body.
spec fn Telegram.is_unsure_rain(self, at: Int, record: Gauge) -> Bool {
  record.rain_left_out_if_dry
    and @dialect == :cambodia
    and at == @body().size - 1
    and @must_be(at, :rain)
}

// A reading has its own telegram's station and time, and its own group's measurement and value.
// It's checked if its telegram is checkable, unless it was restored from an unchecked level.
spec fn Telegram.gives(self, at: Int, reading: Reading, record: Gauge) -> Bool {
  group = @body().get(at)?.group else return false
  not @is_unsure_rain(at, record)
    and @station() == reading.station
    and envelope.time_in(@dialect, @groups()) == reading.time
    and reading.is_checked
      == (envelope.is_checkable(@groups())
        and (reading.value is not :restored(_) or record.has_checked_level()))
    and any kind: Kind {
      @must_be(at, kind)
        and units.meaning(@dialect, kind) is some((measurement, unit))
        and reading.measurement == measurement
        and is_value_of(reading.value, kind, unit, group % 10_000, reading.time, record)
    }
}

spec fn is_value_of(
  value: Value,
  kind: Kind,
  unit: Unit,
  digits: Field,
  time: Moment,
  record: Gauge,
) -> Bool {
  match value {
    :missing => digits == 9999
    :implied => false
    :observed(number) => digits != 9999 and kind != :short_level and number == unit.convert(digits)
    :restored(number) => digits != 9999 and kind == :short_level and any level: Level {
      record.is_only_fit(level, digits, time) and number == unit.convert(level)
    }
  }
}

// A word of an undamaged body is doubted only if it's a short level that can't be restored, or rain
// that could be evaporation.
spec fn Telegram.may_doubt(self, at: Int, reason: Reason, record: Gauge) -> Bool {
  match reason {
    :garbled => @clues().get(at) == placing.unreadable
    :meaning_unsure => @has_damaged_body() or @is_unsure_rain(at, record)
    :next_to_gap => @has_damaged_body()
    :too_many_digits | :no_last_level | :no_level_fits | :several_levels_fit => {
      group = @body().get(at)?.group else return false
      time = envelope.time_in(@dialect, @groups()) else return false
      @must_be(at, :short_level)
        and group % 10_000 != 9999
        and every level: Level { not record.is_only_fit(level, group % 10_000, time) }
        and (reason != :no_level_fits
          or every level: Level { not record.fits(level, group % 10_000, time) })
    }
    else => false
  }
}

// What a body has to give

// What a call has added to the findings.
spec data Added { readings: [Reading], doubts: [Doubt] }

spec fn adds_to(now: Findings, before: Findings) -> Bool {
  before.readings.is_prefix_of(now.readings) and before.doubts.is_prefix_of(now.doubts)
}

spec fn added(now: Findings, before: Findings) -> Added {
  Added {
    readings: now.readings[min(before.readings.size, now.readings.size)..],
    doubts: now.doubts[min(before.doubts.size, now.doubts.size)..],
  }
}

// Each of the body's first words is a sign, or has one reading or one doubt. They're in order, and
// there are no others.
spec fn Telegram.accounts_for(self, count: Int, record: Gauge, found: Added) -> Bool {
  decreases count

  Added { readings, doubts } = found
  if count <= 0 { return readings.is_empty() and doubts.is_empty() }
  at = count - 1
  (@is_sign(at) and @accounts_for(at, record, found))
    or (readings.last() is some(reading)
      and @gives(at, reading, record)
      and @accounts_for(at, record, Added { readings: readings[..readings.size - 1], doubts }))
    or (doubts.last() is some(doubt)
      and @body().get(at) == doubt.word
      and doubt.station == @station()
      and @may_doubt(at, doubt.reason, record)
      and @accounts_for(at, record, Added { readings, doubts: doubts[..doubts.size - 1] }))
}

// A late telegram leaves the station's record as it was. After any other, the last level is the
// level that was written, checked or not, or is forgotten if no level fitted. Nothing else changes
// the record.
spec fn Telegram.updates(self, now: Gauge, before: Gauge, found: Added) -> Bool {
  time = envelope.time_in(@dialect, @groups()) else return false
  if before.is_late(time) {
    now == before
  } else if found.readings.any(reading => has_level(reading)) {
    every reading in found.readings { not has_level(reading) or remembers(now, before, reading) }
  } else if found.doubts.any(doubt => doubt.reason == :no_level_fits) {
    now == before.after_level(time, :forgotten(time))
  } else {
    now == before
  }
}

spec fn has_level(reading: Reading) -> Bool {
  reading.measurement == :level and reading.value != :missing
}

spec fn remembers(now: Gauge, before: Gauge, reading: Reading) -> Bool {
  :known(last) = now.last else return false
  number = units.usual_unit(stations.dialect_of(reading.station), :level).convert(last.level)
  now == before.after_level(reading.time, :known(last))
    and last.time == reading.time
    and last.is_checked == reading.is_checked
    and reading.value is :observed(written) | :restored(written)
    and written == number
}

// What a telegram has to give

// A telegram is read if its envelope is sound, its station is listed and its dialect allows its
// body. Then only its own station's record may change. Otherwise all of its words are listed.
spec fn Telegram.is_settled(self, before: Gauges, now: Gauges, found: Added) -> Bool {
  if not @can_be_read(before) {
    return identical(now, before) and found.readings.is_empty() and @is_listed_in(found.doubts)
  }

  station = @station() else return false
  record = before.get(station) else return false
  updated = now.get(station) else return false
  split = found.doubts.size - @other_doubts().size
  if split < 0 or found.doubts[split..] != @other_doubts() { return false }
  count = found.readings.size - @implied_rain(record).size
  if count < 0 or found.readings[count..] != @implied_rain(record) { return false }
  of_body = Added { readings: found.readings[..count], doubts: found.doubts[..split] }
  @accounts_for(@body().size, record, of_body)
    and @updates(updated, record, of_body)
    and every other: Station { other == station or now.get(other) == before.get(other) }
}

spec fn Telegram.can_be_read(self, gauges: Gauges) -> Bool {
  envelope.is_sound(@dialect, @groups())
    and @station() is some(station)
    and gauges.has(station)
    and @is_possible()
}

// There's a doubt for each word, and it names no station but the telegram's.
spec fn Telegram.is_listed_in(self, doubts: [Doubt]) -> Bool {
  doubts.size == @all_words().size and every at, doubt in doubts {
    doubt.word == @all_words()[at] and (doubt.station is none or doubt.station == @station())
  }
}

// This follows the body's readings, if the station has `rain_left_out_if_dry`, the telegram is
// checkable and no rain group can have been sent.
spec fn Telegram.implied_rain(self, record: Gauge) -> [Reading] {
  station = @station() else return []
  time = envelope.time_in(@dialect, @groups()) else return []
  if not record.rain_left_out_if_dry or not envelope.is_checkable(@groups()) or @may_have_rain() {
    return []
  }

  [Reading { station, time, measurement: :rain, value: :implied, is_checked: true }]
}

// These follow the body's: one for a garbled sum, and one for each group that was dropped.
spec fn Telegram.other_doubts(self) -> [Doubt] {
  station = @station()
  sum = @words[max(@size - 1, 0)]
  gap = Doubt { word: Word { line: @call_sign.line }, reason: :dropped, station }
  (if sum.group is none { [Doubt { word: sum, reason: :garbled, station }] } else { [] })
    + range_list(0, @dropped()).map(_ => gap)
}

// A telegram never gives two rain readings. One that's implied is from a station with
// `rain_left_out_if_dry`, is borne out by a sum that's right, and never stands for a rain group
// that was sent, whatever became of that.
spec fn Telegram.has_sound_rain(self, gauges: Gauges, readings: [Reading]) -> Bool {
  readings.count(reading => reading.measurement == :rain) <= 1 and every reading in readings {
    if reading.value == :implied {
      gauges.get(reading.station)?.rain_left_out_if_dry == true
        and reading.is_checked
        and envelope.is_checkable(@groups())
        and envelope.is_sound(@dialect, @groups())
        and every body: List<Sent> {
          if @could_be(body) {
            every sent in body { sent.kind != :rain }
          }
        }
    }
  }
}

// If a station with `rain_left_out_if_dry` may have left out its rain group, no other group is
// written as rain.
spec fn Telegram.invents_no_rain(self, gauges: Gauges, readings: [Reading]) -> Bool {
  every reading in readings, body: List<Sent> {
    if gauges.get(reading.station)?.rain_left_out_if_dry == true and @is_dry_form_of(body) {
      reading.measurement != :rain or reading.value == :implied
    }
  }
}

// What each word of the feed has to do

// Whatever came before, a call sign begins a new telegram. Any other word ends the open one, joins
// it or is listed. Nothing leaves a telegram until it's settled or listed.
spec fn has_taken(now: Decoder, before: Decoder, word: Word, found: Added) -> Bool {
  if Dialect.with_call_sign(word.bytes()) is some(dialect) {
    return has_closed(now.gauges, before, found)
      and now.telegram is some(next)
      and next.dialect == dialect
      and next.all_words() == [word]
  }

  if before.telegram is not none and word.is_end_sign() {
    return has_closed(now.gauges, before, found) and now.telegram is none
  }

  if not (identical(now.gauges, before.gauges) and found.readings.is_empty()) { return false }
  listed = found.doubts.map(doubt => doubt.word)
  if found.doubts.any(doubt => doubt.station is not none) { return false }
  if before.telegram is some(telegram) and 4 <= word.size <= 6 {
    held = telegram.all_words() + [word]
    if telegram.size == 15 { return now.telegram is none and listed == held }
    return now.telegram is some(next)
      and next.dialect == telegram.dialect
      and next.all_words() == held
      and listed.is_empty()
  }

  now.telegram == before.telegram and listed == [word]
}

spec fn has_closed(gauges: Gauges, before: Decoder, found: Added) -> Bool {
  if before.telegram is some(telegram) {
    telegram.is_settled(before.gauges, gauges, found)
      and telegram.has_sound_rain(before.gauges, found.readings)
      and telegram.invents_no_rain(before.gauges, found.readings)
  } else {
    identical(gauges, before.gauges) and found.readings.is_empty() and found.doubts.is_empty()
  }
}
