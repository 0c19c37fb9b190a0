// How the claims of envelope, placing and gauge add up to the decoder's.
part of decoder

spec fn Telegram.is_opened_as(self, opened: Envelope) -> Bool {
  @station() == opened.station
    and stations.dialect_of(opened.station) == @dialect
    and envelope.time_in(@dialect, @groups()) == opened.time
    and envelope.is_checkable(@groups()) == opened.is_checked
    and @dropped() == opened.dropped
}

spec fn Telegram.is_placed_as(self, places: Placing) -> Bool {
  @is_possible()
    and places.may_have(:rain) == @may_have_rain()
    and (@has_damaged_body() or placing.is_certain(places, @body().size))
    and every body: List<Sent> {
      if @could_be(body) { placing.is_right(places, body) }
    }
}

// Where the group that arrived at this place was in the body.
spec fn index_sent(body: [Sent], at: Int, size: Int) -> Int {
  claim if 0 <= size <= body.size and 0 <= at < placing.arrived(body, size) {
    0 <= result < size and not body[result].is_dropped and placing.arrived(body, result) == at
  }

  if size <= 0 { return 0 }
  if placing.arrived(body, size - 1) > at { index_sent(body, at, size - 1) } else { size - 1 }
}

proof fn kind_is_true(telegram: Telegram, places: Placing, at: Index, kind: Kind) {
  require telegram.is_placed_as(places), at < telegram.body().size, places.kind(at) == kind

  spec clue = telegram.clues()[at]
  claim places.may_precede_gap[at] or telegram.must_be(at, kind)
  claim kind == :rain or not telegram.must_be(at, :rain)
  claim if clue != placing.unreadable and kind is :heading | :section_sign | :flow_sign {
    telegram.dialect.is_sign_digit(clue)
  }

  prove every body: List<Sent> {
    if telegram.could_be(body)
        and clue != placing.unreadable
        and kind is :heading | :section_sign | :flow_sign {
      telegram.dialect.is_sign_digit(clue)
    }
  } by {
    index = index_sent(body, at, body.size)
    dialects.only_signs_hold_nothing(
      telegram.dialect,
      placing.kind_before(body, index),
      body[index].digit,
    )
  }

  prove every body: List<Sent> {
    if telegram.could_be(body) { kind == :rain or not telegram.must_be(at, :rain) }
  } by {
    prove body[index_sent(body, at, body.size)].kind == kind
  }
}

// A body has at most one level, and at most one rain group.

proof fn is_past(
  telegram: Telegram,
  body: [Sent],
  single: dialects.Single,
  first: Int,
  index: Int,
) {
  require telegram.could_be(body), 0 <= first < index < body.size, single.has(body[first].kind)
  claim not dialects.may_come_before(telegram.dialect, single, body[index].kind)
  claim not single.has(body[index].kind)

  if index > first + 1 { is_past(telegram, body, single, first, index - 1) }
  dialects.comes_once(telegram.dialect, body[index - 1].kind, body[index].digit, single)
}

proof fn arrives_once(
  telegram: Telegram,
  body: [Sent],
  single: dialects.Single,
  first: Int,
  second: Int,
) {
  require telegram.could_be(body), 0 <= first < second < telegram.body().size

  spec a = index_sent(body, first, body.size)
  spec b = index_sent(body, second, body.size)
  claim not (single.has(body[a].kind) and single.has(body[b].kind))

  if single.has(body[a].kind) and single.has(body[b].kind) {
    is_past(telegram, body, single, min(a, b), max(a, b))
  }
}

// So a short level meets the record as it was before the telegram.

spec fn Telegram.is_level(self, at: Int) -> Bool {
  @must_be(at, :level) or @must_be(at, :short_level)
}

spec fn changes_record(found: Added) -> Bool {
  found.readings.any(reading => has_level(reading))
    or found.doubts.any(doubt => doubt.reason == :no_level_fits)
}

proof fn has_one_level(telegram: Telegram, first: Int, second: Int) {
  require telegram.is_possible(), 0 <= first < second < telegram.body().size
  claim not (telegram.is_level(first) and telegram.is_level(second))

  prove every body: List<Sent> {
    if telegram.could_be(body) { not (telegram.is_level(first) and telegram.is_level(second)) }
  } by {
    arrives_once(telegram, body, :level, first, second)
  }
}

// One word of a body

spec fn Telegram.may_give(self, at: Int, given: Reading?, before: Gauge, now: Gauge) -> Bool {
  reading = given else return @is_sign(at) and now == before
  @gives(at, reading, before)
    and if has_level(reading) {
      @is_level(at)
        and if before.is_late(reading.time) {
          now == before
        } else {
          remembers(now, before, reading)
        }
    } else {
      now == before
    }
}

spec fn Telegram.may_refuse(self, at: Int, reason: Reason, before: Gauge, now: Gauge) -> Bool {
  time = envelope.time_in(@dialect, @groups()) else return false
  @may_doubt(at, reason, before)
    and now
      == if reason == :no_level_fits { before.after_level(time, :forgotten(time)) } else { before }
}

spec fn Telegram.is_read_up_to(self, at: Int, record: Gauge, now: Gauge, found: Added) -> Bool {
  @accounts_for(at, record, found)
    and @updates(now, record, found)
    and (not changes_record(found) or any earlier in 0..at { @is_level(earlier) })
}

// The record when the body began, and the record and the findings before the word at `at`.
spec data Step { at: Index, record: Gauge, before: Gauge, found: Added }

proof fn level_is_first(telegram: Telegram, step: Step) {
  require telegram.is_possible(), step.at < telegram.body().size
  require telegram.is_read_up_to(step.at, step.record, step.before, step.found)
  claim if telegram.is_level(step.at) {
    not changes_record(step.found) and step.before == step.record
  }

  prove every earlier in 0..step.at {
    not (telegram.is_level(earlier) and telegram.is_level(step.at))
  } by {
    has_one_level(telegram, earlier, step.at)
  }
}

proof fn after_reading(telegram: Telegram, step: Step, now: Gauge, given: Reading?, found: Added) {
  require telegram.is_possible(), step.at < telegram.body().size
  require telegram.is_read_up_to(step.at, step.record, step.before, step.found)
  require telegram.may_give(step.at, given, step.before, now), found.doubts == step.found.doubts
  require found.readings
    == step.found.readings + if given is some(reading) { [reading] } else { [] }
  claim telegram.is_read_up_to(step.at + 1, step.record, now, found)

  level_is_first(telegram, step)
  if given is some(reading) {
    prove Added { readings: found.readings[..found.readings.size - 1], doubts: found.doubts }
      == step.found
  }
}

proof fn after_doubt(telegram: Telegram, step: Step, now: Gauge, reason: Reason, found: Added) {
  require telegram.is_possible(), step.at < telegram.body().size
  require telegram.is_read_up_to(step.at, step.record, step.before, step.found)
  require telegram.may_refuse(step.at, reason, step.before, now),
    found.readings == step.found.readings
  require found.doubts
    == step.found.doubts
      + [Doubt { word: telegram.body()[step.at], reason, station: telegram.station() }]
  claim telegram.is_read_up_to(step.at + 1, step.record, now, found)

  level_is_first(telegram, step)
  prove Added { readings: found.readings, doubts: found.doubts[..found.doubts.size - 1] }
    == step.found
}

// All of a telegram

proof fn is_read(telegram: Telegram, before: Gauges, now: Gauges, record: Gauge, of_body: Added) {
  require telegram.can_be_read(before)
  require telegram.station() is some(station)
    and before.get(station) == record
    and now.get(station) is some(updated)
    and telegram.accounts_for(telegram.body().size, record, of_body)
    and telegram.updates(updated, record, of_body)
    and every other: Station { other == station or now.get(other) == before.get(other) }

  spec doubts = of_body.doubts + telegram.other_doubts()
  spec readings = of_body.readings + telegram.implied_rain(record)
  claim telegram.is_settled(before, now, Added { readings, doubts })
}

// A telegram gives at most one rain reading, since nothing is implied if it has a rain group.

proof fn rain_is_first(telegram: Telegram, at: Int) {
  require telegram.is_possible(), 0 <= at < telegram.body().size, telegram.must_be(at, :rain)
  claim telegram.may_have_rain()
  claim every earlier in 0..at { not telegram.must_be(earlier, :rain) }

  prove every body: List<Sent> {
    if telegram.could_be(body) { placing.includes(body, :rain) }
  } by {
    prove body[index_sent(body, at, body.size)].kind == :rain
  }

  prove every earlier in 0..at, body: List<Sent> {
    if telegram.could_be(body) { not telegram.must_be(earlier, :rain) }
  } by {
    arrives_once(telegram, body, :rain, earlier, at)
  }
}

proof fn has_one_rain(telegram: Telegram, count: Int, record: Gauge, found: Added) {
  require telegram.is_possible(), count <= telegram.body().size
  require telegram.accounts_for(count, record, found)

  spec rains = found.readings.count(reading => reading.measurement == :rain)
  claim every reading in found.readings {
    reading.value != :implied and reading.station == telegram.station()
  }

  claim rains == 0
    or (rains == 1 and telegram.may_have_rain() and any at in 0..count {
      telegram.must_be(at, :rain) and not telegram.is_unsure_rain(at, record)
    })

  decreases count

  if count <= 0 { return }
  at = count - 1
  Added { readings, doubts } = found
  if telegram.accounts_for(at, record, found) {
    has_one_rain(telegram, at, record, found)
  } else if readings.last() is some(reading)
      and telegram.gives(at, reading, record)
      and telegram.accounts_for(at, record, Added {
        readings: readings[..readings.size - 1],
        doubts,
      }) {
    has_one_rain(telegram, at, record, Added { readings: readings[..readings.size - 1], doubts })
    if reading.measurement == :rain { rain_is_first(telegram, at) }
  } else {
    has_one_rain(telegram, at, record, Added { readings, doubts: doubts[..doubts.size - 1] })
  }
}

proof fn rain_is_sound(telegram: Telegram, gauges: Gauges, record: Gauge, of_body: Added) {
  require telegram.is_possible(), telegram.accounts_for(telegram.body().size, record, of_body)
  require telegram.station() is some(station) and gauges.get(station) == record
  require envelope.is_sound(telegram.dialect, telegram.groups())
  claim telegram.has_sound_rain(gauges, of_body.readings + telegram.implied_rain(record))

  has_one_rain(telegram, telegram.body().size, record, of_body)
}

// If the rain group was left out, only a Cambodian body's last group can look like rain. `body` is
// how the telegram is read, and `dry` is what its station meant.

proof fn agree_until_rain(telegram: Telegram, body: [Sent], dry: [Sent], index: Int) {
  require telegram.could_be(body), telegram.is_dry_form_of(dry), 0 <= index <= body.size
  require dialects.may_come_before(telegram.dialect, :rain, placing.kind_before(body, index))
  claim placing.arrived(dry, index) == index
  claim placing.kind_before(dry, index) == placing.kind_before(body, index)

  if index == 0 { return }
  previous = placing.kind_before(body, index - 1)
  placing.nothing_is_dropped(body)
  dialects.comes_once(telegram.dialect, previous, body[index - 1].digit, :rain)
  agree_until_rain(telegram, body, dry, index - 1)
  dialects.rain_is_apart(telegram.dialect, previous, body[index - 1].digit)
  dialects.rain_is_apart(telegram.dialect, previous, dry[index - 1].digit)
}

proof fn false_rain_is_last(telegram: Telegram, body: [Sent], dry: [Sent], at: Int) {
  require telegram.could_be(body), telegram.is_dry_form_of(dry)
  require 0 <= at < telegram.body().size, telegram.must_be(at, :rain)
  claim telegram.dialect == :cambodia and at == telegram.body().size - 1

  previous = placing.kind_before(body, at)
  placing.nothing_is_dropped(body)
  prove body[at].kind == :rain
  dialects.rain_is_apart(telegram.dialect, previous, body[at].digit)
  agree_until_rain(telegram, body, dry, at)
  prove dry[at].kind == :rain
  dialects.comes_once(telegram.dialect, :rain, dry[at + 1].digit, :rain)
  prove dry[at + 1].digit == body[at].digit
  if at + 2 < dry.size {
    dialects.rain_is_apart(telegram.dialect, :evaporation, dry[at + 2].digit)
  }
}

proof fn no_rain_is_invented(telegram: Telegram, gauges: Gauges, record: Gauge, of_body: Added) {
  require telegram.is_possible(), telegram.accounts_for(telegram.body().size, record, of_body)
  require telegram.station() is some(station) and gauges.get(station) == record
  claim telegram.invents_no_rain(gauges, of_body.readings + telegram.implied_rain(record))

  has_one_rain(telegram, telegram.body().size, record, of_body)
  prove every at in 0..telegram.body().size, body: List<Sent>, dry: List<Sent> {
    if telegram.could_be(body) and telegram.is_dry_form_of(dry) and telegram.must_be(at, :rain) {
      telegram.dialect == :cambodia and at == telegram.body().size - 1
    }
  } by {
    false_rain_is_last(telegram, body, dry, at)
  }
}
