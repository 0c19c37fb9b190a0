// The record that's kept for each station, and the restoring of a level's omitted digits from it.
//
// Levels here are fields in the station's own dialect, so no rounding comes between them.
import ./dialects { Dialect }
import ./units
import ./words { Field, missing_field }

pub type Level = Field where it < missing_field

// Centimeters a day. The largest is more than a level group can span.
pub type DailyChange = Int where 0 <= it <= 99_999

// No two Moments are further apart.
type Days = Int where 1 <= it <= 14_000_000

pub type Refusal = too_many_digits | no_last_level | no_level_fits | several_levels_fit

// A level is checked if its telegram was, and so was any level that it was restored from.
pub data Sighting { level: Level, time: Moment, is_checked: Bool }

// A level that's forgotten leaves the time of the short level that didn't fit.
pub type LastLevel = never_had | known(Sighting) | forgotten(Moment)

// A level that's further back than this isn't late. Without a limit, one telegram with a wrong
// month or year would hold a station's record for good.
const max_lateness = 168h

pub type Gauge {
  pub readonly dialect: Dialect,
  daily_change: DailyChange,
  pub readonly rain_left_out_if_dry: Bool,  // It sends no rain group when no rain has fallen.
  pub readonly last: LastLevel = :never_had,
}
  // A station's time is never lost, and never goes back unless it's by more than a week.
  claim every method {
    if (old self).time() is some(before) {
      @time() is some(now) and (now >= before or before - now > 24h * 7)
    }
  }

pub fn Gauge.new(
  dialect: Dialect,
  daily_change: DailyChange,
  rain_left_out_if_dry: Bool = false,
) -> Gauge {
  Gauge { dialect, daily_change, rain_left_out_if_dry }
}

// The same station's record, as an earlier run left it.
pub fn Gauge.resumed(self, last: LastLevel) -> Gauge {
  claim result.last == last and result.dialect == @dialect and result.daily_change == @daily_change
  claim result.rain_left_out_if_dry == @rain_left_out_if_dry

  Gauge { ..self, last }
}

// A short level is the remainder of the whole one, when it's divided by this.
table short_level_modulus(dialect: Dialect) -> Int {
  :thailand or :vietnam          => 100
  :myanmar or :laos or :cambodia => 1000
}

// A level that's late is still read, but it changes nothing in the record.
pub fn Gauge.is_late(self, time: Moment) -> Bool {
  claim result == (@time() is some(own) and time < own and own - time <= 24h * 7)

  match @last {
    :never_had => false
    :known(Sighting { time: own, .. }) | :forgotten(own) => 0h < own - time <= max_lateness
  }
}

pub fn Gauge.remember(edit self, sighting: Sighting) {
  claim self == (old self).after_level(sighting.time, :known(sighting))

  if not @is_late(sighting.time) { @last = :known(sighting) }
}

// Returns the level that ends in these digits, which then becomes the last level unless it's late.
// `is_checked` is about the digits' own telegram.
pub fn Gauge.restore(edit self, digits: Field, time: Moment, is_checked: Bool) -> Sighting
    fails Refusal {
  // It succeeds just when exactly one level fits, and returns that one.
  claim if succeeds {
    (old self).is_only_fit(result.level, digits, time) and result.time == time
  }

  claim if succeeds {
    result.is_checked == (is_checked and (old self).has_checked_level())
  }

  claim if fails {
    every level: Level { not (old self).is_only_fit(level, digits, time) }
  }

  claim if fails :no_level_fits | :no_last_level | :too_many_digits {
    every level: Level { not (old self).fits(level, digits, time) }
  }

  claim if fails :several_levels_fit {
    any level: Level {
      (old self).fits(level, digits, time)
        and (old self).fits(level + short_level_modulus(@dialect), digits, time)
    }
  }

  // The last level is forgotten just when it has ruled out every level for digits that aren't
  // late. A refused level is never used to restore another.
  claim (fails :too_many_digits) == (digits >= short_level_modulus(@dialect))
  claim (fails :no_last_level) == (old @last is not :known(_) and not fails :too_many_digits)
  claim if succeeds {
    self == (old self).after_level(time, :known(result))
  } else if fails :no_level_fits {
    self == (old self).after_level(time, :forgotten(time))
  } else {
    self == old self
  }

  modulus = short_level_modulus(@dialect)
  if digits >= modulus { fail :too_many_digits }
  :known(last) = @last else fail :no_last_level

  change = @allowed_change(days_apart(last.time, time))
  lowest = max(last.level - change, 0)
  highest = min(last.level + change, missing_field - 1)
  level = lowest + (digits - lowest).floor_mod(modulus)
  if level > highest {
    // The river has moved further than it should. If the last level were kept, a wrong level would
    // come within reach as the days passed.
    if not @is_late(time) { @last = :forgotten(time) }
    fail :no_level_fits
  }

  if level + modulus <= highest {
    prove @fits(level, digits, time) and @fits(level + modulus, digits, time)
    fail :several_levels_fit
  }

  sighting = Sighting { level, time, is_checked: is_checked and last.is_checked }
  @remember(sighting)
  sighting
}

// In whole steps of the dialect's unit.
fn Gauge.allowed_change(self, days: Days) -> Int {
  unit = units.usual_unit(@dialect, :level)
  @daily_change * 10 * days * unit.denominator / unit.numerator
}

// Part of a day counts as a whole one, and so does no time at all.
fn days_apart(a: Moment, b: Moment) -> Days {
  claim (a - b).ms().abs() <= result * 86_400_000
  claim result == 1 or (a - b).ms().abs() > (result - 1) * 86_400_000

  max((a - b).ms().abs().ceil_div(24h.ms()), 1)
}

// The station's time.
spec fn Gauge.time(self) -> Moment? {
  match @last {
    :never_had => none
    :known(sighting) => sighting.time
    :forgotten(time) => time
  }
}

// The record after a level of this time, which leaves `last` in it unless it's late.
pub spec fn Gauge.after_level(self, time: Moment, last: LastLevel) -> Gauge {
  if @is_late(time) { self } else { Gauge { ..self, last } }
}

pub spec fn Gauge.has_checked_level(self) -> Bool { @last is :known(last) and last.is_checked }

pub spec fn Gauge.is_only_fit(self, level: Level, digits: Int, time: Moment) -> Bool {
  @fits(level, digits, time)
    and every other: Level { other == level or not @fits(other, digits, time) }
}

// Whether this is a level that ends in these digits, and lies within the allowed change of the
// last.
pub spec fn Gauge.fits(self, level: Int, digits: Int, time: Moment) -> Bool {
  :known(last) = @last else return false
  micrometers = (level - last.level).abs() * if @dialect == :myanmar { 3048 } else { 10_000 }
  modulus = if @dialect is :thailand | :vietnam { 100 } else { 1000 }
  0 <= level < missing_field
    and level % modulus == digits
    and micrometers <= @daily_change * 10_000 * days_apart(last.time, time)
}
