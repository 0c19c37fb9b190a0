// The record that's kept for each station, and the restoring of a level's omitted digits from it.
//
// Levels here are fields in the station's own dialect, so no rounding comes between them.
import ./dialects { Dialect }
import ./units
import ./words { Field, missing_field }

pub type Level = Field where it < missing_field

// Centimeters a day. The largest is more than a level group can span.
pub type DailyChange = Int where 0 <= it <= 99_999

// No two Moments are further apart.
type Days = Int where 1 <= it <= 14_000_000

pub type Refusal = too_many_digits | no_last_level | no_level_fits | several_levels_fit

// A level is checked if its telegram was, and so was any level that it was restored from.
pub data Sighting { level: Level, time: Moment, is_checked: Bool }

pub type Gauge {
  pub readonly dialect: Dialect,
  daily_change: DailyChange,
  pub readonly last: Sighting? = none,
}
  // The last level never goes back in time, unless it's by more than a week.
  claim every method {
    if old @last is some(before) and @last is some(now) {
      now.time >= before.time or before.time - now.time > 24h * 7
    }
  }

pub fn Gauge.new(dialect: Dialect, daily_change: DailyChange) -> Gauge {
  Gauge { dialect, daily_change }
}

// A short level is the remainder of the whole one, when it's divided by this.
table short_level_modulus(dialect: Dialect) -> Int {
  :thailand or :vietnam          => 100
  :myanmar or :laos or :cambodia => 1000
}

// The level that arrived last counts, whatever its time. If the latest time counted, one telegram
// with a wrong year would hold a station's record for good.
pub fn Gauge.remember(edit self, sighting: Sighting) {
  claim self == (old self).with_last(sighting)

  @last = sighting
}

// Returns the level that ends in these digits, which then becomes the last level. `is_checked` is
// about the digits' own telegram.
pub fn Gauge.restore(edit self, digits: Field, time: Moment, is_checked: Bool) -> Sighting
    fails Refusal {
  // It succeeds just when exactly one level fits, and returns that one.
  claim if succeeds {
    (old self).is_only_fit(result.level, digits, time) and result.time == time
  }

  claim if succeeds {
    result.is_checked == (is_checked and (old self).has_checked_level())
  }

  claim if fails {
    every level: Level { not (old self).is_only_fit(level, digits, time) }
  }

  claim if fails :no_level_fits | :no_last_level | :too_many_digits {
    every level: Level { not (old self).fits(level, digits, time) }
  }

  claim if fails :several_levels_fit {
    any level: Level {
      (old self).fits(level, digits, time)
        and (old self).fits(level + short_level_modulus(@dialect), digits, time)
    }
  }

  // The last level is forgotten just when it has ruled out every level. A refused level is never
  // used to restore another.
  claim (fails :too_many_digits) == (digits >= short_level_modulus(@dialect))
  claim (fails :no_last_level) == (old @last is none and not fails :too_many_digits)
  claim if succeeds {
    self == (old self).with_last(result)
  } else if fails :no_level_fits {
    self == (old self).with_last(none)
  } else {
    self == old self
  }

  modulus = short_level_modulus(@dialect)
  if digits >= modulus { fail :too_many_digits }
  last = @last else fail :no_last_level

  change = @allowed_change(days_apart(last.time, time))
  lowest = max(last.level - change, 0)
  highest = min(last.level + change, missing_field - 1)
  level = lowest + (digits - lowest).floor_mod(modulus)
  if level > highest {
    // The river has moved further than it should. If the last level were kept, a wrong level would
    // come within reach as the days passed.
    @last = none
    fail :no_level_fits
  }

  if level + modulus <= highest {
    prove @fits(level, digits, time) and @fits(level + modulus, digits, time)
    fail :several_levels_fit
  }

  sighting = Sighting { level, time, is_checked: is_checked and last.is_checked }
  @remember(sighting)
  sighting
}

// In whole steps of the dialect's unit.
fn Gauge.allowed_change(self, days: Days) -> Int {
  unit = units.usual_unit(@dialect, :level)
  @daily_change * 10 * days * unit.denominator / unit.numerator
}

// Part of a day counts as a whole one, and so does no time at all.
fn days_apart(a: Moment, b: Moment) -> Days {
  claim (a - b).ms().abs() <= result * 86_400_000
  claim result == 1 or (a - b).ms().abs() > (result - 1) * 86_400_000

  max((a - b).ms().abs().ceil_div(24h.ms()), 1)
}

pub spec fn Gauge.with_last(self, last: Sighting?) -> Gauge { Gauge { ..self, last } }

pub spec fn Gauge.has_checked_level(self) -> Bool { @last is some(last) and last.is_checked }

pub spec fn Gauge.is_only_fit(self, level: Level, digits: Int, time: Moment) -> Bool {
  @fits(level, digits, time)
    and every other: Level { other == level or not @fits(other, digits, time) }
}

// Whether this is a level that ends in these digits, and lies within the allowed change of the
// last.
pub spec fn Gauge.fits(self, level: Int, digits: Int, time: Moment) -> Bool {
  last = @last else return false
  micrometers = (level - last.level).abs() * if @dialect == :myanmar { 3048 } else { 10_000 }
  modulus = if @dialect is :thailand | :vietnam { 100 } else { 1000 }
  0 <= level < missing_field
    and level % modulus == digits
    and micrometers <= @daily_change * 10_000 * days_apart(last.time, time)
}
