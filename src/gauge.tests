const start = Moment.from_seconds(1_800_000_000)

fn gauge_at(dialect: Dialect, level: Level, daily_change: DailyChange) -> Gauge {
  var gauge = Gauge.new(dialect, daily_change)
  gauge.remember(Sighting { level, time: start, is_checked: true })
  gauge
}

fn restored(take gauge: Gauge, digits: Field, later: Duration = 24h) -> Level {
  gauge.restore(digits, start + later, is_checked: true).level
}

test "digits are restored across a carry, up or down" {
  expect restored(gauge_at(:laos, 1990, 50), 15) == 2015
  expect restored(gauge_at(:thailand, 810, 30), 95) == 795
}

test "a level at the very edge of the allowed change fits" {
  expect restored(gauge_at(:laos, 1000, 50), 50) == 1050
  expect restored(gauge_at(:laos, 1000, 50), 51) fails :no_level_fits

  // 50 cm is a little over 1.64 feet.
  expect restored(gauge_at(:myanmar, 2000, 50), 164) == 2164
  expect restored(gauge_at(:myanmar, 2000, 50), 165) fails :no_level_fits
}

test "a tie isn't broken, and nor is the nearer of two levels chosen" {
  expect restored(gauge_at(:thailand, 800, 50), 50) fails :several_levels_fit
  expect restored(gauge_at(:thailand, 800, 99), 1) fails :several_levels_fit
}

test "a level that the dialect couldn't send isn't a rival" {
  expect restored(gauge_at(:thailand, 10, 60), 60) == 60
  expect restored(gauge_at(:laos, 9990, 50), 999) fails :no_level_fits
}

test "the allowed change grows with each day that has begun, forward or back" {
  gauge = gauge_at(:laos, 1000, 50)
  expect restored(gauge, 60, later: each(0h, 24h)) fails :no_level_fits
  expect restored(gauge, 60, later: each(25h, 0h - 25h)) == 1060
  expect restored(gauge, 60, later: 24h * each(19, 365_000)) fails :several_levels_fit
}

test "a short level needs a last level, and no more digits than its dialect sends" {
  expect restored(Gauge.new(:laos, 50), 845) fails :no_last_level
  expect restored(gauge_at(:thailand, 845, 30), 845) fails :too_many_digits
}

test "a restored level is the start for the next" {
  var gauge = gauge_at(:thailand, 800, 40)
  for day in 1..=10 {
    expect gauge.restore(day * 35 % 100, start + 24h * day, is_checked: true).level
      == 800 + day * 35
  }
}

test "after a jump that's too large, waiting doesn't bring a wrong level within reach" {
  // The river has risen to 860. By the second day, 760 would be the only level that fits.
  var gauge = gauge_at(:thailand, 800, 20)
  expect gauge.restore(60, start + 24h, is_checked: true) fails :no_level_fits
  expect gauge.restore(60, start + 48h, is_checked: true) fails :no_last_level
}

test "a level that's unsure, or has too many digits, leaves the last level alone" {
  var gauge = gauge_at(:thailand, 800, 50)
  expect gauge.restore(50, start + 24h, is_checked: true) fails :several_levels_fit
  expect gauge.restore(810, start + 24h, is_checked: true) fails :too_many_digits
  expect gauge.restore(10, start + 24h, is_checked: true).level == 810
}

test "a level with a wrong year is forgotten at the next full one" {
  var gauge = Gauge.new(:laos, 50)
  gauge.remember(Sighting { level: 900, time: start + 24h * 36_500, is_checked: true })
  gauge.remember(Sighting { level: 845, time: start, is_checked: true })
  expect gauge.restore(850, start + 12h, is_checked: true).level == 850
}
