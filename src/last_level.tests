// Follows each station's last level through a feed, beside a plain model of the rules in README.md
// and NOTES.md.
import ./decoder { Decoder }
import ./findings { Doubt, Findings, Reading, Reason, Value }
import ./levels
import ./samples { decode, telegram }
import ./stations { Station }
import ./units

// A level group follows `opening`, and begins with the digit `full` or `short`. It counts in steps
// of so many micrometers.
table Sender | station: Station | opening: Str | full: Int | short: Int | modulus: Int | step: Int {
  myanmar    | 41_001           | ""           | 1         | 2          | 1000         | 3048
  laos       | 51_201           | ""           | 1         | 2          | 1000         | 10_000
  neighbor   | 51_202           | ""           | 1         | 2          | 1000         | 10_000
  thailand   | 61_301           | "55555 "     | 1         | 2          | 100          | 10_000
  cambodia   | 71_401           | ""           | 0         | 1          | 1000         | 10_000
  vietnam    | 81_501           | ""           | 2         | 1          | 100          | 10_000
}

type Form = full | short | too_long | missing_full | missing_short
type Damage = undamaged | garbled_sum | garbled_level | wrong_sum
type Day = Int where 1 <= it <= 31
type Hour = Int where 6 <= it <= 8
type Level = Int where 1900 <= it <= 2100  // These are close enough that one often fits.

data Report {
  sender: Sender,
  day: Day,
  hour: Hour = 7,
  level: Level,
  form: Form,
  damage: Damage = :undamaged,
}

fn Report.hours(self) -> Int { @day * 24 + @hour }

fn Report.text(self) -> Text {
  group = match @form {
    :full => "{@sender.full}{@level}"
    :short => "{@sender.short}{(@level % @sender.modulus).zero_pad(4)}"
    :too_long => "{@sender.short}{@level}"
    :missing_full => "{@sender.full}////"
    :missing_short => "{@sender.short}////"
  }

  sent = telegram(@sender.station, @sender.opening + group, day: @day, hour: @hour)
  sum_at = sent.size - "00000 =\n".size
  level_at = sum_at - "00000 00000 00000 ".size
  match @damage {
    :undamaged => sent
    :garbled_sum => sent[..sum_at] + "?" + sent[sum_at + 1..]
    :garbled_level => sent[..level_at] + "?" + sent[level_at + 1..]
    :wrong_sum =>
      sent[..sum_at] + (if sent[sum_at] == '0' { "1" } else { "0" }) + sent[sum_at + 1..]
  }
}

// Times are in hours, and each Bool says whether a level is checked.
data Model {
  times: Map<Station, Int> = Map(),
  last: Map<Station, (Int, Bool)> = Map(),
  values: List<(Station, Value, Bool)> = [],
  refusals: List<(Station?, Reason)> = [],
}

fn Model.read(edit self, report: Report) {
  if report.damage is :garbled_level | :wrong_sum { return }
  station = report.sender.station
  unit = units.usual_unit(stations.dialect_of(station), :level)
  is_checkable = report.damage == :undamaged
  match report.form {
    :missing_full | :missing_short => @values.push((station, :missing, is_checkable))
    :too_long => @refusals.push((station, :too_many_digits))
    :full => {
      @keep(report, (report.level, is_checkable))
      @values.push((station, :observed(unit.convert(report.level)), is_checkable))
    }
    :short => match @levels_that_fit(report) {
      none => @refusals.push((station, :no_last_level))
      some([]) => {
        @keep(report, none)
        @refusals.push((station, :no_level_fits))
      }
      some([level]) => {
        is_checked = is_checkable and @last.get(station) is some((_, true))
        @keep(report, (level, is_checked))
        @values.push((station, :restored(unit.convert(level)), is_checked))
      }
      else => @refusals.push((station, :several_levels_fit))
    }
  }
}

fn Model.keep(edit self, report: Report, level: (Int, Bool)?) {
  station = report.sender.station
  if @times.get(station) is some(time) and time - report.hours() is 1..=168 { return }
  @times[station] = report.hours()
  if level is some(kept) { @last[station] = kept } else { _ = @last.swap_remove(station) }
}

fn Model.levels_that_fit(self, report: Report) -> List<Int>? {
  sender = report.sender
  (last, _) = try @last.get(sender.station)
  days = ((report.hours() - try @times.get(sender.station)).abs() + 23) / 24
  centimeters = (if sender.modulus == 100 { 30 } else { 50 }) * max(days, 1)
  var levels = List<Int>()
  for level in report.level % sender.modulus..9999 by sender.modulus {
    if (level - last).abs() * sender.step <= centimeters * 10_000 { levels.push(level) }
  }

  levels
}

fn agrees_with_model(reports: [Report]) -> Bool {
  var model = Model {}
  for report in reports { model.read(report) }
  found = decode(reports.map(report => report.text()).join(""))
  refusals = found.doubts.filter(doubt => doubt.reason is not :garbled | :wrong_sum)
  found.readings.map(reading => (reading.station, reading.value, reading.is_checked))
      == model.values
    and refusals.map(doubt => (doubt.station, doubt.reason)) == model.refusals
}

test "a full level is remembered even if its telegram is unchecked" {
  first = Report { sender: :laos, day: 1, level: 1990, form: :full, damage: :garbled_sum }
  second = Report { sender: :laos, day: 2, level: 2015, form: :short }
  expect decode(first.text() + second.text()).readings.map(each => (each.value, each.is_checked))
    == [(:observed(19_900), false), (:restored(20_150), false)]
}

test "a wrong digit in an unchecked level doesn't come back as checked" {
  // The river is at 9.95 m.
  first = telegram(51_201, "10995 33120").replace("10995 33120", "17995 33?20")
  feed = first + telegram(51_201, "20012", day: 8) + telegram(51_201, "20030", day: 9)
  expect decode(feed).readings.map(each => (each.value, each.is_checked))
    == [(:observed(79_950), false), (:restored(80_120), false), (:restored(80_300), false)]
}

test "whatever comes between a full level and a short one, the model agrees" {
  sender = each(Sender.all)
  first = Report { sender, day: 2, level: 1990, form: :full }
  for form in Form.all {
    for damage in Damage.all {
      // These are near, too far, too long after, and before.
      for (day, level) in [(3, 2010), (3, 2045), (31, 2010), (1, 1970)] {
        between = Report { sender, day, level, form, damage }
        for next in [1945, 1965, 2030] {
          expect agrees_with_model([
            first,
            between,
            Report { sender, day: 3, level: next, form: :short },
          ])
        }
      }
    }
  }
}

test "any reports from any stations are read as the model reads them" (reports: List<Report>) {
  firsts = Sender.all.map(sender => Report { sender, day: 1, level: 2000, form: :full })
  expect agrees_with_model(reports)
  expect agrees_with_model(firsts + reports)
}

test "one station's reports, in any order, are read as the model reads them" (
  sender: Sender,
  reports: List<Report>,
) {
  expect agrees_with_model(reports.map(report => Report { ..report, sender }))

  // These are the likeliest to be just inside or just outside a week of each other.
  weekly = reports.map(report => Report { ..report, sender, day: report.day % 3 * 7 + 1 })
  expect agrees_with_model(weekly)
}

// The readings and the doubts that `later` adds to those of `earlier`.
fn found_after(earlier: [Report], later: [Report]) -> (List<Reading>, List<Reason>) {
  feed = earlier.map(report => report.text()).join("")
  before = decode(feed)
  found = decode(feed + later.map(report => report.text()).join(""))
  reasons = found.doubts[before.doubts.size..].map(doubt => doubt.reason)
  (found.readings[before.readings.size..], reasons)
}

test "a late level never changes how another is restored, doubted or marked" (
  newest: Report,
  late: Report,
  later: List<Report>,
) {
  // Whether the second of these is kept, doubted or fits no level, the station's time is theirs.
  sender = newest.sender
  first = Report { sender, day: 15, level: 2000, form: :full }
  earlier = [first, Report { ..newest, day: 15, hour: 7 }]
  next = Report { sender, day: 16, level: 2010, form: :short }
  others = [next] + later.map(report => Report { ..report, sender })
  expected = found_after(earlier, others)

  // These are 1, 24, 96 and 168 hours late.
  for (day, hour) in [(15, 6), (14, 7), (11, 7), (8, 7)] {
    expect found_after(earlier + [Report { ..late, sender, day, hour }], others) == expected
  }
}

fn readings_of(reports: [Report]) -> List<Reading> {
  decode(reports.map(report => report.text()).join("")).readings
}

// Whatever the unchecked telegrams hold, true or false, each reading that's marked as checked would
// have been the same without them.
fn needs_no_unchecked_telegram(reports: [Report]) -> Bool {
  checked = reports.filter(report => report.damage == :undamaged)
  without = readings_of(checked)
  readings_of(reports).all(reading => not reading.is_checked or without.has(reading))
}

// An unchecked telegram's time can decide whether a checked one is late. Even so, each reading
// that's marked as checked is one that the checked telegrams give by themselves, from one of them
// onward.
fn comes_from_checked_telegrams(reports: [Report]) -> Bool {
  checked = reports.filter(report => report.damage == :undamaged)
  var without = List<Reading>()
  for start in 0..checked.size { without += readings_of(checked[start..]) }
  readings_of(reports).all(reading => not reading.is_checked or without.has(reading))
}

// Puts the checked telegrams in order of time, and leaves the damaged ones where they are.
fn with_checked_in_order(take reports: List<Report>) -> List<Report> {
  checked =
    reports.filter(report => report.damage == :undamaged).sorted_by(report => report.hours())
  var next = 0
  for edit report in reports {
    if report.damage != :undamaged { continue }
    report = checked[next]
    next += 1
  }

  reports
}

test "no checked reading rests on an unchecked telegram" (sender: Sender, reports: List<Report>) {
  first = Report { sender, day: 1, level: 2000, form: :full }
  expect comes_from_checked_telegrams([first] + reports)
  expect needs_no_unchecked_telegram(with_checked_in_order([first] + reports))

  // One station's reports on one day are the likeliest to be restored from each other.
  close = reports.map(report => Report { ..report, sender, day: 1 })
  expect comes_from_checked_telegrams([first] + close)
  expect needs_no_unchecked_telegram([first] + close.map(report => Report { ..report, hour: 7 }))
}

test "an unchecked telegram's time can keep a checked one from being late" {
  newest = Report { sender: :thailand, day: 9, level: 1900, form: :full }
  damaged = Report { ..newest, day: 1, damage: :garbled_sum }
  older = Report { ..newest, day: 8, level: 2010 }
  short = Report { ..newest, form: :short }
  expect readings_of([newest, older, short]).last()?.value == :restored(19_000)

  feed = [newest, damaged, older, short]
  expect readings_of(feed).last()
    is some(Reading { value: :restored(20_000), is_checked: true, .. })
  expect comes_from_checked_telegrams(feed)
}

// Reads a feed as a run that starts from this levels file would, and brings the file up to date.
fn run_from(edit file: List<u8>, feed: Str) -> Findings {
  var saved = levels.parse(file), gauges = copy samples.gauges
  levels.resume(edit gauges, saved)
  var feed_decoder = Decoder.new(gauges)
  found = samples.decode_with(edit feed_decoder, feed)
  for (station, last) in levels.touched_by(found, feed_decoder.gauges) { saved[station] = last }
  for station, record in feed_decoder.gauges {
    expect (saved.get(station) else :never_had) == record.last
  }

  file = levels.to_csv(saved)
  found
}

fn without_lines(doubts: [Doubt]) -> List<(List<u8>, Reason, Station?)> {
  doubts.map(doubt => (copy doubt.word.bytes(), doubt.reason, doubt.station))
}

// Each Bool says whether a run ends after that report.
fn expect_same_in_runs(reports: [(Report, Bool)]) {
  var file = List<u8>(), feed = "", in_runs = Findings {}
  for at, (report, ends_run) in reports {
    feed.add(report.text())
    if not ends_run and at < reports.size - 1 { continue }
    found = run_from(edit file, feed)
    in_runs.readings += found.readings
    in_runs.doubts += found.doubts
    feed.clear()
  }

  in_one_run = decode(reports.map(((report, _)) => report.text()).join(""))
  expect in_runs.readings == in_one_run.readings
  expect without_lines(in_runs.doubts) == without_lines(in_one_run.doubts)
}

test "cutting a feed into runs that share their levels changes no reading, mark or doubt" (
  sender: Sender,
  reports: List<(Report, Bool)>,
) {
  firsts = Sender.all.map(each => (Report { sender: each, day: 1, level: 2000, form: :full }, true))
  expect_same_in_runs(reports)
  expect_same_in_runs(firsts + reports)

  // One station's reports on nearby days are the likeliest to be restored, late or forgotten.
  close = reports.map(((report, ends_run)) => {
    (Report { ..report, sender, day: report.day % 3 + 1 }, ends_run)
  })

  expect_same_in_runs(firsts + close)
}
