// Checks the groups around a telegram's body, which say whose it is and whether its sum is right.
//
//   MMYYY SSSSS DDHHN   the heading: month and year, station, then day, hour and the body's size
//   …                   the body
//   SSSSS DDHHN CCCCC   the closing: those two again, and the last five digits of the sum of all
//                       the groups before
//
// The repeats keep the start of one telegram from being joined to the end of another.
import time
import ./dialects { Dialect }
import ./placing { Count }
import ./stations { Station }
import ./words { Group, first_digit }

pub const heading_size = 3
pub const closing_size = 3

pub type Fault = bad_heading | bad_closing | too_many_groups | wrong_sum

pub data Envelope {
  station: Station,
  time: Moment,
  dropped: Count,    // How many of the body's groups never arrived.
  is_checked: Bool,  // Whether it's checkable. If so, its sum is right.
}

// A group that arrived garbled is none.
pub fn open(dialect: Dialect, groups: [Group?]) -> Envelope fails Fault {
  // Both ends of the telegram name the station, and it's one of this country's.
  claim if succeeds {
    groups.size >= 6
      and groups[1] == result.station
      and groups[groups.size - 3] == result.station
      and result.station / 10_000 == dialect.country
  }

  // Each group that the heading counts has either arrived or been counted as dropped.
  claim if succeeds {
    groups[2] is some(stamp) and groups.size - 6 + result.dropped == stamp % 10
  }

  // Nothing else is refused, and the time is the heading's. It's marked as checked just when it's
  // checkable, and then its sum is right.
  claim succeeds == is_sound(dialect, groups)
  claim if succeeds { result.time == time_in(dialect, groups) }
  claim if succeeds { result.is_checked == is_checkable(groups) }

  [some(month), some(number), some(stamp), ..] = groups else fail :bad_heading
  station = Station.of(number) else fail :bad_heading
  if first_digit(station) != dialect.country { fail :bad_heading }
  time_sent = read_time(dialect, month, stamp) else fail :bad_heading

  body_size = groups.size - heading_size - closing_size
  if body_size < 0 { fail :bad_closing }
  closing = groups[heading_size + body_size..]
  if closing[0] != number or closing[1] != stamp { fail :bad_closing }

  dropped = Count.of(stamp % 10 - body_size) else fail :too_many_groups
  is_checked = dropped == 0 and groups.all(group => group is not none)
  if is_checked and closing[2] != check_sum(groups[..groups.size - 1]) { fail :wrong_sum }
  Envelope { station, time: time_sent, dropped, is_checked }
}

// Changing any one group changes this.
fn check_sum(groups: [Group?]) -> Group? {
  claim if every group in groups { group is not none } { result == total(groups) % 100_000 }

  var sum: Group = 0
  for group in groups { sum = (sum + try group) % 100_000 }
  sum
}

// Reads MMYYY and DDHHN, which are in the country's own calendar and time zone.
fn read_time(dialect: Dialect, month: Group, stamp: Group) -> Moment? {
  year = 2000 + month % 1000 - dialect.era_offset
  date = try time.Date.of(year, month / 1000, stamp / 1000)
  hour = stamp / 10 % 100
  if hour > 23 { return none }
  date.start_of_day() + 1h * hour - 1m * dialect.utc_offset
}

// Whether the heading can be read, the closing repeats it, the body is no longer than it says, and
// the sum is right if it can be checked.
pub spec fn is_sound(dialect: Dialect, groups: [Group?]) -> Bool {
  [_, some(station), some(stamp), _, _, _, ..] = groups else return false
  last = groups.size - 1
  station / 10_000 == dialect.country
    and time_in(dialect, groups) is not none
    and groups[last - 2] == station
    and groups[last - 1] == stamp
    and groups.size - 6 <= stamp % 10
    and (not is_checkable(groups) or groups[last] == total(groups[..last]) % 100_000)
}

// Whether the sum can be checked: every group that the heading counts has arrived, and all of them
// are numbers. The body can still be damaged, since a false sign such as 91234 is a number.
pub spec fn is_checkable(groups: [Group?]) -> Bool {
  [_, _, some(stamp), ..] = groups else return false
  groups.size - 6 == stamp % 10 and every group in groups { group is not none }
}

pub spec fn time_in(dialect: Dialect, groups: [Group?]) -> Moment? {
  [some(month), _, some(stamp), ..] = groups else return none
  read_time(dialect, month, stamp)
}

spec fn total(groups: [Group?]) -> Int { groups.sum(group => group else 0) }

// If any one group of a checkable telegram turns into another number, the telegram is refused.
pub proof fn changed_group_is_noticed(dialect: Dialect, groups: [Group?], at: Int, other: Group) {
  require is_sound(dialect, groups) and is_checkable(groups),
    0 <= at < groups.size,
    groups[at] != other
  claim not is_sound(dialect, groups.with_item_at(at, other))
}
