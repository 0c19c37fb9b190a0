// What the decoder finds in a feed: readings, and doubts about the groups that it couldn't use.
import ./envelope
import ./gauge
import ./stations { Station }
import ./units { Measurement, Thousandths }
import ./words { Word }

// A missing reading holds no number, so it can't be mistaken for one. An implied one is the zero
// that a station means by leaving out its rain group.
pub type Value = observed(Thousandths) | restored(Thousandths) | implied | missing

pub data Reading {
  station: Station,
  time: Moment,
  measurement: Measurement,
  value: Value,
  is_checked: Bool,
}

pub type Reason =
  // These are about one group.
  | garbled
  | dropped
  | outside_telegram
  | meaning_unsure
  | next_to_gap
  | too_many_digits
  | no_last_level
  | no_level_fits
  | several_levels_fit
  // These are about all of a telegram, and are given for each of its groups.
  | bad_heading
  | bad_closing
  | too_many_groups
  | wrong_sum
  | unknown_station
  | not_in_table

pub table Reason.of_fault(fault: envelope.Fault) -> Reason {
  :bad_heading     => :bad_heading
  :bad_closing     => :bad_closing
  :too_many_groups => :too_many_groups
  :wrong_sum       => :wrong_sum
}

pub table Reason.of_refusal(refusal: gauge.Refusal) -> Reason {
  :too_many_digits    => :too_many_digits
  :no_last_level      => :no_last_level
  :no_level_fits      => :no_level_fits
  :several_levels_fit => :several_levels_fit
}

// The word is empty for a dropped group. The station is given only if it's certain.
pub data Doubt { word: Word, reason: Reason, station: Station? }

pub data Findings { readings: List<Reading> = [], doubts: List<Doubt> = [] }

pub fn Findings.doubt(edit self, word: Word, reason: Reason, station: Station? = none) {
  @doubts.push(Doubt { word, reason, station })
}
