// The two rules for a station that leaves out a dry day's rain. Neither applies to any other.
import ./dialects { Dialect, Kind }
import ./envelope { Envelope }
import ./findings { Reading }
import ./gauge { Gauge }
import ./placing { Placing }

// Returns the zero that a telegram implies by having no rain group.
//
// Without its sum, a telegram may be the ends of two, with their rain lost in between. Even with
// it, a false sign such as 91234 may have been the rain.
pub fn implied_zero(record: Gauge, opened: Envelope, places: Placing) -> Reading? {
  Envelope { station, time, is_checked, .. } = opened
  if not record.rain_left_out_if_dry or not is_checked or places.may_have(:rain) { return none }
  Reading { station, time, measurement: :rain, value: :implied, is_checked }
}

// Whether a group that's placed as rain could be the evaporation of a dry day. If anything follows
// it in the body, that's the evaporation, so the rain is sure.
pub fn is_unsure_rain(record: Gauge, dialect: Dialect, kind: Kind, ends_body: Bool) -> Bool {
  kind == :rain
    and ends_body
    and record.rain_left_out_if_dry
    and dialects.evaporation_is_like_rain(dialect)
}
