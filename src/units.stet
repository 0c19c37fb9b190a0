// What each kind of group measures, and how its four digits become a value in a uniform unit.
import ./dialects { Dialect, Kind }
import ./words { Field }

pub table Measurement | symbol: Str {
  level               | "m"
  discharge           | "m3/s"
  water_temperature   | "degC"
  air_temperature     | "degC"
  rain                | "mm"
  evaporation         | "mm"
}

// A value in thousandths of its measurement's uniform unit.
pub type Thousandths = Int where -100_000_000 <= it <= 100_000_000

// A field is worth (field - zero) * numerator / denominator thousandths.
pub table Unit           | numerator: Int | denominator: Int | zero: Field {
  centimeters            | 10             | 1                | 0
  centimeters_plus_500   | 10             | 1                | 500
  hundredths_of_a_foot   | 3048           | 1000             | 0
  ones                   | 1000           | 1                | 0
  tens                   | 10_000         | 1                | 0
  tens_upstream          | -10_000        | 1                | 0
  tenths                 | 100            | 1                | 0
  hundreds_of_cubic_feet | 28_316_846_592 | 10_000_000       | 0
  tenths_of_fahrenheit   | 500            | 9                | 320
  hundredths_of_an_inch  | 254            | 1                | 0
}

// Tidal gauges in the delta can fall below their zero, so Vietnam adds five meters to its levels.
pub table usual_unit(dialect: Dialect, measurement: Measurement) -> Unit {
  :myanmar              | :level                                 => :hundredths_of_a_foot
  :vietnam              | :level                                 => :centimeters_plus_500
  _                     | :level                                 => :centimeters
  :myanmar              | :discharge                             => :hundreds_of_cubic_feet
  :cambodia or :vietnam | :discharge                             => :tens
  _                     | :discharge                             => :ones
  :myanmar              | :water_temperature or :air_temperature => :tenths_of_fahrenheit
  _                     | :water_temperature or :air_temperature => :tenths
  :myanmar              | :rain                                  => :hundredths_of_an_inch
  :cambodia             | :rain                                  => :ones
  _                     | :rain or :evaporation                  => :tenths
}

// Returns what a kind of group measures, and in what unit. A sign measures nothing.
pub fn meaning(dialect: Dialect, kind: Kind) -> (Measurement, Unit)? {
  measurement: Measurement = match kind {
    :heading | :section_sign | :flow_sign => return none
    :flood_discharge => return (:discharge, :tens)
    :reverse_discharge => return (:discharge, :tens_upstream)
    :level | :short_level => :level
    :discharge => :discharge
    :water_temperature => :water_temperature
    :air_temperature => :air_temperature
    :rain => :rain
    :evaporation => :evaporation
  }

  (measurement, usual_unit(dialect, measurement))
}

pub fn Unit.convert(self, field: Field) -> Thousandths {
  // The result is the nearest thousandth to the exact value.
  claim 2 * (result * @denominator - (field - @zero) * @numerator).abs() <= @denominator

  scaled = (field - @zero) * @numerator
  if @denominator == 1 { return scaled }
  (2 * scaled + @denominator).floor_div(2 * @denominator)
}
