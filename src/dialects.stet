// The dialects, and the state table of each.
//
// A table's state is the kind of the group before. Given that and a group's first digit, it says
// what kind of group this is, which is then the next state.
import ./words { Digit }

part proofs/dialects

// `country` is the first digit of its stations' numbers. Its clocks are `utc_offset` minutes ahead
// of UTC, and its years `era_offset` ahead of the common era.
pub table Dialect | call_sign: Str | country: Digit | utc_offset: Int | era_offset: Int {
  myanmar         | "MMR"          | 4              | 390             | 0
  laos            | "LAO"          | 5              | 420             | 0
  thailand        | "THA"          | 6              | 420             | 543
  cambodia        | "KHM"          | 7              | 420             | 0
  vietnam         | "VNM"          | 8              | 420             | 0
}

pub fn Dialect.with_call_sign(word: [u8]) -> Dialect? {
  Dialect.all.first_where(dialect => dialect.call_sign.bytes == word)
}

// A sign holds no value, and is its first digit five times over.
pub type Kind =
  | heading
  | section_sign
  | flow_sign  // It changes the meaning of a discharge that comes right after it.
  | level
  | short_level  // Its leading digits are omitted.
  | discharge
  | flood_discharge
  | reverse_discharge
  | water_temperature
  | air_temperature
  | rain
  | evaporation

// A group that begins with `digit` is of this kind, if the one before it is listed in `after`.
data Row { digit: Digit, kind: Kind, after: List<Kind> }

fn row(digit: Digit, kind: Kind, after: [Kind]) -> Row { Row { digit, kind, after } }

const up_to_level: List<Kind> = [:heading, :level, :short_level]
const up_to_flow: List<Kind> = up_to_level + [:discharge, :flood_discharge, :reverse_discharge]

const myanmar: List<Row> = [
  row(1, :level, after: [:heading]),
  row(2, :short_level, after: [:heading]),
  row(3, :discharge, after: up_to_level),
  row(4, :water_temperature, after: up_to_flow),
  row(6, :section_sign, after: up_to_flow + [:water_temperature]),
  row(3, :rain, after: [:section_sign]),
  row(4, :air_temperature, after: [:section_sign, :rain]),
]

// The flow sign is for a flood that's too large for four digits.
const laos: List<Row> = [
  row(1, :level, after: [:heading]),
  row(2, :short_level, after: [:heading]),
  row(3, :discharge, after: up_to_level),
  row(8, :flow_sign, after: up_to_level),
  row(3, :flood_discharge, after: [:flow_sign]),
  row(4, :water_temperature, after: up_to_flow),
  row(9, :section_sign, after: up_to_flow + [:water_temperature]),
  row(1, :rain, after: [:section_sign]),
  row(2, :evaporation, after: [:section_sign, :rain]),
  row(4, :air_temperature, after: [:section_sign, :rain, :evaporation]),
]

const thailand: List<Row> = [
  row(1, :rain, after: [:heading]),
  row(2, :evaporation, after: [:heading, :rain]),
  row(3, :air_temperature, after: [:heading, :rain, :evaporation]),
  row(5, :section_sign, after: [:heading, :rain, :evaporation, :air_temperature]),
  row(1, :level, after: [:section_sign]),
  row(2, :short_level, after: [:section_sign]),
  row(3, :discharge, after: [:section_sign, :level, :short_level]),
]

// The flow sign is for the months when the Tonle Sap runs backward.
const cambodia: List<Row> = [
  row(0, :level, after: [:heading]),
  row(1, :short_level, after: [:heading]),
  row(2, :discharge, after: up_to_level),
  row(6, :flow_sign, after: up_to_level),
  row(2, :reverse_discharge, after: [:flow_sign]),
  row(3, :water_temperature, after: up_to_flow),
  row(3, :air_temperature, after: [:water_temperature]),
  row(7, :section_sign, after: up_to_flow + [:water_temperature, :air_temperature]),
  row(0, :rain, after: [:section_sign]),
  row(0, :evaporation, after: [:rain]),
]

// The flow sign is for a rising tide.
const vietnam: List<Row> = [
  row(2, :level, after: [:heading]),
  row(1, :short_level, after: [:heading]),
  row(4, :discharge, after: up_to_level),
  row(7, :flow_sign, after: up_to_level),
  row(4, :reverse_discharge, after: [:flow_sign]),
  row(8, :section_sign, after: up_to_flow),
  row(2, :rain, after: [:section_sign]),
  row(5, :air_temperature, after: [:section_sign, :rain]),
]

// Whether rain and evaporation have the same first digit, so that only their order tells them
// apart.
pub table evaporation_is_like_rain(dialect: Dialect) -> Bool {
  :cambodia                                  => true
  :myanmar or :laos or :thailand or :vietnam => false
}

fn Dialect.rows(self) -> [Row] {
  match self {
    :myanmar => myanmar
    :laos => laos
    :thailand => thailand
    :cambodia => cambodia
    :vietnam => vietnam
  }
}

// Returns the kind of a group that begins with `digit`, or none if no such group can come here.
pub fn Dialect.next(self, previous: Kind, digit: Digit) -> Kind? {
  @rows().first_where(each => each.digit == digit and each.after.has(previous))?.kind
}

// Whether this dialect keeps a first digit for a sign.
pub fn Dialect.is_sign_digit(self, digit: Digit) -> Bool {
  sign_digits[Int(self)] & (1 << digit) != 0
}

// Each dialect's, with a bit for each digit.
const sign_digits: List<Int> = Dialect.all.map(dialect => {
  signs = dialect.rows().filter(each => each.kind is :section_sign | :flow_sign)
  signs.sum(sign => 1 << sign.digit)
})
