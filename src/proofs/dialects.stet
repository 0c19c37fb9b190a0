// What the decoder's proofs need to know of the state tables. The build tries every case.
part of dialects

pub const digits: List<Digit> = [0, 1, 2, 3, 4, 5, 6, 7, 8, 9]

// Tries a rule on every dialect, kind of group and first digit of the next.
//
// Each rule still needs a constant for this, and a lemma that cites it. The build works out a
// constant, but a call is left to the prover, which can't get through placing's tables. That also
// rules out a single lemma that takes the rule as a parameter.
pub fn holds_everywhere(rule: fn(Dialect, Kind, Digit) -> Bool) -> Bool {
  Dialect.all.all(
    dialect => Kind.all.all(previous => digits.all(digit => rule(dialect, previous, digit)))
  )
}

fn is_sign_or_value(dialect: Dialect, previous: Kind, digit: Digit) -> Bool {
  kind = dialect.next(previous, digit) else return true
  dialect.is_sign_digit(digit) or kind is not :heading | :section_sign | :flow_sign
}

const has_only_signs_and_values: Bool = holds_everywhere(is_sign_or_value)

pub proof fn only_signs_hold_nothing(dialect: Dialect, previous: Kind, digit: Digit) {
  claim if dialect.next(previous, digit) is some(:heading | :section_sign | :flow_sign) {
    dialect.is_sign_digit(digit)
  }

  prove has_only_signs_and_values
  prove is_sign_or_value(dialect, previous, digit)
}

// What a body has at most one of.
pub type Single = level | rain

pub fn Single.has(self, kind: Kind) -> Bool {
  match self {
    :level => kind is :level | :short_level
    :rain => kind == :rain
  }
}

// Thailand sends its rain first, and its level right after the second section's sign. The others
// send them the other way around.
pub fn may_come_before(dialect: Dialect, single: Single, kind: Kind) -> Bool {
  match (single, kind) {
    (_, :heading) => true
    (:level, :rain | :evaporation | :air_temperature | :section_sign) => dialect == :thailand
    (:level, _) | (:rain, :rain | :evaporation) => false
    (:rain, :air_temperature) => dialect == :cambodia
    (:rain, _) => dialect != :thailand
  }
}

// Once a body is past the place for this, it never gets back to it.
fn keeps_in_order(dialect: Dialect, previous: Kind, digit: Digit, single: Single) -> Bool {
  kind = dialect.next(previous, digit) else return true
  may_come_before(dialect, single, previous)
    or not (single.has(kind) or may_come_before(dialect, single, kind))
}

const has_singles_in_order: Bool = Single.all.all(
  single => holds_everywhere(
    (dialect, previous, digit) => keeps_in_order(dialect, previous, digit, single)
  )
)

pub proof fn comes_once(dialect: Dialect, previous: Kind, digit: Digit, single: Single) {
  claim keeps_in_order(dialect, previous, digit, single)

  prove has_singles_in_order
}

pub fn Dialect.kind_before_rain(self) -> Kind {
  if self == :thailand { :heading } else { :section_sign }
}

// Rain has one place in a body. Only Cambodia's evaporation, which ends its body, has rain's digit
// and could move into that place.
fn keeps_rain_apart(dialect: Dialect, previous: Kind, digit: Digit) -> Bool {
  kind = dialect.next(previous, digit) else return true
  if dialect == :cambodia and previous == :evaporation { return false }
  if previous != dialect.kind_before_rain() { return kind != :rain }
  if kind != :rain { return not may_come_before(dialect, :rain, kind) }
  alike = dialect.next(:rain, digit) else return true
  dialect == :cambodia and alike == :evaporation
}

const has_rain_apart: Bool = holds_everywhere(keeps_rain_apart)

pub proof fn rain_is_apart(dialect: Dialect, previous: Kind, digit: Digit) {
  claim keeps_rain_apart(dialect, previous, digit)

  prove has_rain_apart
}
