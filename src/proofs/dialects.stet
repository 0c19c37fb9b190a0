// What the decoder's proofs need to know of the state tables. The build tries every case.
part of dialects

pub const digits: List<Digit> = [0, 1, 2, 3, 4, 5, 6, 7, 8, 9]

// Tries a rule on every dialect, kind of group and first digit of the next.
pub fn holds_everywhere(rule: fn(Dialect, Kind, Digit) -> Bool) -> Bool {
  Dialect.all.all(
    dialect => Kind.all.all(previous => digits.all(digit => rule(dialect, previous, digit)))
  )
}

fn is_sign_or_value(dialect: Dialect, previous: Kind, digit: Digit) -> Bool {
  kind = dialect.next(previous, digit) else return true
  dialect.is_sign_digit(digit) or kind is not :heading | :section_sign | :flow_sign
}

const has_only_signs_and_values: Bool = holds_everywhere(is_sign_or_value)

pub proof fn only_signs_hold_nothing(dialect: Dialect, previous: Kind, digit: Digit) {
  claim if dialect.next(previous, digit) is some(:heading | :section_sign | :flow_sign) {
    dialect.is_sign_digit(digit)
  }

  prove has_only_signs_and_values
  prove is_sign_or_value(dialect, previous, digit)
}

// Only Thailand sends anything before its level.
pub fn Dialect.may_come_before_level(self, kind: Kind) -> Bool {
  kind == :heading
    or (self == :thailand and kind is :rain | :evaporation | :air_temperature | :section_sign)
}

fn keeps_level_in_order(dialect: Dialect, previous: Kind, digit: Digit) -> Bool {
  kind = dialect.next(previous, digit) else return true
  dialect.may_come_before_level(previous)
    or not (kind is :level | :short_level or dialect.may_come_before_level(kind))
}

const has_levels_in_order: Bool = holds_everywhere(keeps_level_in_order)

pub proof fn level_comes_once(dialect: Dialect, previous: Kind, digit: Digit) {
  claim keeps_level_in_order(dialect, previous, digit)

  prove has_levels_in_order
}

// Thailand sends its rain first. The others send it right after the second section's sign.
pub fn Dialect.may_come_before_rain(self, kind: Kind) -> Bool {
  match kind {
    :heading => true
    :rain | :evaporation => false
    :air_temperature => self == :cambodia
    else => self != :thailand
  }
}

fn keeps_rain_in_order(dialect: Dialect, previous: Kind, digit: Digit) -> Bool {
  kind = dialect.next(previous, digit) else return true
  dialect.may_come_before_rain(previous)
    or not (kind == :rain or dialect.may_come_before_rain(kind))
}

const has_rain_in_order: Bool = holds_everywhere(keeps_rain_in_order)

pub proof fn rain_comes_once(dialect: Dialect, previous: Kind, digit: Digit) {
  claim keeps_rain_in_order(dialect, previous, digit)

  prove has_rain_in_order
}

pub fn Dialect.kind_before_rain(self) -> Kind {
  if self == :thailand { :heading } else { :section_sign }
}

// Rain has one place in a body. Only Cambodia's evaporation, which ends its body, has rain's digit
// and could move into that place.
fn keeps_rain_apart(dialect: Dialect, previous: Kind, digit: Digit) -> Bool {
  kind = dialect.next(previous, digit) else return true
  if dialect == :cambodia and previous == :evaporation { return false }
  if previous != dialect.kind_before_rain() { return kind != :rain }
  if kind != :rain { return not dialect.may_come_before_rain(kind) }
  alike = dialect.next(:rain, digit) else return true
  dialect == :cambodia and alike == :evaporation
}

const has_rain_apart: Bool = holds_everywhere(keeps_rain_apart)

pub proof fn rain_is_apart(dialect: Dialect, previous: Kind, digit: Digit) {
  claim keeps_rain_apart(dialect, previous, digit)

  prove has_rain_apart
}
