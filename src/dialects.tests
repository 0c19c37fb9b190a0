fn kinds_of(dialect: Dialect, digits: [Digit]) -> List<Kind>? {
  var kinds = List<Kind>()
  for digit in digits {
    kinds.push(try dialect.next(kinds.last() else :heading, digit))
  }

  kinds
}

test "a call sign chooses the dialect" {
  expect Dialect.with_call_sign("THA") == :thailand
  expect Dialect.with_call_sign(each("", "TH", "THAI", "tha", "THX")) is none
}

test "a first digit's meaning depends on the country" {
  expect kinds_of(:laos, [1]) == [:level]
  expect kinds_of(:thailand, [1]) == [:rain]
  expect kinds_of(:vietnam, [1]) == [:short_level]
}

test "a first digit's meaning depends on the section" {
  expect kinds_of(:laos, [1, 9, 1]) == [:level, :section_sign, :rain]
}

test "a first digit's meaning depends on the group before" {
  expect kinds_of(:laos, [8, 3]) == [:flow_sign, :flood_discharge]
  expect kinds_of(:cambodia, [3, 3]) == [:water_temperature, :air_temperature]
}

test "groups can be left out, but not reordered" {
  expect kinds_of(:laos, [1, 4]) == [:level, :water_temperature]
  expect kinds_of(:laos, [4, 1]) is none
  expect kinds_of(:laos, [1, 2]) is none
}

test "a digit that begins a sign never begins a value" {
  dialect = each(Dialect.all)
  for digit in 0..10 {
    for previous in Kind.all {
      kind = dialect.next(previous, digit) else continue
      expect (kind is :section_sign | :flow_sign) == dialect.is_sign_digit(digit)
    }
  }
}

test "a telegram can't have the same kind of group twice" {
  dialect = each(Dialect.all)
  var bodies: List<List<Kind>> = [[:heading]]
  while bodies.pop() is some(body) {
    for digit in 0..10 {
      kind = dialect.next(body[body.size - 1], digit) else continue
      expect not body.has(kind)
      bodies.push(body + [kind])
    }
  }
}

test "no row hides another" {
  dialect = each(Dialect.all)
  for each_row in dialect.rows() {
    for previous in each_row.after {
      expect dialect.next(previous, each_row.digit) == each_row.kind
    }
  }
}
