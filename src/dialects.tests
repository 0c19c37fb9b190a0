import ./samples

fn kinds_of(dialect: Dialect, digits: [Digit]) -> List<Kind>? {
  var kinds = List<Kind>()
  for digit in digits {
    kinds.push(try dialect.next(kinds.last() else :heading, digit))
  }

  kinds
}

test "a call sign chooses the dialect" {
  expect Dialect.with_call_sign("THA") == :thailand
  expect Dialect.with_call_sign(each("", "TH", "THAI", "tha", "THX")) is none
}

test "a first digit's meaning depends on the country" {
  expect kinds_of(:laos, [1]) == [:level]
  expect kinds_of(:thailand, [1]) == [:rain]
  expect kinds_of(:vietnam, [1]) == [:short_level]
}

test "a first digit's meaning depends on the section" {
  expect kinds_of(:laos, [1, 9, 1]) == [:level, :section_sign, :rain]
}

test "a first digit's meaning depends on the group before" {
  expect kinds_of(:laos, [8, 3]) == [:flow_sign, :flood_discharge]
  expect kinds_of(:cambodia, [3, 3]) == [:water_temperature, :air_temperature]
}

test "groups can be left out, but not reordered" {
  expect kinds_of(:laos, [1, 4]) == [:level, :water_temperature]
  expect kinds_of(:laos, [4, 1]) is none
  expect kinds_of(:laos, [1, 2]) is none
}

test "a digit that begins a sign never begins a value" {
  dialect = each(Dialect.all)
  for digit in 0..10 {
    for previous in Kind.all {
      kind = dialect.next(previous, digit) else continue
      expect (kind is :section_sign | :flow_sign) == dialect.is_sign_digit(digit)
    }
  }
}

test "a telegram can't have the same kind of group twice" {
  dialect = each(Dialect.all)
  var bodies: List<List<Kind>> = [[:heading]]
  while bodies.pop() is some(body) {
    for digit in 0..10 {
      kind = dialect.next(body[body.size - 1], digit) else continue
      expect not body.has(kind)
      bodies.push(body + [kind])
    }
  }
}

test "evaporation is like rain just where the table gives them the same digit" {
  dialect = each(Dialect.all)
  rows = dialect.rows()
  rain = rows.first_where(one => one.kind == :rain) else panic("each dialect has rain")
  expect evaporation_is_like_rain(dialect)
    == rows.any(one => one.kind == :evaporation and one.digit == rain.digit)
}

test "no row hides another" {
  dialect = each(Dialect.all)
  for each_row in dialect.rows() {
    for previous in each_row.after {
      expect dialect.next(previous, each_row.digit) == each_row.kind
    }
  }
}

// README.md's table of dialects. A body takes at most one choice from each part, in order. It needs
// the section's sign before anything from the second section.
data Layout { first: List<Str>, sign: Digit, second: List<Str> }

fn layout(dialect: Dialect) -> Layout {
  match dialect {
    :myanmar => Layout {
      first: ["1 level|2 short_level", "3 discharge", "4 water_temperature"],
      sign: 6,
      second: ["3 rain", "4 air_temperature"],
    }
    :laos => Layout {
      first: [
        "1 level|2 short_level",
        "3 discharge|8 flow_sign 3 flood_discharge",
        "4 water_temperature",
      ],
      sign: 9,
      second: ["1 rain", "2 evaporation", "4 air_temperature"],
    }
    :thailand => Layout {
      first: ["1 rain", "2 evaporation", "3 air_temperature"],
      sign: 5,
      second: ["1 level|2 short_level", "3 discharge"],
    }
    :cambodia => Layout {
      first: [
        "0 level|1 short_level",
        "2 discharge|6 flow_sign 2 reverse_discharge",
        "3 water_temperature|3 water_temperature 3 air_temperature",
      ],
      sign: 7,
      second: ["0 rain|0 rain 0 evaporation"],
    }
    :vietnam => Layout {
      first: ["2 level|1 short_level", "4 discharge|7 flow_sign 4 reverse_discharge"],
      sign: 8,
      second: ["2 rain", "5 air_temperature"],
    }
  }
}

fn with_choices(take starts: List<Text>, parts: [Str]) -> List<Text> {
  for part in parts {
    starts += starts.flat_map(start => part.split('|').map(choice => "{start} {choice}"))
  }

  starts
}

test "each table allows just the bodies that README.md gives" {
  dialect = each(Dialect.all)
  Layout { first, sign, second } = layout(dialect)
  firsts = with_choices([""], first)
  expected = firsts + with_choices(firsts.map(body => "{body} {sign} section_sign"), second)

  // A flow sign with nothing after it is allowed too, and says nothing.
  bodies = samples.all_bodies(dialect).filter(body => body.last()?.1 != :flow_sign)
  expect Set.of(bodies.map(body => body.map(((digit, kind)) => " {digit} {kind}").join("")))
    == Set.of(expected)
}
