const header = "station,allowed_change_cm_per_day\n"

test "each station gets a gauge in its country's dialect" {
  gauges = parse(header + "40000,0\n51201,50\n89999,99999\n")
  expect gauges.keys() == [40_000, 51_201, 89_999]
  expect gauges.keys().map(station => dialect_of(station)) == [:myanmar, :laos, :vietnam]
}

test "other columns are ignored" {
  expect parse("name,station,allowed_change_cm_per_day\r\nPakse,51201,50\r\n").has(51_201)
}

test "a station can't be listed twice" {
  expect parse(header + "51201,50\n51201,60\n") fails ListedTwice { station: 51_201 }
}

test "a wrong number is refused, and an allowed change has no default" {
  row = each("39999,50", "90000,50", "51201,-1", "51201,100000", "51201,", "51201,0.5")
  expect parse(header + row) fails csv.RecordError { line: 2, .. }
}

test "an empty file isn't a list of stations" {
  expect parse(each("", "station\n51201\n", "51201,50\n")) fails
}

const header_with_rain_left_out = "station,allowed_change_cm_per_day,rain_left_out_if_dry\n"

test "only yes sets rain_left_out_if_dry" {
  gauges =
    parse(header_with_rain_left_out + "51201,50,yes\n51202,50,no\n51203,50,\n51204,50,\"\"\n")
  expect gauges.values().map(record => record.rain_left_out_if_dry) == [true, false, false, false]
  expect parse(header + "51201,50\n").get(51_201)?.rain_left_out_if_dry == false
}

test "any other answer is refused by its column and line" {
  answer = each("true", "false", "1", "0", "y", "Yes", "NO", " yes", "no ", " ", "none", "null")
  expect parse(
    header_with_rain_left_out + "51201,50,yes\n51202,50,{answer}\n"
  ) fails csv.RecordError { column: "rain_left_out_if_dry", line: 3, .. }
}

test "a mistyped name is refused by its line, even beside the right one or with no rows" {
  names = each(
    " RAIN_LEFT_OUT_IF_DRY",
    "rain_left_out_if_dry\u{a0}",
    "\"rain_left_out_if_dry \"",
    "Rain_left_out_if_dry,rain_left_out_if_dry",
  )
  expect parse("\u{feff}\r\n{names},{header}") fails MistypedColumn { line: 2 }
}

test "any other misspelling is just another column" {
  name = each("rain left out if dry", "rain_left_out", "rain_left_out_if_dry_2", "Station")
  expect parse("{name},{header}yes,51201,50\n").get(51_201)?.rain_left_out_if_dry == false
}

table Space | text: Str {
  plain     | " "
  tab       | "\t"
  no_break  | "\u{a0}"
}

// A way to type the name `rain_left_out_if_dry`, and whether it goes before the other columns.
data Spelling {
  is_exact: Bool,
  before: List<Space>,
  capitals: List<u8>,
  after: List<Space>,
  is_first: Bool,
}

fn Spelling.name(self) -> Text {
  if @is_exact { return "rain_left_out_if_dry" }
  var letters = copy "rain_left_out_if_dry".bytes
  for place in @capitals {
    edit letter = letters[Int(place) % letters.size]
    letter = letter.upper_ascii()
  }

  @before.map(space => space.text).join("")
    + letters.utf8_lossy()
    + @after.map(space => space.text).join("")
}

test "however the column's name is typed, a yes counts or the file is refused with the right name" (
  spellings: List<Spelling>,
) {
  var names = "station,allowed_change_cm_per_day", row = "51201,50"
  for spelling in spellings {
    names = if spelling.is_first {
      "{spelling.name()},{names}"
    } else {
      "{names},{spelling.name()}"
    }

    row = if spelling.is_first { "yes,{row}" } else { "{row},yes" }
  }

  is_right = spellings.all(spelling => spelling.name() == "rain_left_out_if_dry")
  gauges = parse("{names}\n{row}\n") catch fault {
    if is_right {
      expect spellings.size > 1 and fault is csv.ParseError { line: 1, kind: :duplicate_column }
    } else {
      expect "{fault}".contains("line 1") and "{fault}".contains("rain_left_out_if_dry")
    }

    return
  }

  expect gauges.get(51_201)?.rain_left_out_if_dry == not spellings.is_empty()
  expect is_right
}
