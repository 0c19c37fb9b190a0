const midnight = Moment.from_seconds(1_799_280_000)  // This is 7 January 2027, in UTC.

fn known(level: Level, is_checked: Bool = true, at: Moment = midnight) -> LastLevel {
  :known(Sighting { level, time: at, is_checked })
}

test "each station that has a time gets a row, in order of station" {
  var levels: Levels = Map()
  expect to_csv(levels) == header.bytes
  levels[61_301] = :forgotten(midnight + 24h)
  levels[41_001] = known(3001, at: midnight + 30m)
  levels[71_401] = :never_had
  levels[81_501] = known(480)
  levels[51_201] = known(1012, is_checked: false, at: midnight + 24h)
  expect to_csv(levels).utf8_lossy() == """
    station,time,level_m,checked
    41001,2027-01-07T00:30:00Z,9.147,yes
    51201,2027-01-08T00:00:00Z,10.120,no
    61301,2027-01-08T00:00:00Z,,
    81501,2027-01-07T00:00:00Z,-0.200,yes

    """
}

// A heading can give any year from 1457 to 2999.
type Minute = Int where -575 * 525_960 <= it <= 975 * 525_960

test "what's written is read back as it was" (rows: List<(Station, Minute, Level?, Bool)>) {
  var levels: Levels = Map()
  for (station, minute, level, is_checked) in rows {
    at = midnight + 1m * minute
    levels[station] = if level is some(last) { known(last, is_checked, at) } else { :forgotten(at) }
  }

  expect parse(to_csv(levels)) == levels
}

test "every level of every dialect is read back as it was" {
  var levels: Levels = Map()
  for station in 40_000..90_000 { levels[station] = known(station % 10_000 % 9999) }
  expect parse(to_csv(levels)) == levels
}

test "a file with no bytes or no rows has no levels" {
  expect parse(each("", header, header.trim())).is_empty()
}

test "a spreadsheet's file is read, with its columns in any order" {
  levels = parse(concat([
    "\u{feff}checked,level_m,time,station\r\n",
    "no,\"9.95\",2027-01-07T00:00:00Z,51201\r\n\r\n",
    ",,2027-01-07T00:00:59Z,41001",
  ]))

  expect levels.size == 2 and levels.get(51_201) == known(995, is_checked: false)
  expect levels.get(41_001) == :forgotten(midnight + 59s)
}

fn level_read(station: Station, meters: Str) -> Int? {
  levels = parse(header + "{station},2027-01-07T00:00:00Z,{meters},yes")
  :known(last) = try levels.get(station) else return none
  last.level
}

test "a level is rounded to its dialect's nearest step, and a tie goes up" {
  expect level_read(51_201, each("9", "9.0", "09.00", "9.004", "8.995")) == 900
  expect level_read(51_201, each("0", "-0", "-0.005")) == 0
  expect level_read(71_401, "99.984") == 9998
  expect level_read(81_501, each("-0.2", "-0.205", "-0.196")) == 480
  expect level_read(81_501, "-5.005") == 0 and level_read(81_501, "94.984") == 9998
  expect level_read(41_001, each("9.149", "9.15", "9.151")) == 3002
  expect level_read(41_001, "-0.001") == 0 and level_read(41_001, "30.475") == 9998
}

test "a level that its dialect couldn't send is refused" {
  (station, meters) = each(
    (51_201, "99.985"),
    (51_201, "-0.006"),
    (51_201, "9000000000"),
    (81_501, "94.985"),
    (81_501, "-5.006"),
    (41_001, "30.476"),
    (41_001, "-0.002"),
  )
  expect level_read(station, meters) fails BadLine { line: 2, problem: :level_out_of_range }
}

test "a level has to be a plain number" {
  meters = each(
    "9.1234",
    "9.1230",
    "9.",
    ".5",
    "-",
    "-.5",
    "+9",
    "--9",
    "9.-1",
    "1e1",
    " 9",
    "9 ",
    "9.1.2",
    "1_0",
    "\"9,5\"",
    "NaN",
    "٩",
    "99999999999999999999",
  )
  expect level_read(51_201, meters) fails BadLine { line: 2, problem: :bad_level }
}

// Puts the row after a good one and a blank line.
fn problem_in(row: Str) -> Problem? {
  _ = parse(header + "61301,2027-01-07T00:00:00Z,,\n\n{row}\n") catch BadLine(bad) {
    expect bad.line == 4
    return bad.problem
  }

  none
}

test "a time has to be real, and in the readings' form" {
  expect problem_in("51201,2028-02-29T23:59:59Z,9,yes") is none
  text = each(
    "",
    "2027-01-07",
    "2027-02-29T00:00:00Z",
    "2027-01-07T24:00:00Z",
    "2016-12-31T23:59:60Z",
    "2027-01-07 00:00:00Z",
    "2027-01-07t00:00:00z",
    "2027-01-07T00:00:00",
    "2027-01-07T00:00Z",
    "2027-01-07T00:00:00+00:00",
    "2027-01-07T00:00:00.000Z",
    "2027-01-07T00:00:00.5Z",
    "2027-01-07T00:00:00.500Z",
    "2027-1-7T00:00:00Z",
  )
  expect problem_in("51201,{text},{each("9,yes", ",")}") == :bad_time
}

test "a station has to be in a country, and there only once" {
  station = each("", "39999", "90000", "5120", "512010", "-51201", "Pakse")
  expect problem_in("{station},2027-01-07T00:00:00Z,9,yes") == :no_country
  expect problem_in("61301,2027-01-08T00:00:00Z,9,yes") == :station_twice
}

test "a level and its mark come together" {
  expect problem_in("51201,2027-01-07T00:00:00Z,{each("9,", ",yes", ",no")}") == :half_a_level
  expect problem_in("51201,2027-01-07T00:00:00Z,9,{each("Yes", "y", "true", "no ")}") == :bad_mark
}

test "a column can't be missing from the header or from a row" {
  text = each("\n", "station,time,level_m\n", "51201,2027-01-07T00:00:00Z,9,yes\n")
  expect parse(text) fails BadLine { line: 1, problem: :missing_column }
  expect parse(header + "51201,2027-01-07T00:00:00Z,9\n") fails csv.ParseError { line: 2, .. }
}

test "no other column is allowed, even if it's empty or has no name" {
  name = each("note", "", "Checked")
  row = each("", "51201,2027-01-07T00:00:00Z,9,yes,\n")
  expect parse("\nstation,time,level_m,checked,{name}\n{row}") fails BadLine {
    line: 2,
    problem: :other_column,
  }

  expect parse(header + "51201,2027-01-07T00:00:00Z,9,yes,{name}\n") fails csv.ParseError {
    line: 2,
    ..,
  }
}

test "a byte that isn't UTF-8 is refused by its line" {
  expect parse(concat([header, "51201,2027-01-07T00:00:00Z,9,y", [0xe9], "s\n"])) fails BadLine {
    line: 2,
    problem: :bad_mark,
  }
}

// Where a column goes among the others, its name and its cell.
data Column { place: u8, name: Text, cell: Text }

fn file_with(columns: [Column]) -> Text {
  ordered = columns.sorted_by(column => column.place)
  var out = csv.Writer.for_programs(',')
  out.write_row(ordered.map(column => column.name))
  out.write_row(ordered.map(column => column.cell))
  out.take_text()
}

fn sorted_cells(text: Str) -> List<Text> { csv.rows(text, ',').flat_map(row => row).sorted() }

test "whatever its columns, a file is refused by its line or has every cell written back" (
  places: [u8; 4],
  others: List<Column>,
) {
  own = [
    Column { place: places[0], name: "station", cell: "51201" },
    Column { place: places[1], name: "time", cell: "2027-01-07T00:00:00Z" },
    Column { place: places[2], name: "level_m", cell: "9.950" },
    Column { place: places[3], name: "checked", cell: "yes" },
  ]

  text = file_with(own + others)
  levels = parse(text) catch fault {
    expect not others.is_empty()
      and fault is BadLine { line: 1, .. } | csv.ParseError { line: 1, .. }
    return
  }

  expect sorted_cells(to_csv(levels).utf8_lossy()) == sorted_cells(text)
}
