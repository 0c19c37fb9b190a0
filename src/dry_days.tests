// Tests stations with `rain_left_out_if_dry`. damage.tests tries every body of every
// dialect.
import server/scenarios { read_file, run_command, write_file }
import ./decoder { Decoder }
import ./findings { Value }
import ./levels
import ./report
import ./runs { expect_findings, refusal, with_levels, with_tool }
import ./samples { list_with_rain_left_out, telegram }

// The stations file

test "only a station with rain_left_out_if_dry gets an implied zero" with scenarios {
  stations_file = """
    rain_left_out_if_dry,station,allowed_change_cm_per_day
    yes,51201,50
    no,51202,50
    ,51203,50
    """
  feed = """
    LAO 01027 51201 07072 10995 33120 51201 07072 61688=
    LAO 01027 51202 07071 10410 51202 07071 27983=
    LAO 01027 51203 07071 10233 51203 07071 27808=
    """
  readings = """
    51201,2027-01-07T00:00:00Z,level,9.950,m,observed,yes
    51201,2027-01-07T00:00:00Z,discharge,3120.000,m3/s,observed,yes
    51201,2027-01-07T00:00:00Z,rain,0.000,mm,implied,yes
    51202,2027-01-07T00:00:00Z,level,4.100,m,observed,yes
    51203,2027-01-07T00:00:00Z,level,2.330,m,observed,yes
    """
  with_tool(stations_file, () => expect_findings(feed, readings))
}

test "a wrong rain_left_out_if_dry is refused by its column and line" with scenarios {
  stations_file = """
    station,allowed_change_cm_per_day,rain_left_out_if_dry
    51201,50,yes
    51202,50,true
    """
  with_tool(stations_file, () => {
    expect run_command(
      "--stations stations",
      input: "LAO 01027 51201 07071 10995 51201 07071 28566=",
    )
      == refusal(
        "stations: rain_left_out_if_dry: must be one of the allowed values (yes, no), on line 3"
      )
  })
}

test "capitals or spaces in the name rain_left_out_if_dry are refused" with scenarios {
  stations_file = each(
    "station,allowed_change_cm_per_day,Rain_left_out_if_dry\n51201,50,yes\n",
    "station,rain_left_out_if_dry ,allowed_change_cm_per_day\n51201,yes,50\n",
  )
  with_tool(stations_file, () => {
    expect run_command(
      "--stations stations",
      input: "LAO 01027 51201 07071 10995 51201 07071 28566=",
    )
      == refusal(
        "stations: line 1: write rain_left_out_if_dry in small letters, with no spaces around it"
      )
  })
}

// When a zero is implied

test "an implied zero comes after its telegram's other readings, in every dialect" with scenarios {
  feed = """
    MMR 01027 41001 07074 11000 30010 66666 40860 41001 07074 45713=
    LAO 01027 51201 07073 10995 99999 20042 51201 07073 48611=
    THA 01570 61301 07073 30285 55555 10730 61301 07073 34888=
    KHM 01027 71401 07072 00640 30250 71401 07072 88863=
    VNM 01027 81501 07073 20620 88888 50301 81501 07073 37984=
    """
  readings = """
    41001,2027-01-07T00:30:00Z,level,3.048,m,observed,yes
    41001,2027-01-07T00:30:00Z,discharge,28.317,m3/s,observed,yes
    41001,2027-01-07T00:30:00Z,air_temperature,30.000,degC,observed,yes
    41001,2027-01-07T00:30:00Z,rain,0.000,mm,implied,yes
    51201,2027-01-07T00:00:00Z,level,9.950,m,observed,yes
    51201,2027-01-07T00:00:00Z,evaporation,4.200,mm,observed,yes
    51201,2027-01-07T00:00:00Z,rain,0.000,mm,implied,yes
    61301,2027-01-07T00:00:00Z,air_temperature,28.500,degC,observed,yes
    61301,2027-01-07T00:00:00Z,level,7.300,m,observed,yes
    61301,2027-01-07T00:00:00Z,rain,0.000,mm,implied,yes
    71401,2027-01-07T00:00:00Z,level,6.400,m,observed,yes
    71401,2027-01-07T00:00:00Z,water_temperature,25.000,degC,observed,yes
    71401,2027-01-07T00:00:00Z,rain,0.000,mm,implied,yes
    81501,2027-01-07T00:00:00Z,level,1.200,m,observed,yes
    81501,2027-01-07T00:00:00Z,air_temperature,30.100,degC,observed,yes
    81501,2027-01-07T00:00:00Z,rain,0.000,mm,implied,yes
    """
  with_tool(list_with_rain_left_out, () => expect_findings(feed, readings))
}

test "an empty body or section implies a dry day, even with no end sign" with scenarios {
  feed = """
    LAO 01027 51201 07070 51201 07070 17569=
    KHM 01027 71401 07071 77777 71401 07071 35748=
    THA 01570 61301 07072 55555 10730 61301 07072 04601
    """
  readings = """
    51201,2027-01-07T00:00:00Z,rain,0.000,mm,implied,yes
    71401,2027-01-07T00:00:00Z,rain,0.000,mm,implied,yes
    61301,2027-01-07T00:00:00Z,level,7.300,m,observed,yes
    61301,2027-01-07T00:00:00Z,rain,0.000,mm,implied,yes
    """
  with_tool(list_with_rain_left_out, () => expect_findings(feed, readings))
}

test "a late or repeated telegram implies a checked zero, even beside an unchecked level"
    with scenarios {
  feed = """
    LAO 01027 51201 08071 20012 51201 08071 39583=
    LAO 01027 51201 08071 20012 51201 08071 39583=
    LAO 01027 51201 06071 10980 51201 06071 26551=
    """
  readings = """
    51201,2027-01-08T00:00:00Z,level,10.120,m,restored,no
    51201,2027-01-08T00:00:00Z,rain,0.000,mm,implied,yes
    51201,2027-01-08T00:00:00Z,level,10.120,m,restored,no
    51201,2027-01-08T00:00:00Z,rain,0.000,mm,implied,yes
    51201,2027-01-06T00:00:00Z,level,9.800,m,observed,yes
    51201,2027-01-06T00:00:00Z,rain,0.000,mm,implied,yes
    """
  with_tool(list_with_rain_left_out, () => {
    write_file("levels.csv", levels.header + "51201,2027-01-07T00:00:00Z,9.950,no\n")
    expect_findings(feed, readings, arguments: with_levels)
    expect read_file("levels.csv") == levels.header + "51201,2027-01-08T00:00:00Z,10.120,no\n"
  })
}

test "a refused telegram implies nothing, but one with a doubtful level does" with scenarios {
  feed = """
    LAO 01027 51201 06071 10995 51201 06071 26567=
    LAO 01027 51201 07072 33120 10995 51201 07072 61688=
    LAO 01027 51299 07071 10995 51299 07071 28762=
    LAO 01027 51201 08071 20012 51201 08071 39583=
    """
  with_tool(list_with_rain_left_out, () => {
    run = run_command("--stations stations", input: feed)
    expect run.exit_code == 1 and run.stderr.ends_with("4,20012,51201,no_last_level\n")
    expect run.stdout
      == report.readings_header + "51201,2027-01-08T00:00:00Z,rain,0.000,mm,implied,yes\n"
  })
}

// When it isn't

// The rain readings that a telegram gives, if its Lao station leaves out a dry day's rain.
fn rain_readings(feed: Str) -> List<(Value, Bool)> {
  var decoder = Decoder.new(samples.gauges_with_rain_left_out)
  rains = samples.decode_with(edit decoder, feed).readings.filter(each => each.measurement == :rain)
  rains.map(reading => (reading.value, reading.is_checked))
}

test "a rain group is read as any other station's, except in Cambodia" with scenarios {
  feed = """
    MMR 01027 41001 07072 66666 30050 41001 07072 93889=
    LAO 01027 51201 07073 10995 99999 10000 51201 07073 38569=
    THA 01570 61301 07073 10125 55555 10730 61301 07073 14728=
    KHM 01027 71401 07072 77777 00012 71401 07072 35762=
    VNM 01027 81501 07072 88888 20003 81501 07072 87064=
    """
  readings = """
    41001,2027-01-07T00:30:00Z,rain,12.700,mm,observed,yes
    51201,2027-01-07T00:00:00Z,level,9.950,m,observed,yes
    51201,2027-01-07T00:00:00Z,rain,0.000,mm,observed,yes
    61301,2027-01-07T00:00:00Z,rain,12.500,mm,observed,yes
    61301,2027-01-07T00:00:00Z,level,7.300,m,observed,yes
    81501,2027-01-07T00:00:00Z,rain,0.300,mm,observed,yes
    """
  doubts = "4,00012,71401,meaning_unsure"
  with_tool(list_with_rain_left_out, () => expect_findings(feed, readings, doubts))
}

test "rain that wasn't taken stays missing" {
  expect rain_readings(telegram(51_201, "99999 {each("1////", "19999")}")) == [(:missing, true)]
}

test "a rain group that's garbled, dropped or doubtful implies nothing" {
  (sent, arrived) =
    each(("10125", "1?125"), ("10125 ", ""), ("10125 ", "10125"), ("99999 ", ""), ("20042 ", ""))
  expect rain_readings(telegram(51_201, "99999 10125 20042").replace(sent, arrived)) == []
}

test "a dry telegram implies nothing either, if what it lost could have been rain" {
  expect rain_readings(telegram(51_201, "10845 33120 99999").replace("33120 ", "")) == []
  expect rain_readings(telegram(51_201, "10845 99999 20042").replace("20042", each("2?042", "")))
    == []
}

test "a telegram whose sum can't be checked implies nothing, even if it had no room for rain" {
  expect rain_readings(telegram(51_201, "33120 40254").replace("33120", each("33?20", ""))) == []
  expect rain_readings("LAO 01027 51201 07070 51201 07070 1756?=") == []
}

test "a damaged telegram implies no zero, whether or not it had room for rain" with scenarios {
  feed = """
    LAO 01027 51201 07072 10995 33?20 51201 07072 61688=
    LAO 01027 51201 08073 10995 99999 10?25 51201 08073 40694=
    """
  readings = """
    51201,2027-01-07T00:00:00Z,level,9.950,m,observed,no
    51201,2027-01-08T00:00:00Z,level,9.950,m,observed,no
    """
  doubts = """
    1,33?20,51201,garbled
    2,10?25,51201,garbled
    """
  with_tool(list_with_rain_left_out, () => expect_findings(feed, readings, doubts))
}

test "an outage that joins a report to its correction doesn't turn their rain into a zero"
    with scenarios {
  // These were sent as 10995 33120 99999 10125, and then 10995 99999 10125 40300.
  feed = """
    LAO 01027 51201 07074 10995 33120 40300 51201 07074 78996=
    LAO 01027 51201 08071 11012 51201 08071 30583=
    """
  readings = """
    51201,2027-01-08T00:00:00Z,level,10.120,m,observed,yes
    51201,2027-01-08T00:00:00Z,rain,0.000,mm,implied,yes
    """
  doubts = """
    1,10995,51201,next_to_gap
    1,33120,51201,meaning_unsure
    1,40300,51201,meaning_unsure
    1,,51201,dropped
    """
  with_tool(list_with_rain_left_out, () => expect_findings(feed, readings, doubts))
}

test "a zero is implied only if its telegram's sum is checked, which noise doesn't prevent"
    with scenarios {
  feed = """
    LAO 01027 51201 07072 10995 33?20 51201 07072 61688=
    THA 01570 61301 07072 55555 10900 61301 07072 04?71=
    LAO 01027 51201 08071 20012 XX 51201 08071 39583=
    """
  readings = """
    51201,2027-01-07T00:00:00Z,level,9.950,m,observed,no
    61301,2027-01-07T00:00:00Z,level,9.000,m,observed,no
    51201,2027-01-08T00:00:00Z,level,10.120,m,restored,no
    51201,2027-01-08T00:00:00Z,rain,0.000,mm,implied,yes
    """
  doubts = """
    1,33?20,51201,garbled
    2,04?71,61301,garbled
    3,XX,,garbled
    """
  with_tool(list_with_rain_left_out, () => expect_findings(feed, readings, doubts))
}

test "with a right sum, a false sign keeps the zero back only if it could have been the rain" {
  expect rain_readings(telegram(51_201, "99999 91234")) == []
  expect rain_readings(telegram(51_201, "10845 91234")) == [(:implied, true)]
}

test "a false sign is listed, and the zero is implied if it couldn't have been rain"
    with scenarios {
  feed = """
    LAO 01027 51201 07072 10845 91234 51201 07072 19652=
    LAO 01027 51201 08073 10850 99999 91234 51201 08073 21658=
    """
  readings = """
    51201,2027-01-07T00:00:00Z,level,8.450,m,observed,yes
    51201,2027-01-07T00:00:00Z,rain,0.000,mm,implied,yes
    51201,2027-01-08T00:00:00Z,level,8.500,m,observed,yes
    """
  doubts = """
    1,91234,51201,garbled
    2,91234,51201,garbled
    """
  with_tool(list_with_rain_left_out, () => expect_findings(feed, readings, doubts))
}

// Cambodia's rain that could be evaporation

test "a Cambodian station's rain is unsure if it ends its body" with scenarios {
  feed = """
    KHM 01027 71401 07073 00995 77777 00042 71401 07073 36789=
    KHM 01027 71401 08073 10002 77777 00000 71401 08073 47754=
    KHM 01027 71401 09073 30250 77777 0//// 71401 09073 80001=
    """
  readings = """
    71401,2027-01-07T00:00:00Z,level,9.950,m,observed,yes
    71401,2027-01-08T00:00:00Z,level,10.020,m,restored,yes
    71401,2027-01-09T00:00:00Z,water_temperature,25.000,degC,observed,yes
    """
  doubts = """
    1,00042,71401,meaning_unsure
    2,00000,71401,meaning_unsure
    3,0////,71401,meaning_unsure
    """
  with_tool(list_with_rain_left_out, () => expect_findings(feed, readings, doubts))
}

test "rain is sure if evaporation follows it, or its station always sends it or isn't Cambodian"
    with scenarios {
  stations_file = """
    station,allowed_change_cm_per_day,rain_left_out_if_dry,Rain gauge
    51201,50,yes,tipping
    71401,60,yes,
    71402,60,no,manual
    """
  feed = """
    KHM 01027 71401 07073 77777 00000 00042 71401 07073 35794=
    KHM 01027 71401 08073 77777 00012 0//// 71401 08073 47763=
    KHM 01027 71401 09071 00995 71401 09071 62966=
    KHM 01027 71402 07072 77777 00042 71402 07072 35794=
    LAO 01027 51201 07072 99999 10125 51201 07072 27697=
    """
  readings = """
    71401,2027-01-07T00:00:00Z,rain,0.000,mm,observed,yes
    71401,2027-01-07T00:00:00Z,evaporation,4.200,mm,observed,yes
    71401,2027-01-08T00:00:00Z,rain,12.000,mm,observed,yes
    71401,2027-01-08T00:00:00Z,evaporation,,mm,missing,yes
    71401,2027-01-09T00:00:00Z,level,9.950,m,observed,yes
    71401,2027-01-09T00:00:00Z,rain,0.000,mm,implied,yes
    71402,2027-01-07T00:00:00Z,rain,42.000,mm,observed,yes
    51201,2027-01-07T00:00:00Z,rain,12.500,mm,observed,yes
    """
  with_tool(stations_file, () => expect_findings(feed, readings))
}

test "in a damaged Cambodian body too, rain is unsure just when it's the last group"
    with scenarios {
  feed = """
    KHM 01027 71401 07074 00?95 30250 77777 00042 71401 07074 67041=
    KHM 01027 71401 08073 77777 00012 00?42 71401 08073 37806=
    KHM 01027 71401 09073 77777 00?12 00042 71401 09073 39806=
    """
  readings = """
    71401,2027-01-08T00:00:00Z,rain,12.000,mm,observed,no
    71401,2027-01-09T00:00:00Z,evaporation,4.200,mm,observed,no
    """
  doubts = """
    1,00?95,71401,garbled
    1,30250,71401,meaning_unsure
    1,00042,71401,meaning_unsure
    2,00?42,71401,garbled
    3,00?12,71401,garbled
    """
  with_tool(list_with_rain_left_out, () => expect_findings(feed, readings, doubts))
}
