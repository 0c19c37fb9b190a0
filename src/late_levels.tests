// Runs the command on late and repeated telegrams. Of these stations, 51201 is allowed 150 cm a day
// and 61301 is allowed 40. last_level.tests compares many more such feeds with a model.
import server/scenarios
import ./runs { expect_findings, with_tool }
import ./samples { example_station_list }

test "a repeated telegram doesn't hide a flood" with scenarios {
  feed = """
    THA 01570 61301 07072 55555 10900 61301 07072 04771=
    THA 01570 61301 08072 55555 11000 61301 08072 06871=
    THA 01570 61301 07072 55555 10900 61301 07072 04771=
    THA 01570 61301 08192 55555 20002 61301 08192 16113=
    """
  readings = """
    61301,2027-01-07T00:00:00Z,level,9.000,m,observed,yes
    61301,2027-01-08T00:00:00Z,level,10.000,m,observed,yes
    61301,2027-01-07T00:00:00Z,level,9.000,m,observed,yes
    61301,2027-01-08T12:00:00Z,level,10.020,m,restored,yes
    """
  with_tool(example_station_list, () => expect_findings(feed, readings))
}

test "a late short level is restored, and doesn't become the last level" with scenarios {
  feed = """
    THA 01570 61301 08072 55555 11000 61301 08072 06871=
    THA 01570 61301 07072 55555 20070 61301 07072 13941=
    THA 01570 61301 08192 55555 20030 61301 08192 16141=
    """
  readings = """
    61301,2027-01-08T00:00:00Z,level,10.000,m,observed,yes
    61301,2027-01-07T00:00:00Z,level,9.700,m,restored,yes
    61301,2027-01-08T12:00:00Z,level,10.300,m,restored,yes
    """
  with_tool(example_station_list, () => expect_findings(feed, readings))
}

test "a late short level that doesn't fit leaves the last level alone" with scenarios {
  feed = """
    THA 01570 61301 08072 55555 11000 61301 08072 06871=
    THA 01570 61301 07072 55555 20050 61301 07072 13921=
    THA 01570 61301 09072 55555 20010 61301 09072 17881=
    """
  readings = """
    61301,2027-01-08T00:00:00Z,level,10.000,m,observed,yes
    61301,2027-01-09T00:00:00Z,level,10.100,m,restored,yes
    """
  doubts = "2,20050,61301,no_level_fits"
  with_tool(example_station_list, () => expect_findings(feed, readings, doubts))
}

test "a late level doesn't take the place of a forgotten one" with scenarios {
  feed = """
    THA 01570 61301 07072 55555 10900 61301 07072 04771=
    THA 01570 61301 08072 55555 20050 61301 08072 15921=
    THA 01570 61301 07072 55555 10900 61301 07072 04771=
    THA 01570 61301 08192 55555 20002 61301 08192 16113=
    THA 01570 61301 08072 55555 11050 61301 08072 06921=
    THA 01570 61301 09072 55555 20060 61301 09072 17931=
    """
  readings = """
    61301,2027-01-07T00:00:00Z,level,9.000,m,observed,yes
    61301,2027-01-07T00:00:00Z,level,9.000,m,observed,yes
    61301,2027-01-08T00:00:00Z,level,10.500,m,observed,yes
    61301,2027-01-09T00:00:00Z,level,10.600,m,restored,yes
    """
  doubts = """
    2,20050,61301,no_level_fits
    4,20002,61301,no_last_level
    """
  with_tool(example_station_list, () => expect_findings(feed, readings, doubts))
}

test "a level is late 168 hours before its station's time, but not 169" with scenarios {
  feed = """
    LAO 01027 51201 15071 11200 51201 15071 44771=
    LAO 01027 51201 08071 10500 51201 08071 30071=
    LAO 01027 51201 15191 20210 51201 15191 54021=
    LAO 01027 51201 08181 10500 51201 08181 30291=
    LAO 01027 51201 16071 20220 51201 16071 55791=
    """
  readings = """
    51201,2027-01-15T00:00:00Z,level,12.000,m,observed,yes
    51201,2027-01-08T00:00:00Z,level,5.000,m,observed,yes
    51201,2027-01-15T12:00:00Z,level,12.100,m,restored,yes
    51201,2027-01-08T11:00:00Z,level,5.000,m,observed,yes
    """
  doubts = "5,20220,51201,several_levels_fit"
  with_tool(example_station_list, () => expect_findings(feed, readings, doubts))
}

test "a full level replaces one with a wrong year, or one for the same hour" with scenarios {
  feed = """
    LAO 01072 51201 07071 10995 51201 07071 28611=
    LAO 01027 51201 08071 11012 51201 08071 30583=
    THA 01570 61301 07072 55555 10412 61301 07072 04283=
    LAO 01027 51201 08071 12012 51201 08071 31583=
    THA 01570 61301 07192 55555 20020 61301 07192 14131=
    LAO 01027 51201 09071 20030 51201 09071 41601=
    """
  readings = """
    51201,2072-01-07T00:00:00Z,level,9.950,m,observed,yes
    51201,2027-01-08T00:00:00Z,level,10.120,m,observed,yes
    61301,2027-01-07T00:00:00Z,level,4.120,m,observed,yes
    51201,2027-01-08T00:00:00Z,level,20.120,m,observed,yes
    61301,2027-01-07T12:00:00Z,level,4.200,m,restored,yes
    51201,2027-01-09T00:00:00Z,level,20.300,m,restored,yes
    """
  with_tool(example_station_list, () => expect_findings(feed, readings))
}

test "a late level has no bearing on whether later ones are checked" with scenarios {
  feed = """
    LAO 01027 51201 08071 11012 51201 08071 30583=
    LAO 01027 51201 07072 10995 33?20 51201 07072 61688=
    LAO 01027 51201 09071 20030 51201 09071 41601=
    LAO 01027 51201 11072 11070 33?20 51201 11072 69763=
    LAO 01027 51201 10071 11050 51201 10071 34621=
    LAO 01027 51201 12071 20090 51201 12071 47661=
    """
  readings = """
    51201,2027-01-08T00:00:00Z,level,10.120,m,observed,yes
    51201,2027-01-07T00:00:00Z,level,9.950,m,observed,no
    51201,2027-01-09T00:00:00Z,level,10.300,m,restored,yes
    51201,2027-01-11T00:00:00Z,level,10.700,m,observed,no
    51201,2027-01-10T00:00:00Z,level,10.500,m,observed,yes
    51201,2027-01-12T00:00:00Z,level,10.900,m,restored,no
    """
  doubts = """
    2,33?20,51201,garbled
    4,33?20,51201,garbled
    """
  with_tool(example_station_list, () => expect_findings(feed, readings, doubts))
}
