// Runs the command on telegrams that are written out in full, and expects every row.
import server/scenarios { write_file }
import ./runs { doubts_for, expect_findings, with_tool }

test "flow signs, offsets and other units are converted" with scenarios {
  feed = """
    LAO 01027 51201 07074 11250 88888 33120 49999 51201 07074 00834=
    KHM 01027 71401 07074 66666 20812 30284 30331 71401 07074 06070=
    VNM 01027 81501 07073 20480 77777 40925 81501 07073 17357=
    MMR 01027 41001 07073 40770 66666 40300 41001 07073 44911=
    """
  readings = """
    51201,2027-01-07T00:00:00Z,level,12.500,m,observed,yes
    51201,2027-01-07T00:00:00Z,discharge,31200.000,m3/s,observed,yes
    51201,2027-01-07T00:00:00Z,water_temperature,,degC,missing,yes
    71401,2027-01-07T00:00:00Z,discharge,-8120.000,m3/s,observed,yes
    71401,2027-01-07T00:00:00Z,water_temperature,28.400,degC,observed,yes
    71401,2027-01-07T00:00:00Z,air_temperature,33.100,degC,observed,yes
    81501,2027-01-07T00:00:00Z,level,-0.200,m,observed,yes
    81501,2027-01-07T00:00:00Z,discharge,-9250.000,m3/s,observed,yes
    41001,2027-01-07T00:30:00Z,water_temperature,25.000,degC,observed,yes
    41001,2027-01-07T00:30:00Z,air_temperature,-1.111,degC,observed,yes
    """
  with_tool(() => {
    write_file("feed", feed)
    expect_findings("", readings, arguments: "--stations stations feed")
  })
}

test "a time in UTC can be in another month or year, and a date has to be real" with scenarios {
  feed = """
    LAO 01027 51201 01061 10995 51201 01061 16546=
    THA 02571 61301 29192 55555 10412 61301 29192 49524=
    LAO 02027 51202 29071 10410 51202 29071 72983=
    MMR 03027 41001 01061 11000 41001 01061 98151=
    """
  readings = """
    51201,2026-12-31T23:00:00Z,level,9.950,m,observed,yes
    61301,2028-02-29T12:00:00Z,level,4.120,m,observed,yes
    41001,2027-02-28T23:30:00Z,level,3.048,m,observed,yes
    """
  doubts = doubts_for(3, "LAO 02027 51202 29071 10410 51202 29071 72983", :bad_heading)
  with_tool(() => expect_findings(feed, readings, doubts))
}

test "a telegram is read after noise, and after others that are joined, too long or cut off"
    with scenarios {
  lines = """
    ZCZC 12345
    LAO 01027 51201 07072 10995 30450 51202 07072 58435=
    LAO 01027 51201 08071 11012 11012 51201 08071 30583=
    LAO 01027 51201 09071 110THA 01570 61301 09072
    55555\t10420 61301 09072 08291=
    """
  readings = """
    61301,2027-01-09T00:00:00Z,level,4.200,m,observed,yes
    """
  feed = "{lines}\n".replace("\n", "\r\n")
  doubts = [
    doubts_for(1, "ZCZC 12345", :outside_telegram),
    doubts_for(2, "LAO 01027 51201 07072 10995 30450 51202 07072 58435", :bad_closing),
    doubts_for(3, "LAO 01027 51201 08071 11012 11012 51201 08071 30583", :too_many_groups),
    doubts_for(4, "110", :garbled),
    doubts_for(4, "LAO 01027 51201 09071", :bad_closing),
  ].join("\n")
  with_tool(() => expect_findings(feed, readings, doubts))
}

test "a lost sign is worked out only if nothing else could have been sent" with scenarios {
  feed = """
    LAO 01027 51201 07074 10995 33120 10125 51201 07074 71816=
    LAO 01027 51202 07072 10125 51202 07072 27699=
    THA 01570 61301 07073 10125 5?555 10412 61301 07073 14410=
    """
  readings = """
    51201,2027-01-07T00:00:00Z,level,9.950,m,observed,no
    51201,2027-01-07T00:00:00Z,rain,12.500,mm,observed,no
    61301,2027-01-07T00:00:00Z,rain,12.500,mm,observed,no
    61301,2027-01-07T00:00:00Z,level,4.120,m,observed,no
    """
  doubts = """
    1,33120,51201,next_to_gap
    1,,51201,dropped
    2,10125,51202,meaning_unsure
    2,,51202,dropped
    3,5?555,61301,garbled
    """
  with_tool(() => expect_findings(feed, readings, doubts))
}

test "a short level is restored across a missing or overlong one, and 25 hours are two days"
    with scenarios {
  feed = """
    VNM 01027 81501 07071 20790 81501 07071 98961=
    VNM 01027 81501 07191 1//// 81501 07191 98410=
    VNM 01027 81501 08071 10820 81501 08071 90991=
    VNM 01027 81501 08081 10025 81501 08081 90216=
    LAO 01027 51201 07071 11000 51201 07071 28571=
    LAO 01027 51201 08081 20060 51201 08081 39651=
    """
  readings = """
    81501,2027-01-07T00:00:00Z,level,2.900,m,observed,yes
    81501,2027-01-07T12:00:00Z,level,,m,missing,yes
    81501,2027-01-08T01:00:00Z,level,3.250,m,restored,yes
    51201,2027-01-07T00:00:00Z,level,10.000,m,observed,yes
    51201,2027-01-08T01:00:00Z,level,10.600,m,restored,yes
    """
  doubts = "3,10820,81501,too_many_digits"
  with_tool(() => expect_findings(feed, readings, doubts))
}
