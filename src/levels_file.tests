// Runs the command with --levels. levels.tests has the file's text, and feed.tests has the cases
// that need a fake line.
import server/scenarios {
  CommandResult, becomes_true, read_file, run_command, start_command, write_file,
}
import unix { SignalKind }
import ./report
import ./runs {
  doubts_for, expect_findings, good, good_levels, good_rows, refusal, with_levels, with_tool,
}
import ./samples { list_with_rain_left_out, example_station_list, telegram }

// What a run starts from

test "each run starts from the levels of the last, even for a station that wasn't listed"
    with scenarios {
  with_tool(example_station_list, () => {
    write_file("fewer", "station,allowed_change_cm_per_day\n51201,300\n")
    expect_findings(
      feed: """
        MMR 01027 41001 07071 13001 41001 07071 10172=
        LAO 01027 51201 08072 11012 33?20 51201 08072 63705=
        THA 01570 61301 07072 55555 10900 61301 07072 04771=
        THA 01570 61301 08072 55555 20050 61301 08072 15921=
        VNM 01027 81501 08071 20480 81501 08071 00651=
        """,
      readings: """
        41001,2027-01-07T00:30:00Z,level,9.147,m,observed,yes
        51201,2027-01-08T00:00:00Z,level,10.120,m,observed,no
        61301,2027-01-07T00:00:00Z,level,9.000,m,observed,yes
        81501,2027-01-08T00:00:00Z,level,-0.200,m,observed,yes
        """,
      doubts: "2,33?20,51201,garbled\n4,20050,61301,no_level_fits",
      arguments: with_levels,
    )
    expect read_file("levels.csv") == """
      station,time,level_m,checked
      41001,2027-01-07T00:30:00Z,9.147,yes
      51201,2027-01-08T00:00:00Z,10.120,no
      61301,2027-01-08T00:00:00Z,,
      81501,2027-01-08T00:00:00Z,-0.200,yes

      """

    expect_findings(
      feed: """
        MMR 01027 41001 08071 20990 41001 08071 20161=
        LAO 01027 51201 07071 10995 51201 07071 28566=
        LAO 01027 51201 09071 20030 51201 09071 41601=
        THA 01570 61301 07072 55555 10900 61301 07072 04771=
        THA 01570 61301 09072 55555 20002 61301 09072 17873=
        VNM 01027 81501 09071 10005 81501 09071 92176=
        """,
      readings: """
        41001,2027-01-08T00:30:00Z,level,9.114,m,restored,yes
        51201,2027-01-07T00:00:00Z,level,9.950,m,observed,yes
        51201,2027-01-09T00:00:00Z,level,10.300,m,restored,no
        61301,2027-01-07T00:00:00Z,level,9.000,m,observed,yes
        81501,2027-01-09T00:00:00Z,level,0.050,m,restored,yes
        """,
      doubts: "5,20002,61301,no_last_level",
      arguments: with_levels,
    )

    unlisted = "VNM 01027 81501 10071 20900 81501 10071 05071"
    expect_findings(
      feed: """
        {unlisted}=
        LAO 01027 51201 10071 20280 51201 10071 43851=
        """,
      readings: """
        51201,2027-01-10T00:00:00Z,level,12.800,m,restored,no
        """,
      doubts: doubts_for(1, unlisted, :unknown_station, station: "81501"),
      arguments: "--stations fewer --levels levels.csv",
    )

    expect_findings(
      feed: """
        VNM 01027 81501 10071 10025 81501 10071 94196=
        LAO 01027 51201 11071 20400 51201 11071 45971=
        MMR 01027 41001 11071 20100 41001 11071 25271=
        """,
      readings: """
        81501,2027-01-10T00:00:00Z,level,0.250,m,restored,yes
        51201,2027-01-11T00:00:00Z,level,14.000,m,restored,no
        """,
      doubts: "3,20100,41001,several_levels_fit",
      arguments: with_levels,
    )
  })
}

test "levels that are entered by hand are rounded to their dialects' steps" with scenarios {
  by_hand = """
    station,time,level_m,checked
    81501,2027-01-07T00:00:00Z,-0.205,yes
    61301,2027-01-07T00:00:00Z,9,no
    41001,2027-01-07T00:30:00Z,9.15,yes
    71401,2027-01-07T00:00:00Z,99.984,yes
    51201,2027-01-07T00:00:00Z,9.995,yes
    """
  no_change = "station,allowed_change_cm_per_day\n41001,0\n51201,0\n61301,0\n71401,0\n81501,0\n"
  with_tool(no_change, () => {
    write_file("levels.csv", by_hand)
    expect_findings(
      feed: """
        MMR 01027 41001 08071 20002 41001 08071 19173=
        LAO 01027 51201 08071 20000 51201 08071 39571=
        THA 01570 61301 08072 55555 20000 61301 08072 15871=
        KHM 01027 71401 08071 10998 71401 08071 70969=
        VNM 01027 81501 08071 10080 81501 08071 90251=
        """,
      readings: """
        41001,2027-01-08T00:30:00Z,level,9.150,m,restored,yes
        51201,2027-01-08T00:00:00Z,level,10.000,m,restored,yes
        61301,2027-01-08T00:00:00Z,level,9.000,m,restored,no
        71401,2027-01-08T00:00:00Z,level,99.980,m,restored,yes
        81501,2027-01-08T00:00:00Z,level,-0.200,m,restored,yes
        """,
      arguments: with_levels,
    )
  })
}

test "a run starts from a spreadsheet's levels file, and saves it in the usual form"
    with scenarios {
  by_spreadsheet = concat([
    "\u{feff}checked,level_m,time,station\r\n",
    "no,\"9.95\",2027-01-07T00:00:00Z,51201\r\n",
    ",,2027-01-07T00:00:00Z,61301\r\n",
  ])
  feed = """
    LAO 01027 51201 08071 20012 51201 08071 39583=
    THA 01570 61301 08072 55555 20010 61301 08072 15881=
    """
  with_tool(() => {
    write_file("levels.csv", by_spreadsheet)
    expect run_command("{with_levels} --doubts doubts.csv -", input: feed) == CommandResult {
      exit_code: 1,
      stdout: report.readings_header + "51201,2027-01-08T00:00:00Z,level,10.120,m,restored,no\n",
    }

    expect read_file("doubts.csv") == report.doubts_header + "2,20010,61301,no_last_level\n"
    expect read_file("levels.csv")
      == levels.header + "51201,2027-01-08T00:00:00Z,10.120,no\n61301,2027-01-07T00:00:00Z,,\n"
  })
}

test "the levels file is created even if no station has a level" with scenarios {
  with_tool(() => {
    if each(false, true) { write_file("levels.csv", "") }
    expect run_command(with_levels) == CommandResult { stdout: report.readings_header }
    expect read_file("levels.csv") == levels.header
  })
}

// Files that are refused

test "a bad levels file is refused by its line, and left as it was" with scenarios {
  (rows, feed, message) = each(
    (
      "61301,2027-01-07T00:00:00Z,9.000,yes\n51201,2027-01-07T00:00:00Z,99.985,yes\n",
      "THA 01570 61301 08072 55555 20010 61301 08072 15881=\n",
      "line 3: the station's dialect couldn't send that level",
    ),
    (
      "51201,2027-01-07T00:00:00Z,,yes\n",
      "LAO 01027 51201 08071 20030 51201 08071 39601=\n",
      "line 2: a level needs a mark, and a mark needs a level",
    ),
    (
      "51201,2027-01-07T00:00:00Z\n",
      good,
      "a row has a different number of cells than the header, on line 2",
    ),
  )
  with_tool(example_station_list, () => {
    write_file("levels.csv", levels.header + rows)
    expect run_command(with_levels, input: feed) == refusal("levels.csv: {message}")
    expect read_file("levels.csv") == levels.header + rows
  })
}

test "a levels file with a column of notes is refused, and keeps them" with scenarios {
  noted = "station,time,level_m,checked,note\n51201,2027-01-07T00:00:00Z,9.950,yes,by telephone\n"
  with_tool(list_with_rain_left_out, () => {
    write_file("levels.csv", noted)
    expect run_command(with_levels, input: "LAO 01027 51201 08071 20012 51201 08071 39583=\n")
      == refusal(
        "levels.csv: line 1: the only columns allowed are station, time, level_m and checked"
      )
    expect read_file("levels.csv") == noted
  })
}

test "the levels file can't be an input or the doubts file, or a folder" with scenarios {
  with_tool(() => {
    for input in ["feed", "./stations"] {
      expect run_command("--stations stations --levels {input} feed")
        == refusal("--levels is the feed or the stations file")
    }

    expect read_file("feed") == good and read_file("stations") == samples.station_list
    feed = "LAO 01027 51201 07071 10995 51201 07071 28566=\n"
    command = "{with_levels} --doubts ./levels.csv"
    expect run_command(command, input: feed) == refusal("--levels is the doubts file")
    expect read_file("levels.csv") is none
    write_file("levels.csv", good_levels)
    expect run_command(command, input: feed) == refusal("--levels is the doubts file")
    expect read_file("levels.csv") == good_levels

    write_file("folder/file", "")
    expect run_command("--stations stations --levels folder feed")
      == refusal("\"./folder\": it's a folder")
  })
}

test "a folder that's absent is found out before any feed is read" with scenarios {
  with_tool(() => {
    expect run_command("--stations stations --levels absent/levels.csv feed") == CommandResult {
      exit_code: 3,
      stderr: "gauges: the levels can't be saved: \"absent/levels.csv\": no such file or folder\n",
    }
  })
}

// When the file is saved

test "a level that's written or forgotten is saved within five seconds, on a quiet feed"
    with scenarios {
  with_tool(() => {
    process = start_command(with_levels)
    process.type_text(good)
    scenarios.wait(5s)
    scenarios.power_loss()
    expect read_file("levels.csv") == good_levels

    again = start_command(with_levels)
    scenarios.wait(1h)
    again.type_text(telegram(51_201, "20200", day: 8))
    scenarios.wait(5s)
    expect again.stderr().ends_with("no_level_fits\n")
    expect read_file("levels.csv") == levels.header + "51201,2027-01-08T00:00:00Z,,\n"
  })
}

test "a feed that's never quiet has its levels saved within five seconds" with scenarios {
  with_tool(() => {
    process = start_command(with_levels)
    for level in 1000..1100 {
      process.type_text(telegram(51_201, "1{level}"))
      scenarios.wait(100ms)
      if level < 1050 { continue }
      saved = levels.parse(read_file("levels.csv") else "")
      expect saved.get(51_201) is some(:known(last)) and level - 50 < last.level <= level
    }
  })
}

test "a signal leaves the levels up to date, even with a telegram open" with scenarios {
  signal: SignalKind = each(:int, :term, :hup)
  with_tool(() => {
    process = start_command(with_levels)
    process.type_text(good.replace("=", "\n"))
    scenarios.wait(10s)
    expect read_file("levels.csv") == levels.header
    process.signal(signal)
    expect process.wait_for_exit(1s) == Int(signal.exit_code())
    expect read_file("levels.csv") == good_levels
  })
}

// When something fails

test "the levels file holds nothing from a telegram whose readings or doubts were lost"
    with scenarios {
  loses_doubts = each(false, true)
  with_tool(() => {
    process = start_command("{with_levels} --doubts doubts")
    process.type_text(good)
    expect becomes_true(1s, () => process.stdout().ends_with(good_rows))
    if loses_doubts {
      scenarios.remove_file("doubts")
      write_file("doubts/in_the_way", "")
    } else {
      process.close_output()
    }

    process.type_text(telegram(51_201, "10900 33120", day: 8).replace("33120", "33?20"))
    expect process.wait_for_exit(1m) == 3
    expect read_file("levels.csv") == good_levels
  })
}

test "a live feed stops when its levels can't be saved" with scenarios {
  with_tool(() => {
    process = start_command(with_levels)
    expect becomes_true(1s, () => process.stdout() == report.readings_header)
    scenarios.set_disk_fault(each(:full, :error))
    process.type_text(good)
    expect process.wait_for_exit(5s) == 3
    expect process.stderr().contains("gauges: the levels can't be saved: \"levels.csv\"")
    expect read_file("levels.csv") == levels.header
  })
}

test "levels that can't be saved make the exit code 3, even at a signal" with scenarios {
  with_tool(() => {
    process = start_command(with_levels)
    expect becomes_true(1s, () => process.stdout() == report.readings_header)
    scenarios.set_disk_fault(:full)
    process.type_text(good.replace("=", "\n"))
    scenarios.wait(1s)
    if each(false, true) { process.signal(:term) } else { process.close_input() }
    expect process.wait_for_exit(1s) == 3
    expect process.stderr().contains("gauges: the levels can't be saved: \"levels.csv\"")
    expect process.stdout().ends_with(good_rows) and read_file("levels.csv") == levels.header
  })
}

test "a kill, a power failure or a bad disk leaves the old levels or the new" with scenarios {
  with_tool(() => {
    before = levels.header + "51201,2027-01-06T00:00:00Z,8.000,no\n"
    write_file("levels.csv", before)
    outcome = simulate(() => run_command("{with_levels} feed"))
    if read_file("levels.csv") == good_levels {
      expect outcome.stdout == report.readings_header + good_rows
    } else {
      expect read_file("levels.csv") == before and outcome.exit_code != 0
    }

    expect run_command("{with_levels} feed").exit_code == 0
    scenarios.power_loss()
    expect read_file("levels.csv") == good_levels
  })
}

test "whatever fails during a live feed, the levels file is whole and not ahead" with scenarios {
  with_tool(() => {
    write_file("levels.csv", levels.header)
    process = simulate(() => {
      live = start_command("{with_levels} --doubts doubts")
      for (day, body) in [(7, "10845"), (8, "20200")] {
        if live.exit_code() is none { live.type_text(telegram(51_201, body, day: day)) }
        scenarios.wait(2s)
      }

      live
    })

    saved = read_file("levels.csv")
    if saved != levels.header { expect process.stdout().contains(",level,8.450,") }
    if saved != levels.header and saved != good_levels {
      expect saved == levels.header + "51201,2027-01-08T00:00:00Z,,\n"
      expect read_file("doubts") == report.doubts_header + "2,20200,51201,no_level_fits\n"
    }
  })
}

// Several runs at once

test "a levels file is refused while another run has it, but its neighbor isn't" with scenarios {
  with_tool(() => {
    first = start_command(with_levels)
    first.type_text(good)
    scenarios.wait(10s)
    before = read_file("levels.csv")
    expect run_command("{with_levels} feed") == refusal("levels.csv is in use by another run")
    expect read_file("levels.csv") == before
    expect run_command("--stations stations --levels other.csv feed").exit_code == 0

    first.signal(each(:term, :kill))
    expect first.wait_for_exit(1s) is not none
    expect run_command("{with_levels} feed").exit_code == 0
  })
}

test "runs that start at once never lose each other's levels" with scenarios {
  with_tool(() => {
    if each(false, true) { write_file("levels.csv", levels.header) }
    senders = [41_001, 51_201, 51_202]
    outcomes = simulate(only: [], () => tasks.map(senders, station => {
      run_command(with_levels, input: telegram(station, "10845"))
    }))

    saved = levels.parse(read_file("levels.csv") else "")
    expect not saved.is_empty()
    for at, outcome in outcomes {
      if saved.has(senders[at]) {
        expect outcome.exit_code == 0
      } else {
        expect outcome == refusal("levels.csv is in use by another run")
      }
    }
  })
}

test "a run doesn't save over another that has taken its levels file's name" with scenarios {
  with_tool(() => {
    first = start_command(with_levels)
    scenarios.wait(1s)
    scenarios.remove_file("levels.csv")
    second = start_command(with_levels)
    scenarios.wait(1s)
    first.type_text(good)
    first.close_input()
    expect first.wait_for_exit(1s) == 3 and read_file("levels.csv") == levels.header
    second.close_input()
    expect second.wait_for_exit(1s) == 0
  })
}
