// These tests run the real main on a simulated machine.
import server/scenarios {
  CommandResult, becomes_true, read_file, run_command, start_command, write_file,
}
import tasks
import unix { SignalKind }
import ./runs { expect_findings, good, good_levels, good_rows, refusal, with_levels, with_tool }
import ./samples { dry_day_station_list, example_station_list, telegram }

test "the feed is a file or standard input" with scenarios {
  with_tool(() => {
    expected = CommandResult { stdout: report.readings_header + good_rows }
    expect run_command("--stations stations feed") == expected
    expect run_command("--stations stations", input: good) == expected
    expect run_command("--stations stations -", input: good) == expected
    expect run_command("--stations stations") == CommandResult { stdout: report.readings_header }
  })
}

test "doubts go to standard error, and make the exit code 1" with scenarios {
  with_tool(() => {
    expect run_command("--stations stations", input: "12345\n{good}\nLAO 010") == CommandResult {
      exit_code: 1,
      stdout: report.readings_header + good_rows,
      stderr: report.doubts_header
        + "1,12345,,outside_telegram\n3,010,,garbled\n3,LAO,,bad_heading\n",
    }
  })
}

test "a file of doubts is added to" with scenarios {
  with_tool(() => {
    command = "--stations stations --doubts doubts"
    expect run_command(command, input: good).exit_code == 0
    expect read_file("doubts") == report.doubts_header
    expect run_command(command, input: "a")
      == CommandResult { exit_code: 1, stdout: report.readings_header }
    expect run_command(command, input: "b").exit_code == 1
    expect read_file("doubts")
      == report.doubts_header + "1,a,,outside_telegram\n1,b,,outside_telegram\n"
  })
}

test "a telegram's readings are written as soon as it ends" with scenarios {
  with_tool(() => {
    process = start_command("--stations stations")
    process.type_text(good[..24])
    expect becomes_true(1s, () => process.stdout() == report.readings_header)
    process.type_text(good[24..])
    expect becomes_true(1s, () => process.stdout() == report.readings_header + good_rows)
    process.type_text(telegram(51_201, "20850", day: 8))
    expect becomes_true(1s, () => process.stdout().ends_with(",level,8.500,m,restored,yes\n"))
    process.close_input()
    expect process.wait_for_exit(1s) == 0
  })
}

// The readings and the doubts that a feed should give, each with its header.
fn output_for(feed: [u8]) -> (List<u8>, List<u8>) {
  found = samples.decode(feed)
  var readings = copy report.readings_header.bytes, doubts = copy report.doubts_header.bytes
  report.add_readings(edit readings, found.readings)
  report.add_doubts(edit doubts, found.doubts)
  (readings, doubts)
}

test "however the feed is cut into reads, all that's found is written once" with scenarios {
  with_tool(() => {
    // This ends in a word, in a telegram that has no end sign.
    feed = concat([example_feed, "noise ", example_feed, good[..good.size - 1]])
    (readings, doubts) = output_for(feed)
    has_file = each(false, true)
    process = start_command(
      if has_file { "--stations stations --doubts doubts" } else { "--stations stations" }
    )
    for chunk in feed.chunks(each(1, 7, 60, 200)) {
      process.type_bytes(chunk)
      scenarios.wait(1s)
    }

    process.close_input()
    expect process.wait_for_exit(1s) == 1
    expect process.stdout_bytes() == readings
    expect (if has_file { read_file("doubts") } else { process.stderr() }) == doubts.utf8_lossy()
  })
}

test "a telegram that's waiting for its end sign is written when the reader is stopped"
    with scenarios {
  with_tool(() => {
    process = start_command("--stations stations")
    process.type_text(good.replace("=", "\n"))
    scenarios.wait(1h)
    process.signal(:term)
    expect process.wait_for_exit(1s) == 143
    expect process.stdout() == report.readings_header + good_rows
  })
}

test "wherever a signal stops the reader, it writes all that it would if the feed ended"
    with scenarios {
  signal: SignalKind = each(:int, :term, :hup)
  has_file = each(false, true)
  with_tool(() => {
    for size in 0..=good.size {
      feed = "noise " + good[..size]
      write_file("doubts", "")
      process = start_command(
        if has_file { "--stations stations --doubts doubts" } else { "--stations stations" }
      )
      process.type_text(feed)
      scenarios.wait(1s)
      process.signal(signal)
      expect process.wait_for_exit(1s) == Int(signal.exit_code())

      (readings, doubts) = output_for(feed)
      expect process.stdout_bytes() == readings
      expect (if has_file { read_file("doubts") } else { process.stderr() }) == doubts.utf8_lossy()
    }
  })
}

test "an input that can't be used makes the exit code 2" with scenarios {
  with_tool(() => {
    expect run_command("feed").exit_code == 2
    expect run_command("--stations x feed") == refusal("\"x\": no such file or folder")
    expect run_command("--stations stations x") == refusal("\"x\": no such file or folder")
    write_file("twice", samples.station_list + "\n51201,9")
    expect run_command("--stations twice feed") == refusal("twice: station 51201 is listed twice")
  })
}

test "doubts are never written into an input" with scenarios {
  with_tool(() => {
    for input in ["feed", "stations"] {
      expect run_command("--stations stations --doubts {input} feed")
        == refusal("--doubts is one of the inputs")
    }
  })
}

test "output that's lost makes the exit code 3" with scenarios {
  with_tool(() => {
    process = start_command("--stations stations")
    process.close_output()
    process.type_text(good)
    expect process.wait_for_exit(1m) == 3
  })
}

test "doubts that can't be saved make the exit code 3" with scenarios {
  with_tool(() => {
    process = start_command("--stations stations --doubts doubts")
    expect becomes_true(1s, () => process.stdout() == report.readings_header)
    scenarios.set_disk_fault(:error)
    process.type_text("noise ")
    expect process.wait_for_exit(1m) == 3
  })
}

const example_feed: [u8] = embed "../example/feed.txt"

test "README.md's example" with scenarios {
  readings = """
    station,time,measurement,value,unit,status,checked
    51201,2027-01-07T00:00:00Z,level,9.950,m,observed,yes
    51201,2027-01-07T00:00:00Z,discharge,3120.000,m3/s,observed,yes
    41001,2027-01-07T00:30:00Z,level,8.449,m,observed,yes
    41001,2027-01-07T00:30:00Z,water_temperature,25.000,degC,observed,yes
    61301,2027-01-07T00:00:00Z,rain,,mm,missing,yes
    61301,2027-01-07T00:00:00Z,level,4.120,m,observed,yes
    71401,2027-01-07T00:00:00Z,discharge,-8120.000,m3/s,observed,yes
    51201,2027-01-08T00:00:00Z,level,10.120,m,restored,no
    61301,2027-01-08T00:00:00Z,rain,12.500,mm,observed,no
    61301,2027-01-08T00:00:00Z,level,4.200,m,restored,no
    81501,2027-01-08T00:00:00Z,discharge,9250.000,m3/s,observed,yes

    """
  doubts = """
    line,group,station,reason
    5,33?80,51201,garbled
    5,40254,51201,meaning_unsure
    6,5?555,61301,garbled
    7,10064,81501,no_last_level

    """
  with_tool(example_station_list, () => {
    write_file("feed", example_feed)
    expect run_command("--stations stations feed")
      == CommandResult { exit_code: 1, stdout: readings, stderr: doubts }
  })
}

// With --levels

test "each run starts from the levels of the last, even for a station that wasn't listed"
    with scenarios {
  with_tool(example_station_list, () => {
    write_file("fewer", "station,allowed_change_cm_per_day\n51201,300\n")
    expect_findings(
      feed: """
        MMR 01027 41001 07071 13001 41001 07071 10172=
        LAO 01027 51201 08072 11012 33?20 51201 08072 63705=
        THA 01570 61301 07072 55555 10900 61301 07072 04771=
        THA 01570 61301 08072 55555 20050 61301 08072 15921=
        VNM 01027 81501 08071 20480 81501 08071 00651=
        """,
      readings: """
        41001,2027-01-07T00:30:00Z,level,9.147,m,observed,yes
        51201,2027-01-08T00:00:00Z,level,10.120,m,observed,no
        61301,2027-01-07T00:00:00Z,level,9.000,m,observed,yes
        81501,2027-01-08T00:00:00Z,level,-0.200,m,observed,yes
        """,
      doubts: "2,33?20,51201,garbled\n4,20050,61301,no_level_fits",
      arguments: with_levels,
    )
    expect read_file("levels.csv") == """
      station,time,level_m,checked
      41001,2027-01-07T00:30:00Z,9.147,yes
      51201,2027-01-08T00:00:00Z,10.120,no
      61301,2027-01-08T00:00:00Z,,
      81501,2027-01-08T00:00:00Z,-0.200,yes

      """

    expect_findings(
      feed: """
        MMR 01027 41001 08071 20990 41001 08071 20161=
        LAO 01027 51201 07071 10995 51201 07071 28566=
        LAO 01027 51201 09071 20030 51201 09071 41601=
        THA 01570 61301 07072 55555 10900 61301 07072 04771=
        THA 01570 61301 09072 55555 20002 61301 09072 17873=
        VNM 01027 81501 09071 10005 81501 09071 92176=
        """,
      readings: """
        41001,2027-01-08T00:30:00Z,level,9.114,m,restored,yes
        51201,2027-01-07T00:00:00Z,level,9.950,m,observed,yes
        51201,2027-01-09T00:00:00Z,level,10.300,m,restored,no
        61301,2027-01-07T00:00:00Z,level,9.000,m,observed,yes
        81501,2027-01-09T00:00:00Z,level,0.050,m,restored,yes
        """,
      doubts: "5,20002,61301,no_last_level",
      arguments: with_levels,
    )

    unlisted = "VNM 01027 81501 10071 20900 81501 10071 05071"
    expect_findings(
      feed: """
        {unlisted}=
        LAO 01027 51201 10071 20280 51201 10071 43851=
        """,
      readings: """
        51201,2027-01-10T00:00:00Z,level,12.800,m,restored,no
        """,
      doubts: unlisted.words().map(word => "1,{word},81501,unknown_station").join("\n"),
      arguments: "--stations fewer --levels levels.csv",
    )

    expect_findings(
      feed: """
        VNM 01027 81501 10071 10025 81501 10071 94196=
        LAO 01027 51201 11071 20400 51201 11071 45971=
        MMR 01027 41001 11071 20100 41001 11071 25271=
        """,
      readings: """
        81501,2027-01-10T00:00:00Z,level,0.250,m,restored,yes
        51201,2027-01-11T00:00:00Z,level,14.000,m,restored,no
        """,
      doubts: "3,20100,41001,several_levels_fit",
      arguments: with_levels,
    )
  })
}

test "levels that are entered by hand are rounded to their dialects' steps" with scenarios {
  by_hand = """
    station,time,level_m,checked
    81501,2027-01-07T00:00:00Z,-0.205,yes
    61301,2027-01-07T00:00:00Z,9,no
    41001,2027-01-07T00:30:00Z,9.15,yes
    71401,2027-01-07T00:00:00Z,99.984,yes
    51201,2027-01-07T00:00:00Z,9.995,yes
    """
  no_change = "station,allowed_change_cm_per_day\n41001,0\n51201,0\n61301,0\n71401,0\n81501,0\n"
  with_tool(no_change, () => {
    write_file("levels.csv", by_hand)
    expect_findings(
      feed: """
        MMR 01027 41001 08071 20002 41001 08071 19173=
        LAO 01027 51201 08071 20000 51201 08071 39571=
        THA 01570 61301 08072 55555 20000 61301 08072 15871=
        KHM 01027 71401 08071 10998 71401 08071 70969=
        VNM 01027 81501 08071 10080 81501 08071 90251=
        """,
      readings: """
        41001,2027-01-08T00:30:00Z,level,9.150,m,restored,yes
        51201,2027-01-08T00:00:00Z,level,10.000,m,restored,yes
        61301,2027-01-08T00:00:00Z,level,9.000,m,restored,no
        71401,2027-01-08T00:00:00Z,level,99.980,m,restored,yes
        81501,2027-01-08T00:00:00Z,level,-0.200,m,restored,yes
        """,
      arguments: with_levels,
    )
  })
}

test "the levels file is created even if no station has a level" with scenarios {
  with_tool(() => {
    if each(false, true) { write_file("levels.csv", "") }
    expect run_command(with_levels) == CommandResult { stdout: report.readings_header }
    expect read_file("levels.csv") == levels.header
  })
}

test "a bad levels file is refused by its line, and left as it was" with scenarios {
  (rows, feed, message) = each(
    (
      "61301,2027-01-07T00:00:00Z,9.000,yes\n51201,2027-01-07T00:00:00Z,99.985,yes\n",
      "THA 01570 61301 08072 55555 20010 61301 08072 15881=\n",
      "line 3: the station's dialect couldn't send that level",
    ),
    (
      "51201,2027-01-07T00:00:00Z,,yes\n",
      "LAO 01027 51201 08071 20030 51201 08071 39601=\n",
      "line 2: a level needs a mark, and a mark needs a level",
    ),
    (
      "51201,2027-01-07T00:00:00Z\n",
      good,
      "a row has a different number of cells than the header, on line 2",
    ),
  )
  with_tool(example_station_list, () => {
    write_file("levels.csv", levels.header + rows)
    expect run_command(with_levels, input: feed) == refusal("levels.csv: {message}")
    expect read_file("levels.csv") == levels.header + rows
  })
}

test "a levels file with a column of notes is refused, and keeps them" with scenarios {
  noted = "station,time,level_m,checked,note\n51201,2027-01-07T00:00:00Z,9.950,yes,by telephone\n"
  with_tool(dry_day_station_list, () => {
    write_file("levels.csv", noted)
    expect run_command(with_levels, input: "LAO 01027 51201 08071 20012 51201 08071 39583=\n")
      == refusal(
        "levels.csv: line 1: the only columns allowed are station, time, level_m and checked"
      )
    expect read_file("levels.csv") == noted
  })
}

test "the levels file can't be an input or the doubts file, or a folder" with scenarios {
  with_tool(() => {
    for input in ["feed", "./stations"] {
      expect run_command("--stations stations --levels {input} feed")
        == refusal("--levels is the feed or the stations file")
    }

    expect read_file("feed") == good and read_file("stations") == samples.station_list
    feed = "LAO 01027 51201 07071 10995 51201 07071 28566=\n"
    command = "{with_levels} --doubts ./levels.csv"
    expect run_command(command, input: feed) == refusal("--levels is the doubts file")
    expect read_file("levels.csv") is none
    write_file("levels.csv", good_levels)
    expect run_command(command, input: feed) == refusal("--levels is the doubts file")
    expect read_file("levels.csv") == good_levels

    write_file("folder/file", "")
    expect run_command("--stations stations --levels folder feed")
      == refusal("\"./folder\": it's a folder")
  })
}

test "a folder that's absent is found out before any feed is read" with scenarios {
  with_tool(() => {
    expect run_command("--stations stations --levels absent/levels.csv feed") == CommandResult {
      exit_code: 3,
      stderr: "gauges: the levels can't be saved: \"absent/levels.csv\": no such file or folder\n",
    }
  })
}

test "a signal leaves the levels up to date, even with a telegram open" with scenarios {
  signal: SignalKind = each(:int, :term, :hup)
  with_tool(() => {
    process = start_command(with_levels)
    process.type_text(good.replace("=", "\n"))
    scenarios.wait(10s)
    expect read_file("levels.csv") == levels.header
    process.signal(signal)
    expect process.wait_for_exit(1s) == Int(signal.exit_code())
    expect read_file("levels.csv") == good_levels
  })
}

test "the levels file holds nothing from a telegram whose readings or doubts were lost"
    with scenarios {
  loses_doubts = each(false, true)
  with_tool(() => {
    process = start_command("{with_levels} --doubts doubts")
    process.type_text(good)
    expect becomes_true(1s, () => process.stdout().ends_with(good_rows))
    if loses_doubts {
      scenarios.remove_file("doubts")
      write_file("doubts/in_the_way", "")
    } else {
      process.close_output()
    }

    process.type_text(telegram(51_201, "10900 33120", day: 8).replace("33120", "33?20"))
    expect process.wait_for_exit(1m) == 3
    expect read_file("levels.csv") == good_levels
  })
}

test "levels that can't be saved make the exit code 3, even at a signal" with scenarios {
  with_tool(() => {
    process = start_command(with_levels)
    expect becomes_true(1s, () => process.stdout() == report.readings_header)
    scenarios.set_disk_fault(:full)
    process.type_text(good.replace("=", "\n"))
    scenarios.wait(1s)
    if each(false, true) { process.signal(:term) } else { process.close_input() }
    expect process.wait_for_exit(1s) == 3
    expect process.stderr().contains("gauges: the levels can't be saved: \"levels.csv\"")
    expect process.stdout().ends_with(good_rows) and read_file("levels.csv") == levels.header
  })
}

test "a levels file is refused while another run has it, but its neighbor isn't" with scenarios {
  with_tool(() => {
    first = start_command(with_levels)
    first.type_text(good)
    scenarios.wait(10s)
    before = read_file("levels.csv")
    expect run_command("{with_levels} feed") == refusal("levels.csv is in use by another run")
    expect read_file("levels.csv") == before
    expect run_command("--stations stations --levels other.csv feed").exit_code == 0

    first.signal(each(:term, :kill))
    expect first.wait_for_exit(1s) is not none
    expect run_command("{with_levels} feed").exit_code == 0
  })
}

test "runs that start at once never lose each other's levels" with scenarios {
  with_tool(() => {
    if each(false, true) { write_file("levels.csv", levels.header) }
    senders = [41_001, 51_201, 51_202]
    outcomes = simulate(only: [], () => tasks.map(senders, station => {
      run_command(with_levels, input: telegram(station, "10845"))
    }))

    saved = levels.parse(read_file("levels.csv") else "")
    expect not saved.is_empty()
    for at, outcome in outcomes {
      if saved.has(senders[at]) {
        expect outcome.exit_code == 0
      } else {
        expect outcome == refusal("levels.csv is in use by another run")
      }
    }
  })
}

test "a run doesn't save over another that has taken its levels file's name" with scenarios {
  with_tool(() => {
    first = start_command(with_levels)
    scenarios.wait(1s)
    scenarios.remove_file("levels.csv")
    second = start_command(with_levels)
    scenarios.wait(1s)
    first.type_text(good)
    first.close_input()
    expect first.wait_for_exit(1s) == 3 and read_file("levels.csv") == levels.header
    second.close_input()
    expect second.wait_for_exit(1s) == 0
  })
}

test "a kill, a power failure or a bad disk leaves the old levels or the new" with scenarios {
  with_tool(() => {
    before = levels.header + "51201,2027-01-06T00:00:00Z,8.000,no\n"
    write_file("levels.csv", before)
    outcome = simulate(() => run_command("{with_levels} feed"))
    if read_file("levels.csv") == good_levels {
      expect outcome.stdout == report.readings_header + good_rows
    } else {
      expect read_file("levels.csv") == before and outcome.exit_code != 0
    }

    expect run_command("{with_levels} feed").exit_code == 0
    scenarios.power_loss()
    expect read_file("levels.csv") == good_levels
  })
}

test "a level that's written or forgotten is saved within five seconds, on a quiet feed"
    with scenarios {
  with_tool(() => {
    process = start_command(with_levels)
    process.type_text(good)
    scenarios.wait(5s)
    scenarios.power_loss()
    expect read_file("levels.csv") == good_levels

    again = start_command(with_levels)
    scenarios.wait(1h)
    again.type_text(telegram(51_201, "20200", day: 8))
    scenarios.wait(5s)
    expect again.stderr().ends_with("no_level_fits\n")
    expect read_file("levels.csv") == levels.header + "51201,2027-01-08T00:00:00Z,,\n"
  })
}

test "a feed that's never quiet has its levels saved within five seconds" with scenarios {
  with_tool(() => {
    process = start_command(with_levels)
    for level in 1000..1100 {
      process.type_text(telegram(51_201, "1{level}"))
      scenarios.wait(100ms)
      if level < 1050 { continue }
      saved = levels.parse(read_file("levels.csv") else "")
      expect saved.get(51_201) is some(:known(last)) and level - 50 < last.level <= level
    }
  })
}

test "a live feed stops when its levels can't be saved" with scenarios {
  with_tool(() => {
    process = start_command(with_levels)
    expect becomes_true(1s, () => process.stdout() == report.readings_header)
    scenarios.set_disk_fault(each(:full, :error))
    process.type_text(good)
    expect process.wait_for_exit(5s) == 3
    expect process.stderr().contains("gauges: the levels can't be saved: \"levels.csv\"")
    expect read_file("levels.csv") == levels.header
  })
}

test "whatever fails during a live feed, the levels file is whole and not ahead" with scenarios {
  with_tool(() => {
    write_file("levels.csv", levels.header)
    process = simulate(() => {
      live = start_command("{with_levels} --doubts doubts")
      for (day, body) in [(7, "10845"), (8, "20200")] {
        if live.exit_code() is none { live.type_text(telegram(51_201, body, day: day)) }
        scenarios.wait(2s)
      }

      live
    })

    saved = read_file("levels.csv")
    if saved != levels.header { expect process.stdout().contains(",level,8.450,") }
    if saved != levels.header and saved != good_levels {
      expect saved == levels.header + "51201,2027-01-08T00:00:00Z,,\n"
      expect read_file("doubts") == report.doubts_header + "2,20200,51201,no_level_fits\n"
    }
  })
}

test "only a marked station's dry day gets an implied zero" with scenarios {
  stations_file = """
    rain_left_out_if_dry,station,allowed_change_cm_per_day
    yes,51201,50
    no,51202,50
    ,51203,50
    """
  feed = """
    LAO 01027 51201 07072 10995 33120 51201 07072 61688=
    LAO 01027 51202 07071 10410 51202 07071 27983=
    LAO 01027 51203 07071 10233 51203 07071 27808=
    """
  readings = """
    51201,2027-01-07T00:00:00Z,level,9.950,m,observed,yes
    51201,2027-01-07T00:00:00Z,discharge,3120.000,m3/s,observed,yes
    51201,2027-01-07T00:00:00Z,rain,0.000,mm,implied,yes
    51202,2027-01-07T00:00:00Z,level,4.100,m,observed,yes
    51203,2027-01-07T00:00:00Z,level,2.330,m,observed,yes
    """
  with_tool(stations_file, () => expect_findings(feed, readings))
}

test "an implied zero comes after its telegram's other readings, in every dialect" with scenarios {
  feed = """
    MMR 01027 41001 07074 11000 30010 66666 40860 41001 07074 45713=
    LAO 01027 51201 07073 10995 99999 20042 51201 07073 48611=
    THA 01570 61301 07073 30285 55555 10730 61301 07073 34888=
    KHM 01027 71401 07072 00640 30250 71401 07072 88863=
    VNM 01027 81501 07073 20620 88888 50301 81501 07073 37984=
    """
  readings = """
    41001,2027-01-07T00:30:00Z,level,3.048,m,observed,yes
    41001,2027-01-07T00:30:00Z,discharge,28.317,m3/s,observed,yes
    41001,2027-01-07T00:30:00Z,air_temperature,30.000,degC,observed,yes
    41001,2027-01-07T00:30:00Z,rain,0.000,mm,implied,yes
    51201,2027-01-07T00:00:00Z,level,9.950,m,observed,yes
    51201,2027-01-07T00:00:00Z,evaporation,4.200,mm,observed,yes
    51201,2027-01-07T00:00:00Z,rain,0.000,mm,implied,yes
    61301,2027-01-07T00:00:00Z,air_temperature,28.500,degC,observed,yes
    61301,2027-01-07T00:00:00Z,level,7.300,m,observed,yes
    61301,2027-01-07T00:00:00Z,rain,0.000,mm,implied,yes
    71401,2027-01-07T00:00:00Z,level,6.400,m,observed,yes
    71401,2027-01-07T00:00:00Z,water_temperature,25.000,degC,observed,yes
    71401,2027-01-07T00:00:00Z,rain,0.000,mm,implied,yes
    81501,2027-01-07T00:00:00Z,level,1.200,m,observed,yes
    81501,2027-01-07T00:00:00Z,air_temperature,30.100,degC,observed,yes
    81501,2027-01-07T00:00:00Z,rain,0.000,mm,implied,yes
    """
  with_tool(dry_day_station_list, () => expect_findings(feed, readings))
}

test "a marked station's rain group is read as any other's, except in Cambodia" with scenarios {
  feed = """
    MMR 01027 41001 07072 66666 30050 41001 07072 93889=
    LAO 01027 51201 07073 10995 99999 10000 51201 07073 38569=
    THA 01570 61301 07073 10125 55555 10730 61301 07073 14728=
    KHM 01027 71401 07072 77777 00012 71401 07072 35762=
    VNM 01027 81501 07072 88888 20003 81501 07072 87064=
    """
  readings = """
    41001,2027-01-07T00:30:00Z,rain,12.700,mm,observed,yes
    51201,2027-01-07T00:00:00Z,level,9.950,m,observed,yes
    51201,2027-01-07T00:00:00Z,rain,0.000,mm,observed,yes
    61301,2027-01-07T00:00:00Z,rain,12.500,mm,observed,yes
    61301,2027-01-07T00:00:00Z,level,7.300,m,observed,yes
    81501,2027-01-07T00:00:00Z,rain,0.300,mm,observed,yes
    """
  doubts = "4,00012,71401,meaning_unsure"
  with_tool(dry_day_station_list, () => expect_findings(feed, readings, doubts))
}

test "an empty body or section implies a dry day, even with no end sign" with scenarios {
  feed = """
    LAO 01027 51201 07070 51201 07070 17569=
    KHM 01027 71401 07071 77777 71401 07071 35748=
    THA 01570 61301 07072 55555 10730 61301 07072 04601
    """
  readings = """
    51201,2027-01-07T00:00:00Z,rain,0.000,mm,implied,yes
    71401,2027-01-07T00:00:00Z,rain,0.000,mm,implied,yes
    61301,2027-01-07T00:00:00Z,level,7.300,m,observed,yes
    61301,2027-01-07T00:00:00Z,rain,0.000,mm,implied,yes
    """
  with_tool(dry_day_station_list, () => expect_findings(feed, readings))
}

test "an implied zero has its telegram's own mark, even if that's late or repeated" with scenarios {
  feed = """
    LAO 01027 51201 08071 20012 51201 08071 39583=
    LAO 01027 51201 08071 20012 51201 08071 39583=
    LAO 01027 51201 06071 10980 51201 06071 26551=
    """
  readings = """
    51201,2027-01-08T00:00:00Z,level,10.120,m,restored,no
    51201,2027-01-08T00:00:00Z,rain,0.000,mm,implied,yes
    51201,2027-01-08T00:00:00Z,level,10.120,m,restored,no
    51201,2027-01-08T00:00:00Z,rain,0.000,mm,implied,yes
    51201,2027-01-06T00:00:00Z,level,9.800,m,observed,yes
    51201,2027-01-06T00:00:00Z,rain,0.000,mm,implied,yes
    """
  with_tool(dry_day_station_list, () => {
    write_file("levels.csv", levels.header + "51201,2027-01-07T00:00:00Z,9.950,no\n")
    expect_findings(feed, readings, arguments: with_levels)
    expect read_file("levels.csv") == levels.header + "51201,2027-01-08T00:00:00Z,10.120,no\n"
  })
}

test "a refused telegram implies nothing, but one with a doubtful level does" with scenarios {
  feed = """
    LAO 01027 51201 06071 10995 51201 06071 26567=
    LAO 01027 51201 07072 33120 10995 51201 07072 61688=
    LAO 01027 51299 07071 10995 51299 07071 28762=
    LAO 01027 51201 08071 20012 51201 08071 39583=
    """
  with_tool(dry_day_station_list, () => {
    run = run_command("--stations stations", input: feed)
    expect run.exit_code == 1 and run.stderr.ends_with("4,20012,51201,no_last_level\n")
    expect run.stdout
      == report.readings_header + "51201,2027-01-08T00:00:00Z,rain,0.000,mm,implied,yes\n"
  })
}

test "a damaged telegram implies no zero, whether or not it had room for rain" with scenarios {
  feed = """
    LAO 01027 51201 07072 10995 33?20 51201 07072 61688=
    LAO 01027 51201 08073 10995 99999 10?25 51201 08073 40694=
    """
  readings = """
    51201,2027-01-07T00:00:00Z,level,9.950,m,observed,no
    51201,2027-01-08T00:00:00Z,level,9.950,m,observed,no
    """
  doubts = """
    1,33?20,51201,garbled
    2,10?25,51201,garbled
    """
  with_tool(dry_day_station_list, () => expect_findings(feed, readings, doubts))
}

test "a stations file with a wrong mark is refused by its column and line" with scenarios {
  stations_file = """
    station,allowed_change_cm_per_day,rain_left_out_if_dry
    51201,50,yes
    51202,50,true
    """
  with_tool(stations_file, () => {
    expect run_command(
      "--stations stations",
      input: "LAO 01027 51201 07071 10995 51201 07071 28566=",
    )
      == refusal(
        "stations: rain_left_out_if_dry: must be one of the allowed values (yes, no), on line 3"
      )
  })
}

test "a marked Cambodian station's rain is unsure if it ends its body" with scenarios {
  feed = """
    KHM 01027 71401 07073 00995 77777 00042 71401 07073 36789=
    KHM 01027 71401 08073 10002 77777 00000 71401 08073 47754=
    KHM 01027 71401 09073 30250 77777 0//// 71401 09073 80001=
    """
  readings = """
    71401,2027-01-07T00:00:00Z,level,9.950,m,observed,yes
    71401,2027-01-08T00:00:00Z,level,10.020,m,restored,yes
    71401,2027-01-09T00:00:00Z,water_temperature,25.000,degC,observed,yes
    """
  doubts = """
    1,00042,71401,meaning_unsure
    2,00000,71401,meaning_unsure
    3,0////,71401,meaning_unsure
    """
  with_tool(dry_day_station_list, () => expect_findings(feed, readings, doubts))
}

test "rain is sure if evaporation follows it, or its station is unmarked or not Cambodian"
    with scenarios {
  stations_file = """
    station,allowed_change_cm_per_day,rain_left_out_if_dry,Rain gauge
    51201,50,yes,tipping
    71401,60,yes,
    71402,60,no,manual
    """
  feed = """
    KHM 01027 71401 07073 77777 00000 00042 71401 07073 35794=
    KHM 01027 71401 08073 77777 00012 0//// 71401 08073 47763=
    KHM 01027 71401 09071 00995 71401 09071 62966=
    KHM 01027 71402 07072 77777 00042 71402 07072 35794=
    LAO 01027 51201 07072 99999 10125 51201 07072 27697=
    """
  readings = """
    71401,2027-01-07T00:00:00Z,rain,0.000,mm,observed,yes
    71401,2027-01-07T00:00:00Z,evaporation,4.200,mm,observed,yes
    71401,2027-01-08T00:00:00Z,rain,12.000,mm,observed,yes
    71401,2027-01-08T00:00:00Z,evaporation,,mm,missing,yes
    71401,2027-01-09T00:00:00Z,level,9.950,m,observed,yes
    71401,2027-01-09T00:00:00Z,rain,0.000,mm,implied,yes
    71402,2027-01-07T00:00:00Z,rain,42.000,mm,observed,yes
    51201,2027-01-07T00:00:00Z,rain,12.500,mm,observed,yes
    """
  with_tool(stations_file, () => expect_findings(feed, readings))
}

test "in a damaged Cambodian body too, rain is unsure just when it's the last group"
    with scenarios {
  feed = """
    KHM 01027 71401 07074 00?95 30250 77777 00042 71401 07074 67041=
    KHM 01027 71401 08073 77777 00012 00?42 71401 08073 37806=
    KHM 01027 71401 09073 77777 00?12 00042 71401 09073 39806=
    """
  readings = """
    71401,2027-01-08T00:00:00Z,rain,12.000,mm,observed,no
    71401,2027-01-09T00:00:00Z,evaporation,4.200,mm,observed,no
    """
  doubts = """
    1,00?95,71401,garbled
    1,30250,71401,meaning_unsure
    1,00042,71401,meaning_unsure
    2,00?42,71401,garbled
    3,00?12,71401,garbled
    """
  with_tool(dry_day_station_list, () => expect_findings(feed, readings, doubts))
}

test "an outage that joins a report to its correction doesn't turn their rain into a zero"
    with scenarios {
  // These were sent as 10995 33120 99999 10125, and then 10995 99999 10125 40300.
  feed = """
    LAO 01027 51201 07074 10995 33120 40300 51201 07074 78996=
    LAO 01027 51201 08071 11012 51201 08071 30583=
    """
  readings = """
    51201,2027-01-08T00:00:00Z,level,10.120,m,observed,yes
    51201,2027-01-08T00:00:00Z,rain,0.000,mm,implied,yes
    """
  doubts = """
    1,10995,51201,next_to_gap
    1,33120,51201,meaning_unsure
    1,40300,51201,meaning_unsure
    1,,51201,dropped
    """
  with_tool(dry_day_station_list, () => expect_findings(feed, readings, doubts))
}

test "a zero is implied only if its telegram's sum is checked, which noise doesn't prevent"
    with scenarios {
  feed = """
    LAO 01027 51201 07072 10995 33?20 51201 07072 61688=
    THA 01570 61301 07072 55555 10900 61301 07072 04?71=
    LAO 01027 51201 08071 20012 XX 51201 08071 39583=
    """
  readings = """
    51201,2027-01-07T00:00:00Z,level,9.950,m,observed,no
    61301,2027-01-07T00:00:00Z,level,9.000,m,observed,no
    51201,2027-01-08T00:00:00Z,level,10.120,m,restored,no
    51201,2027-01-08T00:00:00Z,rain,0.000,mm,implied,yes
    """
  doubts = """
    1,33?20,51201,garbled
    2,04?71,61301,garbled
    3,XX,,garbled
    """
  with_tool(dry_day_station_list, () => expect_findings(feed, readings, doubts))
}

test "a stations file whose mark's column has capitals or spaces is refused" with scenarios {
  stations_file = each(
    "station,allowed_change_cm_per_day,Rain_left_out_if_dry\n51201,50,yes\n",
    "station,rain_left_out_if_dry ,allowed_change_cm_per_day\n51201,yes,50\n",
  )
  with_tool(stations_file, () => {
    expect run_command(
      "--stations stations",
      input: "LAO 01027 51201 07071 10995 51201 07071 28566=",
    )
      == refusal(
        "stations: line 1: write rain_left_out_if_dry in small letters, with no spaces around it"
      )
  })
}
