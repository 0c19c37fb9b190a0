// These tests run the real main on a simulated machine.
import server/scenarios {
  CommandResult, becomes_true, read_file, run_command, start_command, write_file,
}
import unix { SignalKind }
import ./runs { expect_findings, good, good_rows, refusal, with_levels, with_tool }
import ./samples { dry_day_station_list, example_station_list, telegram }

test "the feed is a file or standard input" with scenarios {
  with_tool(() => {
    expected = CommandResult { stdout: report.readings_header + good_rows }
    expect run_command("--stations stations feed") == expected
    expect run_command("--stations stations", input: good) == expected
    expect run_command("--stations stations -", input: good) == expected
    expect run_command("--stations stations") == CommandResult { stdout: report.readings_header }
  })
}

test "doubts go to standard error, and make the exit code 1" with scenarios {
  with_tool(() => {
    expect run_command("--stations stations", input: "12345\n{good}\nLAO 010") == CommandResult {
      exit_code: 1,
      stdout: report.readings_header + good_rows,
      stderr: report.doubts_header
        + "1,12345,,outside_telegram\n3,010,,garbled\n3,LAO,,bad_heading\n",
    }
  })
}

test "a file of doubts is added to" with scenarios {
  with_tool(() => {
    command = "--stations stations --doubts doubts"
    expect run_command(command, input: good).exit_code == 0
    expect read_file("doubts") == report.doubts_header
    expect run_command(command, input: "a")
      == CommandResult { exit_code: 1, stdout: report.readings_header }
    expect run_command(command, input: "b").exit_code == 1
    expect read_file("doubts")
      == report.doubts_header + "1,a,,outside_telegram\n1,b,,outside_telegram\n"
  })
}

test "a telegram's readings are written as soon as it ends" with scenarios {
  with_tool(() => {
    process = start_command("--stations stations")
    process.type_text(good[..24])
    expect becomes_true(1s, () => process.stdout() == report.readings_header)
    process.type_text(good[24..])
    expect becomes_true(1s, () => process.stdout() == report.readings_header + good_rows)
    process.type_text(telegram(51_201, "20850", day: 8))
    expect becomes_true(1s, () => process.stdout().ends_with(",level,8.500,m,restored,yes\n"))
    process.close_input()
    expect process.wait_for_exit(1s) == 0
  })
}

// The readings and the doubts that a feed should give, each with its header.
fn output_for(feed: [u8]) -> (List<u8>, List<u8>) {
  found = samples.decode(feed)
  var readings = copy report.readings_header.bytes, doubts = copy report.doubts_header.bytes
  report.add_readings(edit readings, found.readings)
  report.add_doubts(edit doubts, found.doubts)
  (readings, doubts)
}

test "however the feed is cut into reads, all that's found is written once" with scenarios {
  with_tool(() => {
    // This ends in a word, in a telegram that has no end sign.
    feed = concat([example_feed, "noise ", example_feed, good[..good.size - 1]])
    (readings, doubts) = output_for(feed)
    has_file = each(false, true)
    process = start_command(
      if has_file { "--stations stations --doubts doubts" } else { "--stations stations" }
    )
    for chunk in feed.chunks(each(1, 7, 60, 200)) {
      process.type_bytes(chunk)
      scenarios.wait(1s)
    }

    process.close_input()
    expect process.wait_for_exit(1s) == 1
    expect process.stdout_bytes() == readings
    expect (if has_file { read_file("doubts") } else { process.stderr() }) == doubts.utf8_lossy()
  })
}

test "a telegram that's waiting for its end sign is written when the reader is stopped"
    with scenarios {
  with_tool(() => {
    process = start_command("--stations stations")
    process.type_text(good.replace("=", "\n"))
    scenarios.wait(1h)
    process.signal(:term)
    expect process.wait_for_exit(1s) == 143
    expect process.stdout() == report.readings_header + good_rows
  })
}

test "wherever a signal stops the reader, it writes all that it would if the feed ended"
    with scenarios {
  signal: SignalKind = each(:int, :term, :hup)
  has_file = each(false, true)
  with_tool(() => {
    for size in 0..=good.size {
      feed = "noise " + good[..size]
      write_file("doubts", "")
      process = start_command(
        if has_file { "--stations stations --doubts doubts" } else { "--stations stations" }
      )
      process.type_text(feed)
      scenarios.wait(1s)
      process.signal(signal)
      expect process.wait_for_exit(1s) == Int(signal.exit_code())

      (readings, doubts) = output_for(feed)
      expect process.stdout_bytes() == readings
      expect (if has_file { read_file("doubts") } else { process.stderr() }) == doubts.utf8_lossy()
    }
  })
}

test "an input that can't be used makes the exit code 2" with scenarios {
  with_tool(() => {
    expect run_command("feed").exit_code == 2
    expect run_command("--stations x feed") == refusal("\"x\": no such file or folder")
    expect run_command("--stations stations x") == refusal("\"x\": no such file or folder")
    write_file("twice", samples.station_list + "\n51201,9")
    expect run_command("--stations twice feed") == refusal("twice: station 51201 is listed twice")
  })
}

test "doubts are never written into an input" with scenarios {
  with_tool(() => {
    for input in ["feed", "stations"] {
      expect run_command("--stations stations --doubts {input} feed")
        == refusal("--doubts is one of the inputs")
    }
  })
}

test "output that's lost makes the exit code 3" with scenarios {
  with_tool(() => {
    process = start_command("--stations stations")
    process.close_output()
    process.type_text(good)
    expect process.wait_for_exit(1m) == 3
  })
}

test "doubts that can't be saved make the exit code 3" with scenarios {
  with_tool(() => {
    process = start_command("--stations stations --doubts doubts")
    expect becomes_true(1s, () => process.stdout() == report.readings_header)
    scenarios.set_disk_fault(:error)
    process.type_text("noise ")
    expect process.wait_for_exit(1m) == 3
  })
}

const example_feed: [u8] = embed "../example/feed.txt"

test "README.md's example" with scenarios {
  readings = """
    station,time,measurement,value,unit,status,checked
    51201,2027-01-07T00:00:00Z,level,9.950,m,observed,yes
    51201,2027-01-07T00:00:00Z,discharge,3120.000,m3/s,observed,yes
    41001,2027-01-07T00:30:00Z,level,8.449,m,observed,yes
    41001,2027-01-07T00:30:00Z,water_temperature,25.000,degC,observed,yes
    61301,2027-01-07T00:00:00Z,rain,,mm,missing,yes
    61301,2027-01-07T00:00:00Z,level,4.120,m,observed,yes
    71401,2027-01-07T00:00:00Z,discharge,-8120.000,m3/s,observed,yes
    51201,2027-01-08T00:00:00Z,level,10.120,m,restored,no
    61301,2027-01-08T00:00:00Z,rain,12.500,mm,observed,no
    61301,2027-01-08T00:00:00Z,level,4.200,m,restored,no
    81501,2027-01-08T00:00:00Z,discharge,9250.000,m3/s,observed,yes

    """
  doubts = """
    line,group,station,reason
    5,33?80,51201,garbled
    5,40254,51201,meaning_unsure
    6,5?555,61301,garbled
    7,10064,81501,no_last_level

    """
  with_tool(example_station_list, () => {
    write_file("feed", example_feed)
    expect run_command("--stations stations feed")
      == CommandResult { exit_code: 1, stdout: readings, stderr: doubts }
  })
}

test "only a marked station's dry day gets an implied zero" with scenarios {
  stations_file = """
    rain_left_out_if_dry,station,allowed_change_cm_per_day
    yes,51201,50
    no,51202,50
    ,51203,50
    """
  feed = """
    LAO 01027 51201 07072 10995 33120 51201 07072 61688=
    LAO 01027 51202 07071 10410 51202 07071 27983=
    LAO 01027 51203 07071 10233 51203 07071 27808=
    """
  readings = """
    51201,2027-01-07T00:00:00Z,level,9.950,m,observed,yes
    51201,2027-01-07T00:00:00Z,discharge,3120.000,m3/s,observed,yes
    51201,2027-01-07T00:00:00Z,rain,0.000,mm,implied,yes
    51202,2027-01-07T00:00:00Z,level,4.100,m,observed,yes
    51203,2027-01-07T00:00:00Z,level,2.330,m,observed,yes
    """
  with_tool(stations_file, () => expect_findings(feed, readings))
}

test "an implied zero comes after its telegram's other readings, in every dialect" with scenarios {
  feed = """
    MMR 01027 41001 07074 11000 30010 66666 40860 41001 07074 45713=
    LAO 01027 51201 07073 10995 99999 20042 51201 07073 48611=
    THA 01570 61301 07073 30285 55555 10730 61301 07073 34888=
    KHM 01027 71401 07072 00640 30250 71401 07072 88863=
    VNM 01027 81501 07073 20620 88888 50301 81501 07073 37984=
    """
  readings = """
    41001,2027-01-07T00:30:00Z,level,3.048,m,observed,yes
    41001,2027-01-07T00:30:00Z,discharge,28.317,m3/s,observed,yes
    41001,2027-01-07T00:30:00Z,air_temperature,30.000,degC,observed,yes
    41001,2027-01-07T00:30:00Z,rain,0.000,mm,implied,yes
    51201,2027-01-07T00:00:00Z,level,9.950,m,observed,yes
    51201,2027-01-07T00:00:00Z,evaporation,4.200,mm,observed,yes
    51201,2027-01-07T00:00:00Z,rain,0.000,mm,implied,yes
    61301,2027-01-07T00:00:00Z,air_temperature,28.500,degC,observed,yes
    61301,2027-01-07T00:00:00Z,level,7.300,m,observed,yes
    61301,2027-01-07T00:00:00Z,rain,0.000,mm,implied,yes
    71401,2027-01-07T00:00:00Z,level,6.400,m,observed,yes
    71401,2027-01-07T00:00:00Z,water_temperature,25.000,degC,observed,yes
    71401,2027-01-07T00:00:00Z,rain,0.000,mm,implied,yes
    81501,2027-01-07T00:00:00Z,level,1.200,m,observed,yes
    81501,2027-01-07T00:00:00Z,air_temperature,30.100,degC,observed,yes
    81501,2027-01-07T00:00:00Z,rain,0.000,mm,implied,yes
    """
  with_tool(dry_day_station_list, () => expect_findings(feed, readings))
}

test "a marked station's rain group is read as any other's, except in Cambodia" with scenarios {
  feed = """
    MMR 01027 41001 07072 66666 30050 41001 07072 93889=
    LAO 01027 51201 07073 10995 99999 10000 51201 07073 38569=
    THA 01570 61301 07073 10125 55555 10730 61301 07073 14728=
    KHM 01027 71401 07072 77777 00012 71401 07072 35762=
    VNM 01027 81501 07072 88888 20003 81501 07072 87064=
    """
  readings = """
    41001,2027-01-07T00:30:00Z,rain,12.700,mm,observed,yes
    51201,2027-01-07T00:00:00Z,level,9.950,m,observed,yes
    51201,2027-01-07T00:00:00Z,rain,0.000,mm,observed,yes
    61301,2027-01-07T00:00:00Z,rain,12.500,mm,observed,yes
    61301,2027-01-07T00:00:00Z,level,7.300,m,observed,yes
    81501,2027-01-07T00:00:00Z,rain,0.300,mm,observed,yes
    """
  doubts = "4,00012,71401,meaning_unsure"
  with_tool(dry_day_station_list, () => expect_findings(feed, readings, doubts))
}

test "an empty body or section implies a dry day, even with no end sign" with scenarios {
  feed = """
    LAO 01027 51201 07070 51201 07070 17569=
    KHM 01027 71401 07071 77777 71401 07071 35748=
    THA 01570 61301 07072 55555 10730 61301 07072 04601
    """
  readings = """
    51201,2027-01-07T00:00:00Z,rain,0.000,mm,implied,yes
    71401,2027-01-07T00:00:00Z,rain,0.000,mm,implied,yes
    61301,2027-01-07T00:00:00Z,level,7.300,m,observed,yes
    61301,2027-01-07T00:00:00Z,rain,0.000,mm,implied,yes
    """
  with_tool(dry_day_station_list, () => expect_findings(feed, readings))
}

test "an implied zero has its telegram's own mark, even if that's late or repeated" with scenarios {
  feed = """
    LAO 01027 51201 08071 20012 51201 08071 39583=
    LAO 01027 51201 08071 20012 51201 08071 39583=
    LAO 01027 51201 06071 10980 51201 06071 26551=
    """
  readings = """
    51201,2027-01-08T00:00:00Z,level,10.120,m,restored,no
    51201,2027-01-08T00:00:00Z,rain,0.000,mm,implied,yes
    51201,2027-01-08T00:00:00Z,level,10.120,m,restored,no
    51201,2027-01-08T00:00:00Z,rain,0.000,mm,implied,yes
    51201,2027-01-06T00:00:00Z,level,9.800,m,observed,yes
    51201,2027-01-06T00:00:00Z,rain,0.000,mm,implied,yes
    """
  with_tool(dry_day_station_list, () => {
    write_file("levels.csv", levels.header + "51201,2027-01-07T00:00:00Z,9.950,no\n")
    expect_findings(feed, readings, arguments: with_levels)
    expect read_file("levels.csv") == levels.header + "51201,2027-01-08T00:00:00Z,10.120,no\n"
  })
}

test "a refused telegram implies nothing, but one with a doubtful level does" with scenarios {
  feed = """
    LAO 01027 51201 06071 10995 51201 06071 26567=
    LAO 01027 51201 07072 33120 10995 51201 07072 61688=
    LAO 01027 51299 07071 10995 51299 07071 28762=
    LAO 01027 51201 08071 20012 51201 08071 39583=
    """
  with_tool(dry_day_station_list, () => {
    run = run_command("--stations stations", input: feed)
    expect run.exit_code == 1 and run.stderr.ends_with("4,20012,51201,no_last_level\n")
    expect run.stdout
      == report.readings_header + "51201,2027-01-08T00:00:00Z,rain,0.000,mm,implied,yes\n"
  })
}

test "a damaged telegram implies no zero, whether or not it had room for rain" with scenarios {
  feed = """
    LAO 01027 51201 07072 10995 33?20 51201 07072 61688=
    LAO 01027 51201 08073 10995 99999 10?25 51201 08073 40694=
    """
  readings = """
    51201,2027-01-07T00:00:00Z,level,9.950,m,observed,no
    51201,2027-01-08T00:00:00Z,level,9.950,m,observed,no
    """
  doubts = """
    1,33?20,51201,garbled
    2,10?25,51201,garbled
    """
  with_tool(dry_day_station_list, () => expect_findings(feed, readings, doubts))
}

test "a stations file with a wrong mark is refused by its column and line" with scenarios {
  stations_file = """
    station,allowed_change_cm_per_day,rain_left_out_if_dry
    51201,50,yes
    51202,50,true
    """
  with_tool(stations_file, () => {
    expect run_command(
      "--stations stations",
      input: "LAO 01027 51201 07071 10995 51201 07071 28566=",
    )
      == refusal(
        "stations: rain_left_out_if_dry: must be one of the allowed values (yes, no), on line 3"
      )
  })
}

test "a marked Cambodian station's rain is unsure if it ends its body" with scenarios {
  feed = """
    KHM 01027 71401 07073 00995 77777 00042 71401 07073 36789=
    KHM 01027 71401 08073 10002 77777 00000 71401 08073 47754=
    KHM 01027 71401 09073 30250 77777 0//// 71401 09073 80001=
    """
  readings = """
    71401,2027-01-07T00:00:00Z,level,9.950,m,observed,yes
    71401,2027-01-08T00:00:00Z,level,10.020,m,restored,yes
    71401,2027-01-09T00:00:00Z,water_temperature,25.000,degC,observed,yes
    """
  doubts = """
    1,00042,71401,meaning_unsure
    2,00000,71401,meaning_unsure
    3,0////,71401,meaning_unsure
    """
  with_tool(dry_day_station_list, () => expect_findings(feed, readings, doubts))
}

test "rain is sure if evaporation follows it, or its station is unmarked or not Cambodian"
    with scenarios {
  stations_file = """
    station,allowed_change_cm_per_day,rain_left_out_if_dry,Rain gauge
    51201,50,yes,tipping
    71401,60,yes,
    71402,60,no,manual
    """
  feed = """
    KHM 01027 71401 07073 77777 00000 00042 71401 07073 35794=
    KHM 01027 71401 08073 77777 00012 0//// 71401 08073 47763=
    KHM 01027 71401 09071 00995 71401 09071 62966=
    KHM 01027 71402 07072 77777 00042 71402 07072 35794=
    LAO 01027 51201 07072 99999 10125 51201 07072 27697=
    """
  readings = """
    71401,2027-01-07T00:00:00Z,rain,0.000,mm,observed,yes
    71401,2027-01-07T00:00:00Z,evaporation,4.200,mm,observed,yes
    71401,2027-01-08T00:00:00Z,rain,12.000,mm,observed,yes
    71401,2027-01-08T00:00:00Z,evaporation,,mm,missing,yes
    71401,2027-01-09T00:00:00Z,level,9.950,m,observed,yes
    71401,2027-01-09T00:00:00Z,rain,0.000,mm,implied,yes
    71402,2027-01-07T00:00:00Z,rain,42.000,mm,observed,yes
    51201,2027-01-07T00:00:00Z,rain,12.500,mm,observed,yes
    """
  with_tool(stations_file, () => expect_findings(feed, readings))
}

test "in a damaged Cambodian body too, rain is unsure just when it's the last group"
    with scenarios {
  feed = """
    KHM 01027 71401 07074 00?95 30250 77777 00042 71401 07074 67041=
    KHM 01027 71401 08073 77777 00012 00?42 71401 08073 37806=
    KHM 01027 71401 09073 77777 00?12 00042 71401 09073 39806=
    """
  readings = """
    71401,2027-01-08T00:00:00Z,rain,12.000,mm,observed,no
    71401,2027-01-09T00:00:00Z,evaporation,4.200,mm,observed,no
    """
  doubts = """
    1,00?95,71401,garbled
    1,30250,71401,meaning_unsure
    1,00042,71401,meaning_unsure
    2,00?42,71401,garbled
    3,00?12,71401,garbled
    """
  with_tool(dry_day_station_list, () => expect_findings(feed, readings, doubts))
}

test "an outage that joins a report to its correction doesn't turn their rain into a zero"
    with scenarios {
  // These were sent as 10995 33120 99999 10125, and then 10995 99999 10125 40300.
  feed = """
    LAO 01027 51201 07074 10995 33120 40300 51201 07074 78996=
    LAO 01027 51201 08071 11012 51201 08071 30583=
    """
  readings = """
    51201,2027-01-08T00:00:00Z,level,10.120,m,observed,yes
    51201,2027-01-08T00:00:00Z,rain,0.000,mm,implied,yes
    """
  doubts = """
    1,10995,51201,next_to_gap
    1,33120,51201,meaning_unsure
    1,40300,51201,meaning_unsure
    1,,51201,dropped
    """
  with_tool(dry_day_station_list, () => expect_findings(feed, readings, doubts))
}

test "a zero is implied only if its telegram's sum is checked, which noise doesn't prevent"
    with scenarios {
  feed = """
    LAO 01027 51201 07072 10995 33?20 51201 07072 61688=
    THA 01570 61301 07072 55555 10900 61301 07072 04?71=
    LAO 01027 51201 08071 20012 XX 51201 08071 39583=
    """
  readings = """
    51201,2027-01-07T00:00:00Z,level,9.950,m,observed,no
    61301,2027-01-07T00:00:00Z,level,9.000,m,observed,no
    51201,2027-01-08T00:00:00Z,level,10.120,m,restored,no
    51201,2027-01-08T00:00:00Z,rain,0.000,mm,implied,yes
    """
  doubts = """
    1,33?20,51201,garbled
    2,04?71,61301,garbled
    3,XX,,garbled
    """
  with_tool(dry_day_station_list, () => expect_findings(feed, readings, doubts))
}

test "a stations file whose mark's column has capitals or spaces is refused" with scenarios {
  stations_file = each(
    "station,allowed_change_cm_per_day,Rain_left_out_if_dry\n51201,50,yes\n",
    "station,rain_left_out_if_dry ,allowed_change_cm_per_day\n51201,yes,50\n",
  )
  with_tool(stations_file, () => {
    expect run_command(
      "--stations stations",
      input: "LAO 01027 51201 07071 10995 51201 07071 28566=",
    )
      == refusal(
        "stations: line 1: write rain_left_out_if_dry in small letters, with no spaces around it"
      )
  })
}
