// Tests the command's inputs, outputs, signals and exit codes, on a simulated machine. Its other
// subjects are in dry_days.tests, feed.tests, late_levels.tests, levels_file.tests and
// telegrams.tests.
import server/scenarios {
  CommandResult, becomes_true, read_file, run_command, start_command, write_file,
}
import unix { SignalKind }
import ./report
import ./runs { good, good_rows, refusal, with_tool }
import ./samples { example_station_list, telegram }

test "the feed is a file or standard input" with scenarios {
  with_tool(() => {
    expected = CommandResult { stdout: report.readings_header + good_rows }
    expect run_command("--stations stations feed") == expected
    expect run_command("--stations stations", input: good) == expected
    expect run_command("--stations stations -", input: good) == expected
    expect run_command("--stations stations") == CommandResult { stdout: report.readings_header }
  })
}

test "doubts go to standard error, and make the exit code 1" with scenarios {
  with_tool(() => {
    expect run_command("--stations stations", input: "12345\n{good}\nLAO 010") == CommandResult {
      exit_code: 1,
      stdout: report.readings_header + good_rows,
      stderr: report.doubts_header
        + "1,12345,,outside_telegram\n3,010,,garbled\n3,LAO,,bad_heading\n",
    }
  })
}

test "a file of doubts is added to" with scenarios {
  with_tool(() => {
    command = "--stations stations --doubts doubts"
    expect run_command(command, input: good).exit_code == 0
    expect read_file("doubts") == report.doubts_header
    expect run_command(command, input: "a")
      == CommandResult { exit_code: 1, stdout: report.readings_header }
    expect run_command(command, input: "b").exit_code == 1
    expect read_file("doubts")
      == report.doubts_header + "1,a,,outside_telegram\n1,b,,outside_telegram\n"
  })
}

test "a telegram's readings are written as soon as it ends" with scenarios {
  with_tool(() => {
    process = start_command("--stations stations")
    process.type_text(good[..24])
    expect becomes_true(1s, () => process.stdout() == report.readings_header)
    process.type_text(good[24..])
    expect becomes_true(1s, () => process.stdout() == report.readings_header + good_rows)
    process.type_text(telegram(51_201, "20850", day: 8))
    expect becomes_true(1s, () => process.stdout().ends_with(",level,8.500,m,restored,yes\n"))
    process.close_input()
    expect process.wait_for_exit(1s) == 0
  })
}

// The readings and the doubts that a feed should give, each with its header.
fn output_for(feed: [u8]) -> (List<u8>, List<u8>) {
  found = samples.decode(feed)
  var readings = copy report.readings_header.bytes, doubts = copy report.doubts_header.bytes
  report.add_readings(edit readings, found.readings)
  report.add_doubts(edit doubts, found.doubts)
  (readings, doubts)
}

test "however the feed is cut into reads, all that's found is written once" with scenarios {
  with_tool(() => {
    // This ends in a word, in a telegram that has no end sign.
    feed = concat([example_feed, "noise ", example_feed, good[..good.size - 1]])
    (readings, doubts) = output_for(feed)
    has_file = each(false, true)
    process = start_command(
      if has_file { "--stations stations --doubts doubts" } else { "--stations stations" }
    )
    for chunk in feed.chunks(each(1, 7, 60, 200)) {
      process.type_bytes(chunk)
      scenarios.wait(1s)
    }

    process.close_input()
    expect process.wait_for_exit(1s) == 1
    expect process.stdout_bytes() == readings
    expect (if has_file { read_file("doubts") } else { process.stderr() }) == doubts.utf8_lossy()
  })
}

test "a telegram that's waiting for its end sign is written when the reader is stopped"
    with scenarios {
  with_tool(() => {
    process = start_command("--stations stations")
    process.type_text(good.replace("=", "\n"))
    scenarios.wait(1h)
    process.signal(:term)
    expect process.wait_for_exit(1s) == 143
    expect process.stdout() == report.readings_header + good_rows
  })
}

test "wherever a signal stops the reader, it writes all that it would if the feed ended"
    with scenarios {
  signal: SignalKind = each(:int, :term, :hup)
  has_file = each(false, true)
  with_tool(() => {
    for size in 0..=good.size {
      feed = "noise " + good[..size]
      write_file("doubts", "")
      process = start_command(
        if has_file { "--stations stations --doubts doubts" } else { "--stations stations" }
      )
      process.type_text(feed)
      scenarios.wait(1s)
      process.signal(signal)
      expect process.wait_for_exit(1s) == Int(signal.exit_code())

      (readings, doubts) = output_for(feed)
      expect process.stdout_bytes() == readings
      expect (if has_file { read_file("doubts") } else { process.stderr() }) == doubts.utf8_lossy()
    }
  })
}

test "an input that can't be used makes the exit code 2" with scenarios {
  with_tool(() => {
    expect run_command("feed").exit_code == 2
    expect run_command("--stations x feed") == refusal("\"x\": no such file or folder")
    expect run_command("--stations stations x") == refusal("\"x\": no such file or folder")
    write_file("twice", samples.station_list + "\n51201,9")
    expect run_command("--stations twice feed") == refusal("twice: station 51201 is listed twice")
  })
}

test "a station that's listed twice is refused before any feed is read" with scenarios {
  with_tool("station,allowed_change_cm_per_day\n51201,50\n61301,40\n51201,60\n", () => {
    expect run_command("--stations stations", input: telegram(51_201, "10995"))
      == refusal("stations: station 51201 is listed twice")
  })
}

test "doubts are never written into an input" with scenarios {
  with_tool(() => {
    for input in ["feed", "stations"] {
      expect run_command("--stations stations --doubts {input} feed")
        == refusal("--doubts is one of the inputs")
    }
  })
}

test "output that's lost makes the exit code 3" with scenarios {
  with_tool(() => {
    process = start_command("--stations stations")
    process.close_output()
    process.type_text(good)
    expect process.wait_for_exit(1m) == 3
  })
}

test "doubts that can't be saved make the exit code 3" with scenarios {
  with_tool(() => {
    process = start_command("--stations stations --doubts doubts")
    expect becomes_true(1s, () => process.stdout() == report.readings_header)
    scenarios.set_disk_fault(:error)
    process.type_text("noise ")
    expect process.wait_for_exit(1m) == 3
  })
}

const example_feed: [u8] = embed "../example/feed.txt"

test "README.md's example" with scenarios {
  readings = """
    station,time,measurement,value,unit,status,checked
    51201,2027-01-07T00:00:00Z,level,9.950,m,observed,yes
    51201,2027-01-07T00:00:00Z,discharge,3120.000,m3/s,observed,yes
    41001,2027-01-07T00:30:00Z,level,8.449,m,observed,yes
    41001,2027-01-07T00:30:00Z,water_temperature,25.000,degC,observed,yes
    61301,2027-01-07T00:00:00Z,rain,,mm,missing,yes
    61301,2027-01-07T00:00:00Z,level,4.120,m,observed,yes
    71401,2027-01-07T00:00:00Z,discharge,-8120.000,m3/s,observed,yes
    51201,2027-01-08T00:00:00Z,level,10.120,m,restored,no
    61301,2027-01-08T00:00:00Z,rain,12.500,mm,observed,no
    61301,2027-01-08T00:00:00Z,level,4.200,m,restored,no
    81501,2027-01-08T00:00:00Z,discharge,9250.000,m3/s,observed,yes

    """
  doubts = """
    line,group,station,reason
    5,33?80,51201,garbled
    5,40254,51201,meaning_unsure
    6,5?555,61301,garbled
    7,10064,81501,no_last_level

    """
  with_tool(example_station_list, () => {
    write_file("feed", example_feed)
    expect run_command("--stations stations feed")
      == CommandResult { exit_code: 1, stdout: readings, stderr: doubts }
  })
}
