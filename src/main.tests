// These tests run the real main on a simulated machine.
import server/scenarios { CommandResult, run_command, start_command, write_file }
import ./homes { Home }

const header = "unit,time,voltage,current\n"
const one_reading = header + "a,2027-01-01T00:00:00Z,12.5,0\n"

fn with_tool(scene: fn()) {
  scenarios.run(main, autostart: false, files: [("one.csv", one_reading)], scene)
}

fn refusal(exit_code: u8, message: Str) -> CommandResult {
  CommandResult { exit_code, stderr: "battery-health: {message}\n" }
}

fn rows_of(name: Str, home: Home) -> List<Text> {
  home.readings().map(it => "{name},{it.time},{it.volts},{it.amps}\n")
}

const worn_home = Home { capacity_ah: 55.0, days: 4 }
const worn_report: [u8] = embed "../test/worn.txt"

test "a unit is reported with its evidence" with scenarios {
  with_tool(() => {
    result =
      run_command("--rated-ah 100 one.csv -", input: header + rows_of("b", worn_home).join(""))
    expect result == CommandResult { stdout: worn_report.utf8_lossy() }
  })
}

test "rows may be out of order, repeated and spread over files" with scenarios {
  rows = rows_of("b", worn_home)
  with_tool(() => {
    write_file("late.csv", header + rows[200..].reversed().join(""))
    write_file("early.csv", header + rows[..300].join(""))
    expect run_command("--rated-ah 100 late.csv early.csv one.csv")
      == CommandResult { stdout: worn_report.utf8_lossy() }
  })
}

test "the summary has a row for each unit" with scenarios {
  expected = """
    unit,label,capacity_percent,low_percent,high_percent,bias_amps,full_days,short_days,intervals,deep_cycles,reason
    a,unknown,,,,,,,0,0,there are too few deep cycles
    b,worn,56.6,49.4,61.5,0.380,4,0,7,7,the whole range is below the threshold

    """
  with_tool(() => {
    write_file("b.csv", header + rows_of("b", worn_home).join(""))
    expect run_command("--rated-ah 100 --summary b.csv one.csv")
      == CommandResult { stdout: expected }
  })
}

test "a unit's name can't run as a formula or control the terminal" with scenarios {
  input = header + "=1\u{1b}c,2027-01-01T00:00:00Z,12.5,0\n"
  with_tool(() => {
    expect run_command("--rated-ah 100 --summary -", input: input).stdout.contains("'=1")
    expect not run_command("--rated-ah 100 {each("", "--summary")} -", input: input).stdout
      .contains("\u{1b}")
  })
}

test "a change of capacity is pointed out" with scenarios {
  rows = rows_of("b", Home { days: 20 }) + rows_of("b", Home { ..worn_home, first_day: 21 })
  with_tool(() => {
    expect run_command("--rated-ah 100 -", input: header + rows.join("")).stdout
      .contains("\n  the capacity has changed, so only the latest cycles are used\n")
  })
}

test "each option reaches the estimate" with scenarios {
  (options, expected) = each(
    ("--worn-below 40", "b: healthy"),
    ("--full-at 100", "days: 1 full, 2 short"),
    ("--min-cycles 8", "too few deep cycles"),
    ("--min-depth 95", "deep cycles: 0"),
    ("--last-days 2", "intervals: 3,"),
    ("--last-days 9223372036854775807", "intervals: 7,"),
    ("--max-gap 9m", "intervals: 0"),
    ("--rest-time 9h", "intervals: 0"),
    ("--rest-current 0.1", "intervals: 0"),
    ("--voltage-error 0.3", "b: unknown"),
    ("--current-error 60", "b: unknown"),
    ("--calibration-error 40", "includes the threshold"),
    ("--charge-loss 0", "from 52.0% (52.0 Ah) to 61.5%"),
    ("--curve wide.csv", "b: healthy"),
  )

  with_tool(() => {
    write_file("b.csv", header + rows_of("b", worn_home).join(""))
    write_file("wide.csv", "voltage,charge\n10.2,0\n12.9,100\n")
    expect run_command("--rated-ah 100 {options} b.csv").stdout.contains(expected)
  })
}

test "a value that makes no sense is refused" with scenarios {
  options = each(
    "",
    "--rated-ah 0",
    "--rated-ah 100 --min-depth 0",
    "--rated-ah 100 --min-cycles 0",
    "--rated-ah 100 --worn-below 101",
    "--rated-ah 100 --rest-time 0s",
  )

  with_tool(() => {
    result = run_command("one.csv {options}")
    expect (result.exit_code, result.stdout) == (2, "")
  })
}

test "a curve that's damaged or missing stops the run" with scenarios {
  with_tool(() => {
    write_file("flat.csv", "voltage,charge\n12,50\n13,50\n")
    expect run_command("--rated-ah 100 --curve flat.csv one.csv")
      == refusal(1, "flat.csv: a curve needs two or more points, whose charge rises with voltage")
    expect run_command("--rated-ah 100 --curve x.csv one.csv")
      == refusal(2, "x.csv: no such file or folder")
  })
}

test "a log that's damaged or missing stops the run" with scenarios {
  with_tool(() => {
    write_file("bad.csv", one_reading + "a,2027-01-01T00:05:00Z,high,0\n")
    expect run_command("--rated-ah 100 one.csv bad.csv")
      == refusal(1, "bad.csv:3: the voltage isn't a number")
    expect run_command("--rated-ah 100 x.csv") == refusal(2, "x.csv: no such file or folder")
  })
}

test "a reader that goes away ends the tool with 141" with scenarios {
  with_tool(() => {
    process = start_command("--rated-ah 100 one.csv")
    process.close_output()
    expect process.wait_for_exit(1m) == 141
  })
}
