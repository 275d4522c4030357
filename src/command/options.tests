// What each option does, and which values and curves are refused.
import server/scenarios { CommandResult, run_command, write_file }
import ../diaries { full, short }
import ../logs { Reading }
import ../main {
  expect_summary, header, log_of, refusal, rows_of, skip_options, with_tool, worn_home,
}

const bank_report: [u8] = embed "../../test/24_volts.txt"

test "each option reaches the estimate" with scenarios {
  (options, expected) = each(
    ("--worn-below 40", "b: healthy"),
    ("--full-at 100", "days: 1 full, 1 short, 2 unclear"),
    ("--min-cycles 8", "too few deep cycles"),
    ("--min-depth 95", "deep cycles: 0"),
    ("--last-days 2", "intervals: 3,"),
    ("--last-days 9223372036854775807", "intervals: 7,"),
    ("--max-gap 9m", "intervals: 0"),
    ("--rest-time 9h", "intervals: 0"),
    ("--rest-current 0.1", "intervals: 0"),
    ("--voltage-error 0.3", "b: unknown"),
    ("--current-error 60", "b: unknown"),
    ("--calibration-error 40", "includes the threshold"),
    ("--charge-loss 0", "from 52.0% (52.0 Ah) to 61.5%"),
    ("--curve wide.csv", "b: healthy"),
  )

  with_tool(() => {
    write_file("b.csv", header + rows_of("b", worn_home.readings()).join(""))
    write_file("wide.csv", "voltage,charge\n10.2,0\n12.9,100\n")
    expect run_command("--rated-ah 100 {options} b.csv").stdout.contains(expected)
  })
}

test "the thresholds and the period can be changed together" with scenarios {
  expected = """
    holds-50,worn,50.0,44.9,52.9,0.250,10,0,20,20,the whole range is below the threshold
    holds-75,healthy,75.0,67.4,79.3,0.250,10,0,20,20,"the capacity is good, and the battery gets full charges"
    peaks-at-70,healthy,100.0,88.9,107.0,0.250,10,0,20,20,"the capacity is good, and the battery gets full charges"

    """
  rows = rows_of("peaks-at-70", diaries.readings([short(12)]))
    + rows_of("holds-75", diaries.readings([full(12, 75.0)]))
    + rows_of("holds-50", diaries.readings([full(12, 50.0)]))
  expect_summary(header + rows.join(""), expected, "--worn-below 60 --full-at 70 --last-days 10")
}

type RatedAh = Int where 5 <= it <= 400

test "a battery of any size is judged against its own rating" (rated: RatedAh) with scenarios {
  (percent, label) = each((50, "worn"), (100, "healthy"))
  scale = F64(rated) / 100.0
  readings = diaries.readings([full(4, F64(percent))])
  input = log_of([readings.map(it => Reading { ..it, amps: it.amps * scale })])
  with_tool(() => {
    report_text = run_command("--rated-ah {rated} --max-gap 4h -", input: input).stdout
    expect report_text.starts_with("a: {label} (")
    expect report_text.contains(
      "capacity: {percent}.0% ({(F64(percent * rated) / 100.0).to_fixed(1)} Ah)"
    )
  })
}

test "by default, a rest's current is at most a hundredth of the rated capacity" with scenarios {
  (rated, count) = each(("25", 8), ("24.9", 0))  // A diary's sensor reads 0.25 A at rest.
  input = log_of([diaries.readings([full(4)])])
  with_tool(() => {
    expect run_command("--rated-ah {rated} --max-gap 4h -", input: input).stdout
      .contains("intervals: {count},")
  })
}

test "a larger rest current shows the rests of a sensor whose bias is within it" with scenarios {
  expected = """
    bias-1.5,healthy,100.0,88.2,107.8,1.500,4,0,8,8,"the capacity is good, and the battery gets full charges"
    bias-1.6,unknown,,,,,,,0,0,there are too few deep cycles

    """
  readings = diaries.readings([full(4)])
  rows = rows_of("bias-1.5", readings.map(it => Reading { ..it, amps: it.amps + 1.25 }))
    + rows_of("bias-1.6", readings.map(it => Reading { ..it, amps: it.amps + 1.35 }))
  expect_summary(header + rows.join(""), expected, "--rest-current 1.5")
}

test "a 24 V bank is judged by its own curve" with scenarios {
  curve = "charge,voltage\n100,25.46\n90,25.24\n80,25.0\n70,24.74\n60,24.48\n50,24.2\n"
    + "40,23.92\n30,23.62\n20,23.32\n10,23.02\n0,22.72\n"
  rows = [("bank-1", 200.0), ("bank-2", 110.0)].flat_map(((name, capacity_ah)) => {
    readings = diaries.readings([full(4, capacity_ah)])
    rows_of(name, readings.map(it => Reading { ..it, volts: 2.0 * it.volts, amps: it.amps + 1.25 }))
  })

  with_tool(() => {
    write_file("24v.csv", curve)
    write_file("log.csv", header + rows.join(""))
    expect run_command("--rated-ah 200 --max-gap 4h --curve 24v.csv log.csv")
      == CommandResult { stdout: bank_report.utf8_lossy() }
  })
}

test "a value that makes no sense is refused" with scenarios {
  options = each(
    "",
    "--rated-ah 0",
    "--rated-ah 100 --min-depth 0",
    "--rated-ah 100 --min-cycles 0",
    "--rated-ah 100 --worn-below 101",
    "--rated-ah 100 --rest-time 0s",
    "--rated-ah 100 --shortfall 100.1",
    "--rated-ah 100 --shortfall -1",
  )

  with_tool(() => {
    result = run_command("one.csv {options}")
    expect (result.exit_code, result.stdout) == (2, "")
  })
}

test "a curve that's damaged or missing stops the run" with scenarios {
  points = each("12,50\n13,50\n", "11.4,0\n12.1,50\n12.4,50\n12.7,100\n")
  with_tool(() => {
    write_file("flat.csv", "voltage,charge\n{points}")
    expect run_command("--rated-ah 100 --curve flat.csv one.csv")
      == refusal(1, "flat.csv: a curve needs two or more points, whose charge rises with voltage")
    expect run_command("--rated-ah 100 --curve x.csv one.csv")
      == refusal(2, "x.csv: no such file or folder")
  })
}

test "a bad curve or option stops the run, even when bad rows are skipped" with scenarios {
  (options, exit_code) = each(("--curve torn.csv", 1), ("--float-voltage 12", 2))
  with_tool(() => {
    write_file("torn.csv", "voltage,charge\n11,0\nERR,50\n13,100\n")
    result = run_command("{skip_options} {options} one.csv")
    expect result.exit_code == exit_code
    expect result == run_command("--rated-ah 100 {options} one.csv")
  })
}
