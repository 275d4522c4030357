// What each option does, and which values and curves are refused.
import server/scenarios { run_command, write_file }
import ../diaries { full }
import ../logs { Reading }
import ../main { header, log_of, refusal, rows_of, skip_options, with_tool, worn_home }

test "each option reaches the estimate" with scenarios {
  (options, expected) = each(
    ("--worn-below 40", "b: healthy"),
    ("--full-at 100", "days: 1 full, 1 short, 2 unclear"),
    ("--min-cycles 8", "too few deep cycles"),
    ("--min-depth 95", "deep cycles: 0"),
    ("--last-days 2", "intervals: 3,"),
    ("--last-days 9223372036854775807", "intervals: 7,"),
    ("--max-gap 9m", "intervals: 0"),
    ("--rest-time 9h", "intervals: 0"),
    ("--rest-current 0.1", "intervals: 0"),
    ("--voltage-error 0.3", "b: unknown"),
    ("--current-error 60", "b: unknown"),
    ("--calibration-error 40", "includes the threshold"),
    ("--charge-loss 0", "from 52.0% (52.0 Ah) to 61.5%"),
    ("--curve wide.csv", "b: healthy"),
  )

  with_tool(() => {
    write_file("b.csv", header + rows_of("b", worn_home.readings()).join(""))
    write_file("wide.csv", "voltage,charge\n10.2,0\n12.9,100\n")
    expect run_command("--rated-ah 100 {options} b.csv").stdout.contains(expected)
  })
}

type RatedAh = Int where 5 <= it <= 400

test "a battery of any size is judged against its own rating" (rated: RatedAh) with scenarios {
  (percent, label) = each((50, "worn"), (100, "healthy"))
  scale = F64(rated) / 100.0
  readings = diaries.readings([full(4, F64(percent))])
  input = log_of([readings.map(it => Reading { ..it, amps: it.amps * scale })])
  with_tool(() => {
    report_text = run_command("--rated-ah {rated} --max-gap 4h -", input: input).stdout
    expect report_text.starts_with("a: {label} (")
    expect report_text.contains(
      "capacity: {percent}.0% ({(F64(percent * rated) / 100.0).to_fixed(1)} Ah)"
    )
  })
}

test "by default, a rest's current is at most a hundredth of the rated capacity" with scenarios {
  (rated, count) = each(("25", 8), ("24.9", 0))  // A diary's sensor reads 0.25 A at rest.
  input = log_of([diaries.readings([full(4)])])
  with_tool(() => {
    expect run_command("--rated-ah {rated} --max-gap 4h -", input: input).stdout
      .contains("intervals: {count},")
  })
}

test "a value that makes no sense is refused" with scenarios {
  options = each(
    "",
    "--rated-ah 0",
    "--rated-ah 100 --min-depth 0",
    "--rated-ah 100 --min-cycles 0",
    "--rated-ah 100 --worn-below 101",
    "--rated-ah 100 --rest-time 0s",
    "--rated-ah 100 --shortfall 100.1",
    "--rated-ah 100 --shortfall -1",
  )

  with_tool(() => {
    result = run_command("one.csv {options}")
    expect (result.exit_code, result.stdout) == (2, "")
  })
}

test "a curve that's damaged or missing stops the run" with scenarios {
  with_tool(() => {
    write_file("flat.csv", "voltage,charge\n12,50\n13,50\n")
    expect run_command("--rated-ah 100 --curve flat.csv one.csv")
      == refusal(1, "flat.csv: a curve needs two or more points, whose charge rises with voltage")
    expect run_command("--rated-ah 100 --curve x.csv one.csv")
      == refusal(2, "x.csv: no such file or folder")
  })
}

test "a bad curve or option stops the run, even when bad rows are skipped" with scenarios {
  (options, exit_code) = each(("--curve torn.csv", 1), ("--float-voltage 12", 2))
  with_tool(() => {
    write_file("torn.csv", "voltage,charge\n11,0\nERR,50\n13,100\n")
    result = run_command("{skip_options} {options} one.csv")
    expect result.exit_code == exit_code
    expect result == run_command("--rated-ah 100 {options} one.csv")
  })
}
