// Finished charges, which --float-voltage turns on.
import csv
import server/scenarios { CommandResult, run_command, write_file }
import ../diaries { floating, full, short }
import ../main {
  diary_options, expect_summary, float_options, header, log_of, refusal, rows_of, with_tool,
}
import ../samples { timed }

const float_edges_report: [u8] = embed "../../test/float_edges.txt"
const floating_report: [u8] = embed "../../test/floating.txt"
const floating_unseen_report: [u8] = embed "../../test/floating_unseen.txt"

test "the last finished charge is reported, however old it is" with scenarios {
  input = log_of([diaries.readings([floating(2), short(70)]), diaries.readings([short(1)])])
    + "c,2026-11-01T00:00:00Z,,\n"
  with_tool(() => {
    lines = run_command("{float_options} -", input: input).stdout.lines()
    above_intervals = List
      .filled_by(lines.size - 1, i => i)
      .filter(i => lines[i + 1].starts_with("  intervals: "))
      .map(i => lines[i].trim_prefix("  last finished charge: "))
    expect above_intervals == ["2026-11-02T16:00:00Z", "none", "none"]

    rows = csv.rows(run_command("{float_options} --summary -", input: input).stdout, ',')
    expect rows.map(row => row[11..].join(","))
      == ["last_finished_charge", "2026-11-02T16:00:00Z", "", ""]
  })
}

// Each row is a time in minutes, a voltage and a current. A rest and a charge come before the rows,
// and a rest after them.
fn one_day(name: Str, rows: [(Int, F64, F64)]) -> Text {
  morning: List<(Int, F64, F64)> = [(0, 11.81, 0.0), (120, 11.81, 0.0), (360, 13.0, 17.5)]
  night: List<(Int, F64, F64)> = [(1080, 11.81, 0.0), (1200, 11.81, 0.0)]
  rows_of(name, timed(morning + rows + night, diaries.first_midnight)).join("")
}

test "an interval ends at a finished charge, and at nothing that falls short of one"
    with scenarios {
  lights = (840, 11.9, -17.5)
  units = [
    one_day("a-exact", [(600, 13.2, 1.0), (660, 13.2, 1.0), lights]),
    one_day("b-59-minutes", [(600, 13.6, 0.5), (659, 13.6, 0.5), lights]),
    one_day("c-low-volts", [(600, 13.6, 0.5), (630, 13.19, 0.5), (660, 13.6, 0.5), lights]),
    one_day("d-high-amps", [(600, 13.6, 1.01), (660, 13.6, 0.5), lights]),
    one_day("e-two-readings", [(600, 13.6, 0.5), (660, 13.6, 0.5), (660, 13.7, 0.5), lights]),
    one_day("f-gap-after", [(600, 13.6, 0.5), (660, 13.6, 0.5)]),
    one_day("g-gap-within", [(480, 13.6, 0.5), (780, 13.6, 0.5), lights]),
    one_day("h-twice", [
      (480, 13.6, 0.5),
      (540, 13.6, 0.5),
      (600, 12.9, -0.5),
      (660, 13.6, 0.5),
      (720, 13.6, 0.5),
      lights,
    ]),
  ]

  with_tool(() => {
    expect run_command("{float_options} -", input: header + units.join(""))
      == CommandResult { stdout: float_edges_report.utf8_lossy() }
  })
}

test "a home that floats until its lights come on is labeled, given the float voltage"
    with scenarios {
  input = log_of([diaries.readings([floating(4)])])
  with_tool(() => {
    expect run_command("{float_options} -", input: input)
      == CommandResult { stdout: floating_report.utf8_lossy() }
    expect run_command("{diary_options} --shortfall 10 -", input: input)
      == CommandResult { stdout: floating_unseen_report.utf8_lossy() }
  })
}

test "a battery that floats is worn only if it would be with its charges short" with scenarios {
  expected = """
    a,worn,55.0,48.5,64.0,0.250,4,0,8,8,the whole range is below the threshold,2026-11-04T16:00:00Z
    b,unknown,70.0,61.8,81.5,0.250,4,0,8,8,the range includes the threshold,2026-11-04T16:00:00Z
    c,worn,70.0,61.8,75.4,0.250,4,0,8,8,the whole range is below the threshold,2026-11-04T13:00:00Z
    d,unknown,,,,,,,4,0,there are too few deep cycles,
    e,unknown,,,,,,,4,4,there are too few deep cycles,2026-11-02T16:00:00Z

    """
  units = [
    diaries.readings([floating(4, 55.0)]),
    diaries.readings([floating(4, 70.0)]),
    diaries.with_early_float(diaries.readings([full(4, 70.0)])),
    diaries.with_busy_afternoons(diaries.readings([short(4)])),
    diaries.readings([floating(2)]),
  ]

  expect_summary(log_of(units), expected, "--float-voltage 13.2")
}

test "with no shortfall, a finished charge gives the range of a full rest" with scenarios {
  expected = """
    a,worn,55.0,48.5,59.3,0.250,4,0,8,8,the whole range is below the threshold,2026-11-04T16:00:00Z
    b,worn,70.0,61.8,75.4,0.250,4,0,8,8,the whole range is below the threshold,2026-11-04T16:00:00Z

    """
  input = log_of([diaries.readings([floating(4, 55.0)]), diaries.readings([floating(4, 70.0)])])
  expect_summary(input, expected, "--float-voltage 13.2 --shortfall 0")
}

test "a raised top doesn't hide a change of capacity" with scenarios {
  expected = """
    a,healthy,100.0,87.2,117.9,0.250,17,0,6,6,"the capacity is good, and the battery gets full charges",2026-11-17T16:00:00Z

    """
  input = log_of([diaries.readings([floating(14, 70.0), floating(3)])])
  expect_summary(input, expected, "--float-voltage 13.2")
}

test "a shortfall that leaves no estimate raises the top to 200%" with scenarios {
  expected = """
    a,healthy,100.0,88.3,200.0,0.250,4,0,8,8,"the capacity is good, and the battery gets full charges",2026-11-04T16:00:00Z

    """
  input = log_of([diaries.readings([floating(4)])])
  expect_summary(input, expected, "--float-voltage 13.2 --shortfall 40")
}

test "the float voltage must be over three voltage errors above the curve's top" with scenarios {
  (options, too_low, enough, top) = each(
    ("", "12.75", "13.2", "12.73"),
    ("", "12.79", "12.791", "12.73"),
    ("--voltage-error 0.1", "13.03", "13.031", "12.73"),
    ("--curve low.csv --voltage-error 0.03", "12.69", "12.691", "12.6"),
    ("--curve low.csv --voltage-error 0.01", "12.63", "12.631", "12.6"),
  )

  with_tool(() => {
    write_file("low.csv", "voltage,charge\n10,0\n12.6,100\n")
    command = "--rated-ah 100 one.csv {options} --float-voltage"
    expect run_command("{command} {enough}").exit_code == 0
    expect run_command("{command} {too_low}") == refusal(
      2,
      "--float-voltage must be more than three voltage errors above the curve's top, {top} V",
    )
  })
}
