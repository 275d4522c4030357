// Helpers for the tests in command/, which run the real main on a simulated machine.
import csv
import server/scenarios { CommandResult, run_command, write_file }
import ./diaries { floating, full, short }
import ./homes { Home }
import ./logs { Reading }

pub const header = "unit,time,voltage,current\n"
pub const one_reading = header + "a,2027-01-01T00:00:00Z,12.5,0\n"
pub const worn_home = Home { capacity_ah: 55.0, days: 4 }

// A diary's battery is rated at 100 Ah, and its readings are four hours apart.
pub const diary_options = "--rated-ah 100 --max-gap 4h"
const float_options = diary_options + " --float-voltage 13.2"
pub const skip_options = diary_options + " --skip-bad-rows"

const summary_titles = "unit,label,capacity_percent,low_percent,high_percent,bias_amps,"
  + "full_days,short_days,intervals,deep_cycles,reason"

// The scene may run the command, on a machine whose only file is one.csv.
pub fn with_tool(scene: fn()) {
  scenarios.run(main, autostart: false, files: [("one.csv", one_reading)], scene)
}

// A line of CSV for each reading.
pub fn rows_of(name: Str, readings: [Reading]) -> List<Text> {
  readings.map(it => "{name},{it.time},{it.volts},{it.amps}\n")
}

// A whole file, whose units are named a, b, c and so on.
pub fn log_of(units: [List<Reading>]) -> Text {
  var text: Text = header
  for i, readings in units { text.add(rows_of("{Char(u8('a' + i))}", readings).join("")) }
  text
}

pub fn warnings(messages: [Text]) -> Text { messages.map(it => "battery-health: {it}\n").join("") }

pub fn refusal(exit_code: u8, message: Str) -> CommandResult {
  CommandResult { exit_code, stderr: warnings([message]) }
}

// Expects the summary of a file of diaries to have these rows, and to skip this many bad ones.
pub fn expect_summary(input: Str, rows: Str, options: Str = "", skipped: Size = 0) {
  float_title = if options.contains("--float-voltage") { ",last_finished_charge" } else { "" }
  with_tool(() => {
    result = run_command("{diary_options} --summary {options} -", input: input)
    expect (result.exit_code, result.stdout) == (0, "{summary_titles}{float_title}\n{rows}")
    if skipped == 0 {
      expect result.stderr == ""
    } else {
      expect result.stderr.ends_with(warnings(["skipped {skipped.with_noun("bad row")}"]))
    }
  })
}

test "the last finished charge is reported, however old it is" with scenarios {
  input = log_of([diaries.readings([floating(2), short(70)]), diaries.readings([short(1)])])
    + "c,2026-11-01T00:00:00Z,,\n"
  with_tool(() => {
    lines = run_command("{float_options} -", input: input).stdout.lines()
    above_intervals = List
      .filled_by(lines.size - 1, i => i)
      .filter(i => lines[i + 1].starts_with("  intervals: "))
      .map(i => lines[i].trim_prefix("  last finished charge: "))
    expect above_intervals == ["2026-11-02T16:00:00Z", "none", "none"]

    rows = csv.rows(run_command("{float_options} --summary -", input: input).stdout, ',')
    expect rows.map(row => row[11..].join(","))
      == ["last_finished_charge", "2026-11-02T16:00:00Z", "", ""]
  })
}

// Each row is a time in minutes, a voltage and a current. A rest and a charge come before the rows,
// and a rest after them.
fn one_day(name: Str, rows: [(Int, F64, F64)]) -> Text {
  morning: List<(Int, F64, F64)> = [(0, 11.81, 0.0), (120, 11.81, 0.0), (360, 13.0, 17.5)]
  night: List<(Int, F64, F64)> = [(1080, 11.81, 0.0), (1200, 11.81, 0.0)]
  readings = (morning + rows + night).map(((minutes, volts, amps)) => {
    Reading { time: diaries.first_midnight + 1m * minutes, volts, amps }
  })

  rows_of(name, readings).join("")
}

const float_edges_report: [u8] = embed "../test/float_edges.txt"

test "an interval ends at a finished charge, and at nothing that falls short of one"
    with scenarios {
  lights = (840, 11.9, -17.5)
  units = [
    one_day("a-exact", [(600, 13.2, 1.0), (660, 13.2, 1.0), lights]),
    one_day("b-59-minutes", [(600, 13.6, 0.5), (659, 13.6, 0.5), lights]),
    one_day("c-low-volts", [(600, 13.6, 0.5), (630, 13.19, 0.5), (660, 13.6, 0.5), lights]),
    one_day("d-high-amps", [(600, 13.6, 1.01), (660, 13.6, 0.5), lights]),
    one_day("e-two-readings", [(600, 13.6, 0.5), (660, 13.6, 0.5), (660, 13.7, 0.5), lights]),
    one_day("f-gap-after", [(600, 13.6, 0.5), (660, 13.6, 0.5)]),
    one_day("g-gap-within", [(480, 13.6, 0.5), (780, 13.6, 0.5), lights]),
    one_day("h-twice", [
      (480, 13.6, 0.5),
      (540, 13.6, 0.5),
      (600, 12.9, -0.5),
      (660, 13.6, 0.5),
      (720, 13.6, 0.5),
      lights,
    ]),
  ]

  with_tool(() => {
    expect run_command("{float_options} -", input: header + units.join(""))
      == CommandResult { stdout: float_edges_report.utf8_lossy() }
  })
}

const floating_report: [u8] = embed "../test/floating.txt"
const floating_unseen_report: [u8] = embed "../test/floating_unseen.txt"

test "a home that floats until its lights come on is labeled, given the float voltage"
    with scenarios {
  input = log_of([diaries.readings([floating(4)])])
  with_tool(() => {
    expect run_command("{float_options} -", input: input)
      == CommandResult { stdout: floating_report.utf8_lossy() }
    expect run_command("{diary_options} --shortfall 10 -", input: input)
      == CommandResult { stdout: floating_unseen_report.utf8_lossy() }
  })
}

test "a battery that floats is worn only if it would be with its charges short" with scenarios {
  expected = """
    a,worn,55.0,48.5,64.0,0.250,4,0,8,8,the whole range is below the threshold,2026-11-04T16:00:00Z
    b,unknown,70.0,61.8,81.5,0.250,4,0,8,8,the range includes the threshold,2026-11-04T16:00:00Z
    c,worn,70.0,61.8,75.4,0.250,4,0,8,8,the whole range is below the threshold,2026-11-04T13:00:00Z
    d,unknown,,,,,,,4,0,there are too few deep cycles,
    e,unknown,,,,,,,4,4,there are too few deep cycles,2026-11-02T16:00:00Z

    """
  units = [
    diaries.readings([floating(4, 55.0)]),
    diaries.readings([floating(4, 70.0)]),
    diaries.with_early_float(diaries.readings([full(4, 70.0)])),
    diaries.with_busy_afternoons(diaries.readings([short(4)])),
    diaries.readings([floating(2)]),
  ]

  expect_summary(log_of(units), expected, "--float-voltage 13.2")
}

test "with no shortfall, a finished charge gives the range of a full rest" with scenarios {
  expected = """
    a,worn,55.0,48.5,59.3,0.250,4,0,8,8,the whole range is below the threshold,2026-11-04T16:00:00Z
    b,worn,70.0,61.8,75.4,0.250,4,0,8,8,the whole range is below the threshold,2026-11-04T16:00:00Z

    """
  input = log_of([diaries.readings([floating(4, 55.0)]), diaries.readings([floating(4, 70.0)])])
  expect_summary(input, expected, "--float-voltage 13.2 --shortfall 0")
}

test "a raised top doesn't hide a change of capacity" with scenarios {
  expected = """
    a,healthy,100.0,87.2,117.9,0.250,17,0,6,6,"the capacity is good, and the battery gets full charges",2026-11-17T16:00:00Z

    """
  input = log_of([diaries.readings([floating(14, 70.0), floating(3)])])
  expect_summary(input, expected, "--float-voltage 13.2")
}

test "a shortfall that leaves no estimate raises the top to 200%" with scenarios {
  expected = """
    a,healthy,100.0,88.3,200.0,0.250,4,0,8,8,"the capacity is good, and the battery gets full charges",2026-11-04T16:00:00Z

    """
  input = log_of([diaries.readings([floating(4)])])
  expect_summary(input, expected, "--float-voltage 13.2 --shortfall 40")
}

test "the float voltage must be over three voltage errors above the curve's top" with scenarios {
  (options, too_low, enough, top) = each(
    ("", "12.75", "13.2", "12.73"),
    ("", "12.79", "12.791", "12.73"),
    ("--voltage-error 0.1", "13.03", "13.031", "12.73"),
    ("--curve low.csv --voltage-error 0.03", "12.69", "12.691", "12.6"),
    ("--curve low.csv --voltage-error 0.01", "12.63", "12.631", "12.6"),
  )

  with_tool(() => {
    write_file("low.csv", "voltage,charge\n10,0\n12.6,100\n")
    command = "--rated-ah 100 one.csv {options} --float-voltage"
    expect run_command("{command} {enough}").exit_code == 0
    expect run_command("{command} {too_low}") == refusal(
      2,
      "--float-voltage must be more than three voltage errors above the curve's top, {top} V",
    )
  })
}

test "the defaults are those that the owner settled" {
  expect (defaults.worn_below, defaults.full_at) == (80, 90)
  expect (defaults.min_cycles, defaults.min_depth) == (6, 20)
  expect (defaults.last_days, defaults.max_gap, defaults.rest_time) == (60, 15m, 2h)
  expect (defaults.voltage_error, defaults.current_error) == (0.02, 2)
  expect (defaults.calibration_error, defaults.charge_loss) == (3, 10)
  expect (defaults.float_voltage, defaults.shortfall) == (none, 5)
}

const bad_time = "the time must look like 2027-01-07T06:30:00+03:00"
const bad_cell_count = "a row has a different number of cells than the header"

const good_and_worn = """
  KE-1,healthy,100.0,88.3,107.7,0.250,4,0,8,8,"the capacity is good, and the battery gets full charges"
  KE-2,worn,50.0,44.1,53.9,0.250,4,0,8,8,the whole range is below the threshold

  """

test "a bad row is skipped and counted, but only with the option" with scenarios {
  var rows = rows_of("KE-1", diaries.readings([full(4)]))
    + rows_of("KE-2", diaries.readings([full(4, 50.0)]))
  stdout = "{summary_titles}\n{good_and_worn}"
  with_tool(() => {
    write_file("logs.csv", header + rows.join(""))
    expect run_command("{skip_options} --summary logs.csv") == CommandResult { stdout }

    rows.insert(3, "KE-1,2026-11-01T10:00:00Z,ERR,9.5\n")
    write_file("logs.csv", header + rows.join(""))
    message = "logs.csv:5: the voltage isn't a number"
    expect run_command("{diary_options} --summary logs.csv") == refusal(1, message)
    expect run_command("{skip_options} --summary logs.csv")
      == CommandResult { stdout, stderr: warnings([message, "skipped 1 bad row"]) }
  })
}

test "stray quotes and a cut-off line spoil only themselves, and count as one run's"
    with scenarios {
  var east = rows_of("KE-1", diaries.readings([full(4)]))
  east.insert(9, "KE-1,2026-11-02T10:00:00Z,13.1\",4.0\n\nKE-1,2026-11-02T11:00:00Z,,\n")
  east.insert(2, "KE-1,\"2026-11-01T06:00:00Z,12.1,3.0\n")
  input = header + rows_of("KE-2", diaries.readings([full(4, 50.0)])).join("") + "KE-2,2026-11-05T0"
  with_tool(() => {
    write_file("east.csv", header + east.join(""))
    expect run_command("{skip_options} --summary east.csv -", input: input) == CommandResult {
      stdout: "{summary_titles}\n{good_and_worn}",
      stderr: warnings([
        "east.csv:4: a quote isn't closed",
        "east.csv:12: an unquoted cell contains a quote",
        "-:28: {bad_cell_count}",
        "skipped 3 bad rows",
      ]),
    }
  })
}

const skipped_header_report: [u8] = embed "../test/skipped_header.txt"

test "a repeated header, an extra cell and a missing name give no reading" with scenarios {
  var rows = rows_of("KE-1", diaries.readings([full(4)]))
  rows.insert(12, header)
  rows += ["KE-1,2026-11-02T04:00:00Z,12.5,0.25,7\n", ",2026-11-03T04:00:00Z,12.5,0.25\n"]
  with_tool(() => {
    expect run_command("{skip_options} -", input: header + rows.join("")) == CommandResult {
      stdout: skipped_header_report.utf8_lossy(),
      stderr: warnings([
        "-:14: {bad_time}",
        "-:29: {bad_cell_count}",
        "-:30: the unit has no name",
        "skipped 3 bad rows",
      ]),
    }
  })
}

test "only the first 10 bad rows are shown, and none breaks a rest or a float" with scenarios {
  rows = diaries.readings([floating(5)]).flat_map(it => {
    errs = (it.time - diaries.first_midnight) / 1h % 12 == 0
    rows_of("KE-3", [it]) + if errs { ["KE-3,{it.time + 10m},13.6,ERR\n"] } else { [] }
  })

  input = header + rows.join("") + "KE-3,31/12/2026 12:00,12.4,0.25\n"
  shown = List.filled_by(10, i => "-:{3 + 4 * i}: the current isn't a number")
  with_tool(() => {
    result = run_command("{skip_options} --float-voltage 13.2 --summary -", input: input)
    expect (result.exit_code, result.stderr) == (0, warnings(shown + ["skipped 12 bad rows"]))
    expect result.stdout.lines()[1..] == [
      `KE-3,healthy,100.0,88.8,115.6,0.250,5,0,10,10,"the capacity is good, and the battery gets full charges",2026-11-05T16:00:00Z`,
    ]
  })
}

test "a unit whose rows are all bad is unknown, but a torn line or a header makes up none"
    with scenarios {
  input = header + """
    KE-1,2026-11-01T00:00:00Z,ERR,ERR
    KE-2,31/12/2026 12:00,12.4,0.25
    KE-
    00Z,12.4,0.25
    \u{feff}unit,time,voltage,current
    ,time,voltage,current
    KE-unit,time,voltage,current

    """
  expected = """
    KE-1,unknown,,,,,,,0,0,there are too few deep cycles
    KE-2,unknown,,,,,,,0,0,there are too few deep cycles

    """
  expect_summary(input, expected, "--skip-bad-rows", skipped: 7)
}

table Smudge | bytes: [u8] {
  quote      | "\""
  comma      | ","
  carriage   | "\r"
  not_text   | [0xff]
  zero       | [0]
  word       | "ERR"
  digit      | "7"
}

// A copy of a row with a smudge in it, or else cut short, which may or may not still be readable.
data Miscopy { row: u8, column: u8, smudge: Smudge?, is_in_second_file: Bool }
type Miscopies = List<Miscopy> where it.size <= 16

fn Miscopy.of(self, row: [u8]) -> List<u8> {
  at = Int(@column) % row.size
  concat([row[..at], if @smudge is some(it) { concat([it.bytes, row[at..]]) } else { ['\n'] }])
}

// Asks the plain command about a line alone. Returns none if that doesn't stop the run.
fn problem_with(line: [u8]) -> Text? {
  result = run_command("--rated-ah 100 -", input: concat([header, line]))
  if result.exit_code == 0 { return none }
  result.stderr.trim().trim_prefix("battery-health: -:2: ")
}

test "skipping the lines that would stop the run is like deleting them by hand" (
  miscopies: Miscopies,
) with scenarios {
  rows = rows_of("KE-1", diaries.readings([full(4)]))
  with_tool(() => {
    var messages = List<Text>(), by_hand = concat([header])
    for name in ["east.csv", "west.csv"] {
      var lines: List<List<u8>> = [concat([header])]
      for i, row in rows {
        here = miscopies.filter(it => {
          Int(it.row) % rows.size == i and it.is_in_second_file == (name == "west.csv")
        })

        // Each good row is in just one of the files, so that its loss would show.
        is_home = (i % 2 == 0) == (name == "east.csv")
        for line in here.map(it => it.of(row)) + if is_home { [concat([row])] } else { [] } {
          lines.push(line)
          if problem_with(line) is some(problem) {
            messages.push("{name}:{lines.size}: {problem}")
          } else {
            by_hand += line
          }
        }
      }

      write_file("./{name}", lines.join([]))
    }

    expected = run_command("{diary_options} -", input: by_hand)
    expect expected.exit_code == 0
    expect run_command("{skip_options} -", input: by_hand) == expected

    count = "skipped {messages.size.with_noun("bad row")}"
    stderr = if messages.is_empty() { "" } else { warnings(messages.first_items(10) + [count]) }
    expect run_command("{skip_options} east.csv west.csv") == CommandResult { ..expected, stderr }
  })
}

test "the rows that were skipped are counted even if a later file stops the run" with scenarios {
  with_tool(() => {
    expect run_command("{skip_options} - x.csv", input: one_reading + "a\n") == CommandResult {
      exit_code: 2,
      stderr: warnings([
        "-:3: {bad_cell_count}",
        "skipped 1 bad row",
        "x.csv: no such file or folder",
      ]),
    }
  })
}
