// What --skip-bad-rows passes over, and what it says about that.
import server/scenarios { CommandResult, run_command, write_file }
import ../diaries { floating, full }
import ../main {
  diary_options, expect_summary, header, one_reading, refusal, rows_of, skip_options,
  summary_titles, warnings, with_tool,
}

const bad_time = "the time must look like 2027-01-07T06:30:00+03:00"
const bad_cell_count = "a row has a different number of cells than the header"

const good_and_worn = """
  KE-1,healthy,100.0,88.3,107.7,0.250,4,0,8,8,"the capacity is good, and the battery gets full charges"
  KE-2,worn,50.0,44.1,53.9,0.250,4,0,8,8,the whole range is below the threshold

  """
const skipped_header_report: [u8] = embed "../../test/skipped_header.txt"

test "a bad row is skipped and counted, but only with the option" with scenarios {
  var rows = rows_of("KE-1", diaries.readings([full(4)]))
    + rows_of("KE-2", diaries.readings([full(4, 50.0)]))
  stdout = "{summary_titles}\n{good_and_worn}"
  with_tool(() => {
    write_file("logs.csv", header + rows.join(""))
    expect run_command("{skip_options} --summary logs.csv") == CommandResult { stdout }

    rows.insert(3, "KE-1,2026-11-01T10:00:00Z,ERR,9.5\n")
    write_file("logs.csv", header + rows.join(""))
    message = "logs.csv:5: the voltage isn't a number"
    expect run_command("{diary_options} --summary logs.csv") == refusal(1, message)
    expect run_command("{skip_options} --summary logs.csv")
      == CommandResult { stdout, stderr: warnings([message, "skipped 1 bad row"]) }
  })
}

test "stray quotes and a cut-off line spoil only themselves, and count as one run's"
    with scenarios {
  var east = rows_of("KE-1", diaries.readings([full(4)]))
  east.insert(9, "KE-1,2026-11-02T10:00:00Z,13.1\",4.0\n\nKE-1,2026-11-02T11:00:00Z,,\n")
  east.insert(2, "KE-1,\"2026-11-01T06:00:00Z,12.1,3.0\n")
  input = header + rows_of("KE-2", diaries.readings([full(4, 50.0)])).join("") + "KE-2,2026-11-05T0"
  with_tool(() => {
    write_file("east.csv", header + east.join(""))
    expect run_command("{skip_options} --summary east.csv -", input: input) == CommandResult {
      stdout: "{summary_titles}\n{good_and_worn}",
      stderr: warnings([
        "east.csv:4: a quote isn't closed",
        "east.csv:12: an unquoted cell contains a quote",
        "-:28: {bad_cell_count}",
        "skipped 3 bad rows",
      ]),
    }
  })
}

test "a repeated header, an extra cell and a missing name give no reading" with scenarios {
  var rows = rows_of("KE-1", diaries.readings([full(4)]))
  rows.insert(12, header)
  rows += ["KE-1,2026-11-02T04:00:00Z,12.5,0.25,7\n", ",2026-11-03T04:00:00Z,12.5,0.25\n"]
  with_tool(() => {
    expect run_command("{skip_options} -", input: header + rows.join("")) == CommandResult {
      stdout: skipped_header_report.utf8_lossy(),
      stderr: warnings([
        "-:14: {bad_time}",
        "-:29: {bad_cell_count}",
        "-:30: the unit has no name",
        "skipped 3 bad rows",
      ]),
    }
  })
}

test "only the first 10 bad rows are shown, and none breaks a rest or a float" with scenarios {
  rows = diaries.readings([floating(5)]).flat_map(it => {
    errs = (it.time - diaries.first_midnight) / 1h % 12 == 0
    rows_of("KE-3", [it]) + if errs { ["KE-3,{it.time + 10m},13.6,ERR\n"] } else { [] }
  })

  input = header + rows.join("") + "KE-3,31/12/2026 12:00,12.4,0.25\n"
  shown = List.filled_by(10, i => "-:{3 + 4 * i}: the current isn't a number")
  with_tool(() => {
    result = run_command("{skip_options} --float-voltage 13.2 --summary -", input: input)
    expect (result.exit_code, result.stderr) == (0, warnings(shown + ["skipped 12 bad rows"]))
    expect result.stdout.lines()[1..] == [
      `KE-3,healthy,100.0,88.8,115.6,0.250,5,0,10,10,"the capacity is good, and the battery gets full charges",2026-11-05T16:00:00Z`,
    ]
  })
}

test "a unit whose rows are all bad is unknown, but a torn line or a header makes up none"
    with scenarios {
  input = header + """
    KE-1,2026-11-01T00:00:00Z,ERR,ERR
    KE-2,31/12/2026 12:00,12.4,0.25
    KE-
    00Z,12.4,0.25
    \u{feff}unit,time,voltage,current
    ,time,voltage,current
    KE-unit,time,voltage,current

    """
  expected = """
    KE-1,unknown,,,,,,,0,0,there are too few deep cycles
    KE-2,unknown,,,,,,,0,0,there are too few deep cycles

    """
  expect_summary(input, expected, "--skip-bad-rows", skipped: 7)
}

test "the rows that were skipped are counted even if a later file stops the run" with scenarios {
  with_tool(() => {
    expect run_command("{skip_options} - x.csv", input: one_reading + "a\n") == CommandResult {
      exit_code: 2,
      stderr: warnings([
        "-:3: {bad_cell_count}",
        "skipped 1 bad row",
        "x.csv: no such file or folder",
      ]),
    }
  })
}

table Smudge | bytes: [u8] {
  quote      | "\""
  comma      | ","
  carriage   | "\r"
  not_text   | [0xff]
  zero       | [0]
  word       | "ERR"
  digit      | "7"
}

// A copy of a row with a smudge in it, or else cut short, which may or may not still be readable.
data Miscopy { row: u8, column: u8, smudge: Smudge?, is_in_second_file: Bool }
type Miscopies = List<Miscopy> where it.size <= 16

fn Miscopy.of(self, row: [u8]) -> List<u8> {
  at = Int(@column) % row.size
  concat([row[..at], if @smudge is some(it) { concat([it.bytes, row[at..]]) } else { ['\n'] }])
}

// Asks the plain command about a line alone. Returns none if that doesn't stop the run.
fn problem_with(line: [u8]) -> Text? {
  result = run_command("--rated-ah 100 -", input: concat([header, line]))
  if result.exit_code == 0 { return none }
  result.stderr.trim().trim_prefix("battery-health: -:2: ")
}

test "skipping the lines that would stop the run is like deleting them by hand" (
  miscopies: Miscopies,
) with scenarios {
  rows = rows_of("KE-1", diaries.readings([full(4)]))
  with_tool(() => {
    var messages = List<Text>(), by_hand = concat([header])
    for name in ["east.csv", "west.csv"] {
      var lines: List<List<u8>> = [concat([header])]
      for i, row in rows {
        here = miscopies.filter(it => {
          Int(it.row) % rows.size == i and it.is_in_second_file == (name == "west.csv")
        })

        // Each good row is in just one of the files, so that its loss would show.
        is_home = (i % 2 == 0) == (name == "east.csv")
        for line in here.map(it => it.of(row)) + if is_home { [concat([row])] } else { [] } {
          lines.push(line)
          if problem_with(line) is some(problem) {
            messages.push("{name}:{lines.size}: {problem}")
          } else {
            by_hand += line
          }
        }
      }

      write_file("./{name}", lines.join([]))
    }

    expected = run_command("{diary_options} -", input: by_hand)
    expect expected.exit_code == 0
    expect run_command("{skip_options} -", input: by_hand) == expected

    count = "skipped {messages.size.with_noun("bad row")}"
    stderr = if messages.is_empty() { "" } else { warnings(messages.first_items(10) + [count]) }
    expect run_command("{skip_options} east.csv west.csv") == CommandResult { ..expected, stderr }
  })
}
