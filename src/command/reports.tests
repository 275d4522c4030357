// What the report and the summary say, and how they reach their reader.
import server/scenarios { CommandResult, run_command, start_command, write_file }
import ../main { header, rows_of, with_tool, worn_home }

const worn_report: [u8] = embed "../../test/worn.txt"

test "a unit is reported with its evidence" with scenarios {
  with_tool(() => {
    result = run_command(
      "--rated-ah 100 one.csv -",
      input: header + rows_of("b", worn_home.readings()).join(""),
    )
    expect result == CommandResult { stdout: worn_report.utf8_lossy() }
  })
}

test "rows may be out of order, repeated and spread over files" with scenarios {
  rows = rows_of("b", worn_home.readings())
  with_tool(() => {
    write_file("late.csv", header + rows[200..].reversed().join(""))
    write_file("early.csv", header + rows[..300].join(""))
    expect run_command("--rated-ah 100 late.csv early.csv one.csv")
      == CommandResult { stdout: worn_report.utf8_lossy() }
  })
}

// The names are in the order of the output, and some differ only in case or in length.

test "the summary has a row for each unit" with scenarios {
  expected = """
    unit,label,capacity_percent,low_percent,high_percent,bias_amps,full_days,short_days,intervals,deep_cycles,reason
    a,unknown,,,,,,,0,0,there are too few deep cycles
    b,worn,56.6,49.4,61.5,0.380,4,0,7,7,the whole range is below the threshold

    """
  with_tool(() => {
    write_file("b.csv", header + rows_of("b", worn_home.readings()).join(""))
    expect run_command("--rated-ah 100 --summary b.csv one.csv")
      == CommandResult { stdout: expected }
  })
}

test "a unit's name can't run as a formula or control the terminal" with scenarios {
  input = header + "=1\u{1b}c,2027-01-01T00:00:00Z,12.5,0\n"
  with_tool(() => {
    expect run_command("--rated-ah 100 --summary -", input: input).stdout.contains("'=1")
    expect not run_command("--rated-ah 100 {each("", "--summary")} -", input: input).stdout
      .contains("\u{1b}")
  })
}

test "a reader that goes away ends the tool with 141" with scenarios {
  with_tool(() => {
    process = start_command("--rated-ah 100 one.csv")
    process.close_output()
    expect process.wait_for_exit(1m) == 141
  })
}
