// Logs with readings that are missing, or that contradict each other.
import csv
import server/scenarios { CommandResult, run_command }
import ../diaries { full }
import ../homes { Conditions, Home }
import ../logs { Reading }
import ../main { diary_options, header, rows_of, skip_options, warnings, with_tool }
import ../printouts { Limits, Printout }

const skipped_gap_report: [u8] = embed "../../test/skipped_gap.txt"
const conflicting_report: [u8] = embed "../../test/conflicting.txt"

test "a skipped row leaves a gap if its neighbors are too far apart" with scenarios {
  var rows = rows_of("KE-1", diaries.readings([full(4)]))
  rows[8] = "KE-1,2026-11-02T08:00:00Z,13.2,NaN\n"
  with_tool(() => {
    expect run_command("{skip_options} -", input: header + rows.join("")) == CommandResult {
      stdout: skipped_gap_report.utf8_lossy(),
      stderr: warnings(["-:10: the current isn't a number", "skipped 1 bad row"]),
    }
  })
}

test "a row with no reading bridges no gap" with scenarios {
  var rows = rows_of("KE-1", diaries.readings([full(4)]))
  rows[8] = "KE-1,2026-11-02T08:00:00Z,13.2,\n"
  with_tool(() => {
    expect run_command("{diary_options} -", input: header + rows.join(""))
      == CommandResult { stdout: skipped_gap_report.utf8_lossy() }
  })
}

test "two different readings at one time cost the intervals that have that time" with scenarios {
  readings = diaries.readings([full(5)])
  rows = rows_of("at-a-rest", readings + [Reading { ..readings[10], volts: 12.72 }])
    + rows_of("under-charge", readings + [Reading { ..readings[8], amps: 18.75 }])
  with_tool(() => {
    expect run_command("{diary_options} -", input: header + rows.join(""))
      == CommandResult { stdout: conflicting_report.utf8_lossy() }
  })
}

type Fault = silent | empty | contradicted
type DayNumber = Int where 0 <= it < 10
type StepOfDay = Int where 0 <= it < 144
type Steps = Int where 1 <= it <= 40

// A run of a home's ten-minute readings that the logger got wrong.
data Outage { fault: Fault, day: DayNumber, step: StepOfDay, steps: Steps }
type Outages = List<Outage> where it.size <= 6

fn Outage.span(self) -> (Moment, Moment) {
  start = Moment.epoch() + 24h * @day + 10m * @step
  (start, start + 10m * @steps)
}

// Returns the file, and the readings that are in it.
fn damage(intact: [Reading], outages: [Outage]) -> (Text, List<Reading>) {
  var file: Text = header, logged = List<Reading>()
  for reading in intact {
    outage = outages.first_where(it => it.span().0 <= reading.time < it.span().1)
    match outage?.fault {
      none => logged.push(reading)
      some(:silent) => {}
      some(:empty) => file.add("a,{reading.time},{reading.volts},\n")
      some(:contradicted) => logged += [reading, Reading { ..reading, amps: reading.amps + 0.1 }]
    }
  }

  (file + rows_of("a", logged).join(""), logged)
}

type CapacityAh = Int where 40 <= it <= 110
type GapSteps = Int where 1 <= it <= 3
type MinDepth = Int where 5 <= it <= 40
type MinCycles = Int where 1 <= it <= 12
type Threshold = Int where 60 <= it <= 95

test "the report of a home with gaps keeps the rules, and agrees with the summary" (
  conditions: Conditions,
  capacity: CapacityAh,
  outages: Outages,
  gap_steps: GapSteps,
  min_depth: MinDepth,
  min_cycles: MinCycles,
  worn_below: Threshold,
) with scenarios {
  resting = Home { ..conditions.home(F64(capacity)), days: 10 }
  (home, options) = each((resting, ""), (resting.floating_until_dusk(), "--float-voltage 13.2"))
  (input, logged) = damage(home.readings(), outages)
  limits = Limits { max_gap: 10m * gap_steps, min_depth, min_cycles, worn_below }
  command = "--rated-ah 100 --max-gap {limits.max_gap} --min-depth {min_depth} --min-cycles {min_cycles} --worn-below {worn_below} {options} -"
  with_tool(() => {
    result = run_command(command, input: input)
    expect (result.exit_code, result.stderr) == (0, "")
    printout = Printout.of(result.stdout)
    printout.expect_rules(logged, limits)
    summary_rows = csv.rows(run_command("--summary {command}", input: input).stdout, ',')
    expect summary_rows[1..] == [printout.summary_cells()]
  })
}

test "gaps cost a home only the intervals that they touch" (
  conditions: Conditions,
  outages: Outages,
) with scenarios {
  intact = Home { ..conditions.home(90.0), days: 10 }.readings()
  with_tool(() => {
    // With this many cycles needed, the period is never cut short.
    command = "--rated-ah 100 --min-cycles 99 -"
    all_rows = Printout.of(run_command(command, input: damage(intact, []).0).stdout).rows()
    rows = Printout.of(run_command(command, input: damage(intact, outages).0).stdout).rows()
    for row in all_rows {
      // An interval also needs the two hours of rest before it.
      is_touched = outages.any(it => it.span().0 <= row.end and row.start - 2h < it.span().1)
      expect is_touched or rows.has(row)
    }
  })
}
