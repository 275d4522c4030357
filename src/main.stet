// The command: reads the options and the files, and prints what the other modules make of them.
import cli
import io
import system
import ./curve { Curve, Positive }
import ./fleets
import ./health
import ./parsing
import ./report
import ./settings { Count, Depth, Settings, Share, Span }
import ./summary

// This is here for its other fields, whose defaults the options share.
const defaults = Settings { rated_ah: 1.0, rest_current: 1.0 }

// Bad rows after this many are only counted.
const max_bad_rows_shown = 10

// Estimates the remaining capacity of solar batteries from their voltage and current logs.
data Options {
  // CSV files with the columns unit, time, voltage and current, or - for standard input
  logs: Files,
  // the batteries' capacity when new, in amp-hours
  rated_ah: Positive,
  // print one row of CSV for each unit, without its intervals
  summary: Bool,
  // go on past a log's rows that can't be read, and count them on standard error
  skip_bad_rows: Bool,
  // CSV of resting voltage and percent charge, if the batteries aren't 12 V lead-acid
  curve: cli.File?,
  // the percentage of the rated capacity below which a battery is worn
  worn_below: Share = defaults.worn_below,
  // the charge level that counts as a full charge
  full_at: Share = defaults.full_at,
  // how far the charge level moves in a deep cycle
  min_depth: Depth = defaults.min_depth,
  // how many deep cycles a label needs
  min_cycles: Count = defaults.min_cycles,
  // how many days to use, from the end of each unit's log
  last_days: Count = defaults.last_days,
  // the longest time between readings that isn't a gap
  max_gap: Span = defaults.max_gap,
  // how long a rest has to last
  rest_time: Span = defaults.rest_time,
  // the most current in a rest, sensor bias included (default: the rated capacity / 100 h)
  rest_current: Positive?,
  // count a finished charge as full: set this a little below the charger's float voltage
  float_voltage: Positive?,
  // how many points short of full a finished charge may be
  shortfall: Share = defaults.shortfall,
  // the random error in a resting voltage
  voltage_error: Positive = defaults.voltage_error,
  // the random error in the charge that's counted between two rests
  current_error: Share = defaults.current_error,
  // the allowance for errors in the sensor's gain and the curve's slope
  calibration_error: Share = defaults.calibration_error,
  // the most of the charging current that the battery fails to store
  charge_loss: Share = defaults.charge_loss,
}

type Files = List<cli.FileOrDash> where it.size > 0

Options is cli.Cli {
  logs as "LOG"
  rated_ah as "--rated-ah AH"
  worn_below as "--worn-below PERCENT"
  full_at as "--full-at PERCENT"
  min_depth as "--min-depth PERCENT"
  rest_current as "--rest-current AMPS"
  float_voltage as "--float-voltage VOLTS"
  shortfall as "--shortfall PERCENT"
  voltage_error as "--voltage-error VOLTS"
  current_error as "--current-error PERCENT"
  calibration_error as "--calibration-error PERCENT"
  charge_loss as "--charge-loss PERCENT"
}

type Failure = bad_option(Text) | bad_input(Text) | read_failed(Text) | write_failed(Text)

fn read_curve(file: cli.File) -> Curve {
  Curve.parse(io.read_text(file.path())) catch e {
    match e {
      curve.BadCurve(bad) => fail Failure.bad_input("{file.text()}: {bad.problem}")
      io.Error(reason) => fail Failure.read_failed(reason.unquoted())
    }
  }
}

// A voltage up to three errors above the curve's top can be a rest's, so it mustn't be a float's.
fn check_float_voltage(chosen: Settings) {
  volts = chosen.float_voltage else return
  top = chosen.curve.top_volts()

  // Without this nanovolt, rounding would let some voltages that are exactly at the limit through.
  if volts <= top + 3.0 * chosen.voltage_error + 1e-9 {
    fail Failure.bad_option(
      "--float-voltage must be more than three voltage errors above the curve's top, {top} V"
    )
  }
}

fn read_settings(options: Options) -> Settings {
  Settings {
    rated_ah: options.rated_ah,
    curve: if options.curve is some(file) { read_curve(file) } else { defaults.curve },
    last_days: options.last_days,
    max_gap: options.max_gap,
    rest_time: options.rest_time,
    rest_current: options.rest_current else (options.rated_ah / 100.0),
    float_voltage: options.float_voltage,
    shortfall: options.shortfall,
    voltage_error: options.voltage_error,
    current_error: options.current_error,
    calibration_error: options.calibration_error,
    charge_loss: options.charge_loss,
    min_depth: options.min_depth,
    min_cycles: options.min_cycles,
    worn_below: options.worn_below,
    full_at: options.full_at,
  }
}

fn locate(file: cli.FileOrDash, line: Int, problem: Str) -> Text {
  "{file.text()}:{line}: {problem}"
}

fn read_log(
  file: cli.FileOrDash,
  skip_bad_rows: Bool,
  edit fleet: fleets.Fleet,
  edit skipped: Int,
) {
  // Just the refused lines are counted, each once. A call that failed has no result.
  claim if succeeds {
    skipped == old skipped + parsing.Parser.add_line.calls.count(call => call.result is none)
  }

  // Without the option, no run gets past a bad row.
  claim if succeeds and not skip_bad_rows { parsing.Parser.add_line never failed _ }

  // With it or without, no line is read once the columns have changed, and the run stops.
  claim before parsing.Parser.add_line(_, _, _) {
    parsing.Parser.add_line never failed parsing.ColumnsChanged
  }

  claim if succeeds { parsing.Parser.add_line never failed parsing.ColumnsChanged }

  var parser = parsing.Parser()
  io.reader_or_stdin(file.path()).each_line(line => {
    may_skip = skip_bad_rows and parser.is_past_header()
    parser.add_line(line, edit fleet) catch parsing.BadLog(bad) {
      if not may_skip { fail bad }
      skipped += 1
      if skipped <= max_bad_rows_shown { warn(locate(file, bad.line, bad.problem)) }
    }
  }) catch e {
    match e {
      parsing.BadLog(bad) => fail Failure.bad_input(locate(file, bad.line, bad.problem))
      parsing.ColumnsChanged(at) =>
        fail Failure.bad_input(locate(file, at.line, "the columns have changed"))
      io.Error(reason) => fail Failure.read_failed(reason.unquoted())
    }
  }
}

fn report_skipped(count: Int) {
  if count > 0 {
    warn("skipped {count} bad {if count == 1 { "row" } else { "rows" }}")
  }
}

fn read_units(files: [cli.FileOrDash], skip_bad_rows: Bool) -> List<fleets.Unit> {
  var fleet = fleets.Fleet(), skipped = 0
  for file in files {
    read_log(file, skip_bad_rows, edit fleet, edit skipped) catch failure {
      report_skipped(skipped)
      fail failure
    }
  }

  report_skipped(skipped)
  fleet.into_units()
}

fn run(options: Options) {
  chosen = read_settings(options)
  check_float_voltage(chosen)
  units = read_units(options.logs, options.skip_bad_rows)
  io.with_stdout(add => {
    if options.summary { add(summary.header(chosen)) }
    for i, unit in units {
      assessment = health.assess(unit.log, chosen)
      if options.summary {
        add(summary.row(unit.name, assessment, chosen))
      } else {
        if i > 0 { add("\n") }
        add(report.details(unit.name, assessment, chosen))
      }
    }
  }) catch e {
    fail Failure.write_failed("the output is incomplete: {e.unquoted()}")
  }
}

fn warn(message: Str) { Log.line("battery-health: {system.unquoted_line(message)}") }

fn report_error(exit_code: u8, message: Str) -> u8 {
  warn(message)
  exit_code
}

fn main() -> u8 {
  options = cli.read<Options>("battery-health") catch e { return cli.report(e) }
  run(options) catch failure {
    return match failure {
      :bad_input(message) => report_error(1, message)
      :bad_option(message) | :read_failed(message) => report_error(2, message)
      :write_failed(message) => report_error(3, message)
    }
  }

  0
}
