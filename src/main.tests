// Helpers for the tests in command/, which run the real main on a simulated machine.
import server/scenarios { CommandResult, run_command }
import ./homes { Home }
import ./logs { Reading }

pub const header = "unit,time,voltage,current\n"
pub const one_reading = header + "a,2027-01-01T00:00:00Z,12.5,0\n"
pub const worn_home = Home { capacity_ah: 55.0, days: 4 }

// A diary's battery is rated at 100 Ah, and its readings are four hours apart.
pub const diary_options = "--rated-ah 100 --max-gap 4h"
pub const float_options = diary_options + " --float-voltage 13.2"
pub const skip_options = diary_options + " --skip-bad-rows"

pub const summary_titles = "unit,label,capacity_percent,low_percent,high_percent,bias_amps,"
  + "full_days,short_days,intervals,deep_cycles,reason"

// The scene may run the command, on a machine whose only file is one.csv.
pub fn with_tool(scene: fn()) {
  scenarios.run(main, autostart: false, files: [("one.csv", one_reading)], scene)
}

// A line of CSV for each reading.
pub fn rows_of(name: Str, readings: [Reading]) -> List<Text> {
  readings.map(it => "{name},{it.time},{it.volts},{it.amps}\n")
}

// A whole file, whose units are named a, b, c and so on.
pub fn log_of(units: [List<Reading>]) -> Text {
  var text: Text = header
  for i, readings in units { text.add(rows_of("{Char(u8('a' + i))}", readings).join("")) }
  text
}

pub fn warnings(messages: [Text]) -> Text { messages.map(it => "battery-health: {it}\n").join("") }

pub fn refusal(exit_code: u8, message: Str) -> CommandResult {
  CommandResult { exit_code, stderr: warnings([message]) }
}

// Expects the summary of a file of diaries to have these rows, and to skip this many bad ones.
pub fn expect_summary(input: Str, rows: Str, options: Str = "", skipped: Size = 0) {
  float_title = if options.contains("--float-voltage") { ",last_finished_charge" } else { "" }
  with_tool(() => {
    result = run_command("{diary_options} --summary {options} -", input: input)
    expect (result.exit_code, result.stdout) == (0, "{summary_titles}{float_title}\n{rows}")
    if skipped == 0 {
      expect result.stderr == ""
    } else {
      expect result.stderr.ends_with(warnings(["skipped {skipped.with_noun("bad row")}"]))
    }
  })
}

test "the defaults are those that the owner settled" {
  expect (defaults.worn_below, defaults.full_at) == (80, 90)
  expect (defaults.min_cycles, defaults.min_depth) == (6, 20)
  expect (defaults.last_days, defaults.max_gap, defaults.rest_time) == (60, 15m, 2h)
  expect (defaults.voltage_error, defaults.current_error) == (0.02, 2)
  expect (defaults.calibration_error, defaults.charge_loss) == (3, 10)
  expect (defaults.float_voltage, defaults.shortfall) == (none, 5)
}
