// The settings and the hand-written logs that the modules' tests share.
import ./logs { Reading }
import ./settings { Settings }

// The command's defaults, for a battery of 100 Ah.
pub const usual = Settings { rated_ah: 100.0, rest_current: 1.0 }
pub const with_float = Settings { ..usual, float_voltage: 13.2 }

// A diary's readings are four hours apart, and a holiday's one hour.
pub const sparse = Settings { ..usual, max_gap: 4h }
pub const hourly = Settings { ..usual, max_gap: 1h }

// Each row is a time in minutes from the start, a voltage and a current.
pub fn timed(rows: [(Int, F64, F64)], start: Moment = Moment.epoch()) -> List<Reading> {
  rows.map(((minutes, volts, amps)) => Reading { time: start + 1m * minutes, volts, amps })
}

// Each run is a count of readings, ten minutes apart, with their voltage and current.
pub fn steady(runs: [(Int, F64, F64)]) -> List<Reading> {
  var rows = List<(Int, F64, F64)>()
  for (count, volts, amps) in runs {
    for _ in 0..count { rows.push((10 * rows.size, volts, amps)) }
  }

  timed(rows)
}
