// Finds the rests: times when so little current flows, for so long, that the voltage reveals the
// charge level.
import sorted
import ./curve { Level, Percent }
import ./logs { Reading, is_gap }
import ./settings { Settings }

// A level that moves by more than this in half the rest time hasn't settled.
const max_drift: Percent = 5

pub data Rest {
  index: Size,  // the position of the rest's last reading in the log
  level: Level,
  level_error: F64,  // one standard deviation, in points of charge
  drift: Percent,    // how far the level seemed to move in the last half of the rest time
}

pub fn find(readings: [Reading], settings: Settings) -> List<Rest> {
  claim every rest in result { rest.index < readings.size }
  claim every i in 1..result.size { result[i - 1].index < result[i].index }

  var rests = List<Rest>(), first = 0
  for last in 0..readings.size {
    if last + 1 < readings.size and stays_quiet(readings[last], readings[last + 1], settings) {
      continue
    }

    if measure(readings[first..=last], last, settings) is some(rest) { rests.push(rest) }
    first = last + 1
  }

  rests
}

fn stays_quiet(earlier: Reading, later: Reading, settings: Settings) -> Bool {
  earlier.amps.abs() <= settings.rest_current
    and later.amps.abs() <= settings.rest_current
    and not is_gap(earlier, later, settings.max_gap)
}

// Returns none if the quiet readings are too few, off the curve or still settling.
fn measure(quiet: [Reading], index: Size, settings: Settings) -> Rest? {
  require not quiet.is_empty()

  end = quiet[quiet.size - 1].time
  if end - quiet[0].time < settings.rest_time { return none }

  earlier = quiet[..quiet.partition_point(it => it.time <= end - settings.rest_time / 2)]
  volts = closing_volts(quiet, settings)
  level = try settings.curve.level(volts)
  drift = level - try settings.curve.level(closing_volts(earlier, settings))
  if drift.abs() > max_drift { return none }

  level_error = settings.curve.level_error(volts, settings.voltage_error)
  Rest { index, level, level_error, drift }
}

// The median voltage over the last quarter of the rest time, so that one spike can't set a level.
fn closing_volts(readings: [Reading], settings: Settings) -> F64 {
  end = (readings.last() else panic("a rest has a reading in each half")).time
  closing = readings[readings.partition_point(it => it.time < end - settings.rest_time / 4)..]
  medians = sorted.quantiles(closing.map(it => it.volts), [0.5])
    else panic("the last reading is among them")

  // A full battery rests at the very top of the curve, so its error often puts it just above.
  (volts, top) = (medians[0], settings.curve.top_volts())
  if top < volts <= top + 3.0 * settings.voltage_error { top } else { volts }
}
