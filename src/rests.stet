// Measures the rests: quiet runs that last so long, and settle so well, that the voltage reveals
// the charge level.
import sorted
import ./curve { Level, Percent }
import ./levels { KnownLevel }
import ./logs { Reading }
import ./quiet_runs { is_quiet_step, quiet_since }
import ./settings { Settings }

// A level that moves by more than this in half the rest time hasn't settled.
const max_drift: Percent = 5

// Returns none if the quiet readings are too few, off the curve or still settling.
pub fn measure(quiet: [Reading], index: Size, settings: Settings) -> KnownLevel? {
  require not quiet.is_empty()
  proved require is_in_order(quiet)

  claim identical(result, rest_in(quiet, index, settings))

  if not quiet_runs.is_pause(quiet, settings) { return none }

  end = quiet[quiet.size - 1].time
  earlier = quiet[..quiet.partition_point(it => it.time <= end - settings.rest_time / 2)]
  proof opening_readings(quiet, end - settings.rest_time / 2, earlier.size)
  volts = closing_volts(quiet, settings)
  level = try settings.curve.level(volts)
  drift = level - try settings.curve.level(closing_volts(earlier, settings))
  if drift.abs() > max_drift { return none }

  level_error = settings.curve.level_error(volts, settings.voltage_error)
  KnownLevel { index, level, level_error, drift }
}

// The median voltage over the last quarter of the rest time, so that one spike can't set a level.
fn closing_volts(readings: [Reading], settings: Settings) -> F64 {
  proved require is_in_order(readings)

  claim identical(final_volts(readings, settings), result)

  end = (readings.last() else panic("a rest has a reading in each half")).time
  closing = readings[readings.partition_point(it => it.time < end - settings.rest_time / 4)..]
  proof closing_readings(readings, end - settings.rest_time / 4, readings.size - closing.size)
  medians = sorted.quantiles(closing.map(it => it.volts), [0.5])
    else panic("the last reading is among them")

  // A full battery rests at the very top of the curve, so its error often puts it just above.
  (volts, top) = (medians[0], settings.curve.top_volts())
  if top < volts <= top + 3.0 * settings.voltage_error { top } else { volts }
}

// The log covers the whole rest time before this reading, and shows little current all through it.
pub spec fn follows_calm(readings: [Reading], last: Int, settings: Settings) -> Bool {
  last < readings.size and any first in 0..last {
    readings[last].time - readings[first].time >= settings.rest_time
      and every i in first..last { is_quiet_step(readings, i, settings) }
  }
}

// The rest that ends at this reading, if one does. The spec functions from here on state the rules
// apart from the code, so that one slip can't change both.
pub spec fn rest_at(readings: [Reading], last: Int, settings: Settings) -> KnownLevel? {
  opaque
  if not (0 <= last < readings.size) or is_quiet_step(readings, last, settings) { return none }
  if shares_time_with_next(readings, last) { return none }
  rest_in(readings[quiet_since(readings, last, settings)..=last], last, settings)
}

pub spec fn shares_time_with_next(readings: [Reading], i: Int) -> Bool {
  0 <= i < readings.size - 1 and readings[i].time == readings[i + 1].time
}

spec fn rest_in(quiet: [Reading], index: Int, settings: Settings) -> KnownLevel? {
  opaque
  end = (try quiet.last()).time
  if end - quiet[0].time < settings.rest_time { return none }

  volts = try final_volts(quiet, settings)
  halfway = try final_volts(up_to(quiet, end - settings.rest_time / 2), settings)
  level = try settings.curve.level(volts)
  drift = level - try settings.curve.level(halfway)
  if not (-5 <= drift <= 5) { return none }
  KnownLevel {
    index: try Size.of(index),
    level,
    level_error: settings.curve.level_error(volts, settings.voltage_error),
    drift,
  }
}

spec fn final_volts(quiet: [Reading], settings: Settings) -> F64? {
  opaque
  end = (try quiet.last()).time
  closing = since(quiet, end - settings.rest_time / 4)
  if closing.size > 1 << 48 { return none }  // No real list is this long.
  median = try (try sorted.quantiles(closing.map(it => it.volts), [0.5])).first()
  top = settings.curve.top_volts()
  if top < median <= top + 3.0 * settings.voltage_error { top } else { median }
}

spec fn up_to(readings: [Reading], end: Moment) -> [Reading] {
  readings.filter(it => it.time <= end)
}

spec fn since(readings: [Reading], start: Moment) -> [Reading] {
  readings.filter(it => it.time >= start)
}

pub spec fn is_in_order(readings: [Reading]) -> Bool {
  every i in 0..readings.size {
    every j in i..readings.size { readings[i].time <= readings[j].time }
  }
}

proof fn opening_readings(readings: [Reading], end: Moment, count: Int) {
  require 0 <= count <= readings.size
  require every i in 0..readings.size { (readings[i].time <= end) == (i < count) }

  claim identical(up_to(readings, end), readings[..count])
}

proof fn closing_readings(readings: [Reading], start: Moment, first: Int) {
  require 0 <= first <= readings.size
  require every i in 0..readings.size { (readings[i].time >= start) == (i >= first) }

  claim identical(since(readings, start), readings[first..])
}
