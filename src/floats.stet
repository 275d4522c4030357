// Finds the finished charges: times when the charger holds the battery at its float voltage, and
// the battery takes next to no current.
import ./logs { Reading, is_gap }
import ./quiet_runs { is_quiet_step }
import ./rests { shares_time_with_next }
import ./settings { Settings }

// Says whether a finished charge ends at this reading. It looks back only from the end of a run, so
// asking it of every reading takes linear time.
pub fn finishes_charge(readings: [Reading], last: Size, settings: Settings) -> Bool {
  require last < readings.size

  claim result == is_finished_at(readings, last, settings)

  if not is_floating(readings[last], settings) { return false }
  if readings.get(last + 1) is some(next) {
    if next.time == readings[last].time { return false }
    if stays_floating(readings[last], next, settings) { return false }
  }

  var first = last
  while first > 0 and stays_floating(readings[first - 1], readings[first], settings) {
    invariant floating_since(readings, first, settings) == floating_since(readings, last, settings)

    first -= 1
  }

  (readings[last].time - readings[first].time) * 2 >= settings.rest_time
}

// Returns the time of the log's last finished charge.
pub fn latest(readings: [Reading], settings: Settings) -> Moment? {
  claim is_latest(result, readings, settings)

  for last in reverse 0..readings.size {
    if finishes_charge(readings, last, settings) { return readings[last].time }
  }

  none
}

fn is_floating(reading: Reading, settings: Settings) -> Bool {
  settings.float_voltage is some(volts)
    and reading.volts >= volts
    and reading.amps.abs() <= settings.rest_current
}

fn stays_floating(earlier: Reading, later: Reading, settings: Settings) -> Bool {
  is_floating(earlier, settings)
    and is_floating(later, settings)
    and not is_gap(earlier, later, settings.max_gap)
}

// The spec functions from here on state the rules apart from the code.
pub spec fn is_finished_at(readings: [Reading], last: Int, settings: Settings) -> Bool {
  0 <= last < readings.size
    and not is_float_step(readings, last, settings)
    and not shares_time_with_next(readings, last)
    and (readings[last].time - readings[floating_since(readings, last, settings)].time) * 2
      >= settings.rest_time
}

pub spec fn is_latest(time: Moment?, readings: [Reading], settings: Settings) -> Bool {
  if time is some(moment) {
    any last in 0..readings.size {
      readings[last].time == moment
        and is_finished_at(readings, last, settings)
        and every i in last + 1..readings.size { not is_finished_at(readings, i, settings) }
    }
  } else {
    every i in 0..readings.size { not is_finished_at(readings, i, settings) }
  }
}

// The battery floats from this reading to the next, and there's no gap between them.
spec fn is_float_step(readings: [Reading], i: Int, settings: Settings) -> Bool {
  is_quiet_step(readings, i, settings)
    and settings.float_voltage is some(volts)
    and readings[i].volts >= volts
    and readings[i + 1].volts >= volts
}

// Where the steps at float that lead up to this reading begin.
spec fn floating_since(readings: [Reading], last: Int, settings: Settings) -> Int {
  claim result <= last and (last < 0 or result >= 0)
  claim every i in result..last { is_float_step(readings, i, settings) }

  if is_float_step(readings, last - 1, settings) {
    floating_since(readings, last - 1, settings)
  } else {
    last
  }
}
