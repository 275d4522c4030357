// Finds the quiet runs: two or more readings in a row, with little current and no gap. One that
// lasts for the rest time is a pause, and a pause that gives a level is a rest.
import ./logs { Reading, is_gap }
import ./settings { Settings }

// The positions of the run's first and last readings.
pub data QuietRun { first: Size, last: Size }

pub fn find(readings: [Reading], settings: Settings) -> List<QuietRun> {
  // Each run is whole, they come in order, and none is left out.
  claim every run in result {
    run.first < run.last < readings.size
      and run.first == quiet_since(readings, run.last, settings)
      and not is_quiet_step(readings, run.last, settings)
  }

  claim every i in 0..result.size {
    every j in i + 1..result.size { result[i].last < result[j].first }
  }

  claim every i in 0..readings.size {
    if is_quiet_step(readings, i - 1, settings) {
      any run in result { run.first < i <= run.last }
    }
  }

  var runs = List<QuietRun>(), first: Size = 0
  for last, reading in readings {
    invariant first == quiet_since(readings, last, settings)
    invariant every run in runs { run.last < first }
    invariant every i in 0..first {
      if is_quiet_step(readings, i - 1, settings) {
        any run in runs { run.first < i <= run.last }
      }
    }

    if last + 1 < readings.size and stays_quiet(reading, readings[last + 1], settings) { continue }
    if first < last { runs.push(QuietRun { first, last }) }
    first = last + 1
  }

  runs
}

pub fn is_pause(quiet: [Reading], settings: Settings) -> Bool {
  require not quiet.is_empty()

  quiet[quiet.size - 1].time - quiet[0].time >= settings.rest_time
}

fn stays_quiet(earlier: Reading, later: Reading, settings: Settings) -> Bool {
  earlier.amps.abs() <= settings.rest_current
    and later.amps.abs() <= settings.rest_current
    and not is_gap(earlier, later, settings.max_gap)
}

// Little current flows from this reading to the next, and there's no gap between them. The spec
// functions from here on state the rules apart from the code.
pub spec fn is_quiet_step(readings: [Reading], i: Int, settings: Settings) -> Bool {
  0 <= i < readings.size - 1
    and readings[i].amps.abs() <= settings.rest_current
    and readings[i + 1].amps.abs() <= settings.rest_current
    and 0s < readings[i + 1].time - readings[i].time <= settings.max_gap
}

// Where the quiet steps that lead up to this reading begin.
pub spec fn quiet_since(readings: [Reading], last: Int, settings: Settings) -> Int {
  claim result <= last and (last < 0 or result >= 0)
  claim every i in result..last { is_quiet_step(readings, i, settings) }

  if is_quiet_step(readings, last - 1, settings) {
    quiet_since(readings, last - 1, settings)
  } else {
    last
  }
}
