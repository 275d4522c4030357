import ./logs { Log }

const floating = Settings { rated_ah: 100.0, rest_current: 1.0, max_gap: 1h, float_voltage: 13.2 }

// Each row is a time in minutes, a voltage and a current.
fn log_of(rows: [(Int, F64, F64)]) -> List<Reading> {
  Log(rows.map(((minutes, volts, amps)) => {
    Reading { time: Moment.epoch() + 1m * minutes, volts, amps }
  })).readings
}

fn finished(rows: [(Int, F64, F64)], settings: Settings = floating) -> List<Int> {
  readings = log_of(rows)
  List
    .filled_by(readings.size, i => i)
    .filter(i => finishes_charge(readings, i, settings))
    .map(i => (readings[i].time - Moment.epoch()) / 1m)
}

test "half the rest time at float is a finished charge, at its last reading" {
  amps = each(-1.0, 1.0)
  expect finished([(0, 13.2, amps), (60, 13.2, amps)]) == [60]
  expect finished([(0, 13.2, amps), (60, 13.2, amps), (90, 14.0, 0.0), (99, 12.0, -8.0)]) == [90]
  expect finished([(0, 13.2, amps), (59, 13.2, amps)]) == []
}

test "one low voltage or large current splits a run" {
  (volts, amps) = each((13.19, 0.5), (13.6, 1.01), (13.6, -1.01))
  expect finished([(0, 13.6, 0.5), (30, volts, amps), (60, 13.6, 0.5)]) == []
  expect finished([(0, 13.6, 0.5), (60, 13.6, 0.5), (70, volts, amps), (80, 13.6, 0.5)]) == [60]
}

test "time in a gap doesn't count, but a charge that finished before one does" {
  expect finished([(0, 13.6, 0.5), (61, 13.6, 0.5)]) == []
  expect finished([(0, 13.6, 0.5), (60, 13.6, 0.5), (121, 13.6, 0.5)]) == [60]
}

test "a finished charge is dropped if a different reading has its time" {
  (volts, amps) = each((13.7, 0.5), (13.5, 0.5), (13.6, 9.0))
  expect finished([(0, 13.6, 0.5), (60, 13.6, 0.5), (60, volts, amps)]) == []
  expect finished([(0, 13.6, 0.5), (60, 13.6, 0.5), (60, 13.6, 0.5)]) == [60]
}

test "one reading is never a finished charge, however short the rest time" {
  expect finished([(0, 13.6, 0.5)], Settings { ..floating, rest_time: 1us }) == []
}

test "the last finished charge is the latest, and there's none without a float voltage" {
  readings = log_of([(0, 13.6, 0.5), (60, 13.6, 0.5), (200, 13.6, 0.5), (260, 13.6, 0.5)])
  expect latest(readings, floating) == Moment.epoch() + 260m
  expect latest(readings, Settings { ..floating, float_voltage: none }) is none
  expect latest([], floating) is none
}
