import ./logs { Log }
import ./samples { timed, with_float }

const floating = Settings { ..with_float, max_gap: 1h }

// Returns the minute of each finished charge.
fn finished(rows: [(Int, F64, F64)], settings: Settings = floating) -> List<Int> {
  readings = Log(timed(rows)).readings
  List
    .filled_by(readings.size, i => i)
    .filter(i => finishes_charge(readings, i, settings))
    .map(i => (readings[i].time - Moment.epoch()) / 1m)
}

test "half the rest time at float is a finished charge, at its last reading" {
  amps = each(-1.0, 1.0)
  expect finished([(0, 13.2, amps), (60, 13.2, amps)]) == [60]
  expect finished([(0, 13.2, amps), (60, 13.2, amps), (90, 14.0, 0.0), (99, 12.0, -8.0)]) == [90]
  expect finished([(0, 13.2, amps), (59, 13.2, amps)]) == []
}

test "one low voltage or large current splits a run" {
  (volts, amps) = each((13.19, 0.5), (13.6, 1.01), (13.6, -1.01))
  expect finished([(0, 13.6, 0.5), (30, volts, amps), (60, 13.6, 0.5)]) == []
  expect finished([(0, 13.6, 0.5), (60, 13.6, 0.5), (70, volts, amps), (80, 13.6, 0.5)]) == [60]
}

test "time in a gap doesn't count, but a charge that finished before one does" {
  expect finished([(0, 13.6, 0.5), (61, 13.6, 0.5)]) == []
  expect finished([(0, 13.6, 0.5), (60, 13.6, 0.5), (121, 13.6, 0.5)]) == [60]
}

test "a finished charge is dropped if a different reading has its time" {
  (volts, amps) = each((13.7, 0.5), (13.5, 0.5), (13.6, 9.0))
  expect finished([(0, 13.6, 0.5), (60, 13.6, 0.5), (60, volts, amps)]) == []
  expect finished([(0, 13.6, 0.5), (60, 13.6, 0.5), (60, 13.6, 0.5)]) == [60]
}

test "one reading is never a finished charge, however short the rest time" {
  expect finished([(0, 13.6, 0.5)], Settings { ..floating, rest_time: 1us }) == []
}

test "the last finished charge is the latest, and there's none without a float voltage" {
  readings = timed([(0, 13.6, 0.5), (60, 13.6, 0.5), (200, 13.6, 0.5), (260, 13.6, 0.5)])
  expect latest(readings, floating) == Moment.epoch() + 260m
  expect latest(readings, Settings { ..floating, float_voltage: none }) is none
  expect latest([], floating) is none
}
