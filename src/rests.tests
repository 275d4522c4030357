import ./levels

const strict = Settings { rated_ah: 100.0, rest_current: 1.0 }

// Each stretch is a count of readings, ten minutes apart, with their voltage and current.
fn log_of(stretches: [(Int, F64, F64)]) -> List<Reading> {
  var readings = List<Reading>()
  for (count, volts, amps) in stretches {
    for _ in 0..count {
      readings.push(Reading { time: Moment.epoch() + 10m * readings.size, volts, amps })
    }
  }

  readings
}

fn found(readings: [Reading]) -> List<(Int, Percent)> {
  levels.find(readings, strict).map(rest => (rest.index, rest.level))
}

test "a rest is measured at its end, and may end the log" {
  expect found(log_of([(20, 12.5, -1.0), (6, 12.0, -8.0), (13, 12.1, 1.0)])) == [(19, 80), (38, 50)]
  expect found([]) == []
}

test "a rest that's too short, too busy or off the curve isn't one" {
  expect found(log_of([each((12, 12.5, 0.0), (30, 12.5, -1.01), (30, 13.6, 0.1))])) == []
}

test "a voltage within its error of the curve's top is a full battery" {
  expect found(log_of([(13, 12.78, 0.0)])) == [(12, 100)]
  expect found(log_of([(13, 12.80, 0.0)])) == []
}

test "time in a logging gap doesn't count as rest" {
  var readings = log_of([(24, 12.5, 0.0)])
  _ = readings.remove(12)
  expect found(readings) == []
}

test "one spike doesn't set the level" {
  expect found(log_of([(15, 12.5, 0.0), (1, 11.5, 0.0)])) == [(15, 80)]
}

test "a voltage that's still moving is measured only if it moves slowly" {
  expect levels.find(log_of([(10, 12.56, 0.0), (6, 12.5, 0.0)]), strict).map(it => it.drift) == [-5]
  expect found(log_of([(10, each(12.57, 12.43, 13.6), 0.0), (6, 12.5, 0.0)])) == []
}
