import ./curve { Curve }

const floating = Settings { rated_ah: 100.0, rest_current: 1.0, float_voltage: 13.2 }

// A count of readings, ten minutes apart, with their voltage and current.
data Stretch { count: Size, volts: F64, amps: F64 }

const afloat = Stretch { count: 7, volts: 13.6, amps: 0.5 }
const resting = Stretch { count: 13, volts: 12.5, amps: 0.0 }

fn log_of(stretches: [Stretch]) -> List<Reading> {
  var readings = List<Reading>()
  for Stretch { count, volts, amps } in stretches {
    for _ in 0..count {
      readings.push(Reading { time: Moment.epoch() + 10m * readings.size, volts, amps })
    }
  }

  readings
}

fn found(readings: [Reading]) -> List<(Int, Source)> {
  find(readings, floating).map(it => (it.index, it.source))
}

test "a finished charge is 100%, with no drift and the error of a rest at the curve's top" {
  curve = Curve.parse("voltage,charge\n10,0\n12,20\n12.5,90\n")
  settings = Settings { ..floating, curve }
  [rest] = find(log_of([resting]), settings) else panic("there's one rest")
  expect find(log_of([afloat]), settings)
    == [KnownLevel { ..rest, index: 6, level: 100, drift: 0, source: :finished_charge }]
}

test "finished charges give way to a rest that they lead into" {
  cloud = Stretch { count: 1, volts: 12.9, amps: -1.0 }
  expect found(log_of([afloat, resting])) == [(19, :rest)]
  expect found(log_of([afloat, cloud, afloat, resting])) == [(27, :rest)]
}

test "a load or a gap before the rest leaves the finished charge standing" {
  var readings = log_of([afloat, Stretch { count: 1, volts: 12.9, amps: -1.01 }, resting])
  expect found(readings) == [(6, :finished_charge), (20, :rest)]
  _ = readings.remove(7)
  expect found(readings) == [(6, :finished_charge), (19, :rest)]
}

test "a rest that's dropped leaves the finished charge standing" {
  unsettled = log_of([afloat, Stretch { ..resting, count: 6 }])
  off_curve = log_of([afloat, Stretch { ..resting, volts: 12.9 }])
  settled = log_of([afloat, resting])
  contradicted = settled + [Reading { ..settled[19], volts: 12.51 }]
  expect found(each(unsettled, off_curve, contradicted)) == [(6, :finished_charge)]
}
