import ./curve { Curve }
import ./samples { steady, with_float }

// Each is a count of readings, with their voltage and current.
const afloat = (7, 13.6, 0.5)
const resting = (13, 12.5, 0.0)

fn found(readings: [Reading]) -> List<(Int, Source)> {
  find(readings, with_float).map(it => (it.index, it.source))
}

test "a finished charge is 100%, with no drift and the error of a rest at the curve's top" {
  curve = Curve.parse("voltage,charge\n10,0\n12,20\n12.5,90\n")
  settings = Settings { ..with_float, curve }
  [rest] = find(steady([resting]), settings) else panic("there's one rest")
  expect find(steady([afloat]), settings)
    == [KnownLevel { ..rest, index: 6, level: 100, drift: 0, source: :finished_charge }]
}

test "finished charges give way to a rest that they lead into" {
  cloud = (1, 12.9, -1.0)
  expect found(steady([afloat, resting])) == [(19, :rest)]
  expect found(steady([afloat, cloud, afloat, resting])) == [(27, :rest)]
}

test "a load or a gap before the rest leaves the finished charge standing" {
  var readings = steady([afloat, (1, 12.9, -1.01), resting])
  expect found(readings) == [(6, :finished_charge), (20, :rest)]
  _ = readings.remove(7)
  expect found(readings) == [(6, :finished_charge), (19, :rest)]
}

test "a rest that's dropped leaves the finished charge standing" {
  unsettled = steady([afloat, (6, 12.5, 0.0)])
  off_curve = steady([afloat, (13, 12.9, 0.0)])
  settled = steady([afloat, resting])
  contradicted = settled + [Reading { ..settled[19], volts: 12.51 }]
  expect found(each(unsettled, off_curve, contradicted)) == [(6, :finished_charge)]
}
