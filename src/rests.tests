import ./levels
import ./samples { steady, usual }

fn found(readings: [Reading]) -> List<(Int, Percent)> {
  levels.find(readings, usual).map(rest => (rest.index, rest.level))
}

test "a rest is measured at its end, and may end the log" {
  expect found(steady([(20, 12.5, -1.0), (6, 12.0, -8.0), (13, 12.1, 1.0)])) == [(19, 80), (38, 50)]
  expect found([]) == []
}

test "a rest that's too short, too busy or off the curve isn't one" {
  expect found(steady([each((12, 12.5, 0.0), (30, 12.5, -1.01), (30, 13.6, 0.1))])) == []
}

test "a voltage within its error of the curve's top is a full battery" {
  expect found(steady([(13, 12.78, 0.0)])) == [(12, 100)]
  expect found(steady([(13, 12.80, 0.0)])) == []
}

test "time in a logging gap doesn't count as rest" {
  var readings = steady([(24, 12.5, 0.0)])
  _ = readings.remove(12)
  expect found(readings) == []
}

test "one spike doesn't set the level" {
  expect found(steady([(15, 12.5, 0.0), (1, 11.5, 0.0)])) == [(15, 80)]
}

test "a voltage that's still moving is measured only if it moves slowly" {
  expect levels.find(steady([(10, 12.56, 0.0), (6, 12.5, 0.0)]), usual).map(it => it.drift) == [-5]
  expect found(steady([(10, each(12.57, 12.43, 13.6), 0.0), (6, 12.5, 0.0)])) == []
}
