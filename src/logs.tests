pub fn at(seconds: Int, volts: F64, amps: F64) -> Reading {
  Reading { time: Moment.from_seconds(seconds), volts, amps }
}

type Few = Int where 0 <= it <= 2

test "the order of readings and their repeats make no difference" (rows: List<(Few, Few, Few)>) {
  readings = rows.map(((time, volts, amps)) => at(time, F64(volts), F64(amps)))
  log = Log(readings)
  expect Log(readings.reversed() + readings).readings == log.readings
  expect log.readings.size == Set.of(rows).size
  expect readings.all(reading => log.readings.has(reading))
}
