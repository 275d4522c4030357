// What one unit logged.

pub type Finite = F64 where it.is_finite()

// The current is positive while the battery charges.
pub data Reading { time: Moment, volts: Finite, amps: Finite }

// One unit's readings, in time order. A missed reading is a row that names the unit but gives no
// reading, and `last_missed` is the latest time that such a row has.
pub type Log { pub readonly readings: List<Reading>, pub readonly last_missed: Moment? }
  claim every i in 0..@readings.size {
    every j in i..@readings.size { @readings[i].time <= @readings[j].time }
  }

// Exports often overlap, so a reading that's repeated exactly is kept once.
pub fn Log.new(take readings: List<Reading>, last_missed: Moment? = none) -> Log {
  // No reading is lost or made up, so none that conflicts with another can be hidden.
  claim every reading in old readings { result.readings.has(reading) }
  claim every reading in result.readings { (old readings).has(reading) }
  claim result.readings.strictly_sorted(comes_before)
  claim result.last_missed == last_missed

  readings.sort_by(reading => (reading.time, reading.volts, reading.amps))
  readings.dedup()
  Log { readings, last_missed }
}

// The time of the unit's latest row, whether or not that gave a reading.
pub fn Log.last_row(self) -> Moment? {
  claim every reading in @readings { result is some(last) and reading.time <= last }
  claim if @last_missed is some(missed) { result is some(last) and missed <= last }
  claim result == @last_missed or any reading in @readings { result == reading.time }

  reading = @readings.last() else return @last_missed
  max(reading.time, @last_missed else reading.time)
}

spec fn comes_before(a: Reading, b: Reading) -> Bool {
  a.time < b.time
    or (a.time == b.time and (a.volts < b.volts or (a.volts == b.volts and a.amps < b.amps)))
}

// The same readings make the same log, in whatever order and however often they come.
pub proof fn order_is_ignored(these: List<Reading>, those: List<Reading>) {
  require every reading in these { those.has(reading) }
  require every reading in those { these.has(reading) }

  claim if Log(these) returns one and Log(those) returns other { one.readings == other.readings }

  if Log(these) returns one and Log(those) returns other {
    same_readings(one.readings, other.readings)
  }
}

proof fn same_readings(a: [Reading], b: [Reading]) {
  require a.strictly_sorted(comes_before), b.strictly_sorted(comes_before)
  require every reading in a { b.has(reading) }
  require every reading in b { a.has(reading) }

  claim a == b

  if a.size > 0 { same_readings(a[1..], b[1..]) }
}

// Says whether the log is broken between two neighboring readings. Two different readings at one
// time break it too, since the clock or the logger must have been wrong there.
pub fn is_gap(earlier: Reading, later: Reading, max_gap: Duration) -> Bool {
  later.time <= earlier.time or later.time - earlier.time > max_gap
}
