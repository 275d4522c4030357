import ./levels { KnownLevel }

// Each row is a time in minutes and a current.
fn log_of(rows: [(Int, F64)]) -> Log {
  Log(rows.map(((minutes, amps)) => Reading {
    time: Moment.epoch() + 1m * minutes,
    volts: 12.0,
    amps,
  }))
}

fn rests_at(indexes: [Size]) -> List<KnownLevel> {
  indexes.map(index => KnownLevel { index, level: 50, level_error: 1.0, drift: 0 })
}

fn ends(intervals: [Interval]) -> List<(Int, Int)> {
  intervals.map(it => (it.opening.index, it.closing.index))
}

test "the current is totaled from one rest to the next" {
  log = log_of([(0, 9.0), (15, 0.0), (30, 8.0), (60, 0.0), (90, -4.0), (120, 0.0), (130, 9.0)])
  [interval] = between(rests_at([1, 5]), log, 30m) else panic("there's one interval")
  expect (interval.net_ah, interval.gross_ah, interval.hours()) == (1.0, 5.0, 1.75)
  expect interval.inflow_hours == 0.75
}

test "a gap costs only the interval that it's in" {
  log = log_of([(0, 0.0), (15, 0.0), (31, 0.0), (46, 0.0)])
  expect ends(between(rests_at([0, 1, 2, 3]), log, 15m)) == [(0, 1), (2, 3)]
  expect ends(between(rests_at([0, 3]), log, 15m)) == []
  expect ends(between(rests_at([0, 3]), log, 16m)) == [(0, 3)]
}

test "two different readings at one time count as a gap, and a repeat doesn't" {
  expect ends(between(rests_at([0, 3]), log_of([(0, 0.0), (5, 1.0), (5, 2.0), (9, 0.0)]), 15m))
    == []
  expect ends(between(rests_at([0, 2]), log_of([(0, 0.0), (5, 1.0), (5, 1.0), (9, 0.0)]), 15m))
    == [(0, 2)]
}

test "an interval needs two rests" {
  expect between([], log_of([]), 15m).is_empty()
  expect between(rests_at([0]), log_of([(0, 0.0)]), 15m).is_empty()
}
