import ./levels { KnownLevel }
import ./samples { timed }

fn rests_at(indexes: [Size]) -> List<KnownLevel> {
  indexes.map(index => KnownLevel { index, level: 50, level_error: 1.0, drift: 0 })
}

fn ends(intervals: [Interval]) -> List<(Int, Int)> {
  intervals.map(it => (it.opening.index, it.closing.index))
}

test "the current is totaled from one rest to the next" {
  log = Log(timed([
    (0, 12.0, 9.0),
    (15, 12.0, 0.0),
    (30, 12.0, 8.0),
    (60, 12.0, 0.0),
    (90, 12.0, -4.0),
    (120, 12.0, 0.0),
    (130, 12.0, 9.0),
  ]))
  [interval] = between(rests_at([1, 5]), log, 30m) else panic("there's one interval")
  expect (interval.net_ah, interval.gross_ah, interval.hours()) == (1.0, 5.0, 1.75)
  expect interval.inflow_hours == 0.75
}

test "a gap costs only the interval that it's in" {
  log = Log(timed([(0, 12.0, 0.0), (15, 12.0, 0.0), (31, 12.0, 0.0), (46, 12.0, 0.0)]))
  expect ends(between(rests_at([0, 1, 2, 3]), log, 15m)) == [(0, 1), (2, 3)]
  expect ends(between(rests_at([0, 3]), log, 15m)) == []
  expect ends(between(rests_at([0, 3]), log, 16m)) == [(0, 3)]
}

test "two different readings at one time count as a gap, and a repeat doesn't" {
  conflicting = Log(timed([(0, 12.0, 0.0), (5, 12.0, 1.0), (5, 12.0, 2.0), (9, 12.0, 0.0)]))
  expect ends(between(rests_at([0, 3]), conflicting, 15m)) == []
  repeated = Log(timed([(0, 12.0, 0.0), (5, 12.0, 1.0), (5, 12.0, 1.0), (9, 12.0, 0.0)]))
  expect ends(between(rests_at([0, 2]), repeated, 15m)) == [(0, 2)]
}

test "an interval needs two rests" {
  expect between([], Log([]), 15m).is_empty()
  expect between(rests_at([0]), Log(timed([(0, 12.0, 0.0)])), 15m).is_empty()
}
