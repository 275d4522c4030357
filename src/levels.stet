// Finds the readings at which the charge level is known.
import ./curve { Level, Percent }
import ./logs { Reading }
import ./rests { follows_calm, is_in_order, quiet_since, rest_at, shares_time_with_next }
import ./settings { Settings }

pub data KnownLevel {
  index: Size,  // the position of its reading in the log
  level: Level,
  level_error: F64,  // one standard deviation, in points of charge
  drift: Percent,    // how far the level seemed to move in the last half of the rest time
}

pub fn find(readings: [Reading], settings: Settings) -> List<KnownLevel> {
  proved require is_in_order(readings)

  claim every rest in result { rest.index < readings.size }
  claim every i in 1..result.size { result[i - 1].index < result[i].index }

  // It finds every rest, and nothing else.
  claim every rest in result { identical(rest_at(readings, rest.index, settings), rest) }
  claim every last in 0..readings.size {
    if rest_at(readings, last, settings) is not none {
      any rest in result { rest.index == last }
    }
  }

  // A level is never read from a battery that was in use, or unwatched, within the rest time.
  claim every rest in result { follows_calm(readings, rest.index, settings) }
  claim every rest in result { not shares_time_with_next(readings, rest.index) }

  var known = List<KnownLevel>(), first = 0
  for last in 0..readings.size {
    invariant last == readings.size or first == quiet_since(readings, last, settings)

    if last + 1 < readings.size
        and rests.stays_quiet(readings[last], readings[last + 1], settings) {
      continue
    }

    // If another reading has this time, that's a gap, and an interval that ended here would have
    // it.
    is_contradicted = last + 1 < readings.size and readings[last + 1].time == readings[last].time
    if not is_contradicted and rests.measure(readings[first..=last], last, settings) is some(rest) {
      known.push(rest)
    }

    first = last + 1
  }

  known
}
