// The intervals from one known level to the next, and the charge that the sensor counted in each.
//
// Shallow intervals are kept too. Picking only those that look deep would favor the ones that a
// voltage error had exaggerated, and so make batteries look smaller than they are.
import ./curve { Percent }
import ./levels { KnownLevel, is_well_founded, level_at, rests_after_every_charge }
import ./logs { Log, Reading, is_gap }
import ./settings { Settings }

pub data Interval {
  opening: KnownLevel,
  closing: KnownLevel,
  start: Moment,
  end: Moment,
  net_ah: F64,        // charge in less charge out, as the sensor saw it
  gross_ah: F64,      // charge in plus charge out
  inflow_hours: F64,  // for how long the charge was flowing in
}

// The change in charge level, which is negative if the battery ended emptier.
pub fn Interval.swing(self) -> Percent { @closing.level - @opening.level }

pub fn is_deep(interval: Interval, settings: Settings) -> Bool {
  spec rise = interval.closing.level - interval.opening.level
  claim result == (rise >= settings.min_depth or -rise >= settings.min_depth)

  interval.swing().abs() >= settings.min_depth
}

pub fn deep_cycles(used: [Interval], settings: Settings) -> Int {
  used.count(interval => is_deep(interval, settings))
}

pub fn Interval.inflow_ah(self) -> F64 { (@gross_ah + @net_ah) / 2.0 }

pub fn Interval.hours(self) -> F64 { hours(@end - @start) }

pub fn hours(span: Duration) -> F64 { span.float_seconds() / 3600.0 }

// The charge between two neighboring readings, by the trapezoid rule.
pub fn step_ah(earlier: Reading, later: Reading) -> F64 {
  (earlier.amps + later.amps) / 2.0 * hours(later.time - earlier.time)
}

// The interval runs from one of the log's readings to a later one, and time never stands still or
// jumps by more than max_gap on the way.
pub spec fn is_fully_logged(interval: Interval, readings: [Reading], max_gap: Duration) -> Bool {
  interval.opening.index < interval.closing.index < readings.size
    and interval.start == readings[interval.opening.index].time
    and interval.end == readings[interval.closing.index].time
    and is_unbroken(readings, interval.opening.index, interval.closing.index, max_gap)
}

spec fn is_unbroken(readings: [Reading], first: Int, last: Int, max_gap: Duration) -> Bool {
  0 <= first
    and last < readings.size
    and every i in first..last { 0s < readings[i + 1].time - readings[i].time <= max_gap }
}

// The interval's charge is the total of its own readings.
pub spec fn is_totaled(interval: Interval, readings: [Reading]) -> Bool {
  (first, last) = (interval.opening.index, interval.closing.index)
  first <= last < readings.size
    and identical(
      (interval.net_ah, interval.gross_ah, interval.inflow_hours),
      totals(readings, first, last),
    )
}

// The net and gross charge from one reading to a later one, by the trapezoid rule, and the hours in
// which it flowed in.
spec fn totals(readings: [Reading], first: Int, last: Int) -> (F64, F64, F64) {
  if not (0 <= first < last < readings.size) { return (0.0, 0.0, 0.0) }
  (net, gross, inflow) = totals(readings, first, last - 1)
  (earlier, later) = (readings[last - 1], readings[last])
  span = (later.time - earlier.time).float_seconds() / 3600.0
  ah = (earlier.amps + later.amps) / 2.0 * span
  (net + ah, gross + ah.abs(), if ah > 0.0 { inflow + span } else { inflow })
}

// Each interval is over by the time that any later one starts.
pub spec fn never_overlap(intervals: [Interval]) -> Bool {
  every i in 0..intervals.size {
    every j in i + 1..intervals.size { intervals[i].end <= intervals[j].start }
  }
}

// The interval runs from one of the log's rests or finished charges to the next, with their levels.
pub spec fn joins_levels(interval: Interval, readings: [Reading], settings: Settings) -> Bool {
  (first, last) = (interval.opening.index, interval.closing.index)
  are_neighboring_levels(readings, first, last, settings)
    and identical(level_at(readings, first, settings), interval.opening)
    and identical(level_at(readings, last, settings), interval.closing)
    and is_well_founded(interval.opening, readings, settings)
    and is_well_founded(interval.closing, readings, settings)
}

spec fn are_neighboring_levels(
  readings: [Reading],
  first: Int,
  last: Int,
  settings: Settings,
) -> Bool {
  first < last
    and level_at(readings, first, settings) is not none
    and level_at(readings, last, settings) is not none
    and every i in first + 1..last { level_at(readings, i, settings) is none }
}

// Returns all of the log's usable intervals, in order of time.
pub fn find(log: Log, settings: Settings) -> List<Interval> {
  claim every interval in result { joins_levels(interval, log.readings, settings) }
  claim every interval in result { is_fully_logged(interval, log.readings, settings.max_gap) }
  claim every interval in result { is_totaled(interval, log.readings) }
  claim never_overlap(result)
  claim if rests_after_every_charge(log.readings, settings) {
    every it in result { it.opening.source == :rest and it.closing.source == :rest }
  }

  // Only a gap keeps an interval out.
  claim every first in 0..log.readings.size {
    every last in 0..log.readings.size {
      if are_neighboring_levels(log.readings, first, last, settings)
          and is_unbroken(log.readings, first, last, settings.max_gap) {
        any interval in result {
          interval.opening.index == first and interval.closing.index == last
        }
      }
    }
  }

  found = levels.find(log.readings, settings)
  prove every i in 0..found.size {
    every j in i + 1..found.size { found[i].index < found[j].index }
  }

  between(found, log, settings.max_gap)
}

pub fn between(known: [KnownLevel], log: Log, max_gap: Duration) -> List<Interval> {
  require every it in known { it.index < log.readings.size }
  require every i in 1..known.size { known[i - 1].index < known[i].index }

  claim every interval in result { is_fully_logged(interval, log.readings, max_gap) }
  claim every interval in result { is_totaled(interval, log.readings) }
  claim never_overlap(result)
  claim every interval in result {
    any i in 1..known.size {
      identical(interval.opening, known[i - 1]) and identical(interval.closing, known[i])
    }
  }

  // Only a gap keeps an interval out.
  claim every i in 1..known.size {
    if is_unbroken(log.readings, known[i - 1].index, known[i].index, max_gap) {
      any interval in result {
        interval.opening.index == known[i - 1].index and interval.closing.index == known[i].index
      }
    }
  }

  var intervals = List<Interval>()
  for i in 1..known.size {
    if total(known[i - 1], known[i], log.readings, max_gap) is some(interval) {
      intervals.push(interval)
    }
  }

  intervals
}

// Returns none if there's a gap between the two levels.
fn total(
  opening: KnownLevel,
  closing: KnownLevel,
  readings: [Reading],
  max_gap: Duration,
) -> Interval? {
  require opening.index < closing.index < readings.size

  claim (result is not none) == is_unbroken(readings, opening.index, closing.index, max_gap)
  claim if result is some(interval) {
    is_fully_logged(interval, readings, max_gap)
      and is_totaled(interval, readings)
      and identical(interval.opening, opening)
      and identical(interval.closing, closing)
  }

  var net_ah = 0.0, gross_ah = 0.0, inflow_hours = 0.0
  for i in opening.index..closing.index {
    if is_gap(readings[i], readings[i + 1], max_gap) { return none }
    step = step_ah(readings[i], readings[i + 1])
    net_ah += step
    gross_ah += step.abs()
    if step > 0.0 {
      inflow_hours += hours(readings[i + 1].time - readings[i].time)
    }
  }

  (start, end) = (readings[opening.index].time, readings[closing.index].time)
  Interval { opening, closing, start, end, net_ah, gross_ah, inflow_hours }
}

// A home that rests after every finished charge has the same intervals as without the option.
pub proof fn rests_come_first(log: Log, settings: Settings) {
  require rests_after_every_charge(log.readings, settings)

  spec without = Settings { ..settings, float_voltage: none }
  claim if find(log, settings) returns these and find(log, without) returns those {
    identical(these, those)
  }

  levels.rests_come_first(log.readings, settings)
}
