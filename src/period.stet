// Chooses the intervals that describe the battery as it is now. Averaging over its whole history
// would hide recent wear, and would blame a new battery for the one that it replaced.
import ./fit { Estimate }
import ./intervals { Interval, is_deep, never_overlap }
import ./settings { Settings }

// A label lasts this long from the start of the latest deep cycle.
const max_cycle_age = 24h * 14

// The intervals from position `first` on. `follows_change` is set if earlier ones were left out
// because they showed a different capacity.
pub data Period { first: Size, follows_change: Bool = false }

pub fn current(found: [Interval], log_end: Moment, settings: Settings) -> Period {
  proved require never_overlap(found) and every interval in found { interval.start < interval.end }

  claim result.first <= found.size
  claim is_current(result, found, log_end, settings)

  // Nothing from before the last days ever speaks for the battery.
  claim every interval in found[result.first..] {
    log_end - interval.start <= 24h * settings.last_days
  }

  recent = Period { first: first_recent(found, log_end, settings) }
  latest = latest_cycles(found, settings) else return recent
  if latest > recent.first and disagree(found[recent.first..], found[latest..], settings) {
    return Period { first: latest, follows_change: true }
  }

  recent
}

// Returns the position of the first interval that starts in the last days.
pub fn first_recent(found: [Interval], log_end: Moment, settings: Settings) -> Size {
  proved require never_overlap(found) and every interval in found { interval.start < interval.end }

  // The intervals are in order, so those that are too old all come first.
  claim result == too_old(found, log_end, settings)

  cutoff = log_end - 24h * settings.last_days
  found.partition_point(interval => interval.start < cutoff)
}

// The period is the last days, unless the latest cycles are only a part of them and show another
// capacity. Then it's those cycles.
pub spec fn is_current(
  period: Period,
  found: [Interval],
  log_end: Moment,
  settings: Settings,
) -> Bool {
  recent = too_old(found, log_end, settings)
  if period.follows_change {
    shows_change(found, recent, period.first, settings)
  } else {
    period.first == recent
      and every latest in 0..found.size { not shows_change(found, recent, latest, settings) }
  }
}

pub spec fn too_old(found: [Interval], log_end: Moment, settings: Settings) -> Int {
  found.count(interval => log_end - interval.start > 24h * settings.last_days)
}

spec fn shows_change(found: [Interval], recent: Int, latest: Int, settings: Settings) -> Bool {
  0 <= recent < latest
    and starts_latest_cycles(found, latest, settings)
    and fit.estimate(found[recent..], settings) is some(whole)
    and fit.estimate(found[latest..], settings) is some(now)
    and max(whole.low, now.low) > min(whole.high, now.high)
}

pub fn has_recent_cycle(found: [Interval], last_row: Moment, settings: Settings) -> Bool {
  claim result == cycled_lately(found, last_row, settings)

  found.any(it => is_deep(it, settings) and last_row - it.start <= max_cycle_age)
}

// A deep cycle started no more than 14 days before the unit's last row.
pub spec fn cycled_lately(found: [Interval], last_row: Moment, settings: Settings) -> Bool {
  opaque
  any interval in found {
    is_deep(interval, settings) and last_row <= interval.start + 336h
  }
}

// What the latest cycles say by themselves. They can hint at a fall that's too small for `current`
// to be sure of.
pub fn latest_estimate(found: [Interval], settings: Settings) -> Estimate? {
  claim identical(result, fit_of_latest_cycles(found, settings))

  first = try latest_cycles(found, settings)
  fit.estimate(found[first..], settings)
}

pub spec fn fit_of_latest_cycles(found: [Interval], settings: Settings) -> Estimate? {
  opaque
  first = try start_of_latest_cycles(found, 0, settings)
  fit.estimate(found[first..], settings)
}

// Looks for where the latest cycles start, at this position or a later one.
spec fn start_of_latest_cycles(found: [Interval], from: Int, settings: Settings) -> Int? {
  decreases found.size - from
  claim if result is some(first) { starts_latest_cycles(found, first, settings) }
  claim if result is none {
    every i in from..found.size { not starts_latest_cycles(found, i, settings) }
  }

  if from >= found.size { return none }
  if starts_latest_cycles(found, from, settings) { return from }
  start_of_latest_cycles(found, from + 1, settings)
}

// The intervals from `first` on are the latest min_cycles deep ones, and those among and after
// them.
spec fn starts_latest_cycles(found: [Interval], first: Int, settings: Settings) -> Bool {
  0 <= first < found.size
    and is_deep(found[first], settings)
    and found[first..].count(interval => is_deep(interval, settings)) == settings.min_cycles
}

// Returns where the shortest ending with enough deep cycles starts.
fn latest_cycles(found: [Interval], settings: Settings) -> Size? {
  claim if result is some(first) { starts_latest_cycles(found, first, settings) }
  claim every first in 0..found.size {
    if starts_latest_cycles(found, first, settings) { result == first }
  }

  var cycles = 0
  for i, interval in reverse found {
    invariant cycles == found[i..].count(it => is_deep(it, settings))

    if is_deep(interval, settings) { cycles += 1 }
    if cycles == settings.min_cycles { return i }
  }

  none
}

// Says whether both give a range of capacities, and no capacity is in both. Their tops aren't
// raised for a charger's shortfall, since that's the same before and after a change.
fn disagree(these: [Interval], those: [Interval], settings: Settings) -> Bool {
  one = fit.estimate(these, settings) else return false
  other = fit.estimate(those, settings) else return false
  one.high < other.low or other.high < one.low
}
