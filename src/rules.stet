// The rules that `health.assess` is proved to keep: first those on the intervals, then the numbers,
// and then the label. They're stated apart from the code, so that one slip can't change both.
import ./charging { Day, filled_lately, lately }
import ./fit { Estimate }
import ./health { Assessment, Label }
import ./intervals { Interval, is_fully_logged, is_totaled, joins_levels }
import ./logs { Log, Reading }
import ./period { Period, cycled_lately, fit_of_latest_cycles, is_current, too_old }
import ./settings { Settings }
import ./shortfall { has_finished_charge, is_raised, stopped_short }

// The interval runs from one known level to the next, and has the charge of the readings between.
pub spec fn is_as_logged(interval: Interval, readings: [Reading], settings: Settings) -> Bool {
  joins_levels(interval, readings, settings)
    and is_fully_logged(interval, readings, settings.max_gap)
    and is_totaled(interval, readings)
}

// The rule on gaps, from the log's side. A silence is never inside the interval. Nor is a time with
// two different readings, even at its very start or end.
pub spec fn avoids_gaps(interval: Interval, readings: [Reading], settings: Settings) -> Bool {
  every i in 1..readings.size {
    (earlier, later) = (readings[i - 1].time, readings[i].time)
    if earlier == later {
      interval.end < later or later < interval.start
    } else if later - earlier > settings.max_gap {
      interval.end <= earlier or later <= interval.start
    }
  }
}

// Of the intervals that were found, all those of the current period are used, and no other.
pub spec fn uses_current_period(
  result: Assessment,
  found: [Interval],
  log: Log,
  settings: Settings,
) -> Bool {
  first = found.size - result.used.size
  if first < 0 or not identical(result.used, found[first..]) { return false }
  end = log.readings.last() else return true
  is_current(Period { first, follows_change: result.follows_change }, found, end.time, settings)
}

// The estimate is the fit of the used intervals, with its top raised for a charger's shortfall.
// It's withheld only for too few deep cycles.
pub spec fn reports_the_fit(result: Assessment, settings: Settings) -> Bool {
  if has_enough_cycles(result.used, settings) and fit.estimate(result.used, settings) is some(it) {
    result.estimate is some(range) and is_raised(range, it, result.used, settings)
  } else {
    result.estimate is none
  }
}

spec fn has_enough_cycles(used: [Interval], settings: Settings) -> Bool {
  used.count(it => (it.closing.level - it.opening.level).abs() >= settings.min_depth)
    >= settings.min_cycles
}

// The days are those of every interval that starts in the last days, even if the capacity changed.
pub spec fn recent(found: [Interval], log: Log, settings: Settings) -> [Interval] {
  if log.readings.last() is some(end) { found[too_old(found, end.time, settings)..] } else { found }
}

// The days are reported whenever an estimate is, and are the ones that decide the label.
pub spec fn reports_the_days(result: Assessment, days: [Day]) -> Bool {
  counts = result.days else return result.estimate is none
  result.estimate is not none
    and counts.full == days.count(day => day.kind == :full)
    and counts.short == days.count(day => day.kind == :short)
    and counts.unclear == days.count(day => day.kind == :unclear)
}

// A battery isn't condemned for its charger: it's worn whether or not the charges stopped short.
pub spec fn is_worn_either_way(used: [Interval], settings: Settings) -> Bool {
  fit.estimate(used, settings) is some(range)
    and range.high < settings.worn_below
    and if has_finished_charge(used) {
      fit.estimate(stopped_short(used, settings), settings) is some(second)
        and second.high < settings.worn_below
    }
}

// What each label, and each reason for unknown, says about the battery.
pub spec fn justifies_finding(
  result: Assessment,
  found: [Interval],
  days: [Day],
  log: Log,
  settings: Settings,
) -> Bool {
  if not has_enough_cycles(result.used, settings) { return result.finding == :few_cycles }
  range = result.estimate else return result.finding == :no_fit
  is_low = range.high < settings.worn_below
  is_good = range.low >= settings.worn_below

  // Earlier cycles never condemn a battery, or vouch for it, against its latest ones. With six or
  // more to go by, the latest have to vouch for it themselves.
  latest = fit_of_latest_cycles(result.used, settings)
  is_good_now = latest is some(it) and it.best >= settings.worn_below
  is_low_now = latest is some(it) and it.best < settings.worn_below
  is_unconfirmed = latest is none and settings.min_cycles >= 6

  // No label outlives the latest deep cycle by more than 14 days, nor healthy the latest full day.
  is_cycling = log.last_row() is some(end) and cycled_lately(found, end, settings)
  is_filling = log.last_row() is some(end) and filled_lately(days, end)

  is_worth_keeping = is_good and is_cycling and not is_low_now and not is_unconfirmed
  match result.finding {
    :low_capacity => is_low and is_cycling and not is_good_now
    :sound | :now_full => is_worth_keeping and fits_days(:healthy, days) and is_filling
    :lately_short => is_worth_keeping and fits_days(:undercharged, days)
    :seldom_full => is_worth_keeping and fits_days(:undercharged, days) and is_seldom_full(days)

    // The unit is unknown.
    :near_threshold => not is_low and not is_good
    :no_recent_cycle => (is_low or is_good) and not is_cycling
    :capacity_risen => is_low and is_cycling and is_good_now
    :capacity_fallen => is_good and is_low_now
    :unconfirmed => is_good and is_cycling and is_unconfirmed
    :charging_unclear => is_good and fits_days(:unknown, days)
    :no_recent_full => is_worth_keeping and fits_days(:healthy, days) and not is_filling
    :few_cycles | :no_fit => false
  }
}

// What a good battery's label says about its days.
spec fn fits_days(label: Label, days: [Day]) -> Bool {
  full = days.count(day => day.kind == :full)
  short = days.count(day => day.kind == :short)
  is_starved = lately(days, :short) >= 12
  is_fed = lately(days, :full) >= 7
  match label {
    :healthy => not is_starved and (is_fed or (full > 0 and days.size <= 5 * full))
    :undercharged => not is_fed and (is_starved or is_seldom_full(days))
    :unknown => full + short < 14 or not (is_starved or is_fed)
    :worn => false
  }
}

spec fn is_seldom_full(days: [Day]) -> Bool {
  short = days.count(day => day.kind == :short)
  short >= 7 and short > 4 * days.count(day => day.kind == :full)
}
