// Goes from one unit's log to its label.
import ./charging { Charging, Day, Days, filled_lately, kinds, lately }
import ./curve { Percent }
import ./fit { Estimate }
import ./floats
import ./intervals { Interval, is_fully_logged, is_totaled, joins_levels, never_overlap }
import ./levels { rests_after_every_charge }
import ./logs { Log }
import ./period { Period, cycled_lately, is_current, starts_latest_cycles, too_old }
import ./settings { Settings }
import ./shortfall { has_finished_charge, is_raised, stopped_short }

// Fewer deep cycles than this often give no estimate, however sound the battery is.
const min_cycles_to_confirm = 6

pub type Label = healthy | worn | undercharged | unknown

pub table Finding  | label: Label  | reason: Str {
  few_cycles       | :unknown      | "there are too few deep cycles"
  no_fit           | :unknown      | "the intervals don't pin the capacity down"
  near_threshold   | :unknown      | "the range includes the threshold"
  capacity_fallen  | :unknown      | "the latest cycles suggest that the capacity has fallen"
  charging_unclear | :unknown      | "the capacity is good, but too few whole days show the charging"
  no_recent_cycle  | :unknown      | "there has been no deep cycle in the last 14 days"
  capacity_risen   | :unknown      | "the latest cycles suggest that the capacity has risen"
  unconfirmed      | :unknown      | "the latest cycles don't confirm the capacity"
  no_recent_full   | :unknown      | "no full day has been seen in the last 14 days"
  low_capacity     | :worn         | "the whole range is below the threshold"
  seldom_full      | :undercharged | "the capacity is good, but the battery seldom gets a full charge"
  lately_short     | :undercharged | "the capacity is good, but the battery has lately gone short of charge"
  sound            | :healthy      | "the capacity is good, and the battery gets full charges"
  now_full         | :healthy      | "the capacity is good, and the battery now gets full charges"
}

pub data Assessment {
  finding: Finding,
  used: List<Interval>,
  estimate: Estimate? = none,
  days: Days? = none,
  follows_change: Bool = false,
  last_finished_charge: Moment? = none,
}

pub fn assess(log: Log, settings: Settings) -> Assessment {
  claim every interval in result.used { joins_levels(interval, log.readings, settings) }
  claim every interval in result.used { is_fully_logged(interval, log.readings, settings.max_gap) }
  claim every interval in result.used { is_totaled(interval, log.readings) }
  claim never_overlap(result.used)

  // The same rule from the log's side: a silence is never inside a used interval.
  claim every interval in result.used {
    every i in 1..log.readings.size {
      if log.readings[i].time - log.readings[i - 1].time > settings.max_gap {
        interval.end <= log.readings[i - 1].time or log.readings[i].time <= interval.start
      }
    }
  }

  // Nor is a time with two different readings, even at the interval's very start or end.
  claim every interval in result.used {
    every i in 1..log.readings.size {
      if log.readings[i].time == log.readings[i - 1].time {
        interval.end < log.readings[i].time or log.readings[i].time < interval.start
      }
    }
  }

  // Every interval of the current period is used, and no other.
  spec all = intervals.find(log, settings)
  spec skipped = all.size - result.used.size
  claim skipped >= 0 and identical(result.used, all[skipped..])
  claim if log.readings.last() is some(end) {
    is_current(
      Period { first: skipped, follows_change: result.follows_change },
      all,
      end.time,
      settings,
    )
  }

  // The estimate is the fit of the used intervals, with its top raised for a charger's shortfall.
  // It's withheld only for too few deep cycles.
  spec cycles =
    result.used.count(it => (it.closing.level - it.opening.level).abs() >= settings.min_depth)
  claim (result.finding == :few_cycles) == (cycles < settings.min_cycles)
  claim (result.finding == :no_fit) == (cycles >= settings.min_cycles and result.estimate is none)
  claim if cycles < settings.min_cycles {
    result.estimate is none
  } else if fit.estimate(result.used, settings) is some(fitted) {
    result.estimate is some(range) and is_raised(range, fitted, result.used, settings)
  } else {
    result.estimate is none
  }

  // A battery isn't condemned for its charger: it's worn whether or not the charges stopped short.
  claim if result.finding.label == :worn {
    fit.estimate(result.used, settings) is some(range) and range.high < settings.worn_below
  }

  claim if result.finding.label == :worn and has_finished_charge(result.used) {
    fit.estimate(stopped_short(result.used, settings), settings) is some(range)
      and range.high < settings.worn_below
  }

  // A home that rests after every finished charge is judged by its rests alone.
  claim if rests_after_every_charge(log.readings, settings) { not has_finished_charge(result.used) }

  // The days that are reported, and that decide the label below, are those of every gap-free
  // interval in the last days, whether or not the capacity has changed.
  spec recent = if log.readings.last() is some(end) {
    all[too_old(all, end.time, settings)..]
  } else {
    all
  }

  claim (result.days is none) == (result.estimate is none)
  claim if result.estimate is some(range) and result.days is some(days) {
    are_counts_of(days, kinds(charging.daily(recent, log.readings, range, settings)))
  }

  // No label outlives the battery's latest deep cycle by more than 14 days.
  spec is_cycling = log.last_row() is some(end) and cycled_lately(all, end, settings)
  claim is_cycling or result.finding.label == :unknown
  claim if result.finding == :no_recent_cycle { not is_cycling }

  // Nor does healthy outlive its latest full day by more than 14. Every other reason comes first.
  spec now = period.latest_estimate(result.used, settings)
  spec is_filling = log.last_row() is some(end)
    and result.estimate is some(range)
    and filled_lately(charging.daily(recent, log.readings, range, settings), end)
  claim if result.finding.label == :healthy { is_filling }
  claim if result.finding == :no_recent_full {
    not is_filling
      and is_cycling
      and result.estimate is some(range)
      and range.low >= settings.worn_below
      and if now is some(it) { it.best >= settings.worn_below } else { settings.min_cycles < 6 }
  }

  // A range below the threshold means worn, unless the latest cycles put it in doubt.
  spec is_low = result.estimate is some(range) and range.high < settings.worn_below
  spec is_good_now = now is some(it) and it.best >= settings.worn_below
  claim (result.finding.label == :worn) == (is_low and is_cycling and not is_good_now)
  claim (result.finding == :capacity_risen) == (is_low and is_cycling and is_good_now)
  claim (result.finding == :near_threshold)
    == (result.estimate is some(range) and range.low < settings.worn_below <= range.high)
  claim if result.finding.label is :healthy | :undercharged {
    result.estimate is some(range) and range.low >= settings.worn_below
  }

  // Earlier cycles never vouch for a battery that its latest ones put below the threshold.
  claim every first in 0..result.used.size {
    if starts_latest_cycles(result.used, first, settings)
        and fit.estimate(result.used[first..], settings) is some(latest)
        and latest.best < settings.worn_below {
      result.finding.label is :worn | :unknown
    }
  }

  // With six or more to go by, the latest cycles have to vouch for it themselves.
  claim every first in 0..result.used.size {
    if starts_latest_cycles(result.used, first, settings)
        and settings.min_cycles >= 6
        and result.finding.label is :healthy | :undercharged {
      fit.estimate(result.used[first..], settings) is some(latest)
        and latest.best >= settings.worn_below
    }
  }

  // Earlier cycles never condemn a battery that its latest ones put at or above the threshold.
  claim every first in 0..result.used.size {
    if starts_latest_cycles(result.used, first, settings)
        and fit.estimate(result.used[first..], settings) is some(latest)
        and latest.best >= settings.worn_below {
      result.finding.label != :worn
    }
  }

  claim if result.estimate is some(range) and range.low >= settings.worn_below {
    if result.finding == :capacity_fallen {
      now is some(it) and it.best < settings.worn_below
    } else if result.finding == :unconfirmed {
      is_cycling and now is none and settings.min_cycles >= 6
    } else if result.finding == :no_recent_full {
      fits_days(:healthy, kinds(charging.daily(recent, log.readings, range, settings)))
    } else if result.finding != :no_recent_cycle {
      fits_days(result.finding.label, kinds(charging.daily(recent, log.readings, range, settings)))
    }
  }

  claim if result.finding.label == :healthy {
    result.estimate is some(range)
      and lately(kinds(charging.daily(recent, log.readings, range, settings)), :short) < 12
  }

  claim if result.finding.label == :undercharged {
    result.days is some(days)
      and days.short >= 7
      and (days.short > 4 * days.full or result.finding == :lately_short)
  }

  claim if result.finding.label == :healthy { result.days is some(days) and days.full > 0 }
  claim if result.finding.label != :unknown { cycles >= settings.min_cycles }

  claim floats.is_latest(result.last_finished_charge, log.readings, settings)

  last = log.readings.last() else return Assessment { finding: :few_cycles, used: [] }
  last_finished_charge = floats.latest(log.readings, settings)
  found = intervals.find(log, settings)
  Period { first, follows_change } = period.current(found, last.time, settings)
  used = found[first..]
  if intervals.deep_cycles(used, settings) < settings.min_cycles {
    return Assessment { finding: :few_cycles, used, last_finished_charge }
  }

  fitted = fit.estimate(used, settings)
    else return Assessment { finding: :no_fit, used, last_finished_charge }

  estimate = shortfall.allow_for(fitted, used, settings)

  // The sun and the load are the home's, so the days from before a change of capacity count too.
  last_days = found[period.first_recent(found, last.time, settings)..]
  dated = charging.daily(last_days, log.readings, estimate, settings)
  history = kinds(dated)
  latest = period.latest_estimate(used, settings)

  // Without these steps, the claims on the days and the latest cycles need a long search.
  prove identical(dated, charging.daily(recent, log.readings, estimate, settings))
  prove are_counts_of(Days.of(history), history)
  prove every start in 0..used.size {
    if starts_latest_cycles(used, start, settings) {
      identical(fit.estimate(used[start..], settings), latest)
    }
  }

  // A label ages while a failed sensor logs rows with no readings, though the numbers don't.
  last_row = log.last_row() else panic("a reading is a row")
  has_recent_cycle = period.has_recent_cycle(found, last_row, settings)
  has_recent_full_day = charging.has_recent_full_day(dated, last_row)
  earned = judge(estimate, latest, charging.judge(history), settings.worn_below)
  prove if earned.label is :healthy | :undercharged or earned == :charging_unclear {
    fits_days(earned.label, history)
  }

  finding = confirm(earned, has_recent_cycle, has_recent_full_day, latest, settings)
  Assessment {
    finding,
    used,
    estimate,
    days: Days.of(history),
    follows_change,
    last_finished_charge,
  }
}

spec fn are_counts_of(days: Days, history: [Day]) -> Bool {
  days.full == history.count_of(:full)
    and days.short == history.count_of(:short)
    and days.unclear == history.count_of(:unclear)
}

// What a good battery's label says about its days.
spec fn fits_days(label: Label, history: [Day]) -> Bool {
  full = history.count(day => day == :full)
  short = history.count(day => day == :short)
  is_starved = lately(history, :short) >= 12
  is_fed = lately(history, :full) >= 7
  match label {
    :healthy => not is_starved and (is_fed or (full > 0 and history.size <= 5 * full))
    :undercharged => not is_fed and (is_starved or (short >= 7 and short > 4 * full))
    :unknown => full + short < 14 or not (is_starved or is_fed)
    :worn => false
  }
}

fn judge(estimate: Estimate, latest: Estimate?, charged: Charging, worn_below: Percent) -> Finding {
  // No capacity that the range allows contradicts the label.
  claim every capacity: Percent {
    if estimate.low <= capacity <= estimate.high {
      if capacity >= worn_below { result.label != :worn } else { result.label is :worn | :unknown }
    }
  }

  claim (result == :low_capacity) == (estimate.high < worn_below)
  claim (result == :near_threshold) == (estimate.low < worn_below <= estimate.high)
  claim (result == :capacity_fallen)
    == (estimate.low >= worn_below and latest is some(it) and it.best < worn_below)
  claim result is not :few_cycles | :no_fit | :no_recent_cycle | :capacity_risen | :unconfirmed
  claim result != :no_recent_full

  if estimate.high < worn_below { return :low_capacity }
  if estimate.low < worn_below { return :near_threshold }
  if latest is some(it) and it.best < worn_below { return :capacity_fallen }
  match charged {
    :enough => :sound
    :now_enough => :now_full
    :chronically_short => :seldom_full
    :lately_short => :lately_short
    :unclear => :charging_unclear
  }
}

// Withholds a label that may no longer describe the battery.
fn confirm(
  earned: Finding,
  has_recent_cycle: Bool,
  has_recent_full_day: Bool,
  latest: Estimate?,
  settings: Settings,
) -> Finding {
  // It never gives another label, and a unit that's unknown anyway keeps its reason.
  claim result == earned or (earned.label != :unknown and result.label == :unknown)

  spec has_risen = earned.label == :worn and latest is some(it) and it.best >= settings.worn_below
  spec is_unconfirmed =
    earned.label is :healthy | :undercharged and latest is none and settings.min_cycles >= 6
  spec is_unfilled = earned.label == :healthy and not has_recent_full_day
  claim if earned.label != :unknown {
    match result {
      :no_recent_cycle => not has_recent_cycle
      :capacity_risen => has_recent_cycle and has_risen
      :unconfirmed => has_recent_cycle and is_unconfirmed
      :no_recent_full => has_recent_cycle and not is_unconfirmed and is_unfilled
      else =>
        result == earned and has_recent_cycle and not (has_risen or is_unconfirmed or is_unfilled)
    }
  }

  if earned.label == :unknown { return earned }
  if not has_recent_cycle { return :no_recent_cycle }
  if earned.label == :worn {
    if latest is some(it) and it.best >= settings.worn_below { return :capacity_risen }
  } else if latest is none and settings.min_cycles >= min_cycles_to_confirm {
    return :unconfirmed
  }

  if earned.label == :healthy and not has_recent_full_day { return :no_recent_full }
  earned
}
