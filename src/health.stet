// Goes from one unit's log to its label.
import ./charging { Charging, DayCounts }
import ./curve { Percent }
import ./fit { Estimate }
import ./floats
import ./intervals { Interval, never_overlap }
import ./levels { rests_after_every_charge }
import ./logs { Log }
import ./period { Period }
import ./rules
import ./settings { Settings }
import ./shortfall { has_finished_charge }

// Fewer deep cycles than this often give no estimate, however sound the battery is.
const min_cycles_to_confirm = 6

pub type Label = healthy | worn | undercharged | unknown

pub table Finding  | label: Label  | reason: Str {
  few_cycles       | :unknown      | "there are too few deep cycles"
  no_fit           | :unknown      | "the intervals don't pin the capacity down"
  near_threshold   | :unknown      | "the range includes the threshold"
  capacity_fallen  | :unknown      | "the latest cycles suggest that the capacity has fallen"
  charging_unclear | :unknown      | "the capacity is good, but too few whole days show the charging"
  no_recent_cycle  | :unknown      | "there has been no deep cycle in the last 14 days"
  capacity_risen   | :unknown      | "the latest cycles suggest that the capacity has risen"
  unconfirmed      | :unknown      | "the latest cycles don't confirm the capacity"
  no_recent_full   | :unknown      | "no full day has been seen in the last 14 days"
  low_capacity     | :worn         | "the whole range is below the threshold"
  seldom_full      | :undercharged | "the capacity is good, but the battery seldom gets a full charge"
  lately_short     | :undercharged | "the capacity is good, but the battery has lately gone short of charge"
  sound            | :healthy      | "the capacity is good, and the battery gets full charges"
  now_full         | :healthy      | "the capacity is good, and the battery now gets full charges"
}

pub data Assessment {
  finding: Finding,
  used: List<Interval>,
  estimate: Estimate? = none,
  days: DayCounts? = none,
  follows_change: Bool = false,
  last_finished_charge: Moment? = none,
}

// The claims name the rules, and rules.stet spells them out.
pub fn assess(log: Log, settings: Settings) -> Assessment {
  spec all = intervals.find(log, settings)
  spec recent_days = if result.estimate is some(range) {
    charging.daily(rules.recent(all, log, settings), log.readings, range, settings)
  } else {
    []
  }

  // The intervals. A home that rests after every finished charge is judged by its rests alone.
  claim every interval in result.used { rules.is_as_logged(interval, log.readings, settings) }
  claim every interval in result.used { rules.avoids_gaps(interval, log.readings, settings) }
  claim never_overlap(result.used)
  claim rules.uses_current_period(result, all, log, settings)
  claim if rests_after_every_charge(log.readings, settings) { not has_finished_charge(result.used) }

  // The numbers.
  claim rules.reports_the_fit(result, settings)
  claim rules.reports_the_days(result, recent_days)
  claim floats.is_latest(result.last_finished_charge, log.readings, settings)

  // The label.
  claim rules.justifies_finding(result, all, recent_days, log, settings)
  claim if result.finding.label == :worn { rules.is_worn_either_way(result.used, settings) }

  last = log.readings.last() else return Assessment { finding: :few_cycles, used: [] }
  last_finished_charge = floats.latest(log.readings, settings)
  found = intervals.find(log, settings)
  Period { first, follows_change } = period.current(found, last.time, settings)
  used = found[first..]
  if intervals.deep_cycles(used, settings) < settings.min_cycles {
    return Assessment { finding: :few_cycles, used, last_finished_charge }
  }

  fitted = fit.estimate(used, settings)
    else return Assessment { finding: :no_fit, used, last_finished_charge }

  estimate = shortfall.allow_for(fitted, used, settings)

  // The sun and the load are the home's, so the days from before a change of capacity count too.
  recent = found[period.first_recent(found, last.time, settings)..]
  days = charging.daily(recent, log.readings, estimate, settings)
  latest = period.latest_estimate(used, settings)

  // Without this step, the claims on the days need a long search.
  prove identical(
    days,
    charging.daily(rules.recent(all, log, settings), log.readings, estimate, settings),
  )

  // A label ages while a failed sensor logs rows with no readings, though the numbers don't.
  last_row = log.last_row() else panic("a reading is a row")
  has_recent_cycle = period.has_recent_cycle(found, last_row, settings)
  has_recent_full_day = charging.has_recent_full_day(days, last_row)
  earned = judge(estimate, latest, Charging.of(days), settings.worn_below)

  finding = confirm(earned, has_recent_cycle, has_recent_full_day, latest, settings)
  Assessment {
    finding,
    used,
    estimate,
    days: DayCounts.of(days),
    follows_change,
    last_finished_charge,
  }
}

fn judge(estimate: Estimate, latest: Estimate?, charged: Charging, worn_below: Percent) -> Finding {
  // No capacity that the range allows contradicts the label.
  claim every capacity: Percent {
    if estimate.low <= capacity <= estimate.high {
      if capacity >= worn_below { result.label != :worn } else { result.label is :worn | :unknown }
    }
  }

  claim (result == :low_capacity) == (estimate.high < worn_below)
  claim (result == :near_threshold) == (estimate.low < worn_below <= estimate.high)
  claim (result == :capacity_fallen)
    == (estimate.low >= worn_below and latest is some(it) and it.best < worn_below)
  claim result is not :few_cycles | :no_fit | :no_recent_cycle | :capacity_risen | :unconfirmed
  claim result != :no_recent_full

  if estimate.high < worn_below { return :low_capacity }
  if estimate.low < worn_below { return :near_threshold }
  if latest is some(it) and it.best < worn_below { return :capacity_fallen }
  match charged {
    :enough => :sound
    :now_enough => :now_full
    :chronically_short => :seldom_full
    :lately_short => :lately_short
    :unclear => :charging_unclear
  }
}

// Withholds a label that may no longer describe the battery.
fn confirm(
  earned: Finding,
  has_recent_cycle: Bool,
  has_recent_full_day: Bool,
  latest: Estimate?,
  settings: Settings,
) -> Finding {
  // It never gives another label, and a unit that's unknown anyway keeps its reason.
  claim result == earned or (earned.label != :unknown and result.label == :unknown)

  spec has_risen = earned.label == :worn and latest is some(it) and it.best >= settings.worn_below
  spec is_unconfirmed =
    earned.label is :healthy | :undercharged and latest is none and settings.min_cycles >= 6
  spec is_unfilled = earned.label == :healthy and not has_recent_full_day
  claim if earned.label != :unknown {
    match result {
      :no_recent_cycle => not has_recent_cycle
      :capacity_risen => has_recent_cycle and has_risen
      :unconfirmed => has_recent_cycle and is_unconfirmed
      :no_recent_full => has_recent_cycle and not is_unconfirmed and is_unfilled
      else =>
        result == earned and has_recent_cycle and not (has_risen or is_unconfirmed or is_unfilled)
    }
  }

  if earned.label == :unknown { return earned }
  if not has_recent_cycle { return :no_recent_cycle }
  if earned.label == :worn {
    if latest is some(it) and it.best >= settings.worn_below { return :capacity_risen }
  } else if latest is none and settings.min_cycles >= min_cycles_to_confirm {
    return :unconfirmed
  }

  if earned.label == :healthy and not has_recent_full_day { return :no_recent_full }
  earned
}
