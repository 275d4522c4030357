// Finds the readings at which the charge level is known: the ends of rests and of finished charges.
import ./curve { Level, Percent }
import ./floats { is_finished_at }
import ./logs { Reading }
import ./quiet_runs { is_quiet_step, quiet_since }
import ./rests { follows_calm, is_in_order, rest_at, shares_time_with_next }
import ./settings { Settings }

pub type Source = rest | finished_charge

pub data KnownLevel {
  index: Size,  // the position of its reading in the log
  level: Level,
  level_error: F64,  // one standard deviation, in points of charge
  drift: Percent,    // how far the level seemed to move in the last half of the rest time
  source: Source = :rest,
}

pub fn find(readings: [Reading], settings: Settings) -> List<KnownLevel> {
  proved require is_in_order(readings)

  claim every it in result { it.index < readings.size }
  claim every i in 1..result.size { result[i - 1].index < result[i].index }

  // It finds every known level, and nothing else.
  claim every it in result { identical(level_at(readings, it.index, settings), it) }
  claim every last in 0..readings.size {
    if level_at(readings, last, settings) is not none {
      any it in result { it.index == last }
    }
  }

  claim every it in result { is_well_founded(it, readings, settings) }
  claim if rests_after_every_charge(readings, settings) {
    every it in result { it.source == :rest }
  }

  runs = quiet_runs.find(readings, settings)
  proof follows_a_quiet_step(readings, settings)

  var known = List<KnownLevel>()
  for done, run in runs {
    invariant every it in known { done > 0 and it.index <= runs[done - 1].last }
    invariant every i in 0..readings.size {
      if done > 0 and i <= runs[done - 1].last and level_at(readings, i, settings) is not none {
        any it in known { it.index == i }
      }
    }

    known += in_quiet_run(readings, run.first, run.last, settings)
  }

  known
}

// A quiet run gives its level if it's a rest, or failing that, its finished charges.
fn in_quiet_run(
  readings: [Reading],
  first: Size,
  last: Size,
  settings: Settings,
) -> List<KnownLevel> {
  require first <= last < readings.size
  proved require is_in_order(readings)
  proved require first == quiet_since(readings, last, settings)
  proved require not is_quiet_step(readings, last, settings)

  claim every it in result { first <= it.index <= last }
  claim every i in 1..result.size { result[i - 1].index < result[i].index }
  claim every it in result { identical(level_at(readings, it.index, settings), it) }
  claim every it in result { is_well_founded(it, readings, settings) }
  claim every i in first..last + 1 {
    if level_at(readings, i, settings) is not none {
      any it in result { it.index == i }
    }
  }

  proof only_the_end_rests(readings, first, last, settings)

  // If another reading has this time, that's a gap, and an interval that ended here would have it.
  is_contradicted = last + 1 < readings.size and readings[last + 1].time == readings[last].time
  if not is_contradicted and rests.measure(readings[first..=last], last, settings) is some(rest) {
    return [rest]
  }

  var charges = List<KnownLevel>()
  for index in first..last + 1 {
    if floats.finishes_charge(readings, index, settings) {
      level_error = settings.curve.level_error(settings.curve.top_volts(), settings.voltage_error)
      charges.push(KnownLevel {
        index,
        level: 100,
        level_error,
        drift: 0,
        source: :finished_charge,
      })
    }
  }

  charges
}

// A level is never read from a battery that was in use, or unwatched, within the rest time, unless
// it had finished charging. Nor is it read at a time that the next reading has too.
pub spec fn is_well_founded(known: KnownLevel, readings: [Reading], settings: Settings) -> Bool {
  not shares_time_with_next(readings, known.index) and match known.source {
    :rest => follows_calm(readings, known.index, settings)
    :finished_charge => is_finished_at(readings, known.index, settings)
  }
}

// The level that's known at this reading, if one is. This states the rules apart from the code.
pub spec fn level_at(readings: [Reading], i: Int, settings: Settings) -> KnownLevel? {
  opaque
  if rest_at(readings, i, settings) is some(rest) { return rest }
  if not is_finished_at(readings, i, settings) or leads_into_rest(readings, i, settings) {
    return none
  }

  KnownLevel {
    index: try Size.of(i),
    level: 100,
    level_error: settings.curve.level_error(settings.curve.top_volts(), settings.voltage_error),
    drift: 0,
    source: :finished_charge,
  }
}

// The current stays within the rest current, with no gap, from this reading to the end of a rest.
pub spec fn leads_into_rest(readings: [Reading], first: Int, settings: Settings) -> Bool {
  any last in first..readings.size {
    rest_at(readings, last, settings) is not none
      and every i in first..last { is_quiet_step(readings, i, settings) }
  }
}

// No level is known outside the quiet runs.
proof fn follows_a_quiet_step(readings: [Reading], settings: Settings) {
  claim every i in 0..readings.size {
    if level_at(readings, i, settings) is not none { is_quiet_step(readings, i - 1, settings) }
  }
}

proof fn only_the_end_rests(readings: [Reading], first: Int, last: Int, settings: Settings) {
  require 0 <= first <= last < readings.size
  require every i in first..last { is_quiet_step(readings, i, settings) }
  require not is_quiet_step(readings, last, settings)

  claim every i in first..last { rest_at(readings, i, settings) is none }
  claim every i in first..last + 1 {
    leads_into_rest(readings, i, settings) == (rest_at(readings, last, settings) is not none)
  }
}

pub spec fn rests_after_every_charge(readings: [Reading], settings: Settings) -> Bool {
  every i in 0..readings.size {
    if is_finished_at(readings, i, settings) { leads_into_rest(readings, i, settings) }
  }
}

// A home that rests after every finished charge has the same known levels as without the option.
pub proof fn rests_come_first(readings: [Reading], settings: Settings) {
  require is_in_order(readings), rests_after_every_charge(readings, settings)

  spec without = Settings { ..settings, float_voltage: none }
  claim if find(readings, settings) returns these and find(readings, without) returns those {
    identical(these, those)
  }

  prove every i in 0..readings.size {
    identical(level_at(readings, i, settings), level_at(readings, i, without))
  }

  if find(readings, settings) returns these and find(readings, without) returns those {
    same_levels(these, those)
  }
}

proof fn same_levels(a: [KnownLevel], b: [KnownLevel]) {
  require a.strictly_sorted(comes_before), b.strictly_sorted(comes_before)
  require every one in a {
    any other in b { identical(one, other) }
  }

  require every one in b {
    any other in a { identical(one, other) }
  }

  claim identical(a, b)

  if a.size > 0 { same_levels(a[1..], b[1..]) }
}

spec fn comes_before(a: KnownLevel, b: KnownLevel) -> Bool { a.index < b.index }
