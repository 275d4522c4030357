import random
import ./curve { Level, Percent }
import ./diaries { Spell }
import ./health
import ./holidays { Holiday }
import ./levels { KnownLevel }
import ./logs { Log }
import ./samples { hourly, sparse, usual }

// The made-up sensors below read 2 A too high.
const allowing_bias = Settings { ..usual, rest_current: 3.0 }

// Hourly readings for three days, in each of which 20 Ah go in by noon and come out by night. The
// sensor reads 2 A too high.
fn three_days() -> Log {
  Log(List.filled_by(73, hour => {
    amps = match hour % 24 {
      8..=11 => 5.0
      18..=21 => -5.0
      else => 0.0
    }

    Reading { time: Moment.epoch() + 1h * hour, volts: 12.0, amps: amps + 2.0 }
  }))
}

// The battery holds 50 Ah, so that's 40 points a day.
fn days_between(rest_hours: [Size], level: Level) -> DayCounts {
  log = three_days()
  rests = rest_hours.map(index => KnownLevel { index, level, level_error: 1.0, drift: 0 })
  estimate = Estimate { low: 45, best: 50, high: 55, bias_amps: 2.0 }
  DayCounts.of(daily(intervals.between(rests, log, 1h), log.readings, estimate, allowing_bias))
}

test "a battery can fill between rests that never show it" {
  expect days_between([0, 72], 50.1) == DayCounts { full: 3 }
  expect days_between([0, 72], 49.9) == DayCounts { short: 3 }
}

test "a day is short only if the intervals cover all of it" {
  expect days_between([5, 29, 53], 30) == DayCounts { short: 1, unclear: 2 }
  expect days_between([5, 29, 53], 55) == DayCounts { full: 2, unclear: 1 }
}

test "days come in order of date, even when one interval spans short and full ones" {
  log = Log(diaries.readings([diaries.short(2), diaries.full(1)]))
  rests = [0, 19].map(index => KnownLevel { index, level: 30, level_error: 1.0, drift: 0 })
  estimate = Estimate { low: 95, best: 100, high: 105, bias_amps: 0.25 }
  days = daily(intervals.between(rests, log, 4h), log.readings, estimate, usual)
  expect days.map(it => it.kind) == [:short, :short, :full, :unclear]
}

// Goes through the week a day at a time, and works out each level afresh. The log is hourly from a
// midnight, the battery holds 100 Ah, and the sensor reads 2 A too high. Its readings are too far
// apart to make a pause within an interval, which the holidays below are for.
fn plain_days(used: [Interval], readings: [Reading]) -> List<Day> {
  var days = List<Day>()
  for day in 0..=7 {
    var hours_covered = 0, got_full = false
    for hour in 24 * day..24 * (day + 1) {
      if used.any(it => it.opening.index <= hour < it.closing.index) { hours_covered += 1 }
      interval = used.first_where(it => it.opening.index < hour <= it.closing.index) else continue
      if plain_level(interval, readings, hour) >= 90.0 { got_full = true }
    }

    if hours_covered == 0 and not got_full { continue }
    kind: DayKind = if got_full { :full } else if hours_covered == 24 { :short } else { :unclear }
    days.push(Day { date: Moment.epoch() + 24h * day, kind })
  }

  days
}

// The count from the opening rest, corrected by a share of what it misses the closing one by.
fn plain_level(interval: Interval, readings: [Reading], hour: Int) -> F64 {
  if hour == interval.closing.index { return F64(interval.closing.level) }
  (first, last) = (interval.opening.index, interval.closing.index)
  steps = List.filled_by(last - first, i => {
    (readings[first + i].amps + readings[first + i + 1].amps) / 2.0
  })

  so_far = steps[..hour - first]
  miss = F64(interval.closing.level - interval.opening.level) - steps.sum(ah => ah - 2.0)
  flow = steps.sum(ah => ah.abs())
  share = if flow == 0.0 { 1.0 } else { so_far.sum(ah => ah.abs()) / flow }
  F64(interval.opening.level) + so_far.sum(ah => ah - 2.0) + share * miss
}

type Hours = Int where 1 <= it <= 60

test "the days agree with a plain count, wherever the rests and gaps fall" (
  spacing: Hours,
  seed: u16,
) {
  var rng = random.new(seed), rests = List<KnownLevel>(), hour = rng.below(spacing)
  while hour <= 168 {
    rests.push(KnownLevel {
      index: hour,
      level: Percent(60 + rng.below(35)),
      level_error: 1.0,
      drift: 0,
    })

    hour += 1 + rng.below(spacing)
  }

  log = Log(List.filled_by(169, at => {
    Reading { time: Moment.epoch() + 1h * at, volts: 12.0, amps: F64(rng.below(13) - 4) }
  }))

  used = intervals.between(rests, log, 1h).filter(_ => rng.below(5) > 0)
  estimate = Estimate { low: 95, best: 100, high: 105, bias_amps: 2.0 }
  expect daily(used, log.readings, estimate, allowing_bias) == plain_days(used, log.readings)
}

// Runs of like days, one after another from a diary's first midnight.
fn calendar(runs: [(Size, DayKind)]) -> List<Day> {
  kinds = runs.flat_map(((days, kind)) => List.filled(days, kind))
  List.filled_by(kinds.size, i => Day { date: diaries.first_midnight + 24h * i, kind: kinds[i] })
}

// Where no rest sees the day's peak, only the count can, so the capacity has to be nearer the
// estimate.
type AnyAh = Int where 50 <= it <= 150
type NearAh = Int where 95 <= it <= 120
type Pace = resting(AnyAh) | restless(NearAh)
type Length = Int where 1 <= it <= 25
type Centiamps = Int where -25 <= it <= 25
data Phase { fills: Bool, pace: Pace, days: Length, drift: Centiamps }
type Phases = List<Phase> where it.size <= 4

// It begins and ends with a day that has rests, so that no interval spans two phases.
fn Phase.spells(self) -> List<Spell> {
  (capacity, rests) = match @pace {
    :resting(ah) => (ah, true)
    :restless(ah) => (ah, false)
  }

  edge = Spell {
    days: 1,
    fills: @fills,
    capacity_ah: F64(capacity),
    drift_amps: F64(@drift) / 100.0,
  }

  [edge, Spell { ..edge, days: @days, rests }, edge]
}

test "each day counts as what it was, though the capacity and the bias stray from the estimate" (
  phases: Phases,
) {
  spells = [diaries.full(1)] + phases.flat_map(it => it.spells())

  // The log ends at the next day's dawn.
  truth = calendar(
    spells.map(it => (it.days, if it.fills { DayKind.full } else { :short })) + [(1, :unclear)]
  )

  log = Log(diaries.readings(spells))
  estimate = Estimate { low: 95, best: 100, high: 105, bias_amps: 0.25 }
  expect daily(intervals.find(log, sparse), log.readings, estimate, sparse) == truth
}

type Minutes = Int where 0 <= it < 1440
type Fills = List<Bool> where it.size <= 8

test "the full days are the dates on which the battery was full, wherever midnight falls" (
  fills: Fills,
  minutes: Minutes,
) {
  spells = [diaries.short(1)] + fills.map(it => Spell { days: 1, fills: it })
  delay = each(1m * minutes, 1h * (minutes / 60))
  log = Log(diaries.delayed(diaries.readings(spells), delay))
  estimate = Estimate { low: 95, best: 100, high: 105, bias_amps: 0.25 }
  days = daily(intervals.find(log, sparse), log.readings, estimate, sparse)

  full_dates = log.readings.filter(it => it.volts == 12.73).map(it => it.time.round_down(24h))
  expect days.filter(it => it.kind == :full).map(it => it.date) == Set.of(full_dates).keys()
}

test "the days of a home that's switched off are full just when its battery is" (holiday: Holiday) {
  truth = holiday.readings()
  log = Log(truth.map(it => it.0))
  estimate = health.assess(log, hourly).estimate else panic("it has enough deep cycles")
  used = intervals.find(log, hourly)
  days = daily(used, log.readings, estimate, hourly)

  // A rest's level is read to a tenth of a point. Any other is only as right as the estimate.
  for i, day in truth.chunks(24).list()[..days.size - 1] {
    if day.all(((reading, level)) => level < if reading.amps.abs() <= 1.0 { 89.8 } else { 85.0 }) {
      expect days[i].kind != :full
    }

    is_seen = day.any(((reading, level)) => level > 90.2 and reading.amps.abs() <= 1.0)
    if (is_seen and not holiday.ends_unsettled) or day.any(it => it.1 >= 95.0) {
      expect days[i].kind == :full
    }
  }
}

const left_charged = Holiday {
  top: 80,
  efficiency: 90,
  bias: 0,
  days_off: 12,
  extra_hours: 3,
  is_left_charged: true,
  trickle: none,
  hides_peak: false,
  ends_unsettled: false,
}

fn days_of(readings: [Reading], full_at: Level = 90) -> DayCounts {
  settings = Settings { ..hourly, full_at }
  health.assess(Log(readings), settings).days else panic("it has enough deep cycles")
}

test "a rest that's exactly at the limit is full on every day" {
  top = each(80, 90, 100)
  readings = Holiday { ..left_charged, top, bias: each(-25, 0, 25) }.readings().map(it => it.0)
  expect days_of(readings, full_at: Percent(top)).short == 0
}

test "a long rest's voltage adds no full day by its noise, or by settling slowly" (seed: u16) {
  var rng = random.new(seed)
  off = diaries.first_midnight + 24h * 8 + 12h
  readings = Holiday { ..left_charged, top: 84 }.readings().map(((it, _)) => {
    surface = if it.time >= off { 0.3 * (-intervals.hours(it.time - off) / 3.0).exp() } else { 0.0 }
    Reading { ..it, volts: it.volts + surface + 0.02 * (2.0 * rng.float() - 1.0) }
  })

  expect days_of(readings).full == 0
}

test "a battery that lies flat for days gets no full day from it" {
  holiday = Holiday {
    ..left_charged,
    top: 85,
    is_left_charged: false,
    trickle: -15,
    hides_peak: true,
  }

  readings = holiday.readings().map(((it, level)) => {
    if level < 15.0 { Reading { ..it, volts: 10.8 } } else { it }
  })

  expect days_of(readings).full == 0
}

// It takes 14 full or short days to overrule the whole period, and unclear ones don't help.
expect Charging.of(calendar([(30, :unclear), (13, :full), (30, :unclear)])) == :unclear
expect Charging.of(calendar([(30, :unclear), (14, :full), (30, :unclear)])) == :now_enough

expect DayCounts {}.charging() == :unclear
expect DayCounts { full: 2, short: 8 }.charging() == :enough
expect DayCounts { full: 2, short: 9 }.charging() == :chronically_short
expect DayCounts { full: 2, short: 8, unclear: 1 }.charging() == :unclear
expect DayCounts { short: 7, unclear: 2 }.charging() == :chronically_short
expect DayCounts { short: 6, unclear: 20 }.charging() == :unclear
