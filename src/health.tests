import ./diaries { Spell, full, short }
import ./homes { Conditions, Home }
import ./levels
import ./logs { Reading }
import ./samples { sparse, usual, with_float }

fn assessed(home: Home, settings: Settings = usual) -> Assessment {
  assess(Log(home.readings()), settings)
}

test "each kind of battery gets its label, whichever way its sensor is off" {
  (home, finding) = each(
    (Home {}, Finding.sound),
    (Home { capacity_ah: 55.0 }, Finding.low_capacity),
    (Home { capacity_ah: 12.0 }, Finding.low_capacity),
    (Home { sun_ah: 30.0 }, Finding.seldom_full),
    (Home { capacity_ah: 65.0, sun_ah: 25.0 }, Finding.low_capacity),
    (Home { capacity_ah: 79.0 }, Finding.near_threshold),
    (Home { lights_ah: 8.0 }, Finding.few_cycles),
    (Home { days: 0 }, Finding.few_cycles),
    (Home { sensor_gain: -1.0 }, Finding.no_fit),
    (Home { sun_ah: 30.0, days: 6 }, Finding.charging_unclear),
  )

  expect assessed(Home { ..home, bias_amps: each(-0.7, 0.0, 0.7) }).finding == finding
}

test "a lossless battery's capacity and bias are recovered" {
  home = Home { capacity_ah: 62.0, bias_amps: -0.4, charge_efficiency: 1.0, settling_hours: 0.3 }
  estimate = assessed(home).estimate else panic("a month is enough")
  expect 61 <= estimate.best <= 63
  expect (estimate.bias_amps + 0.4).abs() < 0.02
}

test "the range still holds the truth when charging is lossy" {
  home = Home { capacity_ah: 78.0, charge_efficiency: 0.85, sun_ah: each(30.0, 60.0), days: 60 }
  estimate = assessed(home).estimate else panic("two months are enough")
  expect estimate.low <= 78 <= estimate.high
}

test "a quick, lossy charge doesn't pass a worn battery as good" {
  home = Home { capacity_ah: 78.0, sun_hours: 2, sun_ah: 80.0, lights_ah: 45.0, days: 60 }
  lossy = Home { ..home, charge_efficiency: 0.8, sensor_gain: 1.03, settling_hours: 0.3 }
  expect assessed(lossy, Settings { ..usual, charge_loss: 20 }).finding == :near_threshold
}

type SunHours = Int where 1 <= it <= 10
type Loss = Int where 0 <= it <= 30
type Hour = Int where 0 <= it < 24

test "the range's bottom allows for the whole charging loss, whatever the shape of the day" (
  conditions: Conditions,
  sun_hours: SunHours,
  loss: Loss,
  unlogged_hour: Hour?,
) {
  // Only the loss may mislead the fit. So the voltages are exact, and no current is small enough to
  // pass for a rest.
  drawn = conditions.home(78.0)
  home = Home {
    ..drawn,
    sun_ah: drawn.sun_ah + 20.0,
    lights_ah: drawn.lights_ah + 5.0,
    volts_noise: 0.0,
    settling_hours: 0.2,
    sun_hours,
    charge_efficiency: 1.0 - F64(loss) / 100.0,
  }

  readings = if unlogged_hour is some(hour) { home.readings_without(hour) } else { home.readings() }
  settings = Settings { ..usual, charge_loss: Percent(loss), calibration_error: 0 }
  if assess(Log(readings), settings).estimate is some(range) { expect range.low <= 78 }
}

test "a battery that's just good enough is never called worn" (conditions: Conditions) {
  expect assessed(conditions.home(82.0)).finding.label != :worn
}

test "a worn battery is never called healthy or merely undercharged" (conditions: Conditions) {
  expect assessed(conditions.home(72.0)).finding.label is :worn | :unknown
}

test "one wild reading of current doesn't condemn a good battery" {
  var readings = Home {}.readings()
  readings[144 * 9 + each(20, 60, 120)].amps = each(-9999.0, -200.0, 200.0, 65535.0, 1e308)
  expect assess(Log(readings), usual).finding.label is :healthy | :unknown
}

test "a logger that's off for an hour each day doesn't condemn a good battery" {
  // Only the charges are left, or only the discharges, and each is much like the last.
  home = Home { sun_ah: 70.0, lights_ah: 45.0, variation: 0.03, volts_noise: 0.04, days: 60 }
  readings = Home { ..home, seed: each(0..10) }.readings_without(each(10, 20))
  expect assess(Log(readings), usual).finding.label != :worn
}

test "one cycle too few means unknown, however worn the battery is" {
  home = Home { capacity_ah: 40.0, days: 4 }  // It has eight rests, so seven cycles.
  expect assessed(home, Settings { ..usual, min_cycles: 7 }).finding == :low_capacity
  expect assessed(home, Settings { ..usual, min_cycles: 8 }).finding == :few_cycles
}

test "a gap drops its interval, and the rest still give the label" {
  var readings = Home {}.readings()
  readings.remove_range(144 * 9 + 40, 144 * 9 + 60)
  found = assess(Log(readings), usual)
  expect found.used.size == assessed(Home {}).used.size - 1
  expect found.finding == :sound
}

test "no used interval ends at a time with two different readings" {
  readings = Home { capacity_ah: 40.0, days: 10 }.readings()
  midnight = readings[144]  // The battery has rested since 22:00.
  other = Reading { ..midnight, amps: midnight.amps + each(-0.1, 0.1) }
  used = assess(Log(readings + [other]), usual).used
  expect used.all(it => it.end < midnight.time or midnight.time < it.start)
  expect used.size == assess(Log(readings), usual).used.size - 1
}

test "a battery that has been replaced, or has suddenly failed, is judged as it is now" {
  (before, after, label) = each((50.0, 100.0, Label.healthy), (100.0, 50.0, Label.worn))
  earlier = Home { capacity_ah: before, days: 50 }.readings()
  later = Home { capacity_ah: after, first_day: 51, days: 5 }.readings()
  found = assess(Log(earlier + later), usual)
  expect (found.finding.label, found.follows_change, found.used.size) == (label, true, 6)
}

test "a steady battery is judged on its last 60 days" {
  found = assessed(Home { days: 100 })
  expect (found.follows_change, found.used.size) == (false, 119)
  expect found.used[0].start == Moment.epoch() + 24h * 40 + 350m
}

test "old cycles don't speak for a log that has gone on without any" {
  stray = Reading { time: Moment.epoch() + 24h * 100_000, volts: 12.5, amps: 0.0 }
  expect assess(Log(Home { capacity_ah: 50.0 }.readings() + [stray]), usual).finding == :few_cycles
}

test "a range that touches the threshold isn't below it" {
  expect judge(Estimate { low: 70, best: 75, high: 79.9, bias_amps: 0.0 }, none, :enough, 80)
    == :low_capacity
  expect judge(Estimate { low: 70, best: 75, high: 80, bias_amps: 0.0 }, none, :enough, 80)
    == :near_threshold
  expect judge(Estimate { low: 80, best: 85, high: 90, bias_amps: 0.0 }, none, :enough, 80)
    == :sound
}

test "the latest cycles count only if their best estimate is below the threshold" {
  good = Estimate { low: 80, best: 85, high: 90, bias_amps: 0.0 }
  fallen = Estimate { low: 70, best: 79.9, high: 90, bias_amps: 0.0 }
  expect judge(good, fallen, each(Charging.all), 80) == :capacity_fallen
  expect judge(good, Estimate { ..fallen, best: 80 }, :enough, 80) == :sound
  expect judge(Estimate { ..good, low: 79.9 }, fallen, :enough, 80) == :near_threshold
}

fn assessed_diary(spells: [Spell], settings: Settings = usual) -> Assessment {
  assess(Log(diaries.readings(spells)), Settings { ..settings, max_gap: 4h })
}

test "weeks without a rest don't let a small drift in the sensor decide the label" {
  (spell, finding) = each(
    (Spell { ..short(20), drift_amps: 0.1 }, Finding.lately_short),
    (Spell { ..full(20), drift_amps: -0.05 }, Finding.sound),
  )

  // The last day has rests, since a label needs a recent deep cycle.
  spells = [full(20), Spell { ..spell, rests: false }, Spell { ..spell, days: 1 }]
  expect assessed_diary(spells).finding == finding
}

test "a deep cycle is as old as its start, however lately it ended" {
  // The latest one starts 12 hours before these days, and ends with the log.
  (days, finding) = each((13, Finding.sound), (14, Finding.no_recent_cycle))
  expect assessed_diary([full(20), Spell { ..full(days), rests: false }]).finding == finding
}

test "shallow cycles don't keep a label alive" {
  (days, finding) = each((13, Finding.lately_short), (14, Finding.no_recent_cycle))
  settings = Settings { ..usual, min_depth: 50 }  // A short day's level moves by 40 points.
  expect assessed_diary([full(20), short(days)], settings).finding == finding
}

test "a battery that rests at 100% every day isn't undercharged, though it holds less than it did" {
  found = assessed_diary([full(46, 100.0), full(14, 82.0)])
  expect (found.finding, found.days?.short) == (:sound, 0)
}

type Weather = sunny | shaded | unlogged
type Length = Int where 1 <= it <= 13
data Season { weather: Weather, days: Length, rests: Bool }
type History = List<Season> where it.size <= 4

fn Season.spell(self) -> Spell {
  match @weather {
    :sunny => Spell { ..full(@days), rests: @rests }
    :shaded => Spell { ..short(@days), rests: @rests }
    :unlogged => Spell { ..short(@days), missed_hour: 8 }  // The gap hides the day's charge.
  }
}

fn Weather.day(self) -> Spell { Season { weather: self, days: 1, rests: true }.spell() }

// What the owner asks of a battery whose capacity is good, given each day's weather in order.
fn expected_verdict(days: [Weather]) -> (Label, Str) {
  clear = days.filter(day => day != :unlogged)
  sunny = clear.count(day => day == :sunny)
  shaded = clear.size - sunny
  overall: (Label, Str) = if sunny > 0 and days.size <= 5 * sunny {
    (:healthy, "the capacity is good, and the battery gets full charges")
  } else if shaded >= 7 and shaded > 4 * sunny {
    (:undercharged, "the capacity is good, but the battery seldom gets a full charge")
  } else {
    (:unknown, "the capacity is good, but too few whole days show the charging")
  }

  if clear.size < 14 { return overall }
  latest = clear[clear.size - 14..]
  if latest.count(day => day == :shaded) >= 12 and overall.0 != :undercharged {
    return (:undercharged, "the capacity is good, but the battery has lately gone short of charge")
  }

  if latest.count(day => day == :sunny) >= 7 and overall.0 != :healthy {
    return (:healthy, "the capacity is good, and the battery now gets full charges")
  }

  overall
}

// The last of the days is that of the last row.
fn unless_stale(verdict: (Label, Str), days: [Weather]) -> (Label, Str) {
  if verdict.0 != :healthy or days.last_items(15).has(:sunny) { return verdict }
  (:unknown, "no full day has been seen in the last 14 days")
}

test "a good battery is labeled by its latest days, whatever came before" (
  was_sunny: Bool,
  history: History,
) {
  // The opening has enough deep cycles, and enough days to outweigh the history.
  opening = if was_sunny {
    Season { weather: :sunny, days: 7, rests: true }
  } else {
    Season { weather: :shaded, days: 13, rests: true }
  }

  seasons = List.filled(each(1, 3), opening) + history
  var days = seasons.flat_map(it => List.filled(it.days, it.weather))

  // The log covers only a part of its first and last days.
  if not was_sunny { days[0] = :unlogged }
  days.push(:unlogged)

  found = assessed_diary(seasons.map(it => it.spell()), Settings { ..usual, last_days: 100 })
  var expected = expected_verdict(days)

  // The latest deep cycle starts on the last day that has rests.
  has_rests = seasons.flat_map(it => List.filled(it.days, it.spell().rests))
  if expected.0 != :unknown and not has_rests.last_items(14).has(true) {
    expected = (:unknown, "there has been no deep cycle in the last 14 days")
  }

  // Unlogged days leave only discharges, and six that are alike give no estimate.
  if expected.0 != :unknown and fit.estimate(found.used.last_items(6), usual) is none {
    expect found.used.last_items(6).all(it => it.net_ah < 0.0)
    expected = (:unknown, "the latest cycles don't confirm the capacity")
  }

  expect (found.finding.label, found.finding.reason) == unless_stale(expected, days)
}

type Minutes = Int where 0 <= it < 1440
type LateHours = Int where 0 <= it <= 400

test "a battery is healthy only if it was full within 14 days of its last row" (
  history: History,
  minutes: Minutes,
  late_hours: LateHours,
) {
  // Every day has rests, so that no gap hides another day's charge.
  spells = [full(30)] + history.map(it => Spell { ..it.spell(), rests: true })

  // These days are unclear but for the last two, whose cycles confirm the capacity.
  ending = [Spell { ..short(each(1, 10, 20)), missed_hour: 8 }, short(2)]
  readings = diaries.delayed(diaries.readings(spells + ending), 1m * minutes)
  last_row = readings[readings.size - 1].time + 1h * late_hours
  finding = assess(Log(readings, last_row), sparse).finding

  was_full = readings.any(it => {
    it.volts == 12.73 and it.time >= last_row.round_down(24h) - 24h * 14
  })

  if finding.label == :healthy { expect was_full }
  if finding.reason == "no full day has been seen in the last 14 days" { expect not was_full }
}

type WornAh = Int where 20 <= it <= 60
type Week = List<Weather> where it.size <= 7

test "a new battery is labeled by all of the home's days, before and after it came" (
  worn: WornAh,
  before: Week,
  after: Week,
  was_sunny: Bool,
  is_sunny: Bool,
) {
  // The new battery ends with enough logged days for an estimate of its own.
  old_days = List<Weather>.filled(40, if was_sunny { :sunny } else { :shaded }) + before
  new_days = after + List<Weather>.filled(3, if is_sunny { :sunny } else { :shaded })
  spells =
    old_days.map(it => Spell { ..it.day(), capacity_ah: F64(worn) }) + new_days.map(it => it.day())

  // The log covers only a part of its first and last days.
  var days = old_days + new_days + [:unlogged]
  if not was_sunny { days[0] = :unlogged }

  found = assessed_diary(spells)
  expect found.days == DayCounts {
    full: days.count(it => it == :sunny),
    short: days.count(it => it == :shaded),
    unclear: days.count(it => it == :unlogged),
  }

  if found.follows_change {
    expect (found.finding.label, found.finding.reason) == unless_stale(expected_verdict(days), days)
  } else {
    // The two batteries together gave a range so wide that it meets the new one's.
    expect found.finding == :near_threshold
  }
}

test "latest cycles that are too few for an estimate change nothing" {
  spells = [full(50, 92.0), full(10, 78.0)]
  expect assessed_diary(spells, Settings { ..usual, min_cycles: each(1, 2) }).finding == :sound
  expect assessed_diary(spells, Settings { ..usual, min_cycles: 3 }).finding == :capacity_fallen
}

type GoodAh = Int where 80 <= it <= 110
type RecentAh = Int where 60 <= it <= 100

test "a battery is passed as good only if its latest cycles are" (
  before: GoodAh,
  now: RecentAh,
  days: Length,
  fills: Bool,
) {
  spells = [
    Spell { days: 45, fills, capacity_ah: F64(before) },
    Spell { days, fills, capacity_ah: F64(now) },
  ]
  finding = assessed_diary(spells, Settings { ..usual, min_cycles: 2 * days }).finding
  if now < 80 and days > 1 { expect finding.label is :worn | :unknown }
  if now >= 80 {
    expect finding.reason != "the latest cycles suggest that the capacity has fallen"
  }
}

test "a replacement is called worn only if it's worn itself" (
  now: RecentAh,
  days: Length,
  fills: Bool,
) {
  // The new battery has at least the six cycles that it takes to be seen.
  spells = [
    Spell { days: 45, fills, capacity_ah: each(20.0, 40.0, 60.0, 65.0, 70.0, 75.0) },
    Spell { days: 2 + days, fills, capacity_ah: F64(now) },
  ]

  finding = assessed_diary(spells).finding
  if now >= 80 {
    expect finding.label != :worn
  } else {
    expect finding.reason != "the latest cycles suggest that the capacity has risen"
  }
}

test "a missing deep cycle is the reason, whatever the latest ones suggest" {
  spells = each([full(40, 68.0), full(7, 85.0)], [full(40), full(2, 20.0)])
  readings = diaries.readings_with_lull(spells, :restless, 24h * 14)
  expect assess(Log(readings), sparse).finding == :no_recent_cycle
}

// A diary's smaller batteries draw so little that their cycles pass for rests.
type CollapsedAh = Int where 15 <= it <= 60

test "a collapse to half is never passed as good after four deep cycles, nor one to 60% after six" (
  before: GoodAh,
  now: CollapsedAh,
  fills: Bool,
) {
  days = each(2, 3, 10)
  found = assessed_diary([
    Spell { days: 45, fills, capacity_ah: F64(before) },
    Spell { days, fills, capacity_ah: F64(now) },
  ])

  if found.finding.label is :healthy | :undercharged {
    // The two cycles from before the fall lifted the latest six to the threshold.
    expect days == 2 and now > 50
    expect fit.estimate(found.used.last_items(6), usual) is some(mixed) and mixed.best >= 80
  }
}

test "too few days are still the reason when the deep cycles have stopped" {
  readings = diaries.readings_with_lull([short(5)], :restless, 24h * 14)
  expect assess(Log(readings), sparse).finding == :charging_unclear
}

test "a home that rests only at dawn gets its label from its finished charges" {
  (home, finding) = each(
    (Home {}, Finding.sound),
    (Home { capacity_ah: 55.0 }, Finding.low_capacity),
    (Home { sun_ah: 20.0, lights_ah: 50.0 }, Finding.few_cycles),
  )

  busy = Home { ..home.floating_until_dusk(), bias_amps: each(-0.7, 0.0, 0.7) }
  expect assessed(busy, with_float).finding == finding
  if finding == :sound { expect assessed(busy).finding == :few_cycles }
}

type Points = Int where 0 <= it <= 15

test "a good battery isn't called worn for a charger that stops within the shortfall" (
  conditions: Conditions,
  points: Points,
) {
  home = Home { ..conditions.home(82.0).floating_until_dusk(), stops_at: 1.0 - F64(points) / 100.0 }
  found = assessed(home, Settings { ..with_float, shortfall: Percent(points) })

  // The rests alone can get it wrong, as in the next test.
  expect found.finding.label != :worn or found == assessed(home)
}

// The battery is good, so the label is wrong. The owner settled that this limit stands.
test "a weak charge that a bias hides passes for a rest, with or without the float voltage" {
  conditions = Conditions { sun: 1, lights: 1, bias: 0, settling: 0, noise: 3, losses: 0, seed: 14 }
  home = Home { ..conditions.home(82.0).floating_until_dusk(), stops_at: 1.0 }
  expect assessed(home, with_float) == assessed(home)
  expect assessed(home).finding == :low_capacity
}

test "a worn battery that floats is never called healthy or merely undercharged" (
  conditions: Conditions,
  points: Points,
) {
  home = Home { ..conditions.home(72.0).floating_until_dusk(), stops_at: 1.0 - F64(points) / 100.0 }
  expect assessed(home, with_float).finding.label is :worn | :unknown
}

test "a home that rests after every finished charge is assessed as without the float voltage" (
  conditions: Conditions,
  capacity: RecentAh,
  points: Points,
) {
  home = Home { ..conditions.home(F64(capacity)), floats: true, days: 10 }
  found = assessed(home, Settings { ..with_float, shortfall: Percent(points) })

  // Noise can get an evening's rest dropped, and so can lights that are dim enough to pass for one.
  rests_at_dusk = levels.find(home.readings(), usual).count(it => it.index % 144 == 107)
  if rests_at_dusk == home.days {
    expect Assessment { ..found, last_finished_charge: none } == assessed(home)
  }
}
