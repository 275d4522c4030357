import ./curve { Percent }
import ./diaries { Spell, full }
import ./health { Assessment }
import ./homes { Conditions, Home }
import ./logs { Log, Reading }
import ./samples { sparse, usual }

fn assessed(spells: [Spell]) -> Assessment { health.assess(Log(diaries.readings(spells)), sparse) }

// A diary's intervals start every 12 hours, and it ends with one. This one goes on for a while.
fn with_tail(spells: [Spell], tail: Duration) -> Log {
  readings = diaries.readings(spells)
  end = readings[readings.size - 1]
  Log(readings + [Reading { ..end, time: end.time + tail }])
}

test "an interval that starts exactly 60 days before the last reading is the first that's used" {
  (tail, count) = each((0s, 120), (1us, 119), (12h, 119), (12h + 1us, 118))
  expect health.assess(with_tail([full(62)], tail), sparse).used.size == count
}

type Ah = Int where 20 <= it <= 120
type Length = Int where 3 <= it <= 12

test "what came before the last days makes no difference" (before: Ah, now: Ah, days: Length) {
  settings = Settings { ..sparse, last_days: days }
  found = health.assess(with_tail([full(9, F64(before)), full(days, F64(now))], 0s), settings)
  expect (found.used.size, found.follows_change) == (2 * days, false)
  expect found.estimate?.best == Percent(now)
}

test "cycles from before the last days don't make up the number" {
  // Only the two latest days and the night before them are logged well enough.
  found = assessed([full(10, 50.0), Spell { ..full(58), missed_hour: 0 }, full(2, 50.0)])
  expect (found.finding, found.used.size) == (:few_cycles, 5)
}

test "a steady battery is never taken to have changed" (capacity: Ah, days: Length, fills: Bool) {
  found = assessed([Spell { days: 4 * days, fills, capacity_ah: F64(capacity) }])
  expect (found.used.size, found.follows_change) == (8 * days, false)
}

type WornAh = Int where 20 <= it <= 60
type GoodAh = Int where 100 <= it <= 120

test "a replaced or failed battery is judged on its latest six cycles" (
  worn: WornAh,
  good: GoodAh,
  days: Length,
) {
  (before, now, label) = each((worn, good, health.Label.healthy), (good, worn, health.Label.worn))
  found = assessed([full(45, F64(before)), full(days, F64(now))])
  expect (found.finding.label, found.follows_change, found.used.size) == (label, true, 6)
  expect found.estimate?.best == Percent(now)
}

test "noise doesn't let a large change go unseen" (conditions: Conditions, days: Length) {
  (before, now) = each((40.0, 100.0), (100.0, 40.0))
  later = Home { ..conditions.home(now), first_day: 21, days }.readings()
  label = health.assess(Log(conditions.home(before).readings() + later), usual).finding.label
  if intervals.deep_cycles(intervals.find(Log(later), usual), usual) >= 6 {
    expect label == :unknown or (label == :worn) == (now < before)
  }
}
