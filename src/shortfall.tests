import ./diaries { Spell, floating, full }
import ./logs { Log }
import ./samples { with_float }

const sparse_with_float = Settings { ..with_float, max_gap: 4h }
const first = Estimate { low: 60, best: 70, high: 75, bias_amps: 0.25 }

fn intervals_of(spells: [Spell]) -> List<Interval> {
  intervals.find(Log(diaries.readings(spells)), sparse_with_float)
}

test "a second fit that gives no estimate makes the top 200%, but never lowers it" {
  used = intervals_of([floating(4)])
  settings = Settings { ..sparse_with_float, shortfall: each(40, 70, 100) }
  expect allow_for(first, used, settings) == Estimate { ..first, high: 200 }
  expect allow_for(Estimate { ..first, high: 206.2 }, used, settings).high == 206.2
}

test "a rest at 100% is never taken to be short" {
  expect allow_for(first, intervals_of([full(4)]), Settings { ..sparse_with_float, shortfall: 100 })
    == first
}

test "one finished charge at either end of the intervals is enough" {
  opens = intervals_of([floating(1), full(4)])[1..]
  closes = intervals_of([full(4), floating(1)])[..9]
  expect allow_for(first, if each(true, false) { opens } else { closes }, sparse_with_float).high
    > 100
}
