// Allows for a charger that stops short of full. Each swing to or from its finished charges is then
// smaller than it seems, so the battery is larger than the fit says.
import ./fit { Estimate }
import ./intervals { Interval }
import ./levels { KnownLevel }
import ./settings { Settings }

// Raises the top of the intervals' estimate to what it would be if their charges stopped short.
pub fn allow_for(estimate: Estimate, used: [Interval], settings: Settings) -> Estimate {
  claim is_raised(result, estimate, used, settings)

  if used.all(it => it.opening.source == :rest and it.closing.source == :rest) { return estimate }

  lowered = used.map(it => {
    Interval { ..it, opening: lower(it.opening, settings), closing: lower(it.closing, settings) }
  })

  top = fit.estimate(lowered, settings)?.high else fit.largest_capacity
  Estimate { ..estimate, high: max(estimate.high, top) }
}

fn lower(known: KnownLevel, settings: Settings) -> KnownLevel {
  match known.source {
    :rest => known
    :finished_charge => KnownLevel { ..known, level: 100 - settings.shortfall }
  }
}

// Only the top differs from the first estimate's. The spec functions from here on state the rules
// apart from the code.
pub spec fn is_raised(
  range: Estimate,
  first: Estimate,
  used: [Interval],
  settings: Settings,
) -> Bool {
  identical((range.low, range.best, range.bias_amps), (first.low, first.best, first.bias_amps))
    and range.high
      == if not has_finished_charge(used) {
        first.high
      } else if fit.estimate(stopped_short(used, settings), settings) is some(second) {
        max(first.high, second.high)
      } else {
        max(first.high, 200)
      }
}

pub spec fn has_finished_charge(used: [Interval]) -> Bool {
  any it in used {
    it.opening.source == :finished_charge or it.closing.source == :finished_charge
  }
}

// The same intervals, with every finished charge short of 100% by the shortfall.
pub spec fn stopped_short(used: [Interval], settings: Settings) -> [Interval] {
  used.map(it => {
    Interval {
      ..it,
      opening: if_short(it.opening, settings),
      closing: if_short(it.closing, settings),
    }
  })
}

spec fn if_short(known: KnownLevel, settings: Settings) -> KnownLevel {
  level = if known.source == :finished_charge { 100 - settings.shortfall } else { known.level }
  KnownLevel { ..known, level }
}
