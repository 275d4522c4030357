// Finds how often the battery gets a full charge.
//
// The rests alone can't say, since a battery that fills each noon may rest only at dawn. So the
// level is followed through each interval by the counted charge.
import ./fit { Estimate }
import ./intervals { Interval }
import ./logs { Reading }
import ./settings { Settings }

// The days in UTC that the intervals touch. A day is short only if they cover all of it, since
// otherwise the battery may have filled unseen.
pub data Days { full: Size = 0, short: Size = 0, unclear: Size = 0 }

pub fn Days.total(self) -> Int { @full + @short + @unclear }

pub type Charging = enough | chronically_short | unclear

// One full day in five is enough. Falling short of that is chronic once it's seen for a week.
pub fn Days.charging(self) -> Charging {
  claim if @full == 0 { result != :enough }
  claim if @short < 7 or @full >= @short { result != :chronically_short }

  if @full > 0 and 5 * @full >= @total() { return :enough }
  if @short >= 7 and 5 * @full < @full + @short { return :chronically_short }
  :unclear
}

data Day { covered: Duration = 0s, got_full: Bool = false }

pub fn count_days(
  used: [Interval],
  readings: [Reading],
  estimate: Estimate,
  settings: Settings,
) -> Days {
  ah_per_point = fit.capacity_ah(estimate.best, settings) / 100.0
  var days = Map<Moment, Day>()
  for interval in used {
    var level = F64(interval.opening.level)
    for i in interval.opening.index..interval.closing.index {
      (earlier, later) = (readings[i], readings[i + 1])
      bias_ah = estimate.bias_amps * intervals.hours(later.time - earlier.time)
      level += (intervals.step_ah(earlier, later) - bias_ah) / ah_per_point
      if level >= F64(settings.full_at) {
        days.get_or_insert(earlier.time.round_down(24h), Day {}).got_full = true
      }
    }

    var midnight = interval.start.round_down(24h)
    while midnight < interval.end {
      overlap = min(interval.end, midnight + 24h) - max(interval.start, midnight)
      days.get_or_insert(midnight, Day {}).covered += overlap
      midnight += 24h
    }
  }

  full = days.count((_, day) => day.got_full)
  short = days.count((_, day) => not day.got_full and day.covered == 24h)
  Days { full, short, unclear: days.size - full - short }
}
