// Finds how often the battery gets a full charge.
//
// The rests alone can't say, since a battery that fills each noon may rest only at dawn. So the
// level is followed through each interval by the counted charge, from one known level to the next.
import ./fit { Estimate }
import ./intervals { Interval }
import ./logs { Reading }
import ./settings { Settings }
import ./tracking

// Healthy needs a full day whose date is at most this long before that of the unit's last row.
const max_full_day_age = 24h * 14

// A day is short only if the intervals cover all of it, since otherwise the battery may have filled
// unseen.
pub type DayKind = full | short | unclear

// A day in UTC that the intervals touch. The date is the midnight at which it starts.
pub data Day { date: Moment, kind: DayKind }

pub fn has_recent_full_day(days: [Day], last_row: Moment) -> Bool {
  claim result == filled_lately(days, last_row)

  days.any(it => it.kind == :full and last_row.round_down(24h) - it.date <= max_full_day_age)
}

pub spec fn filled_lately(days: [Day], last_row: Moment) -> Bool {
  opaque
  any day in days {
    day.kind == :full and last_row.round_down(24h) <= day.date + 336h
  }
}

pub data DayCounts { full: Size = 0, short: Size = 0, unclear: Size = 0 }

pub fn DayCounts.of(days: [Day]) -> DayCounts {
  DayCounts {
    full: days.count(day => day.kind == :full),
    short: days.count(day => day.kind == :short),
    unclear: days.count(day => day.kind == :unclear),
  }
}

pub fn DayCounts.total(self) -> Int { @full + @short + @unclear }

// `now_enough` and `lately_short` mean that the latest days overrule the period as a whole.
pub type Charging = enough | now_enough | chronically_short | lately_short | unclear

// How many of the latest 14 full or short days were of this kind.
pub spec fn lately(days: [Day], kind: DayKind) -> Int {
  clear = days.filter(day => day.kind != :unclear)
  clear[max(clear.size - 14, 0)..].count(day => day.kind == kind)
}

// The days are in order of date.
pub fn Charging.of(days: [Day]) -> Charging {
  spec full = days.count(day => day.kind == :full)
  spec short = days.count(day => day.kind == :short)
  spec is_starved = lately(days, :short) >= 12
  spec is_fed = lately(days, :full) >= 7
  claim match result {
    :enough => not is_starved and full > 0 and days.size <= 5 * full
    :now_enough => not is_starved and is_fed and full >= 7
    :chronically_short => not is_fed and short >= 7 and short > 4 * full
    :lately_short => not is_fed and is_starved and short >= 12
    :unclear => full + short < 14 or not (is_starved or is_fed)
  }

  overall = DayCounts.of(days).charging()
  clear = days.filter(day => day.kind != :unclear)
  proof clear_days_add_up(days)
  if clear.size < 14 { return overall }

  latest = DayCounts.of(clear.last_items(14))
  proof clear_days_add_up(clear.last_items(14))
  prove latest.full + latest.short <= 14
  prove latest.full == lately(days, :full) and latest.short == lately(days, :short)
  if latest.short >= 12 and overall != :chronically_short { return :lately_short }
  if latest.full >= 7 and overall != :enough { return :now_enough }
  overall
}

proof fn clear_days_add_up(days: [Day]) {
  spec clear = days.filter(day => day.kind != :unclear)
  claim clear.size == days.count(day => day.kind == :full) + days.count(day => day.kind == :short)
  claim clear.count(day => day.kind == :full) == days.count(day => day.kind == :full)
  claim clear.count(day => day.kind == :short) == days.count(day => day.kind == :short)
  if days.size > 0 { clear_days_add_up(days[..days.size - 1]) }
}

// One full day in five is enough. Falling short of that is chronic once it's seen for a week.
fn DayCounts.charging(self) -> Charging {
  claim if @full == 0 { result != :enough }
  claim if @short < 7 or @full >= @short { result != :chronically_short }

  if @full > 0 and 5 * @full >= @total() { return :enough }
  if @short >= 7 and 5 * @full < @full + @short { return :chronically_short }
  :unclear
}

data Seen { covered: Duration = 0s, got_full: Bool = false }

fn Seen.kind(self) -> DayKind {
  if @got_full { :full } else if @covered == 24h { :short } else { :unclear }
}

// Returns each day that the recent intervals touch, in order of date.
pub fn daily(
  recent: [Interval],
  readings: [Reading],
  estimate: Estimate,
  settings: Settings,
) -> List<Day> {
  var days = Map<Moment, Seen>()
  for interval in recent {
    own = readings[interval.opening.index..=interval.closing.index]
    for (time, level) in tracking.follow_level(interval, own, estimate, settings) {
      // Without this margin, rounding would decide the days of a pause that's exactly at the limit.
      if level >= F64(settings.full_at) - 1e-9 {
        days.get_or_insert(time.round_down(24h), Seen {}).got_full = true
      }
    }

    var midnight = interval.start.round_down(24h)
    while midnight < interval.end {
      overlap = min(interval.end, midnight + 24h) - max(interval.start, midnight)
      days.get_or_insert(midnight, Seen {}).covered += overlap
      midnight += 24h
    }
  }

  // An interval that spans several days adds its full ones first, so the map isn't in order.
  days.map((date, seen) => Day { date, kind: seen.kind() }).sorted_by(it => it.date)
}
