// Fits capacity and sensor bias to the intervals. For each one,
//
//     counted charge = capacity × swing in level + bias × hours
//
// Both the charge and the swing have errors, so this is weighted total least squares. An ordinary
// regression would take the swings as exact, and their noise would shrink every battery.
import ./curve { Percent }
import ./intervals { Interval }
import ./settings { Settings }

// Capacities are percentages of the rated one. The range is rounded outward.
pub data Estimate { low: Percent, best: Percent, high: Percent, bias_amps: F64 }
  where low <= best <= high

// Every tenth of a percent is tried, up to this.
pub const largest_capacity: Percent = 200

// How well one capacity explains the intervals, with the bias that suits it best.
data Trial { capacity: Percent, bias_amps: F64, chi_squared: F64 }

// Returns none if the intervals don't pin the capacity down. That includes a sensor that's wired
// backward, whose best fit is at an end of the search and mustn't pass for a dead battery.
pub fn estimate(intervals: [Interval], settings: Settings) -> Estimate? {
  freedom = intervals.size - 2
  if freedom < 1 { return none }

  trials = List.filled_by(largest_capacity.units, i => {
    try_capacity(Percent.units(i + 1), intervals, settings)
  })

  if not trials.all(trial => trial.chi_squared.is_finite()) { return none }
  best = trials.min_by(trial => trial.chi_squared) else panic("there are trials")
  if best.bias_amps.abs() > largest_bias_amps(intervals, settings) { return none }

  // Scatter beyond the stated errors widens the range, but a lucky fit never narrows it.
  scatter = max(best.chi_squared / F64(freedom), 1.0)
  limit = best.chi_squared + student_t(freedom).powi(2) * scatter
  first = trials.find_where(trial => trial.chi_squared <= limit) else panic("the best passes")
  last = trials.find_last_where(trial => trial.chi_squared <= limit) else panic("the best passes")
  (below, above) = (try trials.get(first - 1), try trials.get(last + 1))

  top = max(F64(above.capacity), top_if_counts_are_exact(best.capacity, intervals, settings))

  // These two errors are the same in every interval, so more data doesn't reduce them.
  margin = fraction(settings.calibration_error) + unsettled_share(intervals, best.bias_amps)
  if not (margin < 1.0) { return none }

  // Charge that's lost on the way in is counted but not stored, which can only make the battery
  // look larger.
  lost_share = fraction(settings.charge_loss) * inflow_share(best, intervals, settings)
  stored_share = max(1.0 - lost_share, 0.0)

  Estimate {
    low: try Percent.from_float(F64(below.capacity) * (1.0 - margin) * stored_share, :down),
    best: best.capacity,
    high: try Percent.from_float(top / (1.0 - margin), :up),
    bias_amps: best.bias_amps,
  }
}

pub fn capacity_ah(capacity: Percent, settings: Settings) -> F64 {
  fraction(capacity) * settings.rated_ah
}

fn fraction(percent: Percent) -> F64 { F64(percent) / 100.0 }

fn try_capacity(capacity: Percent, intervals: [Interval], settings: Settings) -> Trial {
  ah_per_point = capacity_ah(capacity, settings) / 100.0
  sums = weigh(intervals, ah_per_point, settings, interval => {
    misfit = interval.net_ah - ah_per_point * F64(interval.swing())
    (misfit, misfit)
  })

  Trial { capacity, bias_amps: sums.x_per_hour, chi_squared: sums.xx }
}

// A sensor reads its own bias at a rest, so a larger one would have hidden the rests. The fitted
// bias may take in the charging loss as well.
fn largest_bias_amps(intervals: [Interval], settings: Settings) -> F64 {
  mean_amps = intervals.sum(it => it.gross_ah) / intervals.sum(it => it.hours())
  settings.rest_current + fraction(settings.charge_loss) * mean_amps
}

// When the intervals are much alike, as when only the charges are logged, little but noise tells
// capacity from bias. The fit then hangs on how the error is shared between charge and level, and
// comes out far too small if the levels have more of it than was stated. So the range also has to
// reach the top that it would have if they had all of it, which is a plain regression of swing on
// charge. Where that sets no top, the search's own limit is the top.
fn top_if_counts_are_exact(best: Percent, intervals: [Interval], settings: Settings) -> F64 {
  ah_per_point = capacity_ah(best, settings) / 100.0
  sums = weigh(intervals, ah_per_point, settings, it => (it.net_ah, F64(it.swing())))
  points_per_ah = sums.xy / sums.xx

  // Rounding can leave an exact fit's squares just below zero.
  freedom = intervals.size - 2
  scatter = max(sums.yy - points_per_ah * sums.xy, 0.0) / F64(freedom)
  fewest_points_per_ah = points_per_ah - student_t(freedom) * (scatter / sums.xx).sqrt()
  largest_ah = 100.0 / fewest_points_per_ah
  top = 100.0 * largest_ah / settings.rated_ah
  if 0.0 < top < F64(largest_capacity) { top } else { F64(largest_capacity) }
}

// How much of the fitted capacity comes from charge that flowed in, to the nearest twentieth.
// That's half where charges and discharges take equally long, but nearly all where the charges are
// quick, or are all that's logged. Less than half is never counted on.
fn inflow_share(best: Trial, intervals: [Interval], settings: Settings) -> F64 {
  // If that much charge was lost, the fitted bias includes its average.
  mean_inflow_amps = intervals.sum(it => it.inflow_ah()) / intervals.sum(it => it.hours())
  sensor_bias_amps = best.bias_amps - fraction(settings.charge_loss) * mean_inflow_amps

  ah_per_point = capacity_ah(best.capacity, settings) / 100.0
  sums = weigh(intervals, ah_per_point, settings, it => {
    (it.net_ah, it.inflow_ah() - sensor_bias_amps * it.inflow_hours)
  })

  max((20.0 * sums.xy / sums.xx).round() / 20.0, 0.5)
}

// The weighted sums of products of two quantities, x and y, that each interval has. What's in
// proportion to the intervals' hours is taken out first, since a bias would explain it.
data Sums { xx: F64, xy: F64, yy: F64, x_per_hour: F64 }

// Neighboring intervals share a level, whose error lengthens one swing as it shortens the other.
// Counting them as independent would overstate the certainty, so each one's quantities and hours
// have the part that the previous one predicts taken out (an LDL factoring of their covariance).
fn weigh(
  intervals: [Interval],
  ah_per_point: F64,
  settings: Settings,
  quantities: fn(Interval) -> (F64, F64),
) -> Sums {
  var x = 0.0, y = 0.0, hours = 0.0, variance = 0.0
  var xx = 0.0, xy = 0.0, yy = 0.0, x_hours = 0.0, y_hours = 0.0, hour_squares = 0.0
  for i, interval in intervals {
    opening_variance = (ah_per_point * interval.opening.level_error).powi(2)
    closing_variance = (ah_per_point * interval.closing.level_error).powi(2)
    count_variance = (fraction(settings.current_error) * interval.gross_ah).powi(2)
    shares_level = i > 0 and intervals[i - 1].end == interval.start
    carry = if shares_level { opening_variance / variance } else { 0.0 }

    (own_x, own_y) = quantities(interval)
    (x, y, hours) = (own_x + carry * x, own_y + carry * y, interval.hours() + carry * hours)
    variance = count_variance + closing_variance + opening_variance * (1.0 - carry)

    xx += x * x / variance
    xy += x * y / variance
    yy += y * y / variance
    x_hours += x * hours / variance
    y_hours += y * hours / variance
    hour_squares += hours * hours / variance
  }

  (x_per_hour, y_per_hour) = (x_hours / hour_squares, y_hours / hour_squares)
  Sums {
    xx: xx - x_per_hour * x_hours,
    xy: xy - x_per_hour * y_hours,
    yy: yy - y_per_hour * y_hours,
    x_per_hour,
  }
}

// A voltage that hasn't settled reads high after a charge and low after a discharge, which
// exaggerates every swing. Returns the share by which the swings would change if each rest drifted
// as far again.
fn unsettled_share(intervals: [Interval], bias_amps: F64) -> F64 {
  var drifts = 0.0, swings = 0.0
  for interval in intervals {
    weight = interval.net_ah - bias_amps * interval.hours()
    drifts += weight * F64(interval.closing.drift - interval.opening.drift)
    swings += weight * F64(interval.swing())
  }

  (drifts / swings).abs()
}

// Student's t for a two-sided 95% range, never less than the exact value.
table student_t(freedom: Int) -> F64 {
  1       => 12.71
  2       => 4.31
  3       => 3.19
  4       => 2.78
  5       => 2.58
  6       => 2.45
  7..=9   => 2.37
  10..=14 => 2.23
  15..=29 => 2.14
  else    => 2.05
}
