import math { pi }
import random
import ./levels { KnownLevel }
import ./samples { usual }

const no_margin = Settings { ..usual, calibration_error: 0, charge_loss: 0 }

// A battery that goes up for 8 hours and down for 16, by about `depth` points.
data Cycling {
  count: Size = 20,
  capacity_ah: F64 = 70.0,
  bias_amps: F64 = 0.25,
  depth: Int = 40,
  depths: Int = 3,         // how many different depths it has, a point apart
  noise: F64 = 0.0,        // as a multiple of the errors that the fit is told of
  count_share: F64 = 1.0,  // how much of that noise the counted charge really has
  seed: Int = 0,
}

fn Cycling.intervals(self) -> List<Interval> {
  var rng = random.new(@seed), intervals = List<Interval>()
  var level = 30, start = Moment.epoch(), opening = @rest(0, level, edit rng)
  for i in 0..@count {
    (next, span) = if i % 2 == 0 { (30 + @depth + i % @depths, 8h) } else { (30, 16h) }
    closing = @rest(i + 1, next, edit rng)
    true_ah = @capacity_ah * F64(next - level) / 100.0
    net_ah =
      true_ah * (1.0 + 0.02 * @noise * @count_share * rng.normal()) + @bias_amps * F64(span / 1h)
    intervals.push(Interval {
      opening,
      closing,
      start,
      end: start + span,
      net_ah,
      gross_ah: true_ah.abs(),
      inflow_hours: if true_ah > 0.0 { F64(span / 1h) } else { 0.0 },
    })

    (level, start, opening) = (next, start + span, closing)
  }

  intervals
}

fn Cycling.rest(self, index: Size, level: Int, edit rng: random.Rng) -> KnownLevel {
  seen =
    Percent.from_float(F64(level) + 2.0 * @noise * rng.normal(), :half_even) else panic("finite")
  KnownLevel { index, level: seen, level_error: 2.0, drift: 0 }
}

fn fitted(intervals: [Interval], settings: Settings = no_margin) -> Estimate {
  estimate(intervals, settings) else panic("these intervals pin the capacity down")
}

test "exact intervals give the exact capacity and bias" {
  bias_amps = each(-0.5, 0.0, 0.25)
  found = fitted(Cycling { bias_amps }.intervals())
  expect found.best == 70
  expect (found.bias_amps - bias_amps).abs() < 1e-9
  expect 66 < found.low < 69 and 71 < found.high < 74
}

test "the range holds the truth about 95 times in 100, even if the errors were understated" {
  noise = each(1.0, 2.5)
  var held = 0
  for seed in 0..400 {
    found = fitted(Cycling { noise, seed }.intervals())
    if found.low <= 70 <= found.high { held += 1 }
  }

  expect 372 <= held <= 396
}

table Kept   | keeps_charges: Bool | keeps_discharges: Bool {
  both       | true                | true
  charges    | true                | false
  discharges | false               | true
}

test "the range's top is seldom below the truth, however alike the intervals and wherever the error" {
  kept = each(Kept.all)
  cycling = Cycling { count: 60, depths: each(3, 5, 9, 21), noise: each(1.0, 2.0) }
  count_share = each(0.1, 1.0)
  var missed = 0
  for seed in 0..100 {
    intervals = Cycling { ..cycling, count_share, seed }.intervals().filter(it => {
      if it.net_ah > 0.0 { kept.keeps_charges } else { kept.keeps_discharges }
    })

    if estimate(intervals, no_margin) is some(found) and found.high < 70 { missed += 1 }
  }

  // A 95% range misses on this side 2.5 times in 100, and over 8 times is beyond bad luck.
  expect missed <= 8
}

test "noisy, shallow swings don't shrink the capacity" {
  found = fitted(Cycling { count: 2000, depth: 5, noise: 1.0 }.intervals())
  expect 68 < found.best < 72
}

test "calibration error and unsettled rests widen the range" {
  var intervals = Cycling {}.intervals()
  plain = fitted(intervals)
  calibrated = fitted(intervals, Settings { ..no_margin, calibration_error: 50 })
  expect calibrated.high == plain.high * 2
  expect plain.low - 0.1 <= calibrated.low * 2 <= plain.low

  // Each swing of about 41 points is still shrinking by 4.
  for edit interval in intervals {
    if interval.swing() > 0 { interval.closing.drift = -4 } else { interval.opening.drift = -4 }
  }

  expect 1.10 < F64(fitted(intervals).high) / F64(plain.high) < 1.12
}

test "there's no estimate from too little, from nonsense or beyond the search" {
  cycling = each(
    Cycling { count: 2 },
    Cycling { capacity_ah: -70.0 },
    Cycling { capacity_ah: 0.0 },
    Cycling { capacity_ah: 250.0 },
    Cycling { capacity_ah: 1e300 },
  )

  expect estimate(cycling.intervals(), usual) is none
}

test "there's no estimate with a bias that would have hidden the rests" {
  // A rest has up to 1 A, and a tenth of these intervals' mean current of 2.4 A may be lost.
  (bias_amps, has_estimate) = each((1.2, true), (1.3, false))
  cycling = Cycling { bias_amps: bias_amps * each(-1.0, 1.0) }
  expect (estimate(cycling.intervals(), usual) is not none) == has_estimate
}

test "intervals that are all alike can't tell capacity from bias" {
  discharges = Cycling { count: 60 }.intervals().filter(it => it.swing() == -40)
  expect discharges.size == 10
  expect estimate(discharges, usual) is none
}

// The covariance of two intervals' misfits. A rest that they share adds to both, with opposite
// signs.
fn covariance(a: Interval, b: Interval, ah_per_point: F64) -> F64 {
  var total = if a.start == b.start { (0.02 * a.gross_ah).powi(2) } else { 0.0 }
  for (rest, sign) in [(a.opening, -1.0), (a.closing, 1.0)] {
    for (other, other_sign) in [(b.opening, -1.0), (b.closing, 1.0)] {
      if rest.index != other.index { continue }
      total += sign * other_sign * (ah_per_point * rest.level_error).powi(2)
    }
  }

  total
}

// Returns x' C⁻¹ y for the whole covariance matrix C, by Gauss-Jordan elimination.
fn weighted_product(x: [F64], y: [F64], intervals: [Interval], ah_per_point: F64) -> F64 {
  size = intervals.size
  var rows = intervals.map(a => intervals.map(b => covariance(a, b, ah_per_point)))
  for i in 0..size { rows[i].push(y[i]) }
  for pivot in 0..size {
    for i in 0..size {
      if i == pivot { continue }
      factor = rows[i][pivot] / rows[pivot][pivot]
      for j in 0..=size { rows[i][j] -= factor * rows[pivot][j] }
    }
  }

  List.filled_by(size, i => x[i] * rows[i][size] / rows[i][i]).sum()
}

type TrialAh = Int where 1 <= it <= 200

test "a trial agrees with least squares on the whole covariance, whichever intervals are lost" (
  capacity: TrialAh,
  seed: u16,
) {
  var rng = random.new(seed), cycles = Cycling { count: 12, noise: 1.0, seed }.intervals()
  errors = List.filled_by(13, _ => 1.0 + 2.0 * rng.float())
  for i, edit it in cycles {
    (it.opening.level_error, it.closing.level_error) = (errors[i], errors[i + 1])
  }

  kept = cycles.filter(it => it.opening.index == 0 or rng.below(3) > 0)

  ah_per_point = F64(capacity) / 100.0
  hours = kept.map(it => F64((it.end - it.start) / 1h))
  misfits = kept.map(it => it.net_ah - ah_per_point * F64(it.closing.level - it.opening.level))
  bias_amps = weighted_product(hours, misfits, kept, ah_per_point)
    / weighted_product(hours, hours, kept, ah_per_point)
  left = List.filled_by(kept.size, i => misfits[i] - bias_amps * hours[i])
  chi_squared = weighted_product(left, left, kept, ah_per_point)

  trial = try_capacity(Percent(capacity), kept, usual)
  expect (trial.bias_amps - bias_amps).abs() < 1e-9
  expect (trial.chi_squared - chi_squared).abs() < 1e-9 * (1.0 + chi_squared)
}

// The share of Student's distribution within t of zero. With x = √freedom tan θ, its density is in
// proportion to cos θ to the power of freedom - 1.
fn student_share(t: F64, freedom: Int) -> F64 {
  cosine_area(t.atan2(F64(freedom).sqrt()), freedom - 1) / cosine_area(pi / 2.0, freedom - 1)
}

fn cosine_area(angle: F64, power: Int) -> F64 {
  step = angle / 2000.0
  List.filled_by(2000, i => ((F64(i) + 0.5) * step).cos().powi(power) * step).sum()
}

test "the table of Student's t gives a range of at least 95%, and not much more" {
  for freedom in 1..=120 {
    expect 0.95 <= student_share(student_t(freedom), freedom) < 0.961
  }
}

test "errors that could account for the whole swing leave no estimate" {
  expect estimate(Cycling {}.intervals(), Settings { ..usual, calibration_error: 100 }) is none
}
