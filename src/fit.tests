import random
import ./rests { Rest }

const rated = Settings { rated_ah: 100.0, rest_current: 1.0 }
const no_margin = Settings { ..rated, calibration_error: 0, charge_loss: 0 }

// A battery that goes up for 8 hours and down for 16, by about `depth` points.
data Cycling {
  count: Size = 20,
  capacity_ah: F64 = 70.0,
  bias_amps: F64 = 0.25,
  depth: Int = 40,
  noise: F64 = 0.0,  // as a multiple of the errors that the fit is told of
  seed: Int = 0,
}

fn Cycling.intervals(self) -> List<Interval> {
  var rng = random.new(@seed), intervals = List<Interval>()
  var level = 30, start = Moment.epoch(), opening = @rest(0, level, edit rng)
  for i in 0..@count {
    (next, span) = if i % 2 == 0 { (30 + @depth + i % 3, 8h) } else { (30, 16h) }
    closing = @rest(i + 1, next, edit rng)
    true_ah = @capacity_ah * F64(next - level) / 100.0
    net_ah = true_ah * (1.0 + 0.02 * @noise * rng.normal()) + @bias_amps * F64(span / 1h)
    intervals.push(Interval {
      opening,
      closing,
      start,
      end: start + span,
      net_ah,
      gross_ah: true_ah.abs(),
    })

    (level, start, opening) = (next, start + span, closing)
  }

  intervals
}

fn Cycling.rest(self, index: Size, level: Int, edit rng: random.Rng) -> Rest {
  seen =
    Percent.from_float(F64(level) + 2.0 * @noise * rng.normal(), :half_even) else panic("finite")
  Rest { index, level: seen, level_error: 2.0, drift: 0 }
}

fn fitted(intervals: [Interval], settings: Settings = no_margin) -> Estimate {
  estimate(intervals, settings) else panic("these intervals pin the capacity down")
}

test "exact intervals give the exact capacity and bias" {
  bias_amps = each(-0.5, 0.0, 0.25)
  found = fitted(Cycling { bias_amps }.intervals())
  expect found.best == 70
  expect (found.bias_amps - bias_amps).abs() < 1e-9
  expect 66 < found.low < 69 and 71 < found.high < 74
}

test "the range holds the truth about 95 times in 100, even if the errors were understated" {
  noise = each(1.0, 2.5)
  var held = 0
  for seed in 0..400 {
    found = fitted(Cycling { noise, seed }.intervals())
    if found.low <= 70 <= found.high { held += 1 }
  }

  expect 372 <= held <= 396
}

test "noisy, shallow swings don't shrink the capacity" {
  found = fitted(Cycling { count: 2000, depth: 5, noise: 1.0 }.intervals())
  expect 68 < found.best < 72
}

test "calibration error and unsettled rests widen the range" {
  var intervals = Cycling {}.intervals()
  plain = fitted(intervals)
  calibrated = fitted(intervals, Settings { ..no_margin, calibration_error: 50 })
  expect calibrated.high == plain.high * 2
  expect plain.low - 0.1 <= calibrated.low * 2 <= plain.low

  // Each swing of about 41 points is still shrinking by 4.
  for edit interval in intervals {
    if interval.swing() > 0 { interval.closing.drift = -4 } else { interval.opening.drift = -4 }
  }

  expect 1.10 < F64(fitted(intervals).high) / F64(plain.high) < 1.12
}

test "there's no estimate from too little, from nonsense or beyond the search" {
  cycling = each(
    Cycling { count: 2 },
    Cycling { capacity_ah: -70.0 },
    Cycling { capacity_ah: 0.0 },
    Cycling { capacity_ah: 250.0 },
    Cycling { capacity_ah: 1e300 },
  )

  expect estimate(cycling.intervals(), rated) is none
}

test "intervals that are all alike can't tell capacity from bias" {
  discharges = Cycling { count: 60 }.intervals().filter(it => it.swing() == -40)
  expect discharges.size == 10
  expect estimate(discharges, rated) is none
}
