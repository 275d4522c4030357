// Follows the charge level through an interval, from one known level to the next. Every pause
// on the way steadies the count, whether or not it's a rest.
import ./fit { Estimate }
import ./intervals { Interval, hours }
import ./logs { Reading }
import ./quiet_runs { QuietRun }
import ./settings { Settings }

// In a pause that's shorter than this, the voltage may be settling for much of the time.
const long_pause = 24h

// What happened between a reading and the one before it.
data Step {
  hours: F64 = 0.0,
  points: F64 = 0.0,     // how far the level moved, by the count
  flow_ah: F64 = 0.0,    // the charge that flowed either way, unless it was in a pause
  ceiling: F64? = none,  // if the reading is in a pause, the level that its voltage shows
}

// The time and level of each of the interval's own readings but the first. The count strays as it
// goes, so what it misses the closing level by is shared out, in proportion to the charge that has
// flowed outside pauses.
pub fn follow_level(
  interval: Interval,
  own: [Reading],
  estimate: Estimate,
  settings: Settings,
) -> List<(Moment, F64)> {
  var steps = count_steps(own, estimate, settings)
  for QuietRun { first, last } in quiet_runs.find(own, settings) {
    if quiet_runs.is_pause(own[first..=last], settings) {
      hold_to_voltage(edit steps[first..=last], own[first..=last], settings)
    }
  }

  miss = F64(interval.swing()) - steps.sum(it => it.points)
  total_ah = steps.sum(it => it.flow_ah)
  var found = List<(Moment, F64)>(), counted = F64(interval.opening.level), flow_ah = 0.0
  for i in 1..own.size - 1 {
    counted += steps[i].points
    flow_ah += steps[i].flow_ah
    share = if total_ah > 0.0 { flow_ah / total_ah } else { 1.0 }
    level = counted + share * miss
    found.push((own[i].time, min(level, steps[i].ceiling else level)))
  }

  found.push((interval.end, F64(interval.closing.level)))
  found
}

// Returns the step that leads to each reading. The first is empty.
fn count_steps(own: [Reading], estimate: Estimate, settings: Settings) -> List<Step> {
  ah_per_point = fit.capacity_ah(estimate.best, settings) / 100.0
  List.filled_by(own.size, i => {
    if i == 0 { return Step {} }
    (span, ah) = (hours(own[i].time - own[i - 1].time), intervals.step_ah(own[i - 1], own[i]))
    Step { hours: span, points: (ah - estimate.bias_amps * span) / ah_per_point, flow_ah: ah.abs() }
  })
}

// The fitted bias is never exact, and includes charging losses that an idle battery doesn't have.
// So the count strays for as long as a pause lasts, and only the voltage can say how fast.
fn hold_to_voltage(edit steps: [Step], pause: [Reading], settings: Settings) {
  var errors = List<F64>(), counted = 0.0
  for i, reading in pause {
    shown = shown_level(reading.volts, settings)
    steps[i].ceiling = shown
    if i > 0 { counted += steps[i].points }
    errors.push(counted - shown)
  }

  var stray = median_rate(errors, pause)
  length = pause[pause.size - 1].time - pause[0].time
  if length < long_pause {
    // A settling voltage isn't a change of level, so it may only cancel a change that was counted.
    counted_rate = counted / hours(length)
    stray = min(max(stray, min(counted_rate, 0.0)), max(counted_rate, 0.0))
  }

  for edit step in steps[1..] {
    step.points -= stray * step.hours
    step.flow_ah = 0.0
  }
}

// An idle battery that's off the curve is either held up by its charger, or flat.
fn shown_level(volts: F64, settings: Settings) -> F64 {
  F64(settings.curve.level(volts) else if volts > settings.curve.top_volts() { 100 } else { 0 })
}

// How much the readings' values grow in an hour. It's the median over the pairs that are half of
// the readings apart, so that neither noise nor an unsettled start or end can set it.
fn median_rate(values: [F64], readings: [Reading]) -> F64 {
  half = readings.size / 2
  var rates = List.filled_by(readings.size - half, i => {
    (values[i + half] - values[i]) / hours(readings[i + half].time - readings[i].time)
  })

  rates.sort_by(rate => rate)
  rates[rates.size / 2]
}
