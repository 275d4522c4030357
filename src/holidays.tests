// A home that's switched off for a while, whose true level is known at every hourly reading.
import ./diaries { first_midnight }
import ./homes { volts_at }
import ./logs { Reading }

pub type Top = Int where 75 <= it <= 100
pub type Efficiency = Int where 90 <= it <= 100
pub type Centiamps = Int where -25 <= it <= 25
pub type Days = Int where 0 <= it <= 20
pub type Hours = Int where 3 <= it <= 26  // Three readings make a rest.
pub type Points = Int where -20 <= it <= 20

// The battery holds 100 Ah, and each day it's charged from 20% to `top`.
pub data Holiday {
  top: Top,
  efficiency: Efficiency,
  bias: Centiamps,
  days_off: Days,
  extra_hours: Hours,
  is_left_charged: Bool,
  trickle: Points?,      // how far a weak current moves the level while the home is off
  hides_peak: Bool,      // On the day before, it's in use all afternoon, so no rest sees the top.
  ends_unsettled: Bool,  // The voltage jumps as the holiday ends, so that its rest is dropped.
}

// The true current in each hour so far, and the level that they lead to. The battery starts at
// `bottom`, and each evening takes it back there.
data Plan { bottom: F64, amps: List<F64> = [], level: F64 }

fn Plan.new(bottom: F64) -> Plan { Plan { bottom, level: bottom } }

fn Plan.move_to(edit self, level: F64, hours: Size) {
  @amps.grow_by(hours, (level - @level) / F64(hours))
  @level = level
}

fn Plan.charge(edit self, top: Top) {
  @amps.grow_by(8, 0.0)
  @move_to(F64(top), 4)
}

fn Plan.discharge(edit self, hides_peak: Bool) {
  for hour in 0..6 {
    @amps.push(if not hides_peak { 0.0 } else if hour % 2 == 0 { -2.0 } else { 2.0 })
  }

  @move_to(@bottom, 4)
  @amps.grow_by(2, 0.0)
}

fn Plan.live(edit self, days: Size, top: Top, hides_peak: Bool = false) {
  for _ in 0..days {
    @charge(top)
    @discharge(hides_peak)
  }
}

// The efficiency is the percentage of the charging current that's stored.
fn Plan.readings(self, efficiency: F64, bias_amps: F64) -> List<(Reading, F64)> {
  var readings = List<(Reading, F64)>(), level = @bottom
  for hour, amps in @amps {
    if hour > 0 { level += (@amps[hour - 1] + amps) / 2.0 }
    volts = volts_at(level / 100.0) + if amps.abs() > 1.0 { 0.02 * amps } else { 0.0 }
    drawn = if amps > 0.0 { amps * 100.0 / efficiency } else { amps }
    time = first_midnight + 1h * hour
    readings.push((Reading { time, volts, amps: drawn + bias_amps }, level))
  }

  readings
}

// Returns each reading, with the battery's true level then.
pub fn Holiday.readings(self) -> List<(Reading, F64)> {
  var plan = Plan(bottom: 20.0)
  plan.live(7, @top)
  plan.live(1, @top, @hides_peak)
  if @is_left_charged { plan.charge(@top) }

  hours_off = 24 * @days_off + @extra_hours
  reach = 0.5 * F64(hours_off)
  trickle = F64(@trickle else 0).clamp(-reach, reach)
  plan.move_to((plan.level + trickle).clamp(5.0, 100.0), hours_off)
  last_hour_off = plan.amps.size - 1
  if not @is_left_charged { plan.move_to(F64(@top), 4) }
  plan.discharge(hides_peak: @is_left_charged)
  plan.live(3, @top)

  var readings = plan.readings(F64(@efficiency), F64(@bias) / 100.0)
  if @ends_unsettled { readings[last_hour_off].0.volts -= 0.2 }
  readings
}

// Sixty days of a battery that's charged from 30% to `top`, read every four hours as a diary is.
// The home is switched off once the 48th day's charge is over.
pub fn two_months(top: Top, days_off: Days) -> List<Reading> {
  var plan = Plan(bottom: 30.0)
  plan.live(47, top)
  plan.charge(top)
  plan.move_to(plan.level, 24 * days_off)
  plan.discharge(hides_peak: false)
  plan.live(60 - 48 - days_off, top)
  plan.move_to(plan.level, 5)  // The log closes with the rest at the next dawn.

  // It takes 55.2 Ah to store 50, a loss that's just within the default --charge-loss.
  hourly = plan.readings(efficiency: 100.0 * 50.0 / 55.2, bias_amps: 0.0)
  hourly.chunks(4).map(four => four[0].0)
}
