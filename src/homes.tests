// A simulated solar home, whose true capacity and bias are known. It shares no code with the
// estimate, and has faults that the estimate doesn't model.
import random
import ./logs { Reading }

// The sun shines from 6:00, and some hours after it has gone the lights are on for four more.
// Readings are ten minutes apart.
pub data Home {
  capacity_ah: F64 = 100.0,
  sun_ah: F64 = 60.0,
  sun_hours: Int = 8,
  dusk_hours: Int = 4,
  lights_ah: F64 = 35.0,
  stops_at: F64 = 0.99,  // the level at which the charger stops
  floats: Bool = false,  // It then holds the battery at 13.6 V until sunset.
  variation: F64 = 0.3,  // the most that a day's amounts differ from those, as a share
  bias_amps: F64 = 0.3,
  sensor_gain: F64 = 1.0,
  charge_efficiency: F64 = 0.95,
  settling_hours: F64 = 0.7,
  volts_noise: F64 = 0.01,
  first_day: Int = 0,
  days: Int = 30,
  seed: Int = 0,
}

const resting_volts = [11.36, 11.51, 11.66, 11.81, 11.96, 12.10, 12.24, 12.37, 12.50, 12.62, 12.73]
const step_hours = 1.0 / 6.0

pub fn Home.readings(self) -> List<Reading> {
  var rng = random.new(@seed), readings = List<Reading>(), level = 0.5, lag_volts = 0.0
  for day in @first_day..@first_day + @days {
    sun_amps = @sun_ah / F64(@sun_hours) * @daily_share(edit rng)
    light_amps = @lights_ah / 4.0 * @daily_share(edit rng)
    for step in 0..144 {
      // The controller stops charging near the top, and cuts the lights near the bottom.
      since_sunset = step / 6 - 6 - @sun_hours
      is_sunny = -@sun_hours <= since_sunset < 0
      amps = if is_sunny {
        min(sun_amps, (@stops_at - level) * @capacity_ah / step_hours)
      } else if @dusk_hours <= since_sunset < @dusk_hours + 4 {
        max(-light_amps, (0.15 - level) * @capacity_ah / step_hours)
      } else {
        0.0
      }

      lag_volts += (0.02 * amps - lag_volts) * (1.0 - (-step_hours / @settling_hours).exp())
      is_held = @floats and is_sunny and amps < sun_amps
      volts = if is_held { 13.6 } else { volts_at(level) + 0.02 * amps + lag_volts }
      readings.push(Reading {
        time: Moment.epoch() + 24h * day + 10m * step,
        volts: volts + @volts_noise * rng.normal(),
        amps: @sensor_gain * amps + @bias_amps + 0.03 * rng.normal(),
      })

      level += (if amps > 0.0 { amps * @charge_efficiency } else { amps }) * step_hours
        / @capacity_ah
    }
  }

  readings
}

fn Home.daily_share(self, edit rng: random.Rng) -> F64 {
  1.0 - @variation + 2.0 * @variation * rng.float()
}

// The owner's commonest home, whose lights come on as the float ends.
pub fn Home.floating_until_dusk(self) -> Home { Home { ..self, floats: true, dusk_hours: 0 } }

// The logger is off for the same hour of every day.
pub fn Home.readings_without(self, hour: Int) -> List<Reading> {
  @readings().filter(it => (it.time - Moment.epoch()) / 1h % 24 != hour)
}

pub fn volts_at(level: F64) -> F64 {
  tenths =
    (level * 10.0).floor().to_int(0, 10) else panic("the controller keeps the level in range")
  tenth = min(tenths, 9)  // A full battery is at the end of the last segment.
  share = level * 10.0 - F64(tenth)
  resting_volts[tenth] * (1.0 - share) + resting_volts[tenth + 1] * share
}

pub type Tenths = Int where 0 <= it <= 10

// Steady conditions that a test can draw.
pub data Conditions {
  sun: Tenths,
  lights: Tenths,
  bias: Tenths,
  settling: Tenths,
  noise: Tenths,
  losses: Tenths,
  seed: u16,
}

pub fn Conditions.home(self, capacity_ah: F64) -> Home {
  Home {
    capacity_ah,
    sun_ah: 10.0 + 6.0 * F64(@sun),
    lights_ah: 10.0 + 5.0 * F64(@lights),
    bias_amps: 0.16 * F64(@bias - 5),
    settling_hours: 0.2 + 0.13 * F64(@settling),
    volts_noise: 0.004 * F64(@noise),
    charge_efficiency: 1.0 - 0.015 * F64(@losses),
    days: 20,
    seed: @seed,
  }
}
