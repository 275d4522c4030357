// Exact logs, written a day at a time, so that a test knows what each day has to count as.
import ./logs { Reading }

// A run of like days. Each starts at 30%, is charged in the morning, and is back at 30% by night.
pub data Spell {
  days: Size,
  fills: Bool,           // It's charged to 100%, or else to 70%.
  floats: Bool = false,  // The charger holds it at 13.6 V until the lights come on.
  capacity_ah: F64 = 100.0,
  missed_hour: Int? = none,
  rests: Bool = true,     // If it doesn't, one interval spans all of these days.
  drift_amps: F64 = 0.0,  // how far the sensor's bias is from its usual 0.25 A
}

pub fn full(days: Size, capacity_ah: F64 = 100.0) -> Spell {
  Spell { days, fills: true, capacity_ah }
}

pub fn short(days: Size, capacity_ah: F64 = 100.0) -> Spell {
  Spell { days, fills: false, capacity_ah }
}

pub fn floating(days: Size, capacity_ah: F64 = 100.0) -> Spell {
  Spell { days, fills: true, floats: true, capacity_ah }
}

pub const first_midnight = Moment.from_seconds(1_793_491_200)  // 2026-11-01
const bias_amps = 0.25
const dawn_volts = 11.81

// The readings are four hours apart, and the log closes with the rest at the next dawn.
pub fn readings(spells: [Spell]) -> List<Reading> {
  var log = List<Reading>(), midnight = first_midnight
  for spell in spells {
    for _ in 0..spell.days {
      log += spell.day(midnight)
      midnight += 24h
    }
  }

  log + [0h, 4h].map(hour => Reading { time: midnight + hour, volts: dawn_volts, amps: bias_amps })
}

// The charger holds the battery at float for an hour from each noon, and then lets it rest.
pub fn with_early_float(log: [Reading]) -> List<Reading> {
  log.flat_map(it => {
    if hour_of(it) != 12 { return [it] }
    [
      Reading { ..it, volts: 13.6 },
      Reading { ..it, time: it.time + 1h, volts: 13.6 },
      Reading { ..it, time: it.time + 2h },
    ]
  })
}

// The battery is in use all afternoon, so it rests only at dawn.
pub fn with_busy_afternoons(log: [Reading]) -> List<Reading> {
  log.map(it => match hour_of(it) {
    12 => Reading { ..it, volts: 12.9, amps: it.amps + 1.5 }
    16 => Reading { ..it, volts: 12.9, amps: it.amps - 1.5 }
    else => it
  })
}

pub fn delayed(log: [Reading], delay: Duration) -> List<Reading> {
  log.map(it => Reading { ..it, time: it.time + delay })
}

fn hour_of(reading: Reading) -> Int { (reading.time - first_midnight) / 1h % 24 }

// What a battery does once it has stopped cycling.
pub table Lull | volts: F64 | stir_amps: F64 {
  dead         | 10.8       | 0.0
  idle         | 11.81      | 0.0
  restless     | 12.2       | 2.0
}

// The log goes on for `length` after the dawn that closes the spells.
pub fn readings_with_lull(spells: [Spell], lull: Lull, length: Duration) -> List<Reading> {
  var log = readings(spells), time = log[log.size - 1].time, stir = lull.stir_amps
  end = time + length
  while time < end {
    time = min(time + 4h, end)
    log.push(Reading { time, volts: lull.volts, amps: bias_amps + stir })
    stir = -stir
  }

  log
}

fn Spell.day(self, midnight: Moment) -> List<Reading> {
  (swing, resting_volts) = if @fills { (0.7, 12.73) } else { (0.4, 12.37) }
  noon_volts = if @floats { 13.6 } else { resting_volts }
  flow = @capacity_ah * swing / 4.0
  stir = if @rests { 0.0 } else { 2.0 }
  rows = [
    (0, dawn_volts, stir),
    (4, dawn_volts, -stir),
    (8, 13.2, flow),
    (12, noon_volts, -stir),
    (16, noon_volts, stir),
    (20, 11.9, -flow),
  ]

  rows.filter(row => @missed_hour != row.0).map(((hour, volts, amps)) => {
    Reading { time: midnight + 1h * hour, volts, amps: amps + bias_amps + @drift_amps }
  })
}
