// The curve that turns a resting battery's voltage into its charge level.
import csv

pub type Percent = Decimal(1)

// How full a battery is, as a share of what it can hold today.
pub type Level = Percent where 0 <= it <= 100

pub type Positive = F64 where it.is_finite() and it > 0.0, "must be above 0"

data Point { voltage: Positive, charge: Level }
Point is csv.Csv

pub type Curve { points: List<Point> } where is_rising(points)

fn is_rising(points: [Point]) -> Bool {
  points.size >= 2 and every i in 1..points.size {
    points[i - 1].voltage < points[i].voltage and points[i - 1].charge < points[i].charge
  }
}

// A typical 12 V flooded lead-acid battery, at about 25 °C.
pub fn Curve.lead_acid() -> Curve {
  voltages = [11.36, 11.51, 11.66, 11.81, 11.96, 12.10, 12.24, 12.37, 12.50, 12.62, 12.73]
  var points = List<Point>()
  for i, voltage in voltages { points.push(Point { voltage, charge: Percent(10 * i) }) }
  Curve { points }
}

pub data BadCurve { problem: Text }

// Reads CSV with the columns voltage and charge. The rows may come in any order.
pub fn Curve.parse(text: Str) -> Curve {
  var points = csv.decode<Point>(text, ',', csv.RecordOptions { trim_cells: true }) catch e {
    fail BadCurve { problem: "{e}" }
  }

  points.sort_by(point => point.voltage)
  if not is_rising(points) {
    fail BadCurve { problem: "a curve needs two or more points, whose charge rises with voltage" }
  }

  Curve { points }
}

pub fn Curve.top_volts(self) -> F64 { @points[@points.size - 1].voltage }

// Returns none for a voltage that's off the curve, as when a charger is holding it up.
pub fn Curve.level(self, volts: F64) -> Level? {
  claim (result is not none) == (@points[0].voltage <= volts <= @points[@points.size - 1].voltage)

  for i in 1..@points.size {
    (below, above) = (@points[i - 1], @points[i])
    if below.voltage <= volts <= above.voltage {
      share = (volts - below.voltage) / (above.voltage - below.voltage)
      level = F64(below.charge) + share * F64(above.charge - below.charge)
      return Percent.from_float(level, :half_even) else panic("a level is from 0 to 100")
    }
  }

  none
}

// Returns how many points of charge an error in the voltage could be worth. It goes by the flattest
// part of the curve within reach, where voltage says least.
pub fn Curve.level_error(self, volts: F64, volts_error: F64) -> F64 {
  var points_per_volt = 0.0
  for i in 1..@points.size {
    (below, above) = (@points[i - 1], @points[i])
    if below.voltage - volts_error <= volts <= above.voltage + volts_error {
      slope = F64(above.charge - below.charge) / (above.voltage - below.voltage)
      points_per_volt = max(points_per_volt, slope)
    }
  }

  points_per_volt * volts_error
}
