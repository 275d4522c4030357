// What the operator knows about the batteries, and how strict to be. main.stet describes each
// field, as the help for its option.
import ./curve { Curve, Percent, Positive }

pub type Span = Duration where it > 0s, "must be above 0"
pub type Share = Percent where 0 <= it <= 100
pub type Depth = Percent where 0 < it <= 100
pub type Count = Int where it >= 1

pub data Settings {
  rated_ah: Positive,
  curve: Curve = Curve.lead_acid(),
  last_days: Count = 60,
  max_gap: Span = 15m,
  rest_time: Span = 2h,
  rest_current: F64,
  float_voltage: Positive? = none,
  shortfall: Share = 5,
  voltage_error: Positive = 0.02,
  current_error: Share = 2,
  calibration_error: Share = 3,
  charge_loss: Share = 10,
  min_depth: Depth = 20,
  min_cycles: Count = 6,
  worn_below: Share = 80,
  full_at: Share = 90,
}
