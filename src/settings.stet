// What the operator knows about the batteries, and how strict to be. main.stet describes each
// field, as the help for its option.
import ./curve { Curve, Positive }

pub type Span = Duration where it > 0s, "must be above 0"

pub data Settings {
  curve: Curve = Curve.lead_acid(),
  max_gap: Span = 15m,
  rest_time: Span = 2h,
  rest_current: Positive,
  voltage_error: Positive = 0.02,
}
