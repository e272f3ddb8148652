// What the head miller knows about a silo, which is all that's needed to turn a depth into weights.
import ./units { Height, MeasuringError, WeightPerMeter }

// `height` runs from the floor up to the point that depths are measured from. A measured depth may
// be off by `measuring_error` either way.
pub data Gauge { height: Height, weight_per_meter: WeightPerMeter, measuring_error: MeasuringError }
