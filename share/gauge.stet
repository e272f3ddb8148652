// What the head miller knows about a silo, which is all that's needed to turn a depth into weights.
import ./range { Range }
import ./units { Depth, Height, MeasuringError, Meters, Tonnes, WeightPerMeter }

// `height` runs from the floor up to the point that depths are measured from. A measured depth may
// be off by `measuring_error` either way.
pub data Gauge { height: Height, weight_per_meter: WeightPerMeter, measuring_error: MeasuringError }

// The weights that the silo could hold, if `depth` of it was measured as empty.
pub fn Gauge.range_at(self, depth: Depth) -> Range {
  // Each end is the weight at the furthest level that the error allows, rounded outward by less
  // than 10 kg. A product's units are a hundredth of a weight's.
  spec level = @height.units - depth.units
  spec least = min(max(level - @measuring_error.units, 0), @height.units) * @weight_per_meter.units
  spec most = min(max(level + @measuring_error.units, 0), @height.units) * @weight_per_meter.units
  claim least - 100 < result.low.units * 100 <= least
  claim most <= result.high.units * 100 < most + 100

  lowest_level = (@height - depth - @measuring_error).clamp(0, @height)
  highest_level = (@height - depth + @measuring_error).clamp(0, @height)
  Range {
    low: Tonnes.units(@exact_weight(lowest_level).floor_div(100)),
    high: Tonnes.units(@exact_weight(highest_level).ceil_div(100)),
  }
}

// In ten-thousandths of a tonne.
fn Gauge.exact_weight(self, level: Meters) -> Int { level.units * @weight_per_meter.units }

pub fn Gauge.capacity(self) -> Tonnes { @range_at(0).high }

// Wherever the wheat really stands, a depth that's within the error never rules out its weight.
pub proof fn range_holds_the_truth(gauge: Gauge, depth: Depth, true_level: Meters) {
  require 0 <= true_level <= gauge.height
  require (gauge.height.units - true_level.units - depth.units).abs() <= gauge.measuring_error.units

  spec range = gauge.range_at(depth)
  spec true_weight = true_level.units * gauge.weight_per_meter.units
  claim range.low.units * 100 <= true_weight <= range.high.units * 100
}
