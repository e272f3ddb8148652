// What the head miller knows about a silo, which is all that's needed to turn a sheet into weights.
import ./range { Range }
import ./units {
  Allowance, Capacity, Depth, Height, MeasuringError, Meters, Tolerance, Tonnes, Weight,
  WeightPerMeter,
}

// 100%, in a tolerance's units.
const whole = 10_000

pub data Tolerances { per_meter: Tolerance = 0, moved_in: Tolerance = 0, moved_out: Tolerance = 0 }

// The most that a sheet's weights can be off by between them.
pub fn Tolerances.allowance(self, moved_in: Weight, moved_out: Weight) -> Allowance {
  // Loads in and out don't cancel, and only their sum is rounded up.
  spec grams = moved_in.units * @moved_in.units + moved_out.units * @moved_out.units
  claim grams <= result.units * 10_000 < grams + 10_000

  Tonnes.units(
    (moved_in.units * @moved_in.units + moved_out.units * @moved_out.units).ceil_div(whole)
  )
}

// `height` runs from the floor up to the point that depths are measured from. A measured depth may
// be off by `measuring_error` either way.
pub data Gauge {
  height: Height,
  weight_per_meter: WeightPerMeter,
  measuring_error: MeasuringError,
  tolerances: Tolerances = Tolerances {},
}

// The weights that the silo could hold, if `depth` of it was measured as empty.
pub fn Gauge.range_at(self, depth: Depth) -> Range {
  // Each end is the weight at the furthest level that the error allows, and the furthest weight per
  // meter that its tolerance does, rounded outward by less than 10 kg. The claims are in hundredths
  // of a gram.
  spec level = @height.units - depth.units
  spec least = min(max(level - @measuring_error.units, 0), @height.units) * @weight_per_meter.units
  spec most = min(max(level + @measuring_error.units, 0), @height.units) * @weight_per_meter.units
  spec lightest = least * (10_000 - @tolerances.per_meter.units)
  spec heaviest = most * (10_000 + @tolerances.per_meter.units)
  claim lightest - 1_000_000 < result.low.units * 1_000_000 <= lightest
  claim heaviest <= result.high.units * 1_000_000 < heaviest + 1_000_000

  lowest_level = (@height - depth - @measuring_error).clamp(0, @height)
  highest_level = (@height - depth + @measuring_error).clamp(0, @height)
  low = @exact_weight(lowest_level) * (whole - @tolerances.per_meter.units)
  high = @exact_weight(highest_level) * (whole + @tolerances.per_meter.units)
  Range {
    low: Tonnes.units(low.floor_div(100 * whole)),
    high: Tonnes.units(high.ceil_div(100 * whole)),
  }
}

// In ten-thousandths of a tonne.
fn Gauge.exact_weight(self, level: Meters) -> Int { level.units * @weight_per_meter.units }

// The most that a depth of 0 can mean.
pub fn Gauge.capacity(self) -> Capacity {
  spec heaviest = @height.units * @weight_per_meter.units * (10_000 + @tolerances.per_meter.units)
  claim heaviest <= result.units * 1_000_000 < heaviest + 1_000_000

  @range_at(0).high
}

// Whether a true weight is within the tolerance of the figure that was written for it.
pub spec fn is_within(grams: Int, written: Tonnes, tolerance: Tolerance) -> Bool {
  (grams - written.units * 10_000).abs() <= written.units * tolerance.units
}

// Wherever the wheat really stands, and however it packs within the tolerance, a depth that's
// within the error never rules out its weight.
pub proof fn range_holds_the_truth(
  gauge: Gauge,
  depth: Depth,
  true_level: Meters,
  grams_per_meter: Int,
) {
  require 0 <= true_level <= gauge.height
  require (gauge.height.units - true_level.units - depth.units).abs() <= gauge.measuring_error.units
  require is_within(grams_per_meter, gauge.weight_per_meter, gauge.tolerances.per_meter)

  spec range = gauge.range_at(depth)
  spec true_weight = true_level.units * grams_per_meter
  claim range.low.units * 1_000_000 <= true_weight <= range.high.units * 1_000_000
}

// Whether `looser` is the same gauge, but for tolerances that are no lower.
pub spec fn is_looser(looser: Gauge, gauge: Gauge) -> Bool {
  looser == Gauge { ..gauge, tolerances: looser.tolerances }
    and looser.tolerances.per_meter >= gauge.tolerances.per_meter
    and looser.tolerances.moved_in >= gauge.tolerances.moved_in
    and looser.tolerances.moved_out >= gauge.tolerances.moved_out
}

pub proof fn looser_range_is_no_narrower(looser: Gauge, gauge: Gauge, depth: Depth) {
  require is_looser(looser, gauge)
  claim looser.range_at(depth).low <= gauge.range_at(depth).low
  claim looser.range_at(depth).high >= gauge.range_at(depth).high
}

// With no tolerances, a range only allows for the measuring error, and nothing widens it.
pub proof fn no_tolerance_is_exact(
  gauge: Gauge,
  depth: Depth,
  moved_in: Weight,
  moved_out: Weight,
) {
  require gauge.tolerances == Tolerances { per_meter: 0, moved_in: 0, moved_out: 0 }

  spec level = gauge.height.units - depth.units
  spec lowest = min(max(level - gauge.measuring_error.units, 0), gauge.height.units)
  spec highest = min(max(level + gauge.measuring_error.units, 0), gauge.height.units)
  claim gauge.range_at(depth).low.units == lowest * gauge.weight_per_meter.units / 100
  claim gauge.range_at(depth).high.units == (highest * gauge.weight_per_meter.units + 99) / 100
  claim gauge.tolerances.allowance(moved_in, moved_out) == 0
}
