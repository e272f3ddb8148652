// The heart of the app: what a silo's readings say together about its weight now.
import ./range { Range }
import ./units { Tonnes }

// An accepted sheet. `moved` is what went in, less what went out, between the sheet before it and
// its own depth. That still counts when the reading is set aside.
pub data Reading { sheet: Int, moved: Tonnes, range: Range, is_set_aside: Bool = false }

// A reading whose range has been carried forward through all that has moved since.
pub data Carried { sheet: Int, range: Range, is_set_aside: Bool }

// All of `higher`'s range is above all of `lower`'s, so they can't both be right.
pub data Conflict { higher: Carried, lower: Carried }

pub fn Conflict.gap(self) -> Tonnes { @higher.range.low - @lower.range.high }

// A conflict has no range in it, so nothing can show an average in its place.
pub type Verdict = unmeasured | agreed(Range) | conflict(Conflict)

// Whether the reading at `at` leaves it possible that the silo holds `weight` now.
pub spec fn allows(readings: [Reading], at: Int, weight: Int) -> Bool {
  weight_then = weight - moved_after(readings, at)
  readings[at].range.low.units <= weight_then <= readings[at].range.high.units
}

pub spec fn moved_after(readings: [Reading], at: Int) -> Int {
  readings[at + 1..].sum(reading => reading.moved.units)
}

pub spec fn all_allow(readings: [Reading], weight: Int) -> Bool {
  every at in 0..readings.size { readings[at].is_set_aside or allows(readings, at, weight) }
}

pub spec fn is_carried_from(carried: Carried, readings: [Reading], at: Int) -> Bool {
  carried.sheet == readings[at].sheet
    and carried.is_set_aside == readings[at].is_set_aside
    and carried.range.low.units == readings[at].range.low.units + moved_after(readings, at)
    and carried.range.high.units == readings[at].range.high.units + moved_after(readings, at)
}

// `readings` are in the order that they were measured.
pub fn judge(readings: [Reading]) -> Verdict {
  claim (result is :unmeasured) == readings.all(reading => reading.is_set_aside)

  // The stated range is exactly the overlap: it has the weights that every reading allows, and no
  // others.
  claim if result is :agreed(range) {
    every weight: Int {
      (range.low.units <= weight <= range.high.units) == all_allow(readings, weight)
    }
  }

  // A conflict names two readings that count, and that have no weight in common.
  claim if result is :conflict(Conflict { higher, lower }) {
    higher.range.low > lower.range.high
      and not higher.is_set_aside
      and not lower.is_set_aside
      and (any at in 0..readings.size { is_carried_from(higher, readings, at) })
      and (any at in 0..readings.size { is_carried_from(lower, readings, at) })
  }

  overlap(carry_forward(readings))
}

pub fn carry_forward(readings: [Reading]) -> List<Carried> {
  claim result.size == readings.size
  claim every at in 0..readings.size { is_carried_from(result[at], readings, at) }

  var carried = List<Carried>(), moved_since = readings.sum(reading => reading.moved.units)
  for reading in readings {
    moved_since -= reading.moved.units
    range = reading.range.moved_by(Tonnes.units(moved_since))
    carried.push(Carried { sheet: reading.sheet, range, is_set_aside: reading.is_set_aside })
  }

  carried
}

// Ranges all overlap unless the one that starts highest is clear of the one that ends lowest.
pub fn overlap(carried: [Carried]) -> Verdict {
  counted = carried.filter(reading => not reading.is_set_aside)
  higher = counted.max_by(reading => reading.range.low) else return :unmeasured
  lower = counted.min_by(reading => reading.range.high) else return :unmeasured
  if higher.range.low > lower.range.high { return :conflict(Conflict { higher, lower }) }
  :agreed(Range { low: higher.range.low, high: lower.range.high })
}

// ## The harm that must never happen

// Honest sheets never raise a false alarm, and never lead to a range that misses the truth.
// `start` is what the silo really held before the first of them.
pub proof fn truth_is_never_ruled_out(readings: [Reading], start: Int) {
  require every at in 0..readings.size {
    true_weight = start + readings[..at + 1].sum(reading => reading.moved.units)
    readings[at].is_set_aside
      or readings[at].range.low.units <= true_weight <= readings[at].range.high.units
  }

  spec true_weight_now = start + readings.sum(reading => reading.moved.units)
  claim judge(readings) is not :conflict(_)
  claim if judge(readings) is :agreed(range) {
    range.low.units <= true_weight_now <= range.high.units
  }
}

// One more reading never makes the stated range wider.
pub proof fn ranges_only_narrow(readings: [Reading]) {
  require readings.size > 0
  claim if judge(readings[..readings.size - 1]) is :agreed(earlier)
      and judge(readings) is :agreed(later) {
    later.high.units - later.low.units <= earlier.high.units - earlier.low.units
  }
}
