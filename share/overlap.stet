// The heart of the app: what a silo's readings say together about its weight now.
import ./range { Range }
import ./units { Allowance, Tonnes }

// An accepted sheet. `moved` is what went in, less what went out, between the sheet before it and
// its own depth, and may be off by `allowance`. Both still count when the reading is set aside.
pub data Reading {
  sheet: Int,
  moved: Tonnes,
  allowance: Allowance,
  range: Range,
  is_set_aside: Bool = false,
}

// A reading whose range has been carried forward through all the later sheets.
pub data Carried { sheet: Int, range: Range, is_set_aside: Bool }

// All of `higher`'s range is above all of `lower`'s, so they can't both be right.
pub data Conflict { higher: Carried, lower: Carried }

pub fn Conflict.gap(self) -> Tonnes { @higher.range.low - @lower.range.high }

// A conflict has no range in it, so nothing can show an average in its place.
pub type Verdict = unmeasured | agreed(Range) | conflict(Conflict)

// Whether the reading at `at` leaves it possible that the silo holds `weight` now.
pub spec fn allows(readings: [Reading], at: Int, weight: Int) -> Bool {
  weight_then = weight - moved_after(readings, at)
  slack = allowance_after(readings, at)
  readings[at].range.low.units - slack <= weight_then <= readings[at].range.high.units + slack
}

pub spec fn moved_after(readings: [Reading], at: Int) -> Int {
  readings[at + 1..].sum(reading => reading.moved.units)
}

pub spec fn allowance_after(readings: [Reading], at: Int) -> Int {
  readings[at + 1..].sum(reading => reading.allowance.units)
}

pub spec fn all_allow(readings: [Reading], weight: Int) -> Bool {
  every at in 0..readings.size { readings[at].is_set_aside or allows(readings, at, weight) }
}

pub spec fn is_carried_from(carried: Carried, readings: [Reading], at: Int) -> Bool {
  (moved, slack) = (moved_after(readings, at), allowance_after(readings, at))
  carried.sheet == readings[at].sheet
    and carried.is_set_aside == readings[at].is_set_aside
    and carried.range.low.units == readings[at].range.low.units + moved - slack
    and carried.range.high.units == readings[at].range.high.units + moved + slack
}

// `readings` are in the order that they were measured.
pub fn judge(readings: [Reading]) -> Verdict {
  claim (result is :unmeasured) == readings.all(reading => reading.is_set_aside)

  // The stated range is exactly the overlap: it has the weights that every reading allows, and no
  // others.
  claim if result is :agreed(range) {
    every weight: Int {
      (range.low.units <= weight <= range.high.units) == all_allow(readings, weight)
    }
  }

  // A conflict names two readings that count, and that have no weight in common.
  claim if result is :conflict(Conflict { higher, lower }) {
    higher.range.low > lower.range.high
      and not higher.is_set_aside
      and not lower.is_set_aside
      and (any at in 0..readings.size { is_carried_from(higher, readings, at) })
      and (any at in 0..readings.size { is_carried_from(lower, readings, at) })
  }

  overlap(carry_forward(readings))
}

pub fn carry_forward(readings: [Reading]) -> List<Carried> {
  claim result.size == readings.size
  claim every at in 0..readings.size { is_carried_from(result[at], readings, at) }

  var carried = List<Carried>(), moved_since = readings.sum(reading => reading.moved.units)
  var allowance_since = readings.sum(reading => reading.allowance.units)
  for reading in readings {
    moved_since -= reading.moved.units
    allowance_since -= reading.allowance.units
    range =
      reading.range.moved_by(Tonnes.units(moved_since)).widened_by(Tonnes.units(allowance_since))
    carried.push(Carried { sheet: reading.sheet, range, is_set_aside: reading.is_set_aside })
  }

  carried
}

// Ranges all overlap unless the one that starts highest is clear of the one that ends lowest.
pub fn overlap(carried: [Carried]) -> Verdict {
  not_set_aside = carried.filter(reading => not reading.is_set_aside)
  higher = not_set_aside.max_by(reading => reading.range.low) else return :unmeasured
  lower = not_set_aside.min_by(reading => reading.range.high) else return :unmeasured
  if higher.range.low > lower.range.high { return :conflict(Conflict { higher, lower }) }
  :agreed(Range { low: higher.range.low, high: lower.range.high })
}

// ## The harm that must never happen

// Honest sheets never raise a false alarm, and never lead to a range that misses the truth.
// `held` is what the silo really held at each of them, in hundredths of a gram.
pub proof fn truth_is_never_ruled_out(readings: [Reading], held: [Int]) {
  require held.size == readings.size, readings.size > 0
  require every at, reading in readings { reading.is_set_aside or holds(reading.range, held[at]) }
  require are_honestly_weighed(readings, held)

  claim judge(readings) is not :conflict(_)
  claim if judge(readings) is :agreed(range) { holds(range, held[held.size - 1]) }

  prove every at in 0..readings.size {
    readings[at].is_set_aside or holds(carry_forward(readings)[at].range, held[held.size - 1])
  } by {
    slips_add_up(readings, held, at)
  }
}

pub spec fn holds(range: Range, true_weight: Int) -> Bool {
  range.low.units * 1_000_000 <= true_weight <= range.high.units * 1_000_000
}

// Whether what really moved before each reading is within its allowance of what was written.
pub spec fn are_honestly_weighed(readings: [Reading], held: [Int]) -> Bool {
  every at in 1..readings.size {
    slip = held[at] - held[at - 1] - readings[at].moved.units * 1_000_000
    slip.abs() <= readings[at].allowance.units * 1_000_000
  }
}

proof fn slips_add_up(readings: [Reading], held: [Int], at: Int) {
  require held.size == readings.size, 0 <= at < readings.size
  require are_honestly_weighed(readings, held)

  spec slip = held[held.size - 1] - held[at] - moved_after(readings, at) * 1_000_000
  claim slip.abs() <= allowance_after(readings, at) * 1_000_000

  if at + 1 < readings.size { slips_add_up(readings, held, at + 1) }
}

// One more sheet never takes the stated range outside the earlier one, moved and widened by it.
pub proof fn ranges_only_widen_by_the_allowance(readings: [Reading]) {
  require readings.size > 0

  spec last = readings[readings.size - 1]
  claim if judge(readings[..readings.size - 1]) is :agreed(earlier)
      and judge(readings) is :agreed(later) {
    later.low.units >= earlier.low.units + last.moved.units - last.allowance.units
      and later.high.units <= earlier.high.units + last.moved.units + last.allowance.units
  }
}

pub spec fn is_no_tighter(looser: Reading, reading: Reading) -> Bool {
  looser.moved == reading.moved
    and looser.is_set_aside == reading.is_set_aside
    and looser.allowance >= reading.allowance
    and looser.range.low <= reading.range.low
    and looser.range.high >= reading.range.high
}

// Wider ranges and larger allowances never rule out a weight that was possible.
pub proof fn looser_readings_allow_more(looser: [Reading], readings: [Reading]) {
  require looser.size == readings.size
  require every at, reading in readings { is_no_tighter(looser[at], reading) }
  claim if judge(readings) is :agreed(range) {
    judge(looser) is :agreed(wider) and wider.low <= range.low and wider.high >= range.high
  }

  prove every at in 0..readings.size {
    carry_forward(looser)[at].range.low <= carry_forward(readings)[at].range.low
      and carry_forward(looser)[at].range.high >= carry_forward(readings)[at].range.high
  } by {
    prove moved_after(looser, at) == moved_after(readings, at)
    prove allowance_after(looser, at) >= allowance_after(readings, at)
  }
}
